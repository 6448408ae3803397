// Why edits to the pages add up to a plain list's edits. Partway through one, the pages aren't yet
// a ByteList's, so they're passed by themselves, along with the list as it was.

part of byte_list

// The position of a page's first value.
spec fn start_of(number: Int, bits: PageBits) -> Int { number * (1 << bits) }

spec fn page_number(index: Int, bits: PageBits) -> Int { index >> bits }

spec fn place_in(index: Int, bits: PageBits) -> Int { index & ((1 << bits) - 1) }

spec fn value_among(pages: [Page], plan: Plan, bits: PageBits, index: Int) -> Value {
  opaque

  page = pages.get(page_number(index, bits)) else return Value { kind: 0, payload: [] }
  page.value_at(plan, place_in(index, bits))
}

proof fn index_splits(index: Int, bits: PageBits) {
  claim 0 <= place_in(index, bits) < 1 << bits
  claim index == start_of(page_number(index, bits), bits) + place_in(index, bits)
  claim (index < 0) == (page_number(index, bits) < 0)
}

proof fn index_is_in_a_page(list: ByteList, index: Int) {
  spec number = page_number(index, list.page_bits)
  spec place = place_in(index, list.page_bits)
  claim 0 <= place < 1 << list.page_bits and index == start_of(number, list.page_bits) + place
  claim (0 <= index < list.size)
    == (list.pages.get(number) is some(page) and place < page.ring.size)
  claim if list.pages.get(number) is some(page) {
    list.at(index) == page.value_at(list.plan, place)
  }

  claim if 0 <= index <= list.size { 0 <= number <= list.pages.size }
  claim if 0 <= index <= list.size {
    (number == list.pages.size) == (index == list.size and place == 0)
  }

  claim if index == list.size - 1 { number == list.pages.size - 1 }
}

proof fn page_is_in_list(list: ByteList, number: Int) {
  require 0 <= number < list.pages.size
  claim list.pages[number].ring.size > 0
  claim (number == list.pages.size - 1) == (start_of(number + 1, list.page_bits) >= list.size)
  claim every place in 0..list.pages[number].ring.size {
    list.pages[number].value_at(list.plan, place)
      == list.at(start_of(number, list.page_bits) + place)
  }
}

proof fn page_is_part(list: ByteList, number: Int) {
  spec page = list.pages[number]
  spec first = start_of(number, list.page_bits)

  require 0 <= number < list.pages.size

  claim page.is_part_of(list.plan, list.values(), first)
  claim every index in first..first + page.ring.size {
    list.values()[index].kind == page.kinds_in_order(list.plan)[index - first]
  }

  page_is_in_list(list, number)
}

proof fn page_adds_its_count(list: ByteList, kind: Int, number: Int, end: Int) {
  spec start = start_of(number, list.page_bits)

  require 0 <= number < list.pages.size, 0 <= end <= list.pages[number].ring.size
  decreases end

  claim list.count_before(start + end, kind)
    == list.count_before(start, kind)
      + list.pages[number].kinds_in_order(list.plan)[..end].count_of(kind)

  page_is_in_list(list, number)
  if end > 0 { page_adds_its_count(list, kind, number, end - 1) }
}

spec fn ByteList.can_have(self, page: Page) -> Bool {
  page.is_sound(@plan) and page.ring.capacity() == 1 << @page_bits
}

// How many values a page has in a list of this size.
spec fn ByteList.share_of(self, number: Int, size: Int) -> Int {
  min(1 << @page_bits, size - start_of(number, @page_bits))
}

// The value that's at a position once the pages have changed.
spec fn ByteList.value_with(self, pages: [Page], index: Int) -> Value {
  value_among(pages, @plan, @page_bits, index)
}

// The pages are as they were, apart from those from start up to end.
spec fn differ_only_in(after: [Page], before: [Page], start: Int, end: Int) -> Bool {
  after.size == before.size and every number in 0..after.size {
    start <= number < end or identical(after[number], before[number])
  }
}

proof fn value_was_replaced(list: ByteList, pages: [Page], index: Int, value: Value) {
  spec number = page_number(index, list.page_bits)

  require 0 <= index < list.size,
    0 <= number < pages.size,
    differ_only_in(pages, list.pages, number, number + 1)
  require every place in 0..list.pages[number].ring.size {
    pages[number].value_at(list.plan, place)
      == if place == place_in(index, list.page_bits) {
        value
      } else {
        list.pages[number].value_at(list.plan, place)
      }
  }

  claim every i in 0..list.size {
    list.value_with(pages, i) == if i == index { value } else { list.at(i) }
  }
}

proof fn value_was_pushed(list: ByteList, pages: [Page], value: Value) {
  spec last = list.pages.size - 1

  require last >= 0,
    differ_only_in(pages, list.pages, last, last + 1),
    list.pages[last].ring.size < 1 << list.page_bits
  require pages[last].value_at(list.plan, list.pages[last].ring.size) == value
  require every place in 0..list.pages[last].ring.size {
    pages[last].value_at(list.plan, place) == list.pages[last].value_at(list.plan, place)
  }

  claim list.value_with(pages, list.size) == value
  claim every i in 0..list.size { list.value_with(pages, i) == list.at(i) } by {
    index_is_in_a_page(list, i)
  }

  claim every number in 0..last {
    list.share_of(number, list.size + 1) == list.share_of(number, list.size)
  }
}

proof fn whole_pages_were_dropped(list: ByteList, pages: [Page], size: Int) {
  require pages.size <= list.pages.size, identical(pages, list.pages[..pages.size])
  require size == min(list.size, start_of(pages.size, list.page_bits))
  claim start_of(pages.size, list.page_bits) < size + (1 << list.page_bits)
  claim every number, page in pages { page.ring.size == list.share_of(number, size) }

  claim every i in 0..size { list.value_with(pages, i) == list.at(i) }
}

// The pages before next have closed the gap, and the last of them is a value short.
spec fn ByteList.is_removing(self, pages: [Page], index: Int, next: Int) -> Bool {
  first = page_number(index, @page_bits)
  0 <= first < next <= pages.size
    and differ_only_in(pages, @pages, first, next)
    and every number in first..next {
      page = pages[number]
      @can_have(page)
        and page.ring.size == @pages[number].ring.size - (if number == next - 1 { 1 } else { 0 })
        and every place in 0..page.ring.size {
          page.value_at(@plan, place) == @at(around(index, start_of(number, @page_bits) + place))
        }
    }
}

proof fn removal_begins(list: ByteList, pages: [Page], index: Int) {
  spec first = page_number(index, list.page_bits)

  require 0 <= index < list.size,
    0 <= first < pages.size,
    differ_only_in(pages, list.pages, first, first + 1)
  require list.can_have(pages[first]), pages[first].ring.size == list.pages[first].ring.size - 1
  require every place in 0..pages[first].ring.size {
    pages[first].value_at(list.plan, place)
      == list.pages[first].value_at(list.plan, around(place_in(index, list.page_bits), place))
  }

  claim list.is_removing(pages, index, first + 1)
}

// The giver has lost the value at one place, and the taker has gained it at another.
spec fn ByteList.was_handed_over(
  self,
  before: [Page],
  after: [Page],
  giver: Int,
  from: Int,
  taker: Int,
  to: Int,
) -> Bool {
  0 <= giver < before.size
    and 0 <= taker < before.size
    and after.size == before.size
    and @can_have(after[giver])
    and @can_have(after[taker])
    and after[giver].ring.size == before[giver].ring.size - 1
    and after[taker].ring.size == before[taker].ring.size + 1
    and (every place in 0..after[giver].ring.size {
      after[giver].value_at(@plan, place) == before[giver].value_at(@plan, around(from, place))
    })
    and after[taker].has_inserted(before[taker], @plan, to, before[giver].value_at(@plan, from))
}

proof fn removal_goes_on(list: ByteList, before: [Page], after: [Page], index: Int, number: Int) {
  require list.is_removing(before, index, number), number < before.size
  require differ_only_in(after, before, number - 1, number + 1)
  require list.was_handed_over(before, after, number, 0, number - 1, (1 << list.page_bits) - 1)
  claim list.is_removing(after, index, number + 1)

  page_is_in_list(list, number - 1)
  page_is_in_list(list, number)
}

proof fn removal_ends(list: ByteList, pages: [Page], index: Int) {
  spec kept =
    pages[..pages.size - (if place_in(list.size - 1, list.page_bits) == 0 { 1 } else { 0 })]

  require 0 <= index < list.size, list.is_removing(pages, index, pages.size)

  claim every number, page in pages {
    list.can_have(page) and page.ring.size == list.share_of(number, list.size - 1)
  } by {
    page_is_in_list(list, number)
  }

  claim every i in 0..list.size - 1 { list.value_with(kept, i) == list.at(around(index, i)) } by {
    index_is_in_a_page(list, i)
    index_is_in_a_page(list, list.size - 1)
  }
}

// The pages after this one have each been handed a value, and it has room for one more.
spec fn ByteList.is_inserting(self, pages: [Page], open: Int) -> Bool {
  0 <= open < pages.size
    and @size < start_of(pages.size, @page_bits) <= @size + (1 << @page_bits)
    and every number, page in pages {
      @can_have(page)
        and page.ring.size == @share_of(number, @size + 1) - (if number == open { 1 } else { 0 })
        and every place in 0..page.ring.size {
          page.value_at(@plan, place)
            == @at(start_of(number, @page_bits) + place - (if number > open { 1 } else { 0 }))
        }
    }
}

proof fn insertion_begins(list: ByteList, pages: [Page]) {
  require pages.size
    == list.pages.size + (if place_in(list.size, list.page_bits) == 0 { 1 } else { 0 })
  require every number, page in pages {
    if number < list.pages.size {
      identical(page, list.pages[number])
    } else {
      list.can_have(page) and page.ring.size == 0
    }
  }

  claim list.is_inserting(pages, pages.size - 1)

  index_is_in_a_page(list, list.size)
  prove every number, page in list.pages {
    page.ring.size
        == list.share_of(number, list.size + 1) - (if number == pages.size - 1 { 1 } else { 0 })
      and every place in 0..page.ring.size {
        page.value_at(list.plan, place) == list.at(start_of(number, list.page_bits) + place)
      }
  }
}

proof fn insertion_goes_on(list: ByteList, before: [Page], after: [Page], number: Int) {
  require list.is_inserting(before, number), differ_only_in(after, before, number - 1, number + 1)
  require list.was_handed_over(before, after, number - 1, (1 << list.page_bits) - 1, number, 0)
  claim list.is_inserting(after, number - 1)
}

proof fn insertion_ends(list: ByteList, before: [Page], after: [Page], index: Int) {
  spec first = page_number(index, list.page_bits)
  spec place = place_in(index, list.page_bits)

  require 0 <= index <= list.size,
    list.is_inserting(before, first),
    differ_only_in(after, before, first, first + 1)
  require after[first].has_inserted(
    before[first],
    list.plan,
    place,
    after[first].value_at(list.plan, place),
  )

  claim list.value_with(after, index) == after[first].value_at(list.plan, place)
  claim every i in 0..list.size + 1 {
    i == index or list.value_with(after, i) == list.at(if i < index { i } else { i - 1 })
  } by {
    index_splits(i, list.page_bits)
    index_splits(index, list.page_bits)
  }
}

// How many of the positions before this one are outside a range.
spec fn kept_outside(start: Int, end: Int, index: Int) -> Int {
  index - max(min(index, end) - start, 0)
}

// The page has the values that the list will have from first on, once a range is gone.
spec fn ByteList.has_closed_values(self, page: Page, start: Int, end: Int, first: Int) -> Bool {
  @can_have(page) and every place in 0..page.ring.size {
    page.value_at(@plan, place)
      == @at(if first + place < start { first + place } else { first + place + end - start })
  }
}

// The page has what the list's page of this number has outside the range.
spec fn ByteList.has_lost_its_part(self, page: Page, start: Int, end: Int, number: Int) -> Bool {
  first = kept_outside(start, end, start_of(number, @page_bits))
  last = kept_outside(start, end, min(start_of(number + 1, @page_bits), @size))
  page.ring.size == last - first
    and (number == @pages.size - 1 or page.ring.room == 1 << @page_bits)
    and @has_closed_values(page, start, end, first)
}

// The pages before next have closed up over a range, and the last of them has room to be refilled.
spec fn ByteList.is_closing(self, pages: [Page], start: Int, end: Int, next: Int) -> Bool {
  first = page_number(start, @page_bits)
  size = kept_outside(start, end, min(start_of(next, @page_bits), @size))
  0 <= first <= next <= pages.size
    and differ_only_in(pages, @pages, first, next)
    and (next == first or next == pages.size or pages[next - 1].ring.room == 1 << @page_bits)
    and every number in first..next {
      pages[number].ring.size == max(@share_of(number, size), 0)
        and @has_closed_values(pages[number], start, end, start_of(number, @page_bits))
    }
}

proof fn closing_begins(list: ByteList, before: [Page], after: [Page], start: Int, end: Int) {
  spec first = page_number(start, list.page_bits)

  require 0 <= start < end <= list.size, list.is_closing(before, start, end, first)
  require first < before.size, differ_only_in(after, before, first, first + 1)
  require list.has_lost_its_part(after[first], start, end, first)

  claim list.is_closing(after, start, end, first + 1)
}

proof fn closing_goes_on(
  list: ByteList,
  before: [Page],
  after: [Page],
  emptied: Page,
  refilled: Page,
  start: Int,
  end: Int,
  number: Int,
) {
  spec page_size = 1 << list.page_bits
  spec base = start_of(number, list.page_bits)
  spec size_before = kept_outside(start, end, base)
  spec size = kept_outside(start, end, min(base + page_size, list.size))

  require 0 <= start < end <= list.size, end - start <= page_size
  require page_number(start, list.page_bits) < number < before.size
  require list.is_closing(before, start, end, number)
  require differ_only_in(after, before, number - 1, number + 1)
  require list.has_lost_its_part(emptied, start, end, number)
  require after[number].is_sound(list.plan), after[number - 1].is_sound(list.plan)
  require after[number].has_refilled(emptied, list.plan, refilled, before[number - 1])
  require refilled.ring.is_full() or after[number].ring.size == 0
  require after[number - 1].has_values_of(refilled, list.plan)

  claim list.is_closing(after, start, end, number + 1)

  index_is_in_a_page(list, start)
  prove start_of(number - 1, list.page_bits) == base - page_size
    and start_of(number + 1, list.page_bits) == base + page_size
  prove start < base < list.size
  prove before[number - 1].ring.size == size_before - (base - page_size)
  prove refilled.ring.size == min(page_size, size - (base - page_size))
  prove list.has_closed_values(after[number - 1], start, end, base - page_size)
  prove list.has_closed_values(after[number], start, end, base)
  prove every earlier in 0..number - 1 {
    list.share_of(earlier, size) == page_size and list.share_of(earlier, size_before) == page_size
  }
}

proof fn closing_ends(list: ByteList, closed: [Page], pages: [Page], start: Int, end: Int) {
  spec size = list.size - (end - start)

  require 0 <= start < end <= list.size, list.is_closing(closed, start, end, closed.size)
  require pages.size <= closed.size, identical(pages, closed[..pages.size])
  require size <= start_of(pages.size, list.page_bits) < size + (1 << list.page_bits)

  claim every number, page in pages {
    list.can_have(page) and page.ring.size == list.share_of(number, size)
  } by {
    index_is_in_a_page(list, start)
    page_is_in_list(list, number)
  }

  claim every i in 0..size {
    list.value_with(pages, i) == list.at(if i < start { i } else { i + end - start })
  } by {
    index_is_in_a_page(list, start)
    index_is_in_a_page(list, i)
  }
}

// The pages are the list's from this one on.
proof fn whole_pages_were_taken(list: ByteList, pages: [Page], number: Int) {
  spec first = start_of(number, list.page_bits)

  require 0 <= number <= list.pages.size, identical(pages, list.pages[number..])

  claim every n, page in pages {
    list.can_have(page) and page.ring.size == list.share_of(n, list.size - first)
  }

  claim every i in 0..list.size - first { list.value_with(pages, i) == list.at(first + i) }
}

proof fn index_moves_by_pages(index: Int, count: Int, bits: PageBits) {
  claim page_number(start_of(count, bits) + index, bits) == count + page_number(index, bits)
  claim place_in(start_of(count, bits) + index, bits) == place_in(index, bits)
}

proof fn pages_were_joined(list: ByteList, other: ByteList, pages: [Page]) {
  spec size = list.size + other.size

  require identical(other.plan, list.plan), other.page_bits == list.page_bits
  require other.size == 0 or place_in(list.size, list.page_bits) == 0
  require identical(pages, list.pages + other.pages)

  claim size <= start_of(pages.size, list.page_bits) < size + (1 << list.page_bits)
  claim every number, page in pages {
    list.can_have(page) and page.ring.size == list.share_of(number, size)
  }

  claim every i in 0..list.size { list.value_with(pages, i) == list.at(i) }

  claim every i in list.size..size { list.value_with(pages, i) == other.at(i - list.size) } by {
    index_moves_by_pages(i - list.size, list.pages.size, list.page_bits)
  }

  index_is_in_a_page(list, list.size)
}

// It has the values that it had, and then the source's unmarked ones from start up to end. The
// source begins with the page that start is in.
spec fn ByteList.has_pushed_unmarked(
  self,
  before: ByteList,
  source: ByteList,
  marks: Marks,
  start: Int,
  end: Int,
) -> Bool {
  source_start = start - place_in(start, before.page_bits)
  offset = before.size - marks.kept_before(start)
  before.size <= @size
    and @size == offset + marks.kept_before(end)
    and (every i in 0..before.size { @at(i) == before.at(i) })
    and every i in start..end {
      marks.is_marked(i) or @at(offset + marks.kept_before(i)) == source.at(i - source_start)
    }
}

// The pages have either been copied to the new plan's slots, or already had them.
proof fn pages_were_replanned(list: ByteList, pages: [Page], plan: Plan) {
  spec were_moved = every number, page in pages {
    page.is_sound(plan) and page.reads_like(plan, list.pages[number], list.plan)
  }

  require plan.has_kinds_of(list.plan), pages.size == list.pages.size
  require if plan.slot_sizes == list.plan.slot_sizes {
    identical(pages, list.pages[..])
  } else {
    were_moved
  }

  claim were_moved
  claim every i in 0..list.size { value_among(pages, plan, list.page_bits, i) == list.at(i) }

  if plan.slot_sizes == list.plan.slot_sizes {
    prove every page in pages {
      page.is_sound(plan) and page.reads_like(plan, page, list.plan)
    } by {
      only_slots_matter(page, list.plan, plan)
    }
  }
}
