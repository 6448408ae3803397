// Reads, walks and stores values, for both kinds of list. An UnevenList passes its constant sizes
// (see kinds.stet), and a ByteList passes none.

part of byte_list

// Returns f of a value's kind and payload, or none if the index is out of range.
internal inline fn ByteList.read<R>(self, sizes: [Size], index: Int, f: fn(Kind, [u8]) -> R) -> R? {
  proved require are_constants_for(@plan, sizes)
  claim if 0 <= index < @size {
    result is some(found) and is_read_from(found, @at(index), f)
  } else {
    result is none
  }

  // Looking up the page rules out a negative index, and the size rules out the rest of the last
  // page. Testing the whole range first would leave a guard on the lookup, and be about 5% slower.
  proof index_is_in_a_page(self, index)
  page = try @pages.get(index >> @page_bits)
  if index >= @size { return none }
  page.read(Kinds(@plan, sizes), index, f)
}

// These two are proved to visit each value that they should, once and in order (see visits.stet).

internal inline fn ByteList.walk<E>(self, sizes: [Size], visit: fn(Int, Kind, [u8]) fails E)
    fails E {
  proved require are_constants_for(@plan, sizes)
  claim if succeeds { finish called }

  spec start = Progress { values: @values(), kind: any_kind, next: 0 }
  var walk: Walk = proof_only(start)
  for number, page in @pages {
    proof page_is_part(self, number)
    page.each(Kinds(@plan, sizes), number << @page_bits, @page_after(number), edit walk, visit)
  }

  finish(walk)
}

internal inline fn ByteList.walk_of<E>(
  self,
  sizes: [Size],
  kind: Kind,
  visit: fn(Int, Kind, [u8]) fails E,
) fails E {
  proved require are_constants_for(@plan, sizes), kind < @plan.layouts.size
  claim if succeeds { finish called }

  spec start = Progress { values: @values(), kind, next: 0 }
  var walk: Walk = proof_only(start)
  for number, page in @pages {
    invariant walk.has_reached(start, min(start_of(number, @page_bits), @size))

    proof page_is_part(self, number)
    if page.count_of(@plan, kind) == 0 { continue }
    page.each_of(
      Kinds(@plan, sizes),
      kind,
      number << @page_bits,
      @page_after(number),
      edit walk,
      visit,
    )
  }

  finish(walk)
}

// The page for a walk to prefetch. The last page stands for itself.
inline fn ByteList.page_after(self, number: Size) -> read Page {
  @pages[min(number + 1, @pages.size - 1)]
}

// Each method that ends in _content takes a known kind.

internal inline fn ByteList.push_content<C: Content>(
  edit self,
  sizes: [Size],
  kind: Kind,
  content: C,
) {
  proved require are_constants_for(@plan, sizes), kind < @plan.layouts.size
  claim @is_inserted(old self, old @size, stored(@plan, kind, content))

  last = @pages.size - 1
  if last < 0 or not @pages[last].ring.has_spare_room() {
    return @insert_content(sizes, @size, kind, content)
  }

  @size += 1
  @pages[last].push(Kinds(@plan, sizes), kind, content)
  proof value_was_pushed(old self, @pages, stored(@plan, kind, content))
}

internal inline fn ByteList.set_content<C: Content>(
  edit self,
  sizes: [Size],
  index: Size,
  kind: Kind,
  content: C,
) {
  proved require are_constants_for(@plan, sizes), kind < @plan.layouts.size, index < @size
  claim @is_replaced(old self, index, stored(@plan, kind, content))

  proof index_is_in_a_page(self, index)
  @pages[@page_of(index)].set(Kinds(@plan, sizes), index, kind, content)
  proof value_was_replaced(old self, @pages, index, stored(@plan, kind, content))
}

internal inline fn ByteList.insert_content<C: Content>(
  edit self,
  sizes: [Size],
  index: Size,
  kind: Kind,
  content: C,
) {
  proved require are_constants_for(@plan, sizes), kind < @plan.layouts.size, index <= @size
  claim @is_inserted(old self, index, stored(@plan, kind, content))

  spot = @add_value(index, kind)
  spec added = self
  proof index_is_in_a_page(self, index)
  @pages[@page_of(index)].write(Kinds(@plan, sizes), spot, kind, content)
  proof value_was_replaced(added, @pages, index, stored(@plan, kind, content))
}

// Returns the new value's spot. Its payload may hold any bytes.
fn ByteList.add_value(edit self, index: Size, kind: Kind) -> Spot {
  proved require index <= @size, kind < @plan.layouts.size
  claim @is_inserted(old self, index, @at(index)) and @at(index).kind == kind
  claim @pages.get(page_number(index, @page_bits)) is some(page)
    and result == page.ring.spot_at(place_in(index, @page_bits))

  first_page = @page_of(index)
  place = @place_in_page(index)
  last_place = @page_size() - 1
  proof index_is_in_a_page(self, index)
  if @place_in_page(@size) == 0 { @pages.push(@next_page()) }
  proof insertion_begins(old self, @pages)

  // This starts from the end, so that each page has made room before it's handed a value.
  for number in reverse first_page + 1..@pages.size {
    invariant (old self).is_inserting(@pages, number - 1)

    spec before = @pages
    @pages[number - 1].hand_over(Kinds(@plan), last_place, edit @pages[number], 0)
    proof insertion_goes_on(old self, before, @pages, number)
  }

  spec before = @pages
  @size += 1
  spot = @pages[first_page].insert(Kinds(@plan), place, kind)
  proof insertion_ends(old self, before, @pages, index)
  spot
}

// A list that has filled a page will probably fill the next, and with similar values.
fn ByteList.next_page(self) -> Page {
  claim result.is_sound(@plan)
    and result.ring.size == 0
    and result.ring.capacity() == 1 << @page_bits

  if @pages.last() is some(last) {
    Page(@plan, @page_bits, last.shape(), growth: 16)
  } else {
    Page(@plan, @page_bits, @first_shape, growth: 2)
  }
}
