// The four ways to remove values from a list.
//
// 1. One value, for remove. Its page closes the gap, and each later page hands a value back.
// 2. The end, for truncate and a range that goes to the end. Whole pages are dropped, and what's
//    left of the range is closed in place.
// 3. A short range is closed in place. Its pages lose their parts of it, and each later page
//    refills the one before it. A range is short if that's quicker than copying (see
//    range_times.stet).
// 4. Marked values, for a long range and for a test. All the others are copied to new pages, from
//    the first mark's page on.
//
// The last two can make some pages grow and others shrink. If the memory would then peak partway,
// they split off the pages from there on as a tail, and do those first (see peaks.stet).
//
// A number, or a name that ends in _page, says which page. A start, an end or an index is a
// position in the list, and a place is a position in a page.

part of byte_list

// 1. One value

// The list then has to be trimmed.
fn ByteList.remove_value(edit self, index: Size) {
  proved require index < @size
  claim @is_removed(old self, index)

  first_page = @page_of(index)
  last_place = @page_size() - 1
  empties_a_page = @place_in_page(@size - 1) == 0
  proof index_is_in_a_page(self, index)
  proof index_is_in_a_page(self, @size - 1)
  @pages[first_page].remove(Kinds(@plan), @place_in_page(index))
  proof removal_begins(old self, @pages, index)
  for number in first_page + 1..@pages.size {
    invariant (old self).is_removing(@pages, index, number)

    spec before = @pages
    @pages[number].hand_over(Kinds(@plan), 0, edit @pages[number - 1], last_place)
    proof removal_goes_on(old self, before, @pages, index, number)
  }

  proof removal_ends(old self, @pages, index)
  @size -= 1
  if empties_a_page { @pages.pop() }
}

inline fn ByteList.trim(edit self) {
  claim @is_start_of(old self, old @size)

  if edit @pages.last() is some(page) { page.trim(@plan) }
}

// 2. The end

inline fn ByteList.remove_end(edit self, start: Size) {
  proved require start < @size
  claim @is_start_of(old self, start)

  @keep_pages(start.ceil_div(@page_size()))
  if start < @size { @close_range(start, @size) }
}

// 3. A short range

fn ByteList.remove_short_range(edit self, start: Size, end: Size) {
  proved require start < end <= @size, end - start <= 1 << @page_bits
  claim @is_range_removed(old self, start, end)

  next_page = @page_of(end - 1) + 1
  peak =
    peak_in_closing(@pages[next_page..], @plan, end - start) else return @close_range(start, end)
  tail_page = next_page + peak
  prove end <= start_of(tail_page, @page_bits) < @size - (1 << @page_bits)

  // The tail drops the values that it would have handed back. The earlier pages are refilled from
  // the copy of its first page, which then has no more use.
  var tail = @split_off_keeping_copy(tail_page)
  tail.close_range(0, end - start)
  @close_range(start, end)
  @keep_pages(tail_page)
  @append(tail)
}

// Removes a range that's no longer than a page, in place. Each page in turn loses its part of the
// range, and then refills the one before it.
fn ByteList.close_range(edit self, start: Size, end: Size) {
  proved require start < end <= @size, end - start <= 1 << @page_bits
  claim @is_range_removed(old self, start, end)

  // Going page by page takes twice as long for one value on a short list, and that's how truncate
  // drops the newest.
  if end - start == 1 { return @remove(start) }

  first_page = @page_of(start)
  proof index_is_in_a_page(self, start)
  for number in first_page..@pages.size {
    invariant (old self).is_closing(@pages, start, end, number)

    spec before = @pages
    page_start = number << @page_bits
    proof page_is_in_list(old self, number)
    if page_start < end {
      edit page = @pages[number]
      page.remove_range(
        Kinds(@plan),
        max(start - page_start, 0),
        min(end - page_start, page.ring.size),
      )
    }

    spec emptied = @pages[number]
    prove (old self).has_lost_its_part(emptied, start, end, number)
    if number == first_page {
      proof closing_begins(old self, before, @pages, start, end)
      continue
    }

    @pages[number].refill(Kinds(@plan), edit @pages[number - 1])
    spec refilled = @pages[number - 1]
    @pages[number - 1].finish_range(@plan, end - start)
    proof closing_goes_on(old self, before, @pages, emptied, refilled, start, end, number)
  }

  spec closed = @pages
  @size -= end - start
  @pages.truncate(@size.ceil_div(1 << @page_bits))
  proof closing_ends(old self, closed, @pages, start, end)
  @finish_range(end - start)
}

inline fn ByteList.finish_range(edit self, count: Int) {
  claim @is_start_of(old self, old @size)

  if edit @pages.last() is some(page) { page.finish_range(@plan, count) }
}

// 4. Marked values

fn ByteList.remove_long_range(edit self, start: Size, end: Size) {
  proved require start < end <= @size
  claim @is_range_removed(old self, start, end)

  var marks = Marks(end)
  for index in start..end {
    // Just the range so far is marked.
    invariant marks.end == end and every i: Int { marks.is_marked(i) == (start <= i < index) }

    marks.add(index)
  }

  proof range_is_marked(marks, start, end, @size)
  @remove_marked(marks)
}

// Removes the marked values, and returns how many. It takes off the pages from the first mark's on,
// and pushes their other values back. Each is freed once it's been read, so this needs only a few
// pages more than the list does.
internal fn ByteList.remove_marked(edit self, marks: Marks) -> ignorable Size {
  require marks.end <= @size
  claim terminates
  claim @is_without(old self, marks, old @size) and result == old @size - @size
  claim if marks.is_empty() { identical(self, old self) }

  proof none_are_marked_before(marks, if marks.is_empty() { @size } else { marks.first })
  if marks.is_empty() { return 0 }
  size_before = @size
  first_page = @page_of(marks.first)
  start = @page_start(first_page)
  new_pages = pages_without(@pages, @plan, @page_bits, marks, first_page)

  // The tail is empty unless there's a peak. It may start partway through an old page, and the
  // earlier values then come from a copy of that page.
  var tail = ByteList.with_pages(@plan, @page_bits), tail_start = @size
  if peak_in_copying(@pages, @plan, @page_bits, first_page, new_pages) is some(peak) {
    tail_start = new_pages[peak].start
    prove start <= tail_start < @size
    later = @split_off_keeping_copy(@page_of(tail_start))
    tail.push_unmarked(later, tail_start, size_before, marks, new_pages[peak..])
  }

  earlier = @split_off(first_page)
  @push_unmarked(earlier, start, tail_start, marks, new_pages)
  prove @is_without(old self, marks, tail_start)
  proof unmarked_keep_their_order(marks, tail_start)
  proof unmarked_keep_their_order(marks, size_before)
  proof unmarked_come_later(marks, tail_start, size_before)
  @append(tail)
  size_before - @size
}

// Pushes the unmarked values that were at the positions from start up to end. The source has the
// old pages from start's on. The values begin a page here, and will make the first of the new
// pages.
fn ByteList.push_unmarked(
  edit self,
  take source: ByteList,
  start: Size,
  end: Size,
  marks: Marks,
  new_pages: [NewPage],
) {
  proved require identical(source.plan, @plan), source.page_bits == @page_bits
  proved require start <= end <= start - place_in(start, @page_bits) + source.size
  claim @has_pushed_unmarked(old self, old source, marks, start, end)

  source_start = start - @place_in_page(start)
  first_new_page = @pages.size
  for number, page in take source.pages {
    invariant @has_pushed_unmarked(
      old self,
      old source,
      marks,
      start,
      max(start, min(source_start + start_of(number, @page_bits), end)),
    )

    proof page_is_in_list(old source, number)
    page_start = source_start + @page_start(number)
    first_place = max(start - page_start, 0)
    end_place = min(end - page_start, page.ring.size)
    if first_place >= end_place { continue }
    for place in first_place..end_place {
      invariant @has_pushed_unmarked(old self, old source, marks, start, page_start + place)

      proof unmarked_keep_their_order(marks, page_start + place)
      proof unmarked_come_later(marks, start, page_start + place)
      if marks.has(page_start + place) { continue }
      spot = page.ring.spot(place)
      kind = page.kind(Kinds(@plan), spot)
      index = @size
      @push_content([], kind, Copied { source: page.payload(Kinds(@plan), spot, kind) })
      if @place_in_page(index) == 0 { @reserve(new_pages[@page_of(index) - first_new_page].counts) }
    }
  }
}

fn ByteList.reserve(edit self, counts: [Size]) {
  require counts.size == @plan.layouts.size
  claim @is_start_of(old self, old @size)

  if edit @pages.last() is some(page) { page.reserve(@plan, counts) }
}

// Whole pages

// Drops all but the first count pages.
inline fn ByteList.keep_pages(edit self, count: Size) {
  claim @is_start_of(old self, min(old @size, start_of(count, @page_bits)))

  @pages.truncate(count)
  @size = min(@size, @pages.size << @page_bits)
}

// Takes off the pages from this one on, and returns them as a list.
fn ByteList.split_off(edit self, from_page: Size) -> ByteList {
  spec split_index = start_of(from_page, old @page_bits)
  proved require split_index < @size
  claim @is_start_of(old self, split_index) and result.is_end_of(old self, split_index)
  claim identical(@pages, (old @pages)[..from_page])
    and identical(result.pages, (old @pages)[from_page..])

  start = @page_start(from_page)
  size = @size - start
  pages = @pages.split_off(from_page)
  @size = start
  proof whole_pages_were_dropped(old self, @pages, @size)
  proof whole_pages_were_taken(old self, pages, from_page)
  ByteList { plan: @plan, size, pages, page_bits: @page_bits, first_shape: @first_shape }
}

// The same, but it keeps a copy of that page, so that each list can take its own values from it.
fn ByteList.split_off_keeping_copy(edit self, from_page: Size) -> ByteList {
  spec split_index = start_of(from_page, old @page_bits)
  proved require split_index < @size
  claim @is_start_of(old self, min(split_index + (1 << @page_bits), old @size))
  claim result.is_end_of(old self, split_index)

  later = @split_off(from_page)
  @size += later.pages[0].ring.size
  @pages.push(later.pages[0])
  proof whole_pages_were_dropped(old self, @pages, @size)
  later
}

// Adds the other's pages after its own, which have to be full if there are any to add.
fn ByteList.append(edit self, take other: ByteList) {
  require other.is_empty() or @place_in_page(@size) == 0
  proved require identical(other.plan, @plan), other.page_bits == @page_bits
  claim @size == old @size + (old other).size and every i in 0..@size {
    @at(i) == if i < old @size { (old self).at(i) } else { (old other).at(i - old @size) }
  }

  @size += other.size
  @pages.append(take other.pages)
  proof pages_were_joined(old self, old other, @pages)
}
