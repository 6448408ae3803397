// Estimates which way to remove a range is quicker. A wrong guess only costs time.

part of byte_list

// For so few values, estimating would take a fair share of the time.
const always_short = 16

// Rough times, in nanoseconds for each value.
const removing_time = 8   // To free its cell and slot.
const shifting_time = 24  // To start shifting its neighbors, if there are any.
const handing_time = 32   // To hand it to the page before.
const marking_time = 4    // To mark it for removal.
const copying_time = 10   // To push it on a new page.

// Bytes add to those times. These are how many are moved in a nanosecond.
const shifting_rate = 48
const handing_rate = 8
const copying_rate = 4

// Shifting a value's tag takes about as long as this many more bytes of its cell would.
const tag_weight = 2

// Whether closing a range in place is quicker than copying the pages from its start on.
fn ByteList.is_short_range(self, start: Size, end: Size) -> Bool {
  proved require start < end < @size
  claim if result { end - start <= 1 << @page_bits }

  count = end - start
  if count > @page_size() { return false }
  if count <= always_short { return true }

  first_page = @page_of(start)
  pages = @pages[first_page..]
  values = @size - @page_start(first_page)
  mean_bytes = pages.sum(page => page.held_bytes(@plan)) / values
  time_to_close(pages, @place_in_page(start), count, mean_bytes)
    <= time_to_copy(values, count, mean_bytes)
}

// The range starts at this place in the first of the pages. Each removal shifts the cells on its
// shorter side, and each later page hands as many values back.
inline fn time_to_close(pages: [Page], place: Int, count: Int, mean_bytes: Int) -> Int {
  shifted = min(place, max(pages[0].ring.size - place - count, 0))
  shifted_bytes = shifted * (pages[0].shape().width + tag_weight)
  one_shift = if shifted == 0 { 0 } else { shifting_time + shifted_bytes / shifting_rate }
  handed = pages[1..].sum(page => min(count, page.ring.size))
  count * (removing_time + one_shift) + handed * (handing_time + mean_bytes / handing_rate)
}

// Of the values in those pages, count are marked, and the rest are copied.
inline fn time_to_copy(values: Int, count: Int, mean_bytes: Int) -> Int {
  count * marking_time + (values - count) * (copying_time + mean_bytes / copying_rate)
}
