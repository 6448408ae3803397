// Clears out lists whose kinds come in long runs, so that some pages grow and others shrink, and
// checks what's allocated partway. The runtime's limit on memory counts that, and not the gaps.

import uneven { UnevenList }
import ../demo/events { Event, Scan, Shipment, scan, shipment, usual_counts }
import ./helpers/checks { check }
import ./helpers/costs { megabyte }
import ./helpers/heap { needs_at_most }

const run_length = 65_536

// The runs line up with the pages for the first twenty million, and are half a page out after that.
fn event_at(number: Int) -> Event {
  order = u32(number)
  run = (if number < 20_000_000 { number } else { number + run_length / 2 }) / run_length
  if run % 2 == 0 { return :scanned(Scan { order, station: 1, minute: 2 }) }
  :shipped(Shipment { order, carrier: 3, tracking: u64(order) })
}

fn list_in_runs(size: Int) -> UnevenList<Event> {
  var list = UnevenList<Event>.new(usual_counts, 3) catch _ { panic("it's a good plan") }
  for number in 0..size { list.push(event_at(number)) }
  list
}

// The call has to keep the events from start up to end.
fn check_peak(
  job: Str,
  size: Int,
  start: Int,
  end: Int,
  call: concurrent fn(edit UnevenList<Event>),
) {
  Console.print(job)
  fits = needs_at_most(
    10 * megabyte,
    () => list_in_runs(size),
    (edit list) => {
      call(edit list)
      check(list.size() == end - start, "the rest are kept")
      list.each((index, event) => check(event == event_at(start + index), "they're in order"))
    },
  )

  check(fits, "it needs under 10 MB")
}

fn main() {
  check_peak("keep by a test", 10_000_000, 32_768, 8_500_000, (edit list) => {
    removed = list.retain((index, _) => 32_768 <= index < 8_500_000)
    check(removed == 1_532_768, "the answer is what was removed")
    check(list.count_of(scan) == 4_227_072, "the scans are counted")
    check(list.count_of(shipment) == 4_240_160, "the shipments are counted")
  })

  // The first of these is copied, and the others are closed in place.
  for count in [32_768, 22_000, 16_384, 9000] {
    check_peak("remove the first {count}", 40_000_000, count, 40_000_000, (edit list) => {
      list.remove_range(0, count)
    })
  }
}
