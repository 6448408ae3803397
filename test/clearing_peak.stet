// Clears out lists whose kinds come in long runs, so that some pages grow and others shrink, and
// checks what's allocated partway. The runtime's limit on memory counts that, and not the gaps.

import runtime
import tasks
import uneven { UnevenList }
import ../demo/events { Event, Scan, Shipment, scan, shipment, usual_counts }
import ./helpers/checks { check }
import ./helpers/costs { megabyte }

const run_length = 65_536

// The runs line up with the pages for the first twenty million, and are half a page out after that.
fn event_at(number: Int) -> Event {
  order = u32(number)
  run = (if number < 20_000_000 { number } else { number + run_length / 2 }) / run_length
  if run % 2 == 0 { return :scanned(Scan { order, station: 1, minute: 2 }) }
  :shipped(Shipment { order, carrier: 3, tracking: u64(order) })
}

fn allocated_within(limit: Int) -> Int {
  limit - (runtime.read(:memory_left) else panic("there's a limit"))
}

// Returns the larger of what's allocated before and after the call, or none if it needs more than
// the limit. It has to keep the events from start up to end.
fn clear_out(
  limit: Int,
  size: Int,
  start: Int,
  end: Int,
  call: concurrent fn(edit UnevenList<Event>),
) -> Int? {
  tasks.isolated(limits: tasks.Limits { memory: limit }, () => {
    var list = UnevenList<Event>.new(usual_counts, 3) catch _ { panic("it's a good plan") }
    for number in 0..size { list.push(event_at(number)) }
    before = allocated_within(limit)
    call(edit list)
    after = allocated_within(limit)
    check(list.size() == end - start, "the rest are kept")
    list.each((index, event) => check(event == event_at(start + index), "they're in order"))
    some(max(before, after))
  }) catch tasks.StopReport(report) {
    check(report.reason is :memory, "nothing but memory stops it")
    none
  }
}

fn check_peak(
  job: Str,
  size: Int,
  start: Int,
  end: Int,
  call: concurrent fn(edit UnevenList<Event>),
) {
  Console.print(job)
  held = clear_out(2000 * megabyte, size, start, end, call) else panic("that's plenty")
  check(clear_out(held + 10 * megabyte, size, start, end, call) is not none, "it needs under 10 MB")
}

fn main() {
  check_peak("keep by a test", 10_000_000, 32_768, 8_500_000, (edit list) => {
    removed = list.retain((index, _) => 32_768 <= index < 8_500_000)
    check(removed == 1_532_768, "the answer is what was removed")
    check(list.count_of(scan) == 4_227_072, "the scans are counted")
    check(list.count_of(shipment) == 4_240_160, "the shipments are counted")
  })

  // The first of these is copied, and the others are closed in place.
  for count in [32_768, 22_000, 16_384, 9000] {
    check_peak("remove the first {count}", 40_000_000, count, 40_000_000, (edit list) => {
      list.remove_range(0, count)
    })
  }
}
