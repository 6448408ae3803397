// Removes ranges, and compares each one's time with removing its first position that many times.

import ./helpers/checks { check }
import ./helpers/logs { DemoLog, EventLog, WideLog, time_on }

// Returns the range's time as a share of the loop's.
fn share_of_loop<L: EventLog>(size: Int, start: Int, end: Int) -> F64 {
  range_time = time_on<L>(
    size,
    (edit log) => log.remove_range(start, end),
    log => {
      log.check_events(size - (end - start), index => if index < start {
        index
      } else {
        index + end - start
      })
    },
  )

  loop_time = time_on<L>(size, (edit log) => for _ in start..end { log.remove(start) }, _ => {})
  Console.print("{start} up to {end} of {size}: {range_time}, and {loop_time} in a loop")
  range_time.float_seconds() / loop_time.float_seconds()
}

fn check_range<L: EventLog>(size: Int, start: Int, end: Int) {
  check(share_of_loop<L>(size, start, end) <= 2.0, "it takes at most twice what the loop does")
}

fn main() {
  for end in [1000, 10_000, 14_000] {
    check_range<DemoLog>(60_000, 0, end)
    check_range<WideLog>(60_000, 0, end)
  }

  check_range<WideLog>(1_000_000, 0, 20_000)
  check_range<DemoLog>(10_000_000, 9_961_472, 9_971_472)
  check(share_of_loop<DemoLog>(60_000, 20_000, 30_000) < 0.1, "a range in mid-page is far quicker")
}
