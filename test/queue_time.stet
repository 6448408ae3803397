// Uses lists of several lengths as queues, in both directions, and checks that none is much slower
// than a longer one.

import ./helpers/checks { check }
import ./helpers/logs { DemoLog, EventLog, WideLog, time_on }

const turns = 100_000

fn time_forward<L: EventLog>(size: Int) -> Duration {
  time_on<L>(
    size,
    (edit log) => for number in size..size + turns {
      log.push(number)
      log.remove(0)
    },
    log => log.check_events(size, index => turns + index),
  )
}

fn time_backward<L: EventLog>(size: Int) -> Duration {
  time_on<L>(
    size,
    (edit log) => for number in size..size + turns {
      log.insert(0, number)
      log.remove(size)
    },
    log => {
      log.check_events(size, index => if index < turns {
        size + turns - 1 - index
      } else {
        index - turns
      })
    },
  )
}

fn check_queues<L: EventLog>(name: Str) {
  longest = time_forward<L>(149_000)
  Console.print("149,000 {name}: {longest}")
  for size in [1000, 16_384, 32_000, 32_767, 70_000, 81_000, 81_919, 147_000] {
    forward = time_forward<L>(size)
    backward = time_backward<L>(size)
    Console.print("{size.with_commas()} {name}: {forward} forward, and {backward} backward")
    check(max(forward, backward) <= longest * 3, "it's never much slower than a longer queue")
  }
}

fn main() {
  check_queues<DemoLog>("of the demo's events")
  check_queues<WideLog>("wide events")
}
