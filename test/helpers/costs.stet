// For scripts that check what a call costs, in time and in the process's own memory. Only the peak
// of that can be measured, so each list in a script has to be larger than the one before.

import uneven { UnevenList }
import unix { Process }
import ../../demo/events { Event, sample, usual_counts }
import ./checks { check }

pub const event_count = 10_000_000
pub const megabyte = 1_000_000

data Usage { time: Duration, peak_bytes: Int }

fn usage() -> Usage {
  :ok(user, system, peak) = Process.resource_usage() else panic("the system reports usage")
  Usage { time: Duration.from_ms((user + system) / 1000), peak_bytes: peak }
}

// The most memory that the process has taken so far.
pub fn peak_bytes() -> Int { usage().peak_bytes }

// The processor's time, which other processes disturb less than the clock's.
pub fn time_of(call: fn()) -> Duration {
  before = usage()
  call()
  usage().time - before.time
}

// The shortest of several runs, since any one may be disturbed. Each returns its own time.
pub fn best_of<E>(runs: Int, run: fn() -> Duration fails E) -> Duration fails E {
  var shortest = run()
  for _ in 1..runs { shortest = min(shortest, run()) }
  shortest
}

// The call returns what the list holds afterward.
pub fn check_cost(job: Str, held_before: Size, call: fn() -> Size) {
  before = usage()
  held_after = call()
  after = usage()
  time = after.time - before.time
  extra = after.peak_bytes - before.peak_bytes - max(held_after - held_before, 0)
  Console.print("{job}: {time}, and {extra.with_commas()} more bytes")
  check(time < 1s, "it takes under a second")
  check(extra < 10 * megabyte, "it needs under 10 MB more than the list")
}

pub fn replan(edit list: UnevenList<Event>, max_groups: Int) {
  check_cost("plan again with {max_groups} groups", list.held_bytes(), () => {
    list.replan(max_groups) catch _ { panic("there's at least one group") }
    list.held_bytes()
  })
}

pub fn samples(max_groups: Int) -> UnevenList<Event> {
  var list = UnevenList<Event>.new(usual_counts, max_groups)
  for order in 0..event_count { list.push(sample(u32(order))) }
  list
}
