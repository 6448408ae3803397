// Measures a call's peak in memory, for both scripts and tests. The measures that only a test can
// take are in heap.tests.

import runtime
import tasks
import ./checks { check }

// Whether a call on a new value needs at most this much beyond the larger of what's allocated
// before and after it. The runtime's limit on memory counts live blocks, and not the gaps.
pub fn needs_at_most<T: Owned>(
  extra: Int,
  make: concurrent fn() -> T,
  call: concurrent fn(edit T),
) -> Bool {
  held = held_within(2_000_000_000, make, call) else panic("that's plenty")
  held_within(held + extra, make, call) is not none
}

// The larger of what's allocated before and after the call, or none if it goes over the limit.
fn held_within<T: Owned>(
  limit: Int,
  make: concurrent fn() -> T,
  call: concurrent fn(edit T),
) -> Int? {
  tasks.isolated(limits: tasks.Limits { memory: limit }, () => {
    var value = make()
    before = memory_left()
    call(edit value)
    after = memory_left()
    drop(value)  // Otherwise it would be freed before that's read.
    some(limit - min(before, after))
  }) catch tasks.StopReport(report) {
    check(report.reason is :memory, "nothing but memory stops it")
    none
  }
}

fn memory_left() -> Int { runtime.read(:memory_left) else panic("there's a limit") }
