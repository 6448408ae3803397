// Measures a call's time by the test runner's count of steps, which is the same on every run. A
// step is roughly a nanosecond's work, and copying memory counts too.

import runtime

pub fn steps_of<E>(call: fn() fails E) -> Int fails E {
  before = steps_so_far()
  call()
  steps_so_far() - before
}

fn steps_so_far() -> Int {
  runtime.read(:test_steps) else panic("the test runner counts steps")
}

test "steps count the memory that's moved" {
  var bytes = List.filled(1_000_000, u8(0))
  expect steps_of(() => bytes.copy_items(0, 1, 999_999))
    > 100 * steps_of(() => bytes.copy_items(0, 1, 999))
}
