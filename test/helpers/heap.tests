// Measures memory by what the heap is asked for, so that a test needn't trust held_bytes.

import sim

// The bytes in all of a value's lists, without their spare room. A copy allocates just those.
pub fn bytes_in_lists<T: Copy + Owned>(value: T) -> Int {
  var copies = List<T>()
  copies.reserve(1)
  sim.bytes_allocated(() => copies.push(copy value))
}

// How many more items a list has room for, or up to a thirty-second more. It asks for ever more
// room until that allocates, so it can only measure a list once.
pub fn spare_items<T>(edit list: List<T>) -> Int {
  var more = 1
  while sim.bytes_allocated(() => list.reserve_exact(more)) == 0 { more += 1 + more / 32 }
  more - 1
}

test "the measures find a list's items, and its spare room" {
  var list = List.filled(1000, u32(0))
  expect bytes_in_lists(list) == 4000
  list.truncate(600)
  expect bytes_in_lists(list) == 2400
  expect 400 <= spare_items(edit list) <= 413
  list.shrink_to_fit()
  expect spare_items(edit list) == 0
}

test "the measure of a peak sees memory that's freed before the call ends" {
  (extra, fits) = each((900_000, false), (1_100_000, true))
  size = each(1_000_000, 3_000_000)
  if not fits { sim.allow_panics(1) }
  expect fits == needs_at_most(
    extra,
    () => List.filled(1_000_000, u8(1)),
    (edit list) => { list = List.filled(size, list[0]) },
  )
}
