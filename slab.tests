import ./test/helpers/heap { bytes_in_lists, spare_items }

pub fn spare_in_slab(edit slab: Slab) -> Int {
  spare_items(edit slab.bytes) + spare_items(edit slab.vacant) * locator_size
}

test "a slab holds just the bytes that it says, as it grows and once it has settled" {
  var slab = if each(false, true) { Slab.with_room(40, 100) } else { Slab(40) }
  for _ in 0..each(1, 129, 1000) { _ = slab.allocate() }
  if each(false, true) { slab.settle() }
  for _ in 0..each(0, 300) { _ = slab.allocate() }
  expect bytes_in_lists(slab) == slab.held_bytes()
  expect spare_in_slab(edit slab) == 0
}
