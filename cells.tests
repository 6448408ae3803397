import ./plan { Layout }

fn plan_for(sizes: [Size]) -> Plan { Plan(sizes.map(size => Layout { size, count: 1 }), 4) }

test "cells are as wide as the slots of most values, and otherwise just hold locators" {
  plan = plan_for([8, 16, 124])
  expect best_width(plan, [900, 98, 2]) == 8
  expect best_width(plan, [10, 988, 2]) == 16
  expect best_width(plan, [500, 300, 200]) == 2
  expect best_width(plan, [0, 0, 1000]) == 2
  expect best_width(plan, [0, 0, 0]) == 2
}

test "the common kind is the most frequent of those that fit in a cell" {
  expect best_shape(plan_for([4, 8, 124]), [5, 900, 2]) == Shape { width: 8, common: 1 }
  expect best_shape(plan_for([124, 0, 1]), [900, 5, 6]) == Shape { width: 2, common: 2 }
  expect best_shape(plan_for([124, 8]), [900, 5]) == Shape { width: 2, common: no_common }
}

test "the largest counts and sizes don't overflow" {
  expect best_width(plan_for([8, 1 << 56]), [1 << 56, 1 << 50]) == 8
}

test "no width needs fewer bytes than the best" (sizes: [u8; 4], counts: [u16; 4]) {
  plan = plan_for(sizes.map(size => Size(size % 70)))
  wide_counts = counts.map(count => Size(count))
  least = bytes_needed(plan, wide_counts, best_width(plan, wide_counts))
  for width in [2] + plan.slot_sizes.filter(size => 2 <= size <= 64) {
    expect least <= bytes_needed(plan, wide_counts, width)
  }
}
