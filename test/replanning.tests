// What a list says of its waste, and which slot sizes it takes when it's planned again.

import uneven { ByteList, Kind, Layout, Plan, UnevenList }
import ./helpers/events { Event, d, events_in }
import ./helpers/numbered { expect_events, numbered_list }

// Pushes this many events of each kind.
fn push_counts(edit list: UnevenList<Event>, counts: [Size]) {
  for kind, count in counts {
    for _ in 0..count {
      list.push(Event { kind: Kind(kind), serial: u32(list.size()) })
    }
  }
}

fn expect_plan(plan: Plan, slot_sizes: [Size], counts: [Size], wasted_bytes: Int) {
  expect plan.slot_sizes == slot_sizes and plan.wasted_bytes == wasted_bytes
  expect plan.layouts.map(layout => layout.count) == counts
}

// It was planned for mostly A, and has mostly C.
fn drifted() -> UnevenList<Event> {
  var list = UnevenList<Event>.new([900, 90, 1, 9], 3)
  push_counts(edit list, [100, 10, 880, 10])
  list
}

test "a list says what it wastes now, and what it would waste with another plan" {
  list = drifted()
  expect list.wasted_bytes() == 73_920
  expect_plan(list.best_plan(3), [8, 40, 124], [100, 10, 880, 10], 240)
  expect list.best_plan(each(0, -1)) fails :no_groups
  expect_plan(list.plan(), [8, 16, 124], [900, 90, 1, 9], 84)
}

test "planning again takes the slot sizes that suit the events that are there" {
  var list = drifted()
  before = events_in(list)
  expect list.replan(0) fails :no_groups
  expect_plan(list.plan(), [8, 16, 124], [900, 90, 1, 9], 84)

  list.replan(3)
  expect_plan(list.plan(), [8, 40, 124], [100, 10, 880, 10], 240)
  expect list.wasted_bytes() == 240 and events_in(list) == before

  // A kind with no events still gets a slot.
  expect list.retain_of(d, (_, _) => false) == 10
  list.replan(2)
  expect_plan(list.plan(), [40, 124], [100, 10, 880, 0], 3440)
  list.push(Event { kind: d, serial: 1000 })
  expect events_in(list) == before[..990] + [Event { kind: d, serial: 1000 }]
}

test "slot sizes that are as good as the best stay" {
  plans: List<(List<Size>, List<Size>)> = [
    ([100, 10, 880, 10], [8, 40, 124]),
    ([0, 10, 10, 10], [16, 40, 124]),
  ]

  (counts, slot_sizes) = plans[each(0, 1)]
  var list = UnevenList<Event>.new(counts, 3)
  expect list.plan().slot_sizes == slot_sizes
  push_counts(edit list, [3, 1, 5])
  expect_plan(list.best_plan(3), slot_sizes, [3, 1, 5, 0], 24)
  list.replan(3)
  expect_plan(list.plan(), slot_sizes, [3, 1, 5, 0], 24)

  list.remove_range(0, 9)
  list.replan(3)
  expect_plan(list.plan(), slot_sizes, [0, 0, 0, 0], 0)
}

test "planning again cures a list that was planned with no counts" {
  layouts = [8, 1000, 2000].map(size => Layout { size, count: 0 })
  var list = ByteList(Plan(layouts, 2))
  for _ in 0..100_000 { list.push(0, "a scan..") }
  expect list.plan.slot_sizes == [1000, 2000] and list.held_bytes() > 100_000_000

  list.replan(2)
  expect list.plan.slot_sizes == [8, 2000] and list.held_bytes() < 2_000_000
}

test "a spare group is only taken once it would save something" {
  var list = numbered_list(1000)
  list.replan(3)
  expect list.plan.slot_sizes == [8, 124] and list.wasted_bytes() == 0

  list.push(1, [u8(1); 16])
  expect list.wasted_bytes() == 108
  list.replan(3)
  expect list.plan.slot_sizes == [8, 16, 124] and list.wasted_bytes() == 0
}

test "clearing out a copy and planning it again leaves the first list as it was" {
  set_time_limit(120s)
  first = numbered_list(200_000)
  var second = copy first
  second.remove_range(0, 70_000)
  second.replan(1)
  expect_events(second, 70_000, 200_000)
  expect second.plan.slot_sizes == [124]

  expect_events(first, 0, 200_000)
  expect first.plan.slot_sizes == [8, 124]
}
