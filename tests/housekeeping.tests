// Clearing out and planning again, as a user sees them on pages of the real size.

import uneven { Kind, Packed, Plan, UnevenList }

const a: Kind = 0
const b: Kind = 1
const c: Kind = 2
const d: Kind = 3

// An event carries the position at which it was pushed, at both ends of its payload.
data Event { kind: Kind, serial: u32 }

Event is Packed {
  sizes = [8, 16, 40, 124]

  fn kind(self) -> Kind { @kind }

  fn pack(self, edit payload: [u8]) {
    payload.store_le32(0, @serial)
    payload.store_le32(payload.size - 4, @serial)
  }

  fn unpack(kind: Kind, payload: [u8]) -> Event {
    serial = payload.load_le32(0)
    if payload.load_le32(payload.size - 4) != serial { panic("a payload was cut short") }
    Event { kind, serial }
  }
}

// Pushes this many events of each kind.
fn push_counts(edit list: UnevenList<Event>, counts: [Size]) {
  for kind, count in counts {
    for _ in 0..count {
      list.push(Event { kind: Kind(kind), serial: u32(list.size()) })
    }
  }
}

fn events_in(list: UnevenList<Event>) -> List<Event> {
  List.filled_by(list.size(), index => list.get(index) else panic("it's in range"))
}

fn expect_plan(plan: Plan, slot_sizes: [Size], counts: [Size], wasted_bytes: Int) {
  expect plan.slot_sizes == slot_sizes and plan.wasted_bytes == wasted_bytes
  expect plan.layouts.map(layout => layout.count) == counts
}

// It was planned for mostly A, and has mostly C.
fn drifted() -> UnevenList<Event> {
  var list = UnevenList<Event>.new([900, 90, 1, 9], 3)
  push_counts(edit list, [100, 10, 880, 10])
  list
}

test "a list says what it wastes now, and what it would waste with another plan" {
  list = drifted()
  expect list.wasted_bytes() == 73_920
  expect_plan(list.best_plan(3), [8, 40, 124], [100, 10, 880, 10], 240)
  expect list.best_plan(each(0, -1)) fails :no_groups
  expect_plan(list.plan(), [8, 16, 124], [900, 90, 1, 9], 84)
}

test "planning again takes the slot sizes that suit the events that are there" {
  var list = drifted()
  before = events_in(list)
  expect list.replan(0) fails :no_groups
  expect_plan(list.plan(), [8, 16, 124], [900, 90, 1, 9], 84)

  list.replan(3)
  expect_plan(list.plan(), [8, 40, 124], [100, 10, 880, 10], 240)
  expect list.wasted_bytes() == 240 and events_in(list) == before
}

test "slot sizes that are as good as the best stay" {
  plans: List<(List<Size>, List<Size>)> = [
    ([100, 10, 880, 10], [8, 40, 124]),
    ([0, 10, 10, 10], [16, 40, 124]),
  ]

  (counts, slot_sizes) = plans[each(0, 1)]
  var list = UnevenList<Event>.new(counts, 3)
  expect list.plan().slot_sizes == slot_sizes
  push_counts(edit list, [3, 1, 5])
  expect_plan(list.best_plan(3), slot_sizes, [3, 1, 5, 0], 24)
  list.replan(3)
  expect_plan(list.plan(), slot_sizes, [3, 1, 5, 0], 24)

  list.truncate(0)
  list.replan(3)
  expect_plan(list.plan(), slot_sizes, [0, 0, 0, 0], 0)
}
