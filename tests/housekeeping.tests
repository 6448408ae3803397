// Clearing out and planning again, as a user sees them on pages of the real size.

import sim
import tasks
import uneven { ByteList, Kind, Layout, Packed, Plan, UnevenList }

type KnownKind = u8 where it < 4

const a: KnownKind = 0
const b: KnownKind = 1
const c: KnownKind = 2
const d: KnownKind = 3

// An event carries the position at which it was pushed, at both ends of its payload.
data Event { kind: Kind, serial: u32 }

Event is Packed {
  sizes = [8, 16, 40, 124]

  fn kind(self) -> Kind { @kind }

  fn pack(self, edit payload: [u8]) {
    payload.store_le32(0, @serial)
    payload.store_le32(payload.size - 4, @serial)
  }

  fn unpack(kind: Kind, payload: [u8]) -> Event {
    serial = payload.load_le32(0)
    if payload.load_le32(payload.size - 4) != serial { panic("a payload was cut short") }
    Event { kind, serial }
  }
}

// Pushes this many events of each kind.
fn push_counts(edit list: UnevenList<Event>, counts: [Size]) {
  for kind, count in counts {
    for _ in 0..count {
      list.push(Event { kind: Kind(kind), serial: u32(list.size()) })
    }
  }
}

fn events_in(list: UnevenList<Event>) -> List<Event> {
  List.filled_by(list.size(), index => list.get(index) else panic("it's in range"))
}

fn expect_plan(plan: Plan, slot_sizes: [Size], counts: [Size], wasted_bytes: Int) {
  expect plan.slot_sizes == slot_sizes and plan.wasted_bytes == wasted_bytes
  expect plan.layouts.map(layout => layout.count) == counts
}

fn list_of(kinds: [KnownKind]) -> UnevenList<Event> {
  UnevenList.of(List.filled_by(kinds.size, at => Event { kind: kinds[at], serial: u32(at) }), 3)
}

fn mixed(count: Size) -> UnevenList<Event> {
  kinds = [a, a, b, a, d, a, c]
  list_of(List.filled_by(count, at => kinds[at % 7]))
}

// The events as in "A0 D1".
fn shown(list: UnevenList<Event>) -> Text {
  letters = ["A", "B", "C", "D"]
  events_in(list).map(event => "{letters[event.kind]}{event.serial}").join(" ")
}

test "a range is removed from its start up to its end" {
  set_time_limit(120s)
  var list = mixed(200_000)
  before = events_in(list)
  list.remove_range(1000, 140_000)
  expect list.size() == 61_000
  expect list.get(999)?.serial == 999 and list.get(1000)?.serial == 140_000
  expect list.get(60_999)?.serial == 199_999

  list.remove_range(5, 5)
  list.remove_range(61_000, 61_000)
  expect events_in(list) == before[..1000] + before[140_000..]
}

test "a range that's backward or outside the list panics" {
  (start, end) = each((5, 4), (0, 62), (-1, 3), (62, 62))
  expect_panic(() => {
    var list = mixed(61)
    list.remove_range(start, end)
  })

  expect_panic(() => {
    var list = ByteList(mixed(7).plan())
    for _ in 0..61 {
      list.push(a, "a scan..") catch _ { return }
    }

    list.remove_range(start, end)
  })
}

test "a test keeps the events that it accepts" {
  var list = list_of([a, d, a, b, d, a]), given = List<Int>()
  removed = list.retain((index, _) => {
    given.push(index)
    index % 2 == 1
  })

  expect given == [0, 1, 2, 3, 4, 5] and removed == 3 and shown(list) == "D1 B3 A5"

  var walked = List<(Int, Event)>()
  list.each_of(d, (index, event) => walked.push((index, event)))
  expect walked == [(0, Event { kind: d, serial: 1 })]
}

test "a test of one kind is given only that kind, and all others stay" {
  var list = list_of([a, d, a, b, d, a]), given = List<Int>()
  removed = list.retain_of(d, (index, _) => {
    given.push(index)
    index == 4
  })

  expect given == [1, 4] and removed == 1 and shown(list) == "A0 A2 B3 D4 A5"
  expect list.retain_of(c, (_, _) => panic("there's no C")) == 0
}

data Stopped { index: Int }

test "a test that fails leaves the list as it was" {
  set_time_limit(120s)
  var list = mixed(200_000), calls = 0
  before = events_in(list)
  expect list.retain((index, _) => {
    calls += 1
    if index == 150_000 { fail Stopped { index } }
    false
  }) fails Stopped { index: 150_000 }

  expect calls == 150_001 and events_in(list) == before
  expect list.retain_of(d, (index, _) => {
    if index > 150_000 { fail Stopped { index } }
    false
  }) fails Stopped { index: 150_007 }

  expect events_in(list) == before
}

// Runs a call that's meant to panic.
fn expect_panic(call: concurrent fn()) {
  sim.allow_panics(1)
  expect tasks.isolated(f: call) fails tasks.StopReport { reason: :panic, .. }
}

test "a test of an unknown kind panics" {
  expect_panic(() => {
    var list = mixed(7)
    list.retain_of(4, (_, _) => true)
  })

  expect_panic(() => {
    var list = ByteList(mixed(7).plan())
    list.retain_of(4, (_, _) => true)
  })
}

// It was planned for mostly A, and has mostly C.
fn drifted() -> UnevenList<Event> {
  var list = UnevenList<Event>.new([900, 90, 1, 9], 3)
  push_counts(edit list, [100, 10, 880, 10])
  list
}

test "a list says what it wastes now, and what it would waste with another plan" {
  list = drifted()
  expect list.wasted_bytes() == 73_920
  expect_plan(list.best_plan(3), [8, 40, 124], [100, 10, 880, 10], 240)
  expect list.best_plan(each(0, -1)) fails :no_groups
  expect_plan(list.plan(), [8, 16, 124], [900, 90, 1, 9], 84)
}

test "planning again takes the slot sizes that suit the events that are there" {
  var list = drifted()
  before = events_in(list)
  expect list.replan(0) fails :no_groups
  expect_plan(list.plan(), [8, 16, 124], [900, 90, 1, 9], 84)

  list.replan(3)
  expect_plan(list.plan(), [8, 40, 124], [100, 10, 880, 10], 240)
  expect list.wasted_bytes() == 240 and events_in(list) == before

  // A kind with no events still gets a slot.
  expect list.retain_of(d, (_, _) => false) == 10
  list.replan(2)
  expect_plan(list.plan(), [40, 124], [100, 10, 880, 0], 3440)
  list.push(Event { kind: d, serial: 1000 })
  expect events_in(list) == before[..990] + [Event { kind: d, serial: 1000 }]
}

test "slot sizes that are as good as the best stay" {
  plans: List<(List<Size>, List<Size>)> = [
    ([100, 10, 880, 10], [8, 40, 124]),
    ([0, 10, 10, 10], [16, 40, 124]),
  ]

  (counts, slot_sizes) = plans[each(0, 1)]
  var list = UnevenList<Event>.new(counts, 3)
  expect list.plan().slot_sizes == slot_sizes
  push_counts(edit list, [3, 1, 5])
  expect_plan(list.best_plan(3), slot_sizes, [3, 1, 5, 0], 24)
  list.replan(3)
  expect_plan(list.plan(), slot_sizes, [3, 1, 5, 0], 24)

  list.remove_range(0, 9)
  list.replan(3)
  expect_plan(list.plan(), slot_sizes, [0, 0, 0, 0], 0)
}

test "planning again cures a list that was planned with no counts" {
  layouts = [8, 1000, 2000].map(size => Layout { size, count: 0 })
  var list = ByteList(Plan(layouts, 2))
  for _ in 0..100_000 { list.push(0, "a scan..") }
  expect list.plan.slot_sizes == [1000, 2000] and list.held_bytes() > 100_000_000

  list.replan(2)
  expect list.plan.slot_sizes == [8, 2000] and list.held_bytes() < 2_000_000
}
