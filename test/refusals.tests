// A call that's refused says why and changes nothing, and one that's out of range panics. A batch's
// refusals are in batches.tests.

import sim
import tasks
import uneven { ByteList, Kind, Packed, UnevenList }
import ./helpers/events { a, mixed }
import ./helpers/model { list_with }
import ./helpers/numbered { numbered_counts, numbered_list, numbered_sizes }

test "a value that doesn't fit its kind is refused, and changes nothing" {
  var list = list_with(2, 1)
  list.push(0, "abc")
  list.push(1, "")
  before = copy list
  expect list.push(5, "abc") fails :unknown_kind
  expect list.push(0, each("ab", "abcd")) fails :wrong_size
  expect list.set(1, 5, "abc") fails :unknown_kind
  expect list.set(1, 2, "abc") fails :wrong_size
  expect list.insert(1, 5, "abc") fails :unknown_kind
  expect list.insert(1, 1, "abc") fails :wrong_size
  expect list == before
}

test "planning again with no groups is refused, and changes nothing" {
  var list = list_with(2, 1)
  for _ in 0..3 { list.push(0, "abc") }
  before = copy list
  expect list.replan(each(0, -1)) fails :no_groups
  expect list == before
}

// One more kind than there can be.
data Overgrown {}

Overgrown is Packed {
  sizes = List.filled(257, Size(0))

  fn kind(self) -> Kind { 0 }

  fn pack(self, edit _payload: [u8]) {}

  fn unpack(_kind: Kind, _payload: [u8]) -> Overgrown { Overgrown {} }
}

fn refusal_of<E: Shown>(call: fn() fails E) -> Text {
  call() catch refusal { return "{refusal}" }
  panic("the call wasn't refused")
}

test "a refusal prints its reason" {
  var list = numbered_list(3)
  expect refusal_of(() => list.push(3, "a scan..")) == "the plan has no such kind"
  expect refusal_of(() => list.push(0, [])) == "the payload isn't the size of its kind"
  expect refusal_of(() => list.replan(0)) == "a plan needs at least one size group"
  expect refusal_of(() => { _ = UnevenList<Overgrown>.new(List.filled(257, Size(1)), 2) })
    == "a one-byte tag can't tell more than 256 kinds apart"
}

// Runs a call that's meant to panic.
fn expect_panic(call: concurrent fn()) {
  sim.allow_panics(1)
  expect tasks.isolated(f: call) fails tasks.StopReport { reason: :panic, .. }
}

test "a range that's backward or outside the list panics" {
  (start, end) = each((5, 4), (0, 62), (-1, 3), (62, 62))
  expect_panic(() => {
    var list = mixed(61)
    list.remove_range(start, end)
  })

  expect_panic(() => {
    var list = ByteList(mixed(7).plan())
    for _ in 0..61 {
      list.push(a, "a scan..") catch _ { return }
    }

    list.remove_range(start, end)
  })
}

test "a test of an unknown kind panics" {
  expect_panic(() => {
    var list = mixed(7)
    list.retain_of(4, (_, _) => true)
  })

  expect_panic(() => {
    var list = ByteList(mixed(7).plan())
    list.retain_of(4, (_, _) => true)
  })
}

// Each of these is given a number, which the compiler can't see. For a list of three events and
// three kinds, one number is the last that's in range, and the other is the first that isn't.
table Call | allowed: Int | beyond: Int {
  set      | 2            | 3
  insert   | 3            | 4
  remove   | 0            | -1
  truncate | 0            | -1
  count_of | 2            | 3
  each_of  | 2            | 3
}

fn call_byte_list(call: Call, number: Int) {
  var list = numbered_list(3)
  match call {
    :set => list.set(number, 0, "a scan..")
    :insert => list.insert(number, 0, "a scan..")
    :remove => list.remove(number)
    :truncate => list.truncate(number)
    :count_of => { _ = list.count_of(Kind(number)) }
    :each_of => list.each_of(Kind(number), (_, _) => {})
  }
}

// It has the kinds of a numbered list, but says that it's of any kind that it's told.
data Blank { kind: Kind }

Blank is Packed {
  sizes = numbered_sizes

  fn kind(self) -> Kind { @kind }

  fn pack(self, edit _payload: [u8]) {}

  fn unpack(kind: Kind, _payload: [u8]) -> Blank { Blank { kind } }
}

fn three_blanks(counts: [Size]) -> UnevenList<Blank> {
  var list = UnevenList<Blank>.new(counts, 2)
  for _ in 0..3 { list.push(Blank { kind: 0 }) }
  list
}

fn call_uneven_list(call: Call, number: Int) {
  var list = three_blanks(numbered_counts)
  match call {
    :set => list.set(number, Blank { kind: 0 })
    :insert => list.insert(number, Blank { kind: 0 })
    :remove => { list.remove(number) }
    :truncate => list.truncate(number)
    :count_of => { _ = list.count_of(Kind(number)) }
    :each_of => list.each_of(Kind(number), (_, _) => {})
  }
}

test "a position, a size or a kind that's just out of range panics" {
  call = each(Call.all)
  call_byte_list(call, call.allowed)
  call_uneven_list(call, call.allowed)
  expect_panic(() => call_byte_list(call, call.beyond))
  expect_panic(() => call_uneven_list(call, call.beyond))
}

test "pushing a value that says it's of an unknown kind panics" {
  kind = Kind(each(3, 255))
  expect_panic(() => {
    var list = three_blanks(numbered_counts)
    list.push(Blank { kind })
  })
}

test "a new list panics unless it's given one count for each kind" {
  counts = List.filled(each(2, 4), Size(1))
  expect_panic(() => { _ = three_blanks(counts) })
}
