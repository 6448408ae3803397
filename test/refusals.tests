// A call that's refused says why and changes nothing, and one that's out of range panics. A batch's
// refusals are in batches.tests.

import sim
import tasks
import uneven { ByteList }
import ./helpers/events { a, mixed }
import ./helpers/model { list_with }

test "a value that doesn't fit its kind is refused, and changes nothing" {
  var list = list_with(2, 1)
  list.push(0, "abc")
  list.push(1, "")
  before = copy list
  expect list.push(5, "abc") fails :unknown_kind
  expect list.push(0, each("ab", "abcd")) fails :wrong_size
  expect list.set(1, 5, "abc") fails :unknown_kind
  expect list.set(1, 2, "abc") fails :wrong_size
  expect list.insert(1, 5, "abc") fails :unknown_kind
  expect list.insert(1, 1, "abc") fails :wrong_size
  expect list == before
}

test "planning again with no groups is refused, and changes nothing" {
  var list = list_with(2, 1)
  for _ in 0..3 { list.push(0, "abc") }
  before = copy list
  expect list.replan(each(0, -1)) fails :no_groups
  expect list == before
}

// Runs a call that's meant to panic.
fn expect_panic(call: concurrent fn()) {
  sim.allow_panics(1)
  expect tasks.isolated(f: call) fails tasks.StopReport { reason: :panic, .. }
}

test "a range that's backward or outside the list panics" {
  (start, end) = each((5, 4), (0, 62), (-1, 3), (62, 62))
  expect_panic(() => {
    var list = mixed(61)
    list.remove_range(start, end)
  })

  expect_panic(() => {
    var list = ByteList(mixed(7).plan())
    for _ in 0..61 {
      list.push(a, "a scan..") catch _ { return }
    }

    list.remove_range(start, end)
  })
}

test "a test of an unknown kind panics" {
  expect_panic(() => {
    var list = mixed(7)
    list.retain_of(4, (_, _) => true)
  })

  expect_panic(() => {
    var list = ByteList(mixed(7).plan())
    list.retain_of(4, (_, _) => true)
  })
}
