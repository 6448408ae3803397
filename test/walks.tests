// What a walk finds at the edges, and where it stops. sequence.tests checks walks after edits.

import ./helpers/model { Modeled, expect_same, list_with, take_step }

test "a walk finds a lone value at either edge of a block of tags or a page" {
  var list = list_with(1, 7), model = List<Modeled>()
  lone = each(0, 63, 64, 127, 128, 191, 192, 199)
  for index in 0..200 {
    take_step(edit list, edit model, :push(if index == lone { 2 } else { 0 }), index)
  }

  expect_same(list, model)
}

data Found { index: Int }

test "a walk stops at its closure's first failure" {
  var list = list_with(2, 7)
  for _ in 0..200 { list.push(0, "abc") }
  stop = each(5, 195)
  var visits = 0
  expect list.each_of(0, (index, _) => {
    visits += 1
    if index >= stop { fail Found { index } }
  }) fails Found { .. }

  expect visits == stop + 1
  expect list.each((index, _) => if index >= 5 { fail Found { index } }) fails Found { index: 5 }
}

test "a walk over a rare kind stops at its closure's first failure" {
  var list = list_with(2, each(9, 16))
  for index in 0..1000 {
    if index % 200 == 0 { list.push(1, "") } else { list.push(0, "abc") }
  }

  expect list.each_of(1, (index, _) => if index > 0 { fail Found { index } }) fails Found {
    index: 200,
  }
}
