// Which events a range or a test removes.

import sim
import uneven { UnevenList }
import ./helpers/events { Event, a, b, c, d, events_in, list_of, mixed }
import ./helpers/lists { push_many }
import ./helpers/model { Modeled, list_with, take_step }
import ./helpers/numbered { expect_events, has_event, largest_kind, numbered_list, push_numbered }

// The events as in "A0 D1".
fn shown(list: UnevenList<Event>) -> Text {
  letters = ["A", "B", "C", "D"]
  events_in(list).map(event => "{letters[event.kind]}{event.serial}").join(" ")
}

test "a range is removed from its start up to its end" {
  set_time_limit(120s)
  var list = mixed(200_000)
  before = events_in(list)
  list.remove_range(1000, 140_000)
  expect list.size() == 61_000
  expect list.get(999)?.serial == 999 and list.get(1000)?.serial == 140_000
  expect list.get(60_999)?.serial == 199_999

  list.remove_range(5, 5)
  list.remove_range(61_000, 61_000)
  expect events_in(list) == before[..1000] + before[140_000..]
}

test "a test keeps the events that it accepts" {
  var list = list_of([a, d, a, b, d, a]), given = List<Int>()
  removed = list.retain((index, _) => {
    given.push(index)
    index % 2 == 1
  })

  expect given == [0, 1, 2, 3, 4, 5] and removed == 3 and shown(list) == "D1 B3 A5"

  var walked = List<(Int, Event)>()
  list.each_of(d, (index, event) => walked.push((index, event)))
  expect walked == [(0, Event { kind: d, serial: 1 })]
}

test "a test of one kind is given only that kind, and all others stay" {
  var list = list_of([a, d, a, b, d, a]), given = List<Int>()
  removed = list.retain_of(d, (index, _) => {
    given.push(index)
    index == 4
  })

  expect given == [1, 4] and removed == 1 and shown(list) == "A0 A2 B3 D4 A5"
  expect list.retain_of(c, (_, _) => panic("there's no C")) == 0
}

test "a test removes what it rejects on any page" {
  set_time_limit(120s)
  var list = numbered_list(200_000)
  expect list.retain((index, _) => index is not 65_535 | 65_536 | 199_999) == 3
  expect has_event(list, 65_534, 65_534) and has_event(list, 65_535, 65_537)
  expect has_event(list, 199_996, 199_998) and list.size == 199_997
}

test "a test of one kind removes what it rejects on any page" {
  set_time_limit(120s)
  var list = numbered_list(200_000)
  expect list.retain_of(largest_kind, (index, _) => index < 66_000) == 134
  expect has_event(list, 65_999, 65_999) and has_event(list, 66_000, 66_001)
  expect has_event(list, 199_865, 199_999) and list.size == 199_866
}

test "a test that rejects everything leaves a list that holds nothing, and can be used again" {
  set_time_limit(120s)
  var list = numbered_list(200_000)
  expect list.retain((_, _) => false) == 200_000 and list.held_bytes() == 0
  push_numbered(edit list, 7)
  expect_events(list, 7, 8)
}

data Stopped { index: Int }

test "a test that fails leaves the list as it was" {
  set_time_limit(120s)
  var list = mixed(200_000), calls = 0
  before = events_in(list)
  expect list.retain((index, _) => {
    calls += 1
    if index == 150_000 { fail Stopped { index } }
    false
  }) fails Stopped { index: 150_000 }

  expect calls == 150_001 and events_in(list) == before
  expect list.retain_of(d, (index, _) => {
    if index > 150_000 { fail Stopped { index } }
    false
  }) fails Stopped { index: 150_007 }

  expect events_in(list) == before
}

test "a test that fails is given no more values, and changes nothing" {
  var list = list_with(2, 7)
  push_many(edit list, 0, 300)
  before = copy list
  stop = each(0, 5, 299)
  var calls = 0
  expect list.retain((index, _) => {
    calls += 1
    if index == stop { fail Stopped { index } }
    false
  }) fails Stopped { .. }

  expect list.retain_of(0, (index, _) => {
    calls += 1
    if index == stop { fail Stopped { index } }
    false
  }) fails Stopped { .. }

  expect calls == 2 * (stop + 1) and list == before
}

test "a test that rejects nothing moves nothing, and allocates nothing" {
  var list = list_with(4, 9), model = List<Modeled>()
  for serial in 0..1024 {
    take_step(edit list, edit model, :insert(0, if serial % 400 == 0 { 2 } else { 0 }), serial)
  }

  before = copy list
  var removed = 0
  expect sim.bytes_allocated(() => { removed += list.retain((_, _) => true) }) == 0
  expect sim.bytes_allocated(() => { removed += list.retain_of(2, (_, _) => true) }) == 0
  expect removed == 0 and list == before
}
