// How much memory a list holds, and that held_bytes tells the truth about it.

import random
import uneven { ByteList, Kind, Layout, Plan, UnevenList }
import ../byte_list { list_with_pages, pages_of, spare_in_last_page }
import ../demo/events { Event, sample, usual_counts }
import ./helpers/checks { check_reads_like }
import ./helpers/heap { bytes_in_lists }
import ./helpers/lists { edge_sizes, push_many, two_kinds }
import ./helpers/model {
  Groups, Modeled, bytes_needed, expect_compact, expect_same, list_with, retain_both, take_step,
  value_of,
}
import ./helpers/numbered { numbered_list, push_numbered }

test "full pages that were only pushed to hold four bits and a cell for each value, and the larger slots" {
  var list = list_with(4, 7), model = List<Modeled>()
  for serial in 0..1024 {
    take_step(edit list, edit model, :push(if serial % 64 == 0 { 2 } else { 0 }), serial)
  }

  expect list.held_bytes() == 16 * 40 + 1024 / 2 + 1024 * 3
}

test "an empty page is freed" {
  var list = numbered_list(65_536)
  before = list.held_bytes()
  push_numbered(edit list, 65_536)
  list.remove(65_536)
  expect list.held_bytes() == before

  list.remove_range(0, 65_536)
  expect list.held_bytes() == 0
}

test "large values that have come and gone leave little behind" {
  var list = list_with(4, 7), model = List<Modeled>()
  for serial in 0..1000 { take_step(edit list, edit model, :push(0), serial) }
  for kind in [Kind(2), 0] {
    for index in 0..1000 {
      take_step(edit list, edit model, :set(u32(index), kind), index)
    }
  }

  expect list.held_bytes() < 1000 * (3 + 3) * 3 / 2
  expect_same(list, model)
}

test "large values that pass through a page leave little behind" {
  var list = list_with(4, 5), model = List<Modeled>()
  for serial in 0..32 { take_step(edit list, edit model, :push(2), serial) }
  for serial in 0..128 { take_step(edit list, edit model, :insert(0, 0), serial) }
  expect_compact(list, model)
  for _ in 0..96 { take_step(edit list, edit model, :remove(0), 0) }
  for serial in 0..128 { take_step(edit list, edit model, :push(0), serial) }
  for _ in 0..64 { take_step(edit list, edit model, :remove(0), 0) }
  expect_compact(list, model)
  expect_same(list, model)
}

// Most lists never fill a page, and so their slabs never settle.
test "large values that were changed back leave little behind in a page that isn't full" {
  var list = list_with(4, 16)
  count = each(2000, 20_000)
  for _ in 0..count { list.push(0, "abc") }
  before = bytes_in_lists(list)
  for kind in [Kind(2), 0] {
    for index in 0..count { list.set(index, kind, value_of(kind, index).payload) }
  }

  // A short list is allowed 4 KB of vacant slots, and may vacate 4 KB more before it's reviewed.
  after = bytes_in_lists(list) + spare_in_last_page(edit list)
  expect after < before * 3 / 2 + 2 * 4096
}

test "large values that were removed leave little behind" {
  var list = two_kinds(8, 1000)
  push_many(edit list, 0, 100)
  push_many(edit list, 1, 5000)
  if each(false, true) {
    list.truncate(100)
  } else {
    while list.size > 100 { list.remove(list.size - 1) }
  }

  expect bytes_in_lists(list) < 20_000
}

test "small values don't keep the cells of the large ones that went through a queue before them" {
  var list = two_kinds(2, 64)
  push_many(edit list, 1, 1000)
  for _ in 0..2000 {
    list.remove(0)
    list.push(0, "ab")
  }

  expect bytes_in_lists(list) < 20_000
}

test "one large value doesn't get a large cell for every value that the list once had" {
  var list = two_kinds(2, 64)
  push_many(edit list, 0, 40_000)
  list.truncate(1)
  for _ in 0..1000 { list.set(0, 1, [u8(1); 64]) }
  list.insert(0, 1, [u8(1); 64])
  expect bytes_in_lists(list) < 20_000
}

// Each wave takes the list to another length by one kind of edit, with another usual kind.
type Wave =
  | pushed
  | inserted
  | queued
  | changed
  | popped
  | removed
  | truncated
  | cut_out
  | thinned
  | replanned

test "a list's memory follows the values that it has, whatever it had before" (
  groups: Groups,
  waves: [Wave; 5],
  seed: u32,
) {
  var rng = random.new(seed)
  layouts = List.filled_by(3, _ => Layout { size: edge_sizes[rng.below(10)], count: rng.below(3) })
  var list = list_with_pages(Plan(layouts, groups), 9), model = List<Modeled>()
  for wave in [Wave.pushed] + waves[..] {
    usual = rng.below(3)
    length = rng.below(2 << rng.below(10))
    turns = match wave {
      :pushed | :inserted => 600 - length - model.size
      :queued | :changed => model.size
      :popped | :removed => model.size - length
      :truncated | :cut_out | :thinned | :replanned => 1
    }

    for turn in 0..max(turns, 0) {
      kind = Kind(if rng.below(50) == 0 { rng.below(3) } else { usual })
      value = Modeled { kind, payload: List.filled(layouts[kind].size, u8.wrap(turn)) }
      match wave {
        :pushed | :queued => {
          list.push(kind, value.payload)
          model.push(value)
        }
        :inserted => {
          index = rng.below(model.size + 1)
          list.insert(index, kind, value.payload)
          model.insert(index, value)
        }
        :changed => {
          list.set(turn, kind, value.payload)
          model[turn] = value
        }
        :popped | :removed => {
          index = if wave is :popped { model.size - 1 } else { rng.below(model.size) }
          list.remove(index)
          model.remove(index)
        }
        :truncated => {
          list.truncate(length)
          model.truncate(length)
        }
        :cut_out => {
          count = max(model.size - length, 0)
          start = rng.below(model.size - count + 1)
          list.remove_range(start, start + count)
          model.remove_range(start, start + count)
        }
        :thinned => {
          only = if length % 2 == 0 { some(kind) } else { none }
          retain_both(edit list, edit model, only, index => index * 7 % 1024 < length)
        }
        :replanned => take_step(edit list, edit model, :replan(1 + rng.below(3)), 0)
      }

      if wave is :queued {
        list.remove(0)
        model.remove(0)
      }

      if turn % 32 == 0 { expect_compact(list, model) }
    }

    expect_compact(list, model)
    expect_same(list, model)
  }
}

const page_size = 65_536

// needs has what the events before each position would need, counted from an arbitrary start.
type Queue { list: UnevenList<Event>, needs: List<Int> = [0] }

fn Queue.push(edit self, number: Int) {
  event = sample(u32(number))
  slot_size = @list.plan().slot_sizes[@list.plan().groups[event.kind()]]
  @needs.push(@needs[@list.size()] + slot_size + 3)
  @list.push(event)
  @expect_bounds()
}

fn Queue.turn(edit self, number: Int) {
  @push(number)
  @list.remove(0)
  @needs.remove(0)
  @expect_bounds()
}

fn Queue.truncate(edit self, size: Size) {
  @list.truncate(size)
  @needs.truncate(size + 1)
  @expect_bounds()
}

// These are README.md's bounds on memory.
fn Queue.expect_bounds(self) {
  size = @list.size()
  in_full_pages = size / page_size * page_size
  var most = (@needs[in_full_pages] - @needs[0]) * 3 / 2
  if size > in_full_pages {
    most += 5 * (@needs[size] - @needs[in_full_pages]) + 40_000
    if in_full_pages > 0 { most += 4_000_000 }
  }

  expect @list.held_bytes() < most
}

test "a queue can grow to several pages, and be cut back to a queue" {
  set_time_limit(120s)
  var queue = Queue { list: UnevenList<Event>.new(usual_counts, 3) }
  for number in 0..1000 { queue.push(number) }
  for number in 1000..1300 { queue.turn(number) }
  for number in 1300..200_300 { queue.push(number) }
  check_reads_like(queue.list, 200_000, index => sample(u32(300 + index)))

  queue.truncate(500)
  for number in 200_300..200_600 { queue.turn(number) }
  check_reads_like(queue.list, 500, index => {
    sample(u32(if index < 200 { 600 + index } else { 200_100 + index }))
  })
}

// Which of a page's values were large before it got the ones that it has.
type History = none_before | all_changed | some_changed | all_removed

// Just over a quarter of these are large, which is where a slab's doubling leaves the most room
// unused. Two kinds are just rare enough to have long rosters.
table kind_at(turn: Int, usual: Kind) -> Kind {
  0      | _ => 3
  1      | _ => 4
  2..=52 | _ => 2
  _      | _ => usual
}

fn full_page_after(history: History, groups: Int, model: [Modeled]) -> ByteList {
  var list = list_with(groups, 16)
  large = value_of(2, 0)
  if history is :all_removed {
    for _ in model { list.push(large.kind, large.payload) }
  }

  for value in model {
    list.push(value.kind, value.payload)
    if history is :all_removed { list.remove(0) }
  }

  if history is :all_changed | :some_changed {
    step = if history is :all_changed { 1 } else { 16 }
    for index in 0..model.size by step { list.set(index, large.kind, large.payload) }
    for index, value in model { list.set(index, value.kind, value.payload) }
  }

  list
}

test "a full page really has the memory that held_bytes says, whatever it held before" {
  set_time_limit(120s)
  history = each(History.all)
  usual = each(Kind(0), 1)
  model = List.filled_by(65_536, index => value_of(kind_at(index % 200, usual), index))
  var list = full_page_after(history, each(2, 4), model)
  held = list.held_bytes()
  in_lists = bytes_in_lists(list)
  spare = spare_in_last_page(edit list)

  // What it leaves out is the plan, the page's header, and room that edits have left in its lists.
  expect held <= in_lists < held + 1024
  expect spare <= if history is :none_before { 0 } else { held / 100 }
  expect 2 * (in_lists + spare) < 3 * bytes_needed(list.plan, model)
}

test "a page that isn't full really has the memory that held_bytes says" {
  var list = list_with(4, 16)
  for index in 0..each(1, 65, 20_000, 65_537, 67_000) {
    kind = kind_at(index % 200, 0)
    list.push(kind, value_of(kind, index).payload)
  }

  // It leaves out the tags for the last page's room, which take half a byte each.
  page_count = pages_of(list).size
  last = pages_of(list)[page_count - 1].ring
  left_out = (last.room - last.size) / 2
  expect 0 <= bytes_in_lists(list) - list.held_bytes() - left_out < 1024 * page_count

  // A list's first allocation has room for four items, which a small page's tags don't all use.
  expect spare_in_last_page(edit list) <= 3 * 8
}
