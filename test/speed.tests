// No queue, range or large value is much slower than it should be. These count steps, or the bytes
// that are copied, which are the same on every run. The scripts that end in _time use a clock.

import random
import sim
import uneven { ByteList, Kind, Layout, Plan }
import ../byte_list { list_with_pages }
import ./helpers/lists { edge_sizes, push_many, two_kinds }
import ./helpers/model { Few }
import ./helpers/work { steps_of }

// Most of these use pages of this size, so that they can try many lists.
const cost_bits = 12
const cost_page = 1 << cost_bits

// A list whose values are all of one size, and whose other kind is larger.
fn uniform_list(payload_size: Size, size: Int) -> ByteList {
  layouts = [Layout { size: payload_size, count: 1000 }, Layout { size: 1000, count: 1 }]
  var list = list_with_pages(Plan(layouts, 2), cost_bits)
  push_many(edit list, 0, size)
  list
}

// Queues

// The first turn isn't counted, since it may have to make room.
fn steps_as_queue(edit list: ByteList, is_backward: Bool) -> Int {
  payload = List.filled(list.plan.layouts[0].size, u8(1))
  var steps = 0
  for turn in 0..=100 {
    taken = steps_of(() => if is_backward {
      list.insert(0, 0, payload)
      list.truncate(list.size - 1)
    } else {
      list.push(0, payload)
      list.remove(0)
    })

    if turn > 0 { steps += taken }
  }

  steps
}

// How a list came to its length, which decides how much room its last page has.
type Past = grown | cut_short | cleared_out | replanned

test "a queue is never much slower than a longer one" (past: Past, is_backward: Bool, seed: u32) {
  var rng = random.new(seed)
  payload_size = edge_sizes[rng.below(10)]
  in_last_page = if rng.below(2) == 0 {
    rng.below(cost_page)
  } else {
    (1 << rng.below(cost_bits + 1)) - rng.below(2)
  }

  size = rng.below(2) * cost_page + in_last_page
  var list = uniform_list(payload_size, size + if past is :grown | :replanned { 0 } else { 3000 })
  match past {
    :grown => {}
    :cut_short => list.truncate(size)
    :cleared_out => { list.retain((index, _) => index >= 3000) }
    :replanned => for groups in [1, 2] { list.replan(groups) }
  }

  var longer = uniform_list(payload_size, 2 * cost_page + cost_page / 2)
  expect steps_as_queue(edit list, is_backward) <= 3 * steps_as_queue(edit longer, is_backward)
}

// Each turn of these starts a page, and frees it again.
test "a queue of whole pages isn't much slower than a longer one" {
  is_backward = each(false, true)
  var list = uniform_list(64, each(0, 1, 2) * cost_page)
  var longer = uniform_list(64, 2 * cost_page + cost_page / 2)
  expect steps_as_queue(edit list, is_backward) <= 3 * steps_as_queue(edit longer, is_backward)
}

// Ranges

// A position that's anywhere, or near either end of a page.
fn position_below(edit rng: random.Rng, end: Int) -> Int {
  if rng.below(3) == 0 { return rng.below(end) }
  edge = rng.below(end.ceil_div(cost_page) + 1) * cost_page
  distance = rng.below(1 << rng.below(cost_bits))
  (if rng.below(2) == 0 { edge + distance } else { edge - distance }).floor_mod(end)
}

test "a range is never much slower than a loop in either order, or than a test" (seed: u32) {
  set_time_limit(120s)
  var rng = random.new(seed)
  var list = uniform_list(edge_sizes[rng.below(10)], 2 + rng.below(cost_page << rng.below(4)))
  for _ in 0..rng.below(2) * list.size / 100 { list.set(rng.below(list.size), 1, [u8(2); 1000]) }
  start = position_below(edit rng, list.size)
  end = start + 1 + rng.below(min((2 * cost_page) >> rng.below(8), list.size - start))

  var forward = copy list, backward = copy list, tested = copy list
  quickest = [
    steps_of(() => for _ in start..end { forward.remove(start) }),
    steps_of(() => for index in reverse start..end { backward.remove(index) }),
    steps_of(() => { tested.retain((index, _) => not (start <= index < end)) }),
  ].min() else panic("there are three")

  expect steps_of(() => list.remove_range(start, end)) <= 3 * quickest
}

// These lengths are on each side of leaving the large values' page loose enough to repack. It's
// either the last page, or is refilled with small values.
test "a range doesn't repack a page where a loop wouldn't" {
  var list = uniform_list(8, 0)
  push_many(edit list, 1, cost_page)
  push_many(edit list, 0, each(0, 2000))
  count = each(0..40) * 25
  start = each(0, cost_page - count)
  var looped = copy list
  loop_bytes = sim.bytes_allocated(() => for _ in 0..count { looped.remove(start) })
  expect sim.bytes_allocated(() => list.remove_range(start, start + count)) <= loop_bytes + 50_000
}

// Large values

test "changing one bulky value back and forth doesn't copy the small ones each time" {
  var list = two_kinds(8, 100_000)
  push_many(edit list, 0, 60_000)
  bulky = List.filled(100_000, u8(1))
  for _ in 0..3 {
    allocated = sim.bytes_allocated(() => {
      list.set(7, 1, bulky)
      list.set(7, 0, "a scan..")
    })

    expect allocated < 2 * bulky.size
  }
}

type Arrival = changed | inserted | pushed

// A page may have to repack itself once, to put the slot that comes and goes after the others.
test "a large value that keeps coming and going costs no copies of the small ones" (
  arrival: Arrival,
  other_count: Few,
  seed: u32,
) {
  var rng = random.new(seed)
  small = List.filled(rng.below(13), u8(1))
  large = List.filled(100 + rng.below(64 << rng.below(9)), u8(2))
  layouts = [Layout { size: small.size, count: 1000 }, Layout { size: large.size, count: 1 }]
  var list = list_with_pages(Plan(layouts, 2), 10)
  for _ in 0..min(1 + rng.below(1200), 1024) { list.push(0, small) }
  for _ in 0..other_count { list.set(rng.below(list.size), 1, large) }

  // A round may copy the large values twice, and start a page.
  most = (2 * other_count + 2) * large.size + 1500
  index = if arrival is :pushed { list.size } else { rng.below(list.size) }
  var costly_rounds = 0
  for _ in 0..12 {
    allocated = sim.bytes_allocated(() => if arrival is :changed {
      list.set(index, 1, large)
      list.set(index, 0, small)
    } else {
      list.insert(index, 1, large)
      list.remove(index)
    })

    if allocated > most { costly_rounds += 1 }
  }

  expect costly_rounds <= 1
}

// One value goes through these kinds, by changes or else by removals and inserts. The first rounds
// aren't counted, since each may repack the page once.
fn steps_to_cycle(edit list: ByteList, index: Int, kinds: [Kind], is_changed: Bool) -> Int {
  payloads = list.plan.layouts.map(layout => List.filled(layout.size, u8(3)))
  var steps = 0
  for round in 0..5 {
    taken = steps_of(
      () => for kind in kinds {
        if is_changed {
          list.set(index, kind, payloads[kind])
        } else {
          list.remove(index)
          list.insert(index, kind, payloads[kind])
        }
      }
    )

    if round >= 2 { steps += taken }
  }

  expect list.get(index)?.payload == payloads[kinds[kinds.size - 1]]
  steps
}

// Kind 0 is small, and the others are large.
const cycles: List<List<Kind>> = [
  [1, 1],
  [1, 0],
  [1, 2],
  [3, 2],
  [1, 2, 3],
  [2, 0, 3],
  [3, 1, 3, 2],
]

test "one large value comes and goes cheaply, whatever else its page holds" (seed: u32) {
  set_time_limit(120s)
  var rng = random.new(seed)
  large = 2000 << rng.below(6)
  layouts = List.filled_by(4, kind => if kind == 0 {
    Layout { size: rng.below(13), count: 1000 }
  } else {
    Layout { size: large + rng.below(large / 4), count: 1 }
  })

  var list = list_with_pages(Plan(layouts, 4), cost_bits)
  push_many(edit list, 0, cost_page / 2 + rng.below(cost_page))
  index = rng.below(list.size >> rng.below(8))
  kinds = cycles[each(0..cycles.size)]
  is_changed = each(true, false)
  steps_alone = steps_to_cycle(edit list, index, kinds, is_changed)

  // The others arrive one by one. Some go again, and leave their slots vacant.
  for _ in 0..6 {
    other = rng.below(list.size)
    for kind in [Kind(1 + rng.below(3)), 0].first_items(if rng.below(4) == 0 { 2 } else { 1 }) {
      list.set(other, kind, List.filled(layouts[kind].size, u8(2)))
    }

    expect steps_to_cycle(edit list, index, kinds, is_changed) <= 10 * steps_alone
  }
}

// Two of these are each a large share of a page of the real size.
const bulky_sizes: List<Size> = [8, 200_000, 201_000]

fn payload_of(kind: Kind, index: Int) -> List<u8> {
  var payload = List.filled(bulky_sizes[kind], u8.wrap(index))
  payload.store_le32(bulky_sizes[kind] - 4, u32(index))
  payload
}

fn steps_to_change(edit list: ByteList) -> Int {
  second = payload_of(1, 5)
  third = payload_of(2, 5)
  steps_of(
    () => for _ in 0..2000 {
      list.set(5, 1, second)
      list.set(5, 2, third)
    }
  )
}

test "one large event is cheap to change, though its page has others" {
  set_time_limit(120s)
  counts: List<Size> = [1_000_000, 1, 1]
  layouts = List.filled_by(3, kind => Layout { size: bulky_sizes[kind], count: counts[kind] })
  var list = ByteList(Plan(layouts, 3))
  for index in 0..200_000 { list.push(0, payload_of(0, index)) }
  alone = steps_to_change(edit list)

  list.set(1000, 1, payload_of(1, 1000))
  list.set(2000, 2, payload_of(2, 2000))
  expect steps_to_change(edit list) <= 10 * alone

  expect list.size == 200_000
  for index in 0..list.size {
    kind: Kind = match index {
      1000 => 1
      5 | 2000 => 2
      else => 0
    }

    expect list.get(index) is some(item)
      and item.kind == kind
      and item.payload == payload_of(kind, index)
  }
}
