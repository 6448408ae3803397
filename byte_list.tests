import random
import sim
import ./page { spare_in_page }
import ./plan { Layout }
import ./test/helpers/heap { bytes_in_lists, needs_at_most }
import ./test/helpers/lists { Stretch, edge_sizes, list_in_runs, push_many, two_kinds }
import ./test/helpers/model {
  Few, FewBits, Groups, KnownKind, Modeled, Step, batch_of, bytes_needed, expect_compact,
  expect_same, list_with, owned, retain_both, size_of, take_step, value_of,
}
import ./test/helpers/work { steps_of }

// A list whose pages have 1 << bits values, so that a few values can fill several.
pub fn list_with_pages(take plan: Plan, bits: PageBits) -> ByteList {
  ByteList.with_pages(plan, bits)
}

pub fn page_size_of(list: ByteList) -> Size { list.page_size() }

pub fn pages_of(list: ByteList) -> [Page] { list.pages }

pub fn spare_in_last_page(edit list: ByteList) -> Int {
  last = list.pages.size - 1
  spare_in_page(edit list.pages[last])
}

// Removes a range page by page from the front, even where remove_range would go another way.
pub fn close_in_place(edit list: ByteList, start: Size, end: Size) { list.close_range(start, end) }

test "a short range copies no page" {
  var list = two_kinds(8, 124)
  push_many(edit list, 0, 140_000)
  start = each(0, 30_000, 65_500, 139_000)
  count = each(1, 100)
  expect sim.bytes_allocated(() => list.remove_range(start, start + count)) == 0
}

test "a batch allocates only what its single pushes do, and a refused one nothing" {
  var list = two_kinds(8, 124), singly = two_kinds(8, 124)
  held = each(0, 65_530, 140_000)
  push_many(edit list, 0, held)
  push_many(edit singly, 0, held)
  small = Modeled { kind: 0, payload: List.filled(8, u8(1)) }
  batch = batch_of(List.filled(100, small))
  cut_short = batch[..batch.size - 1]
  expect sim.bytes_allocated(() => {
    _ = list.push_batch(cut_short) catch :wrong_size {}
  }) == 0

  expect list.size == held
  expect sim.bytes_allocated(() => { list.push_batch(batch) })
    == sim.bytes_allocated(() => for _ in 0..100 { singly.push(0, small.payload) })
}

test "planning again copies no value if the slot sizes stay" {
  var list = two_kinds(8, 124)
  push_many(edit list, 0, 70_000)
  push_many(edit list, 1, 100)
  pages = copy pages_of(list)
  groups = each(2, 3)
  expect sim.bytes_allocated(() => list.replan(groups)) < 4096
  expect pages_of(list) == pages and list.plan.layouts.map(layout => layout.count) == [70_000, 100]
}

test "full pages that were only pushed to hold four bits and a cell for each value, and the larger slots" {
  var list = list_with(4, 7), model = List<Modeled>()
  for serial in 0..1024 {
    take_step(edit list, edit model, :push(if serial % 64 == 0 { 2 } else { 0 }), serial)
  }

  expect list.held_bytes() == 16 * 40 + 1024 / 2 + 1024 * 3
}

test "large values that have come and gone leave little behind" {
  var list = list_with(4, 7), model = List<Modeled>()
  for serial in 0..1000 { take_step(edit list, edit model, :push(0), serial) }
  for kind in [Kind(2), 0] {
    for index in 0..1000 {
      take_step(edit list, edit model, :set(u32(index), kind), index)
    }
  }

  expect list.held_bytes() < 1000 * (3 + 3) * 3 / 2
  expect_same(list, model)
}

test "large values that pass through a page leave little behind" {
  var list = list_with(4, 5), model = List<Modeled>()
  for serial in 0..32 { take_step(edit list, edit model, :push(2), serial) }
  for serial in 0..128 { take_step(edit list, edit model, :insert(0, 0), serial) }
  expect_compact(list, model)
  for _ in 0..96 { take_step(edit list, edit model, :remove(0), 0) }
  for serial in 0..128 { take_step(edit list, edit model, :push(0), serial) }
  for _ in 0..64 { take_step(edit list, edit model, :remove(0), 0) }
  expect_compact(list, model)
  expect_same(list, model)
}

// Each wave takes the list to another length by one kind of edit, with another usual kind.
type Wave =
  | pushed
  | inserted
  | queued
  | changed
  | popped
  | removed
  | truncated
  | cut_out
  | thinned
  | replanned

test "a list's memory follows the values that it has, whatever it had before" (
  groups: Groups,
  waves: [Wave; 5],
  seed: u32,
) {
  var rng = random.new(seed)
  layouts = List.filled_by(3, _ => Layout { size: edge_sizes[rng.below(10)], count: rng.below(3) })
  var list = list_with_pages(Plan(layouts, groups), 9), model = List<Modeled>()
  for wave in [Wave.pushed] + waves[..] {
    usual = rng.below(3)
    length = rng.below(2 << rng.below(10))
    turns = match wave {
      :pushed | :inserted => 600 - length - model.size
      :queued | :changed => model.size
      :popped | :removed => model.size - length
      :truncated | :cut_out | :thinned | :replanned => 1
    }

    for turn in 0..max(turns, 0) {
      kind = Kind(if rng.below(50) == 0 { rng.below(3) } else { usual })
      value = Modeled { kind, payload: List.filled(layouts[kind].size, u8.wrap(turn)) }
      match wave {
        :pushed | :queued => {
          list.push(kind, value.payload)
          model.push(value)
        }
        :inserted => {
          index = rng.below(model.size + 1)
          list.insert(index, kind, value.payload)
          model.insert(index, value)
        }
        :changed => {
          list.set(turn, kind, value.payload)
          model[turn] = value
        }
        :popped | :removed => {
          index = if wave is :popped { model.size - 1 } else { rng.below(model.size) }
          list.remove(index)
          model.remove(index)
        }
        :truncated => {
          list.truncate(length)
          model.truncate(length)
        }
        :cut_out => {
          count = max(model.size - length, 0)
          start = rng.below(model.size - count + 1)
          list.remove_range(start, start + count)
          model.remove_range(start, start + count)
        }
        :thinned => {
          only = if length % 2 == 0 { some(kind) } else { none }
          retain_both(edit list, edit model, only, index => index * 7 % 1024 < length)
        }
        :replanned => take_step(edit list, edit model, :replan(1 + rng.below(3)), 0)
      }

      if wave is :queued {
        list.remove(0)
        model.remove(0)
      }

      if turn % 32 == 0 { expect_compact(list, model) }
    }

    expect_compact(list, model)
    expect_same(list, model)
  }
}

// Which of a page's values were large before it got the ones that it has.
type History = none_before | all_changed | some_changed | all_removed

// Just over a quarter of these are large, which is where a slab's doubling leaves the most room
// unused. Two kinds are just rare enough to have long rosters.
table kind_at(turn: Int, usual: Kind) -> Kind {
  0      | _ => 3
  1      | _ => 4
  2..=52 | _ => 2
  _      | _ => usual
}

fn full_page_after(history: History, groups: Int, model: [Modeled]) -> ByteList {
  var list = list_with(groups, 16)
  large = value_of(2, 0)
  if history is :all_removed {
    for _ in model { list.push(large.kind, large.payload) }
  }

  for value in model {
    list.push(value.kind, value.payload)
    if history is :all_removed { list.remove(0) }
  }

  if history is :all_changed | :some_changed {
    step = if history is :all_changed { 1 } else { 16 }
    for index in 0..model.size by step { list.set(index, large.kind, large.payload) }
    for index, value in model { list.set(index, value.kind, value.payload) }
  }

  list
}

test "a full page really has the memory that held_bytes says, whatever it held before" {
  set_time_limit(120s)
  history = each(History.all)
  usual = each(Kind(0), 1)
  model = List.filled_by(65_536, index => value_of(kind_at(index % 200, usual), index))
  var list = full_page_after(history, each(2, 4), model)
  held = list.held_bytes()
  in_lists = bytes_in_lists(list)
  spare = spare_in_last_page(edit list)

  // What it leaves out is the plan, the page's header, and room that edits have left in its lists.
  expect held <= in_lists < held + 1024
  expect spare <= if history is :none_before { 0 } else { held / 100 }
  expect 2 * (in_lists + spare) < 3 * bytes_needed(list.plan, model)
}

test "a page that isn't full really has the memory that held_bytes says" {
  var list = list_with(4, 16)
  for index in 0..each(1, 65, 20_000, 65_537, 67_000) {
    kind = kind_at(index % 200, 0)
    list.push(kind, value_of(kind, index).payload)
  }

  // It leaves out the tags for the last page's room, which take half a byte each.
  page_count = pages_of(list).size
  last = pages_of(list)[page_count - 1].ring
  left_out = (last.room - last.size) / 2
  expect 0 <= bytes_in_lists(list) - list.held_bytes() - left_out < 1024 * page_count

  // A list's first allocation has room for four items, which a small page's tags don't all use.
  expect spare_in_last_page(edit list) <= 3 * 8
}

// Most lists never fill a page, and so are never settled.
test "large values that were changed back leave little behind in a page that isn't full" {
  var list = list_with(4, 16)
  count = each(2000, 20_000)
  for _ in 0..count { list.push(0, "abc") }
  before = bytes_in_lists(list)
  for kind in [Kind(2), 0] {
    for index in 0..count { list.set(index, kind, value_of(kind, index).payload) }
  }

  // A short list is allowed 4 KB of vacant slots, and may vacate 4 KB more before it's reviewed.
  after = bytes_in_lists(list) + spare_in_last_page(edit list)
  expect after < before * 3 / 2 + 2 * 4096
}

test "a walk allocates at most 16 KB, and only to find a sparse kind" {
  var list = list_with(4, 16)
  sparse_count = each(4095, 4096)
  for index in 0..65_536 {
    if index < sparse_count { list.push(1, "") } else { list.push(0, "abc") }
  }

  expect sim.bytes_allocated(() => list.each_of(1, (_, _) => {})) <= 16 * 1024
  expect sim.bytes_allocated(() => list.each_of(0, (_, _) => {})) == 0
  expect sim.bytes_allocated(() => list.each((_, _) => {})) == 0
}

test "changing one bulky value back and forth doesn't copy the small ones each time" {
  var list = two_kinds(8, 100_000)
  push_many(edit list, 0, 60_000)
  bulky = List.filled(100_000, u8(1))
  for _ in 0..3 {
    allocated = sim.bytes_allocated(() => {
      list.set(7, 1, bulky)
      list.set(7, 0, "a scan..")
    })

    expect allocated < 2 * bulky.size
  }
}

type Arrival = changed | inserted | pushed

// A page may have to repack itself once, to put the slot that comes and goes after the others.
test "a large value that keeps coming and going costs no copies of the small ones" (
  arrival: Arrival,
  other_count: Few,
  seed: u32,
) {
  var rng = random.new(seed)
  small = List.filled(rng.below(13), u8(1))
  large = List.filled(100 + rng.below(64 << rng.below(9)), u8(2))
  layouts = [Layout { size: small.size, count: 1000 }, Layout { size: large.size, count: 1 }]
  var list = list_with_pages(Plan(layouts, 2), 10)
  for _ in 0..min(1 + rng.below(1200), 1024) { list.push(0, small) }
  for _ in 0..other_count { list.set(rng.below(list.size), 1, large) }

  // A round may copy the large values twice, and start a page.
  most = (2 * other_count + 2) * large.size + 1500
  index = if arrival is :pushed { list.size } else { rng.below(list.size) }
  var costly_rounds = 0
  for _ in 0..12 {
    allocated = sim.bytes_allocated(() => if arrival is :changed {
      list.set(index, 1, large)
      list.set(index, 0, small)
    } else {
      list.insert(index, 1, large)
      list.remove(index)
    })

    if allocated > most { costly_rounds += 1 }
  }

  expect costly_rounds <= 1
}

test "large values that were removed leave little behind" {
  var list = two_kinds(8, 1000)
  push_many(edit list, 0, 100)
  push_many(edit list, 1, 5000)
  if each(false, true) {
    list.truncate(100)
  } else {
    while list.size > 100 { list.remove(list.size - 1) }
  }

  expect bytes_in_lists(list) < 20_000
}

test "small values don't keep the cells of the large ones that went through a queue before them" {
  var list = two_kinds(2, 64)
  push_many(edit list, 1, 1000)
  for _ in 0..2000 {
    list.remove(0)
    list.push(0, "ab")
  }

  expect bytes_in_lists(list) < 20_000
}

test "one large value doesn't get a large cell for every value that the list once had" {
  var list = two_kinds(2, 64)
  push_many(edit list, 0, 40_000)
  list.truncate(1)
  for _ in 0..1000 { list.set(0, 1, [u8(1); 64]) }
  list.insert(0, 1, [u8(1); 64])
  expect bytes_in_lists(list) < 20_000
}

// The tests of cost use pages of this size, so that they can try many lists.
const cost_bits = 12
const cost_page = 1 << cost_bits

// A list whose values are all of one size, and whose other kind is larger.
fn uniform_list(payload_size: Size, size: Int) -> ByteList {
  layouts = [Layout { size: payload_size, count: 1000 }, Layout { size: 1000, count: 1 }]
  var list = list_with_pages(Plan(layouts, 2), cost_bits)
  push_many(edit list, 0, size)
  list
}

// The first turn isn't counted, since it may have to make room.
fn steps_as_queue(edit list: ByteList, is_backward: Bool) -> Int {
  payload = List.filled(list.plan.layouts[0].size, u8(1))
  var steps = 0
  for turn in 0..=100 {
    taken = steps_of(() => if is_backward {
      list.insert(0, 0, payload)
      list.truncate(list.size - 1)
    } else {
      list.push(0, payload)
      list.remove(0)
    })

    if turn > 0 { steps += taken }
  }

  steps
}

// How a list came to its length, which decides how much room its last page has.
type Past = grown | cut_short | cleared_out | replanned

test "a queue is never much slower than a longer one" (past: Past, is_backward: Bool, seed: u32) {
  var rng = random.new(seed)
  payload_size = edge_sizes[rng.below(10)]
  in_last_page = if rng.below(2) == 0 {
    rng.below(cost_page)
  } else {
    (1 << rng.below(cost_bits + 1)) - rng.below(2)
  }

  size = rng.below(2) * cost_page + in_last_page
  var list = uniform_list(payload_size, size + if past is :grown | :replanned { 0 } else { 3000 })
  match past {
    :grown => {}
    :cut_short => list.truncate(size)
    :cleared_out => { list.retain((index, _) => index >= 3000) }
    :replanned => for groups in [1, 2] { list.replan(groups) }
  }

  var longer = uniform_list(payload_size, 2 * cost_page + cost_page / 2)
  expect steps_as_queue(edit list, is_backward) <= 3 * steps_as_queue(edit longer, is_backward)
}

// Each turn of these starts a page, and frees it again.
test "a queue of whole pages isn't much slower than a longer one" {
  is_backward = each(false, true)
  var list = uniform_list(64, each(0, 1, 2) * cost_page)
  var longer = uniform_list(64, 2 * cost_page + cost_page / 2)
  expect steps_as_queue(edit list, is_backward) <= 3 * steps_as_queue(edit longer, is_backward)
}

// A position that's anywhere, or near either end of a page.
fn position_below(edit rng: random.Rng, end: Int) -> Int {
  if rng.below(3) == 0 { return rng.below(end) }
  edge = rng.below(end.ceil_div(cost_page) + 1) * cost_page
  distance = rng.below(1 << rng.below(cost_bits))
  (if rng.below(2) == 0 { edge + distance } else { edge - distance }).floor_mod(end)
}

test "a range is never much slower than a loop in either order, or than a test" (seed: u32) {
  set_time_limit(120s)
  var rng = random.new(seed)
  var list = uniform_list(edge_sizes[rng.below(10)], 2 + rng.below(cost_page << rng.below(4)))
  for _ in 0..rng.below(2) * list.size / 100 { list.set(rng.below(list.size), 1, [u8(2); 1000]) }
  start = position_below(edit rng, list.size)
  end = start + 1 + rng.below(min((2 * cost_page) >> rng.below(8), list.size - start))

  var forward = copy list, backward = copy list, tested = copy list
  quickest = [
    steps_of(() => for _ in start..end { forward.remove(start) }),
    steps_of(() => for index in reverse start..end { backward.remove(index) }),
    steps_of(() => { tested.retain((index, _) => not (start <= index < end)) }),
  ].min() else panic("there are three")

  expect steps_of(() => list.remove_range(start, end)) <= 3 * quickest
}

// One value goes through these kinds, by changes or else by removals and inserts. The first rounds
// aren't counted, since each may repack the page once.
fn steps_to_cycle(edit list: ByteList, index: Int, kinds: [Kind], is_changed: Bool) -> Int {
  payloads = list.plan.layouts.map(layout => List.filled(layout.size, u8(3)))
  var steps = 0
  for round in 0..5 {
    taken = steps_of(
      () => for kind in kinds {
        if is_changed {
          list.set(index, kind, payloads[kind])
        } else {
          list.remove(index)
          list.insert(index, kind, payloads[kind])
        }
      }
    )

    if round >= 2 { steps += taken }
  }

  expect list.get(index)?.payload == payloads[kinds[kinds.size - 1]]
  steps
}

// Kind 0 is small, and the others are large.
const cycles: List<List<Kind>> = [
  [1, 1],
  [1, 0],
  [1, 2],
  [3, 2],
  [1, 2, 3],
  [2, 0, 3],
  [3, 1, 3, 2],
]

test "one large value comes and goes cheaply, whatever else its page holds" (seed: u32) {
  set_time_limit(120s)
  var rng = random.new(seed)
  large = 2000 << rng.below(6)
  layouts = List.filled_by(4, kind => if kind == 0 {
    Layout { size: rng.below(13), count: 1000 }
  } else {
    Layout { size: large + rng.below(large / 4), count: 1 }
  })

  var list = list_with_pages(Plan(layouts, 4), cost_bits)
  push_many(edit list, 0, cost_page / 2 + rng.below(cost_page))
  index = rng.below(list.size >> rng.below(8))
  kinds = cycles[each(0..cycles.size)]
  is_changed = each(true, false)
  steps_alone = steps_to_cycle(edit list, index, kinds, is_changed)

  // The others arrive one by one. Some go again, and leave their slots vacant.
  for _ in 0..6 {
    other = rng.below(list.size)
    for kind in [Kind(1 + rng.below(3)), 0].first_items(if rng.below(4) == 0 { 2 } else { 1 }) {
      list.set(other, kind, List.filled(layouts[kind].size, u8(2)))
    }

    expect steps_to_cycle(edit list, index, kinds, is_changed) <= 10 * steps_alone
  }
}

// These lengths are on each side of leaving the large values' page loose enough to repack. It's
// either the last page, or is refilled with small values.
test "a range doesn't repack a page where a loop wouldn't" {
  var list = uniform_list(8, 0)
  push_many(edit list, 1, cost_page)
  push_many(edit list, 0, each(0, 2000))
  count = each(0..40) * 25
  start = each(0, cost_page - count)
  var looped = copy list
  loop_bytes = sim.bytes_allocated(() => for _ in 0..count { looped.remove(start) })
  expect sim.bytes_allocated(() => list.remove_range(start, start + count)) <= loop_bytes + 50_000
}

type Clearing = by_range | by_test | by_kind

test "clearing out needs only a few pages more, whatever order the kinds come in" (
  clearing: Clearing,
  seed: u32,
) {
  set_time_limit(120s)
  var rng = random.new(seed)
  stretches = List.filled_by(2 + rng.below(2), _ => Stretch {
    kinds: [Kind(rng.below(2)), Kind(1 + rng.below(3))],
    run: [1024, 1024, 512, 1 + rng.below(3000)][rng.below(4)],
    offset: rng.below(2) * rng.below(1024),
    size: 1024 * (30 + rng.below(20)),
  })

  size = stretches.sum(stretch => stretch.size)
  start = rng.below(2) * rng.below(2000)
  end = start + 1 + rng.below(400 << rng.below(3))
  kept = size - rng.below(size / 4)

  // It's three of the largest pages, and a bit for each value.
  extra = 3 * 1024 * 73 + size / 8
  expect needs_at_most(
    extra,
    () => list_in_runs(stretches),
    (edit list) => match clearing {
      :by_range => list.remove_range(start, end)
      :by_test => {
        list.retain((index, _) => index < start or end <= index < kept)
      }
      :by_kind => {
        list.retain_of(stretches[0].kinds[0], (index, _) => end <= index < kept)
      }
    },
  )
}

// The early pages come to mix two kinds, and the later ones to have just one. Few of the lists that
// are drawn above do both, for a range that's short enough to be closed in place.
test "a range of any length needs only a few pages more, when later pages shrink" {
  count = each(0..16) * 40
  stretches: List<Stretch> = [
    Stretch { kinds: [1, 2], run: 1024, offset: 0, size: 100 * 1024 },
    Stretch { kinds: [1, 2], run: 1024, offset: 1024 - count, size: 100 * 1024 },
  ]

  expect needs_at_most(
    3 * 1024 * 73,
    () => list_in_runs(stretches),
    (edit list) => { list.remove_range(0, count) },
  )
}

// Clearing out chooses where to start by these forecasts, so they have to follow what pages do.
test "a full page's size after clearing out is foreseen" (seed: u32) {
  var rng = random.new(seed)
  stretches = List.filled_by(4, _ => Stretch {
    kinds: [Kind(rng.below(4)), Kind(rng.below(4))],
    run: 1 + rng.below(4 << rng.below(9)),
    offset: 0,
    size: 800 + rng.below(400),
  })

  before = list_in_runs(stretches)
  plan = before.plan
  count = 1 + rng.below(1024 >> rng.below(5))
  page = pages_of(before)[1]

  var closed = copy before
  close_in_place(edit closed, 0, count)
  lost = page.first_counts(plan, count)
  gained = pages_of(before)[2].first_counts(plan, count)
  foreseen = page.held_bytes(plan) + page.extra_after_range(plan, lost, gained)

  // This one leaves out the rosters.
  expect (pages_of(closed)[1].held_bytes(plan) - foreseen).abs() <= 1024 / 8

  var copied = copy before
  copied.retain((index, _) => index >= count)
  counts = pages_of(copied)[1].first_counts(plan, 1024)
  expect pages_of(copied)[1].held_bytes(plan) == page.packed_bytes(plan, counts)
}
