// A ByteList reads like a plain list that was given the same edits. uneven.tests checks the same of
// an UnevenList.

import random
import ../byte_list { list_with_pages, pages_of }
import ../uneven { ByteList, Kind, Layout, Plan }
import ./helpers/lists { push_many, two_kinds }
import ./helpers/model {
  FewBits, Groups, KnownKind, Modeled, Step, expect_compact, expect_same, list_with, owned,
  take_step, value_of,
}
import ./helpers/payloads { numbered_payload }

test "it reads like a plain list given the same edits" (
  groups: Groups,
  bits: FewBits,
  steps: List<Step>,
) {
  var list = list_with(groups, bits), model = List<Modeled>()
  for serial, step in steps {
    take_step(edit list, edit model, step, serial)
    expect_same(list, model)
    expect_compact(list, model)
  }
}

// Generated lists of steps stay short, so this one grows to many pages, and then shrinks again.
test "it reads like a plain list through a long run of edits" (
  groups: Groups,
  bits: FewBits,
  seed: u32,
) {
  var list = list_with(groups, 2 * bits + 1), model = List<Modeled>(), rng = random.new(seed)
  for serial in 0..600 {
    pick = u32(rng.below(1000))
    kind = Kind(rng.below(5))
    step: Step = match rng.below(10) {
      0..=2 => :set(pick, kind)
      3 => :push(kind)
      4 => :insert(pick, kind)
      5 => :remove(pick)
      else => if serial < 400 {
        :insert(pick, kind)
      } else if pick < 50 {
        :cut_off(u8(pick))
      } else {
        :remove(pick)
      }
    }

    take_step(edit list, edit model, step, serial)
    if serial % 10 == 9 { expect_compact(list, model) }
    if serial % 50 == 49 { expect_same(list, model) }
  }
}

// Inserts turn the pages' rings, and the ranges are on both sides of being short. A list that was
// cleared out or planned again is then edited further.
test "it reads like a plain list through rounds of housekeeping" (
  groups: Groups,
  bits: FewBits,
  seed: u32,
) {
  var list = list_with(groups, 2 * bits + 2), model = List<Modeled>(), rng = random.new(seed)
  for round in 0..6 {
    usual = Kind(rng.below(5))
    for serial in round * 200..round * 200 + 200 {
      pick = u32(rng.below(1000))
      kind = if rng.below(40) == 0 { Kind(rng.below(5)) } else { usual }
      edits: [Step; 4] = [:push(kind), :push(kind), :insert(pick, kind), :set(pick, kind)]
      take_step(edit list, edit model, edits[rng.below(4)], serial)
    }

    chores: [Step; 4] = [
      :remove_range(u32(rng.below(1000)), u32(rng.below(8 << rng.below(7)))),
      :retain(none, u32(1) << rng.below(32)),
      :retain(Kind(rng.below(5)), u32(rng.below(1 << 32))),
      :replan(1 + rng.below(4)),
    ]

    take_step(edit list, edit model, chores[rng.below(4)], 0)
    expect_same(list, model)
    expect_compact(list, model)
  }
}

// A page stores its values differently when most are of one kind. Here that kind keeps changing, so
// the pages have to keep up.
test "it reads like a plain list while the usual kind changes" (
  groups: Groups,
  bits: FewBits,
  favorites: [KnownKind; 3],
  seed: u32,
) {
  var list = list_with(groups, bits + 5), model = List<Modeled>(), rng = random.new(seed)
  for phase, favorite in favorites {
    for turn in 0..400 {
      pick = u32(rng.below(1000))
      kind = if rng.below(10) == 0 { Kind(rng.below(5)) } else { favorite }
      step: Step = match rng.below(10) {
        0 => :insert(pick, kind)
        1 => :remove(pick)
        else => if phase == 0 { :push(kind) } else { :set(u32(turn), kind) }
      }

      take_step(edit list, edit model, step, phase * 400 + turn)
      if turn % 20 == 19 { expect_compact(list, model) }
    }

    expect_same(list, model)
  }
}

// A full page keeps rosters of its rare kinds, and searches its tags for those that are a little
// less rare. The share of rare values here runs from one side of those limits to the other.
test "it reads like a plain list when some kinds are rare" (
  groups: Groups,
  usual: KnownKind,
  seed: u32,
) {
  var list = list_with(groups, 9), model = List<Modeled>(), rng = random.new(seed)
  one_in = 10 << rng.below(5)
  for serial in 0..1100 {
    kind = if rng.below(one_in) == 0 { Kind(rng.below(5)) } else { usual }
    take_step(edit list, edit model, :push(kind), serial)
  }

  for serial in 1100..1400 {
    kind = if rng.below(10) == 0 { Kind(rng.below(5)) } else { usual }
    first_rare = model.find_where(value => value.kind != usual) else 0
    pick = u32(if rng.below(16) == 0 { first_rare } else { rng.below(1100) })
    steps: [Step; 3] = [:set(pick, kind), :insert(pick, kind), :remove(pick)]
    take_step(edit list, edit model, steps[rng.below(3)], serial)
    if serial % 100 == 99 {
      expect_same(list, model)
      expect_compact(list, model)
    }
  }
}

// With 256 kinds, these are the smallest pages whose rosters can hold two values. The edits keep to
// a few rare kinds, 64 apart, so that their rosters are started, changed and dropped side by side.
test "it reads like a plain list when a full page has many kinds" {
  set_time_limit(120s)
  (kind_count, usual, rare) = each((256, 0, 6), (256, 255, 63), (129, 70, 0))
  var list = list_with(3, 14, kind_count), model = List<Modeled>(), rng = random.new(rare)
  for serial in 0..16_400 {
    kind = if serial % 64 == 0 { serial / 64 } else { usual }
    take_step(edit list, edit model, :push(u8.wrap(kind)), serial)
  }

  for serial in 20_000..20_060 {
    kind = Kind(rare + 64 * rng.below((kind_count - rare).ceil_div(64)))
    holder = model.find_where(value => value.kind == kind) else 0
    pick = u32(rng.below(model.size))
    steps: [Step; 5] = [
      :set(pick, kind),
      :insert(pick, kind),
      :insert(0, kind),
      :set(u32(holder), Kind(usual)),
      :remove(u32(holder)),
    ]

    take_step(edit list, edit model, steps[rng.below(5)], serial)
    if serial % 10 == 9 { expect_same(list, model) }
  }

  expect_compact(list, model)
}

test "a change of kind leaves every other value where it was" {
  var list = list_with(each(1, 2, 4), 2), model = List<Modeled>()
  for serial in 0..10 {
    take_step(edit list, edit model, :push(Kind(serial % 5)), serial)
  }

  index = each(0..10)
  changed = value_of(Kind(each(0..5)), 99)
  list.set(index, changed.kind, changed.payload)
  expect_same(list, model[..index] + [changed] + model[index + 1..])
}

test "a value can change kind more often than a page has locators" {
  var list = ByteList(list_with(4, 0).plan), model = List<Modeled>()
  for serial in 0..2 { take_step(edit list, edit model, :push(0), serial) }
  for serial in 0..140_000 {
    take_step(edit list, edit model, :set(0, Kind(serial % 2)), serial)
  }

  expect_same(list, model)
}

test "a full page can have all of its values in one group" {
  var list = ByteList(list_with(1, 0).plan), model = List<Modeled>()
  for serial in 0..65_540 { take_step(edit list, edit model, :push(0), serial) }
  expect pages_of(list).size == 2

  steps: List<Step> = [
    :insert(7, 0),
    :set(65_535, 2),
    :insert(65_535, 3),
    :remove(65_536),
    :remove(0),
  ]
  for serial, step in steps { take_step(edit list, edit model, step, 70_000 + serial) }
  expect_same(list, model)
}

fn large_value(serial: Int) -> Modeled {
  Modeled { kind: 0, payload: numbered_payload(serial, 65) }
}

// These are too large for any cell, so the page's slab uses every locator that there is.
test "a full page can have all of its values in one slab" {
  var list = ByteList(Plan([Layout { size: 65, count: 1 }], 1))
  var model = List.filled_by(65_540, serial => large_value(serial))
  for value in model { list.push(0, value.payload) }
  for index in [0, 65_535, 65_536] {
    model[index] = large_value(100_000 + index)
    list.set(index, 0, model[index].payload)
    model.insert(index, large_value(200_000 + index))
    list.insert(index, 0, model[index].payload)
    model.remove(7)
    list.remove(7)
  }

  expect_same(list, model)
}

test "a plan may have just one kind, which needs no tag" {
  size = each(0, 1, 8, 100)
  var list = list_with_pages(Plan([Layout { size, count: 1 }], 1), 7), model = List<Modeled>()
  for serial in 0..300 {
    model.insert(serial / 3, Modeled { kind: 0, payload: List.filled(size, u8.wrap(serial)) })
    list.insert(serial / 3, 0, model[serial / 3].payload)
  }

  var walked = List<Modeled>()
  list.each((_, item) => walked.push(owned(item)))
  list.each_of(0, (_, payload) => walked.push(Modeled { kind: 0, payload: copy payload }))
  expect walked == model + model
}

test "all 256 kinds can be stored" {
  var list = ByteList(Plan(List.filled_by(256, size => Layout { size, count: 1 }), 4))
  for kind in 0..256 { list.push(Kind(kind), List.filled(kind, u8(kind))) }
  for kind in 0..256 {
    var walked = List<(Int, List<u8>)>()
    list.each_of(Kind(kind), (index, payload) => walked.push((index, copy payload)))
    expect walked == [(kind, List.filled(kind, u8(kind)))]
  }
}

test "housekeeping works with no kinds, and with as many as there can be" {
  kind_count = each(0, 256)
  var list = list_with(3, 7, kind_count), model = List<Modeled>()
  for serial in 0..3 * kind_count {
    take_step(edit list, edit model, :push(u8.wrap(serial * 5)), serial)
  }

  chores: List<Step> = [:retain(none, 0x111), :replan(1), :remove_range(9, 300), :replan(4)]
  for chore in chores {
    take_step(edit list, edit model, chore, 0)
    expect_same(list, model)
    expect_compact(list, model)
  }
}

// Its spots wrap around sooner than a full page's, and such a position would land on one in use.
test "a position beyond a short page's room has no value" {
  var list = two_kinds(8, 124)
  push_many(edit list, 0, each(0, 65_536) + 64)
  index = list.size + each(0, 1, 64, 65_536)
  expect list.get(index) is none and list.read([], index, (kind, _) => kind) is none
}
