// The slow model of a ByteList, which is a plain list of kinds and payloads, and the steps that a
// test can take in both.

import ../../byte_list { ByteList, Item, list_with_pages, page_size_of, pages_of }
import ../../plan { Kind, Layout, Plan }
import ../../ring { PageBits }
import ./payloads { numbered_payload }

// Kinds 0 to 4. One has no payload, and two have the same size. Any later kinds repeat these sizes.
const sizes: List<Size> = [3, 0, 40, 8, 3]

pub fn size_of(kind: Int) -> Size { sizes[kind % sizes.size] }

pub type KnownKind = u8 where it < 5
pub type Groups = Int where 1 <= it <= 4
pub type FewBits = Int where 0 <= it <= 3
pub type Few = Int where 0 <= it <= 3

pub fn list_with(max_groups: Int, page_bits: PageBits, kind_count: Int = 5) -> ByteList {
  layouts = List.filled_by(kind_count, kind => Layout { size: size_of(kind), count: 1 })
  list_with_pages(Plan(layouts, max_groups), page_bits)
}

pub data Modeled { kind: Kind, payload: List<u8> }

// Values with different serial numbers differ in their payloads, if they have any.
pub fn value_of(kind: Kind, serial: Int) -> Modeled {
  Modeled { kind, payload: numbered_payload(serial, size_of(kind)) }
}

pub fn owned(item: Item) -> Modeled { Modeled { kind: item.kind, payload: copy item.payload } }

pub fn batch_of(values: [Modeled]) -> List<u8> {
  values.flat_map(value => concat([[value.kind], value.payload]))
}

pub fn expect_same(list: ByteList, model: [Modeled]) {
  expect list.size == model.size and list.is_empty() == model.is_empty()
  for index, value in model { expect list.get(index).map(item => owned(item)) == value }
  expect list.get(-1) is none and list.get(model.size) is none
  expect list.wasted_bytes()
    == model.sum(value => list.plan.slot_sizes[list.plan.groups[value.kind]] - value.payload.size)

  var visited = List<Modeled>()
  list.each((index, item) => {
    expect index == visited.size
    visited.push(owned(item))
  })

  expect visited == model

  var by_kind = List.filled(list.plan.layouts.size, List<(Int, List<u8>)>())
  for index, value in model { by_kind[value.kind].push((index, value.payload)) }
  for kind, expected in by_kind {
    var walked = List<(Int, List<u8>)>()
    list.each_of(Kind(kind), (index, payload) => walked.push((index, copy payload)))
    expect walked == expected and list.count_of(Kind(kind)) == expected.size
  }
}

// A slot for each value, and three bytes for its tag and locator.
pub fn bytes_needed(plan: Plan, values: [Modeled]) -> Int {
  values.sum(value => plan.slot_sizes[plan.groups[value.kind]] + 3)
}

// However the list was edited, its full pages hold under one and a half times what their values
// need. Any other holds under five times that, and 40 KB if it's of the real size. After the first
// page, it may also have a 64-byte cell for 32 times as many values as it has.
pub fn expect_compact(list: ByteList, model: [Modeled]) {
  page_size = page_size_of(list)
  for number, values in model.chunks(page_size).list() {
    held = pages_of(list)[number].held_bytes(list.plan)
    needed = bytes_needed(list.plan, values)
    if values.size == page_size {
      expect 2 * held < 3 * needed
    } else {
      spare_cells = if number == 0 { 0 } else { min(32 * values.size, page_size) }
      expect held < 5 * needed + 4096 + page_size * 9 / 16 + 64 * spare_cells
    }
  }
}

// A step's number picks a position, modulo the number of those that it could use, and its kind is
// modulo the number of kinds.
pub type Step =
  | push(Kind)
  | push_batch(List<Kind>)
  | set(u32, Kind)
  | insert(u32, Kind)
  | remove(u32)
  | cut_off(u8)
  | remove_range(u32, u32)
  | retain(Kind?, u32)
  | replan(Groups)

pub fn take_step(edit list: ByteList, edit model: List<Modeled>, step: Step, serial: Int) {
  kind_count = list.plan.layouts.size
  match step {
    :push(kind) => {
      value = value_of(Kind(kind % kind_count), serial)
      list.push(value.kind, value.payload)
      model.push(value)
    }
    :push_batch(kinds) => {
      values = List.filled_by(kinds.size, at => value_of(Kind(kinds[at] % kind_count), serial + at))
      expect list.push_batch(batch_of(values)) == values.size
      model.extend(values)
    }
    :set(pick, kind) => if not model.is_empty() {
      index = Int(pick) % model.size
      model[index] = value_of(Kind(kind % kind_count), serial)
      list.set(index, model[index].kind, model[index].payload)
    }
    :insert(pick, kind) => {
      index = Int(pick) % (model.size + 1)
      model.insert(index, value_of(Kind(kind % kind_count), serial))
      list.insert(index, model[index].kind, model[index].payload)
    }
    :remove(pick) => if not model.is_empty() {
      index = Int(pick) % model.size
      model.remove(index)
      list.remove(index)
    }
    :cut_off(count) => {
      // Sometimes this asks to keep more values than there are.
      size = max(model.size + 1 - Int(count) % 12, 0)
      model.truncate(size)
      list.truncate(size)
    }
    :remove_range(pick, length) => {
      start = Int(pick) % (model.size + 1)
      end = start + Int(length) % (model.size - start + 1)
      model.remove_range(start, end)
      list.remove_range(start, end)
    }
    :retain(kind, pattern) => retain_both(
      edit list,
      edit model,
      kind.map(picked => Kind(picked % kind_count)),
      index => (pattern >> (index % 32)) & 1 == 0,
    )
    :replan(groups) => {
      layouts = List.filled_by(kind_count, kind => Layout {
        size: list.plan.layouts[kind].size,
        count: model.count(value => value.kind == kind),
      })

      foreseen = list.best_plan(groups)
      list.replan(groups)
      expect list.plan == foreseen and list.plan.layouts == layouts
      expect list.plan.slot_sizes.size <= groups
      expect list.plan.wasted_bytes == Plan(layouts, groups).wasted_bytes
    }
  }
}

// Tests every value, or those of one kind, and expects to be shown each of them once and in order.
pub fn retain_both(
  edit list: ByteList,
  edit model: List<Modeled>,
  only: Kind?,
  keeps: fn(Int) -> Bool,
) {
  var due = List<(Int, Modeled)>(), kept = List<Modeled>()
  for index, value in model {
    is_tested = only is none or only == value.kind
    if is_tested { due.push((index, value)) }
    if not is_tested or keeps(index) { kept.push(value) }
  }

  var shown = List<(Int, Modeled)>()
  removed = if only is some(kind) {
    list.retain_of(kind, (index, payload) => {
      shown.push((index, Modeled { kind, payload: copy payload }))
      keeps(index)
    })
  } else {
    list.retain((index, item) => {
      shown.push((index, owned(item)))
      keeps(index)
    })
  }

  expect shown == due and removed == model.size - kept.size
  model = kept
}
