// A page has one cell for each value, in the sequence's order. A payload that fits is stored in its
// cell, which is then its slot. Any other is stored in a slab, and its cell holds the locator. This
// module chooses how wide a page's cells are, and which kind is its common one.

import ./plan { Plan }
import ./slab { locator_size }
import ./tags { Common, no_common }

// Larger slots stay in slabs, since a locator adds little to them, and a new page's spare cells
// would be large.
const max_width = 64

// The size of a locator, or one of the plan's slot sizes.
pub type Width = Int where locator_size <= it <= max_width

// The common kind always fits in a cell.
pub data Shape { width: Width, common: Common }

// The shape for this many values of each kind.
internal fn best_shape(plan: Plan, counts: [Size]) -> Shape {
  claim result.suits(plan)

  width = best_width(plan, counts)
  var common: Common = no_common
  for kind, count in counts {
    if fits(plan, kind, width) and (common == no_common or count > counts[common]) { common = kind }
  }

  Shape { width, common }
}

// The best shape for some values, and the bytes that they'd take in its cells and slabs.
pub data Needs { shape: Shape, bytes: Int }

internal fn needs_of(plan: Plan, counts: [Size]) -> Needs {
  claim result.shape.suits(plan)

  shape = best_shape(plan, counts)
  Needs { shape, bytes: bytes_needed(plan, counts, shape.width) }
}

// The width that holds the values in the fewest bytes.
fn best_width(plan: Plan, counts: [Size]) -> Width {
  var best: Width = locator_size, most_saved = bytes_saved(plan, counts, locator_size)
  for slot_size in plan.slot_sizes {
    width = Width.of(slot_size) else continue
    saved = bytes_saved(plan, counts, width)
    if saved > most_saved { (best, most_saved) = (width, saved) }
  }

  best
}

// The bytes that these values take in cells and slabs, with no slot vacant.
internal fn bytes_needed(plan: Plan, counts: [Size], width: Width) -> Int {
  var needed = 0
  for kind, count in counts { needed += count * value_bytes(plan, kind, width) }
  needed
}

// A value's cell, and its slot in a slab if it has one.
internal fn value_bytes(plan: Plan, kind: Int, width: Width) -> Int {
  width + if fits(plan, kind, width) { 0 } else { slot_size(plan, kind) }
}

// How many of these values each group's slab has.
internal fn counts_in_slabs(plan: Plan, counts: [Size], width: Width) -> List<Int> {
  claim result.size == plan.slot_sizes.size

  var in_slabs = List.filled(plan.slot_sizes.size, 0)
  for kind, count in counts {
    if not fits(plan, kind, width) { in_slabs[plan.groups[kind]] += count }
  }

  in_slabs
}

fn fits(plan: Plan, kind: Int, width: Width) -> Bool { plan.layouts[kind].size <= width }

fn slot_size(plan: Plan, kind: Int) -> Size { plan.slot_sizes[plan.groups[kind]] }

// The slabs' slots that cells would replace, less the cells themselves. A plan's counts can be far
// more than would fit in memory, so this takes more than an Int.
fn bytes_saved(plan: Plan, counts: [Size], width: Width) -> i128 {
  var saved: i128 = 0
  for kind, count in counts {
    replaced = if fits(plan, kind, width) { slot_size(plan, kind) } else { 0 }
    saved += i128(count) * i128(replaced - width)
  }

  saved
}

internal spec fn Shape.suits(self, plan: Plan) -> Bool {
  @common == no_common or (@common < plan.layouts.size and plan.layouts[@common].size <= @width)
}
