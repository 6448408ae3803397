// What the storage needs to know about the kinds, in a form that the compiler can work out.
//
// An UnevenList's sizes are constants. Once a kind is a constant too, so is its size, and the
// caller's pack and unpack shrink to a few loads and stores with no guards. That only works through
// functions that are all inline.

import ./plan { Kind, Plan }
import ./tags { TagBits, bits_for }

// constant_sizes has the sizes in the plan, or is empty if they're only known as the program runs.
pub type Kinds { pub readonly plan: read Plan, pub readonly constant_sizes: [Size] }
  claim are_constants_for(@plan, @constant_sizes)

internal inline fn Kinds.new(plan: Plan, constant_sizes: [Size] = []) -> Kinds {
  proved require are_constants_for(plan, constant_sizes)
  claim identical(result.plan, plan) and result.constant_sizes == constant_sizes

  Kinds { plan, constant_sizes }
}

internal inline fn Kinds.size_of(self, kind: Kind) -> Size {
  proved require kind < @plan.layouts.size
  claim result == @plan.size_of(kind)

  if @constant_sizes.is_empty() { @plan.layouts[kind].size } else { @constant_sizes[kind] }
}

internal inline fn Kinds.tag_bits(self) -> TagBits {
  claim result == bits_of(@plan)

  bits_for(if @constant_sizes.is_empty() { @plan.layouts.size } else { @constant_sizes.size })
}

// Returns f(kind), with a separate copy of f for each of the first eight of count kinds. The kind
// has to be below the count, unless that's 0. Tests for equality would become a table of jumps,
// which is slower when one kind is the usual one.
internal inline fn with_constant<R, E>(kind: Int, count: Size, f: fn(Kind) -> R fails E) -> R
    fails E {
  if count == 0 { return f(Kind(kind)) }
  if count == 1 or kind < 1 { return f(0) }
  if count == 2 or kind < 2 { return f(1) }
  if count == 3 or kind < 3 { return f(2) }
  if count == 4 or kind < 4 { return f(3) }
  if count == 5 or kind < 5 { return f(4) }
  if count == 6 or kind < 6 { return f(5) }
  if count == 7 or kind < 7 { return f(6) }
  if count == 8 or kind < 8 { return f(7) }
  f(Kind(kind))
}

// The claims of the storage are written in terms of these definitions, which are never compiled.

internal spec fn are_constants_for(plan: Plan, sizes: [Size]) -> Bool {
  sizes.is_empty()
    or (sizes.size == plan.layouts.size
      and every kind, size in sizes { size == plan.layouts[kind].size })
}

// The fewest bits that can tell the plan's kinds apart.
internal spec fn bits_of(plan: Plan) -> TagBits {
  opaque

  claim plan.layouts.size <= 1 << result
  claim result == 0 or plan.layouts.size > 1 << (result - 1)

  for bits in 0..8 {
    if plan.layouts.size <= 1 << bits { return bits }
  }

  8
}
