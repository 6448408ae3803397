// A stretch of the sequence, with a slab of its own for each size group. A page holds at most
// 65,536 values, which is what lets a locator be two bytes however long the sequence is.

import masks
import ./plan { Kind, Plan }
import ./slab { Locator, Slab }

// The tags and locators are in the sequence's order, and the slots are in any order. Each method
// has to be given the plan that the page was made with.
pub type Page {
  pub readonly tags: List<Kind>,
  pub readonly counts: List<Size>,  // How many values it has of each kind.
  locators: List<Locator>,
  slabs: List<Slab>,
}

pub fn Page.new(plan: Plan) -> Page {
  Page {
    tags: [],
    counts: List.filled(plan.layouts.size, Size(0)),
    locators: [],
    slabs: plan.slot_sizes.map(size => Slab(size)),
  }
}

pub inline fn Page.payload(self, plan: Plan, at: Int) -> edit [u8] {
  kind = @tags[at]
  @slabs[plan.groups[kind]].payload(@locators[at], plan.layouts[kind].size)
}

// Visits the values of one kind in order. It compares 64 tags at a time, and reads no other kind's
// locator or payload.
pub simd fn Page.each_of<E>(self, plan: Plan, kind: Kind, visit: fn(Int, [u8]) fails E) fails E {
  slab = @slabs[plan.groups[kind]]
  size = plan.layouts[kind].size
  var start = 0
  while start + 64 <= @tags.size {
    block = @tags[start..start + 64]
    var found = masks.bitmask_x64(lane => block[lane] == kind)
    while found != 0 {
      at = start + masks.first_set_bit(found)
      visit(at, slab.payload(@locators[at], size))
      found = masks.clear_first_set_bit(found)
    }

    start += 64
  }

  for at in start..@tags.size {
    if @tags[at] == kind { visit(at, slab.payload(@locators[at], size)) }
  }
}

// Adds a value, whose payload the caller then has to write.
pub inline fn Page.push(edit self, plan: Plan, kind: Kind) {
  @locators.push(@slabs[plan.groups[kind]].allocate())
  @tags.push(kind)
  @counts[kind] += 1
}

// Changes a value's kind. The caller then has to write its payload.
pub inline fn Page.set(edit self, plan: Plan, at: Int, kind: Kind) {
  from = plan.groups[@tags[at]]
  to = plan.groups[kind]
  if from != to {
    @slabs[from].release(@locators[at])
    @locators[at] = @slabs[to].allocate()
  }

  @counts[@tags[at]] -= 1
  @counts[kind] += 1
  @tags[at] = kind
}

// Adds a value before the one at this place. The caller then has to write its payload.
pub fn Page.insert(edit self, plan: Plan, at: Int, kind: Kind) {
  @locators.insert(at, @slabs[plan.groups[kind]].allocate())
  @tags.insert(at, kind)
  @counts[kind] += 1
}

pub fn Page.remove(edit self, plan: Plan, at: Int) {
  kind = @tags.remove(at)
  @counts[kind] -= 1
  @slabs[plan.groups[kind]].release(@locators.remove(at))
}

// Moves one of this page's values to a place in another page, which must have room for it.
pub fn Page.hand_over(edit self, plan: Plan, at: Int, edit other: Page, other_at: Int) {
  other.insert(plan, other_at, @tags[at])
  other.payload(plan, other_at).copy_from(@payload(plan, at))
  @remove(plan, at)
}
