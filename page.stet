// A stretch of the sequence, with a slab of its own for each size group. A page holds at most
// 65,536 values, which is what lets a locator be two bytes however long the sequence is.

import masks
import ./plan { Kind, Plan }
import ./slab { Locator, Slab, locator_size }

// What each value takes beside its slot: a tag and a locator.
const overhead = 1 + locator_size

// The tags and locators are in the sequence's order, and the slots are in any order. Each method
// has to be given the plan that the page was made with.
pub type Page {
  pub readonly tags: List<Kind>,
  pub readonly counts: List<Size>,  // How many values it has of each kind.
  locators: List<Locator>,
  slabs: List<Slab>,
  capacity: Size,
  needed_bytes: Size = 0,  // Its values' slots, tags and locators.
  vacant_bytes: Size = 0,  // The vacant slots, and their locators.
}

pub fn Page.new(plan: Plan, capacity: Size) -> Page {
  Page {
    tags: [],
    counts: List.filled(plan.layouts.size, Size(0)),
    locators: [],
    slabs: plan.slot_sizes.map(size => Slab(size)),
    capacity,
  }
}

pub inline fn Page.payload(self, plan: Plan, at: Int) -> edit [u8] {
  kind = @tags[at]
  @slabs[plan.groups[kind]].payload(@locators[at], plan.layouts[kind].size)
}

// Visits the values of one kind in order. It compares 64 tags at a time, and reads no other kind's
// locator or payload.
pub simd fn Page.each_of<E>(self, plan: Plan, kind: Kind, visit: fn(Int, [u8]) fails E) fails E {
  slab = @slabs[plan.groups[kind]]
  size = plan.layouts[kind].size
  var start = 0
  while start + 64 <= @tags.size {
    block = @tags[start..start + 64]
    var found = masks.bitmask_x64(lane => block[lane] == kind)
    while found != 0 {
      at = start + masks.first_set_bit(found)
      visit(at, slab.payload(@locators[at], size))
      found = masks.clear_first_set_bit(found)
    }

    start += 64
  }

  for at in start..@tags.size {
    if @tags[at] == kind { visit(at, slab.payload(@locators[at], size)) }
  }
}

pub fn Page.held_bytes(self) -> Size {
  @tags.size * overhead + @slabs.sum(slab => slab.held_bytes())
}

// Adds a value, whose payload the caller then has to write.
pub inline fn Page.push(edit self, plan: Plan, kind: Kind) {
  locator = @allocate(plan.groups[kind])
  @locators.push(locator)
  @tags.push(kind)
  @counts[kind] += 1
  if @tags.size == @capacity { @settle(plan) }
}

// Changes a value's kind. The caller then has to write its payload.
pub inline fn Page.set(edit self, plan: Plan, at: Int, kind: Kind) {
  from = plan.groups[@tags[at]]
  to = plan.groups[kind]
  @counts[@tags[at]] -= 1
  @counts[kind] += 1
  @tags[at] = kind
  if from == to { return }

  @release(from, @locators[at])
  @locators[at] = @allocate(to)
  if @is_loose() { @repack(plan) }
}

// Adds a value before the one at this place. The caller then has to write its payload.
pub fn Page.insert(edit self, plan: Plan, at: Int, kind: Kind) {
  locator = @allocate(plan.groups[kind])
  @locators.insert(at, locator)
  @tags.insert(at, kind)
  @counts[kind] += 1
  if @tags.size == @capacity { @settle(plan) }
}

// This frees no memory. Any page but the last is filled again at once, and frees it then.
pub fn Page.remove(edit self, plan: Plan, at: Int) {
  kind = @tags.remove(at)
  locator = @locators.remove(at)
  @counts[kind] -= 1
  @release(plan.groups[kind], locator)
}

// Moves one of this page's values to a place in another page, which must have room for it.
pub fn Page.hand_over(edit self, plan: Plan, at: Int, edit other: Page, other_at: Int) {
  other.insert(plan, other_at, @tags[at])
  other.payload(plan, other_at).copy_from(@payload(plan, at))
  @remove(plan, at)
}

inline fn Page.allocate(edit self, group: Size) -> Locator {
  edit slab = @slabs[group]
  @needed_bytes += slab.slot_size + overhead
  if slab.has_vacancy() { @vacant_bytes -= slab.slot_size + locator_size }
  slab.allocate()
}

inline fn Page.release(edit self, group: Size, locator: Locator) {
  edit slab = @slabs[group]
  @needed_bytes -= slab.slot_size + overhead
  @vacant_bytes += slab.slot_size + locator_size
  slab.release(locator)
}

// Frees what a full page has no use for.
fn Page.settle(edit self, plan: Plan) {
  if @is_loose() { @repack(plan) }
  for edit slab in @slabs { slab.settle() }
}

// Waiting for a quarter means that a repack copies at most four bytes for each that was vacated.
// The fixed allowance spares a short list a repack on every change.
fn Page.is_loose(self) -> Bool { @vacant_bytes > @needed_bytes / 4 + @capacity / 16 }

// Moves the values to new slabs with no vacant slots. Their places in the page don't change.
fn Page.repack(edit self, plan: Plan) {
  var packed = @slabs.map(slab => slab.replacement())
  for at, kind in @tags {
    group = plan.groups[kind]
    size = plan.layouts[kind].size
    locator = packed[group].allocate()
    packed[group].payload(locator, size).copy_from(@slabs[group].payload(@locators[at], size))
    @locators[at] = locator
  }

  @slabs = packed
  @vacant_bytes = 0
}
