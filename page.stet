// A stretch of the sequence, with a slab of its own for each size group. A page holds at most
// 65,536 values, which is what lets a locator be two bytes however long the sequence is.

import masks
import ./plan { Kind, Plan }
import ./ring { PageBits, Ring, Shift, Spot }
import ./slab { Locator, Slab, locator_size }

// What each value takes beside its slot: a tag and a locator.
const overhead = 1 + locator_size

// The tags and locators are in the ring's spots, and the slots are in any order. Each method has to
// be given the plan that the page was made with.
pub type Page {
  pub readonly ring: Ring,
  pub readonly counts: List<Size>,  // How many values it has of each kind.
  tags: List<Kind>,
  locators: List<Locator>,
  slabs: List<Slab>,
  growth: Int,             // What its room is multiplied by when it runs out.
  needed_bytes: Size = 0,  // Its values' slots, tags and locators.
  vacant_bytes: Size = 0,  // The vacant slots, and their locators.
}

pub fn Page.new(plan: Plan, bits: PageBits, growth: Int) -> Page {
  ring = Ring(bits)
  Page {
    ring,
    counts: List.filled(plan.layouts.size, Size(0)),
    tags: List.filled(ring.room, Kind(0)),
    locators: List.filled(ring.room, Locator(0)),
    slabs: plan.slot_sizes.map(size => Slab(size)),
    growth,
  }
}

pub inline fn Page.kind(self, place: Int) -> Kind { @tags[@ring.spot(place)] }

pub inline fn Page.payload(self, plan: Plan, place: Int) -> edit [u8] {
  kind = @kind(place)
  @slabs[plan.groups[kind]].payload(@locators[@ring.spot(place)], plan.layouts[kind].size)
}

// Visits the values of one kind in order. It compares 64 tags at a time, and reads no other kind's
// locator or payload.
pub simd fn Page.each_of<E>(self, plan: Plan, kind: Kind, visit: fn(Int, [u8]) fails E) fails E {
  slab = @slabs[plan.groups[kind]]
  size = plan.layouts[kind].size
  for stretch in @ring.stretches() {
    var start: Int = stretch.start
    while start + 64 <= stretch.end {
      block = @tags[start..start + 64]
      var found = masks.bitmask_x64(lane => block[lane] == kind)
      while found != 0 {
        spot = start + masks.first_set_bit(found)
        visit(spot + stretch.offset, slab.payload(@locators[spot], size))
        found = masks.clear_first_set_bit(found)
      }

      start += 64
    }

    for spot in start..stretch.end {
      if @tags[spot] == kind {
        visit(spot + stretch.offset, slab.payload(@locators[spot], size))
      }
    }
  }
}

pub fn Page.held_bytes(self) -> Size {
  @ring.size * overhead + @slabs.sum(slab => slab.held_bytes())
}

// Adds a value, whose payload the caller then has to write.
pub inline fn Page.push(edit self, plan: Plan, kind: Kind) {
  if @ring.size == @ring.room { @grow() }
  @occupy(plan, @ring.push(), kind)
  if @ring.is_full() { @settle(plan) }
}

// Changes a value's kind. The caller then has to write its payload.
pub inline fn Page.set(edit self, plan: Plan, place: Int, kind: Kind) {
  spot = @ring.spot(place)
  if @tags[spot] == kind { return }

  @vacate(plan, spot)
  @occupy(plan, spot, kind)
  if @is_loose() { @repack(plan) }
}

// Adds a value before the one at this place. The caller then has to write its payload.
pub fn Page.insert(edit self, plan: Plan, place: Int, kind: Kind) {
  if @ring.size == @ring.room { @grow() }
  @shift(@ring.open(place))
  @occupy(plan, @ring.spot(place), kind)
  if @ring.is_full() { @settle(plan) }
}

// This frees no memory. Any page but the last is filled again at once, and frees it then.
pub fn Page.remove(edit self, plan: Plan, place: Int) {
  @vacate(plan, @ring.spot(place))
  @shift(@ring.close(place))
}

// Moves one of this page's values to a place in another page, which mustn't be full.
pub fn Page.hand_over(edit self, plan: Plan, place: Int, edit other: Page, other_place: Int) {
  other.insert(plan, other_place, @kind(place))
  other.payload(plan, other_place).copy_from(@payload(plan, place))
  @remove(plan, place)
}

inline fn Page.occupy(edit self, plan: Plan, spot: Spot, kind: Kind) {
  @locators[spot] = @allocate(plan.groups[kind])
  @tags[spot] = kind
  @counts[kind] += 1
}

inline fn Page.vacate(edit self, plan: Plan, spot: Spot) {
  kind = @tags[spot]
  @counts[kind] -= 1
  @release(plan.groups[kind], @locators[spot])
}

fn Page.shift(edit self, shift: Shift) {
  @ring.each_move(shift, (from, to, count) => {
    @tags.copy_items(from, to, count)
    @locators.copy_items(from, to, count)
  })
}

fn Page.grow(edit self) {
  @ring.grow(@growth)
  @tags.grow_to(@ring.room, 0)
  @locators.grow_to(@ring.room, 0)
}

inline fn Page.allocate(edit self, group: Size) -> Locator {
  edit slab = @slabs[group]
  @needed_bytes += slab.slot_size + overhead
  if slab.has_vacancy() { @vacant_bytes -= slab.slot_size + locator_size }
  slab.allocate()
}

inline fn Page.release(edit self, group: Size, locator: Locator) {
  edit slab = @slabs[group]
  @needed_bytes -= slab.slot_size + overhead
  @vacant_bytes += slab.slot_size + locator_size
  slab.release(locator)
}

// Frees what a full page has no use for.
fn Page.settle(edit self, plan: Plan) {
  if @is_loose() { @repack(plan) }
  for edit slab in @slabs { slab.settle() }
}

// Waiting for a quarter means that a repack copies at most four bytes for each that was vacated.
// The fixed allowance spares a short list a repack on every change.
fn Page.is_loose(self) -> Bool { @vacant_bytes > @needed_bytes / 4 + @ring.capacity() / 16 }

// Moves the values to new slabs with no vacant slots. Their places in the page don't change.
fn Page.repack(edit self, plan: Plan) {
  var packed = @slabs.map(slab => slab.replacement())
  for place in 0..@ring.size {
    spot = @ring.spot(place)
    kind = @tags[spot]
    group = plan.groups[kind]
    size = plan.layouts[kind].size
    locator = packed[group].allocate()
    packed[group].payload(locator, size).copy_from(@slabs[group].payload(@locators[spot], size))
    @locators[spot] = locator
  }

  @slabs = packed
  @vacant_bytes = 0
}
