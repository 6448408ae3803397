// A stretch of the sequence, with a slab of its own for each size group. A page holds at most
// 65,536 values, which is what lets a locator be two bytes however long the sequence is.

import hint
import masks
import ./cells { Shape, Width, best_shape, bytes_needed, fits, slot_size }
import ./plan { Kind, Plan }
import ./ring { PageBits, Ring, Shift, Spot }
import ./slab { Slab, locator_size }
import ./tags { Common, TagBits, Tags, bits_for, block_size, lanes_between, no_common }

// The tags and cells are in the ring's spots, and a slab's slots are in any order. Each method has
// to be given the plan that the page was made with, and a size has to be that of the value's kind.
pub type Page {
  pub readonly ring: Ring,
  pub readonly counts: List<Size>,  // How many values it has of each kind.
  width: Width,
  tags: Tags,
  cells: List<u8>,
  slabs: List<Slab>,
  growth: Int,               // What its room is multiplied by when it runs out.
  credit: Int = 0,           // How many more bytes may be vacated before its next review.
  is_settled: Bool = false,  // Whether it was full at its last review.
}

pub fn Page.new(plan: Plan, bits: PageBits, shape: Shape, growth: Int) -> Page {
  ring = Ring(bits)
  Page {
    ring,
    counts: List.filled(plan.layouts.size, Size(0)),
    width: shape.width,
    tags: Tags(tag_bits(plan), shape.common, ring.room),
    cells: List.filled(ring.room * shape.width, u8(0)),
    slabs: plan.slot_sizes.map(size => Slab(size)),
    growth,
    credit: allowance(ring),
  }
}

pub fn Page.shape(self) -> Shape { Shape { width: @width, common: @tags.common } }

pub inline fn Page.kind(self, plan: Plan, spot: Spot) -> Kind { @tags.kind(tag_bits(plan), spot) }

pub inline fn Page.payload(self, plan: Plan, spot: Spot, kind: Kind, size: Size) -> edit [u8] {
  cell = Int(spot) * @width
  if size <= @width { return @cells[cell..cell + size] }
  @slabs[plan.groups[kind]].payload(@cells.load_le16(cell), size)
}

// Visits the values of one kind in order. It compares 64 tags at a time, and reads no other kind's
// cell.
pub simd fn Page.each_of<E>(self, plan: Plan, kind: Kind, visit: fn(Int, [u8]) fails E) fails E {
  size = plan.layouts[kind].size
  for stretch in @ring.stretches() {
    for block in stretch.start / block_size..stretch.end.ceil_div(block_size) {
      lanes = lanes_between(block, stretch.start, stretch.end)
      var found = @tags.matches(tag_bits(plan), block, kind) & lanes
      while found != 0 {
        spot = block * block_size + masks.first_set_bit(found)
        visit(spot + stretch.offset, @payload(plan, Spot(spot), kind, size))
        found = masks.clear_first_set_bit(found)
      }
    }
  }
}

pub fn Page.held_bytes(self, plan: Plan) -> Size {
  tag_bytes = (@ring.size * (1 + tag_bits(plan))).ceil_div(8)
  tag_bytes + @ring.room * @width + @slabs.sum(slab => slab.held_bytes())
}

// Push, set and insert return the value's spot, and the caller then has to write its payload.

pub inline fn Page.push(edit self, plan: Plan, kind: Kind) -> Spot {
  if @ring.size == @ring.room { @grow(plan) }
  spot = @ring.push()
  @occupy(plan, spot, kind)
  if @ring.is_full() { @settle(plan) }
  spot
}

pub inline fn Page.set(edit self, plan: Plan, place: Int, kind: Kind) -> Spot {
  spot = @ring.spot(place)
  if @kind(plan, spot) != kind {
    @vacate(plan, spot)
    @occupy(plan, spot, kind)
    if @credit < 0 { @review(plan) }
  }

  spot
}

pub fn Page.insert(edit self, plan: Plan, place: Int, kind: Kind) -> Spot {
  if @ring.size == @ring.room { @grow(plan) }
  @shift(plan, @ring.open(place))
  spot = @ring.spot(place)
  @occupy(plan, spot, kind)
  if @ring.is_full() { @settle(plan) }
  spot
}

// This frees no memory. Any page but the last is filled again at once, and frees it then.
pub fn Page.remove(edit self, plan: Plan, place: Int) {
  @vacate(plan, @ring.spot(place))
  @shift(plan, @ring.close(place))
}

// Moves one of this page's values to a place in another page, which mustn't be full.
pub fn Page.hand_over(edit self, plan: Plan, place: Int, edit other: Page, other_place: Int) {
  spot = @ring.spot(place)
  kind = @kind(plan, spot)
  size = plan.layouts[kind].size
  other_spot = other.insert(plan, other_place, kind)
  other.payload(plan, other_spot, kind, size).copy_from(@payload(plan, spot, kind, size))
  @remove(plan, place)
}

inline fn Page.occupy(edit self, plan: Plan, spot: Spot, kind: Kind) {
  @tags.put(tag_bits(plan), spot, kind)
  @counts[kind] += 1
  if not fits(plan, kind, @width) {
    @cells.store_le16(Int(spot) * @width, @slabs[plan.groups[kind]].allocate())
  }
}

inline fn Page.vacate(edit self, plan: Plan, spot: Spot) {
  kind = @kind(plan, spot)
  @tags.clear(spot)
  @counts[kind] -= 1
  @credit -= slot_size(plan, kind) + locator_size
  if not fits(plan, kind, @width) {
    @slabs[plan.groups[kind]].release(@cells.load_le16(Int(spot) * @width))
  }
}

fn Page.shift(edit self, plan: Plan, shift: Shift) {
  @ring.each_move(shift, (from, to, count) => {
    @tags.move(tag_bits(plan), Spot(from), Spot(to), count)
    @cells.copy_items(from * @width, to * @width, count * @width)
  })
}

// The review comes first, so that cells of the wrong width aren't multiplied.
fn Page.grow(edit self, plan: Plan) {
  hint.no_inline()
  @review(plan)
  @ring.grow(@growth)
  @tags.grow(tag_bits(plan), @ring.room)
  @cells.grow_to(@ring.room * @width, 0)
}

// Frees what a full page has no use for. A page that's only handed a value skips this.
inline fn Page.settle(edit self, plan: Plan) {
  if @credit < 0 or not @is_settled { @review(plan) }
}

// Repacks the page if it spends a sixth more than its values need, whether on vacant slots or on
// cells of the wrong width, or if another kind has become much more common. The credit then lets it
// go unchecked until a sixteenth of it has been vacated. With a slab's spare eighth, that keeps it
// under one and a half times what it needs.
fn Page.review(edit self, plan: Plan) {
  hint.no_inline()
  best = best_shape(plan, @counts)
  needed = bytes_needed(plan, @counts, best.width)
  spent = @ring.size * @width + @slabs.sum(slab => slab.spent_bytes())
  is_loose = spent > needed + needed / 6 + allowance(@ring)
  is_outnumbered = @count_of(best.common) > @count_of(@tags.common) + @ring.size / 2
  if is_loose or is_outnumbered { @repack(plan, best) }

  @credit = needed / 16 + allowance(@ring)
  @is_settled = @ring.is_full()
  if @is_settled {
    for edit slab in @slabs { slab.settle() }
  }
}

fn Page.count_of(self, common: Common) -> Size {
  if common == no_common { 0 } else { @counts[common] }
}

inline fn tag_bits(plan: Plan) -> TagBits { bits_for(plan.layouts.size) }

// These few bytes spare a short list a review or a repack on every change.
fn allowance(ring: Ring) -> Int { ring.capacity() / 16 }

// Moves the values to new cells, and to new slabs with no vacant slots. Their spots don't change.
fn Page.repack(edit self, plan: Plan, shape: Shape) {
  var in_slabs = List.filled(@slabs.size, 0)
  for kind, count in @counts {
    if not fits(plan, kind, shape.width) { in_slabs[plan.groups[kind]] += count }
  }

  var packed = Page {
    ring: @ring,
    counts: List.filled(@counts.size, Size(0)),
    width: shape.width,
    tags: Tags(tag_bits(plan), shape.common, @ring.room),
    cells: List.filled(@ring.room * shape.width, u8(0)),
    slabs: List.filled_by(
      @slabs.size,
      group => Slab.with_room(plan.slot_sizes[group], in_slabs[group]),
    ),
    growth: @growth,
  }

  for place in 0..@ring.size {
    spot = @ring.spot(place)
    kind = @kind(plan, spot)
    size = plan.layouts[kind].size
    packed.occupy(plan, spot, kind)
    packed.payload(plan, spot, kind, size).copy_from(@payload(plan, spot, kind, size))
  }

  self = packed
}
