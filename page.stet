// A stretch of the sequence, with a slab of its own for each size group. A page holds at most
// 65,536 values, which is what lets a locator be two bytes however long the sequence is.

part walks

import masks
import ./cells { Shape, Width, best_shape, bytes_needed, fits }
import ./content { Content, Copied }
import ./kinds { Kinds, with_constant }
import ./plan { Kind, Plan }
import ./ring { Move, PageBits, Ring, Shift, Spot }
import ./rosters { Entry, Roster, Rosters, most_entries }
import ./slab { Locator, Slab, locator_size }
import ./tags { Block, Common, Tags, block_size, kind_in, lanes_between, no_common }

// The tags and cells are in the ring's spots, and a slab's slots are in any order. Each method has
// to be given the plan that the page was made with.
pub type Page {
  pub readonly ring: Ring,
  counts: List<u32>,  // How many values it has of each kind, but 0 for the common one.
  width: Width,
  tags: Tags,
  cells: List<u8>,
  slabs: List<Slab>,
  rosters: Rosters = Rosters(),
  growth: Int,               // What its room is multiplied by when it runs out.
  credit: Int = 0,           // How many more bytes may be vacated before its next review.
  is_settled: Bool = false,  // Whether it was full at its last review.
}

pub fn Page.new(plan: Plan, bits: PageBits, shape: Shape, growth: Int) -> Page {
  ring = Ring(bits)
  Page {
    ring,
    counts: List.filled(plan.layouts.size, u32(0)),
    width: shape.width,
    tags: Tags(Kinds(plan).tag_bits(), shape.common, ring.room),
    cells: List.filled(cells_size(ring, shape.width), u8(0)),
    slabs: plan.slot_sizes.map(size => Slab(size)),
    growth,
    credit: allowance(ring),
  }
}

pub fn Page.shape(self) -> Shape { Shape { width: @width, common: @tags.common } }

pub inline fn Page.kind(self, kinds: Kinds, spot: Spot) -> Kind {
  @tags.kind(kinds.tag_bits(), spot)
}

pub inline fn Page.payload(self, kinds: Kinds, spot: Spot, kind: Kind) -> [u8] {
  size = kinds.size_of(kind)
  if size <= @width { return @cell(spot, size) }
  @slabs[kinds.plan.groups[kind]].payload(@locator(spot), size)
}

// Returns f of the kind and payload at a place, or none if the page doesn't reach that far. Reads
// at random overlap their waits for memory, and the fewer instructions each takes, the more of them
// do.
pub inline fn Page.read<R>(self, kinds: Kinds, place: Int, f: fn(Kind, [u8]) -> R) -> R? {
  spot = @ring.spot(place)
  count = kinds.constant_sizes.size
  if @tags.is_common(spot) {
    return with_constant(@tags.common, count, kind => f(kind, @cell(spot, kinds.size_of(kind))))
  }

  if @ring.place(spot) >= @ring.size { return none }
  @cells.prefetch(spot * @width)
  other = @tags.other_kind(kinds.tag_bits(), spot)
  with_constant(other, count, kind => f(kind, @payload(kinds, spot, kind)))
}

pub fn Page.count_of(self, kind: Common) -> Size {
  if kind == no_common { return 0 }
  if kind == @tags.common { @ring.size - @counts.sum(count => Int(count)) } else { @counts[kind] }
}

pub fn Page.held_bytes(self, plan: Plan) -> Size {
  tag_bytes = (@ring.size * (1 + Kinds(plan).tag_bits())).ceil_div(8)
  tag_bytes + @ring.room * @width + @slabs.sum(slab => slab.held_bytes()) + @rosters.held_bytes()
}

// The page has to have room, since this doesn't grow or settle it.
pub inline fn Page.push<C: Content>(edit self, kinds: Kinds, kind: Kind, content: C) {
  spot = @ring.push()
  @occupy(kinds, spot, kind)
  @write(kinds, spot, kind, content)
}

pub inline fn Page.set<C: Content>(edit self, kinds: Kinds, place: Int, kind: Kind, content: C) {
  // The flag says whether the planes are needed, but waiting for it would mean two waits in a row.
  spot = @ring.spot(place)
  @cells.prefetch(spot * @width)
  @tags.prefetch_planes(kinds.tag_bits(), spot)
  if kind == @tags.common and @tags.is_common(spot) { return @write(kinds, spot, kind, content) }

  @vacate(kinds, spot)
  @occupy(kinds, spot, kind)
  if @credit < 0 { @review(kinds.plan) }
  @write(kinds, spot, kind, content)
}

// Overwrites the payload in a spot that already has this kind.
pub inline fn Page.write<C: Content>(edit self, kinds: Kinds, spot: Spot, kind: Kind, content: C) {
  size = kinds.size_of(kind)
  if kind == @tags.common or size <= @width { return content.write(edit @cell(spot, size)) }
  content.write(edit @slabs[kinds.plan.groups[kind]].payload(@locator(spot), size))
}

// Adds a value before the one at this place, and returns its spot. The caller then has to write its
// payload.
pub fn Page.insert(edit self, kinds: Kinds, place: Int, kind: Kind) -> Spot {
  if @ring.size == @ring.room { @grow(kinds.plan) }
  @shift(kinds, @ring.open(place))
  spot = @ring.spot(place)
  @occupy(kinds, spot, kind)
  if @ring.is_full() { @settle(kinds.plan) }
  spot
}

// This frees no memory. Any page but the last is filled again at once, and frees it then.
pub fn Page.remove(edit self, kinds: Kinds, place: Int) {
  @vacate(kinds, @ring.spot(place))
  @shift(kinds, @ring.close(place))
}

// Moves one of this page's values to a place in another page, which mustn't be full.
pub fn Page.hand_over(edit self, kinds: Kinds, place: Int, edit other: Page, other_place: Int) {
  spot = @ring.spot(place)
  kind = @kind(kinds, spot)
  other_spot = other.insert(kinds, other_place, kind)
  other.write(kinds, other_spot, kind, Copied { source: @payload(kinds, spot, kind) })
  @remove(kinds, place)
}

// The first size bytes of a cell.
inline fn Page.cell(self, spot: Spot, size: Size) -> edit [u8] {
  start = Int(u32(spot) * u32(@width))  // Being unsigned, it needs no guard against a negative.
  @cells[start..start + size]
}

inline fn Page.locator(self, spot: Spot) -> Locator { @cell(spot, locator_size).load_le16(0) }

// Puts a value in a spot that's not in use. Its payload may hold any bytes.
inline fn Page.occupy(edit self, kinds: Kinds, spot: Spot, kind: Kind) {
  size = kinds.size_of(kind)
  is_common = kind == @tags.common
  @tags.put(kinds.tag_bits(), spot, kind)
  if is_common { return }

  @counts[kind] += 1
  if size <= @width { return @enroll(kind, spot, 0) }

  locator = @slabs[kinds.plan.groups[kind]].allocate()
  @enroll(kind, spot, locator)
  @cell(spot, locator_size).store_le16(0, locator)
}

inline fn Page.enroll(edit self, kind: Kind, spot: Spot, locator: Locator) {
  if @rosters.has(kind) {
    @rosters.add(@ring, @counts.size, kind, Entry { spot: u16(spot), locator })
  }
}

inline fn Page.vacate(edit self, kinds: Kinds, spot: Spot) {
  if @tags.is_common(spot) {
    @tags.clear(spot)
    @credit -= @width
    return
  }

  kind = @tags.other_kind(kinds.tag_bits(), spot)
  @counts[kind] -= 1
  if @rosters.has(kind) { @rosters.remove(@ring, kind, spot) }
  @credit -= @width
  if kinds.size_of(kind) > @width {
    locator = @locator(spot)
    edit slab = @slabs[kinds.plan.groups[kind]]
    slab.release(locator)
    @credit -= slab.slot_size
  }
}

fn Page.shift(edit self, kinds: Kinds, shift: Shift) {
  @rosters.shift(@ring, shift)
  var left = shift.count
  while left > 0 {
    decreases left

    Move { from, to, count } = @ring.next_move(shift, left)
    @tags.move(kinds.tag_bits(), from, to, count)
    @cells.copy_items(from * @width, to * @width, count * @width)
    left -= count
  }
}

// The review comes first, so that cells of the wrong width aren't multiplied.
fn Page.grow(edit self, plan: Plan) {
  @review(plan)
  @ring.grow(@growth)
  @tags.grow(Kinds(plan).tag_bits(), @ring.room)
  @cells.grow_to(cells_size(@ring, @width), 0)
}

// Frees what a full page has no use for. A page that's only handed a value skips this.
inline fn Page.settle(edit self, plan: Plan) {
  if @credit < 0 or not @is_settled { @review(plan) }
}

// Repacks the page if it spends a sixth more than its values need, whether on vacant slots or on
// cells of the wrong width, or if another kind has become much more common. The credit then lets it
// go unchecked until a sixteenth of it has been vacated. With a slab's spare eighth, that keeps it
// under one and a half times what it needs.
fn Page.review(edit self, plan: Plan) {
  counts = List.filled_by(@counts.size, kind => @count_of(kind))
  best = best_shape(plan, counts)
  needed = bytes_needed(plan, counts, best.width)
  spent = @ring.size * @width + @slabs.sum(slab => slab.spent_bytes())
  is_loose = spent > needed + needed / 6 + allowance(@ring)
  is_outnumbered = @count_of(best.common) > @count_of(@tags.common) + @ring.size / 2
  if is_loose or is_outnumbered { @repack(plan, best) }

  @credit = needed / 16 + allowance(@ring)
  @is_settled = @ring.is_full()
  if @is_settled {
    for edit slab in @slabs { slab.settle() }
    @list_rare_kinds(plan)
  }
}

fn Page.list_rare_kinds(edit self, plan: Plan) {
  for number in 0..@counts.size {
    kind = Kind(number)
    is_rare = kind != @tags.common and 0 < @counts[kind] <= most_entries(@ring, @counts.size)
    if is_rare and not @rosters.has(kind) { @rosters.start(kind, @search(Kinds(plan), kind)) }
  }
}

// A walk takes whole blocks of cells, even from a test's tiny page.
fn cells_size(ring: Ring, width: Width) -> Size { max(ring.room, block_size) * width }

// These few bytes spare a short list a review or a repack on every change.
fn allowance(ring: Ring) -> Int { ring.capacity() / 16 }

// Moves the values to new cells, and to new slabs with no vacant slots. Their spots don't change.
fn Page.repack(edit self, plan: Plan, shape: Shape) {
  var in_slabs = List.filled(@slabs.size, 0)
  for kind in 0..@counts.size {
    if not fits(plan, kind, shape.width) { in_slabs[plan.groups[kind]] += @count_of(kind) }
  }

  var packed = Page {
    ring: @ring.emptied(),
    counts: List.filled(@counts.size, u32(0)),
    width: shape.width,
    tags: Tags(Kinds(plan).tag_bits(), shape.common, @ring.room),
    cells: List.filled(cells_size(@ring, shape.width), u8(0)),
    slabs: List.filled_by(
      @slabs.size,
      group => Slab.with_room(plan.slot_sizes[group], in_slabs[group]),
    ),
    growth: @growth,
  }

  kinds = Kinds(plan)
  for place in 0..@ring.size {
    spot = @ring.spot(place)
    kind = @kind(kinds, spot)
    packed.push(kinds, kind, Copied { source: @payload(kinds, spot, kind) })
  }

  self = packed
}
