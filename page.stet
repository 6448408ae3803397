// A part of the sequence, with a slab of its own for each size group. A page holds at most
// 65,536 values, which is what lets a locator be two bytes however long the sequence is.
//
// repacking.stet says when a page is reviewed and repacked, and walks.stet how it's walked.

part repacking, walks, proofs/page, proofs/walks

import masks
import ./cells {
  Needs, Shape, Width, best_shape, bytes_needed, counts_in_slabs, needs_of, value_bytes,
}
import ./chunks {
  chunk_at, chunks_are_apart, chunks_are_kept, chunks_were_copied, one_chunk_was_written,
}
import ./content { Content, Copied, Value, is_read_from }
import ./kinds { Kinds, bits_of, with_constant }
import ./plan { Kind, Plan }
import ./ring { Growth, Move, PageBits, Ring, Shift, Spot, Stretch }
import ./rosters {
  Entry, Roster, Rosters, entry_size, follows, is_in_order, locator_in, most_entries, unlisted,
}
import ./slab { Locator, Slab, locator_size, taken_slot_is_there }
import ./tags {
  Block, Common, Tags, block_size, flagged, kind_in, lanes_between, no_common, planes_are_there,
  planes_give_tag,
}
import ./visits { Walk, any_kind, visit_next }

// The tags and cells are in the ring's spots, and a slab's slots are in any order. Each method has
// to be given a plan with the slot sizes that the page was made with.
pub type Page {
  pub readonly ring: Ring,
  counts: List<u32>,  // How many values it has of each kind, but 0 for the common one.
  width: Width,
  tags: Tags,
  cells: List<u8>,
  slabs: List<Slab>,
  rosters: Rosters = Rosters(),
  growth: Growth,
  credit: Int,             // How many more bytes may be vacated before its next review.
  was_full: Bool = false,  // Whether it was full at its last review.
}

// A page for values that aren't known yet. So its slabs start empty, and double until it's full.
// Nothing in it is vacant, so it has the credit that a review would give it.
internal fn Page.new(plan: Plan, bits: PageBits, shape: Shape, growth: Growth) -> Page {
  proved require shape.suits(plan)
  claim result.is_sound(plan) and result.ring.size == 0 and result.ring.capacity() == 1 << bits

  ring = Ring(bits)
  slabs = plan.slot_sizes.map(size => Slab(size))
  Page.empty(plan, shape, ring, slabs, growth, fresh_credit(0, ring))
}

// A page to copy this many values of each kind to. So its slabs have just enough room, and are
// already settled. It has no credit, since its values may be due for a review. Unless its caller
// reviews it, the first edit that vacates anything does.
fn Page.with_room(plan: Plan, shape: Shape, ring: Ring, counts: [Size], growth: Growth) -> Page {
  proved require shape.suits(plan), ring.size == 0, ring.room > 0, counts.size == plan.layouts.size
  claim result.is_sound(plan) and result.ring == ring

  in_slabs = counts_in_slabs(plan, counts, shape.width)
  slabs =
    List.filled_by(in_slabs.size, group => Slab.with_room(plan.slot_sizes[group], in_slabs[group]))
  Page.empty(plan, shape, ring, slabs, growth, credit: 0)
}

inline fn Page.empty(
  plan: Plan,
  shape: Shape,
  ring: Ring,
  take slabs: List<Slab>,
  growth: Growth,
  credit: Int,
) -> Page {
  proved require shape.suits(plan),
    ring.size == 0,
    ring.room > 0,
    slabs.size == plan.slot_sizes.size
  proved require every group, slab in slabs {
    slab.slot_size == plan.slot_sizes[group] and slab.taken_count() == 0
  }

  claim result.is_sound(plan) and result.ring == ring

  counts = List.filled(plan.layouts.size, u32(0))
  proof no_values_need_no_slots(plan, counts, shape.width)
  Page {
    ring,
    counts,
    width: shape.width,
    tags: Tags(Kinds(plan).tag_bits(), shape.common, ring.room),
    cells: List.filled(cells_size(ring, shape.width), u8(0)),
    slabs,
    growth,
    credit,
  }
}

internal fn Page.shape(self) -> Shape { Shape { width: @width, common: @tags.common } }

internal inline fn Page.kind(self, kinds: Kinds, spot: Spot) -> Kind {
  proved require @is_sound(kinds.plan), @uses(spot)
  claim result == @kind_in(kinds.plan, spot)

  @tags.kind(kinds.tag_bits(), spot)
}

internal inline fn Page.payload(self, kinds: Kinds, spot: Spot, kind: Kind) -> [u8] {
  spec plan = kinds.plan
  proved require @is_sound(plan), @uses(spot), kind == @kind_in(plan, spot)
  claim result == @value_in(plan, spot).payload

  proof payload_is_there(self, plan, spot)
  size = kinds.size_of(kind)
  if size <= @width { return @cell(spot, size) }
  @slabs[kinds.plan.groups[kind]].payload(@locator(spot), size)
}

// Returns f of the kind and payload at a place. Reads at random overlap their waits for memory, and
// the fewer instructions each takes, the more of them do.
internal inline fn Page.read<R>(self, kinds: Kinds, place: Int, f: fn(Kind, [u8]) -> R) -> R {
  spec plan = kinds.plan
  spec at = place & (@ring.capacity() - 1)
  proved require @is_sound(plan), at < @ring.size
  claim is_read_from(result, @value_at(plan, at), f)

  spot = @ring.spot(place)
  proof payload_is_there(self, plan, spot)
  count = kinds.constant_sizes.size
  if @tags.is_common(spot) {
    return with_constant(@tags.common, count, kind => f(kind, @cell(spot, kinds.size_of(kind))))
  }

  @cells.prefetch(spot * @width)
  other = @tags.other_kind(kinds.tag_bits(), spot)
  with_constant(other, count, kind => f(kind, @payload(kinds, spot, kind)))
}

// Only the proof needs the plan.
internal fn Page.count_of(self, _plan: Plan, kind: Common) -> Size {
  proved require @is_sound(_plan), kind == no_common or kind < _plan.layouts.size
  claim result == @kinds_in_order(_plan).count_of(kind)

  proof counts_add_up(self, _plan)
  if kind == no_common { return 0 }
  if kind == @tags.common { @ring.size - @counts.sum(count => Int(count)) } else { @counts[kind] }
}

fn Page.kind_counts(self, plan: Plan) -> List<Size> {
  proved require @is_sound(plan)
  claim result.size == plan.layouts.size

  List.filled_by(@counts.size, kind => @count_of(plan, kind))
}

internal fn Page.held_bytes(self, plan: Plan) -> Size {
  tag_bytes(plan, @ring.size) + @ring.room * @width + @slab_bytes() + @rosters.held_bytes()
}

fn Page.slab_bytes(self) -> Size { @slabs.sum(slab => slab.held_bytes()) }

fn tag_bytes(plan: Plan, count: Size) -> Size { (count * (1 + Kinds(plan).tag_bits())).ceil_div(8) }

// The page has to have room, since this doesn't grow or review it.
internal inline fn Page.push<C: Content>(edit self, kinds: Kinds, kind: Kind, content: C) {
  spec plan = kinds.plan
  proved require @is_sound(plan), @ring.size < @ring.room, kind < plan.layouts.size
  claim @is_sound(plan) and @ring.is_turned_like(old @ring)
  claim @ring.size == old @ring.size + 1
  claim @value_at(plan, old @ring.size) == stored(plan, kind, content)
  claim every place in 0..old @ring.size {
    @value_at(plan, place) == (old self).value_at(plan, place)
  }

  spot = @ring.push()
  proof pushing_opens_a_gap(old self, self, plan)
  @occupy(kinds, spot, kind)
  @write(kinds, spot, kind, content)
}

internal inline fn Page.set<C: Content>(
  edit self,
  kinds: Kinds,
  place: Int,
  kind: Kind,
  content: C,
) {
  spec plan = kinds.plan
  spec changed = place & (old @ring.capacity() - 1)
  proved require @is_sound(plan), changed < @ring.size, kind < plan.layouts.size
  claim @is_sound(plan) and @ring.size == old @ring.size
  claim @ring.capacity() == old @ring.capacity()
  claim every at in 0..@ring.size {
    @value_at(plan, at)
      == if at == changed { stored(plan, kind, content) } else { (old self).value_at(plan, at) }
  }

  // The flag says whether the planes are needed, but waiting for it would mean two waits in a row.
  spot = @ring.spot(place)
  @cells.prefetch(spot * @width)
  @tags.prefetch_planes(kinds.tag_bits(), spot)
  if kind == @tags.common and @tags.is_common(spot) { return @write(kinds, spot, kind, content) }

  @vacate(kinds, spot)
  @occupy(kinds, spot, kind)
  new_spot = if is_due(@credit) { @review_change(kinds.plan, spot) } else { spot }
  @write(kinds, new_spot, kind, content)
}

// Overwrites the payload in a spot that already has this kind.
internal inline fn Page.write<C: Content>(
  edit self,
  kinds: Kinds,
  spot: Spot,
  kind: Kind,
  content: C,
) {
  spec plan = kinds.plan
  proved require @is_sound(plan), @uses(spot), kind == @kind_in(plan, spot)
  claim @is_sound(plan) and @ring == old @ring
  claim @value_in(plan, spot) == stored(plan, kind, content)
  claim @keeps_values_of(old self, plan, spot)

  size = kinds.size_of(kind)
  if kind == @tags.common or size <= @width {
    content.write(edit @cell(spot, size))
    proof cell_was_written(old self, self, plan, spot, content.bytes(size))
  } else {
    content.write(edit @slabs[kinds.plan.groups[kind]].payload(@locator(spot), size))
    proof slot_was_written(old self, self, plan, spot, content.bytes(size))
  }
}

// Adds a value before the one at this place, and returns its spot. The caller then has to write its
// payload.
internal fn Page.insert(edit self, kinds: Kinds, place: Int, kind: Kind) -> Spot {
  spec plan = kinds.plan
  proved require @is_sound(plan),
    0 <= place <= @ring.size < @ring.capacity(),
    kind < plan.layouts.size
  claim @is_sound(plan) and @ring.capacity() == old @ring.capacity()
  claim result == @ring.spot_at(place) and @kind_in(plan, result) == kind
  claim @has_inserted(old self, plan, place, @value_at(plan, place))

  if @ring.size == @ring.room { @grow(kinds.plan) }
  @open_gap(kinds, place)
  spot = @ring.spot(place)
  @occupy(kinds, spot, kind)
  if @ring.is_full() { @review_once_full(kinds.plan) }
  spot
}

// This frees no memory. Any page but the last is filled again at once, and frees it then. The last
// has to be trimmed.
internal fn Page.remove(edit self, kinds: Kinds, place: Int) {
  spec plan = kinds.plan
  proved require @is_sound(plan), 0 <= place < @ring.size
  claim @is_sound(plan) and @has_removed(old self, plan, place, 1)

  @vacate(kinds, @ring.spot(place))
  @close_gap(kinds, place)
}

// Removes the places from start up to end. It takes each from the end of the range that has fewer
// values beyond it, since those have to shift every time.
internal fn Page.remove_range(edit self, kinds: Kinds, start: Int, end: Int) {
  spec plan = kinds.plan
  proved require @is_sound(plan), 0 <= start <= end <= @ring.size
  claim @is_sound(plan) and @has_removed(old self, plan, start, end - start)

  is_near_front = start <= @ring.size - end
  for done in 0..end - start {
    invariant @is_sound(plan)
      and @has_removed(old self, plan, if is_near_front { start } else { end - done }, done)

    @remove(kinds, if is_near_front { start } else { end - 1 - done })
  }
}

// The same values, in the slots of another plan for the same kinds.
internal fn Page.replanned(self, plan: Plan, new_plan: Plan) -> Page {
  proved require @is_sound(plan), new_plan.has_kinds_of(plan)
  claim result.is_sound(new_plan) and result.reads_like(new_plan, self, plan)

  var page = @copied_to(plan, @fitted_to(new_plan, @kind_counts(plan)), new_plan)
  page.review(new_plan)
  page
}

// Makes room for the values that it's about to have, so that pushing them copies nothing again.
internal fn Page.reserve(edit self, plan: Plan, counts: [Size]) {
  proved require @is_sound(plan), counts.size == plan.layouts.size
  claim @is_sound(plan) and @has_values_of(old self, plan)

  self = @copied_to(plan, @fitted_to(plan, counts), plan)
}

// An empty page to take this one's place, with the best shape for this many values of each kind.
fn Page.fitted_to(self, plan: Plan, counts: [Size]) -> Page {
  proved require counts.size == plan.layouts.size
  claim result.is_sound(plan) and result.ring.size == 0
  claim result.ring.room >= @ring.size and result.ring.capacity() == @ring.capacity()

  ring = @ring.sized_for(max(counts.sum(), @ring.size), @growth)
  Page.with_room(plan, best_shape(plan, counts), ring, counts, @growth)
}

// Moves one of this page's values to a place in another page, which mustn't be full.
internal fn Page.hand_over(
  edit self,
  kinds: Kinds,
  place: Int,
  edit other: Page,
  other_place: Int,
) {
  spec plan = kinds.plan
  proved require @is_sound(plan), 0 <= place < @ring.size
  proved require other.is_sound(plan), 0 <= other_place <= other.ring.size < other.ring.capacity()
  claim @is_sound(plan)
    and @ring.capacity() == old @ring.capacity()
    and @ring.size == old @ring.size - 1
  claim every at in 0..@ring.size {
    @value_at(plan, at) == (old self).value_at(plan, around(place, at))
  }

  claim other.is_sound(plan) and other.ring.capacity() == old other.ring.capacity()
  claim other.has_inserted(old other, plan, other_place, (old self).value_at(plan, place))

  spot = @ring.spot(place)
  kind = @kind(kinds, spot)
  other_spot = other.insert(kinds, other_place, kind)
  other.write(kinds, other_spot, kind, Copied { source: @payload(kinds, spot, kind) })
  @remove(kinds, place)
}

// Moves its first values to the end of the page before it, until that's full or this is empty. Like
// remove_range, it frees no memory, so each page then has to be finished.
internal fn Page.refill(edit self, kinds: Kinds, edit earlier: Page) {
  spec plan = kinds.plan
  proved require @is_sound(plan), earlier.is_sound(plan)
  proved require earlier.ring.room == earlier.ring.capacity()
  claim @is_sound(plan) and earlier.is_sound(plan) and (earlier.ring.is_full() or @ring.size == 0)
  claim @has_refilled(old self, plan, earlier, old earlier)

  while @ring.size > 0 and not earlier.ring.is_full() {
    invariant @is_sound(plan) and earlier.is_sound(plan)
    decreases @ring.size

    spot = @ring.spot(0)
    kind = @kind(kinds, spot)
    earlier.push(kinds, kind, Copied { source: @payload(kinds, spot, kind) })
    @remove(kinds, 0)
  }
}

// The first size bytes of a cell.
inline fn Page.cell(self, spot: Spot, size: Size) -> edit [u8] {
  start = Int(u32(spot) * u32(@width))  // Being unsigned, it needs no guard against a negative.
  @cells[start..start + size]
}

inline fn Page.locator(self, spot: Spot) -> Locator {
  proved require spot < @ring.room, @ring.room * @width <= @cells.size
  claim result == @locator_of(spot)

  @cell(spot, locator_size).load_le16(0)
}

// Puts a value in a spot that's not in use. Its payload may hold any bytes.
inline fn Page.occupy(edit self, kinds: Kinds, spot: Spot, kind: Kind) {
  spec plan = kinds.plan
  proved require @uses(spot), @is_sound_but_for(plan, spot), kind < plan.layouts.size
  claim @is_sound(plan) and @ring == old @ring and @kind_in(plan, spot) == kind
  claim @keeps_values_of(old self, plan, spot)

  size = kinds.size_of(kind)
  is_common = kind == @tags.common
  @tags.put(kinds.tag_bits(), spot, kind)
  proof spot_is_counted(self, old self, plan, spot)
  if is_common { return }

  @counts[kind] += 1
  proof one_count_changed(plan, old @counts, @counts, @width, kind)
  if size <= @width {
    @enroll(kind, spot, 0)
    proof spot_is_counted(self, old self, plan, spot)
    return
  }

  locator = @slabs[kinds.plan.groups[kind]].allocate()
  @enroll(kind, spot, locator)
  @cell(spot, locator_size).store_le16(0, locator)
  proof chunks_are_apart(spot, @ring.room, @width)
  proof one_chunk_was_written(old @cells, @cells, spot, @width)
  prove @locator_of(spot) == locator
  proof spot_is_counted(self, old self, plan, spot)
}

inline fn Page.enroll(edit self, kind: Kind, spot: Spot, locator: Locator) {
  if @rosters.has(kind) {
    @rosters.add(@ring, @counts.size, kind, Entry { spot: u16(spot), locator })
  }
}

inline fn Page.vacate(edit self, kinds: Kinds, spot: Spot) {
  spec plan = kinds.plan
  proved require @is_sound(plan), @uses(spot)
  claim @is_sound_but_for(plan, spot) and @ring == old @ring
  claim @keeps_values_of(old self, plan, spot)

  if @tags.is_common(spot) {
    @tags.clear(spot)
    @credit -= @width
    proof spot_is_counted(old self, self, plan, spot)
    return
  }

  kind = @tags.other_kind(kinds.tag_bits(), spot)
  @counts[kind] -= 1
  proof one_count_changed(plan, old @counts, @counts, @width, kind)
  if @rosters.has(kind) { @rosters.remove(@ring, kind, spot) }
  @credit -= @width
  if kinds.size_of(kind) > @width {
    locator = @locator(spot)
    edit slab = @slabs[kinds.plan.groups[kind]]
    slab.release(locator)
    @credit -= slab.slot_size
  }

  proof spot_is_counted(old self, self, plan, spot)
}

// Adds a place whose spot isn't in use.
inline fn Page.open_gap(edit self, kinds: Kinds, place: Int) {
  spec plan = kinds.plan
  proved require @is_sound(plan), 0 <= place <= @ring.size < @ring.room
  claim @is_sound_but_for(plan, @ring.spot_at(place))
  claim @ring.capacity() == old @ring.capacity()
  claim @has_inserted(old self, plan, place, @value_at(plan, place))

  shift = @ring.open(place)
  spec turned = self
  @shift(kinds, shift)
  proof gap_was_opened(old self, turned, self, plan, place, shift)
}

// Removes a place whose spot isn't in use.
inline fn Page.close_gap(edit self, kinds: Kinds, place: Int) {
  spec plan = kinds.plan
  proved require 0 <= place < @ring.size, @is_sound_but_for(plan, @ring.spot_at(place))
  claim @is_sound(plan) and @ring.room == old @ring.room
  claim @ring.capacity() == old @ring.capacity() and @ring.size == old @ring.size - 1
  claim every at in 0..@ring.size {
    @value_at(plan, at) == (old self).value_at(plan, around(place, at))
  }

  shift = @ring.close(place)
  spec turned = self
  @shift(kinds, shift)
  proof gap_was_closed(old self, turned, self, plan, place, shift)
}

fn Page.shift(edit self, kinds: Kinds, shift: Shift) {
  spec plan = kinds.plan
  proved require @has_shape(plan), @can_shift(plan, shift)
  claim @has_shifted(old self, plan, shift) and @has_rosters_shifted(old self, shift)

  @rosters.shift(@ring, shift)
  var left = shift.count
  while left > 0 {
    decreases left
    invariant 0 <= left <= shift.count and @has_rosters_shifted(old self, shift)
    invariant @has_shifted(old self, plan, done_part(shift, left))

    Move { from, to, count } = @ring.next_move(shift, left)
    spec before = self
    @tags.move(kinds.tag_bits(), from, to, count)
    @cells.copy_items(from * @width, to * @width, count * @width)
    proof chunks_were_copied(before.cells, @cells, from, to, count, @width)
    proof shift_goes_on(old self, before, self, plan, shift, left, Move { from, to, count })
    left -= count
  }
}

// The review comes first, so that cells of the wrong width aren't multiplied. If the ring has
// turned, the new room would fall among its values, so they're copied.
fn Page.grow(edit self, plan: Plan) {
  proved require @is_sound(plan), @ring.size < @ring.capacity()
  claim @is_sound(plan) and @has_values_of(old self, plan) and @ring.size < @ring.room

  @review(plan)
  if @ring.has_turned() {
    return @repack(plan, @shape(), @ring.sized_for(@ring.size + 1, @growth))
  }

  spec before = self
  @ring.grow(@growth)
  @tags.grow(Kinds(plan).tag_bits(), @ring.room)
  @cells.grow_to(cells_size(@ring, @width), 0)
  proof chunks_are_kept(before.cells, @cells, before.ring.room, @width)
  prove every spot: Int { @uses(spot) == before.uses(spot) }
  prove every spot in before.ring.room..@ring.room { before.tag(plan, spot) != flagged }
  prove @has_tags(plan, no_gap)
  prove every spot in 0..before.ring.room { @ring.place_of(spot) == before.ring.place_of(spot) }
  prove @has_rosters(plan, no_gap)
  prove @tags_in_order(plan, no_gap) == before.tags_in_order(plan, no_gap)
}

// A walk takes whole blocks of cells, even from a test's tiny page.
fn cells_size(ring: Ring, width: Width) -> Size { max(ring.room, block_size) * width }

// Moves the values to new cells in this empty ring, and to new slabs with no vacant slots.
fn Page.repack(edit self, plan: Plan, shape: Shape, ring: Ring) {
  proved require @is_sound(plan), shape.suits(plan)
  proved require ring.size == 0,
    ring.room >= max(@ring.size, 1),
    ring.capacity() == @ring.capacity()
  claim @is_sound(plan) and @has_values_of(old self, plan)
  claim @ring.is_turned_like(ring)
  claim if ring.is_turned_like(old @ring) { @keeps_values_of(old self, plan, no_gap) }

  self = @copied_to(plan, Page.with_room(plan, shape, ring, @kind_counts(plan), @growth), plan)
  prove every spot: Int {
    if ring.is_turned_like(old @ring) and (old self).uses(spot) {
      @value_at(plan, (old @ring).place_of(spot)) == (old self).value_in(plan, spot)
    }
  }
}

// Fills an empty page, which may have another plan, with this one's values.
fn Page.copied_to(self, plan: Plan, take empty: Page, new_plan: Plan) -> Page {
  spec ring = (old empty).ring
  proved require @is_sound(plan), empty.is_sound(new_plan), new_plan.has_kinds_of(plan)
  proved require ring.size == 0, ring.room >= @ring.size, ring.capacity() == @ring.capacity()
  claim result.is_sound(new_plan) and result.reads_like(new_plan, self, plan)
  claim result.ring.is_turned_like(ring)

  var packed = empty
  kinds = Kinds(plan)
  new_kinds = Kinds(new_plan)
  for place in 0..@ring.size {
    invariant packed.ring.size == place and packed.ring.room == ring.room
    invariant every at in 0..place { packed.value_at(new_plan, at) == @value_at(plan, at) }

    spot = @ring.spot(place)
    kind = @kind(kinds, spot)
    packed.push(new_kinds, kind, Copied { source: @payload(kinds, spot, kind) })
  }

  packed
}

// The claims above are written in terms of these definitions, and of those in proofs/page.stet.

internal spec fn Page.is_sound(self, plan: Plan) -> Bool {
  opaque

  @is_sound_but_for(plan, no_gap)
}

internal spec fn Page.value_at(self, plan: Plan, place: Int) -> Value {
  @value_in(plan, @ring.spot_at(place))
}

internal spec fn Page.kinds_in_order(self, plan: Plan) -> [Int] {
  opaque

  claim result.size == @ring.size
  claim every place, kind in result { kind == @value_at(plan, place).kind }

  range_list(0, @ring.size).map(place => @value_at(plan, place).kind)
}

// Each place has the same value in both pages, though maybe not in the same spot.
internal spec fn Page.has_values_of(self, before: Page, plan: Plan) -> Bool {
  @reads_like(plan, before, plan)
}

// The same, for pages that each have their own plan.
internal spec fn Page.reads_like(self, plan: Plan, before: Page, old_plan: Plan) -> Bool {
  @ring.size == before.ring.size
    and @ring.capacity() == before.ring.capacity()
    and every place in 0..@ring.size { @value_at(plan, place) == before.value_at(old_plan, place) }
}

internal spec fn Page.has_inserted(
  self,
  before: Page,
  plan: Plan,
  place: Int,
  value: Value,
) -> Bool {
  @ring.size == before.ring.size + 1 and every at in 0..@ring.size {
    @value_at(plan, at)
      == if at == place {
        value
      } else {
        before.value_at(plan, if at < place { at } else { at - 1 })
      }
  }
}

// It has the other's values, apart from count of them from start on.
internal spec fn Page.has_removed(self, before: Page, plan: Plan, start: Int, count: Int) -> Bool {
  @ring.capacity() == before.ring.capacity()
    and @ring.room == before.ring.room
    and @ring.size == before.ring.size - count
    and every at in 0..@ring.size {
      @value_at(plan, at) == before.value_at(plan, if at < start { at } else { at + count })
    }
}

// It has lost its first values, and the earlier page has gained them after its own.
internal spec fn Page.has_refilled(
  self,
  before: Page,
  plan: Plan,
  earlier: Page,
  earlier_before: Page,
) -> Bool {
  kept = earlier_before.ring.size
  earlier.ring.size >= kept
    and @has_removed(before, plan, 0, earlier.ring.size - kept)
    and earlier.ring.capacity() == earlier_before.ring.capacity()
    and every at in 0..earlier.ring.size {
      earlier.value_at(plan, at)
        == if at < kept {
          earlier_before.value_at(plan, at)
        } else {
          before.value_at(plan, at - kept)
        }
    }
}

// The value that an edit stores.
internal spec fn stored<C: Content>(plan: Plan, kind: Int, content: C) -> Value {
  Value { kind, payload: content.bytes(plan.size_of(kind)) }
}

// The position of an item once there's a gap among them.
internal spec fn around(gap: Int, at: Int) -> Int {
  if at < gap { at } else { at + 1 }
}
