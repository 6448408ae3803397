// When a page is repacked, which copies its values to cells and slabs that just fit them.

part of page

// Frees what the values that were removed have left behind, if that's enough to matter.
internal inline fn Page.trim(edit self, plan: Plan) {
  proved require @is_sound(plan)
  claim @is_sound(plan) and @has_values_of(old self, plan)

  is_oversized = @ring.is_oversized(@growth)
  if is_oversized {
    @repack(plan, @shape(), @ring.sized_for(@ring.size, @growth))
  }

  if is_oversized or @credit < 0 { @review(plan) }
}

// Frees what a full page has no use for. A page that's only handed a value skips this.
inline fn Page.review_once_full(edit self, plan: Plan) {
  proved require @is_sound(plan)
  claim @is_sound(plan) and @ring == old @ring and @keeps_values_of(old self, plan, no_gap)

  if @credit < 0 or not @was_full { @review(plan) }
}

// Reviews or trims a page once it has closed up after a range of this length. Single removals are
// only reviewed now and then, so they can leave a page looser than a review allows. A range mustn't
// cost a repack where they wouldn't, so such a page's review waits for its next edit.
internal fn Page.finish_range(edit self, plan: Plan, count: Int) {
  proved require @is_sound(plan)
  claim @is_sound(plan) and @has_values_of(old self, plan)

  if count > block_size {
    for edit slab in @slabs { slab.trim_vacant_list() }
    proof slabs_were_trimmed(old self, self, plan)
  }

  if @credit < 0 {
    needed = needs_of(plan, @kind_counts(plan)).bytes
    if 0 < @excess(@spent_bytes(), needed) <= @grace(needed, @credit) { @credit = 0 }
  }

  if @ring.is_full() { @review_once_full(plan) } else { @trim(plan) }
}

// Repacks the page if it spends a sixth more than its values need, whether on vacant slots or on
// cells of the wrong width, or if another kind has become much more common. The credit then lets it
// go unchecked until a sixteenth of it has been vacated. With a slab's spare eighth, that keeps it
// under one and a half times what it needs. extra_after_range has to foresee what this decides.
fn Page.review(edit self, plan: Plan) {
  proved require @is_sound(plan)
  claim @is_sound(plan) and @ring == old @ring and @keeps_values_of(old self, plan, no_gap)

  counts = @kind_counts(plan)
  needs = needs_of(plan, counts)
  if not @try_to_tighten(plan, counts, needs) { @repack(plan, needs.shape, @ring.emptied()) }

  @credit = needs.bytes / 16 + slack(@ring)
  @was_full = @ring.is_full()
  if @was_full {
    spec before = self
    for edit slab in @slabs { slab.settle() }
    proof slabs_were_trimmed(before, self, plan)
    @list_rare_kinds(plan)
  }
}

// Reviews a page in which this value has changed kind, and returns the value's spot. Its payload
// may then hold any bytes. A repack hands out slots in the values' order, so the value is left out
// of one and added afterward. That gives it the last slot, which is cheap to free if it goes again.
fn Page.review_change(edit self, plan: Plan, spot: Spot) -> Spot {
  spec changed = (old @ring).place_of(spot)
  proved require @is_sound(plan), @uses(spot)
  claim @is_sound(plan) and @ring.size == old @ring.size
  claim @ring.capacity() == old @ring.capacity()
  claim result == @ring.spot_at(changed)
    and @kind_in(plan, result) == (old self).kind_in(plan, spot)
  claim every at in 0..@ring.size {
    at == changed or @value_at(plan, at) == (old self).value_at(plan, at)
  }

  counts = @kind_counts(plan)
  if @try_to_tighten(plan, counts, needs_of(plan, counts)) {
    @review(plan)
    return spot
  }

  kinds = Kinds(plan)
  kind = @kind(kinds, spot)
  place = @ring.place(spot)
  spec whole = self
  prove whole.has_values_of(old self, plan)
  @remove(kinds, place)
  spec without = self
  @review(plan)
  prove @has_values_of(without, plan)
  prove @has_removed(old self, plan, place, 1)
  @insert(kinds, place, kind)
}

// Frees what it can without a repack, if it has to. Returns false if it still needs one.
fn Page.try_to_tighten(edit self, plan: Plan, counts: [Size], needs: Needs) -> Bool {
  proved require @is_sound(plan)
  claim @is_sound(plan) and @ring == old @ring and @keeps_values_of(old self, plan, no_gap)

  if @is_loose(needs.bytes) { @drop_last_slots(plan) }
  not @is_loose(needs.bytes) and not @is_outnumbered(counts, needs.shape)
}

// Whether the best shape's common kind is much more common than its own. A shape may have none.
fn Page.is_outnumbered(self, counts: [Size], best: Shape) -> Bool {
  (counts.get(best.common) else 0) > (counts.get(@tags.common) else 0) + @ring.size / 2
}

fn Page.is_loose(self, needed: Int) -> Bool { @excess(@spent_bytes(), needed) > 0 }

fn Page.spent_bytes(self) -> Int { @ring.size * @width + @slabs.sum(slab => slab.spent_bytes()) }

// How much more is spent than a review allows.
fn Page.excess(self, spent: Int, needed: Int) -> Int {
  spent - (needed + needed / 6 + slack(@ring))
}

// The most excess that single removals could have left, in taking the credit this far below 0. A
// page then spends up to a quarter more than it needs.
fn Page.grace(self, needed: Int, credit: Int) -> Int {
  min(-2 * credit, needed / 12 + 2 * slack(@ring))
}

// These few bytes spare a short list a review or a repack on every change.
fn slack(ring: Ring) -> Int { ring.capacity() / 16 }

// One vacant slot can be large enough to make a page loose. A value that keeps coming and going has
// the last slot in its slab, so freeing that spares the page a repack each time.
fn Page.drop_last_slots(edit self, _plan: Plan) {
  proved require @is_sound(_plan)
  claim @is_sound(_plan) and @ring == old @ring and @keeps_values_of(old self, _plan, no_gap)

  for edit slab in @slabs { slab.drop_last_slot() }
  proof slabs_were_trimmed(old self, self, _plan)
}

fn Page.list_rare_kinds(edit self, plan: Plan) {
  proved require @is_sound(plan)
  claim @is_sound(plan) and @ring == old @ring and @keeps_values_of(old self, plan, no_gap)

  for number in 0..@counts.size {
    invariant identical(self, Page { ..old self, rosters: @rosters }) and @is_sound(plan)

    kind = Kind(number)
    is_rare = kind != @tags.common and 0 < @counts[kind] <= most_entries(@ring, @counts.size)
    if is_rare and not @rosters.has(kind) { @rosters.start(kind, @search(Kinds(plan), kind)) }
  }
}

// About how many more bytes it would hold with another plan, which may be negative.
internal fn Page.extra_bytes(self, plan: Plan, new_plan: Plan) -> Int {
  proved require @is_sound(plan), new_plan.has_kinds_of(plan)

  needs_of(new_plan, @kind_counts(plan)).bytes - @ring.size * @width - @slab_bytes()
}

// What a full page like this one would hold, if it were made for this many values of each kind.
internal fn Page.packed_bytes(self, plan: Plan, counts: [Size]) -> Int {
  listed = counts.sum(count => if count <= most_entries(@ring, counts.size) { count } else { 0 })
  tag_bytes(plan, counts.sum()) + needs_of(plan, counts).bytes + listed * entry_size
}

// How many of its first count values are of each kind.
internal fn Page.first_counts(self, plan: Plan, count: Size) -> List<Size> {
  proved require @is_sound(plan)

  var counts = List.filled(@counts.size, Size(0))
  for place in 0..min(count, @ring.size) { counts[@kind(Kinds(plan), @ring.spot(place))] += 1 }
  counts
}

// Whether removing its first count values would use up its credit.
internal fn Page.is_due_without_first(self, plan: Plan, count: Size) -> Bool {
  proved require @is_sound(plan)

  var credit = @credit
  for place in 0..min(count, @ring.size) {
    credit -= value_bytes(plan, @kind(Kinds(plan), @ring.spot(place)), @width)
    if credit < 0 { return true }
  }

  false
}

// About how many more bytes it would hold, if it lost this many values of each kind, gained these,
// and was then finished. This has to follow finish_range and review.
internal fn Page.extra_after_range(self, plan: Plan, lost: [Size], gained: [Size]) -> Int {
  proved require @is_sound(plan)

  var counts = @kind_counts(plan)
  for kind, edit count in counts { count += gained[kind] - lost[kind] }
  var spent = @ring.size * @width, held = 0
  for group, taken in counts_in_slabs(plan, counts, @width) {
    spent += @slabs[group].spent_with(taken)
    held += @slabs[group].held_with(taken)
  }

  needs = needs_of(plan, counts)
  credit = @credit - bytes_needed(plan, lost, @width)
  excess = @excess(spent, needs.bytes)
  is_repacked = credit < 0
    and if excess > 0 {
      excess > @grace(needs.bytes, credit)
    } else {
      @is_outnumbered(counts, needs.shape)
    }

  (if is_repacked { needs.bytes - @ring.size * @width } else { held }) - @slab_bytes()
}
