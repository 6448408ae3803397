// When a page is repacked, which copies its values to cells and slabs that just fit them.
//
// Edits leave slots vacant, and change which cells would suit a page. So a page *spends* more bytes
// on its values than they *need*. Measuring that on every edit would be slow, so it's only done at
// a *review*, which repacks the page if it spends too much. Each review gives the page *credit*,
// which edits use up by the bytes that they vacate, and the next is due when that runs out. A page
// is also reviewed when it first fills, grows, shrinks or takes another plan.
//
// This file has the policy, then the reviews that carry it out, and then forecasts of what they'll
// do.

part of page

// The policy
//
// A page may spend a sixth more than it needs at a review, and about a twelfth more by the next.
// That's a quarter in all. With a slab's spare eighth, it holds under one and a half times its
// needs.

// The bytes that a page may spend, whatever it needs. They come to 4 KB for a page of the real
// size, and spare a short list a review or a repack on every change.
fn slack(ring: Ring) -> Int { ring.capacity() / 16 }

// How much more a page spends than a review allows, on vacant slots or cells of the wrong width.
fn excess(spent: Int, needed: Int, ring: Ring) -> Int {
  spent - (needed + needed / 6 + slack(ring))
}

// A review lets a page go unchecked until a sixteenth of it has been vacated.
fn fresh_credit(needed: Int, ring: Ring) -> Int { needed / 16 + slack(ring) }

inline fn is_due(credit: Int) -> Bool { credit < 0 }

// The excess that's put up with after a range, which has taken the credit this far below 0. Single
// removals may stop just short of their next review, and a range mustn't cost a repack where they
// wouldn't. So this is the most that they could have left. A vacated byte adds a little over one to
// the excess, and a whole credit of a sixteenth adds about a twelfth.
fn grace(overdraft: Int, needed: Int, ring: Ring) -> Int {
  min(2 * overdraft, needed / 12 + 2 * slack(ring))
}

// A page is loose if its excess is more than its grace. It's outnumbered if it isn't spending too
// much, but another kind should be its common one.
table Verdict  | calls_for_repack: Bool {
  fine         | false
  within_grace | false
  loose        | true
  outnumbered  | true
}

// Judges the page as if it had this many values of each kind, and spent this much on them. Only a
// range has an overdraft, so nothing else is given any grace.
fn Page.verdict(self, counts: [Size], needs: Needs, spent: Int, overdraft: Int = 0) -> Verdict {
  over = excess(spent, needs.bytes, @ring)
  if over > grace(overdraft, needs.bytes, @ring) { return :loose }
  if over > 0 { return :within_grace }
  if @is_outnumbered(counts, needs.shape) { :outnumbered } else { :fine }
}

// Whether the best shape's common kind is much more common than its own. A shape may have none.
fn Page.is_outnumbered(self, counts: [Size], best: Shape) -> Bool {
  (counts.get(best.common) else 0) > (counts.get(@tags.common) else 0) + @ring.size / 2
}

fn Page.spent_bytes(self) -> Int { @ring.size * @width + @slabs.sum(slab => slab.spent_bytes()) }

// Whether a kind with this many values is worth a roster, once the page is full.
fn Page.is_rare(self, count: Int) -> Bool { 0 < count <= most_entries(@ring, @counts.size) }

// Reviews

// Frees what the values that were removed have left behind, if that's enough to matter.
internal inline fn Page.trim(edit self, plan: Plan) {
  proved require @is_sound(plan)
  claim @is_sound(plan) and @has_values_of(old self, plan)

  is_oversized = @ring.is_oversized(@growth)
  if is_oversized {
    @repack(plan, @shape(), @ring.sized_for(@ring.size, @growth))
  }

  if is_oversized or is_due(@credit) { @review(plan) }
}

// Frees what a full page has no use for. A page that's only handed a value skips this.
inline fn Page.review_once_full(edit self, plan: Plan) {
  proved require @is_sound(plan)
  claim @is_sound(plan) and @ring == old @ring and @keeps_values_of(old self, plan, no_gap)

  if is_due(@credit) or not @was_full { @review(plan) }
}

// Reviews or trims a page once it has closed up after a range of this length. If it's within its
// grace, its review waits for its next edit.
internal fn Page.finish_range(edit self, plan: Plan, count: Int) {
  proved require @is_sound(plan)
  claim @is_sound(plan) and @has_values_of(old self, plan)

  if count > block_size {
    for edit slab in @slabs { slab.trim_vacant_list() }
    proof slabs_were_trimmed(old self, self, plan)
  }

  if is_due(@credit) {
    counts = @kind_counts(plan)
    verdict = @verdict(counts, needs_of(plan, counts), @spent_bytes(), overdraft: -@credit)
    if verdict is :within_grace { @credit = 0 }
  }

  if @ring.is_full() { @review_once_full(plan) } else { @trim(plan) }
}

fn Page.review(edit self, plan: Plan) {
  proved require @is_sound(plan)
  claim @is_sound(plan) and @ring == old @ring and @keeps_values_of(old self, plan, no_gap)

  counts = @kind_counts(plan)
  needs = needs_of(plan, counts)
  if @tighten(plan, counts, needs).calls_for_repack { @repack(plan, needs.shape, @ring.emptied()) }
  @end_review(plan, needs)
}

// Reviews a page in which this value has changed kind, and returns the value's spot. Its payload
// may then hold any bytes. A repack hands out slots in the values' order, so the value is left out
// of one and added afterward. That gives it the last slot, which is cheap to free if it goes again.
fn Page.review_change(edit self, plan: Plan, spot: Spot) -> Spot {
  spec changed = (old @ring).place_of(spot)
  proved require @is_sound(plan), @uses(spot)
  claim @is_sound(plan) and @ring.size == old @ring.size
  claim @ring.capacity() == old @ring.capacity()
  claim result == @ring.spot_at(changed)
    and @kind_in(plan, result) == (old self).kind_in(plan, spot)
  claim every at in 0..@ring.size {
    at == changed or @value_at(plan, at) == (old self).value_at(plan, at)
  }

  counts = @kind_counts(plan)
  needs = needs_of(plan, counts)
  if not @tighten(plan, counts, needs).calls_for_repack {
    @end_review(plan, needs)
    return spot
  }

  kinds = Kinds(plan)
  kind = @kind(kinds, spot)
  place = @ring.place(spot)
  spec whole = self
  prove whole.has_values_of(old self, plan)
  @remove(kinds, place)
  spec without = self

  // The other values have needs of their own, so they get a review of their own.
  @review(plan)
  prove @has_values_of(without, plan)
  prove @has_removed(old self, plan, place, 1)
  @insert(kinds, place, kind)
}

// Frees what it can without a repack, if the page is loose, and returns the verdict on what's left.
fn Page.tighten(edit self, plan: Plan, counts: [Size], needs: Needs) -> Verdict {
  proved require @is_sound(plan)
  claim @is_sound(plan) and @ring == old @ring and @keeps_values_of(old self, plan, no_gap)

  verdict = @verdict(counts, needs, @spent_bytes())
  if verdict is not :loose { return verdict }
  @drop_last_slots(plan)
  @verdict(counts, needs, @spent_bytes())
}

// One vacant slot can be large enough to make a page loose. A value that keeps coming and going has
// the last slot in its slab, so freeing that spares the page a repack each time.
fn Page.drop_last_slots(edit self, _plan: Plan) {
  proved require @is_sound(_plan)
  claim @is_sound(_plan) and @ring == old @ring and @keeps_values_of(old self, _plan, no_gap)

  for edit slab in @slabs { slab.drop_last_slot() }
  proof slabs_were_trimmed(old self, self, _plan)
}

// Renews the credit. A full page also gives up its slabs' spare room, and lists its rare kinds.
fn Page.end_review(edit self, plan: Plan, needs: Needs) {
  proved require @is_sound(plan)
  claim @is_sound(plan) and @ring == old @ring and @keeps_values_of(old self, plan, no_gap)

  @credit = fresh_credit(needs.bytes, @ring)
  @was_full = @ring.is_full()
  if @was_full {
    spec before = self
    for edit slab in @slabs { slab.settle() }
    proof slabs_were_trimmed(before, self, plan)
    @list_rare_kinds(plan)
  }
}

fn Page.list_rare_kinds(edit self, plan: Plan) {
  proved require @is_sound(plan)
  claim @is_sound(plan) and @ring == old @ring and @keeps_values_of(old self, plan, no_gap)

  for number in 0..@counts.size {
    invariant identical(self, Page { ..old self, rosters: @rosters }) and @is_sound(plan)

    kind = Kind(number)
    if kind != @tags.common and @is_rare(@counts[kind]) and not @rosters.has(kind) {
      @rosters.start(kind, @search(Kinds(plan), kind))
    }
  }
}

// Forecasts

// About how many more bytes it would hold with another plan, which may be negative.
internal fn Page.extra_bytes(self, plan: Plan, new_plan: Plan) -> Int {
  proved require @is_sound(plan), new_plan.has_kinds_of(plan)

  needs_of(new_plan, @kind_counts(plan)).bytes - @ring.size * @width - @slab_bytes()
}

// What a full page like this one would hold, if it were made for this many values of each kind.
internal fn Page.packed_bytes(self, plan: Plan, counts: [Size]) -> Int {
  listed = counts.sum(count => if @is_rare(count) { count } else { 0 })
  tag_bytes(plan, counts.sum()) + needs_of(plan, counts).bytes + listed * entry_size
}

// How many of its first count values are of each kind.
internal fn Page.first_counts(self, plan: Plan, count: Size) -> List<Size> {
  proved require @is_sound(plan)

  var counts = List.filled(@counts.size, Size(0))
  for place in 0..min(count, @ring.size) { counts[@kind(Kinds(plan), @ring.spot(place))] += 1 }
  counts
}

// Whether removing its first count values would use up its credit.
internal fn Page.is_due_without_first(self, plan: Plan, count: Size) -> Bool {
  proved require @is_sound(plan)

  var credit = @credit
  for place in 0..min(count, @ring.size) {
    credit -= value_bytes(plan, @kind(Kinds(plan), @ring.spot(place)), @width)
    if is_due(credit) { return true }
  }

  false
}

// About how many more bytes it would hold, if it lost this many values of each kind, gained these,
// and was then finished.
internal fn Page.extra_after_range(self, plan: Plan, lost: [Size], gained: [Size]) -> Int {
  proved require @is_sound(plan)

  var counts = @kind_counts(plan)
  for kind, edit count in counts { count += gained[kind] - lost[kind] }
  var spent = @ring.size * @width, held = 0
  for group, taken in counts_in_slabs(plan, counts, @width) {
    spent += @slabs[group].spent_with(taken)
    held += @slabs[group].held_with(taken)
  }

  needs = needs_of(plan, counts)
  credit = @credit - bytes_needed(plan, lost, @width)
  is_repacked =
    is_due(credit) and @verdict(counts, needs, spent, overdraft: -credit).calls_for_repack
  (if is_repacked { needs.bytes - @ring.size * @width } else { held }) - @slab_bytes()
}
