// What a page's tags, cells, slabs, counts and rosters have to agree on, and why each edit keeps
// that true. Partway through an edit, one spot may be a gap, which has a place but holds no value.

part of page

const no_gap = -1

spec fn Page.is_sound_but_for(self, plan: Plan, gap: Int) -> Bool {
  @has_shape(plan)
    and @has_tags(plan, gap)
    and @has_slots(plan, gap)
    and @has_counts(plan, gap)
    and @has_no_leaks(plan)
    and @has_rosters(plan, gap)
}

spec fn Page.has_shape(self, plan: Plan) -> Bool {
  @counts.size == plan.layouts.size
    and @slabs.size == plan.slot_sizes.size
    and (every group, slab in @slabs { slab.slot_size == plan.slot_sizes[group] })
    and @ring.room > 0
    and @ring.room * @width <= @cells.size
    and block_size * @width <= @cells.size
    and @tags.has_room(bits_of(plan), @ring.room)
    and @tags.ends_by(@ring.room)
    and Shape { width: @width, common: @tags.common }.suits(plan)
}

// Each value has a known kind, and a spot has a flag just when it holds the common one.
spec fn Page.has_tags(self, plan: Plan, gap: Int) -> Bool {
  every spot in 0..@ring.room {
    if @holds(spot, gap) {
      @tag(plan, spot) != @tags.common and @kind_in(plan, spot) < plan.layouts.size
    } else {
      @tag(plan, spot) != flagged
    }
  }
}

// Each value that's too large for its cell has a slot, which it shares with no other.
spec fn Page.has_slots(self, plan: Plan, gap: Int) -> Bool {
  (every spot: Int {
    if @holds(spot, gap) and @is_large(plan, spot) {
      @slabs.get(@group_in(plan, spot)) is some(slab) and slab.is_taken(@locator_of(spot))
    }
  })
    and every a: Int {
      every b: Int {
        if a != b
            and @holds(a, gap)
            and @holds(b, gap)
            and @is_large(plan, a)
            and @is_large(plan, b) {
          @group_in(plan, a) != @group_in(plan, b) or @locator_of(a) != @locator_of(b)
        }
      }
    }
}

spec fn Page.has_counts(self, plan: Plan, gap: Int) -> Bool {
  every kind, count in @counts { count == @tags_in_order(plan, gap).count_of(kind) }
}

// A slab has no more slots taken than there are values for it, so none is lost when a value goes.
spec fn Page.has_no_leaks(self, plan: Plan) -> Bool {
  every group, slab in @slabs {
    slab.taken_count() == count_in_slab(plan, @counts, @width, group)
  }
}

spec fn count_in_slab(plan: Plan, counts: [u32], width: Int, group: Int) -> Int {
  opaque

  last = counts.last() else return 0
  kind = counts.size - 1
  count_in_slab(plan, counts[..kind], width, group)
    + (if plan.size_of(kind) > width and plan.group_of(kind) == group { Int(last) } else { 0 })
}

proof fn no_values_need_no_slots(plan: Plan, counts: [u32], width: Int) {
  require every count in counts { count == 0 }
  claim every group: Int { count_in_slab(plan, counts, width, group) == 0 }

  if counts.size > 0 {
    no_values_need_no_slots(plan, counts[..counts.size - 1], width)
  }
}

proof fn one_count_changed(plan: Plan, before: [u32], after: [u32], width: Int, kind: Int) {
  require after.size == before.size, 0 <= kind < before.size
  require every other, count in after { other == kind or count == before[other] }
  claim every group: Int {
    count_in_slab(plan, after, width, group)
      == count_in_slab(plan, before, width, group)
        + (if plan.size_of(kind) > width and plan.group_of(kind) == group {
          Int(after[kind]) - before[kind]
        } else {
          0
        })
  }

  last = before.size - 1
  if kind < last {
    one_count_changed(plan, before[..last], after[..last], width, kind)
  }
}

// A roster lists every value of its kind, in order, and no others.
spec fn Page.has_rosters(self, plan: Plan, gap: Int) -> Bool {
  every kind: Kind {
    if @rosters.lists(kind) {
      kind != @tags.common and @is_roster(plan, gap, kind, @rosters.entries(kind))
    }
  }
}

spec fn Page.is_roster(self, plan: Plan, gap: Int, kind: Kind, roster: [Entry]) -> Bool {
  is_in_order(roster, @ring) and every spot: Int {
    locator_in(roster, spot)
      == if not @holds(spot, gap) or @kind_in(plan, spot) != kind {
        unlisted
      } else if @is_large(plan, spot) {
        @locator_of(spot)
      } else {
        0
      }
  }
}

spec fn Page.uses(self, spot: Int) -> Bool {
  0 <= spot < @ring.room and @ring.place_of(spot) < @ring.size
}

spec fn Page.holds(self, spot: Int, gap: Int) -> Bool { spot != gap and @uses(spot) }

spec fn Page.tag(self, plan: Plan, spot: Int) -> Int { @tags.tag(bits_of(plan), spot) }

spec fn Page.kind_in(self, plan: Plan, spot: Int) -> Int {
  if @tag(plan, spot) == flagged { @tags.common } else { @tag(plan, spot) }
}

spec fn Page.is_large(self, plan: Plan, spot: Int) -> Bool {
  plan.size_of(@kind_in(plan, spot)) > @width
}

spec fn Page.group_in(self, plan: Plan, spot: Int) -> Int { plan.group_of(@kind_in(plan, spot)) }

spec fn Page.cell_in(self, spot: Int) -> [u8] { chunk_at(@cells, spot, @width) }

spec fn Page.locator_of(self, spot: Int) -> Int { locator_from(@cell_in(spot)) }

spec fn locator_from(cell: [u8]) -> Locator {
  opaque

  if cell.size < locator_size { 0 } else { cell.load_le16(0) }
}

spec fn Page.value_in(self, plan: Plan, spot: Int) -> Value {
  opaque

  claim result.kind == @kind_in(plan, spot)

  kind = @kind_in(plan, spot)
  bytes = if not @is_large(plan, spot) {
    @cell_in(spot)
  } else if @slabs.get(plan.group_of(kind)) is some(slab) {
    slab.slot(@locator_of(spot))
  } else {
    []
  }

  Value { kind, payload: bytes[..min(plan.size_of(kind), bytes.size)] }
}

// Each spot but one has the value that it had.
spec fn Page.keeps_values_of(self, before: Page, plan: Plan, left_out: Int) -> Bool {
  every spot: Int {
    if before.holds(spot, left_out) { @value_in(plan, spot) == before.value_in(plan, spot) }
  }
}

// The tag at each place. A gap counts as flagged, so that it's no kind's.
spec fn Page.tags_in_order(self, plan: Plan, gap: Int) -> [Int] {
  opaque

  claim result.size == @ring.size
  claim every place, tag in result {
    tag == if @ring.spot_at(place) == gap { flagged } else { @tag(plan, @ring.spot_at(place)) }
  }

  range_list(0, @ring.size).map(place => if @ring.spot_at(place) == gap {
    flagged
  } else {
    @tag(plan, @ring.spot_at(place))
  })
}

// The counts of two pages that differ only in whether one spot is a gap.
proof fn spot_is_counted(filled: Page, gapped: Page, plan: Plan, spot: Int) {
  require filled.ring == gapped.ring, filled.uses(spot)
  require every other: Int {
    other == spot or filled.tag(plan, other) == gapped.tag(plan, other)
  }

  claim every kind in 0..plan.layouts.size {
    filled.tags_in_order(plan, no_gap).count_of(kind)
      == gapped.tags_in_order(plan, spot).count_of(kind)
        + (if filled.tag(plan, spot) == kind { 1 } else { 0 })
  }

  prove filled.tags_in_order(plan, no_gap) == gapped.tags_in_order(plan, spot)
    .with_item_at(filled.ring.place_of(spot), filled.tag(plan, spot))
}

// The common kind's count is what the others' leave over.
proof fn counts_add_up(page: Page, plan: Plan) {
  spec kinds = page.kinds_in_order(plan)

  require page.is_sound(plan)

  claim kinds.count_of(no_common) == 0 and page.counts.sum() <= page.ring.size
  claim every kind, count in page.counts {
    kind == page.tags.common or kinds.count_of(kind) == count
  }

  claim kinds.count_of(page.tags.common) == page.ring.size - page.counts.sum()

  tags = page.tags_in_order(plan, no_gap)
  prove every place, tag in tags {
    flagged <= tag < page.counts.size
      and tag != page.tags.common
      and kinds[place] < page.counts.size
      and kinds[place] == if tag == flagged { page.tags.common } else { tag }
  }

  prove every kind in 0..=no_common {
    kinds.count_of(kind) == tags.count_of(page.tags.tag_for(kind))
  }

  tallies_add_up(tags, page.counts, page.counts.size)
}

proof fn tallies_add_up(tags: [Int], counts: [u32], end: Int) {
  require 0 <= end <= counts.size, every kind, count in counts { count == tags.count_of(kind) }
  decreases end
  claim tags.count_of(flagged) + counts[..end].sum() == tags.count(tag => flagged <= tag < end)

  if end > 0 { tallies_add_up(tags, counts, end - 1) }
}

proof fn pushing_opens_a_gap(before: Page, after: Page, plan: Plan) {
  spec gap = before.ring.spot_at(before.ring.size)

  require before.is_sound(plan), identical(after, Page { ..before, ring: after.ring })
  require after.ring.is_turned_like(before.ring), after.ring.size == before.ring.size + 1

  claim after.is_sound_but_for(plan, gap)

  prove after.tags_in_order(plan, gap) == before.tags_in_order(plan, no_gap) + [flagged]
}

proof fn slabs_were_trimmed(before: Page, after: Page, plan: Plan) {
  require before.is_sound(plan), identical(after, Page { ..before, slabs: after.slabs })
  require after.slabs.size == before.slabs.size,
    every group, slab in after.slabs {
      slab.keeps_slots_of(before.slabs[group], -1)
        and slab.taken_count() == before.slabs[group].taken_count()
    }

  claim after.is_sound(plan) and after.keeps_values_of(before, plan, no_gap)
}

// The bytes have this part at start, and are otherwise as they were.
spec fn is_patched(after: [u8], before: [u8], start: Int, part: [u8]) -> Bool {
  after.size == before.size
    and 0 <= start <= before.size - part.size
    and every at in 0..after.size {
      after[at] == if start <= at < start + part.size { part[at - start] } else { before[at] }
    }
}

proof fn cell_was_written(before: Page, after: Page, plan: Plan, spot: Int, payload: [u8]) {
  spec kind = before.kind_in(plan, spot)

  require before.is_sound(plan), before.uses(spot), not before.is_large(plan, spot)
  require identical(after, Page { ..before, cells: after.cells }),
    payload.size == plan.size_of(kind)
  require is_patched(after.cells, before.cells, spot * before.width, payload)

  claim after.is_sound(plan) and after.keeps_values_of(before, plan, spot)
  claim after.value_in(plan, spot) == Value { kind, payload }

  chunks_are_apart(spot, before.ring.room, before.width)
  one_chunk_was_written(before.cells, after.cells, spot, before.width)
  prove after.tags_in_order(plan, no_gap) == before.tags_in_order(plan, no_gap)
}

proof fn slot_was_written(before: Page, after: Page, plan: Plan, spot: Int, payload: [u8]) {
  spec kind = before.kind_in(plan, spot)
  spec group = plan.group_of(kind)

  require before.is_sound(plan), before.uses(spot), before.is_large(plan, spot)
  require identical(after, Page { ..before, slabs: after.slabs }),
    payload.size == plan.size_of(kind)
  require group < before.slabs.size, after.slabs.size == before.slabs.size
  require every other, slab in after.slabs {
    other == group or identical(slab, before.slabs[other])
  }

  require after.slabs[group].takes_slots_like(before.slabs[group])
  require is_patched(
    after.slabs[group].bytes,
    before.slabs[group].bytes,
    before.locator_of(spot) * before.slabs[group].slot_size,
    payload,
  )

  claim after.is_sound(plan) and after.keeps_values_of(before, plan, spot)
  claim after.value_in(plan, spot) == Value { kind, payload }

  slab = before.slabs[group]
  taken_slot_is_there(slab, before.locator_of(spot))
  one_chunk_was_written(
    slab.bytes,
    after.slabs[group].bytes,
    before.locator_of(spot),
    slab.slot_size,
  )
  prove after.tags_in_order(plan, no_gap) == before.tags_in_order(plan, no_gap)
}

// This spot has the tag and the cell that another had.
spec fn Page.has_copy(self, plan: Plan, spot: Int, before: Page, source: Int) -> Bool {
  @tag(plan, spot) == before.tag(plan, source) and @cell_in(spot) == before.cell_in(source)
}

spec fn Page.can_shift(self, plan: Plan, shift: Shift) -> Bool {
  @ring.can_shift(shift)
    and @tag(plan, @ring.spot_at(shift.entered())) != flagged
    and every spot in 0..@ring.room {
      @ring.after_shift(shift, spot) == spot
        or (@tag(plan, spot) != @tags.common and @kind_in(plan, spot) != no_common)
    }
}

// The tags and cells have moved as the shift says, and the spot that they've left has no flag.
spec fn Page.has_shifted(self, before: Page, plan: Plan, shift: Shift) -> Bool {
  identical(self, Page { ..before, tags: @tags, cells: @cells, rosters: @rosters })
    and @tags.is_like(before.tags)
    and @cells.size == before.cells.size
    and @tag(plan, @ring.spot_at(shift.vacated())) != flagged
    and every spot in 0..@ring.room {
      spot == @ring.spot_at(shift.vacated())
        or @has_copy(plan, spot, before, @ring.before_shift(shift, spot))
    }
}

spec fn Page.has_rosters_shifted(self, before: Page, shift: Shift) -> Bool {
  every kind: Kind {
    @rosters.lists(kind) == before.rosters.lists(kind)
      and follows(@rosters.entries(kind), before.rosters.entries(kind), before.ring, shift)
  }
}

// The part of a shift that's done when this many values are left to move.
spec fn done_part(shift: Shift, left: Int) -> Shift {
  require 0 <= left <= shift.count <= 1 << 16, -1 <= shift.from <= 1 << 16, 0 <= shift.to <= 1 << 16

  skipped = if shift.to > shift.from { left } else { 0 }
  Shift { from: shift.from + skipped, to: shift.to + skipped, count: shift.count - left }
}

proof fn shift_goes_on(
  start: Page,
  before: Page,
  after: Page,
  plan: Plan,
  shift: Shift,
  left: Int,
  move: Move,
) {
  spec first = if shift.to > shift.from { left - move.count } else { shift.count - left }
  spec vacated = if shift.to > shift.from { move.from } else { move.from + move.count - 1 }

  require start.ring.can_shift(shift), 0 < move.count <= left <= shift.count
  require move.from == start.ring.spot_at(shift.from + first),
    move.to == start.ring.spot_at(shift.to + first)
  require max(move.from, move.to) + move.count <= start.ring.room
  require before.has_shifted(start, plan, done_part(shift, left))
  require identical(after, Page { ..before, tags: after.tags, cells: after.cells })
  require after.tags.is_like(before.tags), after.cells.size == before.cells.size
  require after.tag(plan, vacated) != flagged
  require every spot: Int {
    if move.to <= spot < move.to + move.count {
      after.has_copy(plan, spot, before, spot - move.to + move.from)
    } else {
      spot == vacated or after.has_copy(plan, spot, before, spot)
    }
  }

  claim after.has_shifted(start, plan, done_part(shift, left - move.count))
}

// The shift has taken each value to a spot of the new ring, and kept them in order.
spec fn carries(before: Page, old_gap: Int, after: Page, new_gap: Int, shift: Shift) -> Bool {
  ring = after.ring
  (every spot: Int {
    if before.holds(spot, old_gap) {
      after.holds(ring.after_shift(shift, spot), new_gap)
        and ring.before_shift(shift, ring.after_shift(shift, spot)) == spot
    }
  })
    and (every spot: Int {
      if after.holds(spot, new_gap) {
        before.holds(ring.before_shift(shift, spot), old_gap)
          and ring.after_shift(shift, ring.before_shift(shift, spot)) == spot
      }
    })
    and every a: Int {
      every b: Int {
        if before.holds(a, old_gap)
            and before.holds(b, old_gap)
            and before.ring.place_of(a) < before.ring.place_of(b) {
          ring.place_of(ring.after_shift(shift, a)) < ring.place_of(ring.after_shift(shift, b))
        }
      }
    }
}

proof fn gap_was_opened(
  before: Page,
  turned: Page,
  after: Page,
  plan: Plan,
  place: Int,
  shift: Shift,
) {
  spec gap = after.ring.spot_at(place)

  require before.is_sound(plan), 0 <= place <= before.ring.size
  require identical(turned, Page { ..before, ring: turned.ring }),
    turned.ring.was_opened(before.ring, place, shift)
  require after.has_shifted(turned, plan, shift), after.has_rosters_shifted(turned, shift)

  claim after.is_sound_but_for(plan, gap)
  claim after.has_inserted(before, plan, place, after.value_at(plan, place))

  prove every at in 0..after.ring.size {
    at == place
      or after.has_copy(
        plan,
        after.ring.spot_at(at),
        before,
        before.ring.spot_at(if at < place { at } else { at - 1 }),
      )
  }

  prove after.has_tags(plan, gap)
  prove carries(before, no_gap, after, gap, shift)
  values_were_carried(before, no_gap, after, gap, plan, shift)
  tags = before.tags_in_order(plan, no_gap)
  prove after.tags_in_order(plan, gap) == tags[..place] + [flagged] + tags[place..]
}

proof fn gap_was_closed(
  before: Page,
  turned: Page,
  after: Page,
  plan: Plan,
  place: Int,
  shift: Shift,
) {
  spec gap = before.ring.spot_at(place)

  require before.is_sound_but_for(plan, gap), 0 <= place < before.ring.size
  require identical(turned, Page { ..before, ring: turned.ring }),
    turned.ring.was_closed(before.ring, place, shift)
  require after.has_shifted(turned, plan, shift), after.has_rosters_shifted(turned, shift)

  claim after.is_sound(plan)
  claim every at in 0..after.ring.size {
    after.value_at(plan, at) == before.value_at(plan, around(place, at))
  }

  prove every at in 0..after.ring.size {
    after.has_copy(plan, after.ring.spot_at(at), before, before.ring.spot_at(around(place, at)))
  }

  prove after.has_tags(plan, no_gap)
  prove carries(before, gap, after, no_gap, shift)
  values_were_carried(before, gap, after, no_gap, plan, shift)
  prove after.tags_in_order(plan, no_gap) == before.tags_in_order(plan, gap).without(place)
}

proof fn values_were_carried(
  before: Page,
  old_gap: Int,
  after: Page,
  new_gap: Int,
  plan: Plan,
  shift: Shift,
) {
  require before.has_slots(plan, old_gap),
    before.has_rosters(plan, old_gap),
    carries(before, old_gap, after, new_gap, shift)
  require identical(after.slabs, before.slabs),
    after.width == before.width,
    after.tags.common == before.tags.common
  require after.ring.room == before.ring.room
  require every spot: Int {
    if after.holds(spot, new_gap) {
      after.has_copy(plan, spot, before, after.ring.before_shift(shift, spot))
    }
  }

  require every kind: Kind {
    after.rosters.lists(kind) == before.rosters.lists(kind)
      and follows(after.rosters.entries(kind), before.rosters.entries(kind), after.ring, shift)
  }

  claim after.has_slots(plan, new_gap) and after.has_rosters(plan, new_gap)
}

proof fn payload_is_there(page: Page, plan: Plan, spot: Int) {
  spec size = plan.size_of(page.kind_in(plan, spot))
  spec payload = page.value_in(plan, spot).payload

  require page.is_sound(plan), page.uses(spot)

  claim spot < page.ring.room and payload.size == size
  claim if page.is_large(plan, spot) {
    slab = page.slabs[page.group_in(plan, spot)]
    start = page.locator_of(spot) * slab.slot_size
    payload == slab.bytes[start..start + size]
  } else {
    payload == page.cells[spot * page.width..spot * page.width + size]
  }

  if page.is_large(plan, spot) {
    taken_slot_is_there(page.slabs[page.group_in(plan, spot)], page.locator_of(spot))
  }
}

// A page reads the same with any plan that has the same kinds and slot sizes, whatever its counts.
internal proof fn only_slots_matter(page: Page, plan: Plan, other: Plan) {
  require page.is_sound(plan), other.has_kinds_of(plan), other.slot_sizes == plan.slot_sizes
  claim page.is_sound(other) and page.reads_like(other, page, plan)

  prove other.groups == plan.groups
  prove bits_of(other) == bits_of(plan)
  prove every kind: Int { other.size_of(kind) == plan.size_of(kind) }
  prove page.tags_in_order(other, no_gap) == page.tags_in_order(plan, no_gap)

  slab_counts_agree(plan, other, page.counts, page.width)
  prove every spot: Int { page.value_in(other, spot) == page.value_in(plan, spot) }
}

proof fn slab_counts_agree(plan: Plan, other: Plan, counts: [u32], width: Int) {
  require other.has_kinds_of(plan), other.groups == plan.groups
  claim every group: Int {
    count_in_slab(other, counts, width, group) == count_in_slab(plan, counts, width, group)
  }

  if counts.size > 0 {
    slab_counts_agree(plan, other, counts[..counts.size - 1], width)
  }
}
