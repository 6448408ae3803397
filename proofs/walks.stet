// Why a walk or a search meets each value that it wants, in order.

part of page

// The page has the values from first on, as many as it has places.
internal spec fn Page.is_part_of(self, plan: Plan, values: [Value], first: Int) -> Bool {
  @is_sound(plan)
    and @ring.size > 0
    and 0 <= first <= values.size - @ring.size
    and every index in first..first + @ring.size { values[index] == @value_at(plan, index - first) }
}

// How many places are in the first count stretches.
spec fn places_in(stretches: [Stretch], count: Int) -> Int {
  if stretches.get(count - 1) is some(last) { last.end + last.offset } else { 0 }
}

// What a search has found among the places before this one. It fills in the locators afterward.
spec fn Page.has_found(self, plan: Plan, kind: Kind, roster: [Entry], end: Int) -> Bool {
  is_in_order(roster, @ring)
    and (every entry in roster {
      entry.locator == 0
        and @uses(entry.spot)
        and @ring.place_of(entry.spot) < end
        and @kind_in(plan, entry.spot) == kind
    })
    and every spot: Int {
      if @uses(spot) and @ring.place_of(spot) < end and @kind_in(plan, spot) == kind {
        locator_in(roster, spot) != unlisted
      }
    }
}

// How many places come before this spot, or before the end of the stretch that's nearest to it.
spec fn places_before(stretch: Stretch, spot: Int) -> Int {
  max(stretch.start, min(spot, stretch.end)) + stretch.offset
}

proof fn block_matches(
  page: Page,
  plan: Plan,
  kind: Kind,
  stretch: Stretch,
  block: Int,
  found: u64,
) {
  require page.has_tags(plan, no_gap), page.ring.has_stretch(stretch)
  require every lane in 0..block_size {
    has_bit(found, lane) == (page.tag(plan, block * block_size + lane) == page.tags.tag_for(kind))
  }

  claim every spot in stretch.start..stretch.end {
    if spot / block_size == block {
      has_bit(found, spot % block_size) == (page.kind_in(plan, spot) == kind)
    }
  }
}

// A spot's lane in a block, or the nearer end of the block if it's outside.
spec fn lane_of(spot: Int, block: Int) -> Int { max(0, min(spot - block * block_size, block_size)) }

spec fn Page.is_flagged(self, plan: Plan, block: Int, lane: Int) -> Bool {
  @tag(plan, block * block_size + lane) == flagged
}

// A block's lanes from low up to high have the values whose positions count from base.
spec fn Page.has_lanes(
  self,
  plan: Plan,
  values: [Value],
  block: Int,
  base: Int,
  low: Int,
  high: Int,
) -> Bool {
  @is_sound(plan)
    and 0 <= low < high <= block_size
    and 0 <= base + low
    and base + high <= values.size
    and every spot in block * block_size + low..block * block_size + high {
      @uses(spot) and values[base + spot - block * block_size] == @value_in(plan, spot)
    }
}

proof fn block_is_in_order(
  page: Page,
  plan: Plan,
  values: [Value],
  first: Int,
  stretch: Stretch,
  block: Int,
) {
  require page.is_part_of(plan, values, first), page.ring.has_stretch(stretch)
  require stretch.start / block_size <= block, block * block_size < stretch.end
  claim page.has_lanes(
    plan,
    values,
    block,
    first + stretch.offset + block * block_size,
    lane_of(stretch.start, block),
    lane_of(stretch.end, block),
  )
}

// A block that has any value has all of its cells.
proof fn block_is_there(page: Page, plan: Plan, block: Int, lane: Int) {
  require page.is_sound(plan),
    block >= 0,
    0 <= lane < block_size,
    page.uses(block * block_size + lane)
  claim block * block_size < page.ring.room
  claim 0 <= block * (block_size * page.width) <= page.cells.size - block_size * page.width
}

// What's left of some lanes once the lowest of them have been cleared.
spec fn is_rest_of(left: u64, lanes: u64) -> Bool {
  every lane in 0..block_size {
    has_bit(left, lane) == (has_bit(lanes, lane) and lane >= masks.first_set_bit(left))
  }
}

proof fn ends_of_lanes(lanes: u64, low: Int, high: Int) {
  require 0 <= low < high <= block_size
  require every lane in 0..block_size { has_bit(lanes, lane) == (low <= lane < high) }
  claim lanes.trailing_zeros() == low and lanes.bit_width() == high
}

// These lanes' values are all of one kind, and their payloads are in a block's cells.
spec fn is_run(
  values: [Value],
  base: Int,
  start: Int,
  end: Int,
  kind: Int,
  cells: [u8],
  width: Int,
  size: Int,
) -> Bool {
  every lane in start..end {
    0 <= base + lane < values.size
      and 0 <= lane * width <= lane * width + size <= cells.size
      and values[base + lane] == Value { kind, payload: cells[lane * width..lane * width + size] }
  }
}

spec fn Page.has_cells(self, block: Int, cells: [u8]) -> Bool {
  start = block * (block_size * @width)
  0 <= start <= @cells.size - block_size * @width
    and cells == @cells[start..start + block_size * @width]
}

proof fn cell_is_in_block(page: Page, plan: Plan, block: Int, lane: Int, cells: [u8]) {
  spec spot = block * block_size + lane
  spec start = lane * page.width
  spec end = start + plan.size_of(page.kind_in(plan, spot))

  require page.is_sound(plan), page.has_cells(block, cells), 0 <= lane < block_size
  require page.uses(spot), not page.is_large(plan, spot)

  claim 0 <= start <= end <= cells.size and cells[start..end] == page.value_in(plan, spot).payload
}

proof fn run_is_in_cells(
  page: Page,
  plan: Plan,
  values: [Value],
  block: Int,
  base: Int,
  start: Int,
  end: Int,
  cells: [u8],
) {
  spec kind = page.tags.common

  require start == end or page.has_lanes(plan, values, block, base, start, end),
    page.has_cells(block, cells)
  require every lane in start..end { page.is_flagged(plan, block, lane) }

  claim is_run(values, base, start, end, kind, cells, page.width, plan.size_of(kind))
}

spec fn Page.is_entry(self, plan: Plan, kind: Int, entry: Entry) -> Bool {
  @is_sound(plan)
    and @uses(entry.spot)
    and @kind_in(plan, entry.spot) == kind
    and (not @is_large(plan, entry.spot) or entry.locator == @locator_of(entry.spot))
}

// The place of one of a roster's entries, or the end of the page if it has no more.
spec fn Page.place_of_entry(self, roster: [Entry], at: Int) -> Int {
  if roster.get(at) is some(entry) { @ring.place_of(entry.spot) } else { @ring.size }
}

proof fn entry_is_right(page: Page, plan: Plan, kind: Kind, roster: [Entry], at: Int) {
  require page.is_sound(plan), page.is_roster(plan, no_gap, kind, roster), 0 <= at < roster.size
  claim page.is_entry(plan, kind, roster[at])
}

// No value of the kind comes between an entry and the one before it.
proof fn roster_skips_none(
  page: Page,
  plan: Plan,
  values: [Value],
  first: Int,
  kind: Kind,
  roster: [Entry],
  at: Int,
) {
  spec start = if at == 0 { 0 } else { page.place_of_entry(roster, at - 1) + 1 }
  spec end = page.place_of_entry(roster, at)

  require page.is_part_of(plan, values, first),
    page.is_roster(plan, no_gap, kind, roster),
    0 <= at <= roster.size

  claim 0 <= start <= end <= page.ring.size
  claim every index in first + start..first + end { values[index].kind != kind } by {
    prove locator_in(roster, page.ring.spot_at(index - first)) == unlisted
  }

  if at > 0 { entry_is_right(page, plan, kind, roster, at - 1) }
  if at < roster.size { entry_is_right(page, plan, kind, roster, at) }
}
