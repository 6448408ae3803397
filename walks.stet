// Visits a page's values in order, a block of 64 spots at a time. Each visit is given the value's
// position, which counts from first.
//
// A walk asks for its memory ahead of time, which can make it three times as fast as leaving that
// to the processor. That's all that it uses the next page for.

part of page

const line_size = 64

// How many blocks ahead a walk fetches cells.
const lead = 4

// How many values ahead a walk over a roster fetches payloads.
const listed_lead = 12

// In a smaller page, it isn't worth listing a kind's spots before visiting them.
const smallest_sparse_page = 512

// A larger slab, if it were fetched a page ahead, would leave the cache before it was read.
const largest_fetched_slab = 256 * 1024

// The position that a block's first spot would have.
type Base = Int where -block_size < it < 1 << 57

internal inline fn Page.each<E>(
  self,
  kinds: Kinds,
  first: Size,
  next: Page,
  edit walk: Walk,
  visit: fn(Int, Kind, [u8]) fails E,
) fails E {
  proved require @is_part_of(kinds.plan, walk.values, first),
    walk.kind == any_kind,
    walk.is_at(first)
  claim if succeeds { walk.has_reached(old walk, first + @ring.size) }

  stretches = @ring.stretches()
  for turn, stretch in stretches {
    invariant walk.has_reached(old walk, first + places_in(stretches, turn))

    for block in stretch.start / block_size..stretch.end.ceil_div(block_size) {
      invariant walk.has_reached(old walk, first + places_before(stretch, block * block_size))

      @prefetch_after(kinds, block)
      if block % 8 == 0 {
        for slab in next.slabs { prefetch_share(slab, block) }
      }

      proof block_is_in_order(self, kinds.plan, walk.values, first, stretch, block)
      @each_in_block(
        kinds,
        block,
        stretch,
        first + stretch.offset + block * block_size,
        edit walk,
        visit,
      )
    }
  }
}

// It goes through each run of the common kind, and then visits the value that ends the run.
inline fn Page.each_in_block<E>(
  self,
  kinds: Kinds,
  block: Block,
  stretch: Stretch,
  base: Base,
  edit walk: Walk,
  visit: fn(Int, Kind, [u8]) fails E,
) fails E {
  spec plan = kinds.plan
  spec low = lane_of(stretch.start, block)
  spec high = lane_of(stretch.end, block)
  proved require @has_lanes(plan, walk.values, block, base, low, high)
  proved require walk.kind == any_kind, walk.is_at(base + low)
  claim if succeeds { walk.has_reached(old walk, base + high) }

  proof block_is_there(self, plan, block, low)
  proof planes_are_there(@tags, bits_of(plan), block)
  count = kinds.constant_sizes.size
  in_use = lanes_between(block, stretch.start, stretch.end)
  cells = @cells.chunk(block, block_size * @width)
  planes = @tags.planes_of(kinds.tag_bits(), block)
  end = in_use.bit_width()
  var others = in_use & ~@tags.flags_of(block), run_start: Size = in_use.trailing_zeros()
  odd_kinds = others & (planes.first() else 0)
  proof ends_of_lanes(in_use, low, high)
  prove every lane in 0..block_size {
    not has_bit(odd_kinds, lane) or not @is_flagged(plan, block, lane)
  }

  loop {
    decreases others
    invariant low <= run_start <= high and walk.has_reached(old walk, base + run_start)
    invariant every lane in 0..block_size {
      has_bit(others, lane) == (run_start <= lane < high and not @is_flagged(plan, block, lane))
    }

    run_end = min(masks.first_set_bit(others), end)
    prove run_start <= run_end
    prove every lane in run_start..run_end {
      @is_flagged(plan, block, lane) and not has_bit(odd_kinds, lane)
    }

    if @tags.common != no_common {
      proof run_is_in_cells(self, plan, walk.values, block, base, run_start, run_end, cells)
      with_constant(@tags.common, count, kind => {
        size = kinds.size_of(kind)
        with_width(@width, size, width => {
          each_in_run(
            cells,
            width,
            size,
            kind,
            base,
            run_start,
            run_end,
            odd_kinds,
            edit walk,
            visit,
          )
        })
      })
    } else {
      prove run_start == run_end or @is_flagged(plan, block, run_start)
    }

    prove walk.has_reached(old walk, base + run_end)
    if others == 0 { break }
    lane = masks.first_set_bit(others)
    proof planes_give_tag(@tags, bits_of(plan), block, lane, kind_in(planes, lane))
    with_constant(
      kind_in(planes, lane),
      count,
      kind => visit_next(
        edit walk,
        base + lane,
        kind,
        @payload(kinds, block * block_size + lane, kind),
        visit,
      ),
    )
    run_start = lane + 1
    others = masks.clear_first_set_bit(others)
  }
}

// The processor can't predict where a run ends, or what kind comes next. With one way out for odd
// kinds and one for even, it's usually wrong once instead of twice.
inline fn each_in_run<E>(
  cells: [u8],
  width: Size,
  size: Size,
  kind: Kind,
  base: Base,
  start: Size,
  end: Int,
  odd_kinds: u64,
  edit walk: Walk,
  visit: fn(Int, Kind, [u8]) fails E,
) fails E {
  proved require start <= end <= block_size,
    every lane in start..end { not has_bit(odd_kinds, lane) }
  proved require cells.size == block_size * width, size <= width
  proved require is_run(walk.values, base, start, end, kind, cells, width, size)
  proved require walk.kind == any_kind, walk.is_at(base + start)
  claim if succeeds { walk.has_reached(old walk, base + end) }

  run_cells = cells[..block_size * width]
  var lane = start
  while (odd_kinds >> (lane % block_size)) & 1 == 0 and lane < end {
    visit_next(edit walk, base + lane, kind, run_cells[lane * width..lane * width + size], visit)
    lane += 1
  }
}

internal inline fn Page.each_of<E>(
  self,
  kinds: Kinds,
  kind: Kind,
  first: Size,
  next: Page,
  edit walk: Walk,
  visit: fn(Int, Kind, [u8]) fails E,
) fails E {
  spec plan = kinds.plan
  proved require @is_part_of(plan, walk.values, first), kind < plan.layouts.size
  proved require next.is_sound(plan)
  proved require walk.kind == kind, walk.is_at(first)
  claim if succeeds { walk.has_reached(old walk, first + @ring.size) }

  // Below one value in sixteen, most lines of cells have none of the kind.
  if @ring.size < smallest_sparse_page or @count_of(kinds.plan, kind) >= @ring.size / 16 {
    return @each_of_frequent(kinds, kind, first, next, edit walk, visit)
  }

  var found = Roster()
  if not @rosters.has(kind) { found = @search(kinds, kind) }
  roster = @rosters.get(kind) else found
  for turn in -listed_lead..roster.size {
    invariant walk.has_reached(old walk, first + @place_of_entry(roster, max(turn, 0))) by {
      roster_skips_none(self, plan, walk.values, first, kind, roster, max(turn, 0))
    }

    if roster.get(turn + listed_lead) is some(entry) { prefetch_start(@listed(kinds, kind, entry)) }

    if roster.get(turn) is some(entry) {
      visit_next(
        edit walk,
        first + @ring.place(entry.spot),
        kind,
        @listed(kinds, kind, entry),
        visit,
      )
    }
  }
}

// Makes a kind's roster from the tags.
inline fn Page.search(self, kinds: Kinds, kind: Kind) -> Roster {
  spec plan = kinds.plan
  proved require @is_sound(plan), kind < plan.layouts.size
  claim @is_roster(plan, no_gap, kind, result)

  var roster = Roster()
  roster.reserve_exact(@count_of(kinds.plan, kind))
  bits = kinds.tag_bits()
  stretches = @ring.stretches()
  for turn, stretch in stretches {
    invariant @has_found(plan, kind, roster, places_in(stretches, turn))

    for block in stretch.start / block_size..stretch.end.ceil_div(block_size) {
      invariant @has_found(plan, kind, roster, places_before(stretch, block * block_size))

      @tags.prefetch(bits, block + 16 * lead)
      found = @tags.matches(bits, block, kind)
      proof block_matches(self, plan, kind, stretch, block, found)
      if found == 0 { continue }
      in_stretch = found & lanes_between(block, stretch.start, stretch.end)
      var left = in_stretch
      while left != 0 {
        decreases left

        spec reached = block * block_size + masks.first_set_bit(left)

        invariant is_rest_of(left, in_stretch)
        invariant @has_found(plan, kind, roster, places_before(stretch, reached))

        spot = block * block_size + masks.first_set_bit(left)
        @cells.prefetch(spot * @width)
        roster.push(Entry { spot: u16(spot), locator: 0 })
        left = masks.clear_first_set_bit(left)
      }
    }
  }

  if kinds.size_of(kind) > @width {
    spec spots = roster
    for done, edit entry in roster {
      invariant roster.size == spots.size and every at in 0..spots.size {
        roster[at].spot == spots[at].spot
          and (at >= done or roster[at].locator == @locator_of(spots[at].spot))
      }

      entry.locator = @locator(entry.spot)
    }
  }

  roster
}

inline fn Page.listed(self, kinds: Kinds, kind: Kind, entry: Entry) -> [u8] {
  spec plan = kinds.plan
  proved require @is_entry(plan, kind, entry)
  claim result == @value_in(plan, entry.spot).payload

  proof payload_is_there(self, plan, entry.spot)
  size = kinds.size_of(kind)
  if size <= @width { return @cell(entry.spot, size) }
  @slabs[kinds.plan.groups[kind]].payload(entry.locator, size)
}

inline fn Page.each_of_frequent<E>(
  self,
  kinds: Kinds,
  kind: Kind,
  first: Size,
  next: Page,
  edit walk: Walk,
  visit: fn(Int, Kind, [u8]) fails E,
) fails E {
  spec plan = kinds.plan
  proved require @is_part_of(plan, walk.values, first), kind < plan.layouts.size
  proved require next.is_sound(plan)
  proved require walk.kind == kind, walk.is_at(first)
  claim if succeeds { walk.has_reached(old walk, first + @ring.size) }

  size = kinds.size_of(kind)
  stretches = @ring.stretches()
  for turn, stretch in stretches {
    invariant walk.has_reached(old walk, first + places_in(stretches, turn))

    for block in stretch.start / block_size..stretch.end.ceil_div(block_size) {
      invariant walk.has_reached(old walk, first + places_before(stretch, block * block_size))

      @prefetch_after(kinds, block)
      if size > @width and block % 8 == 0 {
        prefetch_share(next.slabs[kinds.plan.groups[kind]], block)
      }

      proof block_is_in_order(self, plan, walk.values, first, stretch, block)
      @each_of_in_block(
        kinds,
        kind,
        block,
        stretch,
        first + stretch.offset + block * block_size,
        edit walk,
        visit,
      )
    }
  }
}

inline fn Page.each_of_in_block<E>(
  self,
  kinds: Kinds,
  kind: Kind,
  block: Block,
  stretch: Stretch,
  base: Base,
  edit walk: Walk,
  visit: fn(Int, Kind, [u8]) fails E,
) fails E {
  spec plan = kinds.plan
  spec low = lane_of(stretch.start, block)
  spec high = lane_of(stretch.end, block)
  proved require @has_lanes(plan, walk.values, block, base, low, high), kind < plan.layouts.size
  proved require walk.kind == kind, walk.is_at(base + low)
  claim if succeeds { walk.has_reached(old walk, base + high) }

  proof block_is_there(self, plan, block, low)
  size = kinds.size_of(kind)
  found =
    lanes_between(block, stretch.start, stretch.end) & @tags.matches(kinds.tag_bits(), block, kind)
  prove every lane in 0..block_size {
    has_bit(found, lane) == (low <= lane < high and walk.wants(base + lane))
  }

  prove every index in base + low..base + high { walk.wants(index) == has_bit(found, index - base) }
  var left = found
  if size == @width {
    // This is the usual case for the common kind. With a constant size, it needs no guard.
    cells = @cells.chunk(block, block_size * size)
    while left != 0 {
      decreases left
      invariant is_rest_of(left, found)
      invariant walk.has_reached(old walk, base + min(masks.first_set_bit(left), high))

      lane = masks.first_set_bit(left)
      proof cell_is_in_block(self, plan, block, lane, cells)
      visit_next(edit walk, base + lane, kind, cells.chunk(lane, size), visit)
      left = masks.clear_first_set_bit(left)
    }
  } else {
    while left != 0 {
      decreases left
      invariant is_rest_of(left, found)
      invariant walk.has_reached(old walk, base + min(masks.first_set_bit(left), high))

      lane = masks.first_set_bit(left)
      payload = @payload(kinds, block * block_size + lane, kind)
      visit_next(edit walk, base + lane, kind, payload, visit)
      left = masks.clear_first_set_bit(left)
    }
  }
}

inline fn Page.prefetch_after(self, kinds: Kinds, block: Int) {
  ahead = (block + lead) * block_size * @width
  for line in 0..@width { @cells.prefetch(ahead + line * line_size) }
  @tags.prefetch(kinds.tag_bits(), block + 4 * lead)
}

// Calls f(width), with a separate copy for when the width is the size, which may be a constant.
inline fn with_width<E>(width: Size, size: Size, f: fn(Size) fails E) fails E {
  if width == size { f(size) } else { f(width) }
}

// Fetches the part of a slab that corresponds to eight of a full page's 1,024 blocks. Its slots are
// in no order, so all of it has to be there before its page is walked.
inline fn prefetch_share(slab: Slab, block: Block) {
  size = slab.bytes.size
  if size > largest_fetched_slab { return }
  share = size.ceil_div(128 * line_size)
  for line in 0..share { slab.bytes.prefetch((block / 8 * share + line) * line_size) }
}

inline fn prefetch_start(payload: [u8]) {
  size = min(payload.size, 4 * line_size)
  for at in 0..size by line_size { payload.prefetch(at) }
  payload.prefetch(size - 1)
}
