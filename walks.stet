// Visits a page's values in order, a block of 64 spots at a time. Each visit is given the value's
// position, which counts from first.
//
// A walk asks for its memory ahead of time, which can make it three times as fast as leaving that
// to the processor. That's all that it uses the next page for.

part of page

const line_size = 64

// How many blocks ahead a walk fetches cells.
const lead = 4

// How many values ahead a walk over a roster fetches payloads.
const listed_lead = 12

// In a smaller page, it isn't worth listing a kind's spots before visiting them.
const smallest_sparse_page = 512

// A larger slab, if it were fetched a page ahead, would leave the cache before it was read.
const largest_fetched_slab = 256 * 1024

// The position that a block's first spot would have.
type Base = Int where -block_size < it < 1 << 57

// It goes through each run of the common kind, and then visits the value that ends the run.
internal inline fn Page.each<E>(
  self,
  kinds: Kinds,
  first: Size,
  next: Page,
  visit: fn(Int, Kind, [u8]) fails E,
) fails E {
  count = kinds.constant_sizes.size
  @each_block(kinds, first, (block, in_use, base) => {
    if block % 8 == 0 {
      for slab in next.slabs { prefetch_share(slab, block) }
    }

    cells = @cells.chunk(block, block_size * @width)
    planes = @tags.planes_of(kinds.tag_bits(), block)
    end = in_use.bit_width()
    var others = in_use & ~@tags.flags_of(block), run_start: Size = in_use.trailing_zeros()
    odd_kinds = others & (planes.first() else 0)
    loop {
      decreases others

      run_end = min(masks.first_set_bit(others), end)
      if @tags.common != no_common {
        with_constant(@tags.common, count, kind => {
          size = kinds.size_of(kind)
          with_width(@width, size, width => {
            // The processor can't predict where a run ends, or what kind comes next. With one way
            // out for odd kinds and one for even, it's usually wrong once instead of twice.
            run_cells = cells[..block_size * width]
            var lane = run_start
            while (odd_kinds >> (lane % block_size)) & 1 == 0 and lane < run_end {
              visit(base + lane, kind, run_cells[lane * width..lane * width + size])
              lane += 1
            }
          })
        })
      }

      if others == 0 { break }
      lane = masks.first_set_bit(others)
      with_constant(
        kind_in(planes, lane),
        count,
        kind => visit(base + lane, kind, @payload(kinds, block * block_size + lane, kind)),
      )
      run_start = lane + 1
      others = masks.clear_first_set_bit(others)
    }
  })
}

internal inline fn Page.each_of<E>(
  self,
  kinds: Kinds,
  kind: Kind,
  first: Size,
  next: Page,
  visit: fn(Int, [u8]) fails E,
) fails E {
  proved require @is_sound(kinds.plan), kind < kinds.plan.layouts.size

  // Below one value in sixteen, most lines of cells have none of the kind.
  if @ring.size < smallest_sparse_page or @count_of(kind) >= @ring.size / 16 {
    return @each_of_frequent(kinds, kind, first, next, visit)
  }

  var found = Roster()
  if not @rosters.has(kind) { found = @search(kinds, kind) }
  roster = @rosters.get(kind) else found
  for turn in -listed_lead..roster.size {
    if roster.get(turn + listed_lead) is some(entry) { prefetch_start(@listed(kinds, kind, entry)) }
    if roster.get(turn) is some(entry) {
      visit(first + @ring.place(entry.spot), @listed(kinds, kind, entry))
    }
  }
}

// Makes a kind's roster from the tags.
inline fn Page.search(self, kinds: Kinds, kind: Kind) -> Roster {
  spec plan = kinds.plan
  proved require @is_sound(plan), kind < plan.layouts.size
  claim @is_roster(plan, no_gap, kind, result)

  var roster = Roster()
  roster.reserve_exact(@count_of(kind))
  bits = kinds.tag_bits()
  stretches = @ring.stretches()
  for turn, stretch in stretches {
    invariant @has_found(
      plan,
      kind,
      roster,
      if turn == 0 { 0 } else { stretches[turn - 1].end + stretches[turn - 1].offset },
    )

    for block in stretch.start / block_size..stretch.end.ceil_div(block_size) {
      invariant @has_found(plan, kind, roster, places_before(stretch, block * block_size))

      @tags.prefetch(bits, block + 16 * lead)
      found = @tags.matches(bits, block, kind)
      proof block_matches(self, plan, kind, stretch, block, found)
      if found == 0 { continue }
      each_lane(found & lanes_between(block, stretch.start, stretch.end), lane => {
        invariant @has_found(plan, kind, roster, places_before(stretch, block * block_size + lane))

        spot = block * block_size + lane
        @cells.prefetch(spot * @width)
        roster.push(Entry { spot: u16(spot), locator: 0 })
      })
    }
  }

  if kinds.size_of(kind) > @width {
    spec spots = roster
    for done, edit entry in roster {
      invariant roster.size == spots.size and every at in 0..spots.size {
        roster[at].spot == spots[at].spot
          and (at >= done or roster[at].locator == @locator_of(spots[at].spot))
      }

      entry.locator = @locator(entry.spot)
    }
  }

  roster
}

inline fn Page.listed(self, kinds: Kinds, kind: Kind, entry: Entry) -> [u8] {
  size = kinds.size_of(kind)
  if size <= @width { return @cell(entry.spot, size) }
  @slabs[kinds.plan.groups[kind]].payload(entry.locator, size)
}

inline fn Page.each_of_frequent<E>(
  self,
  kinds: Kinds,
  kind: Kind,
  first: Size,
  next: Page,
  visit: fn(Int, [u8]) fails E,
) fails E {
  size = kinds.size_of(kind)
  @each_block(kinds, first, (block, in_use, base) => {
    found = in_use & @tags.matches(kinds.tag_bits(), block, kind)
    if size == @width {
      // This is the usual case for the common kind. With a constant size, it needs no guard.
      cells = @cells.chunk(block, block_size * size)
      each_lane(found, lane => visit(base + lane, cells.chunk(lane, size)))
    } else {
      if size > @width and block % 8 == 0 {
        prefetch_share(next.slabs[kinds.plan.groups[kind]], block)
      }

      each_lane(found, lane => visit(base + lane, @payload(kinds, block * block_size + lane, kind)))
    }
  })
}

// Calls visit with each block, the mask of its spots that come next in order, and its base.
inline fn Page.each_block<E>(self, kinds: Kinds, first: Size, visit: fn(Block, u64, Base) fails E)
    fails E {
  for stretch in @ring.stretches() {
    for block in stretch.start / block_size..stretch.end.ceil_div(block_size) {
      ahead = (block + lead) * block_size * @width
      for line in 0..@width { @cells.prefetch(ahead + line * line_size) }
      @tags.prefetch(kinds.tag_bits(), block + 4 * lead)
      in_use = lanes_between(block, stretch.start, stretch.end)
      visit(block, in_use, first + stretch.offset + block * block_size)
    }
  }
}

// Calls f(width), with a separate copy for when the width is the size, which may be a constant.
inline fn with_width<E>(width: Size, size: Size, f: fn(Size) fails E) fails E {
  if width == size { f(size) } else { f(width) }
}

inline fn each_lane<E>(lanes: u64, visit: fn(Int) fails E) fails E {
  var left = lanes
  while left != 0 {
    decreases left
    invariant every lane in 0..block_size {
      has_bit(left, lane) == (has_bit(lanes, lane) and lane >= masks.first_set_bit(left))
    }

    visit(masks.first_set_bit(left))
    left = masks.clear_first_set_bit(left)
  }
}

// Fetches the part of a slab that corresponds to eight of a full page's 1,024 blocks. Its slots are
// in no order, so all of it has to be there before its page is walked.
inline fn prefetch_share(slab: Slab, block: Block) {
  size = slab.bytes.size
  if size > largest_fetched_slab { return }
  share = size.ceil_div(128 * line_size)
  for line in 0..share { slab.bytes.prefetch((block / 8 * share + line) * line_size) }
}

inline fn prefetch_start(payload: [u8]) {
  size = min(payload.size, 4 * line_size)
  for at in 0..size by line_size { payload.prefetch(at) }
  payload.prefetch(size - 1)
}
