// The kind of the value in each of a page's spots.
//
// One kind is the page's common kind, and a flag for each spot says whether it holds that. The
// flags are small enough to stay in the cache, and most reads and changes need nothing else. The
// other kinds are written in binary, across several planes of bits. So a few words give the spots
// of any one kind in a block of 64.

import ./plan { Kind }
import ./ring { Span, Spot }

// How many planes it takes to tell the kinds apart.
pub type TagBits = Int where 0 <= it <= 8

// A kind, or no_common. It's quicker to compare than an optional.
pub type Common = Int where 0 <= it <= no_common

pub const no_common = 256

pub const block_size = 64

// A block's number in its page.
pub type Block = Int where 0 <= it < 1024

// Each method has to be given the same TagBits.
pub type Tags {
  pub readonly common: Common,
  flags: List<u64> = [],   // A spot that's not in use has no flag.
  planes: List<u64> = [],  // Each block's planes are together. They mean nothing under a flag.
}

pub inline fn bits_for(kind_count: Size) -> TagBits { max(kind_count - 1, 0).bit_width() }

pub fn Tags.new(bits: TagBits, common: Common, room: Size) -> Tags {
  var tags = Tags { common }
  tags.grow(bits, room)
  tags
}

pub fn Tags.grow(edit self, bits: TagBits, room: Size) {
  @flags.grow_to(room.ceil_div(block_size), 0)
  @planes.grow_to(@flags.size * bits, 0)
}

// Whether the spot is in use, and holds the common kind. It may be beyond the room.
pub inline fn Tags.is_common(self, spot: Spot) -> Bool {
  @flags.get(block_of(spot)) is some(flags) and flags & bit_of(spot) != 0
}

pub inline fn Tags.kind(self, bits: TagBits, spot: Spot) -> Kind {
  if @is_common(spot) { Kind(@common) } else { @other_kind(bits, spot) }
}

// The kind in a spot that has no flag.
pub inline fn Tags.other_kind(self, bits: TagBits, spot: Spot) -> Kind {
  kind_in(@planes_of(bits, block_of(spot)), spot % block_size)
}

pub inline fn Tags.flags_of(self, block: Block) -> u64 { @flags[block] }

pub inline fn Tags.prefetch(self, bits: TagBits, block: Span) {
  @flags.prefetch(block)
  @planes.prefetch(block * bits)
}

pub inline fn Tags.planes_of(self, bits: TagBits, block: Block) -> edit [u64] {
  @planes[block * bits..block * bits + bits]
}

pub inline fn Tags.prefetch_planes(self, bits: TagBits, spot: Spot) {
  @planes.prefetch(block_of(spot) * bits)
}

pub inline fn kind_in(planes: [u64], lane: Int) -> Kind {
  var kind: u64 = 0
  for bit, plane in planes { kind |= ((plane >> lane) & 1) << bit }
  Kind(kind)
}

// A bit for each spot in the block that holds this kind. Those of unused spots mean nothing.
pub inline fn Tags.matches(self, bits: TagBits, block: Block, kind: Kind) -> u64 {
  if kind == @common { return @flags[block] }

  var found = ~@flags[block]
  for bit, plane in @planes_of(bits, block) {
    found &= if (kind >> bit) & 1 == 1 { plane } else { ~plane }
  }

  found
}

// Tags a spot that has no flag.
pub inline fn Tags.put(edit self, bits: TagBits, spot: Spot, kind: Kind) {
  if kind == @common {
    @flags[block_of(spot)] |= bit_of(spot)
    return
  }

  for bit, edit plane in @planes_of(bits, block_of(spot)) {
    plane = (plane & ~bit_of(spot)) | (u64((kind >> bit) & 1) << (spot % block_size))
  }
}

pub inline fn Tags.clear(edit self, spot: Spot) { @flags[block_of(spot)] &= ~bit_of(spot) }

// Moves one tag anywhere, or several by one spot. The spot that they leave has no flag.
pub fn Tags.move(edit self, bits: TagBits, from: Spot, to: Spot, count: Int) {
  require count == 1 or (count > 1 and (to - from).abs() == 1)

  if count == 1 {
    kind = @kind(bits, from)
    @clear(from)
    return @put(bits, to, kind)
  }

  first = to / block_size
  last = (to + count - 1) / block_size
  ends = Ends {
    first: lanes_between(first, to, to + count),
    last: lanes_between(last, to, to + count),
  }

  if to > from {
    slide_up(edit @flags, 1, first, last, ends)
    slide_up(edit @planes, bits, first, last, ends)
  } else {
    slide_down(edit @flags, 1, first, last, ends)
    slide_down(edit @planes, bits, first, last, ends)
  }

  @clear(if to > from { from } else { from + count - 1 })
}

// The bits of a block's spots that are from start up to end.
pub inline fn lanes_between(block: Block, start: Int, end: Int) -> u64 {
  lanes_below(end - block * block_size) & ~lanes_below(start - block * block_size)
}

inline fn lanes_below(lane: Int) -> u64 {
  if lane >= block_size { ~u64(0) } else { (u64(1) << max(lane, 0)) - 1 }
}

// The lanes that a slide writes in its first block and in its last. It writes all of any between.
data Ends { first: u64, last: u64 }

// These move bits by one spot, in planes that have stride words for each block. At either end of
// the page, the bit that would come from a neighbor isn't among those that are written.

inline fn slide_up(edit words: [u64], stride: Size, first: Block, last: Block, ends: Ends) {
  for block in [last, first] {
    for at in block * stride..(block + 1) * stride {
      moved = (words[at] <<% 1) | ((words.get(at - stride) else 0) >> 63)
      words[at] = blend(words[at], moved, if block == last { ends.last } else { ends.first })
    }

    if block == first { return }
    for at in reverse (first + 1) * stride..last * stride {
      words[at] = (words[at] <<% 1) | (words[at - stride] >> 63)
    }
  }
}

inline fn slide_down(edit words: [u64], stride: Size, first: Block, last: Block, ends: Ends) {
  for block in [first, last] {
    for at in block * stride..(block + 1) * stride {
      moved = (words[at] >> 1) | ((words.get(at + stride) else 0) <<% 63)
      words[at] = blend(words[at], moved, if block == last { ends.last } else { ends.first })
    }

    if block == last { return }
    for at in (first + 1) * stride..last * stride {
      words[at] = (words[at] >> 1) | (words[at + stride] <<% 63)
    }
  }
}

inline fn blend(kept: u64, moved: u64, lanes: u64) -> u64 { (kept & ~lanes) | (moved & lanes) }

inline fn block_of(spot: Spot) -> Block { spot / block_size }

inline fn bit_of(spot: Spot) -> u64 { u64(1) << (spot % block_size) }
