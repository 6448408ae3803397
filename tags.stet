// The kind of the value in each of a page's spots.
//
// One kind is the page's common kind, and a flag for each spot says whether it holds that. The
// flags are small enough to stay in the cache, and most reads and changes need nothing else. The
// other kinds are written in binary, across several planes of bits. So a few words give the spots
// of any one kind in a block of 64.

part proofs/tags

import ./chunks { chunks_are_apart }
import ./plan { Kind }
import ./ring { Span, Spot }

// How many planes it takes to tell the kinds apart.
pub type TagBits = Int where 0 <= it <= 8

// A kind, or no_common. It's quicker to compare than an optional.
pub type Common = Int where 0 <= it <= no_common

pub const no_common = 256

pub const block_size = 64

// A block's number in its page.
pub type Block = Int where 0 <= it < 1024

// Each method has to be given the same TagBits.
pub type Tags {
  pub readonly common: Common,
  flags: List<u64> = [],   // A spot that's not in use has no flag.
  planes: List<u64> = [],  // Each block's planes are together. They mean nothing under a flag.
}

internal inline fn bits_for(kind_count: Size) -> TagBits {
  claim kind_count <= 1 << result and (result == 0 or kind_count > 1 << (result - 1))

  max(kind_count - 1, 0).bit_width()
}

internal fn Tags.new(bits: TagBits, common: Common, room: Size) -> Tags {
  claim result.common == common and result.has_room(bits, room) and result.ends_by(room)
  claim every spot: Int { result.tag(bits, spot) != flagged }

  var tags = Tags { common }
  tags.grow(bits, room)
  tags
}

internal fn Tags.grow(edit self, bits: TagBits, room: Size) {
  claim @common == old @common and @has_room(bits, room)
  claim if (old self).ends_by(room) { @ends_by(room) }
  claim every spot: Int { @tag(bits, spot) == (old self).tag(bits, spot) }

  @flags.grow_to(room.ceil_div(block_size), 0)
  @planes.grow_to(@flags.size * bits, 0)
}

// Whether the spot is in use, and holds the common kind.
internal inline fn Tags.is_common(self, spot: Spot) -> Bool {
  proved require @has_room(0, spot + 1)
  claim every bits: TagBits { result == (@tag(bits, spot) == flagged) }

  // The block is always there. But an index would keep a guard, with which the compiler lays out
  // reads and changes differently, and bench/load.stet takes about 4% longer.
  @flags.get(block_of(spot)) is some(flags) and flags & bit_of(spot) != 0
}

internal inline fn Tags.kind(self, bits: TagBits, spot: Spot) -> Kind {
  proved require @has_room(bits, spot + 1), @tag(bits, spot) != flagged or @common != no_common
  claim result == if @tag(bits, spot) == flagged { @common } else { @tag(bits, spot) }

  if @is_common(spot) { Kind(@common) } else { @other_kind(bits, spot) }
}

// The kind in a spot that has no flag.
internal inline fn Tags.other_kind(self, bits: TagBits, spot: Spot) -> Kind {
  proved require @has_room(bits, spot + 1)
  claim @tag(bits, spot) == flagged or result == @tag(bits, spot)

  kind_in(@planes_of(bits, block_of(spot)), spot % block_size)
}

internal inline fn Tags.flags_of(self, block: Block) -> u64 {
  proved require @has_room(0, block * block_size + 1)
  claim every bits: TagBits {
    every lane in 0..block_size {
      has_bit(result, lane) == (@tag(bits, block * block_size + lane) == flagged)
    }
  }

  @flags[block]
}

internal inline fn Tags.prefetch(self, bits: TagBits, block: Span) {
  @flags.prefetch(block)
  @planes.prefetch(block * bits)
}

internal inline fn Tags.planes_of(self, bits: TagBits, block: Block) -> edit [u64] {
  @planes[block * bits..block * bits + bits]
}

internal inline fn Tags.prefetch_planes(self, bits: TagBits, spot: Spot) {
  @planes.prefetch(block_of(spot) * bits)
}

internal inline fn kind_in(planes: [u64], lane: Int) -> Kind {
  proved require planes.size <= 8, 0 <= lane < block_size
  claim every bit in 0..8 {
    has_bit(result, bit) == (bit < planes.size and has_bit(planes[bit], lane))
  }

  var kind: u64 = 0
  for bit, plane in planes { kind |= ((plane >> lane) & 1) << bit }

  Kind(kind)
}

// A bit for each spot in the block that holds this kind. Those of unused spots mean nothing.
internal inline fn Tags.matches(self, bits: TagBits, block: Block, kind: Kind) -> u64 {
  proved require kind < 1 << bits, @has_room(bits, block * block_size + 1)
  claim every lane in 0..block_size {
    has_bit(result, lane) == (@tag(bits, block * block_size + lane) == @tag_for(kind))
  }

  if kind == @common { return @flags[block] }

  var found = ~@flags[block]
  for bit, plane in @planes_of(bits, block) {
    invariant every lane in 0..block_size {
      has_bit(found, lane)
        == (not has_bit(@flags[block], lane) and every k in 0..bit {
          bit_at(@planes, bits, k, block * block_size + lane) == has_bit(kind, k)
        })
    }

    found &= if (kind >> bit) & 1 == 1 { plane } else { ~plane }
  }

  proof planes_spell_kind(@planes, bits, kind)
  found
}

// Tags a spot that has no flag.
internal inline fn Tags.put(edit self, bits: TagBits, spot: Spot, kind: Kind) {
  proved require kind < 1 << bits, @tag(bits, spot) != flagged
  claim @is_like(old self) and @tag(bits, spot) == @tag_for(kind)
  claim every other: Int {
    other == spot or @tag(bits, other) == (old self).tag(bits, other)
  }

  if kind == @common {
    @flags[block_of(spot)] |= bit_of(spot)
    return
  }

  spec before = @planes
  for bit, edit plane in @planes_of(bits, block_of(spot)) {
    plane = (plane & ~bit_of(spot)) | (u64((kind >> bit) & 1) << (spot % block_size))
  }

  proof kind_was_put(before, @planes, bits, spot, kind)
}

internal inline fn Tags.clear(edit self, spot: Spot) {
  claim @is_like(old self)
  claim every bits: TagBits { @tag(bits, spot) != flagged }
  claim every bits: TagBits {
    every other: Int {
      other == spot or @tag(bits, other) == (old self).tag(bits, other)
    }
  }

  @flags[block_of(spot)] &= ~bit_of(spot)
}

// Moves one tag anywhere, or several by one spot. The spot that they leave has no flag.
internal fn Tags.move(edit self, bits: TagBits, from: Spot, to: Spot, count: Int) {
  require count == 1 or (count > 1 and (to - from).abs() == 1)
  spec entered = if to > from { to + count - 1 } else { to }
  spec vacated = if to > from { from } else { from + count - 1 }
  proved require from != to, @has_room(bits, max(from, to) + count), @tag(bits, entered) != flagged
  proved require @tag(bits, from) != flagged or @common != no_common
  proved require @tag(bits, from) != @common, @common < 1 << bits or @common == no_common
  claim @is_like(old self) and @tag(bits, vacated) != flagged
  claim every spot: Int {
    if to <= spot < to + count {
      @tag(bits, spot) == (old self).tag(bits, spot - to + from)
    } else {
      spot == vacated or @tag(bits, spot) == (old self).tag(bits, spot)
    }
  }

  if count == 1 {
    kind = @kind(bits, from)
    @clear(from)
    return @put(bits, to, kind)
  }

  first = to / block_size
  last = (to + count - 1) / block_size
  ends = Ends {
    first: lanes_between(first, to, to + count),
    last: lanes_between(last, to, to + count),
  }

  if to > from {
    slide_up(edit @flags, 1, first, last, ends)
    slide_up(edit @planes, bits, first, last, ends)
  } else {
    slide_down(edit @flags, 1, first, last, ends)
    slide_down(edit @planes, bits, first, last, ends)
  }

  proof tags_slid(old self, self, bits, from, to, count, first, last, ends)
  @clear(if to > from { from } else { from + count - 1 })
}

// The bits of a block's spots that are from start up to end.
internal inline fn lanes_between(block: Block, start: Int, end: Int) -> u64 {
  proved require 0 <= start, 0 <= end
  claim every lane in 0..block_size {
    has_bit(result, lane) == (start <= block * block_size + lane < end)
  }

  lanes_below(end - block * block_size) & ~lanes_below(start - block * block_size)
}

inline fn lanes_below(lane: Int) -> u64 {
  claim every k in 0..block_size { has_bit(result, k) == (k < lane) }

  if lane >= block_size { ~u64(0) } else { (u64(1) << max(lane, 0)) - 1 }
}

// The lanes that a slide writes in its first block and in its last. It writes all of any between.
data Ends { first: u64, last: u64 }

// These move bits by one spot, in planes that have stride words for each block. At either end of
// the page, the bit that would come from a neighbor isn't among those that are written.

inline fn slide_up(edit words: [u64], stride: Size, first: Block, last: Block, ends: Ends) {
  proved require first <= last
  spec slide = Slide { before: old words, stride, first, last, ends, is_up: true }
  claim slide.is_done(words, 0, words.size, 0, 0)

  for turn, block in [last, first] {
    invariant turn < 2
      and slide.is_done(
        words,
        (if turn == 0 { last + 1 } else { first + 1 }) * stride,
        words.size,
        0,
        0,
      )

    for at in block * stride..(block + 1) * stride {
      moved = (words[at] <<% 1) | ((words.get(at - stride) else 0) >> 63)
      words[at] = blend(words[at], moved, if block == last { ends.last } else { ends.first })
    }

    if block == first { return }
    for at in reverse (first + 1) * stride..last * stride {
      words[at] = (words[at] <<% 1) | (words[at - stride] >> 63)
    }
  }
}

inline fn slide_down(edit words: [u64], stride: Size, first: Block, last: Block, ends: Ends) {
  proved require first <= last
  spec slide = Slide { before: old words, stride, first, last, ends, is_up: false }
  claim slide.is_done(words, 0, words.size, 0, 0)

  for turn, block in [first, last] {
    invariant turn < 2
      and slide.is_done(words, 0, (if turn == 0 { first } else { last }) * stride, 0, 0)

    for at in block * stride..(block + 1) * stride {
      invariant slide.is_done(words, 0, at, 0, 0)

      moved = (words[at] >> 1) | ((words.get(at + stride) else 0) <<% 63)
      words[at] = blend(words[at], moved, if block == last { ends.last } else { ends.first })
    }

    if block == last { return }
    for at in (first + 1) * stride..last * stride {
      invariant slide.is_done(words, 0, at, 0, 0)

      words[at] = (words[at] >> 1) | (words[at + stride] <<% 63)
    }
  }
}

inline fn blend(kept: u64, moved: u64, lanes: u64) -> u64 { (kept & ~lanes) | (moved & lanes) }

inline fn block_of(spot: Spot) -> Block { spot / block_size }

inline fn bit_of(spot: Spot) -> u64 { u64(1) << (spot % block_size) }

// The claims above are written in terms of these definitions, which are never compiled.

// The tag of a spot that has a flag.
pub const flagged = -1

// What a spot's tag says, which is flagged or else the kind in its planes.
internal spec fn Tags.tag(self, bits: TagBits, spot: Int) -> Int {
  opaque

  claim flagged <= result < 1 << bits
  claim result != flagged or spot < @flags.size * block_size

  if bit_at(@flags, 1, 0, spot) { flagged } else { code_at(@planes, bits, spot) }
}

internal spec fn Tags.tag_for(self, kind: Int) -> Int {
  if kind == @common { flagged } else { kind }
}

internal spec fn Tags.has_room(self, bits: TagBits, room: Int) -> Bool {
  room <= @flags.size * block_size and @flags.size * bits <= @planes.size
}

// It has no block that's wholly beyond the room.
internal spec fn Tags.ends_by(self, room: Int) -> Bool {
  @flags.size * block_size < room + block_size
}

// They differ only in what their tags say.
internal spec fn Tags.is_like(self, other: Tags) -> Bool {
  @common == other.common and @flags.size == other.flags.size and @planes.size == other.planes.size
}

// A spot's bit in one plane, where each block has stride words.
spec fn bit_at(words: [u64], stride: Int, plane: Int, spot: Int) -> Bool {
  spot >= 0
    and 0 <= plane < stride
    and has_bit(words.get(spot / block_size * stride + plane) else 0, spot % block_size)
}

spec fn code_at(planes: [u64], bits: TagBits, spot: Int) -> u8 {
  opaque

  claim result < 1 << bits
  claim every plane in 0..8 { has_bit(result, plane) == bit_at(planes, bits, plane, spot) }

  u8(
    (if bit_at(planes, bits, 0, spot) { 1 } else { 0 })
      + (if bit_at(planes, bits, 1, spot) { 2 } else { 0 })
      + (if bit_at(planes, bits, 2, spot) { 4 } else { 0 })
      + (if bit_at(planes, bits, 3, spot) { 8 } else { 0 })
      + (if bit_at(planes, bits, 4, spot) { 16 } else { 0 })
      + (if bit_at(planes, bits, 5, spot) { 32 } else { 0 })
      + (if bit_at(planes, bits, 6, spot) { 64 } else { 0 })
      + (if bit_at(planes, bits, 7, spot) { 128 } else { 0 })
  )
}
