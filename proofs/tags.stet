// Why writing and sliding the planes' bits gives each spot the right tag.

part of tags

spec fn with_bit(word: u64, lane: Int, is_set: Bool) -> u64 {
  require 0 <= lane < block_size
  claim every k in 0..block_size {
    has_bit(result, k) == if k == lane { is_set } else { has_bit(word, k) }
  }

  (word & ~(u64(1) <<% lane)) | (u64(if is_set { 1 } else { 0 }) <<% lane)
}

proof fn bits_decide_byte(a: u8, b: u8) {
  require every k in 0..8 { has_bit(a, k) == has_bit(b, k) }
  claim a == b
}

proof fn planes_spell_kind(planes: [u64], bits: TagBits, kind: Kind) {
  require kind < 1 << bits
  claim every spot: Int {
    (code_at(planes, bits, spot) == kind)
      == every plane in 0..bits { bit_at(planes, bits, plane, spot) == has_bit(kind, plane) }
  }
}

internal proof fn planes_are_there(tags: Tags, bits: TagBits, block: Int) {
  require block >= 0, tags.has_room(bits, block * block_size + 1)
  claim 0 <= block * bits <= tags.planes.size - bits
}

// What kind_in finds in a block's planes is the tag, if there's no flag.
internal proof fn planes_give_tag(tags: Tags, bits: TagBits, block: Int, lane: Int, kind: Kind) {
  spec spot = block * block_size + lane

  require block >= 0, 0 <= lane < block_size, tags.tag(bits, spot) != flagged
  require every plane in 0..8 {
    has_bit(kind, plane) == bit_at(tags.planes, bits, plane, spot)
  }

  claim tags.tag(bits, spot) == kind

  bits_decide_byte(code_at(tags.planes, bits, spot), kind)
}

proof fn same_bits_same_code(a: [u64], b: [u64], bits: TagBits, spot: Int, other: Int) {
  require every plane in 0..bits {
    bit_at(a, bits, plane, spot) == bit_at(b, bits, plane, other)
  }

  claim code_at(a, bits, spot) == code_at(b, bits, other)
}

proof fn kind_was_put(before: [u64], after: [u64], bits: TagBits, spot: Spot, kind: Kind) {
  spec start = spot / block_size * bits

  require kind < 1 << bits, after.size == before.size, start + bits <= before.size
  require every at in 0..before.size {
    after[at]
      == if start <= at < start + bits {
        with_bit(before[at], spot % block_size, has_bit(kind, at - start))
      } else {
        before[at]
      }
  }

  claim code_at(after, bits, spot) == kind
  claim every other: Int {
    other == spot or code_at(after, bits, other) == code_at(before, bits, other)
  }

  planes_spell_kind(after, bits, kind)
  prove every other: Int {
    if other != spot { code_at(after, bits, other) == code_at(before, bits, other) }
  } by {
    same_bits_same_code(after, before, bits, other, other)
  }
}

// The arguments of slide_up or slide_down.
spec data Slide { before: List<u64>, stride: Int, first: Int, last: Int, ends: Ends, is_up: Bool }

// What a word is once the slide is over.
spec fn Slide.word(self, at: Int) -> u64 {
  kept = @before.get(at) else 0
  if at < @first * @stride or at >= (@last + 1) * @stride { return kept }
  moved = if @is_up {
    (kept <<% 1) | ((@before.get(at - @stride) else 0) >> 63)
  } else {
    (kept >> 1) | ((@before.get(at + @stride) else 0) <<% 63)
  }

  if at >= @last * @stride { return blend(kept, moved, @ends.last) }
  if at < (@first + 1) * @stride { blend(kept, moved, @ends.first) } else { moved }
}

// The words in these two ranges have slid, and the rest haven't.
spec fn Slide.is_done(
  self,
  words: [u64],
  start: Int,
  end: Int,
  also_start: Int,
  also_end: Int,
) -> Bool {
  words.size == @before.size and every at in 0..words.size {
    words[at]
      == if start <= at < end or also_start <= at < also_end { @word(at) } else { @before[at] }
  }
}

// The slide is the one that moves count spots by one, to start at to.
spec fn Slide.moves(self, to: Int, count: Int) -> Bool {
  count > 0
    and to >= (if @is_up { 1 } else { 0 })
    and @first == to / block_size
    and @last == (to + count - 1) / block_size
    and every lane in 0..block_size {
      has_bit(@ends.first, lane) == (to <= @first * block_size + lane < to + count)
        and has_bit(@ends.last, lane) == (to <= @last * block_size + lane < to + count)
    }
}

proof fn bits_of_slid_word(kept: u64, neighbor: u64, lane: Int) {
  require 0 <= lane < block_size
  claim has_bit((kept <<% 1) | (neighbor >> 63), lane)
    == if lane == 0 { has_bit(neighbor, 63) } else { has_bit(kept, lane - 1) }
  claim has_bit((kept >> 1) | (neighbor <<% 63), lane)
    == if lane == 63 { has_bit(neighbor, 0) } else { has_bit(kept, lane + 1) }
}

proof fn bit_slid(slide: Slide, after: [u64], to: Int, count: Int, plane: Int, spot: Int) {
  spec source = if not (to <= spot < to + count) {
    spot
  } else if slide.is_up {
    spot - 1
  } else {
    spot + 1
  }

  require slide.moves(to, count), slide.is_done(after, 0, after.size, 0, 0)
  require 0 <= plane < slide.stride, (slide.last + 1) * slide.stride <= after.size

  claim bit_at(after, slide.stride, plane, spot)
    == bit_at(slide.before, slide.stride, plane, source)

  if spot < 0 { return }
  block = spot / block_size
  lane = spot % block_size
  at = block * slide.stride + plane
  chunks_are_apart(block, slide.last, slide.stride)
  prove (after.get(at) else 0) == slide.word(at)
  if block < slide.first or block > slide.last { return }
  neighbor =
    slide.before.get(if slide.is_up { at - slide.stride } else { at + slide.stride }) else 0
  bits_of_slid_word(slide.before.get(at) else 0, neighbor, lane)
  prove has_bit(slide.word(at), lane)
    == if not (to <= spot < to + count) {
      has_bit(slide.before.get(at) else 0, lane)
    } else if slide.is_up {
      if lane == 0 { has_bit(neighbor, 63) } else { has_bit(slide.before.get(at) else 0, lane - 1) }
    } else {
      if lane == 63 { has_bit(neighbor, 0) } else { has_bit(slide.before.get(at) else 0, lane + 1) }
    }
}

proof fn tags_slid(
  before: Tags,
  after: Tags,
  bits: TagBits,
  from: Int,
  to: Int,
  count: Int,
  first: Int,
  last: Int,
  ends: Ends,
) {
  spec flags = Slide { before: before.flags, stride: 1, first, last, ends, is_up: to > from }
  spec planes = Slide { before: before.planes, stride: bits, first, last, ends, is_up: to > from }

  require from >= 0,
    to == from + 1 or to == from - 1,
    flags.moves(to, count),
    before.has_room(bits, to + count)
  require flags.is_done(after.flags, 0, after.flags.size, 0, 0)
  require planes.is_done(after.planes, 0, after.planes.size, 0, 0)

  claim every spot: Int {
    after.tag(bits, spot)
      == before.tag(bits, if to <= spot < to + count { spot - to + from } else { spot })
  } by {
    source = if to <= spot < to + count { spot - to + from } else { spot }
    bit_slid(flags, after.flags, to, count, 0, spot)
    prove every plane in 0..bits {
      bit_at(after.planes, bits, plane, spot) == bit_at(before.planes, bits, plane, source)
    } by {
      bit_slid(planes, after.planes, to, count, plane, spot)
    }
  }
}
