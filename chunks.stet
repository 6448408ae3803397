// For proofs about bytes that are cut into chunks of one size, as cells and slots are. None of this
// is compiled.

// A chunk's bytes, or none if it isn't all there.
internal spec fn chunk_at(bytes: [u8], number: Int, size: Int) -> [u8] {
  opaque

  if has_chunk(bytes, number, size) { bytes[number * size..number * size + size] } else { [] }
}

internal spec fn has_chunk(bytes: [u8], number: Int, size: Int) -> Bool {
  number >= 0 and size >= 0 and 0 <= number * size <= bytes.size - size
}

internal proof fn chunks_are_apart(a: Int, b: Int, size: Int) {
  require size >= 0
  claim if a < b { a * size + size <= b * size }
  claim if b < a { b * size + size <= a * size }
}

// Whatever happens after the first count chunks leaves those alone.
internal proof fn chunks_are_kept(before: [u8], after: [u8], count: Int, size: Int) {
  require count >= 0, size >= 0, 0 <= count * size <= min(before.size, after.size)
  require after[..count * size] == before[..count * size]
  claim every number in 0..count {
    chunk_at(after, number, size) == chunk_at(before, number, size)
  }
}

// Writing inside one chunk leaves the others alone.
internal proof fn one_chunk_was_written(before: [u8], after: [u8], number: Int, size: Int) {
  require has_chunk(before, number, size), after.size == before.size
  require every at in 0..before.size {
    number * size <= at < number * size + size or after[at] == before[at]
  }

  claim every other: Int {
    other == number or chunk_at(after, other, size) == chunk_at(before, other, size)
  }
}

// What copy_items does to whole chunks.
internal proof fn chunks_were_copied(
  before: [u8],
  after: [u8],
  from: Int,
  to: Int,
  count: Int,
  size: Int,
) {
  require from >= 0, to >= 0, count >= 0, size > 0, after.size == before.size
  require 0 <= from * size <= before.size - count * size,
    0 <= to * size <= before.size - count * size
  require every at in 0..after.size {
    after[at]
      == if to * size <= at < to * size + count * size {
        before[at - to * size + from * size]
      } else {
        before[at]
      }
  }

  claim every number: Int {
    chunk_at(after, number, size)
      == chunk_at(before, if to <= number < to + count { number - to + from } else { number }, size)
  }
}
