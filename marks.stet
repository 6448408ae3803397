// The positions that are to be removed from a list. They're all chosen before any is removed, so
// that a test which fails partway leaves the list as it was.

// It has a bit for each position from the first marked one up to end, and takes no memory until
// then.
pub type Marks {
  pub readonly end: Size,
  pub readonly first: Size,  // It's end if none is marked.
  words: List<u64> = [],
}
  claim @first <= @end and @words.size == (@end - @first).ceil_div(64)

internal fn Marks.new(end: Size) -> Marks {
  claim result.end == end and result.is_empty()

  Marks { end, first: end }
}

internal fn Marks.is_empty(self) -> Bool { @first == @end }

internal inline fn Marks.has(self, index: Int) -> Bool {
  claim result == @is_marked(index)

  if not (@first <= index < @end) { return false }
  offset = index - @first
  (@words[offset / 64] >> (offset % 64)) & 1 == 1
}

// The lowest position has to be marked first.
internal inline fn Marks.add(edit self, index: Int) {
  require 0 <= index < @end, @is_empty() or index >= @first
  claim @end == old @end
  claim every other: Int {
    @is_marked(other) == (other == index or (old self).is_marked(other))
  }

  if @is_empty() {
    @first = index
    @words = List.filled((@end - index).ceil_div(64), u64(0))
  }

  offset = index - @first
  @words[offset / 64] |= u64(1) << (offset % 64)
}

// The claims about removal are written in terms of these definitions, which are never compiled.

internal spec fn Marks.is_marked(self, index: Int) -> Bool {
  @first <= index < @end and has_bit(@words[(index - @first) / 64], (index - @first) % 64)
}

// How many positions before this one aren't marked, which is where its value ends up.
internal spec fn Marks.kept_before(self, end: Int) -> Int {
  opaque

  range_list(0, end).count(index => not @is_marked(index))
}

internal proof fn unmarked_keep_their_order(marks: Marks, end: Int) {
  require end >= 0
  decreases end
  claim 0 <= marks.kept_before(end) <= end
  claim marks.kept_before(end + 1)
    == marks.kept_before(end) + (if marks.is_marked(end) { 0 } else { 1 })
  claim every i in 0..end {
    marks.is_marked(i) or 0 <= marks.kept_before(i) < marks.kept_before(end)
  }

  if end > 0 { unmarked_keep_their_order(marks, end - 1) }
}

internal proof fn unmarked_come_later(marks: Marks, start: Int, end: Int) {
  require 0 <= start <= end
  decreases end
  claim every i in start..=end { marks.kept_before(start) <= marks.kept_before(i) }

  if end > start { unmarked_come_later(marks, start, end - 1) }
}

internal proof fn none_are_marked_before(marks: Marks, end: Int) {
  require end >= 0, marks.is_empty() or end <= marks.first
  decreases end
  claim every i in 0..=end { marks.kept_before(i) == i }

  if end > 0 { none_are_marked_before(marks, end - 1) }
}

internal proof fn range_is_marked(marks: Marks, start: Int, end: Int, size: Int) {
  require 0 <= start <= end,
    0 <= size <= 1 << 56,
    every i: Int { marks.is_marked(i) == (start <= i < end) }
  decreases size
  claim every i in 0..=size { marks.kept_before(i) == i - max(min(i, end) - start, 0) }

  if size > 0 {
    range_is_marked(marks, start, end, size - 1)
    unmarked_keep_their_order(marks, size - 1)
  }
}
