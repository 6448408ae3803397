// The positions that are to be removed from a list. They're all chosen before any is removed, so
// that a test which fails partway leaves the list as it was.

// It has a bit for each position from the first marked one up to end, and takes no memory until
// then.
pub type Marks {
  pub readonly end: Size,
  pub readonly first: Size,  // It's end if none is marked.
  words: List<u64> = [],
}
  claim @first <= @end and @words.size == (@end - @first).ceil_div(64)

internal fn Marks.new(end: Size) -> Marks {
  claim result.end == end and result.is_empty()

  Marks { end, first: end }
}

internal fn Marks.is_empty(self) -> Bool { @first == @end }

internal inline fn Marks.has(self, index: Int) -> Bool {
  if not (@first <= index < @end) { return false }
  offset = index - @first
  (@words[offset / 64] >> (offset % 64)) & 1 == 1
}

// The lowest position has to be marked first.
internal inline fn Marks.add(edit self, index: Int) {
  require 0 <= index < @end, @is_empty() or index >= @first
  claim @end == old @end
  claim every other: Int { @has(other) == (other == index or (old self).has(other)) }

  if @is_empty() {
    @first = index
    @words = List.filled((@end - index).ceil_div(64), u64(0))
  }

  offset = index - @first
  @words[offset / 64] |= u64(1) << (offset % 64)
}

// The claims about removal are written in terms of this definition, which is never compiled.

// How many positions before this one aren't marked, which is where its value ends up.
internal spec fn Marks.kept_before(self, end: Int) -> Int {
  range_list(0, end).count(index => not @has(index))
}
