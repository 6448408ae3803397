// Checks that both scripts and tests use. A script can't use `expect`, so these panic.

import uneven { Kind, Packed, UnevenList }

pub fn check(holds: Bool, what: Str) {
  if not holds { panic("it isn't true that {what}") }
}

// Compares every read, walk and count with a plain list, which has value_at(index) at each position
// below size. That's a function, so that millions of values needn't be stored twice.
pub fn check_reads_like<T: Packed + Equal>(list: UnevenList<T>, size: Int, value_at: fn(Int) -> T) {
  check(list.size() == size and list.is_empty() == (size == 0), "it has the right length")
  check(list.get(-1) is none and list.get(size) is none, "there's nothing beyond its ends")

  var counts = List.filled(T.sizes.size, 0), visited = 0
  list.each((index, value) => {
    check(index == visited and value == value_at(index), "a walk gives every value in order")
    check(list.get(index) == value, "each value reads back")
    counts[value.kind()] += 1
    visited += 1
  })

  check(visited == size, "a walk reaches the end")

  for kind, count in counts {
    var walked = 0, previous = -1
    list.each_of(Kind(kind), (index, value) => {
      check(previous < index < size, "a kind's walk is in order")
      check(value.kind() == kind and value == value_at(index), "a kind's walk gives its values")
      previous = index
      walked += 1
    })

    check(walked == count, "a kind's walk misses none")
    check(list.count_of(Kind(kind)) == count, "the counts are right")
  }
}
