// Why the search finds the least waste. Take any rival choice, and drop the slot that its largest
// kind uses. What's left is a rival for some smaller kinds with one group fewer, which the previous
// round has already matched, and the search tries a cut at just that place.

part of plan

spec fn is_by_size(layouts: [Layout]) -> Bool {
  every j in 0..layouts.size {
    every i in 0..j { layouts[i].size <= layouts[j].size }
  }
}

// The largest count times the largest size. An i128 has room for this from every kind.
spec fn most_per_kind() -> Int { 1 << 112 }

// With a group for each kind, more groups can't help, so a rival may then have any number.
spec fn is_rival(rival: [Size], sorted: [Layout], groups: Int) -> Bool {
  (rival.size <= groups or sorted.size <= groups) and holds_all(rival, sorted)
}

spec fn works(choice: Choice, sorted: [Layout], groups: Int) -> Bool {
  choice.slot_sizes.size <= groups
    and is_ascending(choice.slot_sizes)
    and (every slot in choice.slot_sizes {
      sorted.size > 0 and slot <= sorted[sorted.size - 1].size
    })
    and holds_all(choice.slot_sizes, sorted)
    and choice.waste == waste(sorted, choice.slot_sizes)
    and 0 <= choice.waste <= sorted.size * most_per_kind()
}

spec fn is_best(choice: Choice, sorted: [Layout], groups: Int) -> Bool {
  works(choice, sorted, groups) and every rival: [Size] {
    if is_rival(rival, sorted, groups) { choice.waste <= waste(sorted, rival) }
  }
}

spec fn padding_to(layouts: [Layout], slot: Int) -> Int {
  layouts.sum(layout => layout.count * (slot - layout.size))
}

spec fn can_start(sorted: [Layout], best: [Choice], start: Int) -> Bool {
  0 <= start < sorted.size
    and start < best.size
    and (start == 0 or sorted[start - 1].size < sorted[start].size)
}

// The least waste if the last group starts at this kind.
spec fn waste_from(sorted: [Layout], best: [Choice], start: Int) -> Int {
  if not can_start(sorted, best, start) { return 0 }
  best[start].waste + padding_to(sorted[start..], sorted[sorted.size - 1].size)
}

// If the kinds from start on share the top slot, the waste is theirs plus that of the rest.
proof fn waste_splits(layouts: [Layout], start: Int, slots: [Size], lower: [Size], top: Int) {
  require 0 <= start <= layouts.size
  require every layout in layouts[..start] {
    tightest(slots, layout.size) == tightest(lower, layout.size)
  }

  require every layout in layouts[start..] { tightest(slots, layout.size) == top }
  claim waste(layouts, slots) == waste(layouts[..start], lower) + padding_to(layouts[start..], top)
}

proof fn padding_grows(layouts: [Layout], small: Int, large: Int) {
  require small <= large
  claim padding_to(layouts, small) <= padding_to(layouts, large)
}

proof fn adding_a_group_works(
  sorted: [Layout],
  start: Int,
  before: Choice,
  after: Choice,
  groups: Int,
) {
  require is_by_size(sorted), 0 <= start < sorted.size
  require start == 0 or sorted[start - 1].size < sorted[start].size
  require works(before, sorted[..start], groups)
  require after.slot_sizes == before.slot_sizes + [sorted[sorted.size - 1].size]
  require after.waste == before.waste + padding_to(sorted[start..], sorted[sorted.size - 1].size)
  require 0 <= after.waste <= sorted.size * most_per_kind()
  claim works(after, sorted, groups + 1)

  waste_splits(sorted, start, after.slot_sizes, before.slot_sizes, sorted[sorted.size - 1].size)
}

proof fn no_rival_does_better(
  sorted: [Layout],
  best: [Choice],
  groups: Size,
  least: i128,
  rival: [Size],
) {
  require is_by_size(sorted), sorted.size >= 1
  require if groups == 0 { best.size == 1 } else { best.size >= sorted.size }
  require every n in 0..min(best.size, sorted.size) { is_best(best[n], sorted[..n], groups) }
  require every start in 0..sorted.size {
    if can_start(sorted, best, start) { least <= waste_from(sorted, best, start) }
  }

  require is_rival(rival, sorted, groups + 1), rival.size <= Size.max_items()
  claim least <= waste(sorted, rival)

  largest = sorted[sorted.size - 1].size
  top = tightest(rival, largest)
  lower = rival.filter(slot => slot < top)
  start = sorted.find_where(layout => tightest(rival, layout.size) == top) else 0
  prove every layout in sorted[..start] {
    tightest(rival, layout.size) == tightest(lower, layout.size)
  }

  // An `every` only covers the lists that code could hold.
  prove lower.size <= Size.max_items() and is_rival(lower, sorted[..start], groups)

  // The search tries the rival's last cut.
  prove can_start(sorted, best, start)

  // The table's entry for that cut is the best for the kinds before it.
  prove is_best(best[start], sorted[..start], groups)

  // Before that cut, the previous round does at least as well as the rival.
  prove best[start].waste <= waste(sorted[..start], lower)
  waste_splits(sorted, start, rival, lower, top)
  padding_grows(sorted[start..], largest, top)
}
