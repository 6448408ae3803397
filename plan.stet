// Chooses the slot sizes that waste the fewest bytes.
//
// Each kind goes in the smallest slot that holds it, so once the kinds are sorted by size, a group
// is a run of neighbors, and its slot is the size of the last of them. The search finds the best
// places to cut the sorted kinds into runs, by dynamic programming.

part proofs/plan

// A kind's position among the layouts. It's stored as the tag of each value.
pub type Kind = u8

pub const max_kinds = 256

// One kind of value: how many bytes its payload takes, and how many of them are expected.
pub data Layout { size: Size, count: Size }

pub type PlanError = too_many_kinds | no_groups

PlanError is Shown {
  fn text(self) -> Text {
    match self {
      :too_many_kinds => "a one-byte tag can't tell more than {max_kinds} kinds apart"
      :no_groups => "a plan needs at least one size group"
    }
  }
}

// The slot sizes for a set of kinds, and the group that each kind is stored in.
pub type Plan {
  pub readonly layouts: List<Layout>,
  pub readonly slot_sizes: List<Size>,  // One for each group, in ascending order.
  pub readonly groups: List<Size>,      // For each kind, its position in slot_sizes.
  pub readonly wasted_bytes: i128,      // The padding in all slots, given the layouts' counts.
}
  claim is_ascending(@slot_sizes)
  claim @groups.size == @layouts.size and @layouts.size <= max_kinds
  claim every kind, group in @groups {
    group < @slot_sizes.size and @layouts[kind].size <= @slot_sizes[group]
  }
  claim every kind, group in @groups {
    @slot_sizes[group] == tightest(@slot_sizes, @layouts[kind].size)
  }

// Plans at most max_groups slot sizes. It takes time in proportion to groups × kinds². If every
// count is 0, the slots are the largest of the kinds' different sizes.
pub fn Plan.new(layouts: [Layout], max_groups: Int) -> Plan fails PlanError {
  claim never panics
  claim terminates
  claim fails == (layouts.size > max_kinds or max_groups < 1)
  claim if succeeds { result.layouts == layouts and result.is_optimal(max_groups) }

  if layouts.size > max_kinds { fail :too_many_kinds }
  if max_groups < 1 { fail :no_groups }

  sorted = layouts.sorted_by(layout => layout.size)
  best = best_choice(sorted, max_groups)
  prove every slots: [Size] {
    waste(layouts, slots) == waste(sorted, slots)
      and holds_all(slots, layouts) == holds_all(slots, sorted)
  }

  groups = layouts.map(layout => first_fit(best.slot_sizes, layout.size))
  Plan { layouts, slot_sizes: best.slot_sizes, groups, wasted_bytes: best.waste }
}

// The best plan for the same kinds with other counts. It keeps these slot sizes if they're as good
// as any, since changing them would mean copying every value.
internal fn Plan.revised(self, counts: [Size], max_groups: Int) -> Plan fails PlanError {
  proved require counts.size == @layouts.size
  claim fails == (max_groups < 1)
  claim if succeeds { result.is_revision_of(self, counts, max_groups) }

  kept = @with_counts(counts)
  best = Plan(kept.layouts, max_groups)
  if @slot_sizes.size <= max_groups and kept.wasted_bytes <= best.wasted_bytes {
    kept
  } else {
    best
  }
}

// The same slot sizes, and what they waste on other counts.
internal fn Plan.with_counts(self, counts: [Size]) -> Plan {
  proved require counts.size == @layouts.size
  claim result.layouts == @layouts_with(counts)
  claim result.slot_sizes == @slot_sizes and result.groups == @groups
  claim result.wasted_bytes == waste(result.layouts, @slot_sizes)

  layouts = List.filled_by(counts.size, kind => Layout { ..@layouts[kind], count: counts[kind] })
  var wasted_bytes: i128 = 0
  for kind, layout in layouts {
    invariant wasted_bytes == waste(layouts[..kind], @slot_sizes)

    wasted_bytes += i128(layout.count) * i128(@slot_sizes[@groups[kind]] - layout.size)
  }

  Plan { ..self, layouts, wasted_bytes }
}

fn first_fit(slot_sizes: [Size], size: Size) -> Size {
  proved require is_ascending(slot_sizes), tightest(slot_sizes, size) >= size
  claim result < slot_sizes.size and slot_sizes[result] == tightest(slot_sizes, size)

  slot_sizes.find_where(slot => slot >= size) else panic("every kind has a slot")
}

// Slot sizes for some of the smallest kinds, and the bytes that they waste on those kinds.
type Choice { slot_sizes: List<Size>, waste: i128 }

fn best_choice(sorted: [Layout], max_groups: Int) -> Choice {
  proved require is_by_size(sorted), sorted.size <= max_kinds, max_groups >= 1
  claim is_best(result, sorted, max_groups)

  // best[n] is the best choice for the n smallest kinds, with the groups allowed so far. With no
  // groups, only n = 0 has one.
  var best: List<Choice> = [Choice { slot_sizes: [], waste: 0 }]
  for groups in 0..min(max_groups, sorted.size) {
    invariant best.size == if groups == 0 { 1 } else { sorted.size + 1 }
    invariant every n, choice in best { is_best(choice, sorted[..n], groups) }

    var next: List<Choice> = [Choice { slot_sizes: [], waste: 0 }]
    for n in 1..sorted.size + 1 { next.push(with_one_more_group(sorted[..n], best, groups)) }

    best = next
  }

  best[sorted.size]
}

// Tries each place where the last group could start, after the best choice for the kinds before it.
fn with_one_more_group(sorted: [Layout], best: [Choice], groups: Size) -> Choice {
  proved require is_by_size(sorted), 1 <= sorted.size <= max_kinds
  proved require if groups == 0 { best.size == 1 } else { best.size >= sorted.size }
  proved require every n in 0..min(best.size, sorted.size) { is_best(best[n], sorted[..n], groups) }
  claim is_best(result, sorted, groups + 1)

  slot_size = sorted[sorted.size - 1].size
  var padding: i128 = 0, least: i128? = none, best_start = 0
  for start in reverse 0..sorted.size {
    invariant padding == padding_to(sorted[start..], slot_size)
    invariant 0 <= padding <= (sorted.size - start) * most_per_kind()
    invariant if least is some(so_far) {
      can_start(sorted, best, best_start)
        and so_far == waste_from(sorted, best, best_start)
        and 0 <= so_far <= sorted.size * most_per_kind()
    }

    invariant every later in start..sorted.size {
      if can_start(sorted, best, later) {
        least is some(so_far) and so_far <= waste_from(sorted, best, later)
      }
    }

    padding += i128(sorted[start].count) * i128(slot_size - sorted[start].size)
    if start >= best.size or (start > 0 and sorted[start - 1].size == sorted[start].size) {
      continue
    }

    // A tie goes to the later start, so that a spare group is used even for a kind whose count
    // is 0. With every count 0, that makes the slots the largest sizes, which is a rule.
    total = best[start].waste + padding
    if least is some(so_far) and so_far <= total { continue }
    least = total
    best_start = start
  }

  choice = Choice {
    slot_sizes: best[best_start].slot_sizes + [slot_size],
    waste: least else panic("one group can always hold all the kinds"),
  }

  proof adding_a_group_works(sorted, best_start, best[best_start], choice, groups)
  prove every rival: [Size] {
    if is_rival(rival, sorted, groups + 1) { choice.waste <= waste(sorted, rival) }
  } by {
    no_rival_does_better(sorted, best, groups, choice.waste, rival)
  }

  choice
}

// The claims above are written in terms of these definitions, which are never compiled.

// Each kind is in the smallest of at most max_groups slots, the waste is reported exactly, and no
// other choice of slot sizes wastes less on the plan's layouts.
pub spec fn Plan.is_optimal(self, max_groups: Int) -> Bool {
  @slot_sizes.size <= max_groups
    and (every kind, layout in @layouts {
      @slot_sizes[@groups[kind]] == tightest(@slot_sizes, layout.size)
    })
    and @wasted_bytes == waste(@layouts, @slot_sizes)
    and every rival: [Size] {
      if rival.size <= max_groups and holds_all(rival, @layouts) {
        @wasted_bytes <= waste(@layouts, rival)
      }
    }
}

// It's an optimal plan for the same kinds with these counts. It has the slot sizes from before,
// unless those are too many or waste more.
pub spec fn Plan.is_revision_of(self, before: Plan, counts: [Size], max_groups: Int) -> Bool {
  @layouts == before.layouts_with(counts)
    and @is_optimal(max_groups)
    and (@slot_sizes == before.slot_sizes
      or before.slot_sizes.size > max_groups
      or waste(@layouts, before.slot_sizes) > @wasted_bytes)
}

// The plan's kinds, with other counts.
pub spec fn Plan.layouts_with(self, counts: [Size]) -> [Layout] {
  range_list(0, counts.size).map(kind => Layout { size: @size_of(kind), count: counts[kind] })
}

// Both have the same kinds, of the same sizes.
pub spec fn Plan.has_kinds_of(self, other: Plan) -> Bool {
  @layouts.size == other.layouts.size
    and every kind, layout in @layouts { layout.size == other.layouts[kind].size }
}

pub spec fn Plan.size_of(self, kind: Int) -> Size { @layouts.get(kind)?.size else 0 }

pub spec fn Plan.group_of(self, kind: Int) -> Size { @groups.get(kind) else 0 }

pub spec fn is_ascending(slots: [Size]) -> Bool {
  every j in 0..slots.size {
    every i in 0..j { slots[i] < slots[j] }
  }
}

// The smallest slot that holds a payload of this size, or -1 if none does.
pub spec fn tightest(slot_sizes: [Size], size: Size) -> Int {
  claim result == -1 or (result >= size and any slot in slot_sizes { slot == result })
  claim every slot in slot_sizes {
    if slot >= size { size <= result <= slot }
  }

  last = slot_sizes.last() else return -1
  others = tightest(slot_sizes[..slot_sizes.size - 1], size)
  if last >= size and (others == -1 or last < others) { last } else { others }
}

pub spec fn holds_all(slot_sizes: [Size], layouts: [Layout]) -> Bool {
  every layout in layouts { tightest(slot_sizes, layout.size) >= layout.size }
}

// The padding that's left when each value is in the smallest slot that holds it.
pub spec fn waste(layouts: [Layout], slot_sizes: [Size]) -> Int {
  layouts.sum(layout => layout.count * (tightest(slot_sizes, layout.size) - layout.size))
}
