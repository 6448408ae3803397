// Chooses the slot sizes that waste the fewest bytes.
//
// Each kind goes in the smallest slot that holds it, so once the kinds are sorted by size, a group
// is a run of neighbors, and its slot is the size of the last of them. The search finds the best
// places to cut the sorted kinds into runs, by dynamic programming.

// A kind's position among the layouts. It's stored as the tag of each value.
pub type Kind = u8

pub const max_kinds = 256

// One kind of value: how many bytes its payload takes, and how many of them are expected.
pub data Layout { size: Size, count: Size }

pub type PlanError = too_many_kinds | no_groups

PlanError is Shown {
  fn text(self) -> Text {
    match self {
      :too_many_kinds => "a one-byte tag can't tell more than {max_kinds} kinds apart"
      :no_groups => "a plan needs at least one size group"
    }
  }
}

// The slot sizes for a set of kinds, and the group that each kind is stored in.
pub type Plan {
  pub readonly layouts: List<Layout>,
  pub readonly slot_sizes: List<Size>,  // One for each group, in ascending order.
  pub readonly groups: List<Size>,      // For each kind, its position in slot_sizes.
  pub readonly wasted_bytes: i128,      // The padding in all slots, given the layouts' counts.
}

// Plans at most max_groups slot sizes. It takes time in proportion to groups × kinds².
pub fn Plan.new(layouts: [Layout], max_groups: Int) -> Plan fails PlanError {
  if layouts.size > max_kinds { fail :too_many_kinds }
  if max_groups < 1 { fail :no_groups }

  best = best_choice(layouts.sorted_by(layout => layout.size), max_groups)
  groups: List<Size> = layouts.map(layout => {
    best.slot_sizes.find_where(slot => slot >= layout.size) else panic("every kind has a slot")
  })

  Plan { layouts, slot_sizes: best.slot_sizes, groups, wasted_bytes: best.waste }
}

// Slot sizes for some of the smallest kinds, and the bytes that they waste on those kinds.
type Choice { slot_sizes: List<Size>, waste: i128 }

fn best_choice(sorted: [Layout], max_groups: Int) -> Choice {
  // best[n] is the best choice for the n smallest kinds, with the groups allowed so far. With no
  // groups, only n = 0 has one.
  var best: List<Choice> = [Choice { slot_sizes: [], waste: 0 }]
  for _ in 0..min(max_groups, sorted.size) {
    var next: List<Choice> = [Choice { slot_sizes: [], waste: 0 }]
    for n in 1..sorted.size + 1 { next.push(with_one_more_group(sorted[..n], best)) }
    best = next
  }

  best[sorted.size]
}

// Tries each place where the last group could start, after the best choice for the kinds before it.
fn with_one_more_group(sorted: [Layout], best: [Choice]) -> Choice {
  slot_size = sorted[sorted.size - 1].size
  var padding: i128 = 0, least: i128? = none, best_start = 0
  for start in reverse 0..sorted.size {
    padding += i128(sorted[start].count) * i128(slot_size - sorted[start].size)
    if start >= best.size or (start > 0 and sorted[start - 1].size == sorted[start].size) {
      continue
    }

    // A tie goes to the later start, so that a spare group is used even for a kind whose count
    // is 0.
    waste = best[start].waste + padding
    if least is some(so_far) and so_far <= waste { continue }
    least = waste
    best_start = start
  }

  Choice {
    slot_sizes: best[best_start].slot_sizes + [slot_size],
    waste: least else panic("one group can always hold all the kinds"),
  }
}
