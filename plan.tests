fn layouts_of(sizes_and_counts: [(Size, Size)]) -> List<Layout> {
  sizes_and_counts.map(((size, count)) => Layout { size, count })
}

test "a rare large kind gets a slot of its own" {
  plan = Plan(layouts_of([(120, 1), (8, 1000), (12, 50)]), 2)
  expect plan.slot_sizes == [12, 120] and plan.groups == [1, 0, 0]
  expect plan.wasted_bytes == 4000
}

test "the counts decide where the cut goes" {
  expect Plan(layouts_of([(8, 1000), (12, 1), (120, 1)]), 2).slot_sizes == [8, 120]
  expect Plan(layouts_of([(8, 1), (12, 1000), (120, 1)]), 2).slot_sizes == [12, 120]
}

test "one group is an ordinary array" {
  plan = Plan(layouts_of([(8, 10), (0, 2), (120, 1)]), 1)
  expect plan.slot_sizes == [120] and plan.wasted_bytes == 10 * 112 + 2 * 120
}

test "kinds of one size share a group, however many groups are allowed" {
  plan = Plan(layouts_of([(8, 1), (4, 1), (8, 1), (4, 1)]), Int.max_value())
  expect plan.slot_sizes == [4, 8] and plan.wasted_bytes == 0
}

test "a kind that isn't expected still has a slot, and gets a spare group" {
  expect Plan(layouts_of([(8, 5), (500, 0)]), 1).slot_sizes == [500]
  expect Plan(layouts_of([(8, 0), (16, 0), (500, 0)]), 3).slot_sizes == [8, 16, 500]
}

test "with every count 0, the slots are the largest sizes" {
  expect Plan(layouts_of([(8, 0), (1000, 0), (2000, 0)]), 2).slot_sizes == [1000, 2000]
  demo_kinds = layouts_of([(8, 0), (4, 0), (12, 0), (16, 0), (124, 0)])
  expect Plan(demo_kinds, 3).slot_sizes == [12, 16, 124]
}

test "no kinds need no groups" {
  plan = Plan([], 3)
  expect plan.slot_sizes.is_empty() and plan.wasted_bytes == 0
}

test "a plan is refused with no groups, or with more kinds than a tag can hold" {
  expect Plan(layouts_of([(8, 1)]), each(0, -1)) fails :no_groups
  expect Plan(List.filled(257, Layout { size: 8, count: 1 }), 2) fails :too_many_kinds
}

test "the largest sizes and counts don't overflow" {
  huge = 1 << 56
  var layouts = List.filled(255, Layout { size: 0, count: huge })
  layouts.push(Layout { size: huge, count: huge })
  expect Plan(layouts, 1).wasted_bytes == 255 * i128(huge) * i128(huge)
  expect Plan(layouts, 2).wasted_bytes == 0
}

type Small = Int where 0 <= it < 8
type FewKinds = List<(Small, u8)> where it.size <= 10

// Tries every set of slot sizes below 8, including sizes that no kind has.
fn least_waste_by_trying_all(layouts: [Layout], max_groups: Int) -> Int? {
  var wastes = List<Int>()
  for chosen in 0..256 {
    slots = List.filled_by(8, size => size).filter(size => ((chosen >> size) & 1) == 1)
    paddings = layouts.filter_map(layout => {
      slots
        .filter(slot => slot >= layout.size)
        .min()
        .map(slot => (slot - layout.size) * layout.count)
    })

    if slots.size <= max_groups and paddings.size == layouts.size { wastes.push(paddings.sum()) }
  }

  wastes.min()
}

test "no set of slot sizes wastes less" (kinds: FewKinds, extra_groups: Small) {
  layouts = kinds.map(((size, count)) => Layout { size, count })
  plan = Plan(layouts, extra_groups + 1)

  var padding = 0
  for kind, layout in layouts {
    slot_size = plan.slot_sizes[plan.groups[kind]]
    expect slot_size >= layout.size
    padding += (slot_size - layout.size) * layout.count
  }

  expect plan.wasted_bytes == padding
  expect least_waste_by_trying_all(layouts, extra_groups + 1) == padding
  expect plan.slot_sizes.size == min(extra_groups + 1, Set.of(kinds.map(kind => kind.0)).size)
}

test "with every count 0, the slots are the largest of the different sizes" (
  sizes: List<Small>,
  extra_groups: Small,
) {
  layouts = sizes.first_items(max_kinds).map(size => Layout { size, count: 0 })
  different = Set.of(layouts.map(layout => layout.size)).keys().sorted()
  expect Plan(layouts, extra_groups + 1).slot_sizes == different.last_items(extra_groups + 1)
}

test "a revised plan is the best for its new counts, and keeps slot sizes that are as good" (
  kinds: FewKinds,
  new_counts: [Small; 10],
  extra_groups_before: Small,
  extra_groups: Small,
) {
  before = Plan(kinds.map(((size, count)) => Layout { size, count }), extra_groups_before + 1)
  counts = List.filled_by(kinds.size, kind => Size(new_counts[kind] / 2))
  layouts = List.filled_by(kinds.size, kind => Layout { size: kinds[kind].0, count: counts[kind] })
  max_groups = extra_groups + 1
  plan = before.revised(counts, max_groups)

  expect plan.layouts == layouts and plan.slot_sizes.size <= max_groups
  expect plan.wasted_bytes == padding_in(plan, counts)
  expect least_waste_by_trying_all(layouts, max_groups) == padding_in(plan, counts)
  expect before.with_counts(counts).wasted_bytes == padding_in(before, counts)
  if before.slot_sizes.size <= max_groups and padding_in(before, counts) == plan.wasted_bytes {
    expect plan.slot_sizes == before.slot_sizes
  }
}

fn padding_in(plan: Plan, counts: [Size]) -> Int {
  var padding = 0
  for kind, layout in plan.layouts {
    padding += (plan.slot_sizes[plan.groups[kind]] - layout.size) * counts[kind]
  }

  padding
}
