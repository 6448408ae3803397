// How much memory a call needs while it runs, beyond what the list holds.

import random
import sim
import uneven { Kind }
import ../byte_list { pages_of }
import ./helpers/heap { needs_at_most }
import ./helpers/lists { Phase, list_in_runs, push_many, two_kinds }
import ./helpers/model { Modeled, batch_of, list_with }

test "a walk allocates at most 16 KB, and only to find a sparse kind" {
  var list = list_with(4, 16)
  sparse_count = each(4095, 4096)
  for index in 0..65_536 {
    if index < sparse_count { list.push(1, "") } else { list.push(0, "abc") }
  }

  expect sim.bytes_allocated(() => list.each_of(1, (_, _) => {})) <= 16 * 1024
  expect sim.bytes_allocated(() => list.each_of(0, (_, _) => {})) == 0
  expect sim.bytes_allocated(() => list.each((_, _) => {})) == 0
}

test "a batch allocates only what its single pushes do, and a refused one nothing" {
  var list = two_kinds(8, 124), singly = two_kinds(8, 124)
  held = each(0, 65_530, 140_000)
  push_many(edit list, 0, held)
  push_many(edit singly, 0, held)
  small = Modeled { kind: 0, payload: List.filled(8, u8(1)) }
  batch = batch_of(List.filled(100, small))
  cut_short = batch[..batch.size - 1]
  expect sim.bytes_allocated(() => {
    _ = list.push_batch(cut_short) catch :wrong_size {}
  }) == 0

  expect list.size == held
  expect sim.bytes_allocated(() => { list.push_batch(batch) })
    == sim.bytes_allocated(() => for _ in 0..100 { singly.push(0, small.payload) })
}

test "planning again copies no value if the slot sizes stay" {
  var list = two_kinds(8, 124)
  push_many(edit list, 0, 70_000)
  push_many(edit list, 1, 100)
  pages = copy pages_of(list)
  groups = each(2, 3)
  expect sim.bytes_allocated(() => list.replan(groups)) < 4096
  expect pages_of(list) == pages and list.plan.layouts.map(layout => layout.count) == [70_000, 100]
}

test "a short range copies no page" {
  var list = two_kinds(8, 124)
  push_many(edit list, 0, 140_000)
  start = each(0, 30_000, 65_500, 139_000)
  count = each(1, 100)
  expect sim.bytes_allocated(() => list.remove_range(start, start + count)) == 0
}

type Clearing = by_range | by_test | by_kind

test "clearing out needs only a few pages more, whatever order the kinds come in" (
  clearing: Clearing,
  seed: u32,
) {
  set_time_limit(120s)
  var rng = random.new(seed)
  phases = List.filled_by(2 + rng.below(2), _ => Phase {
    kinds: [Kind(rng.below(2)), Kind(1 + rng.below(3))],
    run: [1024, 1024, 512, 1 + rng.below(3000)][rng.below(4)],
    offset: rng.below(2) * rng.below(1024),
    size: 1024 * (30 + rng.below(20)),
  })

  size = phases.sum(phase => phase.size)
  start = rng.below(2) * rng.below(2000)
  end = start + 1 + rng.below(400 << rng.below(3))
  kept = size - rng.below(size / 4)

  // It's three of the largest pages, and a bit for each value.
  extra = 3 * 1024 * 73 + size / 8
  expect needs_at_most(
    extra,
    () => list_in_runs(phases),
    (edit list) => match clearing {
      :by_range => list.remove_range(start, end)
      :by_test => {
        list.retain((index, _) => index < start or end <= index < kept)
      }
      :by_kind => {
        list.retain_of(phases[0].kinds[0], (index, _) => end <= index < kept)
      }
    },
  )
}

// The early pages come to mix two kinds, and the later ones to have just one. Few of the lists that
// are drawn above do both, for a range that's short enough to be closed in place.
test "a range of any length needs only a few pages more, when later pages shrink" {
  count = each(0..16) * 40
  phases: List<Phase> = [
    Phase { kinds: [1, 2], run: 1024, offset: 0, size: 100 * 1024 },
    Phase { kinds: [1, 2], run: 1024, offset: 1024 - count, size: 100 * 1024 },
  ]

  expect needs_at_most(
    3 * 1024 * 73,
    () => list_in_runs(phases),
    (edit list) => { list.remove_range(0, count) },
  )
}
