import random
import ./byte_list { close_in_place, pages_of }
import ./plan { Kind }
import ./test/helpers/lists { Phase, list_in_runs }

// Clearing out chooses where to start by these forecasts, so they have to follow what pages do.
test "a full page's size after clearing out is foreseen" (seed: u32) {
  var rng = random.new(seed)
  phases = List.filled_by(4, _ => Phase {
    kinds: [Kind(rng.below(4)), Kind(rng.below(4))],
    run: 1 + rng.below(4 << rng.below(9)),
    offset: 0,
    size: 800 + rng.below(400),
  })

  before = list_in_runs(phases)
  plan = before.plan
  count = 1 + rng.below(1024 >> rng.below(5))
  page = pages_of(before)[1]

  var closed = copy before
  close_in_place(edit closed, 0, count)
  lost = page.first_counts(plan, count)
  gained = pages_of(before)[2].first_counts(plan, count)
  foreseen = page.held_bytes(plan) + page.extra_after_range(plan, lost, gained)

  // This one leaves out the rosters.
  expect (pages_of(closed)[1].held_bytes(plan) - foreseen).abs() <= 1024 / 8

  var copied = copy before
  copied.retain((index, _) => index >= count)
  counts = pages_of(copied)[1].first_counts(plan, 1024)
  expect pages_of(copied)[1].held_bytes(plan) == page.packed_bytes(plan, counts)
}
