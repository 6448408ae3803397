import ./plan { Layout }
import ./test/helpers/heap { spare_items }
import ./rosters { spare_in_rosters }
import ./slab { spare_in_slab }
import ./tags { spare_in_tags }

// The spare room in the lists that grow with a page's values.
pub fn spare_in_page(edit page: Page) -> Int {
  var spare = spare_items(edit page.cells)
  spare += spare_in_tags(edit page.tags) + spare_in_rosters(edit page.rosters)
  for edit slab in page.slabs { spare += spare_in_slab(edit slab) }
  spare
}

fn page_of_small_values(plan: Plan, width: Width) -> Page {
  require plan.layouts.first()?.size == 4

  var page = Page(plan, 10, Shape { width, common: if width < 4 { no_common } else { 0 } }, 2)
  for place in 0..1024 { _ = page.insert(Kinds(plan), place, 0) }
  page
}

fn set_kind(edit page: Page, plan: Plan, place: Int, kind: Kind) {
  payload = List.filled(plan.layouts[kind].size, u8(0))
  page.set(Kinds(plan), place, kind, Copied { source: payload })
}

fn two_groups() -> Plan {
  Plan([Layout { size: 4, count: 1 }, Layout { size: 30, count: 1 }], 2)
}

// A page that overcounted its vacant bytes would still read correctly, but would repack far too
// often.
test "a slot that's reused no longer counts as vacant" {
  plan = two_groups()
  var page = page_of_small_values(plan, 4)
  for _ in 0..100 {
    set_kind(edit page, plan, 9, 1)
    expect page.slabs.map(slab => slab.spent_bytes()) == [0, 30]
    set_kind(edit page, plan, 9, 0)
    expect page.slabs.map(slab => slab.spent_bytes()) == [0, 30 + 2]
  }
}

test "a repack leaves nothing vacant" {
  plan = two_groups()
  var page = page_of_small_values(plan, 4)
  for kind in [Kind(1), 0] {
    for place in 0..3 { set_kind(edit page, plan, place, kind) }
  }

  expect page.slabs[1].spent_bytes() == 3 * (30 + 2)
  page.repack(plan, page.shape(), page.ring.emptied())
  expect page.slabs[1].spent_bytes() == 0 and page.held_bytes(plan) == 1024 * 4 + 1024 / 4
}

test "a page's cells come to suit its values, whatever width they start with" {
  // Four bytes for a locator are more than the sixth that a page tolerates on a slot of twelve.
  plan = Plan([Layout { size: 4, count: 1 }, Layout { size: 12, count: 1 }], 2)
  var page = page_of_small_values(plan, each(2, 4, 12))
  expect page.width == 4
  for place in 0..1024 { set_kind(edit page, plan, place, 1) }
  expect page.width != 4
  for place in 0..1024 { set_kind(edit page, plan, place, 0) }
  expect page.width == 4
}

test "a kind that takes over a page becomes its common one" {
  plan = Plan([Layout { size: 4, count: 1 }, Layout { size: 4, count: 1 }], 2)
  var page = page_of_small_values(plan, 4)
  for place in 0..1024 { set_kind(edit page, plan, place, 1) }
  expect page.shape() == Shape { width: 4, common: 1 }
}

test "a roster follows its values, until they're no longer rare" {
  plan = two_groups()
  kinds = Kinds(plan)
  var page = page_of_small_values(plan, 4)
  for place in [0, 500, 1023] { set_kind(edit page, plan, place, 1) }
  page.review(plan)
  expect page.rosters.get(1)?.size == 3

  // These turn the ring both ways, so that the roster's spots wrap around.
  for (from, to) in [(1022, 1), (1022, 0), (3, 900), (400, 1023), (2, 1020), (700, 300)] {
    page.remove(kinds, from)
    _ = page.insert(kinds, to, Kind(to % 2))
    expect page.rosters.get(1) is some(roster) and roster == page.search(kinds, 1)
  }

  for place in 100..117 { set_kind(edit page, plan, place, 1) }
  expect not page.rosters.has(1)
}
