import ./plan { Layout }

fn page_of_small_values(plan: Plan) -> Page {
  var page = Page(plan, 6, 2)
  for _ in 0..64 { page.push(plan, 0) }
  page
}

fn two_groups() -> Plan {
  Plan([Layout { size: 4, count: 1 }, Layout { size: 30, count: 1 }], 2)
}

// A page that overcounted its vacant bytes would still read correctly, but would repack far too
// often.
test "a slot that's reused no longer counts as vacant" {
  plan = two_groups()
  var page = page_of_small_values(plan)
  for _ in 0..100 {
    page.set(plan, 9, 1)
    expect page.vacant_bytes == 4 + 2
    page.set(plan, 9, 0)
    expect page.vacant_bytes == 30 + 2 and page.needed_bytes == 64 * (4 + 3)
  }
}

test "a repack leaves nothing vacant" {
  plan = two_groups()
  var page = page_of_small_values(plan)
  for kind in [Kind(1), 0] {
    for at in 0..3 { page.set(plan, at, kind) }
  }

  expect page.vacant_bytes == 3 * (30 + 2)
  page.repack(plan)
  expect page.vacant_bytes == 0 and page.held_bytes() == 64 * (4 + 3)
}
