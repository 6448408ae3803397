import ./test/helpers/heap { spare_items }

pub fn spare_in_rosters(edit rosters: Rosters) -> Int {
  var spare = 0
  for edit roster in rosters.by_kind { spare += spare_items(edit roster) * entry_size }
  spare
}

test "each kind's roster is started and dropped without disturbing another's" {
  ring = Ring(13)
  dropped = Kind(each(0..256))
  var rosters = Rosters()
  for kind in 0..256 {
    rosters.start(Kind(kind), [Entry { spot: u16(kind), locator: 0 }])
  }

  // With so many kinds, a page of this size has room for just one entry in each.
  rosters.add(ring, 256, dropped, Entry { spot: 999, locator: 0 })
  for kind in 0..256 {
    spots = rosters.get(Kind(kind)).map(roster => roster.map(entry => Int(entry.spot)))
    if kind == dropped { expect spots is none } else { expect spots == [kind] }
  }
}
