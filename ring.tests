// A ring of eight spots that holds size values, starting at this spot.
fn ring_at(start: Int, size: Int) -> Ring {
  require 0 <= start < 8, 0 <= size <= 8

  Ring { ..Ring(3), start: start, size }
}

// Each spot holds its value's place.
fn numbered(ring: Ring) -> List<Int> {
  var spots = List.filled(8, -1)
  for place in 0..ring.size { spots[ring.spot(place)] = place }
  spots
}

fn in_order(ring: Ring, spots: [Int]) -> List<Int> {
  var values = List<Int>()
  for stretch in ring.stretches() {
    for spot in stretch.start..stretch.end {
      expect spot + stretch.offset == values.size
      values.push(spots[spot])
    }
  }

  values
}

fn apply(ring: Ring, shift: Shift, edit spots: List<Int>) {
  var left = shift.count
  while left > 0 {
    move = ring.next_move(shift, left)
    spots.copy_items(move.from, move.to, move.count)
    left -= move.count
  }
}

test "opening a place moves the values on its shorter side" {
  size = each(0..8)
  place = each(0..=size)
  var ring = ring_at(each(0..8), size), spots = numbered(ring), model = in_order(ring, spots)
  shift = ring.open(place)
  apply(ring, shift, edit spots)
  spots[ring.spot(place)] = 99
  model.insert(place, 99)
  expect in_order(ring, spots) == model and shift.count == min(place, size - place)
}

test "closing a place moves the values on its shorter side" {
  size = each(1..=8)
  place = each(0..size)
  var ring = ring_at(each(0..8), size), spots = numbered(ring), model = in_order(ring, spots)
  shift = ring.close(place)
  apply(ring, shift, edit spots)
  model.remove(place)
  expect in_order(ring, spots) == model and shift.count == min(place, size - 1 - place)
}

test "a ring turns inside the room that it has" {
  var ring = Ring(16)
  for _ in 0..10 { expect ring.open(0).count == 0 }
  expect ring.close(0).count == 0
  expect ring.room == 64 and ring.spot(0) == 56 and ring.spot(8) == 0
}
