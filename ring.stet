// Says where each of a page's values is. A value's place is its position in the page's order, and
// its spot is its position in the page's memory. The spots wrap around, so a value can be added or
// removed at either end without moving the rest.

pub type Spot = Int where 0 <= it < 1 << 16

// A ring has 1 << page_bits spots. Only tests use less than the most that a Spot allows.
pub type PageBits = Int where 0 <= it <= 16

// A count of spots.
pub type Span = Int where 0 <= it <= 1 << 16

// What a page starts with room for.
const first_room = 64

// Until there's room for every spot, the ring doesn't turn, so the values stay inside the room.
pub type Ring {
  pub readonly size: Span = 0,
  pub readonly room: Span,
  start: Spot = 0,
  last_spot: Spot,
}

// The values at count places, starting at from, have to move one place, to start at to.
pub data Shift { from: Int, to: Int, count: Int }

// Some neighboring spots. The place of each is its spot plus offset.
pub data Stretch { start: Span, end: Span, offset: Offset }

pub type Offset = Int where -(1 << 16) < it <= 1 << 16

pub fn Ring.new(bits: PageBits) -> Ring {
  Ring { room: min(first_room, 1 << bits), last_spot: (1 << bits) - 1 }
}

pub fn Ring.capacity(self) -> Span { @last_spot + 1 }

pub fn Ring.is_full(self) -> Bool { @size == @capacity() }

// Whether a value can be added and still leave room.
pub inline fn Ring.has_spare_room(self) -> Bool { @size + 1 < @room }

// A place wraps around too, so a position in the whole sequence can stand for its place.
pub inline fn Ring.spot(self, place: Int) -> Spot { @wrap(place +% @start) }

pub inline fn Ring.place(self, spot: Spot) -> Span { @wrap(spot - @start) }

pub inline fn Ring.wrap(self, spot: Int) -> Spot { spot & @last_spot }

// The spots that are in use, in order. The second stretch is empty unless they wrap around.
pub fn Ring.stretches(self) -> [Stretch; 2] {
  start = @start
  end = min(start + @size, @capacity())
  [
    Stretch { start, end, offset: -start },
    Stretch { start: 0, end: start + @size - end, offset: end - start },
  ]
}

pub fn Ring.grow(edit self, factor: Int) { @room = min(@room * factor, @capacity()) }

// Adds a place at the end, and returns its spot.
pub inline fn Ring.push(edit self) -> Spot {
  @size += 1
  @spot(@size - 1)
}

// Adds a place, and says which values have to make way for it. Those are the ones on its shorter
// side, if the ring can turn.
pub fn Ring.open(edit self, place: Int) -> Shift {
  after = @size - place
  @size += 1
  if not @can_turn() or place >= after { return Shift { from: place, to: place + 1, count: after } }

  @start = @spot(-1)
  Shift { from: 1, to: 0, count: place }
}

// Removes a place, and says which values have to close the gap.
pub fn Ring.close(edit self, place: Int) -> Shift {
  @size -= 1
  after = @size - place
  if not @can_turn() or place >= after { return Shift { from: place + 1, to: place, count: after } }

  @start = @spot(1)
  Shift { from: -1, to: 0, count: place }
}

// Cuts a shift into moves of spots that don't wrap around, in an order that overwrites no value
// before it has moved. Each is given the spot to move from, the one to move to, and a count.
pub inline fn Ring.each_move(self, shift: Shift, move: fn(Int, Int, Int)) {
  var left = shift.count
  while left > 0 {
    decreases left

    if shift.to > shift.from {
      from_end = @spot(shift.from + left - 1) + 1
      to_end = @spot(shift.to + left - 1) + 1
      count = min(left, min(from_end, to_end))
      move(from_end - count, to_end - count, count)
      left -= count
    } else {
      from = @spot(shift.from + shift.count - left)
      to = @spot(shift.to + shift.count - left)
      count = min(left, @capacity() - max(from, to))
      move(from, to, count)
      left -= count
    }
  }
}

fn Ring.can_turn(self) -> Bool { @room == @capacity() }
