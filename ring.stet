// Says where each of a page's values is. A value's place is its position in the page's order, and
// its spot is its position in the page's memory. The spots wrap around, so a value can be added or
// removed at either end without moving the rest.

pub type Spot = Int where 0 <= it < 1 << 16

// A ring can grow to 1 << page_bits spots. Only tests use less than the most that a Spot allows.
pub type PageBits = Int where 0 <= it <= 16

// A count of spots.
pub type Span = Int where 0 <= it <= 1 << 16

// What a ring's room is multiplied by when it runs out.
pub type Growth = Int where 2 <= it <= 16 and it & (it - 1) == 0

// What a page starts with room for.
const first_room = 64

// The spots wrap around at the end of the room that it has so far, so it can turn at any size.
pub type Ring {
  pub readonly size: Span = 0,
  pub readonly room: Span,
  start: Spot = 0,
  last_spot: Spot,
}
  claim @last_spot & (@last_spot + 1) == 0  // The capacity is a power of two.
  claim @room & (@room - 1) == 0            // So is the room.
  claim @size <= @room <= @last_spot + 1 and @start < @room
  claim @room % first_room == 0 or @room == @last_spot + 1 < first_room

// The values at count places, starting at from, have to move one place, to start at to.
pub data Shift { from: Int, to: Int, count: Int }

// The values in count neighboring spots have to move to as many others.
pub data Move { from: Spot, to: Spot, count: Span }

// Some neighboring spots. The place of each is its spot plus offset.
pub data Stretch { start: Span, end: Span, offset: Offset }

pub type Offset = Int where -(1 << 16) < it <= 1 << 16

internal fn Ring.new(bits: PageBits) -> Ring {
  claim result.size == 0 and result.room > 0 and result.capacity() == 1 << bits

  Ring { room: min(first_room, 1 << bits), last_spot: (1 << bits) - 1 }
}

// The same ring with no values, so that pushing gives each place the spot that it has now.
internal fn Ring.emptied(self) -> Ring {
  claim result.size == 0 and result.is_turned_like(self)

  Ring { ..self, size: 0 }
}

// An empty ring with the room that pushing this many values would have grown it to.
internal fn Ring.sized_for(self, count: Span, factor: Growth) -> Ring {
  claim result.size == 0 and result.capacity() == @capacity()
  claim result.room >= max(min(count, @capacity()), 1)

  var room = first_room
  while room < count { room *= factor }
  Ring { room: min(room, @capacity()), last_spot: @last_spot }
}

// Whether it uses less than half of the room that it had before it last grew by this factor.
internal fn Ring.is_oversized(self, factor: Growth) -> Bool {
  @room > first_room and 2 * @size * factor < @room
}

internal fn Ring.capacity(self) -> Span { @last_spot + 1 }

internal fn Ring.is_full(self) -> Bool { @size == @capacity() }

internal fn Ring.has_turned(self) -> Bool { @start != 0 }

// Whether a value can be added and still leave room.
internal inline fn Ring.has_spare_room(self) -> Bool { @size + 1 < @room }

// A place wraps around too, so a value's position in the whole sequence can stand for its place.
internal inline fn Ring.spot(self, place: Int) -> Spot {
  claim if -1 <= place <= @room { result == @spot_at(place) }
  claim if place & (@capacity() - 1) < @room { result == @spot_at(place & (@capacity() - 1)) }

  @wrap(place +% @start)
}

internal inline fn Ring.place(self, spot: Spot) -> Span {
  claim if spot < @room { result == @place_of(spot) }

  @wrap(spot - @start)
}

internal inline fn Ring.wrap(self, spot: Int) -> Spot {
  claim if -@room <= spot < 2 * @room { result == wrapped(spot, @room) }

  spot & (@room - 1)
}

// The spots that are in use, in order. The second stretch is empty unless they wrap around.
internal fn Ring.stretches(self) -> [Stretch; 2] {
  claim result[0].start + result[0].offset == 0
  claim result[1].start + result[1].offset == result[0].end + result[0].offset
  claim result[1].end + result[1].offset == @size
  claim @has_stretch(result[0]) and @has_stretch(result[1])

  start = @start
  end = min(start + @size, @room)
  [
    Stretch { start, end, offset: -start },
    Stretch { start: 0, end: start + @size - end, offset: end - start },
  ]
}

// Each place keeps its spot, which it couldn't if the spots wrapped around.
internal fn Ring.grow(edit self, factor: Growth) {
  proved require not @has_turned()
  claim not @has_turned() and @size == old @size and @capacity() == (old self).capacity()
  claim @room >= min(2 * old @room, @capacity())

  @room = min(@room * factor, @capacity())
}

// Adds a place at the end, and returns its spot.
internal inline fn Ring.push(edit self) -> Spot {
  proved require @size < @room
  claim @is_turned_like(old self)
  claim @size == old @size + 1 and result == @spot_at(old @size)

  @size += 1
  @spot(@size - 1)
}

// Adds a place, and says which values have to make way for it. Those are the ones on its shorter
// side.
internal fn Ring.open(edit self, place: Int) -> Shift {
  proved require 0 <= place <= @size < @room
  claim @was_opened(old self, place, result)

  after = @size - place
  @size += 1
  if place >= after { return Shift { from: place, to: place + 1, count: after } }

  @start = @spot(-1)
  Shift { from: 1, to: 0, count: place }
}

// Removes a place, and says which values have to close the gap.
internal fn Ring.close(edit self, place: Int) -> Shift {
  proved require 0 <= place < @size
  claim @was_closed(old self, place, result)

  @size -= 1
  after = @size - place
  if place >= after { return Shift { from: place + 1, to: place, count: after } }

  @start = @spot(1)
  Shift { from: -1, to: 0, count: place }
}

// The next part of a shift that has this many values left to move. It doesn't wrap around, and it
// starts from the end that the values move toward, so it overwrites none before it has moved.
internal inline fn Ring.next_move(self, shift: Shift, left: Int) -> Move {
  proved require @can_shift(shift), 0 < left <= shift.count
  spec first = if shift.to > shift.from { left - result.count } else { shift.count - left }
  claim 0 < result.count <= left
  claim result.from == @spot_at(shift.from + first) and result.to == @spot_at(shift.to + first)
  claim max(result.from, result.to) + result.count <= @room

  if shift.to > shift.from {
    from_end = @spot(shift.from + left - 1) + 1
    to_end = @spot(shift.to + left - 1) + 1
    count = min(left, min(from_end, to_end))
    Move { from: from_end - count, to: to_end - count, count }
  } else {
    from = @spot(shift.from + shift.count - left)
    to = @spot(shift.to + shift.count - left)
    Move { from, to, count: min(left, @room - max(from, to)) }
  }
}

// The claims above are written in terms of these definitions, which are never compiled.

internal spec fn Ring.spot_at(self, place: Int) -> Int { wrapped(place + @start, @room) }

internal spec fn Ring.place_of(self, spot: Int) -> Int { wrapped(spot - @start, @room) }

// A number that's less than one turn outside the ring, brought back inside.
spec fn wrapped(spot: Int, room: Int) -> Int {
  if spot < 0 { spot + room } else if spot >= room { spot - room } else { spot }
}

// Each place has the same spot in both rings.
internal spec fn Ring.is_turned_like(self, other: Ring) -> Bool {
  @start == other.start and @room == other.room and @last_spot == other.last_spot
}

// Either the values from this place on have to move up, or the ring has turned and those before it
// have to move down.
internal spec fn Ring.was_opened(self, before: Ring, place: Int, shift: Shift) -> Bool {
  @size == before.size + 1
    and @room == before.room
    and @last_spot == before.last_spot
    and if shift.to > shift.from {
      @start == before.start
        and shift.from == place
        and shift.to == place + 1
        and shift.count == before.size - place
    } else {
      @start == before.spot_at(-1) and shift.from == 1 and shift.to == 0 and shift.count == place
    }
}

// Either the values after this place have to move down, or the ring has turned and those before it
// have to move up.
internal spec fn Ring.was_closed(self, before: Ring, place: Int, shift: Shift) -> Bool {
  @size == before.size - 1
    and @room == before.room
    and @last_spot == before.last_spot
    and if shift.to < shift.from {
      @start == before.start
        and shift.from == place + 1
        and shift.to == place
        and shift.count == @size - place
    } else {
      @start == before.spot_at(1) and shift.from == -1 and shift.to == 0 and shift.count == place
    }
}

// The shift is by one place, and doesn't go all the way around.
internal spec fn Ring.can_shift(self, shift: Shift) -> Bool {
  (shift.to == shift.from + 1 or shift.to == shift.from - 1)
    and shift.to >= 0
    and shift.count >= 0
    and max(shift.from, shift.to) + shift.count <= @room
    and shift.count < @room
}

// Where a shift takes the value in this spot.
internal spec fn Ring.after_shift(self, shift: Shift, spot: Int) -> Int {
  opaque

  offset = wrapped(spot - @spot_at(shift.from), @room)
  if offset < shift.count { @spot_at(shift.to + offset) } else { spot }
}

// The place that a shift moves into, which had no value, and the one that it leaves without.
internal spec fn Shift.entered(self) -> Int {
  if @to > @from { @to + @count - 1 } else { @to }
}

internal spec fn Shift.vacated(self) -> Int {
  if @to > @from { @from } else { @from + @count - 1 }
}

// Where the value in this spot was before a shift.
internal spec fn Ring.before_shift(self, shift: Shift, spot: Int) -> Int {
  opaque

  place = @place_of(spot)
  if shift.to <= place < shift.to + shift.count {
    @spot_at(place - shift.to + shift.from)
  } else {
    spot
  }
}

// The stretch's spots are all in use, and its offset gives their places.
internal spec fn Ring.has_stretch(self, stretch: Stretch) -> Bool {
  stretch.start <= stretch.end <= @room
    and (stretch.start < stretch.end or stretch.start == 0 or @size == 0)
    and 0 <= stretch.start + stretch.offset
    and stretch.end + stretch.offset <= @size
    and (stretch.start == stretch.end or stretch.offset == @place_of(stretch.start) - stretch.start)
    and (stretch.start == stretch.end or stretch.start >= @start or stretch.end <= @start)
}
