// Lists of where a page's rare kinds are, so that a walk over one needn't search the tags.

import ./plan { Kind, max_kinds }
import ./ring { Ring, Shift, Spot }
import ./slab { Locator }

// The locator is a copy of the one in the spot's cell, which saves a walk from fetching that. It's
// 0 if the payload is in the cell.
pub data Entry { spot: u16, locator: Locator }

pub const entry_size = 4

// A kind's values, in the order of their places.
pub type Roster = List<Entry>

// A kind has a complete roster or none.
pub type Rosters {
  listed: [u64; 4] = [0; 4],  // A bit for each kind that has one, which every edit has to ask.
  by_kind: List<Roster> = [],
}
  claim every kind in @by_kind.size..max_kinds { not has_bit(@listed[kind / 64], kind % 64) }

internal fn Rosters.new() -> Rosters {
  claim every kind: Kind { not result.lists(kind) }

  Rosters {}
}

// The most entries that a roster may have. All of a page's together then take at most an eighth of
// a byte for each of its values.
internal fn most_entries(ring: Ring, kind_count: Size) -> Size { ring.capacity() / 32 / kind_count }

internal inline fn Rosters.has(self, kind: Kind) -> Bool {
  claim result == @lists(kind)

  (@listed[kind / 64] >> (kind % 64)) & 1 == 1
}

internal inline fn Rosters.get(self, kind: Kind) -> [Entry]? {
  claim if result is some(roster) {
    @lists(kind) and roster == @entries(kind)
  } else {
    not @lists(kind)
  }

  if @has(kind) { @by_kind[kind] } else { none }
}

internal fn Rosters.held_bytes(self) -> Size { @by_kind.sum(roster => roster.size * entry_size) }

internal fn Rosters.start(edit self, kind: Kind, take roster: Roster) {
  claim @lists(kind) and @entries(kind) == roster and @keeps_others_of(old self, kind)

  @by_kind.grow_to(Int(kind) + 1, [])
  @by_kind[kind] = roster
  @listed[kind / 64] |= u64(1) << (kind % 64)
}

// Lists a new value of a kind that has a roster, or drops the roster if it would be too long.
internal fn Rosters.add(edit self, ring: Ring, kind_count: Size, kind: Kind, entry: Entry) {
  spec before = (old self).entries(kind)
  proved require is_in_order(before, ring), entry.spot < ring.room
  proved require locator_in(before, entry.spot) == unlisted
  claim @keeps_others_of(old self, kind)
  claim if @lists(kind) {
    is_in_order(@entries(kind), ring) and every spot: Int {
      locator_in(@entries(kind), spot)
        == if spot == entry.spot { entry.locator } else { locator_in(before, spot) }
    }
  }

  edit roster = @by_kind[kind]
  if roster.size < most_entries(ring, kind_count) {
    roster.insert(position_in(roster, ring, entry.spot), entry)
  } else {
    roster = []
    @listed[kind / 64] &= ~(u64(1) << (kind % 64))
  }
}

// Removes a value of a kind that has a roster.
internal fn Rosters.remove(edit self, ring: Ring, kind: Kind, spot: Spot) {
  spec before = (old self).entries(kind)
  proved require is_in_order(before, ring), locator_in(before, spot) != unlisted
  claim @keeps_others_of(old self, kind) and @lists(kind) == (old self).lists(kind)
  claim is_in_order(@entries(kind), ring)
  claim every other: Int {
    locator_in(@entries(kind), other)
      == if other == spot { unlisted } else { locator_in(before, other) }
  }

  edit roster = @by_kind[kind]
  roster.remove(position_in(roster, ring, spot))
}

// Follows the values that a shift moves. The ring has already turned, if it had to.
internal fn Rosters.shift(edit self, ring: Ring, shift: Shift) {
  proved require ring.can_shift(shift)
  claim every kind: Kind {
    @lists(kind) == (old self).lists(kind)
      and follows(@entries(kind), (old self).entries(kind), ring, shift)
  }

  if shift.count == 0 { return }
  first = ring.spot(shift.from)
  for done, edit roster in @by_kind {
    invariant @by_kind.size == old @by_kind.size and every kind in 0..@by_kind.size {
      if kind < done {
        follows(@by_kind[kind], (old @by_kind)[kind], ring, shift)
      } else {
        @by_kind[kind] == (old @by_kind)[kind]
      }
    }

    spec before = roster
    for at, edit entry in roster {
      invariant roster.size == before.size and every i in 0..roster.size {
        if i < at {
          entry_follows(roster[i], before[i], ring, shift)
        } else {
          roster[i] == before[i]
        }
      }

      if ring.wrap(Int(entry.spot) - first) < shift.count {
        entry.spot = u16(ring.wrap(Int(entry.spot) + shift.to - shift.from))
      }
    }
  }
}

fn position_in(roster: [Entry], ring: Ring, spot: Spot) -> Int {
  proved require is_in_order(roster, ring), spot < ring.room
  claim 0 <= result <= roster.size
  claim every at, entry in roster {
    (at < result) == (ring.place_of(entry.spot) < ring.place_of(spot))
  }

  roster.partition_point(entry => ring.place(entry.spot) < ring.place(spot))
}

// The claims above are written in terms of these definitions, which are never compiled.

pub const unlisted = -1

internal spec fn Rosters.lists(self, kind: Kind) -> Bool { has_bit(@listed[kind / 64], kind % 64) }

internal spec fn Rosters.entries(self, kind: Kind) -> [Entry] { @by_kind.get(kind) else [] }

// Nothing has changed for any kind but this one.
internal spec fn Rosters.keeps_others_of(self, before: Rosters, kind: Kind) -> Bool {
  every other: Kind {
    other == kind
      or (@lists(other) == before.lists(other) and @entries(other) == before.entries(other))
  }
}

internal spec fn is_in_order(roster: [Entry], ring: Ring) -> Bool {
  every j in 0..roster.size {
    roster[j].spot < ring.room and every i in 0..j {
      ring.place_of(roster[i].spot) < ring.place_of(roster[j].spot)
    }
  }
}

// The locator in a spot's entry, or unlisted if it has none.
internal spec fn locator_in(roster: [Entry], spot: Int) -> Int {
  opaque

  claim if result == unlisted {
    every entry in roster { entry.spot != spot }
  } else {
    any entry in roster { entry.spot == spot and entry.locator == result }
  }

  if roster.first_where(entry => entry.spot == spot) is some(found) {
    found.locator
  } else {
    unlisted
  }
}

// Each entry has gone where the shift takes its value.
internal spec fn follows(after: [Entry], before: [Entry], ring: Ring, shift: Shift) -> Bool {
  after.size == before.size
    and every i in 0..after.size { entry_follows(after[i], before[i], ring, shift) }
}

spec fn entry_follows(after: Entry, before: Entry, ring: Ring, shift: Shift) -> Bool {
  after.locator == before.locator
    and (before.spot >= ring.room or after.spot == ring.after_shift(shift, before.spot))
}
