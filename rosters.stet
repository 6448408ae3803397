// Lists of where a page's rare kinds are, so that a walk over one needn't search the tags.

import ./plan { Kind }
import ./ring { Ring, Shift, Spot }
import ./slab { Locator }

// The locator is a copy of the one in the spot's cell, which saves a walk from fetching that. It's
// 0 if the payload is in the cell.
pub data Entry { spot: u16, locator: Locator }

const entry_size = 4

// A kind's values, in the order of their places.
pub type Roster = List<Entry>

// A kind has a complete roster or none.
pub type Rosters {
  listed: [u64; 4] = [0; 4],  // A bit for each kind that has one, which every edit has to ask.
  by_kind: List<Roster> = [],
}

pub fn Rosters.new() -> Rosters { Rosters {} }

// The most entries that a roster may have. All of a page's together then take at most an eighth of
// a byte for each of its values.
pub fn most_entries(ring: Ring, kind_count: Size) -> Size { ring.capacity() / 32 / kind_count }

pub inline fn Rosters.has(self, kind: Kind) -> Bool { (@listed[kind / 64] >> (kind % 64)) & 1 == 1 }

pub inline fn Rosters.get(self, kind: Kind) -> [Entry]? {
  if @has(kind) { @by_kind[kind] } else { none }
}

pub fn Rosters.held_bytes(self) -> Size { @by_kind.sum(roster => roster.size * entry_size) }

pub fn Rosters.start(edit self, kind: Kind, take roster: Roster) {
  @by_kind.grow_to(Int(kind) + 1, [])
  @by_kind[kind] = roster
  @listed[kind / 64] |= u64(1) << (kind % 64)
}

// Lists a new value of a kind that has a roster, or drops the roster if it would be too long.
pub fn Rosters.add(edit self, ring: Ring, kind_count: Size, kind: Kind, entry: Entry) {
  edit roster = @by_kind[kind]
  if roster.size < most_entries(ring, kind_count) {
    roster.insert(position_in(roster, ring, entry.spot), entry)
  } else {
    roster = []
    @listed[kind / 64] &= ~(u64(1) << (kind % 64))
  }
}

// Removes a value of a kind that has a roster.
pub fn Rosters.remove(edit self, ring: Ring, kind: Kind, spot: Spot) {
  edit roster = @by_kind[kind]
  roster.remove(position_in(roster, ring, spot))
}

// Follows the values that a shift moves. The ring has already turned, if it had to.
pub fn Rosters.shift(edit self, ring: Ring, shift: Shift) {
  if shift.count == 0 { return }
  first = ring.spot(shift.from)
  for edit roster in @by_kind {
    for edit entry in roster {
      if ring.wrap(Int(entry.spot) - first) < shift.count {
        entry.spot = u16(ring.wrap(Int(entry.spot) + shift.to - shift.from))
      }
    }
  }
}

fn position_in(roster: [Entry], ring: Ring, spot: Spot) -> Int {
  roster.partition_point(entry => ring.place(entry.spot) < ring.place(spot))
}
