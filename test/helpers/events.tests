// A type of four kinds, A to D, for tests of an UnevenList on pages of the real size.

import uneven { Kind, Packed, UnevenList }

type EventKind = u8 where it < 4

pub const a: EventKind = 0
pub const b: EventKind = 1
pub const c: EventKind = 2
pub const d: EventKind = 3

// An event carries the position at which it was pushed, at both ends of its payload.
pub data Event { kind: Kind, serial: u32 }

pub Event is Packed {
  sizes = [8, 16, 40, 124]

  fn kind(self) -> Kind { @kind }

  fn pack(self, edit payload: [u8]) {
    payload.store_le32(0, @serial)
    payload.store_le32(payload.size - 4, @serial)
  }

  fn unpack(kind: Kind, payload: [u8]) -> Event {
    serial = payload.load_le32(0)
    if payload.load_le32(payload.size - 4) != serial { panic("a payload was cut short") }
    Event { kind, serial }
  }
}

pub fn events_in(list: UnevenList<Event>) -> List<Event> {
  List.filled_by(list.size(), index => list.get(index) else panic("it's in range"))
}

pub fn list_of(kinds: [EventKind]) -> UnevenList<Event> {
  UnevenList.of(List.filled_by(kinds.size, at => Event { kind: kinds[at], serial: u32(at) }), 3)
}

pub fn mixed(count: Size) -> UnevenList<Event> {
  kinds = [a, a, b, a, d, a, c]
  list_of(List.filled_by(count, at => kinds[at % 7]))
}
