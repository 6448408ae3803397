// What an edit stores in a value's payload. The edit does the writing, and doesn't lend the payload
// to its caller, so that its claims can say what the payload holds afterward.

import ./plan { Kind, max_kinds }

pub trait Content {
  // What it leaves in a payload of this size.
  spec bytes(self, size: Size) -> [u8]

  // The payload may hold an earlier value's bytes, so this has to overwrite all of it.
  write(self, edit payload: [u8])
    claim payload == @bytes(payload.size)
}

// A payload that's copied from elsewhere.
pub data Copied { source: [u8] }

pub Copied is Content {
  spec fn bytes(self, _size: Size) -> [u8] { @source }

  inline fn write(self, edit payload: [u8]) { payload.copy_from(@source) }
}

// A value as the claims see it.
pub spec data Value { kind: Int, payload: List<u8> }

// Whether found is what f makes of the value.
pub spec fn is_read_from<R>(found: R, value: Value, f: fn(Kind, [u8]) -> R) -> Bool {
  0 <= value.kind < max_kinds
    and value.payload.size <= 1 << 48
    and identical(found, f(Kind(value.kind), value.payload))
}
