// What an edit stores in a value's payload. The edit does the writing, and doesn't lend the payload
// to its caller, so that its claims can say what the payload holds afterward.

pub trait Content {
  // What it leaves in a payload of this size.
  spec bytes(self, size: Size) -> [u8]

  // The payload may hold an earlier value's bytes, so this has to overwrite all of it.
  write(self, edit payload: [u8])
    claim payload == @bytes(payload.size)
}

// A payload that's copied from elsewhere.
pub data Copied { source: [u8] }

pub Copied is Content {
  spec fn bytes(self, _size: Size) -> [u8] { @source }

  inline fn write(self, edit payload: [u8]) { payload.copy_from(@source) }
}
