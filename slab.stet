// Slots of one size, side by side in one block of memory.

// A slot's position in its slab.
pub type Locator = u16

pub type Slab {
  pub readonly slot_size: Size,
  bytes: List<u8>,        // Room for the slots that were handed out, and for some more.
  used: Size,             // How many slots were handed out.
  vacant: List<Locator>,  // Those of them that were given back.
}

pub fn Slab.new(slot_size: Size) -> Slab { Slab { slot_size, bytes: [], used: 0, vacant: [] } }

// The first size bytes of a slot.
pub inline fn Slab.payload(self, locator: Locator, size: Size) -> edit [u8] {
  start = Int(locator) * @slot_size
  @bytes[start..start + size]
}

// Returns a slot that nothing else uses. It may hold any bytes.
pub inline fn Slab.allocate(edit self) -> Locator {
  if @vacant.pop() is some(locator) { return locator }
  if (@used + 1) * @slot_size > @bytes.size { @grow() }
  @used += 1
  Locator(@used - 1)
}

pub fn Slab.release(edit self, locator: Locator) { @vacant.push(locator) }

fn Slab.grow(edit self) {
  extra = max(@bytes.size, @slot_size)
  @bytes.reserve_exact(extra)
  @bytes.grow_by(extra, 0)
}
