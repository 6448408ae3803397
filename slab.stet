// Slots of one size, side by side in one block of memory.

// A slot's position in its slab.
pub type Locator = u16

pub const locator_size = 2

pub type Slab {
  pub readonly slot_size: Size,
  pub readonly bytes: List<u8> = [],  // Room for the slots that were handed out, and for some more.
  used: Size = 0,                     // How many slots were handed out.
  vacant: List<Locator> = [],         // Those of them that were given back.
  is_settled: Bool = false,           // Whether it has reached about the size that it will stay.
}

pub fn Slab.new(slot_size: Size) -> Slab { Slab { slot_size } }

// An empty slab with just enough room for this many slots.
pub fn Slab.with_room(slot_size: Size, count: Int) -> Slab {
  Slab { slot_size, bytes: List.filled(count * slot_size, u8(0)), is_settled: true }
}

// The first size bytes of a slot.
pub inline fn Slab.payload(self, locator: Locator, size: Size) -> edit [u8] {
  start = Int(locator) * @slot_size
  @bytes[start..start + size]
}

// The slots that were handed out, and the locators of the vacant ones.
pub fn Slab.spent_bytes(self) -> Size { @used * @slot_size + @vacant.size * locator_size }

pub fn Slab.held_bytes(self) -> Size { @bytes.size + @vacant.size * locator_size }

// Returns a slot that nothing else uses. It may hold any bytes.
pub inline fn Slab.allocate(edit self) -> Locator {
  if @vacant.pop() is some(locator) { return locator }
  if (@used + 1) * @slot_size > @bytes.size { @grow() }
  @used += 1
  Locator(@used - 1)
}

pub fn Slab.release(edit self, locator: Locator) { @vacant.push(locator) }

// Frees most of the room that was left from doubling. Random changes make a count wander by about
// its square root, so it keeps room for that. Otherwise every page's slabs would soon be copied,
// and leave holes in the heap. Only the first call does anything, so that pushing and popping at
// the end of a page doesn't copy the slab each time.
pub fn Slab.settle(edit self) {
  if @is_settled { return }
  spare = min(2 * @used.isqrt(), @used / 8)
  size = (@used + spare) * @slot_size
  @bytes.truncate(size)
  @bytes.grow_to(size, 0)
  @bytes.shrink_to_fit()
  @is_settled = true
}

fn Slab.grow(edit self) {
  extra = max(if @is_settled { @bytes.size / 8 } else { @bytes.size }, @slot_size)
  @bytes.reserve_exact(extra)
  @bytes.grow_by(extra, 0)
}
