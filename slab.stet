// Slots of one size, side by side in one block of memory.

import ./chunks { chunk_at, has_chunk }

// A slot's position in its slab.
pub type Locator = u16

pub const locator_size = 2

pub type Slab {
  pub readonly slot_size: Size,
  pub readonly bytes: List<u8> = [],  // Room for the slots that were handed out, and for some more.
  used: Size = 0,                     // How many slots were handed out.
  vacant: List<Locator> = [],         // Those of them that were given back.
  is_settled: Bool = false,           // Whether it has reached about the size that it will stay.
}
  claim @used * @slot_size <= @bytes.size
  // Only slots that were handed out are vacant, and none is listed twice.
  claim every locator in @vacant { locator < @used }
  claim every j in 0..@vacant.size {
    every i in 0..j { @vacant[i] != @vacant[j] }
  }

internal fn Slab.new(slot_size: Size) -> Slab {
  claim result.slot_size == slot_size and result.taken_count() == 0

  Slab { slot_size }
}

// An empty slab with just enough room for this many slots.
internal fn Slab.with_room(slot_size: Size, count: Int) -> Slab {
  claim result.slot_size == slot_size and result.taken_count() == 0

  Slab { slot_size, bytes: List.filled(count * slot_size, u8(0)), is_settled: true }
}

// The first size bytes of a slot.
internal inline fn Slab.payload(self, locator: Locator, size: Size) -> edit [u8] {
  start = Int(locator) * @slot_size
  @bytes[start..start + size]
}

// The slots that were handed out, and the locators of the vacant ones.
internal fn Slab.spent_bytes(self) -> Size { @used * @slot_size + @vacant.size * locator_size }

internal fn Slab.held_bytes(self) -> Size { @bytes.size + @vacant.size * locator_size }

// What spent_bytes would be, once it had this many slots taken.
internal fn Slab.spent_with(self, taken: Int) -> Int {
  max(@used, taken) * @slot_size + max(@used - taken, 0) * locator_size
}

// The same for held_bytes.
internal fn Slab.held_with(self, taken: Int) -> Int {
  var size = @bytes.size
  while size < taken * @slot_size {
    decreases taken * @slot_size - size

    size += @step_from(size)
  }

  size + max(@used - taken, 0) * locator_size
}

// Returns a slot that nothing else uses. It may hold any bytes.
internal inline fn Slab.allocate(edit self) -> Locator {
  claim @is_taken(result) and not (old self).is_taken(result)
  claim @keeps_slots_of(old self, -1) and @taken_count() == (old self).taken_count() + 1

  // It takes no more memory while any slot is vacant.
  claim if old @vacant.size > 0 { @used == old @used and @bytes.size == old @bytes.size }

  if @vacant.pop() is some(locator) { return locator }
  if (@used + 1) * @slot_size > @bytes.size { @grow() }
  @used += 1
  Locator(@used - 1)
}

internal fn Slab.release(edit self, locator: Locator) {
  proved require @is_taken(locator)
  claim @keeps_slots_of(old self, locator) and @taken_count() == (old self).taken_count() - 1
  claim not @is_taken(locator)

  @vacant.push(locator)
}

// Frees most of the room that was left from doubling. Random changes make a count wander by about
// its square root, so it keeps room for that. Otherwise every page's slabs would soon be copied,
// and leave holes in the heap. Only the first call does anything, so that pushing and popping at
// the end of a page doesn't copy the slab each time.
internal fn Slab.settle(edit self) {
  claim @keeps_slots_of(old self, -1) and @taken_count() == (old self).taken_count()
  claim old @is_settled or @bytes.size <= (@used + @used / 8) * @slot_size

  if @is_settled { return }
  spare = min(2 * @used.isqrt(), @used / 8)
  size = (@used + spare) * @slot_size
  @bytes.truncate(size)
  @bytes.grow_to(size, 0)
  @bytes.shrink_to_fit()
  @is_settled = true
}

// Frees the last slot and any spare room, if that slot was the latest to be given back.
internal fn Slab.drop_last_slot(edit self) {
  claim @keeps_slots_of(old self, -1) and @taken_count() == (old self).taken_count()

  latest = @vacant.last() else return
  if latest != @used - 1 { return }
  @vacant.pop()
  @used -= 1
  @bytes.truncate(@used * @slot_size)
  @bytes.shrink_to_fit()
  @is_settled = true
}

// Frees the room that was left from giving back many slots before taking any again.
internal fn Slab.trim_vacant_list(edit self) {
  claim identical(self, old self)

  @vacant.shrink_to_fit()
}

fn Slab.grow(edit self) {
  claim @slot_size == old @slot_size and @used == old @used and @vacant == old @vacant
  claim (old @bytes).is_prefix_of(@bytes) and @bytes.size >= old @bytes.size + @slot_size

  extra = @step_from(@bytes.size)
  @bytes.reserve_exact(extra)
  @bytes.grow_by(extra, 0)
}

// How many bytes it grows by, when it has this many.
fn Slab.step_from(self, size: Size) -> Size {
  max(if @is_settled { size / 8 } else { size }, @slot_size)
}

// The claims above are written in terms of these definitions, which are never compiled.

// The slot was handed out, and hasn't been given back.
internal spec fn Slab.is_taken(self, locator: Int) -> Bool {
  0 <= locator < @used and every vacant in @vacant { vacant != locator }
}

internal spec fn Slab.taken_count(self) -> Int { @used - @vacant.size }

internal spec fn Slab.slot(self, locator: Int) -> [u8] { chunk_at(@bytes, locator, @slot_size) }

// Every slot that was taken still is, with the same bytes, apart from the one that's left out.
internal spec fn Slab.keeps_slots_of(self, before: Slab, left_out: Int) -> Bool {
  @slot_size == before.slot_size and every locator: Int {
    if before.is_taken(locator) and locator != left_out {
      @is_taken(locator) and @slot(locator) == before.slot(locator)
    }
  }
}

// They differ only in their bytes.
internal spec fn Slab.takes_slots_like(self, other: Slab) -> Bool {
  @slot_size == other.slot_size and @used == other.used and @vacant == other.vacant
}

internal proof fn taken_slot_is_there(slab: Slab, locator: Int) {
  require slab.is_taken(locator)
  claim has_chunk(slab.bytes, locator, slab.slot_size)
}
