// A sequence of values that are each a kind and a payload of that kind's size.

import ./cells { Shape, best_shape }
import ./content { Content, Copied }
import ./kinds { Kinds }
import ./page { Page }
import ./plan { Kind, Plan }
import ./ring { PageBits, Spot }

// A value in a ByteList. The payload is borrowed from the list.
pub data Item { kind: Kind, payload: [u8] }

// Why a value can't be stored.
pub type Misfit = unknown_kind | wrong_size

Misfit is Shown {
  fn text(self) -> Text {
    match self {
      :unknown_kind => "the plan has no such kind"
      :wrong_size => "the payload isn't the size of its kind"
    }
  }
}

// Every page but the last is full, and none is empty, so a position's high bits are its page.
pub type ByteList {
  pub readonly plan: Plan,
  pub readonly size: Size = 0,
  pages: List<Page> = [],
  page_bits: PageBits,
  first_shape: Shape,  // What the plan's counts suggest for the first page.
}

pub fn ByteList.new(take plan: Plan) -> ByteList {
  claim identical(result.plan, plan) and result.size == 0

  ByteList.with_pages(plan, 16)
}

fn ByteList.with_pages(take plan: Plan, page_bits: PageBits) -> ByteList {
  first_shape = best_shape(plan, plan.layouts.map(layout => layout.count))
  ByteList { plan, page_bits, first_shape }
}

pub fn ByteList.is_empty(self) -> Bool { @size == 0 }

pub inline fn ByteList.get(self, index: Int) -> Item? {
  if not (0 <= index < @size) { return none }
  page = @pages[@page_of(index)]
  spot = page.ring.spot(index)
  kind = page.kind(Kinds(@plan), spot)
  Item { kind, payload: page.payload(Kinds(@plan), spot, kind) }
}

// Visits every value in order, with its position. It stops at the first visit that fails.
pub fn ByteList.each<E>(self, visit: fn(Int, Item) fails E) fails E {
  @walk([], (index, kind, payload) => visit(index, Item { kind, payload }))
}

// Visits the payloads of one kind in order, with their positions. It skips each page that has none.
pub fn ByteList.each_of<E>(self, kind: Kind, visit: fn(Int, [u8]) fails E) fails E {
  require kind < @plan.layouts.size

  @walk_of([], kind, visit)
}

pub fn ByteList.count_of(self, kind: Kind) -> Size {
  require kind < @plan.layouts.size

  @pages.sum(page => page.count_of(kind))
}

// The memory in its slots, cells, tags and rosters, including vacant slots and room for more. It
// leaves out each page's header, and the spare room in its tags, rosters and lists of vacant slots.
pub fn ByteList.held_bytes(self) -> Size { @pages.sum(page => page.held_bytes(@plan)) }

pub fn ByteList.push(edit self, kind: Kind, payload: [u8]) fails Misfit {
  claim fails == not (old self).fits(kind, payload)
  claim if fails { identical(self, old self) }

  @check_fit(kind, payload)
  @push_content([], kind, Copied { source: payload })
}

// Replaces a value with one of any kind. No other value's position changes.
pub fn ByteList.set(edit self, index: Int, kind: Kind, payload: [u8]) fails Misfit {
  require 0 <= index < @size
  claim fails == not (old self).fits(kind, payload)
  claim if fails { identical(self, old self) }

  @check_fit(kind, payload)
  @set_content([], index, kind, Copied { source: payload })
}

// Adds a value before the one at index, or at the end. It shifts up to half of that page, and hands
// one value on from each page to the next.
pub fn ByteList.insert(edit self, index: Int, kind: Kind, payload: [u8]) fails Misfit {
  require 0 <= index <= @size
  claim fails == not (old self).fits(kind, payload)
  claim if fails { identical(self, old self) }

  @check_fit(kind, payload)
  @insert_content([], index, kind, Copied { source: payload })
}

// Removes a value and closes the gap, which costs as much as inserting it there.
pub fn ByteList.remove(edit self, index: Int) {
  require 0 <= index < @size

  first = @page_of(index)
  @pages[first].remove(Kinds(@plan), @place_in_page(index))
  for number in first + 1..@pages.size {
    @pages[number].hand_over(Kinds(@plan), 0, edit @pages[number - 1], @page_size() - 1)
  }

  @size -= 1
  if @place_in_page(@size) == 0 { @pages.pop() }
}

// Keeps at most the first size values.
pub fn ByteList.truncate(edit self, size: Int) {
  require size >= 0

  if size >= @size { return }
  @pages.truncate(size.ceil_div(@page_size()))
  @size = min(@size, @pages.size << @page_bits)
  for index in reverse size..@size { @remove(index) }
}

// The internal methods are for an UnevenList, which passes its constant sizes (see kinds.stet).

// Returns f of a value's kind and payload, or none if the index is out of range.
internal inline fn ByteList.read<R>(self, sizes: [Size], index: Int, f: fn(Kind, [u8]) -> R) -> R? {
  page = try @pages.get(index >> @page_bits)
  page.read(Kinds(@plan, sizes), index, f)
}

internal inline fn ByteList.walk<E>(self, sizes: [Size], visit: fn(Int, Kind, [u8]) fails E)
    fails E {
  for number, page in @pages {
    page.each(Kinds(@plan, sizes), number << @page_bits, @page_after(number), visit)
  }
}

internal inline fn ByteList.walk_of<E>(
  self,
  sizes: [Size],
  kind: Kind,
  visit: fn(Int, [u8]) fails E,
) fails E {
  for number, page in @pages {
    if page.count_of(kind) == 0 { continue }
    page.each_of(Kinds(@plan, sizes), kind, number << @page_bits, @page_after(number), visit)
  }
}

// Each method that ends in _content takes a known kind.

internal inline fn ByteList.push_content<C: Content>(
  edit self,
  sizes: [Size],
  kind: Kind,
  content: C,
) {
  last = @pages.size - 1
  if last < 0 or not @pages[last].ring.has_spare_room() {
    return @insert_content(sizes, @size, kind, content)
  }

  @size += 1
  @pages[last].push(Kinds(@plan, sizes), kind, content)
}

internal inline fn ByteList.set_content<C: Content>(
  edit self,
  sizes: [Size],
  index: Size,
  kind: Kind,
  content: C,
) {
  @pages[@page_of(index)].set(Kinds(@plan, sizes), index, kind, content)
}

internal inline fn ByteList.insert_content<C: Content>(
  edit self,
  sizes: [Size],
  index: Size,
  kind: Kind,
  content: C,
) {
  spot = @add_value(index, kind)
  @pages[@page_of(index)].write(Kinds(@plan, sizes), spot, kind, content)
}

// Returns the new value's spot. Its payload may hold any bytes.
fn ByteList.add_value(edit self, index: Size, kind: Kind) -> Spot {
  if @place_in_page(@size) == 0 { @add_page() }

  // This starts from the end, so that each page has made room before it's handed a value.
  first = @page_of(index)
  for number in reverse first + 1..@pages.size {
    @pages[number - 1].hand_over(Kinds(@plan), @page_size() - 1, edit @pages[number], 0)
  }

  place = @place_in_page(index)
  @size += 1
  @pages[first].insert(Kinds(@plan), place, kind)
}

// A list that has filled a page will probably fill the next, and with similar values.
fn ByteList.add_page(edit self) {
  page = if @pages.last() is some(last) {
    Page(@plan, @page_bits, last.shape(), growth: 16)
  } else {
    Page(@plan, @page_bits, @first_shape, growth: 2)
  }

  @pages.push(page)
}

fn ByteList.check_fit(self, kind: Kind, payload: [u8]) fails Misfit {
  layout = @plan.layouts.get(kind) else fail :unknown_kind
  if payload.size != layout.size { fail :wrong_size }
}

// The page for a walk to prefetch. The last page stands for itself.
inline fn ByteList.page_after(self, number: Size) -> read Page {
  @pages[min(number + 1, @pages.size - 1)]
}

fn ByteList.page_size(self) -> Size { 1 << @page_bits }

fn ByteList.page_of(self, index: Size) -> Size { index >> @page_bits }

fn ByteList.place_in_page(self, index: Size) -> Size { index & (@page_size() - 1) }

pub spec fn ByteList.fits(self, kind: Kind, payload: [u8]) -> Bool {
  kind < @plan.layouts.size and payload.size == @plan.layouts[kind].size
}
