// Stores a sequence of differently sized variants in a few size groups, so that rare large values
// don't inflate all the small ones.
//
// An UnevenList holds a type of your own, which says how it's packed. A ByteList holds plain bytes,
// for layouts that are only known as the program runs. A Plan has the slot sizes for either.

pub module

import ./byte_list
import ./content { Content, is_read_from }
import ./kinds { with_constant }
import ./marks { Marks }
import ./plan

pub type Kind = plan.Kind
pub type Layout = plan.Layout
pub type Plan = plan.Plan
pub type PlanError = plan.PlanError

pub type ByteList = byte_list.ByteList
pub type Item = byte_list.Item
pub type Misfit = byte_list.Misfit

// A kind and its payload, for claims about a list.
pub type Value = content.Value

// A variant whose cases can each be written in a fixed number of bytes.
pub trait Packed: Owned {
  // The size in bytes of each kind's payload, starting with kind 0.
  const sizes: List<Size>

  // The value's position in sizes.
  kind(self) -> Kind

  // Writes the value over a payload of its kind's size, which starts as zeros.
  pack(self, edit payload: [u8])

  // Returns the value that pack wrote.
  unpack(kind: Kind, payload: [u8]) -> Self
}

pub type UnevenList<T: Packed> { bytes: ByteList }
  claim @bytes.plan.layouts.size == T.sizes.size
  claim every kind, layout in @bytes.plan.layouts { layout.size == T.sizes[kind] }
  // Only planning again changes its plan.
  claim every method except [replan] { identical(@plan(), (old self).plan()) }

// An empty list, with the best slot sizes for these counts, of which there's one for each kind.
// Only their proportions matter, and the list takes any number of any kind. If they're all 0, the
// slots are the largest sizes, which may suit the values badly until it's planned again.
pub fn UnevenList.new(counts: [Size], max_groups: Int) -> UnevenList<T> fails PlanError {
  require counts.size == T.sizes.size
  claim terminates
  claim fails == (counts.size > plan.max_kinds or max_groups < 1)
  claim if succeeds {
    result.is_empty() and result.is_planned_for(counts, max_groups)
  }

  layouts = List.filled_by(counts.size, kind => Layout { size: T.sizes[kind], count: counts[kind] })
  UnevenList { bytes: ByteList(Plan(layouts, max_groups)) }
}

// A list of these values, with the best slot sizes for them.
pub fn UnevenList.of(values: [T], max_groups: Int) -> UnevenList<T> fails PlanError {
  claim terminates
  claim fails == (T.sizes.size > plan.max_kinds or max_groups < 1)
  claim if succeeds { result.is_planned_for(counts_in(values), max_groups) }
  claim if succeeds {
    result.size() == values.size
      and every index, value in values { result.bytes.at(index) == packed(value) }
  }

  var counts = List.filled(T.sizes.size, Size(0))
  for value in values { counts[value.kind()] += 1 }

  var list = UnevenList<T>.new(counts, max_groups)
  spec planned = list.plan()
  for done, value in values {
    invariant identical(list.plan(), planned) and list.size() == done

    list.push(value)
  }

  list
}

pub fn UnevenList.plan(self) -> read Plan { @bytes.plan }

pub fn UnevenList.size(self) -> Size { @bytes.size }

pub fn UnevenList.is_empty(self) -> Bool { @bytes.is_empty() }

pub fn UnevenList.count_of(self, kind: Kind) -> Size {
  require kind < T.sizes.size
  claim terminates
  claim result == @bytes.count_before(@size(), kind)

  @bytes.count_of(kind)
}

// The memory in its slots, cells, tags and rosters, as ByteList.held_bytes counts it.
pub fn UnevenList.held_bytes(self) -> Size { @bytes.held_bytes() }

// The padding that its slot sizes waste on the values that it has now. It reads none of them.
pub fn UnevenList.wasted_bytes(self) -> i128 {
  claim terminates
  claim result == plan.waste(@plan().layouts_with(@bytes.kind_counts()), @plan().slot_sizes)

  @bytes.wasted_bytes()
}

// The plan that replan would give it. It reads none of the values.
pub fn UnevenList.best_plan(self, max_groups: Int) -> Plan fails PlanError {
  claim terminates
  claim fails == (max_groups < 1)
  claim if succeeds {
    result.is_revision_of(@plan(), @bytes.kind_counts(), max_groups)
  }

  @bytes.best_plan(max_groups)
}

pub inline fn UnevenList.get(self, index: Int) -> T? {
  claim terminates
  claim if 0 <= index < @size() {
    result is some(value) and is_unpacked(value, @bytes.at(index))
  } else {
    result is none
  }

  @bytes.read(T.sizes, index, (kind, payload) => T.unpack(kind, payload))
}

// Visits every value in order, with its position. It stops at the first visit that fails.
pub fn UnevenList.each<T: Packed, E>(self, visit: fn(Int, T) fails E) fails E {
  @bytes.walk(T.sizes, (index, kind, payload) => visit(index, T.unpack(kind, payload)))
}

// Like each, for the values of one kind. It unpacks no others.
pub fn UnevenList.each_of<T: Packed, E>(self, kind: Kind, visit: fn(Int, T) fails E) fails E {
  require kind < T.sizes.size

  with_constant(kind, T.sizes.size, constant => {
    @bytes.walk_of(
      T.sizes,
      constant,
      (index, _, payload) => visit(index, T.unpack(constant, payload)),
    )
  })
}

pub inline fn UnevenList.push(edit self, value: T) {
  claim terminates
  claim @bytes.is_inserted(old @bytes, old @size(), packed(value))

  packing = Packing { value }
  with_constant(kind_of(value), T.sizes.size, kind => @bytes.push_content(T.sizes, kind, packing))
}

// Replaces a value with one of any kind. No other value's position changes.
pub inline fn UnevenList.set(edit self, index: Int, value: T) {
  require 0 <= index < @size()
  claim terminates
  claim @bytes.is_replaced(old @bytes, index, packed(value))

  // What a caller sees. The value reads back, if unpack undoes pack, and no other one has changed.
  claim if is_unpacked(value, packed(value)) and @get(index) returns found {
    identical(found, some(value))
  }

  claim every other: Int {
    if other != index and @get(other) returns now and (old self).get(other) returns was {
      identical(now, was)
    }
  }

  with_constant(
    kind_of(value),
    T.sizes.size,
    kind => @bytes.set_content(T.sizes, index, kind, Packing { value }),
  )
}

// Adds a value before the one at index, or at the end.
pub fn UnevenList.insert(edit self, index: Int, value: T) {
  require 0 <= index <= @size()
  claim terminates
  claim @bytes.is_inserted(old @bytes, index, packed(value))

  @bytes.insert_content(T.sizes, index, kind_of(value), Packing { value })
}

pub fn UnevenList.remove(edit self, index: Int) -> ignorable T {
  require 0 <= index < @size()
  claim terminates
  claim @bytes.is_removed(old @bytes, index) and is_unpacked(result, (old @bytes).at(index))

  value = @get(index) else panic("the index is in range")
  @bytes.remove(index)
  value
}

pub fn UnevenList.pop(edit self) -> ignorable T? {
  spec last = old @size() - 1
  claim terminates
  claim @bytes.is_start_of(old @bytes, max(last, 0))
  claim if last >= 0 {
    result is some(value) and is_unpacked(value, (old @bytes).at(last))
  } else {
    result is none
  }

  if @is_empty() { none } else { @remove(@size() - 1) }
}

// Removes the values from start up to, but not including, end.
pub fn UnevenList.remove_range(edit self, start: Int, end: Int) {
  require 0 <= start <= end <= @size()
  claim terminates
  claim @bytes.is_range_removed(old @bytes, start, end)
  claim if start == end { identical(self, old self) }

  @bytes.remove_range(start, end)
}

// Keeps at most the first size values.
pub fn UnevenList.truncate(edit self, size: Int) {
  require size >= 0
  claim terminates
  claim @bytes.is_start_of(old @bytes, min(size, old @size()))

  @bytes.truncate(size)
}

// Gives keep each value in order, with the position that it had when the call began. It then
// removes those that were rejected, and returns how many. If keep fails, nothing is removed.
pub fn UnevenList.retain<T: Packed, E>(
  edit self,
  keep: fn(Int, T) -> Bool fails E,
) -> ignorable Size fails E {
  claim if fails { identical(self, old self) } else { result == old @size() - @size() }
  claim if succeeds { @bytes.is_thinned(old @bytes) }

  var rejected = Marks(@size())
  @each((index, value) => if not keep(index, value) { rejected.add(index) })
  @bytes.remove_marked(rejected)
}

// Like retain, for the values of one kind. It unpacks no others, and they all stay.
pub fn UnevenList.retain_of<T: Packed, E>(
  edit self,
  kind: Kind,
  keep: fn(Int, T) -> Bool fails E,
) -> ignorable Size fails E {
  require kind < T.sizes.size
  claim if fails { identical(self, old self) } else { result == old @size() - @size() }
  claim if succeeds { @bytes.is_thinned(old @bytes) }

  var rejected = Marks(@size())
  @each_of(kind, (index, value) => if not keep(index, value) { rejected.add(index) })
  @bytes.remove_marked(rejected)
}

// Takes the slot sizes that waste least on the values that it has now. If its own are as good, it
// keeps them, and copies nothing.
pub fn UnevenList.replan(edit self, max_groups: Int) fails PlanError {
  claim terminates
  claim fails == (max_groups < 1)
  claim if fails { identical(self, old self) }
  claim @bytes.is_start_of(old @bytes, old @size())
  claim if succeeds {
    @plan().is_revision_of((old self).plan(), (old @bytes).kind_counts(), max_groups)
  }

  claim if succeeds { identical(@plan(), (old self).best_plan(max_groups)) }

  @bytes.replan(max_groups)
}

inline fn kind_of<T: Packed>(value: T) -> Kind {
  kind = value.kind()
  if kind >= T.sizes.size {
    panic("a Packed type's kind has to be a position in its sizes")
  }

  kind
}

data Packing<T: Packed> { value: read T }

Packing<T: Packed> is Content {
  spec fn bytes(self, size: Size) -> [u8] { packed_in(@value, size) }

  // The slot may hold an earlier value, which would show through wherever pack writes nothing.
  inline fn write(self, edit payload: [u8]) {
    payload.fill(0)
    @value.pack(edit payload)
  }
}

// The claims above are written in terms of these definitions, which are never compiled.

// The plan has T's sizes and these counts, and no other choice of slot sizes wastes less on them.
pub spec fn UnevenList.is_planned_for(self, counts: [Int], max_groups: Int) -> Bool {
  layouts = @plan().layouts
  layouts.size == T.sizes.size
    and layouts.size == counts.size
    and (every kind, layout in layouts {
      layout.size == T.sizes[kind] and layout.count == counts[kind]
    })
    and @plan().is_optimal(max_groups)
}

// How many of the values are of each kind.
pub spec fn counts_in<T: Packed>(values: [T]) -> [Int] {
  range_list(0, T.sizes.size).map(kind => values.count(value => value.kind() == kind))
}

// What pack makes of this many zeros.
spec fn packed_in<T: Packed>(value: T, size: Size) -> [u8] {
  if size > Size.max_items() { return [] }
  var payload = List.filled(size, u8(0))
  value.pack(edit payload)
  payload
}

// A value's kind, and what its pack makes of that kind's size in zeros.
pub spec fn packed<T: Packed>(value: T) -> Value {
  Value { kind: value.kind(), payload: packed_in(value, T.sizes.get(value.kind()) else 0) }
}

// Whether unpack makes this value of what's stored.
pub spec fn is_unpacked<T: Packed>(value: T, stored: Value) -> Bool {
  is_read_from(value, stored, (kind, payload) => T.unpack(kind, payload))
}
