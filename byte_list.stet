// A sequence of values that are each a kind and a payload of that kind's size.
//
// This file has the public calls, and what they claim. Its parts do the work on the pages.

part access, range_times, removal, replanning, proofs/byte_list

import ./batches { misfit_in, values_in }
import ./cells { Shape, best_shape }
import ./content { Content, Copied, Value, is_read_from }
import ./kinds { Kinds, are_constants_for }
import ./marks {
  Marks, none_are_marked_before, range_is_marked, unmarked_come_later, unmarked_keep_their_order,
}
import ./page { Page, around, only_slots_matter, stored }
import ./peaks { NewPage, pages_without, peak_in_closing, peak_in_copying }
import ./plan { Kind, Plan, PlanError, waste }
import ./ring { PageBits, Spot }
import ./visits { Progress, Walk, any_kind, finish }

// A value in a ByteList. The payload is borrowed from the list.
pub data Item { kind: Kind, payload: [u8] }

// Why a value can't be stored.
pub type Misfit = unknown_kind | wrong_size

Misfit is Shown {
  fn text(self) -> Text {
    match self {
      :unknown_kind => "the plan has no such kind"
      :wrong_size => "the payload isn't the size of its kind"
    }
  }
}

pub type ByteList {
  pub readonly plan: Plan,
  pub readonly size: Size = 0,
  pages: List<Page> = [],
  page_bits: PageBits,
  first_shape: Shape,  // What the plan's counts suggest for the first page.
}
  claim @first_shape.suits(@plan)
  claim every page in @pages {
    page.is_sound(@plan) and page.ring.capacity() == 1 << @page_bits
  }
  // Every page but the last is full, and none is empty, so a position's high bits are its page.
  claim @size <= start_of(@pages.size, @page_bits) < @size + (1 << @page_bits)
  claim every number, page in @pages {
    page.ring.size == min(1 << @page_bits, @size - start_of(number, @page_bits))
  }
  // Only planning again changes its plan.
  claim every method except [replan] { identical(@plan, old @plan) }
  claim every method { @page_bits == old @page_bits }

pub fn ByteList.new(take plan: Plan) -> ByteList {
  claim terminates
  claim identical(result.plan, plan) and result.size == 0

  ByteList.with_pages(plan, 16)
}

fn ByteList.with_pages(take plan: Plan, page_bits: PageBits) -> ByteList {
  first_shape = first_shape_for(plan)
  ByteList { plan, page_bits, first_shape }
}

fn first_shape_for(plan: Plan) -> Shape {
  best_shape(plan, plan.layouts.map(layout => layout.count))
}

pub fn ByteList.is_empty(self) -> Bool { @size == 0 }

pub inline fn ByteList.get(self, index: Int) -> Item? {
  claim never panics
  claim terminates
  claim (result is not none) == (0 <= index < @size)
  claim if result is some(item) {
    item.kind == @at(index).kind and item.payload == @at(index).payload
  }

  if not (0 <= index < @size) { return none }
  proof index_is_in_a_page(self, index)
  page = @pages[@page_of(index)]
  spot = page.ring.spot(index)
  kind = page.kind(Kinds(@plan), spot)
  Item { kind, payload: page.payload(Kinds(@plan), spot, kind) }
}

// Visits every value in order, with its position. It stops at the first visit that fails.
pub fn ByteList.each<E>(self, visit: fn(Int, Item) fails E) fails E {
  claim never panics
  claim if succeeds { ByteList.walk(self) returned _ }
  claim ByteList.walk.calls.size <= 1 except [visit]

  @walk([], (index, kind, payload) => visit(index, Item { kind, payload }))
}

// Visits the payloads of one kind in order, with their positions. It skips each page that has none.
pub fn ByteList.each_of<E>(self, kind: Kind, visit: fn(Int, [u8]) fails E) fails E {
  require kind < @plan.layouts.size
  claim never panics
  claim if succeeds { ByteList.walk_of(self, _, kind) returned _ }
  claim ByteList.walk_of.calls.size <= 1 except [visit]

  @walk_of([], kind, (index, _, payload) => visit(index, payload))
}

pub fn ByteList.count_of(self, kind: Kind) -> Size {
  require kind < @plan.layouts.size
  claim never panics
  claim terminates
  claim result == @count_before(@size, kind)

  var count: Size = 0
  for number, page in @pages {
    invariant count == @count_before(min(start_of(number, @page_bits), @size), kind)

    proof page_adds_its_count(self, kind, number, page.ring.size)
    count += page.count_of(@plan, kind)
  }

  count
}

// The memory in its slots, cells, tags and rosters, including vacant slots and room for more. It
// leaves out each page's header, and the spare room in its tags, rosters and lists of vacant slots.
pub fn ByteList.held_bytes(self) -> Size { @pages.sum(page => page.held_bytes(@plan)) }

// The padding that its slot sizes waste on the values that it has now. It reads none of them.
pub fn ByteList.wasted_bytes(self) -> i128 {
  claim terminates
  claim result == waste(@plan.layouts_with(@kind_counts()), @plan.slot_sizes)

  @plan.with_counts(@counts()).wasted_bytes
}

// The plan that replan would give it. It reads none of the values.
pub fn ByteList.best_plan(self, max_groups: Int) -> Plan fails PlanError {
  claim terminates
  claim fails == (max_groups < 1)
  claim if succeeds { result.is_revision_of(@plan, @kind_counts(), max_groups) }

  @plan.revised(@counts(), max_groups)
}

pub fn ByteList.push(edit self, kind: Kind, payload: [u8]) fails Misfit {
  claim terminates
  claim fails == not (old self).fits(kind, payload)
  claim if fails { identical(self, old self) }
  claim if succeeds { @is_inserted(old self, old @size, Value { kind, payload }) }

  @check_fit(kind, payload)
  @push_content([], kind, Copied { source: payload })
}

// Pushes each value in a batch, and returns how many. A value there is one byte for its kind, and
// then its payload. If any of them is refused, none is pushed.
pub fn ByteList.push_batch(edit self, batch: [u8]) -> ignorable Size fails Misfit {
  spec values = values_in(batch, old @plan.layouts)

  claim terminates
  claim match misfit_in(batch, old @plan.layouts) {
    some(:unknown_kind) => fails :unknown_kind
    some(:wrong_size) => fails :wrong_size
    none => succeeds and result == values.size and @is_extended(old self, values)
  }

  claim if fails or batch.is_empty() { identical(self, old self) }

  count = @check_batch(batch)
  var start = 0
  while start < batch.size {
    // The check has shown that all the rest fit.
    invariant 0 <= start <= batch.size and misfit_in(batch[start..], @plan.layouts) is none
    invariant identical(@plan, old @plan) and 0 <= @size - old @size <= values.size
    invariant values_in(batch[start..], @plan.layouts) == values[@size - old @size..]
    invariant @is_extended(old self, values[..@size - old @size])
    decreases batch.size - start

    kind = batch[start]
    end = start + 1 + @plan.layouts[kind].size
    @push_content([], kind, Copied { source: batch[start + 1..end] })
    start = end
  }

  count
}

// Replaces a value with one of any kind. No other value's position changes.
pub fn ByteList.set(edit self, index: Int, kind: Kind, payload: [u8]) fails Misfit {
  require 0 <= index < @size
  claim terminates
  claim fails == not (old self).fits(kind, payload)
  claim if fails { identical(self, old self) }
  claim if succeeds { @is_replaced(old self, index, Value { kind, payload }) }

  @check_fit(kind, payload)
  @set_content([], index, kind, Copied { source: payload })
}

// Adds a value before the one at index, or at the end. It shifts up to half of that page, and hands
// one value on from each page to the next.
pub fn ByteList.insert(edit self, index: Int, kind: Kind, payload: [u8]) fails Misfit {
  require 0 <= index <= @size
  claim terminates
  claim fails == not (old self).fits(kind, payload)
  claim if fails { identical(self, old self) }
  claim if succeeds { @is_inserted(old self, index, Value { kind, payload }) }

  @check_fit(kind, payload)
  @insert_content([], index, kind, Copied { source: payload })
}

// Removes a value and closes the gap, which costs as much as inserting it there.
pub fn ByteList.remove(edit self, index: Int) {
  require 0 <= index < @size
  claim terminates
  claim @is_removed(old self, index)

  @remove_value(index)
  @trim()
}

// Removes the values from start up to, but not including, end.
pub fn ByteList.remove_range(edit self, start: Int, end: Int) {
  require 0 <= start <= end <= @size
  claim terminates
  claim @is_range_removed(old self, start, end)
  claim if start == end { identical(self, old self) }

  if start == end { return }

  // removal.stet describes each of these ways.
  if end == @size {
    @remove_end(start)
  } else if @is_short_range(start, end) {
    @remove_short_range(start, end)
  } else {
    @remove_long_range(start, end)
  }
}

// Keeps at most the first size values.
pub fn ByteList.truncate(edit self, size: Int) {
  require size >= 0
  claim terminates
  claim @is_start_of(old self, min(size, old @size))

  if size < @size { @remove_end(size) }
}

// Gives keep each value in order, with the position that it had when the call began. It then
// removes those that were rejected, and returns how many. If keep fails, nothing is removed.
pub fn ByteList.retain<E>(edit self, keep: fn(Int, Item) -> Bool fails E) -> ignorable Size
    fails E {
  claim if fails { identical(self, old self) } else { result == old @size - @size }
  claim if succeeds { @is_thinned(old self) }
  claim if succeeds { ByteList.walk(old self) returned _ }
  claim ByteList.walk.calls.size <= 1 except [keep]

  var rejected = Marks(@size)
  @walk([], (index, kind, payload) => {
    if not keep(index, Item { kind, payload }) { rejected.add(index) }
  })

  @remove_marked(rejected)
}

// Like retain, for the payloads of one kind. All other values stay.
pub fn ByteList.retain_of<E>(
  edit self,
  kind: Kind,
  keep: fn(Int, [u8]) -> Bool fails E,
) -> ignorable Size fails E {
  require kind < @plan.layouts.size
  claim if fails { identical(self, old self) } else { result == old @size - @size }
  claim if succeeds { @is_thinned(old self) }
  claim if succeeds { ByteList.walk_of(old self, _, kind) returned _ }
  claim ByteList.walk_of.calls.size <= 1 except [keep]

  var rejected = Marks(@size)
  @walk_of([], kind, (index, _, payload) => if not keep(index, payload) { rejected.add(index) })
  @remove_marked(rejected)
}

// Takes the slot sizes that waste least on the values that it has now. If its own are as good, it
// keeps them, and copies nothing.
pub fn ByteList.replan(edit self, max_groups: Int) fails PlanError {
  claim terminates
  claim fails == (max_groups < 1)
  claim if fails { identical(self, old self) }
  claim @is_start_of(old self, old @size)
  claim if succeeds {
    @plan.is_revision_of(old @plan, (old self).kind_counts(), max_groups)
  }

  claim if succeeds { identical(@plan, (old self).best_plan(max_groups)) }
  claim if @plan.slot_sizes == old @plan.slot_sizes { identical(@pages, old @pages) }

  plan = @best_plan(max_groups)
  if plan.slot_sizes != @plan.slot_sizes { replan_pages(edit @pages, @plan, plan) }
  proof pages_were_replanned(old self, @pages, plan)
  @first_shape = first_shape_for(plan)
  @plan = plan
}

fn ByteList.counts(self) -> List<Size> {
  claim result == @kind_counts()

  List.filled_by(@plan.layouts.size, kind => @count_of(Kind(kind)))
}

fn ByteList.check_fit(self, kind: Kind, payload: [u8]) fails Misfit {
  layout = @plan.layouts.get(kind) else fail :unknown_kind
  if payload.size != layout.size { fail :wrong_size }
}

// Returns how many values the batch has, or fails at the first that doesn't fit.
fn ByteList.check_batch(self, batch: [u8]) -> Size fails Misfit {
  claim match misfit_in(batch, @plan.layouts) {
    some(:unknown_kind) => fails :unknown_kind
    some(:wrong_size) => fails :wrong_size
    none => succeeds and result == values_in(batch, @plan.layouts).size
  }

  var count: Size = 0, start = 0
  while start < batch.size {
    invariant count + values_in(batch[start..], @plan.layouts).size
      == values_in(batch, @plan.layouts).size

    layout = @plan.layouts.get(batch[start]) else fail :unknown_kind
    start += 1 + layout.size
    if start > batch.size { fail :wrong_size }
    count += 1
  }

  count
}

fn ByteList.page_size(self) -> Size { 1 << @page_bits }

fn ByteList.page_of(self, index: Size) -> Size { index >> @page_bits }

inline fn ByteList.page_start(self, number: Size) -> Int { number << @page_bits }

fn ByteList.place_in_page(self, index: Size) -> Size { index & (@page_size() - 1) }

// The claims above are written in terms of these definitions, which are never compiled.

// The value at a position, which is what get returns.
pub spec fn ByteList.at(self, index: Int) -> Value { value_among(@pages, @plan, @page_bits, index) }

spec fn ByteList.values(self) -> [Value] {
  opaque

  claim result.size == @size and every index, value in result { value == @at(index) }

  range_list(0, @size).map(index => @at(index))
}

// How many of the values before a position are of this kind.
pub spec fn ByteList.count_before(self, end: Int, kind: Int) -> Int {
  range_list(0, end).count(index => @at(index).kind == kind)
}

// How many values it has of each kind.
pub spec fn ByteList.kind_counts(self) -> [Size] {
  range_list(0, @plan.layouts.size).map(kind => Size(@count_before(@size, kind)))
}

// These say what a plain list would be after each kind of edit.

pub spec fn ByteList.is_replaced(self, before: ByteList, index: Int, value: Value) -> Bool {
  @size == before.size and every i in 0..@size {
    @at(i) == if i == index { value } else { before.at(i) }
  }
}

pub spec fn ByteList.is_inserted(self, before: ByteList, index: Int, value: Value) -> Bool {
  @size == before.size + 1 and every i in 0..@size {
    @at(i) == if i < index { before.at(i) } else if i == index { value } else { before.at(i - 1) }
  }
}

pub spec fn ByteList.is_extended(self, before: ByteList, values: [Value]) -> Bool {
  @size == before.size + values.size and every i in 0..@size {
    @at(i) == if i < before.size { before.at(i) } else { values[i - before.size] }
  }
}

pub spec fn ByteList.is_removed(self, before: ByteList, index: Int) -> Bool {
  @size == before.size - 1 and every i in 0..@size {
    @at(i) == before.at(if i < index { i } else { i + 1 })
  }
}

pub spec fn ByteList.is_range_removed(self, before: ByteList, start: Int, end: Int) -> Bool {
  @size == before.size - (end - start) and every i in 0..@size {
    @at(i) == before.at(if i < start { i } else { i + end - start })
  }
}

pub spec fn ByteList.is_start_of(self, before: ByteList, size: Int) -> Bool {
  @size == size and every i in 0..@size { @at(i) == before.at(i) }
}

// It has the other's values from start on, in the same slots and size of page.
spec fn ByteList.is_end_of(self, before: ByteList, start: Int) -> Bool {
  identical(@plan, before.plan)
    and @page_bits == before.page_bits
    and @is_range_removed(before, 0, start)
}

// It has the values that the other had before end, in order, apart from the marked ones.
spec fn ByteList.is_without(self, before: ByteList, marks: Marks, end: Int) -> Bool {
  @size == marks.kept_before(end) and every i in 0..end {
    marks.is_marked(i) or @at(marks.kept_before(i)) == before.at(i)
  }
}

// It has some of the other's values, in order, and nothing else.
pub spec fn ByteList.is_thinned(self, before: ByteList) -> Bool {
  any marks: Marks { @is_without(before, marks, before.size) }
}

pub spec fn ByteList.fits(self, kind: Kind, payload: [u8]) -> Bool {
  kind < @plan.layouts.size and payload.size == @plan.layouts[kind].size
}
