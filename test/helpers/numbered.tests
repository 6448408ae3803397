// A ByteList on pages of the real size, whose events each carry a number. Every thousandth is of
// the largest kind, and the rest are of the smallest.

import uneven { ByteList, Kind, Layout, Plan }
import ./payloads { numbered_payload }

pub const numbered_sizes: List<Size> = [8, 16, 124]
pub const numbered_counts: List<Size> = [999, 0, 1]
pub const largest_kind: Kind = 2

fn kind_of(number: Int) -> Kind {
  if number % 1000 == 0 { largest_kind } else { 0 }
}

fn payload_of(number: Int) -> List<u8> { numbered_payload(number, numbered_sizes[kind_of(number)]) }

pub fn push_numbered(edit list: ByteList, number: Int) {
  list.push(kind_of(number), payload_of(number))
}

// The events from start up to end.
pub fn numbered_batch(start: Int, end: Int) -> List<u8> {
  var batch = List<u8>()
  for number in start..end {
    batch.push(kind_of(number))
    batch.extend(payload_of(number))
  }

  batch
}

// The events from 0 up to size, in the slots 8 and 124.
pub fn numbered_list(size: Int) -> ByteList {
  layouts =
    List.filled_by(3, kind => Layout { size: numbered_sizes[kind], count: numbered_counts[kind] })
  var list = ByteList(Plan(layouts, 2))
  for number in 0..size { push_numbered(edit list, number) }
  list
}

pub fn has_event(list: ByteList, index: Int, number: Int) -> Bool {
  list.get(index) is some(item)
    and item.kind == kind_of(number)
    and item.payload == payload_of(number)
}

// Expects it to have the events from start up to end, in order, and no others.
pub fn expect_events(list: ByteList, start: Int, end: Int) {
  expect list.size == end - start
  for index in 0..list.size { expect has_event(list, index, start + index) }
}

pub fn positions_of(list: ByteList, kind: Kind) -> List<Int> {
  var positions = List<Int>()
  list.each_of(kind, (index, _) => positions.push(index))
  positions
}
