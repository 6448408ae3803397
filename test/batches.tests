// What a batch pushes, and when it's refused.

import codec
import uneven { ByteList, Kind, Layout, Misfit, Plan }
import ./helpers/model {
  Few, FewBits, Groups, KnownKind, Modeled, Step, batch_of, list_with, size_of, take_step, value_of,
}
import ./helpers/numbered {
  expect_events, largest_kind, numbered_batch, numbered_list, positions_of, push_numbered,
}
import ./helpers/payloads { numbered_payload }

const a: Kind = 0
const d: Kind = 3

fn empty_list() -> ByteList {
  layouts: List<Layout> = [
    Layout { size: 2, count: 900 },
    Layout { size: 0, count: 50 },
    Layout { size: 4, count: 40 },
    Layout { size: 124, count: 10 },
  ]

  ByteList(Plan(layouts, 2))
}

// The bytes that are written as in "00 0a".
fn bytes(hex: Str) -> List<u8> { codec.from_hex(hex.replace(" ", "")) else panic("it's hex") }

// The events as in "0:0a0b 1:", with each kind before its payload.
fn shown(list: ByteList) -> Text {
  List
    .filled_by(list.size, index => {
      item = list.get(index) else panic("it's in range")
      "{item.kind}:{codec.hex(item.payload)}"
    })
    .join(" ")
}

test "batches are pushed on the end, and counted" {
  var list = empty_list()
  expect list.plan.slot_sizes == [4, 124] and list.plan.wasted_bytes == 2000

  expect list.push_batch(bytes("00 0a 0b 02 01 02 03 04 00 0c 0d")) == 3
  expect shown(list) == "0:0a0b 2:01020304 0:0c0d"
  expect positions_of(list, a) == [0, 2] and list.wasted_bytes() == 4

  seven = "0:0a0b 2:01020304 0:0c0d 1: 1: 0:0101 1:"
  expect list.push_batch(bytes("01 01 00 01 01 01")) == 4
  expect shown(list) == seven and list.wasted_bytes() == 18

  expect list.push_batch([]) == 0
  expect shown(list) == seven
}

test "a batch with a bad event is refused, and none of it is pushed" {
  var list = empty_list()
  list.push(a, bytes("0a 0b"))
  good = each("", "01", "00 0c 0d 02 01 02 03 04")
  expect list.push_batch(bytes("{good} 04 00 00")) fails :unknown_kind
  expect list.push_batch(bytes("{good} 02 01 02 03")) fails :wrong_size
  expect list.push_batch(bytes("{good} 00")) fails :wrong_size
  expect shown(list) == "0:0a0b" and list.wasted_bytes() == 2
}

test "a batch is refused for its first bad event" {
  var list = empty_list()
  expect list.push_batch(bytes("01 04 00")) fails :unknown_kind
  expect list.push_batch(bytes("01 00 04")) fails :wrong_size
}

fn payload_of(kind: Kind, serial: Int) -> List<u8> {
  numbered_payload(serial, if kind == d { 124 } else { 2 })
}

test "a large batch fills the last page and goes on to new ones" {
  set_time_limit(120s)
  var list = empty_list(), sent = List<(Kind, List<u8>)>(), batch = List<u8>()
  for serial in 0..65_535 {
    list.push(a, payload_of(a, serial))
    sent.push((a, payload_of(a, serial)))
  }

  for number in 0..200_000 {
    kind = if number % 1000 == 0 { d } else { a }
    payload = payload_of(kind, sent.size)
    batch.push(kind)
    batch.extend(payload)
    sent.push((kind, payload))
  }

  expect batch.size == 624_400
  expect list.push_batch(batch[..batch.size - 1]) fails :wrong_size
  expect list.size == 65_535

  expect list.push_batch(batch) == 200_000
  expect list.size == 265_535 and list.plan == empty_list().plan
  expect positions_of(list, d) == List.filled_by(200, number => 65_535 + 1000 * number)
  for index, event in sent {
    expect list.get(index).map(item => (item.kind, copy item.payload)) == event
  }
}

test "a batch goes on the end of a list that has been a queue" {
  var list = numbered_list(100)
  for number in 100..130 {
    push_numbered(edit list, number)
    list.remove(0)
  }

  expect list.push_batch(numbered_batch(130, 70_130)) == 70_000
  expect_events(list, 30, 70_130)
  expect positions_of(list, largest_kind) == List.filled_by(70, turn => 970 + 1000 * turn)
}

test "a batch may have any of 256 kinds" {
  var list = ByteList(Plan(List.filled(256, Layout { size: 1, count: 1 }), 2))
  expect list.push_batch(bytes("ff 07 00 ff")) == 2
  expect shown(list) == "255:07 0:ff"
}

test "a batch is refused if the plan has no kinds, or a kind that's larger than any batch" {
  var no_kinds = ByteList(Plan([], 1))
  expect no_kinds.push_batch([]) == 0
  expect no_kinds.push_batch([0]) fails :unknown_kind

  var huge = ByteList(Plan([Layout { size: 1 << 56, count: 0 }], 1))
  expect huge.push_batch([0, 1, 2]) fails :wrong_size
}

// The loop that a caller would write, which keeps what it pushed before a refusal.
fn push_singly(edit list: ByteList, batch: [u8]) -> Size fails Misfit {
  var rest = batch, count: Size = 0
  while rest.first() is some(kind) {
    payload = rest[1..].first_items(size_of(kind))
    list.push(kind, payload)
    rest = rest[1 + payload.size..]
    count += 1
  }

  count
}

// The batch is made of whole values, and may then be cut short, and have any bytes added.
test "a batch does what its single pushes do, or is refused as they are and changes nothing" (
  groups: Groups,
  bits: FewBits,
  steps: List<Step>,
  kinds: List<KnownKind>,
  cut: Few,
  added: List<u8>?,
) {
  var list = list_with(groups, bits), model = List<Modeled>()
  for serial, step in steps { take_step(edit list, edit model, step, serial) }
  whole = batch_of(List.filled_by(kinds.size, at => value_of(kinds[at], at)))
  batch = concat([whole[..max(whole.size - cut, 0)], added else []])

  before = copy list
  var singly = copy list
  count = push_singly(edit singly, batch) catch misfit {
    _ = list.push_batch(batch) catch refusal {
      expect refusal == misfit and list == before
      return
    }

    panic("the batch wasn't refused")
  }

  expect list.push_batch(batch) == count and list == singly
}
