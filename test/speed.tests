// Events that are each a large share of a page, on pages of the real size.

import uneven { ByteList, Kind, Layout, Plan }
import ./helpers/work { steps_of }

const sizes: List<Size> = [8, 200_000, 201_000]

fn payload_of(kind: Kind, index: Int) -> List<u8> {
  var payload = List.filled(sizes[kind], u8.wrap(index))
  payload.store_le32(sizes[kind] - 4, u32(index))
  payload
}

fn steps_to_change(edit list: ByteList) -> Int {
  second = payload_of(1, 5)
  third = payload_of(2, 5)
  steps_of(
    () => for _ in 0..2000 {
      list.set(5, 1, second)
      list.set(5, 2, third)
    }
  )
}

test "one large event is cheap to change, though its page has others" {
  set_time_limit(120s)
  counts: List<Size> = [1_000_000, 1, 1]
  layouts = List.filled_by(3, kind => Layout { size: sizes[kind], count: counts[kind] })
  var list = ByteList(Plan(layouts, 3))
  for index in 0..200_000 { list.push(0, payload_of(0, index)) }
  alone = steps_to_change(edit list)

  list.set(1000, 1, payload_of(1, 1000))
  list.set(2000, 2, payload_of(2, 2000))
  expect steps_to_change(edit list) <= 10 * alone

  expect list.size == 200_000
  for index in 0..list.size {
    kind: Kind = match index {
      1000 => 1
      5 | 2000 => 2
      else => 0
    }

    expect list.get(index) is some(item)
      and item.kind == kind
      and item.payload == payload_of(kind, index)
  }
}
