// Plans again for lists of millions of events, and checks what each call costs.

import uneven { ByteList, Kind, Layout, Plan, UnevenList }
import ../demo/events { Event, Scan, Weighing }
import ./helpers/checks { check }
import ./helpers/costs { check_cost, event_count, megabyte, replan }
import ./helpers/payloads { numbered_payload }

// Of every thousand events, 100 are of kind 0, 10 of kind 1, 880 of kind 2 and 10 of kind 3.
table drifted_kind(turn: Int) -> Kind {
  0..=99    => 0
  100..=109 => 1
  110..=989 => 2
  else      => 3
}

fn drifted_list_shrinks() {
  layouts: List<Layout> = [
    Layout { size: 8, count: 900 },
    Layout { size: 16, count: 90 },
    Layout { size: 40, count: 1 },
    Layout { size: 124, count: 9 },
  ]

  var list = ByteList(Plan(layouts, 3))
  for index in 0..2_000_000 {
    kind = drifted_kind(index % 1000)
    list.push(kind, numbered_payload(index, layouts[kind].size))
  }

  check(list.held_bytes() > 200 * megabyte, "the old slots are too large")
  check_cost("plan a drifted list again", list.held_bytes(), () => {
    list.replan(3) catch _ { panic("there's at least one group") }
    list.held_bytes()
  })

  check(list.held_bytes() < 100 * megabyte and list.size == 2_000_000, "the new slots fit")
  for index in 0..list.size {
    kind = drifted_kind(index % 1000)
    item = list.get(index) else panic("it's in range")
    check(
      item.kind == kind and item.payload == numbered_payload(index, layouts[kind].size),
      "it's kept",
    )
  }
}

// The scans' slots grow from 8 bytes to 12, which takes 32 MB, and the weighings' shrink from 124.
fn early_pages_grow_and_late_ones_shrink() {
  var list = UnevenList<Event>.new([1000, 0, 0, 0, 1], 2)
  for number in 0..event_count { list.push(scan_or_weighing(u32(number))) }
  check(list.plan().slot_sizes == [8, 124], "it's planned for scans")
  replan(edit list, 2)
  check(list.plan().slot_sizes == [12, 124], "it's planned for weighings too")
  list.each((index, event) => check(event == scan_or_weighing(u32(index)), "it's kept"))
}

fn scan_or_weighing(order: u32) -> Event {
  if order < 8_000_000 { return :scanned(Scan { order, station: 1, minute: 2 }) }
  :weighed(Weighing { order, scale: 3, grams: 4 })
}

fn main() {
  drifted_list_shrinks()
  early_pages_grow_and_late_ones_shrink()
}
