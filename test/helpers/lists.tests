// ByteLists for the tests of memory and speed, whose payloads don't matter.

import ../../byte_list { ByteList, list_with_pages }
import ../../plan { Kind, Layout, Plan }

// These are on each side of a locator's size, and of the widest cell's.
pub const edge_sizes: List<Size> = [0, 1, 2, 3, 8, 12, 63, 64, 65, 700]

pub fn push_many(edit list: ByteList, kind: Kind, count: Int) {
  payload = List.filled(list.plan.layouts[kind].size, u8(1))
  for _ in 0..count { list.push(kind, payload) }
}

pub fn two_kinds(small: Size, large: Size) -> ByteList {
  ByteList(Plan([Layout { size: small, count: 1 }, Layout { size: large, count: 1 }], 2))
}

// Two kinds that take turns, in runs of some length, for some number of values.
pub data Phase { kinds: [Kind; 2], run: Int, offset: Int, size: Int }

pub fn list_in_runs(phases: [Phase]) -> ByteList {
  layouts = [24, 32, 64, 70].map(size => Layout { size, count: 1 })
  var list = list_with_pages(Plan(layouts, 4) catch _ { panic("it's a good plan") }, 10)
  payload = [u8(1); 70]
  for phase in phases {
    for at in 0..phase.size {
      kind = phase.kinds[(at + phase.offset) / phase.run % 2]
      list.push(kind, payload[..layouts[kind].size]) catch _ { panic("it fits") }
    }
  }

  list
}
