import ./test/helpers/checks { check_reads_like }

type Note = List<u8> where it.size <= 20 and not it.has(0)
type Event = closed | scanned(u16) | weighed(u32) | noted(Note)

Event is Packed {
  sizes = [0, 2, 4, 20]

  fn kind(self) -> Kind {
    match self {
      :closed => 0
      :scanned(_) => 1
      :weighed(_) => 2
      :noted(_) => 3
    }
  }

  // A short note relies on the zeros after it.
  fn pack(self, edit payload: [u8]) {
    match self {
      :closed => {}
      :scanned(station) => payload.store_le16(0, station)
      :weighed(grams) => payload.store_le32(0, grams)
      :noted(note) => payload[..note.size].copy_from(note)
    }
  }

  fn unpack(kind: Kind, payload: [u8]) -> Event {
    match kind {
      0 => :closed
      1 => :scanned(payload.load_le16(0))
      2 => :weighed(payload.load_le32(0))
      else => :noted(copy payload[..payload.find_or_end(0)])
    }
  }
}

fn expect_same<T: Packed + Equal + Copy>(list: UnevenList<T>, model: [T]) {
  expect check_reads_like(list, model.size, index => model[index]) succeeds
}

type KnownKind = u8 where it < 4
type Groups = Int where 1 <= it <= 4

type Step =
  | push(Event)
  | set(u8, Event)
  | insert(u8, Event)
  | remove(u8)
  | pop
  | truncate(u8)
  | remove_range(u8, u8)
  | retain(u8)
  | retain_of(KnownKind, u8)
  | replan(Groups)

fn keeps(pattern: u8, index: Int) -> Bool { (pattern >> (index % 8)) & 1 == 0 }

fn model_with(model: [Event], is_kept: fn(Int) -> Bool) -> List<Event> {
  List.filled_by(model.size, index => index).filter(is_kept).map(index => model[index])
}

test "it reads like a plain list given the same edits" (
  groups: Groups,
  start: List<Event>,
  steps: List<Step>,
) {
  var list = UnevenList.of(start, groups), model = copy start
  expect_same(list, model)
  for step in steps {
    match step {
      :push(event) => {
        list.push(event)
        model.push(event)
      }
      :set(pick, event) => if not model.is_empty() {
        list.set(Int(pick) % model.size, event)
        model[Int(pick) % model.size] = event
      }
      :insert(pick, event) => {
        list.insert(Int(pick) % (model.size + 1), event)
        model.insert(Int(pick) % (model.size + 1), event)
      }
      :remove(pick) => if not model.is_empty() {
        index = Int(pick) % model.size
        expect list.remove(index) == model.remove(index)
      }
      :pop => expect list.pop() == model.pop()
      :truncate(size) => {
        list.truncate(size)
        model.truncate(size)
      }
      :remove_range(pick, length) => {
        first = Int(pick) % (model.size + 1)
        end = first + Int(length) % (model.size - first + 1)
        list.remove_range(first, end)
        model.remove_range(first, end)
      }
      :retain(pattern) => {
        kept = model_with(model, index => keeps(pattern, index))
        removed = list.retain((index, event) => {
          expect event == model[index]
          keeps(pattern, index)
        })

        expect removed == model.size - kept.size
        model = kept
      }
      :retain_of(kind, pattern) => {
        kept = model_with(model, index => model[index].kind() != kind or keeps(pattern, index))
        removed = list.retain_of(kind, (index, event) => {
          expect event == model[index] and event.kind() == kind
          keeps(pattern, index)
        })

        expect removed == model.size - kept.size
        model = kept
      }
      :replan(max_groups) => {
        list.replan(max_groups)
        best = UnevenList.of(model, max_groups).plan()
        expect list.plan().layouts == best.layouts and list.wasted_bytes() == best.wasted_bytes
      }
    }

    expect_same(list, model)
  }
}

test "the slot sizes follow the counts, whether they're given or counted" {
  expect UnevenList<Event>.new([1000, 1, 1, 1], 2).plan().slot_sizes == [0, 20]

  events: List<Event> = [:closed, :scanned(1), :scanned(2), :weighed(3)]
  list = UnevenList.of(events, 3)
  expect list.plan().layouts.map(layout => layout.count) == [1, 2, 1, 0]
  expect list.plan().slot_sizes == [2, 4, 20] and list.plan().wasted_bytes == 2
  expect UnevenList.of(events, 0) fails :no_groups
}

test "an earlier value never shows through the one that takes its slot" {
  var list = UnevenList<Event>.new([1, 1, 1, 1], 1)
  long = Event.noted(copy "leave at the door".bytes)
  short = Event.noted(copy "hold".bytes)
  list.push(long)
  match each(0..3) {
    0 => list.set(0, short)
    1 => {
      list.pop()
      list.push(short)
    }
    else => {
      list.pop()
      list.insert(0, short)
    }
  }

  expect_same(list, [short])
}

// More kinds than get a copy of the code each. A reading's kind is also its size.
data Reading { kind: ReadingKind, byte: u8 }

type ReadingKind = u8 where it < 11

Reading is Packed {
  sizes = [0, 1, 2, 3, 4, 5, 6, 7, 8, 9, 10]

  fn kind(self) -> Kind { @kind }

  fn pack(self, edit payload: [u8]) { payload.fill(@byte) }

  fn unpack(kind: Kind, payload: [u8]) -> Reading {
    expect payload.size == kind and payload.all(byte => byte == payload[0])
    Reading { kind, byte: payload.first() else 0 }
  }
}

fn reading(kind: Int, serial: Int) -> Reading {
  Reading { kind: Kind(kind), byte: if kind == 0 { 0 } else { u8.wrap(serial) } }
}

test "any of many kinds can be the usual one" {
  usual = each(0..11)
  var model = List.filled_by(700, at => reading(if at % 7 == 0 { at % 11 } else { usual }, at))
  var list = UnevenList.of(model, each(2, 11))
  for at in 0..700 by 31 {
    model[at] = reading(at % 11, at + 1)
    list.set(at, model[at])
  }

  for index in [-1, 700, 1024, 65_536, Int.min_value(), Int.max_value()] {
    expect list.get(index) is none
  }

  expect_same(list, model)
}

data Stopped { index: Int }

test "a walk stops at its closure's first failure" {
  // Kind 0 is the usual one, 1 is frequent, and 2 is rare enough to be listed first.
  model = List.filled_by(700, at => reading(if at % 100 == 50 { 2 } else { at % 4 / 3 }, at))
  list = UnevenList.of(model, 3)
  wanted = each(none, some(Kind(0)), some(Kind(1)), some(Kind(2)))
  due = List.filled_by(700, at => at).filter(at => wanted is none or model[at].kind == wanted)
  count = each(1, 4, due.size)
  var visited = List<Int>()
  expect walk(list, wanted, index => {
    visited.push(index)
    if visited.size == count { fail Stopped { index } }
  }) fails Stopped { .. }

  expect visited == due[..count]
}

fn walk(list: UnevenList<Reading>, wanted: Kind?, visit: fn(Int) fails Stopped) {
  if wanted is some(kind) {
    list.each_of(kind, (index, _) => visit(index))
  } else {
    list.each((index, _) => visit(index))
  }
}

// As many kinds as there can be.
data Signal { kind: Kind, level: u8 }

Signal is Packed {
  sizes = List.filled_by(256, kind => Size(1 + kind % 7))

  fn kind(self) -> Kind { @kind }

  fn pack(self, edit payload: [u8]) { payload[payload.size - 1] = @level }

  fn unpack(kind: Kind, payload: [u8]) -> Signal { Signal { kind, level: payload[kind % 7] } }
}

test "each of 256 kinds is walked and counted by itself" {
  model = List.filled_by(600, at => Signal { kind: u8.wrap(at * 5), level: u8.wrap(at / 3) })
  expect_same(UnevenList.of(model, 3), model)
}
