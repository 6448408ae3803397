// The two lists whose edits the scripts time. Each event carries the number that it was made from.

import uneven { ByteList, Layout, Plan, UnevenList }
import ../../demo/events { Event, sample, usual_counts }
import ./checks { check, check_reads_like }
import ./costs { best_of }

pub trait EventLog: Owned + Copy {
  empty() -> Self
  size(self) -> Size
  push(edit self, number: Int)
  insert(edit self, index: Int, number: Int)
  remove(edit self, index: Int)
  remove_range(edit self, start: Int, end: Int)

  // Checks reads, counts and walks against the number that each position should have.
  check_events(self, size: Int, number_at: fn(Int) -> Int)
}

pub fn filled<L: EventLog>(size: Int) -> L {
  var log = L.empty()
  for number in 0..size { log.push(number) }
  log
}

// Each run is on a list of its own. It goes by the clock, since time_of counts whole milliseconds.
pub fn time_on<L: EventLog>(size: Int, job: fn(edit L), check_result: fn(L)) -> Duration {
  best_of(5, () => {
    var log = filled<L>(size)
    start = Clock.monotonic()
    job(edit log)
    time = Clock.monotonic() - start
    check_result(log)
    time
  })
}

// The demo's events, in three groups.
pub type DemoLog { list: UnevenList<Event> }

pub DemoLog is EventLog {
  fn empty() -> DemoLog {
    DemoLog { list: UnevenList<Event>.new(usual_counts, 3) catch _ { panic("it's a good plan") } }
  }

  fn size(self) -> Size { @list.size() }

  fn push(edit self, number: Int) { @list.push(sample(u32(number))) }

  fn insert(edit self, index: Int, number: Int) { @list.insert(index, sample(u32(number))) }

  fn remove(edit self, index: Int) { @list.remove(index) }

  fn remove_range(edit self, start: Int, end: Int) { @list.remove_range(start, end) }

  fn check_events(self, size: Int, number_at: fn(Int) -> Int) {
    check_reads_like(@list, size, index => sample(u32(number_at(index))))
  }
}

// Events of 64 bytes, which take the widest cells that there are.
pub type WideLog { list: ByteList }

fn wide(number: Int) -> [u8; 64] {
  var payload = [u8.wrap(number); 64]
  payload.store_le32(60, u32(number))
  payload
}

pub WideLog is EventLog {
  fn empty() -> WideLog {
    layouts = [Layout { size: 64, count: 1000 }, Layout { size: 124, count: 1 }]
    WideLog { list: ByteList(Plan(layouts, 2) catch _ { panic("it's a good plan") }) }
  }

  fn size(self) -> Size { @list.size }

  fn push(edit self, number: Int) {
    @list.push(0, wide(number)) catch _ { panic("it fits") }
  }

  fn insert(edit self, index: Int, number: Int) {
    @list.insert(index, 0, wide(number)) catch _ { panic("it fits") }
  }

  fn remove(edit self, index: Int) { @list.remove(index) }

  fn remove_range(edit self, start: Int, end: Int) { @list.remove_range(start, end) }

  fn check_events(self, size: Int, number_at: fn(Int) -> Int) {
    check(@list.size == size and @list.count_of(0) == size, "it has the right length and counts")
    for index in 0..size {
      check(@list.get(index)?.payload == wide(number_at(index)), "each event reads back")
    }

    // These walks are proved not to panic, so their closures only take notes.
    var visited = List<(Int, u32?)>(), walked = List<(Int, u32?)>()
    @list.each((index, item) => visited.push((index, item.payload.le32(60))))
    @list.each_of(0, (index, payload) => walked.push((index, payload.le32(60))))
    expected = List.filled_by(size, index => (index, some(u32(number_at(index)))))
    check(visited == expected and walked == expected, "the walks give every event in order")
  }
}
