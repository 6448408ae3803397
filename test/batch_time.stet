// Pushes ten million events in small and large batches, and checks that they read back as sent, and
// cost about what the same pushes do one at a time.

import uneven { ByteList, Kind, Layout, Plan }
import ./helpers/checks { check }
import ./helpers/costs { best_of, event_count, time_of }
import ./helpers/payloads { numbered_payload }

const sizes: List<Size> = [8, 0, 12, 124]

// Of every thousand events, this says which are of each kind.
table kind_at(turn: Int) -> Kind {
  0       => 3
  1..=50  => 2
  51..=99 => 1
  else    => 0
}

// All of the events as one batch, and where each of them starts, followed by the batch's end.
data Feed { bytes: List<u8> = [], starts: List<Size> = [0] }

fn Feed.new() -> Feed {
  var feed = Feed {}
  for index in 0..event_count {
    kind = kind_at(index % 1000)
    feed.bytes.push(kind)
    feed.bytes.extend(numbered_payload(index, sizes[kind]))
    feed.starts.push(feed.bytes.size)
  }

  feed
}

fn Feed.batch(self, start: Int, end: Int) -> [u8] { @bytes[@starts[start]..@starts[end]] }

fn empty_list() -> ByteList {
  ByteList(Plan(sizes.map(size => Layout { size, count: if size == 8 { 900 } else { 30 } }), 3))
}

fn time_to_fill(feed: Feed, fill: fn(edit ByteList)) -> Duration {
  best_of(3, () => {
    var list = empty_list()
    time = time_of(() => fill(edit list))
    check(list.size == event_count, "all the events arrive")
    for index in 0..event_count {
      item = list.get(index) else panic("it's in range")
      event = feed.batch(index, index + 1)
      check(item.kind == event[0] and item.payload == event[1..], "each is as it was sent")
    }

    time
  })
}

fn main() {
  feed = Feed()
  single_time = time_to_fill(
    feed,
    (edit list) => for index in 0..event_count {
      event = feed.batch(index, index + 1)
      list.push(event[0], event[1..]) catch _ { panic("the event fits") }
    },
  )

  Console.print("one at a time: {single_time}")
  for count in [5, 250_000, event_count] {
    time = time_to_fill(
      feed,
      (edit list) => for start in 0..event_count by count {
        pushed = list.push_batch(feed.batch(start, start + count)) catch _ { panic("they all fit") }
        check(pushed == count, "the answer is the batch's count")
      },
    )

    Console.print("{count.with_commas()} at a time: {time}")
    check(time < single_time * 3, "it costs about what single pushes do")
  }
}
