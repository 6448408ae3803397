// Times an UnevenList against a plain List of the same ten million events. It needs 2 GB of memory.

import random
import uneven { Kind, UnevenList }
import ../demo/events { Event, address_change, sample, scan, usual_counts }

const event_count = 10_000_000
const random_count = 2_000_000
const shift_count = 20

// Runs one job on both lists. Each returns a checksum, so that its work can't be skipped.
fn compare(job: Str, count: Int, on_uneven: fn() -> Int, on_plain: fn() -> Int) {
  start = Clock.monotonic()
  uneven_sum = on_uneven()
  middle = Clock.monotonic()
  plain_sum = on_plain()
  end = Clock.monotonic()
  if uneven_sum != plain_sum { panic("the two lists disagree") }

  Console.print(
    "{job.pad_end(28)}{time_for_each(middle - start, count)}{time_for_each(end - middle, count)}"
  )
}

fn time_for_each(total: Duration, count: Int) -> Text {
  ns = total.float_seconds() * 1e9 / F64(count)
  text = if ns < 1e5 { "{ns.to_fixed(1)} ns" } else { "{(ns / 1e6).to_fixed(2)} ms" }
  text.pad_start(12)
}

fn main() {
  var list = UnevenList<Event>.new(usual_counts, 3), plain = List<Event>(), rng = random.new(1)
  picks = List.filled_by(random_count, _ => rng.below(event_count))
  Console.print("{"".pad_end(28)}{"UnevenList".pad_start(12)}{"List".pad_start(12)}")

  compare(
    "push",
    event_count,
    () => {
      for number in 0..event_count { list.push(sample(u32(number))) }
      list.size()
    },
    () => {
      for number in 0..event_count { plain.push(sample(u32(number))) }
      plain.size
    },
  )

  pushed_bytes = list.held_bytes()

  compare(
    "read at random",
    random_count,
    () => picks.sum(index => Int((list.get(index) else panic("it's in range")).order())),
    () => picks.sum(index => Int(plain[index].order())),
  )

  compare(
    "change at random",
    random_count,
    () => {
      for number, index in picks { list.set(index, sample(u32(number))) }
      0
    },
    () => {
      for number, index in picks { plain[index] = sample(u32(number)) }
      0
    },
  )

  compare(
    "walk all",
    1,
    () => {
      var sum = 0
      list.each((_, event) => { sum += event.order() })
      sum
    },
    () => plain.sum(event => Int(event.order())),
  )

  compare(
    "walk the scans",
    1,
    () => sum_of_orders(list, scan),
    () => plain.sum(event => if event is :scanned(found) { Int(found.order) } else { 0 }),
  )

  compare(
    "walk the address changes",
    1,
    () => sum_of_orders(list, address_change),
    () => plain.sum(event => if event is :readdressed(found) { Int(found.order) } else { 0 }),
  )

  compare(
    "insert at random",
    shift_count,
    () => {
      for index in picks[..shift_count] { list.insert(index, sample(u32(index))) }
      list.size()
    },
    () => {
      for index in picks[..shift_count] { plain.insert(index, sample(u32(index))) }
      plain.size
    },
  )

  compare(
    "remove at random",
    shift_count,
    () => picks[shift_count..2 * shift_count].sum(index => Int(list.remove(index).order())),
    () => picks[shift_count..2 * shift_count].sum(index => Int(plain.remove(index).order())),
  )

  Console.print("bytes held after the pushes: {pushed_bytes.with_commas()}")
  Console.print("bytes held after the edits:  {list.held_bytes().with_commas()}")
}

fn sum_of_orders(list: UnevenList<Event>, kind: Kind) -> Int {
  var sum = 0
  list.each_of(kind, (_, event) => { sum += event.order() })
  sum
}
