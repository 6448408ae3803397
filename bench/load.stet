// Times a fulfillment system's day, as an ordinary caller would write it: the events are pushed,
// read, changed, walked, inserted and removed. Its arguments are the number of events and of
// rounds. Two builds that give the same answers print the same checksum.

import random
import uneven { UnevenList }
import ../demo/events { Event, address_change, sample, scan, usual_counts }

// A number that depends on each of the event's fields.
fn digest(event: Event) -> u64 {
  match event {
    :scanned(found) => u64(found.order) + u64(found.station) + u64(found.minute)
    :canceled(order) => u64(order)
    :weighed(found) => u64(found.order) + u64(found.scale) + u64(found.grams)
    :shipped(found) => found.tracking +% (u64(found.order) + u64(found.carrier))
    :readdressed(found) => u64(found.order) + u64(found.address.find_or_end(0))
  }
}

// The time that each job took, over all the rounds.
type Times { jobs: Map<Text, Duration> = Map(), checksum: u64 = 0 }

fn Times.add(edit self, job: Str, run: fn() -> u64) {
  start = Clock.monotonic()
  @checksum = @checksum *% 31 +% run()
  @jobs.get_or_insert(job, 0s) += Clock.monotonic() - start
}

// Returns the bytes that the list holds at the end.
fn run_round(edit times: Times, count: Int, seed: Int) -> Size {
  var log = UnevenList<Event>.new(usual_counts, 3), rng = random.new(seed)

  times.add("push", () => {
    for number in 0..count { log.push(sample(u32(number))) }
    u64(log.size())
  })

  times.add("read", () => {
    var sum: u64 = 0
    for _ in 0..count / 2 {
      sum +%= digest(log.get(rng.below(count)) else panic("it's in range"))
    }

    sum
  })

  // Two samples are of different kinds about one time in five.
  times.add("change", () => {
    for number in count..count + count / 4 { log.set(rng.below(count), sample(u32(number))) }
    u64(log.count_of(scan))
  })

  times.add("walk all", () => {
    var sum: u64 = 0
    for _ in 0..10 {
      log.each((index, event) => { sum +%= digest(event) ^ u64.wrap(index) })
    }

    sum
  })

  times.add("walk the scans", () => {
    var sum: u64 = 0
    for _ in 0..10 {
      log.each_of(scan, (index, event) => { sum +%= digest(event) ^ u64.wrap(index) })
    }

    sum
  })

  times.add("walk the address changes", () => {
    var sum: u64 = 0
    for _ in 0..100 {
      log.each_of(address_change, (index, event) => { sum +%= digest(event) ^ u64.wrap(index) })
    }

    sum
  })

  times.add("insert and remove", () => {
    var sum: u64 = 0
    for number in 0..min(count, 300) {
      log.insert(rng.below(count + 1), sample(u32(number)))
      sum +%= digest(log.remove(rng.below(count + 1)))
    }

    sum
  })

  log.held_bytes()
}

fn number_at(position: Int, default: Int) -> Int {
  args = Env.args()
  arg = args.get(position) else return default
  arg.to_int() else panic("the arguments are the number of events and of rounds")
}

fn main() {
  count = number_at(0, 20_000_000)
  rounds = number_at(1, 3)
  var times = Times {}, held = 0, total = 0s
  for round in 0..rounds { held = run_round(edit times, count, round) }

  Console.print("checksum {times.checksum}")
  for job, time in times.jobs {
    report(job, time, rounds)
    total += time
  }

  report("a whole round", total, rounds)
  Console.print("{held.with_commas()} bytes held")
}

fn report(job: Str, time: Duration, rounds: Int) {
  ms = time.float_seconds() * 1000.0 / F64(rounds)
  Console.print("{ms.to_fixed(3).pad_start(10)} ms  {job}")
}
