// A program that uses the package. It keeps a day's order events, corrects one of them, and lists
// the first few address changes.

import uneven { UnevenList }
import ./events { AddressChange, Event, address_change, address_of, sample, usual_counts }

const events_in_a_day = 200_000

fn main() {
  Console.print("groups  padding per 1,000 events  slot sizes")
  for groups in 1..=4 {
    empty = UnevenList<Event>.new(usual_counts, groups)
    padding = "{empty.plan().wasted_bytes}".pad_start(24)
    Console.print("{groups}       {padding}  {empty.plan().slot_sizes}")
  }

  var log = UnevenList<Event>.new(usual_counts, 3)
  for number in 0..events_in_a_day { log.push(sample(u32(number))) }
  Console.print("\n{log.size().with_commas()} events take {log.held_bytes().with_commas()} bytes.")

  // Event 5 was logged as a scan, but was really an address change.
  log.set(5, :readdressed(AddressChange { order: 5, address: address_of("3 Mill Lane, Ayr") }))

  Console.print("{log.count_of(address_change)} are address changes, starting with:")
  log.each_of(address_change, (index, event) => {
    if index < 1000 and event is :readdressed(change) {
      address = change.address[..change.address.find_or_end(0)].utf8_lossy()
      Console.print("  event {index}: order {change.order} now goes to {address}")
    }
  })
}
