// A program that uses the package. It keeps a day's order events, corrects one of them, and lists
// the first few address changes. Then it clears out the old events, and plans again for the rest.

import uneven { UnevenList }
import ./events { AddressChange, Event, address_change, address_of, sample, scan, usual_counts }

const events_in_a_day = 200_000

fn main() {
  Console.print("groups  padding per 1,000 events  slot sizes")
  for groups in 1..=4 {
    empty = UnevenList<Event>.new(usual_counts, groups)
    padding = "{empty.plan().wasted_bytes}".pad_start(24)
    Console.print("{groups}       {padding}  {empty.plan().slot_sizes}")
  }

  var log = UnevenList<Event>.new(usual_counts, 3)
  for number in 0..events_in_a_day { log.push(sample(u32(number))) }
  Console.print("\n{log.size().with_commas()} events take {log.held_bytes().with_commas()} bytes.")

  // Event 5 was logged as a scan, but was really an address change.
  log.set(5, :readdressed(AddressChange { order: 5, address: address_of("3 Mill Lane, Ayr") }))

  Console.print("{log.count_of(address_change)} are address changes, starting with:")
  log.each_of(address_change, (index, event) => {
    if index < 1000 and event is :readdressed(change) {
      address = change.address[..change.address.find_or_end(0)].utf8_lossy()
      Console.print("  event {index}: order {change.order} now goes to {address}")
    }
  })

  clear_out(edit log)
  plan_again(edit log)
}

fn clear_out(edit log: UnevenList<Event>) {
  log.remove_range(0, 20_000)
  Console.print("\nRemoved the oldest 20,000 events.")

  canceled = log.retain((_, event) => event is not :canceled(_))
  Console.print("Removed {canceled.with_commas()} cancellations.")

  scans = log.retain_of(scan, (_, event) => event.order() >= 199_000)
  Console.print("Removed {scans.with_commas()} old scans, which leaves {log.size().with_commas()}.")
}

// Most of what's left is weighings and shipments, which the first plan didn't expect.
fn plan_again(edit log: UnevenList<Event>) {
  Console.print("The slot sizes {log.plan().slot_sizes} now waste {log.wasted_bytes()} bytes.")
  if log.best_plan(3).wasted_bytes >= log.wasted_bytes() { return }

  log.replan(3)
  Console.print("Planned again, {log.plan().slot_sizes} waste {log.wasted_bytes()}.")
}
