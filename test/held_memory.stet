// Compares held_bytes with the memory that the process really takes, which includes anything that
// the lists' own accounts have left out.

import uneven { UnevenList }
import ../demo/events { AddressChange, Event, address_of, sample, usual_counts }
import ./helpers/checks { check }
import ./helpers/costs { peak_bytes }

const event_count = 8_000_000

// The heap takes memory from the system a few megabytes at a time.
const heap_slack = 8 << 20

fn check_growth(grown: Int, held: Int) {
  Console.print("{grown.with_commas()} bytes taken, and {held.with_commas()} held")
  check(grown <= held + held / 20 + heap_slack, "a list takes no more memory than it says")
}

fn main() {
  start = peak_bytes()
  var list = UnevenList<Event>.new(usual_counts, 3)
  for number in 0..event_count { list.push(sample(u32(number))) }
  check_growth(peak_bytes() - start, list.held_bytes())

  // Every event is an address change for a while. Only a window of them are at any one time, so the
  // peak stays low if their memory is given back.
  bulky = Event.readdressed(AddressChange { order: 1, address: address_of("1 High Street") })
  window = 10_000
  var most_held = 0
  for index in 0..event_count + window {
    if index < event_count { list.set(index, bulky) }
    if index >= window { list.set(index - window, sample(u32(index - window))) }
    if index % 1000 == 0 { most_held = max(most_held, list.held_bytes()) }
  }

  check_growth(peak_bytes() - start, most_held)
}
