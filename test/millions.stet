// Edits millions of events on full-sized pages, and compares them with a plain list. To save
// memory, the plain list holds the number that each sample event was made from.

import random
import uneven { Kind, UnevenList }
import ../demo/events { AddressChange, Event, address_of, sample, usual_counts }
import ./helpers/checks { check, check_reads_like }

const event_count = 3_000_000

// It also has to hold under one and a half times a slot and three more bytes for each event.
fn check_same_and_compact(list: UnevenList<Event>, model: [u32]) {
  check_reads_like(list, model.size, index => sample(model[index]))

  var needed = 0
  for kind, group in list.plan().groups {
    needed += list.count_of(Kind(kind)) * (list.plan().slot_sizes[group] + 3)
  }

  check(2 * list.held_bytes() < 3 * needed, "the list is compact")
}

fn main() {
  var list = UnevenList<Event>.new(usual_counts, 3), rng = random.new(7)
  var model = List.filled_by(event_count, number => u32(number))
  for number in model { list.push(sample(number)) }
  check_same_and_compact(list, model)

  for step in 0..1_000_000 {
    index = rng.below(model.size)
    number = u32(event_count + step)
    match step % 5000 {
      0 => {
        list.insert(index, sample(number))
        model.insert(index, number)
      }
      1 => check(list.remove(index) == sample(model.remove(index)), "remove returns its event")
      else => {
        list.set(index, sample(number))
        model[index] = number
      }
    }
  }

  check_same_and_compact(list, model)

  // Every event becomes an address change for a while, and then changes back.
  bulky = Event.readdressed(AddressChange { order: 1, address: address_of("1 High Street") })
  window = 100_000
  for index in 0..model.size + window {
    if index < model.size { list.set(index, bulky) }
    if index >= window { list.set(index - window, sample(model[index - window])) }
  }

  check_same_and_compact(list, model)

  list.truncate(2_000_001)
  model.truncate(2_000_001)
  check_same_and_compact(list, model)
}
