// Clears old orders out of ten million events and plans again, and checks what each call costs.

import ../demo/events { address_change, sample }
import ./helpers/checks { check }
import ./helpers/costs { check_cost, replan, samples }

fn main() {
  var list = samples(3)
  check_cost("test the address changes", list.held_bytes(), () => {
    check(list.retain_of(address_change, (_, _) => true) == 0, "none is removed")
    list.held_bytes()
  })

  check_cost("remove the first million", list.held_bytes(), () => {
    list.remove_range(0, 1_000_000)
    list.held_bytes()
  })

  check_cost("remove every tenth order", list.held_bytes(), () => {
    check(list.retain((_, event) => event.order() % 10 != 0) == 900_000, "a tenth are removed")
    list.held_bytes()
  })

  replan(edit list, 4)
  check(list.size() == 8_100_000, "the rest are kept")
  check(list.get(0) == sample(1_000_001), "the first is right")
  check(list.get(8_099_999) == sample(9_999_999), "the last is right")
  list.each((index, event) => {
    check(event == sample(u32(1_000_001 + index + index / 9)), "the rest are in order")
  })
}
