// Plans ten million events again with fewer groups, so that every page's cells double in width, and
// checks what that costs. It isn't among the scripts, since their development build has another
// heap, which isn't the one that ships.

import ../demo/events { sample }
import ../test/helpers/checks { check }
import ../test/helpers/costs { replan, samples }

fn main() {
  var list = samples(3)
  replan(edit list, 2)
  check(list.plan().slot_sizes == [16, 124], "the scans share the shipments' slots")
  list.each((index, event) => check(event == sample(u32(index)), "it's kept"))
}
