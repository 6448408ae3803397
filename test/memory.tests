// A list that's used as a queue, and then grows and shrinks, on pages of the real size.

import uneven { UnevenList }
import ../demo/events { Event, sample, usual_counts }
import ./helpers/checks { check_reads_like }

const page_size = 65_536

// needs has what the events before each position would need, counted from an arbitrary start.
type Queue { list: UnevenList<Event>, needs: List<Int> = [0] }

fn Queue.push(edit self, number: Int) {
  event = sample(u32(number))
  slot_size = @list.plan().slot_sizes[@list.plan().groups[event.kind()]]
  @needs.push(@needs[@list.size()] + slot_size + 3)
  @list.push(event)
  @expect_bounds()
}

fn Queue.turn(edit self, number: Int) {
  @push(number)
  @list.remove(0)
  @needs.remove(0)
  @expect_bounds()
}

fn Queue.truncate(edit self, size: Size) {
  @list.truncate(size)
  @needs.truncate(size + 1)
  @expect_bounds()
}

// These are README.md's bounds on memory.
fn Queue.expect_bounds(self) {
  size = @list.size()
  in_full_pages = size / page_size * page_size
  var most = (@needs[in_full_pages] - @needs[0]) * 3 / 2
  if size > in_full_pages {
    most += 5 * (@needs[size] - @needs[in_full_pages]) + 40_000
    if in_full_pages > 0 { most += 4_000_000 }
  }

  expect @list.held_bytes() < most
}

test "a queue can grow to several pages, and be cut back to a queue" {
  set_time_limit(120s)
  var queue = Queue { list: UnevenList<Event>.new(usual_counts, 3) }
  for number in 0..1000 { queue.push(number) }
  for number in 1000..1300 { queue.turn(number) }
  for number in 1300..200_300 { queue.push(number) }
  check_reads_like(queue.list, 200_000, index => sample(u32(300 + index)))

  queue.truncate(500)
  for number in 200_300..200_600 { queue.turn(number) }
  check_reads_like(queue.list, 500, index => {
    sample(u32(if index < 200 { 600 + index } else { 200_100 + index }))
  })
}
