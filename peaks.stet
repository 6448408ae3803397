// Foresees where clearing out would need the most memory, if it went through the pages in order.
//
// Some pages grow and others shrink, so partway the list could hold far more than at either end.
// The cure is to do the pages from that peak on first. They never add to what the list held before,
// and the earlier ones then never take it beyond what it will hold in the end.

import ./kinds { Kinds }
import ./marks { Marks }
import ./page { Page }
import ./plan { Plan }
import ./ring { PageBits }

// A page that copying will make. Its first value has the position start until then.
pub data NewPage { start: Size, counts: List<Size> }

// The pages that the unmarked values will fill, from the page with this number on.
internal fn pages_without(
  pages: [Page],
  plan: Plan,
  bits: PageBits,
  marks: Marks,
  first: Size,
) -> List<NewPage> {
  proved require every page in pages { page.is_sound(plan) and page.ring.capacity() == 1 << bits }
  claim every new_page in result { is_among(pages, bits, first, new_page.start) }

  var new_pages = List<NewPage>(), kept = 0
  for number in first..pages.size {
    invariant every new_page in new_pages { is_among(pages, bits, first, new_page.start) }

    page = pages[number]
    for place in 0..page.ring.size {
      index = (number << bits) + place
      if marks.has(index) { continue }
      if kept & ((1 << bits) - 1) == 0 {
        new_pages.push(NewPage { start: index, counts: List.filled(plan.layouts.size, Size(0)) })
      }

      new_pages[kept >> bits].counts[page.kind(Kinds(plan), page.ring.spot(place))] += 1
      kept += 1
    }
  }

  new_pages
}

// Which of the new pages to make first, if not the first. They replace the pages from first on,
// each of which is freed once it's been read.
internal fn peak_in_copying(
  pages: [Page],
  plan: Plan,
  bits: PageBits,
  first: Size,
  new_pages: [NewPage],
) -> Size? {
  var levels = List<Int>(), level = 0, unread = first
  for new_page in new_pages {
    reached = new_page.start >> bits
    level -= held_in(pages[unread..reached], plan)
    levels.push(level)
    level += pages[reached].packed_bytes(plan, new_page.counts)
    unread = reached
  }

  peak_of(levels, level - held_in(pages[unread..], plan), largest_of(pages[first..], plan))
}

// Which of these pages to refill first, if not the first. Each hands this many values to the one
// before it.
internal fn peak_in_closing(pages: [Page], plan: Plan, count: Size) -> Size? {
  proved require every page in pages { page.is_sound(plan) }
  claim if result is some(peak) { peak < pages.size - 1 }

  // Only a review makes a page smaller, and it seldom comes to that for more than a few.
  if not are_several_due(pages, plan, count) { return none }

  var levels = List<Int>(), level = 0, lost = pages[0].first_counts(plan, count)
  for number in 0..pages.size - 1 {
    gained = pages[number + 1].first_counts(plan, count)
    levels.push(level)
    level += pages[number].extra_after_range(plan, lost, gained)
    lost = gained
  }

  peak_of(levels, level, largest_of(pages, plan))
}

fn are_several_due(pages: [Page], plan: Plan, count: Size) -> Bool {
  proved require every page in pages { page.is_sound(plan) }

  var due = 0
  for page in pages {
    if page.is_due_without_first(plan, count) { due += 1 }
    if due > 2 { return true }
  }

  false
}

// The levels are how much more is held as each page begins, and last is that at the end. Starting
// partway takes a copy of the page there, so it only pays if the peak is more than a page high.
fn peak_of(levels: [Int], last: Int, page_bytes: Int) -> Size? {
  claim if result is some(peak) { peak < levels.size }

  peak = try levels.find_max_by(level => level)
  if levels[peak] > max(last, 0) + page_bytes { peak } else { none }
}

fn held_in(pages: [Page], plan: Plan) -> Int { pages.sum(page => page.held_bytes(plan)) }

fn largest_of(pages: [Page], plan: Plan) -> Int {
  pages.map(page => page.held_bytes(plan)).max() else 0
}

// Whether this is the position of a value in one of the pages from first on.
internal spec fn is_among(pages: [Page], bits: PageBits, first: Int, index: Int) -> Bool {
  pages.last() is some(last)
    and first * (1 << bits) <= index < (pages.size - 1) * (1 << bits) + last.ring.size
}
