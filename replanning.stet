// Copies a list's pages to the slots of a new plan, with little more memory than the list holds.

part of byte_list

// The pages that shrink go first, so that those that grow can use their memory. Otherwise the list
// could hold far more partway than it does at either end.
fn replan_pages(edit pages: [Page], plan: Plan, new_plan: Plan) {
  proved require new_plan.has_kinds_of(plan), every page in pages { page.is_sound(plan) }
  claim every number, page in pages {
    page.is_sound(new_plan) and page.reads_like(new_plan, (old pages)[number], plan)
  }

  extras = pages.map(page => page.extra_bytes(plan, new_plan))
  for number, edit page in pages {
    invariant every n, other in pages {
      if n < number and extras[n] <= 0 {
        other.is_sound(new_plan) and other.reads_like(new_plan, (old pages)[n], plan)
      } else {
        identical(other, (old pages)[n])
      }
    }

    if extras[number] <= 0 { page = page.replanned(plan, new_plan) }
  }

  var retired = Retired { budget: extras.sum(extra => max(extra, 0)) + least_budget }
  for number, edit page in pages {
    invariant every n, other in pages {
      if n < number or extras[n] <= 0 {
        other.is_sound(new_plan) and other.reads_like(new_plan, (old pages)[n], plan)
      } else {
        identical(other, (old pages)[n])
      }
    }

    if extras[number] <= 0 { continue }
    retired.make_room(page.held_bytes(plan), extras[number])
    replanned = page.replanned(plan, new_plan)
    retired.pages.push(replace(edit page, replanned))
  }
}

// Old pages that are kept to be freed together. Freed one by one, they'd leave gaps in the heap
// that are too small for the larger pages that replace them. The budget is what the list has yet
// to grow by, and a little more, so keeping them adds only that little to its peak.
type Retired { pages: List<Page> = [], bytes: Int = 0, budget: Int }

const least_budget = 2_000_000

// Prepares for a page that holds this much, and whose replacement will hold extra_bytes more.
fn Retired.make_room(edit self, held_bytes: Int, extra_bytes: Int) {
  @budget -= extra_bytes
  @bytes += held_bytes
  if @bytes > @budget {
    @pages.clear()
    @bytes = held_bytes
  }
}
