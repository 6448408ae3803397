# Notes

## Open questions
- **Must clearing out stay under 10 MB when the demo's events are long runs of address changes?** Such a page is 8 MB, and copying can hold two at once, so we measured up to 17 MB on ten million. We take rule 13's "a few pages" to allow that. Doing better would take smaller pages for large events.
- **May a list keep an empty page?** A queue whose length is just a multiple of 65,536 starts a page and frees it on each turn, which adds about 100 ns. That's a few times what a queue of one more event takes, but within three times a queue of 149,000 for up to two pages. We take rule 12 to allow that, and still free an empty page. Keeping one would cure it, for up to 4 KB.

## Rules that must always hold
1. My sequence reads like a plain list that was given the same edits.
2. Changing one event never moves or alters another.
3. No other choice of slot sizes wastes fewer bytes, for my counts and my number of groups.
4. Every kind fits its slot, and there are never more groups than I allowed.
5. A walk over one kind gives me every event of that kind, once, in order, and no others.
6. Large events don't inflate the small ones, even after they've come and gone.
7. A call that fails or is refused changes nothing.
8. Clearing out removes exactly the events that I chose. The rest keep their order, kinds and bytes, for reads, counts and walks alike.
9. Planning again never changes what I read at any position, and no other slot sizes within my limit then waste less on the events that I hold.
10. A batch's events read back after those that I had, in the batch's order, with their own kinds and bytes.
11. Counts, walks and waste are the same whether the events came in batches or one at a time.
12. A queue is never much slower than a longer one, and a short range is never much slower than my own loop.
13. Clearing out needs only a few pages more, and a bit for each event, whatever order the kinds come in.

## Other rules
- A layout is just a size. A slot has no alignment, so a caller who wants 8-byte steps rounds the sizes up.
- The number of groups is a maximum. A new plan has fewer only when the kinds have fewer different sizes.
- 256 kinds are enough, and a plan for more is refused.
- A locator may take the room of a small slot, where that saves a page memory overall. Waste counts just the padding in the plan's own slots, and `held_bytes` counts what's really held.
- A page that isn't full keeps room for more values, within the bounds in README.md. Those hold after every call, for the slot sizes then in use.
- Only planning again changes a list's plan, however far its contents drift from the counts.
- Planning again keeps the present slot sizes if they're within the limit and waste no more than the best, even if more groups are allowed. It then copies no event. Asking which plan it would give follows the same rule.
- Asking what's wasted now, or which plan I would get, reads no event.
- A test for what to keep sees the list as it was when the call began, and nothing is removed until it has seen its last event. If it rejects nothing, nothing moves.
- On ten million of the demo's events, clearing out or planning again takes well under a second, and under 10 MB beyond the larger of what the list holds before and after. A short range costs little more than removing its events one by one, in either order, wherever it starts.
- That 10 MB counts what's allocated, and not gaps in the heap. With any number of groups, those can raise the process's peak further, as README.md says.
- Clearing out a long range or by a test copies every event from the first removed one's page on, however few are removed. That needs room for a few more pages, and planning again for one, which can be more than 10 MB if the events are larger than the demo's usual mix.
- A kind whose count is 0 still gets a slot that fits it, so it can enlarge the slot of the kinds that share its group.
- When every count is 0, a new plan's slots are the largest of the kinds' different sizes. Giving counts or planning again cures that.
- A kind may have a size of 0, and a plan may have no kinds.
- The last page gives memory back as values are removed from it, and an empty page is freed.
- A single edit may repack a page, which copies up to 65,536 values, and holds both copies until it's done. An insert or a removal may do that for each later page.
- Adding or removing at the front is cheap at every length, apart from the one event that each later page hands on.
- One large event is cheap to change, whatever else its page holds. Several that take turns may be slow.
- A page has room for at least 64 values, and each page after the first grows 16 times at a step. `held_bytes` counts that room.
- A walk over one kind may allocate a list for the page that it's in, of at most 16 KB.
- A refused batch pushes nothing, not even the events before the bad one.
- A batch is refused for its first bad event from the front. The refusal doesn't say where that is.
- However long the list is, a batch costs about what its single pushes do.
