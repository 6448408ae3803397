# Notes

## Rules that must always hold
1. My sequence reads like a plain list that was given the same edits.
2. Changing one event never moves or alters another.
3. No other choice of slot sizes wastes fewer bytes, for my counts and my number of groups.
4. Every kind fits its slot, and there are never more groups than I allowed.
5. A walk over one kind gives me every event of that kind, once, in order, and no others.
6. Large events don't inflate the small ones, even after they've come and gone.
7. A call that fails or is refused changes nothing.
8. Clearing out removes exactly the events that I chose. The rest keep their order, kinds and bytes, for reads, counts and walks alike.
9. Planning again never changes what I read at any position, and no other slot sizes within my limit then waste less on the events that I hold.
10. A batch leaves the same events, counts, walks and waste as pushing its events one at a time.
11. A queue is never much slower than a longer one. Adding or removing at the front is cheap at every length, apart from the one event that each later page hands on.
12. A short range costs little more than my own loop that removes its events one by one, in either order, wherever it starts.
13. Clearing out needs only a few pages more than the list holds before or after, and a bit for each event, whatever order the kinds come in. Planning again needs one page more. On ten million of the demo's usual events, either takes well under a second and under 10 MB, not counting gaps in the heap. Larger events, such as long runs of address changes, may need more than 10 MB.

## Other rules
- A layout is just a size. A slot has no alignment, so a caller who wants 8-byte steps rounds the sizes up.
- A kind may have a size of 0, and a plan may have no kinds.
- The number of groups is a maximum. A new plan has fewer only when the kinds have fewer different sizes.
- A kind whose count is 0 still gets a slot that fits it, so it can enlarge the slot of the kinds that share its group.
- A locator may take the room of a small slot, where that saves a page memory overall. Waste counts just the padding in the plan's own slots, and `held_bytes` counts what's really held.
- A page has room for at least 64 values, and each page after the first grows 16 times at a step. `held_bytes` counts that room, and README.md's bounds on it hold after every call, for the slot sizes then in use.
- The last page gives memory back as values are removed from it, and an empty page is freed, even if a queue then has to start one on each turn.
- A single edit may repack a page, which copies up to 65,536 values, and holds both copies until it's done. An insert or a removal may do that for each later page.
- A batch's refusal doesn't say where its bad event is.
