# Notes

## Open questions
- **Is a variant's layout just its size?** We take it to be. Stet reads a number from any byte offset, so a slot needs no alignment, and padding would only add waste. A caller who wants 8-byte steps can round the sizes up.
- **Is "a limited number of slot sizes" a maximum?** We take it to be. A plan has fewer groups than were allowed only when the kinds have fewer different sizes.
- **Are 256 kinds enough?** The spec asks for compact tags, so a kind is one byte (and is stored in fewer bits if there are few), and a plan for more kinds is refused.
- **May a locator take the room of a small slot?** We take it that it may, since the usual values then need no locator at all. A page does that only where it saves memory overall, and a smaller payload may then be in such a cell too. A Plan's `wasted_bytes` counts just the padding in the plan's own slots, and `held_bytes` counts what's really held.
- **How much room may a list keep for more values?** The spec gives no figure. We let a page that isn't full keep enough to make pushes cheap, within the bounds in README.md, and have removals pay for giving back the rest. Tighter bounds would mean more copying.

## Rules that must always hold
1. My sequence reads like a plain list that was given the same edits.
2. Changing one event never moves or alters another.
3. No other choice of slot sizes wastes fewer bytes, for my counts and my number of groups.
4. Every kind fits its slot, and there are never more groups than I allowed.
5. A walk over one kind gives me every event of that kind, once, in order, and no others.
6. Large events don't inflate the small ones, even after they've come and gone.
7. An edit that's refused changes nothing.

## Other rules
- A list keeps its slot sizes for life, however far its contents drift from the counts. To plan again, make a new list from `count_of`.
- A kind whose count is 0 still gets a slot that fits it, so it can enlarge the slot of the kinds that share its group.
- A kind may have a size of 0, and a plan may have no kinds.
- The last page gives memory back as values are removed from it, and an empty page is freed.
- A single edit may repack a page, which copies up to 65,536 values, and holds both copies until it's done. An insert or a removal may do that for each later page.
- A page has room for at least 64 values, and each page after the first grows 16 times at a step. `held_bytes` counts that room.
- A walk over one kind may allocate a list for the page that it's in, of at most 16 KB.
