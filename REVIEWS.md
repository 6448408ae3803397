# Reviews

## 2027-01-09, of 3b7d2e8
I found one bug, in speed. I found no wrong answer, lost event or panic.

### Bug: a short range can cost 35 to 250 times what removing its events one by one does
**Input.** Make an `UnevenList<Event>.new(usual_counts, 3)`, push the demo's `sample(0)` to `sample(59_999)`, and drop the oldest events by `remove_range(0, 10_000)`. On a second such list, call `remove(0)` 10,000 times.

**Right answer.** The range takes about as long as the loop. NOTES.md says "A short range costs little more than removing its events one by one", as the owner's ticket did (74b7468).

**What it did.** The range took 4.5 ms, and the loop 0.13 ms. The time grows with the square of the range's length, until a range twice as long is nine times quicker. These are the best of three runs, built by `stet build`.

| List | Range | `remove_range` | `remove(start)` in a loop |
|-|-|-:|-:|
| 60,000 of the demo's events | 0 to 1,000 | 0.071 ms | 0.013 ms |
| The same | 0 to 10,000 | 4.5 ms | 0.13 ms |
| The same | 0 to 14,000 | 9.4 ms | 0.19 ms |
| The same | 0 to 20,000 | 0.52 ms | 0.26 ms |
| A million of the demo's events | 0 to 20,000 | 26 ms | 6.9 ms |
| Ten million of them | 9,961,472 to 9,971,472 | 4.4 ms | 0.13 ms |
| Ten million of them | 0 to 10,000 | 55 ms | 50 ms |
| 60,000 events of 64 bytes | 0 to 10,000 | 23 ms | 0.091 ms |
| A million events of 64 bytes | 0 to 20,000 | 118 ms | 7.8 ms |

The 64-byte lists are ByteLists, planned in two groups for the sizes 64 and 124 and the counts 1,000 and 1. No call took much over a tenth of a second, so this matters most to a program that trims a log often.

### For the owner to decide
- **A refused batch drops its good events too.** With kinds of 2 and 0 bytes, `00 01 02 01 09` is refused and the list stays empty, where your loop would keep two events. Nothing says which event was bad, so to save the rest of a large batch, a caller needs its own loop again. This is the open question in NOTES.md.
- **Two large events that take turns are slow,** as README.md warns. Among 200,000 events of 8 bytes, I set positions 5 and 6 to a 100 KB kind and both back again. 4,000 such sets took 240 ms, against 4 ms with one position, and 3 ms with two of 50 KB.
- **Rejecting one early event copies the whole list,** as NOTES.md says. On ten million events of 8 bytes, a `retain` that rejects only the first took 95 ms, where `remove(0)` took 0.02 ms.
- **A user's release proves much of this package again if their program has a claim,** even one that has nothing to do with it. README.md's example released in 1 s. With a `larger(a, b)` that claims `result >= a`, it proved 117 claims and took 19 s, and it still passed. README.md said that this happens only if the user's claims rely on the package, and I've corrected that. test/user.sh only tries a program with no claims.

### What I tried
- **A ByteList against a plain list,** in 1,600 runs of 30 steps, on up to 200,000 events. They had 1 to 256 kinds of 0 to 299 bytes, tied sizes, counts from 0 to 2^56, and lengths at and beside a page's edges. The steps mixed every edit, good and cut-short batches, and planning again. After each, every read, walk, count and the waste agreed, and `held_bytes` was within the README's bounds, summed over the pages.
- **An UnevenList of twelve kinds that hold text,** released from a user's own project, against a plain list over 1.8 million edits, with clearing out, planning again and reads out of range.
- **Batches against single pushes,** in eight mixes with payloads of 0 bytes to 4 KB. They held the same memory, and took at most 1.3 times as long. Tiny batches on ten million events, edits back and forth over a page's edge, and a plan for 256 kinds in 256 groups were all quick.
- **A user's closure that can panic,** given to a ByteList's `each`, which claims never to panic. The user's release passes, with or without claims of their own.

I didn't measure the process's peak memory again.
