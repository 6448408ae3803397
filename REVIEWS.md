# Reviews

## 2027-01-09, a second look, of 7b44d13
I found two more bugs, one in memory and one in speed. I found no wrong answer, lost event or panic. The code hasn't changed since the review below, so its bug is still open.

### Bug: clearing out by a test can need twice the 10 MB that's allowed, and more on a longer list
**Input.** Make an `UnevenList<Event>.new(usual_counts, 3)`, and push ten million of the demo's events in runs of 65,536. Event `n` is a scan if `n / 65_536` is even, and otherwise a shipment. Then call `retain((i, _) => 32_768 <= i < 8_500_000)`.

**Right answer.** It allocates under 10 MB beyond the larger of what the list holds before and after, as NOTES.md and the owner's ticket say (74b7468). README.md says that a call needs about one page more and a bit for each value, which is under 3 MB here.

**What it did.** The list held 125 MB before and 123 MB after, but 144 MB was allocated partway. That isn't gaps in the heap. It's the live blocks, by `stet build --debug heap` and `stet profile`, and a plain build's peak rose as much. The extra grows with the list's length.

| Events | Runs of | Positions kept | Held before | Held after | Extra allocated | Rise in the process's peak |
|-|-|-|-:|-:|-:|-:|
| Ten million | 65,536 | 32,768 to 8,500,000 | 125 MB | 123 MB | 19 MB | 19 MB |
| Ten million | 65,536 | 20,000 to 8,500,000 | 125 MB | 124 MB | 20 MB | 23 MB |
| Forty million | 65,536 | 32,768 to 34,000,000 | 500 MB | 493 MB | 72 MB | 73 MB |
| Ten million | 65,536 | 1 to 8,500,000 | 125 MB | 106 MB | 3 MB | 5 MB |
| Ten million | 50,000 | 32,768 to 8,500,000 | 151 MB | 123 MB | 2 MB | 4 MB |

The last two rows are within the rule. I only saw it broken by runs that line up with the pages, as batches of 65,536 of one kind would, and never by the demo's `sample` events.

### Bug: at some lengths, removing the oldest event is about 50 times slower than on a slightly longer list
**Input.** Make an `UnevenList<Event>.new(usual_counts, 3)`, and push 81,000 of the demo's `sample` events. Then use it as a queue, by pushing the next sample and calling `remove(0)`, 100,000 times. Do the same with 83,000.

**Right answer.** Both take about as long, since both lists have two pages. README.md says that a removal shifts part of its own page, "and then one value for each later page", and that a page "can pass a value to its neighbor without moving the rest".

**What it did.** The shorter list took 270 ms, and the longer one 5.6 ms. The time grows with the events in the last page, and drops once that has more than 16,384. These are the best of three runs, built by `stet build`.

| Events | 60,000 | 66,000 | 70,000 | 81,000 | 83,000 | 147,000 | 149,000 | A million |
|-|-:|-:|-:|-:|-:|-:|-:|-:|
| Time | 2.1 ms | 11 ms | 49 ms | 270 ms | 5.6 ms | 267 ms | 6.8 ms | 45 ms |

With 64-byte events in a ByteList, a queue of 81,536 took 1.9 s, and a queue of a million took 0.04 s. That's still only 19 µs a call, so this matters most to a busy queue that stays at one length.

### For the owner to decide
- **A queue that fills under half a page is slow too.** The same loop took 517 ms on 32,000 events, and 2.2 ms on 33,000. With 64-byte events it took 4.7 s against 2 ms. README.md's "at most half a page" allows this.
- **Gaps in the heap can be large with two groups too.** I pushed 9,800,000 scans and shipments in runs of 50,000, and then 200,000 address changes. Planning again from three groups to two took the list from 180 MB to 187 MB, and allocated only about 2 MB beyond that, but the process's peak went from 189 MB to 239 MB. That keeps the rule, which leaves out gaps, but README.md and NOTES.md only warn of them for one group.
- **One large event can copy its page on every change, if the page has others.** Among 200,000 events of 8 bytes, I changed position 5 back and forth between kinds of 200,000 and 201,000 bytes. 4,000 such sets took 40 ms, but 1.3 to 2.2 s once positions 1,000 and 2,000 had one of each kind, which I never touched. README.md only warns of edits that take turns among several.
- **Counts of 0 can give the small events a large slot.** Kinds of 8, 1,000 and 2,000 bytes, with no counts and two groups, get the slots 1,000 and 2,000. Then 100,000 of the 8-byte events hold 132 MB. Every plan ties on those counts, so the rules allow it, but those are the counts of `of([], 2)`.

### What I tried
- **Peak memory and time,** which the last review left out, for twelve housekeeping calls on ten million `sample` events in one, two, three and five groups. The peak stayed within README.md's figures. So did the time, but for planning again into one group, which varied from 0.3 to 1.1 s.
- **Large payloads against a plain list,** in 500 runs of 120 steps, with kinds of up to 2 MB among kinds of 0 to 65 bytes, edits at a page's edges, and edits to a copy. Every walk agreed, and `held_bytes` was within README.md's bounds, summed over the pages, after every step.
- **A log kept for 300 rounds** of pushing, clearing out and planning again. Its peak levelled off.
- **A list of more than 2^32 events,** with a change, an insert, a range and a walk that reach beyond that position.
- **Typed lists of 256 kinds, of 257, and of nine empty ones,** released from a user's own project. The 257 were refused, as they should be.
- **The tests as Wasm and as JavaScript,** where all that can run there pass.
- **Walks nested three deep,** which build about as fast as one. A `retain` whose test reads its own list doesn't compile, and nor does a `set` of a payload that's borrowed from it, so neither copies the list unseen.

## 2027-01-09, of 3b7d2e8
I found one bug, in speed. I found no wrong answer, lost event or panic.

### Bug: a short range can cost 35 to 250 times what removing its events one by one does
**Input.** Make an `UnevenList<Event>.new(usual_counts, 3)`, push the demo's `sample(0)` to `sample(59_999)`, and drop the oldest events by `remove_range(0, 10_000)`. On a second such list, call `remove(0)` 10,000 times.

**Right answer.** The range takes about as long as the loop. NOTES.md says "A short range costs little more than removing its events one by one", as the owner's ticket did (74b7468).

**What it did.** The range took 4.5 ms, and the loop 0.13 ms. The time grows with the square of the range's length, until a range twice as long is nine times quicker. These are the best of three runs, built by `stet build`.

| List | Range | `remove_range` | `remove(start)` in a loop |
|-|-|-:|-:|
| 60,000 of the demo's events | 0 to 1,000 | 0.071 ms | 0.013 ms |
| The same | 0 to 10,000 | 4.5 ms | 0.13 ms |
| The same | 0 to 14,000 | 9.4 ms | 0.19 ms |
| The same | 0 to 20,000 | 0.52 ms | 0.26 ms |
| A million of the demo's events | 0 to 20,000 | 26 ms | 6.9 ms |
| Ten million of them | 9,961,472 to 9,971,472 | 4.4 ms | 0.13 ms |
| Ten million of them | 0 to 10,000 | 55 ms | 50 ms |
| 60,000 events of 64 bytes | 0 to 10,000 | 23 ms | 0.091 ms |
| A million events of 64 bytes | 0 to 20,000 | 118 ms | 7.8 ms |

The 64-byte lists are ByteLists, planned in two groups for the sizes 64 and 124 and the counts 1,000 and 1. No call took much over a tenth of a second, so this matters most to a program that trims a log often.

### For the owner to decide
- **A refused batch drops its good events too.** With kinds of 2 and 0 bytes, `00 01 02 01 09` is refused and the list stays empty, where your loop would keep two events. Nothing says which event was bad, so to save the rest of a large batch, a caller needs its own loop again. This is the open question in NOTES.md.
- **Two large events that take turns are slow,** as README.md warns. Among 200,000 events of 8 bytes, I set positions 5 and 6 to a 100 KB kind and both back again. 4,000 such sets took 240 ms, against 4 ms with one position, and 3 ms with two of 50 KB.
- **Rejecting one early event copies the whole list,** as NOTES.md says. On ten million events of 8 bytes, a `retain` that rejects only the first took 95 ms, where `remove(0)` took 0.02 ms.
- **A user's release proves much of this package again if their program has a claim,** even one that has nothing to do with it. README.md's example released in 1 s. With a `larger(a, b)` that claims `result >= a`, it proved 117 claims and took 19 s, and it still passed. README.md said that this happens only if the user's claims rely on the package, and I've corrected that. test/user.sh only tries a program with no claims.

### What I tried
- **A ByteList against a plain list,** in 1,600 runs of 30 steps, on up to 200,000 events. They had 1 to 256 kinds of 0 to 299 bytes, tied sizes, counts from 0 to 2^56, and lengths at and beside a page's edges. The steps mixed every edit, good and cut-short batches, and planning again. After each, every read, walk, count and the waste agreed, and `held_bytes` was within the README's bounds, summed over the pages.
- **An UnevenList of twelve kinds that hold text,** released from a user's own project, against a plain list over 1.8 million edits, with clearing out, planning again and reads out of range.
- **Batches against single pushes,** in eight mixes with payloads of 0 bytes to 4 KB. They held the same memory, and took at most 1.3 times as long. Tiny batches on ten million events, edits back and forth over a page's edge, and a plan for 256 kinds in 256 groups were all quick.
- **A user's closure that can panic,** given to a ByteList's `each`, which claims never to panic. The user's release passes, with or without claims of their own.

I didn't measure the process's peak memory again.
