# uneven

This package keeps a long list of values that differ in size, without making every value as large as the largest. It suits a log of millions of events in which most are small and a few are bulky. In the demo, order events are mostly 8-byte scans, with a rare 124-byte address change. Ten million of them take 103 MB, where a plain List takes about 1.3 GB.

Each value is of some *kind*, and is stored as a *payload* of bytes, whose size is fixed for that kind. You say how many of each kind you expect, and how many *groups* the kinds may be put in. The values in a group are all stored in *slots* of one size, and the padding in those slots is *waste*. The package makes a *plan*, which has the slot sizes that waste the least. The list then reads like a plain one, and can also go quickly through the values of just one kind.

## Getting started
Add the package to your program with `stet add PATH/TO/THIS/FOLDER shop/uneven`. Then say how your type is packed into bytes, and keep its values in an `UnevenList`. This is a whole program, and its comments show what it prints.

```stet
import shop/uneven { Kind, Packed, UnevenList }

type Event = scanned(u32) | readdressed([u8; 120])

Event is Packed {
  sizes = [4, 120]  // The bytes that each kind takes.

  fn kind(self) -> Kind { if self is :scanned(_) { 0 } else { 1 } }

  fn pack(self, edit payload: [u8]) {
    match self {
      :scanned(station) => payload.store_le32(0, station)
      :readdressed(address) => payload.copy_from(address)
    }
  }

  fn unpack(kind: Kind, payload: [u8]) -> Event {
    if kind == 0 { return :scanned(payload.load_le32(0)) }
    var address = [u8(0); 120]
    address.copy_from(payload)
    :readdressed(address)
  }
}

fn main() {
  // We expect 1,000 scans for each address change, and allow two slot sizes.
  var log = UnevenList<Event>.new([1000, 1], 2)
  for station in 0..3 { log.push(:scanned(u32(station))) }
  log.set(1, :readdressed([u8('x'); 120]))

  Console.print("{log.plan().slot_sizes}")                        // [4, 120]
  Console.print("{log.get(2) == :scanned(2)}")                    // true
  log.each_of(0, (index, _) => Console.print("scan at {index}"))  // 0, and then 2
}
```

demo/ is a fuller program, which `stet build demo/main.stet -o tmp/demo && tmp/demo` builds and runs.

### Looking after a list
A log that runs for months needs its old events cleared out, and its mix of kinds may drift from the counts that you gave. You can remove a range, keep what passes a test, and plan again for the values that are left. To try that, add these lines to the end of `main`.

```stet
log.remove_range(0, 1)                                       // Drops the oldest event.
removed = log.retain((_, event) => event is :scanned(_))     // Keeps what passes a test.
log.retain_of(0, (_, scan) => scan != :scanned(7))           // Tests only the scans.
Console.print("{removed} rejected, and {log.size()} left")   // 1 rejected, and 1 left

Console.print("{log.wasted_bytes()}")             // 0, with the slot sizes that it has
Console.print("{log.best_plan(1).wasted_bytes}")  // 116, if it had just one
log.replan(1)
Console.print("{log.plan().slot_sizes}")          // [120]
```

### Plain bytes and batches
If your kinds' sizes are only known as the program runs, use a `ByteList`. It stores a kind and its bytes, as in `push(kind, payload)`, and `get` borrows those without a copy. It refuses an unknown kind, or a payload of the wrong size.

A ByteList also takes a whole batch. Each event in a batch is one byte for its kind and then that kind's payload, with nothing between events. `push_batch` pushes them on the end in order, and returns how many. It refuses the batch for its first bad event, which either is of an unknown kind or is cut short. **If any event is refused, none of the batch is pushed.** This is another whole program.

```stet
import shop/uneven { ByteList, Layout, Plan }

fn main() {
  layouts = [Layout { size: 2, count: 900 }, Layout { size: 0, count: 50 }]
  var list = ByteList(Plan(layouts, 2))
  pushed = list.push_batch([0, 0x0a, 0x0b, 1, 0, 0x0c, 0x0d])  // Kinds 0, 1 and 0.
  Console.print("{pushed} pushed")                             // 3 pushed

  // The second event here is a byte short, so the first isn't pushed either.
  _ = list.push_batch([1, 0, 0x0e]) catch :wrong_size {
    Console.print("refused, and still {list.size}")  // refused, and still 3
  }
}
```

## The calls
These are the calls on an UnevenList. A ByteList is made from a Plan, and has the same methods apart from `pop`, though its `size` and `plan` are fields and its `remove` returns nothing.

| Call | What it does |
|-|-|
| `new(counts, max_groups)` | Makes an empty list. The counts only guide the slot sizes, and limit nothing. |
| `of(values, max_groups)` | Counts the values, and makes a list of them. |
| `get(index)` | Returns a value, or none if the index is out of range. |
| `set(index, value)` | Replaces a value with one of any kind, in the same position. |
| `push(value)`, `pop()`, `truncate(size)` | Work at the end, as on a List. |
| `insert(index, value)`, `remove(index)` | Work anywhere, as on a List. They're cheap at the front, so a list of any length can be a queue. |
| `remove_range(start, end)` | Removes the positions from `start` up to, but not including, `end`. |
| `retain(keep)`, `retain_of(kind, keep)` | Give `keep` all the values, or those of one kind, in order and with the positions that they had when the call began. They then remove those that it rejected, and return how many. If `keep` fails, they pass on its failure and remove nothing. |
| `each(visit)`, `each_of(kind, visit)` | Walk all the values, or those of one kind, in order and with their positions. They stop if `visit` fails. |
| `size()`, `is_empty()`, `count_of(kind)` | Count the values. |
| `plan()` | Gives the slot sizes, and their waste on the counts that they were planned for. |
| `held_bytes()` | Gives the memory that the list holds. |
| `wasted_bytes()`, `best_plan(max_groups)` | Give the waste on the values that it has now, and the plan that `replan` would give it. Neither reads the values. |
| `replan(max_groups)` | Takes the slot sizes that waste least on its present counts. If its own are within the limit and as good, they stay and nothing is copied, even if more groups are allowed. |

## Limits
A list is stored in *pages* of 65,536 values, and several of these limits come from that.

**What's refused, and what panics**
- A plan needs at least one group, and can have at most 256 kinds. Otherwise `new`, `of`, `best_plan` or `replan` fails.
- An edit panics if its index is out of range. So does a range unless 0 ≤ start ≤ end ≤ size, a negative size for `truncate`, and a `new` that isn't given one count for each kind.
- An unknown kind panics if it's given to `each_of`, `retain_of` or `count_of`, or returned by your `kind`.
- Nothing checks that your `unpack` undoes your `pack`, so test that, as demo/events.tests does.

**Memory**
- **When every count is 0, a new plan's slots are the largest of the kinds' different sizes.** Those are the counts that `of` finds in an empty list. The list can then be huge: kinds of 8, 1,000 and 2,000 bytes get the slots 1,000 and 2,000 in two groups, and 100,000 of the smallest hold 132 MB. To cure that, give counts, or call `replan` once the list has values.
- A full page holds under 1.5 times what its values would need with a slot and three more bytes each, whatever it held before. A list too short to fill a page leaves room to grow, and holds under 5 times that, plus 40 KB. So does the last page of a longer list, apart from up to 4 MB more, since it grows in larger steps.
- Clearing out allocates a few pages more than the list holds before or after, and a bit for each value, whatever order the kinds come in. Planning again allocates about one page more. On ten million of the demo's usual events, either is under 10 MB, even in one group. Larger events can need more. A page of nothing but address changes is 8 MB, and long runs of them have needed up to 17 MB.
- **Gaps in the heap can raise your process's peak by far more than what's allocated, with any number of groups.** On ten million scans and address changes in long runs, removing the first 32,768 raised the peak by about 120 MB, on a list of 710 MB. Planning again has added about 40 MB to a list of 180 MB. Those are examples and not bounds, so leave room.
- A walk over one kind may allocate up to 16 KB for the page that it's in.

**Slow cases**
- An insert or a removal shifts up to half a page, and then one value for each later page.
- A long range, or a test that rejects anything, copies every value from the first removed one's page on, however few are removed. A test that rejects nothing moves nothing.
- A page copies its values once about a sixth of its memory is vacant. So if several values each take that much of one page, which is 87 KB among 8-byte scans, edits that take turns among them can copy it every time. One such value can come and go, or change kind, cheaply, whatever else its page holds. That may copy the few others in its group, but not the small values.
- If a queue's length is just a multiple of 65,536, each turn starts a page and frees it, which adds about 100 ns.
- The package is tuned for lists in which one small kind is the usual one. With an even mix of kinds, a read at random takes about three times as long.
- An UnevenList is fastest for its first eight kinds, so if you have more, number the frequent ones first.

## Speed
`get` takes constant time, as do `set`, `push` and `pop` on average. These times are for ten million of the demo's events in three groups, from bench/main.stet on one x86-64 core. Slower random access is the price of the saving in memory.

| | UnevenList | List |
|-|-:|-:|
| Push | 14 ns | 25 to 130 ns |
| Read at random | 34 ns | 21 ns |
| Change at random | 36 ns | 26 ns |
| Walk all | 23 ms | 100 ms |
| Walk the scans | 9 ms | 90 ms |
| Walk the address changes | 0.35 ms | 100 ms |
| Insert or remove at random | 0.025 ms | 45 ms |

bench/load.stet times a whole day's mix of those on twenty million events, which takes about 1.7 s and peaks at 205 MB.

As a queue, a push and a removal at the front take about 25 ns together, and 25 ns more for each page after the first. A short range costs little more than removing its values one by one, in either order. However long the list is, a batch takes from about the time of its single pushes to 1.6 times that, or 8 to 15 ns an event.

Looking after the same ten million events costs this much, as test/clearing_cost.stet and bench/regroup.stet measure it. In one group the list is 1.3 GB, and a call takes up to 0.8 s.

| | Time |
|-|-:|
| Remove the first million as a range | 110 ms |
| Keep nine in ten by a test | 130 ms |
| Test the address changes, and reject none | 0.2 ms |
| Plan again, with new slot sizes | 50 to 90 ms |

## What's proved
The compiler proves these rules. The last part of this section says where its proofs stop.

**Planning**
- No other choice of slot sizes wastes fewer bytes than a Plan's, for the same layouts, counts and number of groups. The Plan reports that waste exactly.
- A Plan puts every kind in the smallest of its slots that holds it, and has no more groups than were allowed.
- Making a Plan always ends, never panics, and fails only with no groups or more than 256 kinds.
- A new UnevenList has the best plan for your type's sizes, and for the counts that you gave to `new` or that `of` found in your values. Only `replan` changes a list's plan.
- `wasted_bytes` is exact for the values that a list has now.
- `best_plan` returns the best plan for the list's present counts, and `replan` gives the list that same plan. The list keeps its slot sizes if they're within the limit and waste no more than the best, and a ByteList's pages then stay as they were.
- `best_plan` and `replan` fail only with no groups, and a `replan` that fails changes nothing.

**The list,** whether it's an UnevenList or a ByteList
- It reads like a plain list given the same edits. `get` returns the kind and bytes that were stored at a position, and `of`, `push`, `set`, `insert`, `remove`, `remove_range`, `pop` and `truncate` each leave what a List would. An UnevenList stores what your `pack` writes over zeros, and returns what your `unpack` makes of that.
- Changing one value never moves or alters another.
- Planning again never changes what's read at any position.
- `retain` and `retain_of` leave some of the list's values, in order and with their own kinds and bytes, and return how many they removed. If your test fails, the list is as it was. That they remove just the values that your test rejected is only tested.
- `count_of` is exact.
- The walk inside `each` and `each_of` finds every value, or every value of its kind, once, in order, with its own position and bytes, and finds no others. Handing them to your closure is only tested.
- A ByteList refuses a value only if its kind is unknown or its size is wrong, and a refusal changes nothing.
- `push_batch` leaves a ByteList's values as they were, adds the batch's after them in order, with their own kinds and bytes, and returns how many. So counts, walks and waste are what single pushes would give. It refuses a batch just when an event in it is of an unknown kind or cut short, and gives the first such event's reason. A refused or empty batch changes nothing.
- If you make a batch from values that fit, it's accepted and gives exactly those values, and no byte of an accepted batch is left over.
- No slot is lost when a value goes, and a page reuses its vacant slots of a size before it makes more of them.

**Where the proofs stop**
- **Panics.** A ByteList's `get`, `count_of`, `each` and `each_of` are proved never to panic, given a known kind and a `visit` that doesn't. That no other call on a list panics is only tested, and the rules above are proved of the calls that return.
- **Ending.** That `each`, `each_of`, `retain` and `retain_of` end is only tested. Every other edit is proved to end, if your type's `kind`, `pack` and `unpack` do. So are making a list, `get`, `count_of`, `wasted_bytes` and `best_plan`.
- **Walks.** Those four calls share the proved walks. A ByteList's are proved to make one walk, of the kind that you asked for. That an UnevenList's do is only tested. For both lists, it's only tested that your closure gets just what the walk found, and that a failure stops the walk.
- **Your own code** isn't part of these proofs. An UnevenList is proved for a stand-in type, about which only `Packed` is known, and for the demo's events. If your program has no claims, your release doesn't prove the package again. If it has any, even about something else, your release may prove the parts that you use again, which can take half a minute.

## What's only tested
- **Which values a test removes, and what your closures are given** are compared with a plain list, on generated edits and on lists of several full pages.
- **That nothing else panics** is tested on generated edits with tiny pages, on full pages of up to 256 kinds, and on three million events. Other tests check that each call which should panic does, and how each refusal prints.
- **The bounds on a list's memory** are checked by `held_bytes` on generated edits, which include clearing out and planning again.
- **That `held_bytes` is true** is checked against what the heap is asked for, on full pages that large values have come and gone from, and against the peak memory of a process that holds eight million events. It leaves out each page's header and some spare room in its bookkeeping, which come to about 1% of those pages.
- **What clearing out and planning again cost** is checked by scripts, for time on up to ten million events and for memory on up to forty million. Generated tests check that a range keeps up with a loop in either order, and that clearing out needs at most three more pages for drawn orders of kinds. Other tests check that a short range copies no page, and that a test which rejects nothing moves nothing.
- **What queues, batches and large values cost** is checked by comparing a queue with a longer one, a batch with its single pushes, and a large value on a crowded page with the same value alone.
- **That a walk allocates at most 16 KB** is tested on a full page.
- **That counts of 0 get the largest sizes as slots** is tested on generated sizes. Every plan is as good on those counts, so the proofs don't choose among them.

## Working on the package
You don't need this section to use it.

### How it works
plan.stet sorts the kinds by size, and finds where to cut them into groups by dynamic programming. An UnevenList (uneven.stet) wraps a ByteList (byte_list.stet), which is a list of pages (page.stet). A page has these parts.

- It has a *cell* for each value, in the list's order, as wide as the slot size that suits its values best (cells.stet). A payload that fits is stored in its cell.
- Any other payload is in a *slab*, which is a block of one group's slots (slab.stet). Its cell then holds a two-byte *locator*, which says which slot.
- A *tag* gives each value's kind (tags.stet). One bit says that it's the page's common kind, and a few more bits give any other. The demo's tags take four bits each.
- The cells and tags form a *ring* (ring.stet), so a page can pass a value to its neighbor without moving the rest.
- A full page keeps a *roster* for each rare kind, which lists where its values are (rosters.stet).

Each of these jobs has a file of its own.

- access.stet reads and stores values. A change of kind rewrites just that value's tag, cell and slot.
- walks.stet tests 64 tags at a time, or follows a roster, and fetches its memory ahead.
- repacking.stet decides when a page has too many vacant slots or the wrong cells, and has it copied to ones that fit.
- removal.stet has the four ways to remove values, and range_times.stet estimates which is quicker for a range. peaks.stet chooses the page to start at, so that the early pages don't all grow before the later ones shrink.
- replanning.stet copies one page at a time to a new plan's slots, starting with those that shrink.
- kinds.stet compiles a copy of each call for each of a type's first eight kinds, so that `pack` and `unpack` shrink to a few loads and stores.

What a page's parts have to agree on is at the top of proofs/page.stet, and every edit is proved to keep it. Mark the storage's functions `internal` and not `pub`, or each user's release would prove the package again.

### Where the tests are
A module's own tests are beside it, as plan.tests is. Those of whole lists are in test/, where `stet test` runs the .tests files, and `stet test --scripts` also runs the scripts, on up to millions of events. What they share is in test/helpers/, including the slow model of a list.

| To check | Tests | Scripts |
|-|-|-|
| That a list reads like a plain one | sequence.tests, walks.tests and ../uneven.tests | millions.stet |
| Clearing out, planning again and batches | clearing.tests, replanning.tests and batches.tests | |
| Refusals and panics | refusals.tests | |
| The memory that a list holds | memory.tests | held_memory.stet |
| The memory that a call needs | allocations.tests | clearing_peak.stet |
| Speed | speed.tests | batch_time.stet, queue_time.stet and range_time.stet |
| Both the time and the memory of a call | | clearing_cost.stet and replanning_cost.stet |
| This page's examples, in a user's own release | | user.sh |
