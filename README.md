# uneven

A package that stores a sequence of differently sized variants in a few size groups, so that rare large values don't inflate all the small ones. You give it each kind's size and expected count, and it chooses the slot sizes that waste the fewest bytes. The sequence then reads like a plain list.

In the demo, order events are mostly 8-byte scans, with a rare 124-byte address change. Ten million of them take 103 MB, where a plain List takes about 1.3 GB.

## Using it
Add it to your program with `stet add PATH/TO/THIS/FOLDER shop/uneven`, and say how your type is packed.

```stet
import shop/uneven { ByteList, Kind, Layout, Packed, Plan, UnevenList }

type Event = scanned(u32) | readdressed([u8; 120])

Event is Packed {
  sizes = [4, 120]  // The bytes that each kind takes.

  fn kind(self) -> Kind { if self is :scanned(_) { 0 } else { 1 } }

  fn pack(self, edit payload: [u8]) {
    match self {
      :scanned(station) => payload.store_le32(0, station)
      :readdressed(address) => payload.copy_from(address)
    }
  }

  fn unpack(kind: Kind, payload: [u8]) -> Event {
    if kind == 0 { return :scanned(payload.load_le32(0)) }
    var address = [u8(0); 120]
    address.copy_from(payload)
    :readdressed(address)
  }
}

fn main() {
  // We expect 1,000 scans for each address change, and allow two slot sizes.
  var log = UnevenList<Event>.new([1000, 1], 2)
  for station in 0..3 { log.push(:scanned(u32(station))) }
  log.set(1, :readdressed([u8('x'); 120]))

  Console.print("{log.plan().slot_sizes}")                        // [4, 120]
  Console.print("{log.get(2) == :scanned(2)}")                    // true
  log.each_of(0, (index, _) => Console.print("scan at {index}"))  // 0, and then 2

  tidy(edit log)
  receive()
}
```

A log that runs for months can be looked after in place.

```stet
fn tidy(edit log: UnevenList<Event>) {
  log.remove_range(0, 1)                                       // Drops the oldest event.
  removed = log.retain((_, event) => event is :scanned(_))     // Keeps what passes a test.
  log.retain_of(0, (_, scan) => scan != :scanned(7))           // Tests only the scans.
  Console.print("{removed} rejected, and {log.size()} left")   // 1 rejected, and 1 left

  Console.print("{log.wasted_bytes()}")             // 0, with the slot sizes that it has
  Console.print("{log.best_plan(1).wasted_bytes}")  // 116, if it had just one
  log.replan(1)
  Console.print("{log.plan().slot_sizes}")          // [120]
}
```

demo/ is a fuller program, which `stet build demo/main.stet -o tmp/demo && tmp/demo` builds and runs.

| Call | What it does |
|-|-|
| `new(counts, max_groups)` | Makes an empty list. The counts only guide the slot sizes, and limit nothing. It fails with no groups, or more than 256 kinds. |
| `of(values, max_groups)` | Counts the values, and makes a list of them. |
| `get(index)` | Returns a value, or none if the index is out of range. |
| `set(index, value)` | Replaces a value with one of any kind, in the same position. |
| `push(value)`, `pop()`, `truncate(size)` | Work at the end, as on a List. |
| `insert(index, value)`, `remove(index)` | Work anywhere, as on a List, but shift at most half a page, and then one value for each later page. At the front they shift nothing, so a list of any length can be a queue. |
| `remove_range(start, end)` | Removes the positions from `start` up to, but not including, `end`. A short range costs little more than removing its values one by one, in either order. |
| `retain(keep)`, `retain_of(kind, keep)` | Give `keep` all the values, or those of one kind, in order and with the positions that they had when the call began. They then remove those that it rejected, and return how many. If `keep` fails, they pass on its failure and remove nothing. |
| `each(visit)`, `each_of(kind, visit)` | Visit all the values, or those of one kind, in order and with their positions. They stop if `visit` fails. |
| `size()`, `is_empty()`, `count_of(kind)` | Count the values. |
| `plan()`, `held_bytes()` | Give the slot sizes and their waste on the counts that they were planned for, and the memory in slots, cells, tags and rosters. |
| `wasted_bytes()`, `best_plan(max_groups)` | Give the waste on the values that it has now, and the plan that `replan` would give it. Neither reads the values. |
| `replan(max_groups)` | Takes the slot sizes that waste least on its present counts. If its own are within the limit and as good, they stay, and nothing is copied. Like `best_plan`, it fails with no groups. |

**When every count is 0, a new plan's slots are the largest of the kinds' different sizes.** Every plan wastes nothing on such counts, and they're what `of` finds in an empty list. The list can then be huge: kinds of 8, 1,000 and 2,000 bytes get the slots 1,000 and 2,000 in two groups, and 100,000 of the smallest hold 132 MB. To cure that, give counts, or call `replan` once the list has values.

`get` takes constant time, as do `set`, `push` and `pop` (amortized). That constant grows with the slots that an edit frees, since a page copies its values once about a sixth of its memory is vacant. So if several values each take that much of one page, which is 87 KB among 8-byte scans, edits that take turns among them can copy it every time. One such value can come and go, or change kind, cheaply, whatever else its page holds. That may copy the few others in its group, but not the small values.

If your layouts are only known as the program runs, make a `ByteList(Plan(layouts, max_groups))`, where each layout is a `Layout { size, count }`. It stores a kind and its bytes, as in `push(kind, payload)`, and `get` borrows them without a copy. It has the same methods apart from `pop`, though `size` and `plan` are fields and `remove` returns nothing. It refuses an unknown kind, or a payload of the wrong size.

A ByteList also takes a whole batch, by `push_batch(batch)`. Each event in a batch is one byte for its kind and then that kind's payload, with nothing between events. The call pushes them on the end in order, and returns how many. It refuses an event of an unknown kind, and one that's cut short by the batch's end as the wrong size. **If any event is refused, none of the batch is pushed.**

```stet
fn receive() {
  layouts = [Layout { size: 2, count: 900 }, Layout { size: 0, count: 50 }]
  var list = ByteList(Plan(layouts, 2))
  pushed = list.push_batch([0, 0x0a, 0x0b, 1, 0, 0x0c, 0x0d])  // Kinds 0, 1 and 0.
  Console.print("{pushed} pushed")                             // 3 pushed

  // The second event here is a byte short, so the first isn't pushed either.
  _ = list.push_batch([1, 0, 0x0e]) catch :wrong_size {
    Console.print("refused, and still {list.size}")  // refused, and still 3
  }
}
```

## How it works
plan.stet sorts the kinds by size, and finds where to cut them into groups by dynamic programming. The sequence is kept in pages of 65,536 values (page.stet).

- **Cells** (cells.stet). A page has a cell for each value, in the sequence's order, as wide as the slot size that suits its values best. A payload that fits is stored in its cell. Any other is in its group's slab, and its cell holds a two-byte locator. If no small slot size is usual, a cell is just the locator.
- **Tags** (tags.stet). One bit says that a value is of the page's common kind, and a few planes of bits give any other kind. The demo's tags take four bits each.
- **Changes.** A change of kind rewrites just that value's tag, cell and slot. A page reuses its vacant slots, and repacks itself when it has too many, when its values call for other cells, or when removals have left most of its room empty.
- **Inserts and removals** (ring.stet). A page is a ring, however full it is, so it can pass a value to its neighbor without moving the rest.
- **Clearing out** (marks.stet). It first marks the positions that are to go, at a bit each. It then copies the other values, from the first mark's page on, and frees each old page once it's been read. A short range is closed in place, and each later page refills the one before it.
- **Where clearing out starts** (peaks.stet). It foresees each page's size. If the early pages would grow before the later ones shrink, it does the later ones first.
- **Planning again.** It copies one page at a time to the new slots. The pages that shrink go first, so that those that grow can use their memory.
- **Walks** (walks.stet). They test 64 tags at a time, and fetch their memory ahead. A full page keeps a roster of each rare kind (rosters.stet), so a walk over one needn't search at all.
- **Your type's code** (kinds.stet). An UnevenList compiles a copy of each call for each of its first eight kinds, so that your `pack` and `unpack` shrink to a few loads and stores. If you have more kinds than that, number the frequent ones first.

What a page's parts have to agree on is at the top of proofs/page.stet, and every edit is proved to keep it. Mark the storage's functions `internal` and not `pub`, or each user's release would prove the package again (test/user.sh checks that).

## Speed
These times are for ten million of the demo's events in three groups, from bench/main.stet on one x86-64 core. Random access is the price of the saving, since it also has to fetch a tag, and sometimes a locator.

| | UnevenList | List |
|-|-:|-:|
| Push | 14 ns | 25 to 130 ns |
| Read at random | 34 ns | 21 ns |
| Change at random | 36 ns | 26 ns |
| Walk all | 23 ms | 100 ms |
| Walk the scans | 9 ms | 90 ms |
| Walk the address changes | 0.35 ms | 100 ms |
| Insert or remove at random | 0.025 ms | 45 ms |

bench/load.stet times a whole day's mix of those on twenty million events, which takes about 1.7 s and peaks at 205 MB. The package is tuned for sequences in which one small kind is the usual one. With an even mix of kinds, a read at random takes about three times as long.

As a queue, a push and a removal at the front take about 25 ns together, and 25 ns more for each page after the first. If its length is just a multiple of 65,536, each turn also starts a page and frees it, which adds about 100 ns.

A batch is read twice, to check it and then to push it, and isn't copied. However long the list is, it takes from about the time of its single pushes to 1.6 times that, or 8 to 15 ns an event in test/batch_time.stet.

Housekeeping on the same ten million events costs this much. test/clearing_cost.stet and bench/regroup.stet measure it.

| | Time |
|-|-:|
| Remove the first million as a range | 110 ms |
| Keep nine in ten by a test | 130 ms |
| Test the address changes, and reject none | 0.2 ms |
| Plan again, with new slot sizes | 50 to 90 ms |

Planning again allocates about one page more than the list holds before or after. Clearing out allocates a few pages more, and a bit for each value, whatever order the kinds come in. On those ten million events, either is under 10 MB. That holds in one group too, where a page is 8 MB, the list is 1.3 GB and a call takes up to 0.8 s. A page of nothing but address changes is 8 MB in any plan, and long runs of them have needed up to 17 MB.

**Gaps in the heap can raise the process's peak by more than that, with any number of groups.** In one group they added up to 19 MB. With the kinds in long runs, planning again from three groups into two added about 40 MB.

## What's proved
**Planning**
- No other choice of slot sizes wastes fewer bytes than a Plan's, for the same layouts, counts and number of groups. Waste is the padding in the slots, and the Plan reports it exactly.
- A Plan puts every kind in the smallest of its slots that holds it, and has no more groups than were allowed.
- Making a Plan always ends, never panics, and fails only with no groups or more than 256 kinds.
- A new UnevenList has the best plan for your type's sizes, and for the counts that you gave to `new` or that `of` found in your values. Only `replan` changes a list's plan.
- `wasted_bytes` is exact for the values that a list has now.
- `best_plan` returns the best plan for the list's present counts, and `replan` gives the list that same plan. The list keeps its slot sizes if they're within the limit and waste no more than the best, and a ByteList's pages then stay as they were.
- `best_plan` and `replan` fail only with no groups, and a `replan` that fails changes nothing.

**The sequence,** for both an UnevenList and a ByteList
- It reads like a plain list given the same edits. `get` returns the kind and bytes that were stored at a position, and `of`, `push`, `set`, `insert`, `remove`, `remove_range`, `pop` and `truncate` each leave what a List would. An UnevenList stores what your `pack` writes over zeros, and returns what your `unpack` makes of that.
- Changing one value never moves or alters another.
- Planning again never changes what's read at any position.
- `retain` and `retain_of` leave some of the list's values, in order and with their own kinds and bytes, and return how many they removed. If your test fails, the list is as it was. That they remove just the values that your test rejected is only tested.
- `count_of` is exact.
- The walk inside `each` and `each_of` finds every value, or every value of its kind, once, in order, with its own position and bytes, and finds no others. Handing them to your closure is only tested.
- A ByteList refuses a value only if its kind is unknown or its size is wrong, and a refusal changes nothing.
- `push_batch` leaves a ByteList's values as they were, adds the batch's after them in order, with their own kinds and bytes, and returns how many. So counts, walks and waste are what single pushes would give. It refuses a batch just when an event in it is of an unknown kind or cut short, and gives the first such event's reason. A refused or empty batch changes nothing.
- If you make a batch from values that fit, it's accepted and gives exactly those values, and no byte of an accepted batch is left over (batches.stet).
- A slab has just one slot in use for each of its values, so none is lost when a value goes. It reuses its vacant slots before it grows.

**Where the proofs stop**
- **Panics.** A ByteList's `get`, `count_of`, `each` and `each_of` are proved never to panic, given a known kind and a `visit` that doesn't. That no other call on a list panics is only tested, and the rules above are proved of the calls that return.
- **Ending.** That `each`, `each_of`, `retain` and `retain_of` end is only tested. Every other edit is proved to end, if your type's `kind`, `pack` and `unpack` do. So are making a list, `get`, `count_of`, `wasted_bytes` and `best_plan`.
- **Walks.** Those four calls share the proved walks (visits.stet). A ByteList's are proved to make one walk, of the kind that you asked for. That an UnevenList's do is only tested. For both lists, it's only tested that your closure gets just what the walk found, and that a failure stops the walk.
- **Your own code** isn't part of these proofs. An UnevenList is proved for a stand-in type, about which only `Packed` is known, and for the demo's events. If your program has no claims, your release doesn't prove the package again. If it has any, even about something else, your release may prove the parts that you use again, which can take half a minute.

## What's only tested
- **How much memory a list takes.** A full page holds under 1.5 times what its values would need with a slot and three more bytes each, whatever it held before. A list too short to fill a page leaves room to grow, and holds under 5 times that, plus 40 KB. So does the last page of a longer list, apart from up to 4 MB of cells, since it grows in larger steps. That's all tested by `held_bytes` on generated edits, which include clearing out and planning again.
- **What housekeeping costs.** Scripts check its time on up to ten million events, and its peak memory on up to forty million. Generated tests check that a range keeps up with a loop in either order, and that clearing out needs at most three more pages for drawn orders of kinds. Other tests check that a short range copies no page, and that a test which rejects nothing moves nothing.
- **What a queue costs, and a large value that comes and goes.** A script times queues of several lengths. Generated tests count the steps of a queue against a longer one's, and of a large value on a crowded page against the same value alone.
- **That counts of 0 get the largest sizes as slots.** Every plan is as good on those counts, so the proofs don't choose among them.
- **What a batch costs.** A script compares its time with single pushes on ten million events. Other tests check that it allocates and holds just what they do.
- **That `held_bytes` is true.** It's compared with what the heap is asked for, on full-sized pages that large values have come and gone from, and with the peak memory of a process that holds eight million events. It leaves out each page's header and the spare room in its tags, rosters and lists of vacant slots, which come to about 1% of those pages.
- **That a walk allocates at most 16 KB** for a page.
- **That nothing panics.** The storage is compared with a plain list, on generated edits with tiny pages, on full pages of up to 256 kinds, and on three million events.

An edit's index, and the kind that's given to `each_of`, `retain_of` or `count_of` or returned by your `kind`, are checked at run time, and one that's out of range panics. So does a range unless 0 ≤ start ≤ end ≤ size, a negative size for `truncate`, or a `new` that isn't given one count for each kind. Nothing checks that your `unpack` undoes your `pack`, so test that, as demo/events.tests does.
