# breaktable
A compacting heap for a device with a few kilobytes, and none to spare for collecting them. A collection marks the records that your roots lead to and slides them down, rolling a table of old addresses and shifts through the holes that it's closing. It then sorts that table in place and corrects every link. You can run it a step at a time, go on reading, adding, linking and shortening records between the steps, and get one unbroken free area at the end.

Add it to a program with `stet add PATH/TO/THIS/FOLDER local/breaktable`.

```stet
import local/breaktable { RecordHeap }

const latest_alarm = 0

fn main() {
  var heap = RecordHeap<4096>.new(root_count: 1)
  _ = heap.add("a report that has been sent")  // No root leads to this, so it's dead.
  reading = heap.add("9.1 C")
  heap.set_root(latest_alarm, heap.add("too warm", links: [reading]))

  var alarms_read = 0
  heap.start_collection()
  while heap.step() is :paused {
    if heap.root(latest_alarm) is some(alarm) and heap.contents(alarm) == "too warm" {
      alarms_read += 1
    }
  }

  // This prints "14 reads, 4060 bytes free".
  Console.print("{alarms_read} reads, {heap.free_size()} bytes free")
}
```

demo/main.stet is a larger example: two days of a vaccine refrigerator's logger, in 2 KB. It starts collecting while there's still room, and takes its readings between the steps.

## Calls
A record has some bytes, and some links to other records. A `Ref` names a record **until the next collection finishes**, or the heap is cleared. After that it fails with `:stale`, and you find a record that survived again from a root.

**Link a new record before your next call of `step` or `collect`,** even if you haven't filled it in yet. That means setting a root to it, or a link of a record that the roots lead to. Holding its Ref doesn't keep it, and nor does writing its bytes or shortening it. If you wait any longer, linking it may fail with `:dead` or `:stale`, and the record is lost.

**Clear a log by `clear()`,** and not by making its heap anew. Every earlier Ref is then stale for good.

**Give each heap its own id.** A Ref belongs to the id of the heap that gave it, and a heap with another id treats it as stale. Refs of different ids are never equal. Heaps with the same id, including copies, aren't told apart. A copy of a heap shares only the Refs that were made before it was copied. So if you replace a heap with a new one of the same id, or with a copy that you saved, drop your Refs and start again from the roots.

| Call | What it does |
|-|-|
| `RecordHeap<n>.new(root_count, id)` | Makes a heap of n bytes, where n is a multiple of 4, up to 65,536. The id is from 0 to 65,535, and is 0 if it's left out. |
| `add(contents, links)` | Makes a record. It fails with `:full` if there's no room, and never starts a collection by itself. |
| `allocate(size, link_count)` | Makes a record of zeros, to fill in place. |
| `contents(ref)` | Lends the record's bytes, to read or change. |
| `shorten(ref, size)` | Keeps just the record's first `size` bytes, and all of its links. It fails as reading the record would, or else with `:too_long` if the record has fewer bytes than that. |
| `link(ref, i)`, `set_link(ref, i, target)`, `link_count(ref)` | Read and set a record's links, which may be none. |
| `root(i)`, `set_root(i, target)` | Read and set the roots. |
| `start_collection()`, `step(count)`, `is_collecting()` | Collect in steps. `step` returns `:paused`, `:finished(summary)` or `:idle`. |
| `collect()` | Collects all at once, or finishes the collection that's under way. |
| `clear()` | Drops every record and empties every root, and keeps the id and the number of roots. It never fails. A collection that's under way ends there, with no summary. |
| `free_size()`, `address(ref)` | Say how much is free, and where a record is now. |
| `breaktable.record_size(size, link_count)` | Gives what a record takes: 4 bytes, 2 for each link, and its contents, rounded up to a multiple of 4. |

## Shortening a record
If you don't know a record's length until you've written it, ask for the most that it could need, and then cut it down:

```stet
// Link it at once, or a collection that starts while you're writing will drop it.
heap.set_root(0, heap.allocate(200))

// If a collection finishes before you're done, this Ref goes stale, so fetch it again.
report = heap.root(0) else panic("the report is linked")
heap.contents(report)[..13].copy_from("hour 3: 4.1 C")
heap.shorten(report, 13)  // It now takes 20 bytes, and not 204.
```

The record then takes the same room as one that was added with that length. Shortening works in a full heap, and between any two steps of a collection. It moves no record, leaves every Ref good, and doesn't keep a record that nothing leads to.

The room that's cut off, the *offcut*, comes back once:
- **If it's the last record in the heap,** the offcut is free at once, even during a collection. So shorten a record before you add the next.
- **Otherwise it's a hole,** and part of a collection's `recovered`. That's the collection that's under way, or at the latest the first that starts afterward. A dead record counts as being in the heap until its collection finishes.

## Writing during a collection
A *write* adds a record, or sets a link or a root. Every read and write works between any two steps, and reads show a write at once. A new record takes its room from the free area, and the recovered room isn't free until the collection finishes. New records come after the older ones, and their Refs go stale with all the others.

**A collection keeps exactly these:**
- every record that's added during it, even if nothing leads to it
- every record that a successful write names during it, as a target or as the record whose link is set
- every record that the roots, or those named records, led to when it started

So a record that you unlink lasts until the next collection. Reading a record, changing its bytes in place or shortening it doesn't keep it. Once marking is over, a record that isn't being kept fails with `:dead`, whether you read it or name it in a write.

A write fails with `:stale` if any of its Refs is, or else with `:dead` if any names a dead record, or else with `:full` or `:no_such_link`. It then changes nothing, and keeps nothing.

### How many steps it takes
**With no writes,** a collection takes one step for each record, two more for each live record and each of its links, and about one and a half for each hole. The roots count as a record, and so does an offcut. In a heap of n bytes that's at most 2n, whatever you shorten meanwhile.

**Writes add steps in two ways:**
- A new record adds two, and one for each of its links.
- A write that *touches* an *old* record can make the marker go over the heap again. An old record is one that was there when the collection started.

| This write | Touches |
|-|-|
| `allocate(size, link_count)` | nothing |
| `add(contents, links)` | the records in `links` |
| `set_root(i, target)` | `target`, and the record that the root led to before |
| `set_link(ref, i, target)` | `ref`, `target`, and the record that the link led to before |

A write touches those even if they're all reachable, and even if it sets a link to what it already is. Reading a record, changing its bytes in place or shortening it doesn't touch it.

**Count the different old records that your writes touch. The first is free, and each other one may cost a pass over the heap.** If the heap has r records and l links, counting the dead and the new ones, a collection takes at most **3r + 2l + 1 steps, and r + l more for each pass.** The roots count as a record with a link for each root, and an offcut as one with none. If you can't tell r and l, allow n steps, and n/2 more for each pass, which is enough for any heap.

**So any writes that keep touching more old records can make the steps grow with n².** That includes taking records off a list, emptying their links, and linking old records again. A list of 511 readings fills 4 KB, and takes 2,561 steps with no writes. If your writes touch them all, allow for 510 passes, or 524,801 steps in all. Just setting their links to what they already are has taken 69,114.

**Whatever you write, a collection takes at most 2n + n²/8 steps,** which is 2,105,344 in 4 KB. After its last write, it always ends within 3n.

### How much room to leave
Decide how many old records your writes may touch during a collection, and keep to that. Then no add fails before it finishes, if you leave this much room:
1. Count the steps as above, with the most records and links that a full heap of yours can have: 3r + 2l + 1, and r + l for each old record that you'll touch after the first.
2. Take the fewest steps that you run between two new records, and subtract the most that one of them adds. Divide the first count by this, and round up. That's how many records may arrive. Add one that may come before the first step.
3. Multiply by the largest `record_size` that you'll ask for, and start collecting before `free_size()` is less than that.

If you add several records in one pause, treat them as one in the last two of those, and add up their steps and their sizes.

For example, 4 KB holds one root and 511 readings in a list, so r and l are 512, and that's 2,561 steps. Putting new readings on the front touches only one old record, the one that was first, so there's no pass. A new reading takes 8 bytes and adds 3 steps. At 50 steps between readings, 2,561 / 47 gives 55 readings, and one more makes 56, so leave 448 bytes. Adding to a second list too would cost a pass, and take 624.

**A collection may not keep up with a logger that unlinks its readings as it sends them,** whether or not it empties their links. Each send touches one more old record, and a pass in 4 KB is over 1,000 steps. Do one of these instead, for any write that would touch more records than you've allowed for:
- **Put it off until `is_collecting()` is false.** That costs no room, since the collection would have kept what you unlink anyway. Reads are free, so you can go on sending, count the readings that you've sent, and unlink them before the next collection starts.
- **If it can't wait, call `collect()` first,** which finishes the collection in one pause. Then fetch the write's Refs again.

If you run no more steps between new records than each one adds, or can't spare the room that the rule asks for, run more steps or collect all at once.

## When the heap is full
If `add` or `allocate` fails with `:full`, call `collect()`, and **if there's still no room, call it once more.** The first call may only finish a collection that was under way, and that keeps the records that you've unlinked since it started. The second leaves only what your roots lead to, so a third would recover nothing.

```stet
needed = breaktable.record_size(reading.size, link_count: 1)
for _ in 0..2 {
  if heap.free_size() < needed { _ = heap.collect() }
}

// This only fails with :full if the reading can't fit beside the records that the roots lead to.
heap.set_root(0, heap.add(reading, links: [heap.root(0)]))
```

Collecting makes every Ref stale, so fetch the new record's links afterward. It also drops a record that you haven't linked yet. So if you add several that belong together, such as a reading and its alarm, make room for all of them before you add the first.

## Costs
The roots, the marks, the marker's path and the table are all inside the heap. Beside its n bytes, a heap keeps eleven 64-bit words, however many writes there are. Nothing recurses, but **the stack depends on the build.** This is what the compiler reports for a collection and its reads and writes, as a C library for x86-64 Linux:

| Build | Stack |
|-|-|
| `stet build` or `stet release`, with no other options or with `--min`, `--freestanding` or both | At most 512 bytes, whatever the heap's size |
| A development build, with `--dev` or `--debug` | **It may be two or three times as large as the heap.** With `--dev`, it's 131,408 bytes for a heap of 64 KB. |

The 512 bytes don't hold for any other target or option, and `--cancelable` and `--shared` both take more. Nor do they include your own code, the C around the library, or a heap that you keep in a local variable. So size a device's stack from `NAME_stet_own_stack` in the header of the library that you ship, and add what your C takes.

A step follows one link, passes one record, moves one record, sifts one entry of the table or corrects one link. `clear()` only rewrites the roots, so it doesn't erase the records' bytes. A read between steps may scan the table once. During marking, reading a link that's being followed walks back along the marker's path, unless it's a root.

A write never moves a record or takes a step. It may scan the table once for each Ref that it's given, and search it by halves once for each link that it sets. Setting a link that's being followed walks back along the marker's path once, which takes about as long as reading that link, however many links the records on the way have.

Shortening takes no step either, and its work doesn't depend on how much is cut off. It may scan the table once. If the record lies just below the table, it may also move the table down over the offcut, which takes up to 0.3 µs in 4 KB and 5 µs in 64 KB.

So reading a whole list in one pause can take time that grows with the square of its length. In a heap that's one long list, at the deepest point of marking, one link takes up to 2 µs in 4 KB and 30 µs in 64 KB, and the whole list 0.4 ms and 100 ms. Finish the collection before a long read.

These times are from bench/main.stet, on an x86-64 server. Stet has no target for a microcontroller yet.

| A full heap | Collecting 4 KB | A typical paused read of a root's record in 4 KB | Collecting 64 KB |
|-|-:|-:|-:|
| Records of 2 to 40 bytes, half of them dead | 4 µs | 20 ns | 140 µs |
| Empty records, every other one dead | 30 µs | 40 ns | 750 µs |
| Records of 200 to 600 bytes, half of them dead | 0.3 µs | 13 ns | 9 µs |

## What's proved
These are proved for heaps of 2,048, 4,096 and 65,536 bytes. To add a size, add a line to proved.stet. The claims are on the calls in breaktable.stet and in proved.stet, and they compare the heap with the plain list of records in model.stet.

**These rules count an offcut as a record.** It's usually a dead one. But a collection that's already under way may keep it, and then leaves a gap of that size among your records until the next collection.

**For any sequence of calls, as long as no Ref comes from another heap with the same id** (copies share an id, and so do heaps that are made without one):
- `add`, `allocate`, `set_link`, `set_root` and a write through `contents` change just what they're asked to, even between two steps.
- `add`, `allocate`, `set_link` and `set_root` fail with `:stale` or `:dead` if reading one of their records would. Otherwise they succeed, unless there's no room (`:full`) or an index is out of range (`:no_such_link`).
- `shorten` fails with `:stale` or `:dead` if reading the record would. Otherwise it succeeds, even between two steps, unless the record has fewer bytes than that (`:too_long`). It changes only that record's length. Every record keeps its address and its links, and a collection keeps the same ones.
- An offcut comes back exactly once. What's proved is that it's free at once if it ended the heap, and otherwise becomes a record of just its size that nothing leads to. That no later call keeps it from being recovered is only tested.
- A collection keeps just the records that were added or named during it, and those that they or the roots led to when it started. They have the contents and links that were last set, keep their order, and lie end to end below one free area. No root or link leads to a dropped record.
- The recovered bytes equal the dead records' sizes.
- Between any two steps, the roots, and the contents and links of a record that's being kept, read as they were last set. Reading any other record either does too, or fails with `:dead` or `:stale`.
- The records below the first hole have the same address before, during and after a collection.
- A collection of an n-byte heap ends within 2n steps if there are no writes, and within 2n + n²/8 whatever writes come. It ends within 3n of its last write. Shortening adds nothing to these limits. The table always fits, even in a full heap.
- A step moves at most one record, or sifts one entry of the table, or changes one link.
- No write moves a record or finishes the collection.
- No step changes a byte of the free area, even the one that finishes a collection.
- No call panics, unless it's given a size, an id or a count that isn't allowed, or the heap has been collected or cleared 2^63 times.
- Reading a root never walks the marker's path.
- The demo's `make_room` collects at most twice, and leaves room for its new record whenever that can fit beside those that the roots lead to. That's proved in demo/main.stet, for its 2,048 bytes.

**For every call, even with a Ref from another heap with the same id:**
- It allocates no memory. It also ends, and stays inside the heap's bytes, but only because those are checked on every call: after such a Ref, a call may panic.
- An `add`, `allocate`, `set_link`, `set_root` or `shorten` that's refused changes nothing.
- A call that's given a Ref from a heap with another id, or from before a `clear()`, fails and changes nothing.
- `clear()` leaves an empty heap, with the same id and number of roots, as much free as a new one, and no collection under way.
- `start_collection()` changes no byte outside the roots' header, and `clear()` none outside the roots and their header.
- `step(count)` takes at most `count` steps.
- `add`, `set_link` and `set_root` take no step, and scan the table at most once for each Ref. During marking, setting a link makes a fixed few loads, and two more for each link of the path that it goes back along.
- `shorten` takes no step, scans the table at most once, and moves it at most once.

**How long a call takes isn't proved.** The limits above count a call's steps, scans, loads, stores and moves, or say which bytes it may change. They would miss an extra loop that reads the heap's bytes directly, or that changes only dead records. The tests below check that the work doesn't grow with the free area.

## What's only tested
- **Other sizes of heap.** The tests use sizes from 4 bytes up. They compare the package with a plain collector after every step, on generated heaps with and without writes and shortening, and on thousands of small cases. Full heaps of 64 KB are compared every few thousand steps.
- **The examples of shortening and of a full heap.** test/readme.sh runs them as they're written here, at the pauses of a collection.
- **The memory outside the heap.** Stet has no claim about the stack. test/stack.sh builds a collection and its reads and writes for 2 KB and 64 KB, in each way that the 512 bytes are given for, and fails if the compiler reports recursion or more stack than that. slow/release_stack.sh does the same for releases, and is run by hand. Another test checks the eleven words, for 64 bytes, 4 KB and 64 KB.
- **That starting, stepping, writing, shortening and clearing do no work that grows with the free area,** or with the room that's being recovered. test/work.sh counts the instructions of each call, in three heaps with the same live records and very different amounts of room. It needs valgrind, and is skipped without it. Other tests check which bytes each call changes.
- **That an offcut is recovered whatever calls follow,** at the latest by the first collection that starts afterward, and that one is never left between your last record and the free area. The proofs don't tell an offcut from a record, so they allow for a write that names one, though no call gives you such a Ref.
- **That a step does exactly one thing,** so that a collection takes the number of steps that its records, links and holes call for, and a new record adds two and one for each link.
- **That each old record that's touched, after the first, costs at most one pass.** It's tested on ten thousand drawn heaps and calls. The advice on how much room to leave follows from that, and is tested on its example and on hundreds of drawn loggers.

## What's checked at run time
A Ref from another heap with the same id isn't detected, and may read the wrong bytes or corrupt this heap's live records, with no error. So each index and sum that it could put out of range is still tested, and the call panics if one is. That and the count of collections and clears are the two panics that `stet add` reports.
