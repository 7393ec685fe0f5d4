# breaktable
This package is a heap for a device that has a few kilobytes of memory and none to spare, such as a vaccine refrigerator's logger. It holds records of different lengths, and gives you back the room of those that you no longer need, even when it's completely full.

A *record* has some bytes, and some *links* to other records. The heap also has a fixed number of links of its own, called *roots*. A *collection* keeps the records that the roots lead to, drops the *dead* ones, and slides the rest together to leave one unbroken free area. You can run it a few *steps* at a time, and go on logging and reading between them.

## Logging and reading during a collection
Make a program and add this package to it, which can take a few minutes:

```sh
stet new logger tool empty
cd logger
stet add PATH/TO/THIS/FOLDER local/breaktable
```

Put this in src/main.stet, and run it with `stet run`:

```stet
import local/breaktable { RecordHeap }

// These are the heap's two roots.
const readings = 0
const latest_alarm = 1

fn main() {
  var heap = RecordHeap<4096>.new(root_count: 2)
  heap.set_root(latest_alarm, heap.add("too warm"))

  for minute in 1..=600 {
    // Put a new reading on the front of the list.
    heap.set_root(readings, heap.add("41", links: [heap.root(readings)]))

    // Start while there's still room for the readings that will come during the collection.
    if heap.free_size() < 128 { heap.start_collection() }

    match heap.step(200) {
      :paused => if heap.root(latest_alarm) is some(alarm) {
        text = heap.contents(alarm).utf8_lossy()
        Console.print("minute {minute}: collecting, and the alarm reads {text}")
      }
      :finished(summary) => Console.print("minute {minute}: {summary.recovered} bytes recovered")
      // Each hour's readings are sent and unlinked, unless a collection is under way.
      :idle => if minute % 60 == 0 { heap.set_root(readings, none) }
    }
  }
}
```

It prints this:

```text
minute 494: collecting, and the alarm reads too warm
minute 495: collecting, and the alarm reads too warm
minute 496: 3840 bytes recovered
```

To choose your own 128 bytes and 200 steps, see "How much room to leave". demo/main.stet is a larger logger, which also copes with a full heap.

## Calls
A `Ref` names a record.

| Call | What it does |
|-|-|
| `RecordHeap<n>.new(root_count, id)` | Makes a heap of n bytes, where n is a multiple of 4, up to 65,536. The id is from 0 to 65,535, and is 0 if it's left out. |
| `add(contents, links)` | Makes a record, and returns its Ref. It never starts a collection by itself. |
| `allocate(size, link_count)` | Makes a record of zeros, to fill in place. |
| `contents(ref)` | Lends the record's bytes, to read or change. |
| `shorten(ref, size)` | Keeps just the record's first `size` bytes, and all of its links. |
| `link(ref, i)`, `set_link(ref, i, target)`, `link_count(ref)` | Read and set a record's links, which may be none. |
| `root(i)`, `set_root(i, target)` | Read and set the roots. |
| `start_collection()`, `is_collecting()` | Start a collection unless one is under way, and say whether one is. |
| `step(count)` | Takes up to `count` steps, and returns `:paused`, `:finished(summary)` or `:idle`. |
| `collect()` | Collects all at once, or finishes the collection that's under way. |
| `clear()` | Drops every record and empties every root, and keeps the id and the number of roots. It never fails, and doesn't erase the records' bytes. A collection that's under way ends there, with no summary. |
| `free_size()`, `address(ref)` | Say how much is free, and where a record is now. |
| `breaktable.record_size(size, link_count)` | Gives what a record takes: 4 bytes, 2 for each link, and its contents, rounded up to a multiple of 4. |

A call that fails changes nothing. It gives the first of these errors that applies:

| Error | What it means |
|-|-|
| `:stale` | A Ref is from before the last collection finished, from before a `clear()`, or from a heap with another id. |
| `:dead` | A Ref names a record that the collection under way is dropping. |
| `:full` | The free area is too small for the new record. |
| `:no_such_link` | There's no link or root with that index. |
| `:too_long` | The record has fewer bytes than you asked to shorten it to. |

## Using Refs safely
**Fetch your Refs again after a collection.** They all go stale, even those of records that didn't move, so find each record again from a root.

**Link a new record before your next call of `step` or `collect`,** even if you haven't filled it in yet. That means setting a root to it, or a link of a record that the roots lead to. If you wait any longer, linking it may fail with `:dead` or `:stale`, and the record is lost.

**Give each heap its own id.** Refs of different ids are never equal. But heaps with the same id aren't told apart, and that includes copies and heaps that are made without an id. A Ref from such a heap may read the wrong bytes or corrupt live records with no error, or it may cause a panic. A copy shares only the Refs that were made before it was copied.

**Clear a log by `clear()`,** and not by making its heap anew. If you do replace a heap with a new one of the same id, or with a copy that you saved, drop your Refs and start again from the roots.

## When the heap is full
If `add` or `allocate` fails with `:full`, call `collect()`, and **if there's still no room, call it once more.** The first call may only finish a collection that was under way, and that keeps the records that you've unlinked since it started. The second leaves only what your roots lead to, so a third would recover nothing.

```stet
needed = breaktable.record_size(reading.size, link_count: 1)
for _ in 0..2 {
  if heap.free_size() < needed { _ = heap.collect() }
}

// This only fails with :full if the reading can't fit beside the records that the roots lead to.
heap.set_root(0, heap.add(reading, links: [heap.root(0)]))
```

Make room first, and then fetch the new record's links. If you add several records that belong together, such as a reading and its alarm, make room for all of them before you add the first.

## Shortening a record
If you don't know a record's length until you've written it, ask for the most that it could need, and then cut it down:

```stet
// Link it at once, or a collection that starts while you're writing will drop it.
heap.set_root(0, heap.allocate(200))

// If a collection finishes before you're done, this Ref goes stale, so fetch it again.
report = heap.root(0) else panic("the report is linked")
heap.contents(report)[..13].copy_from("hour 3: 4.1 C")
heap.shorten(report, 13)  // It now takes 20 bytes, and not 204.
```

The record then takes the same room as one that was added with that length. Shortening works in a full heap, moves no record and leaves every Ref good. The room that's cut off is called the *offcut*, and it comes back once:
- **If the record is the last in the heap,** the offcut is free at once, even during a collection. So shorten a record before you add the next. A dead record counts as being in the heap until its collection finishes.
- **Otherwise a collection recovers it.** One that's already under way may leave it as a gap below a record that it keeps, and then the next one recovers it.

## What a collection does
A collection has four phases, and each step does one small thing:
1. The *marker* finds the records to keep. A step follows one link or passes one record. The links that it has followed, and hasn't yet come back along, are its *path*.
2. The kept records slide down in order, and a step moves or passes one. Each run of dead records and offcuts is a *hole*, and the records below the first hole never move. A *table* of old addresses and shifts is kept in the holes that are being closed.
3. The table is sorted in place, and a step sifts one entry.
4. Every link is corrected from the table, and a step corrects one.

Every call works between any two steps. A *write* is a call that adds a record, or sets a link or a root, and reads show it at once. A new record comes after the older ones, and takes its room from the free area. The recovered room isn't free until the collection finishes.

**A collection keeps exactly the records that are added or named during it, and those that the roots or the named records led to when it started.** A successful write *names* its targets, and the record whose link it sets. So a record that you unlink during a collection lasts until the next one. Holding a record's Ref, reading it, changing its bytes or shortening it doesn't keep it. A record that isn't being kept can still be read or named until marking is over, and then it fails with `:dead`.

## How many steps it takes
With no writes, a collection takes one step for each record, two more for each live record and each of its links, and about one and a half for each hole. The roots count as a record with a link for each root, and an offcut as a record with none. A record that's added during the collection adds two steps, and one for each of its links.

A write that *touches* an *old* record can also make the marker go over the heap again, which is called a *pass*. An old record is one that was there when the collection started.

| This write | Touches |
|-|-|
| `allocate(size, link_count)` | nothing |
| `add(contents, links)` | the records in `links` |
| `set_root(i, target)` | `target`, and the record that the root led to before |
| `set_link(ref, i, target)` | `ref`, `target`, and the record that the link led to before |

A write touches those even if they're all reachable, and even if it sets a link to what it already is. No other call touches a record. **Count the different old records that your writes touch. The first is free, and each other one may cost a pass.**

These are the limits for a heap of n bytes that has r records and l links, counting the dead and the new ones. Shortening adds nothing to the three that are proved.

| Case | The most steps | Proved or tested |
|-|-|-|
| With no writes | 2n | proved |
| Counting the passes | 3r + 2l + 1, and r + l more for each pass | tested |
| The same, if you can't tell r and l | n, and n/2 more for each pass | follows from the row above |
| With any writes | 2n + n²/8, which is 2,105,344 in 4 KB | proved |
| After the last write | 3n | proved |

The proofs count *setbacks* in place of the records that you touch. A setback gives the marker more to go over, and costs at most one pass. There are at most n/4, which is where n²/8 comes from.

**Any writes that keep touching more old records can make the steps grow with n².** That includes taking records off a list, emptying their links, and linking old records again. A list of 511 readings fills 4 KB, and takes 2,561 steps with no writes. If your writes touch them all, allow for 510 passes, or 524,801 steps in all. Just setting their links to what they already are has taken 69,114.

## How much room to leave
Decide how many old records your writes may touch during a collection, and keep to that. Then no add fails before it finishes, if you leave this much room:
1. Count the steps by their passes, as above, with the most records and links that a full heap of yours can have.
2. Take the fewest steps that you run between two new records, and subtract the most that one of them adds. Divide the first count by this, and round up. That's how many records may arrive. Add one that may come before the first step.
3. Multiply by the largest `record_size` that you'll ask for, and start collecting before `free_size()` is less than that.

If you add several records in one pause, treat them as one in the last two of those, and add up their steps and their sizes.

For example, take the list of 511 readings above. Putting new readings on the front touches only one old record, the one that was first, so there's no pass. A new reading takes 8 bytes and adds 3 steps. At 50 steps between readings, 2,561 / 47 gives 55 readings, and one more makes 56, so leave 448 bytes. Adding to a second list too would cost a pass, and take 624.

**A collection may not keep up with a logger that unlinks its readings as it sends them,** whether or not it empties their links. Each send touches one more old record, and a pass in 4 KB is over 1,000 steps. Do one of these instead, for any write that would touch more records than you've allowed for:
- **Put it off until `is_collecting()` is false.** That costs no room, since the collection would have kept what you unlink anyway. You can go on reading and sending, count the readings that you've sent, and unlink them before the next collection starts.
- **If it can't wait, call `collect()` first,** which finishes the collection in one pause.

If you run no more steps between new records than each one adds, or can't spare the room that the rule asks for, run more steps or collect all at once.

## Memory and stack
The roots, the marks, the marker's path and the table are all inside the heap. Beside its n bytes, a heap keeps eleven 64-bit words, however many writes there are. Nothing recurses, but **the stack depends on the build.** This is what the compiler reports for a collection and its reads and writes, as a C library for x86-64 Linux:

| Build | Stack |
|-|-|
| `stet build` or `stet release`, with no other options or with `--min`, `--freestanding` or both | It's at most 512 bytes, whatever the heap's size. |
| A development build, with `--dev` or `--debug` | **It may be two or three times as large as the heap.** With `--dev`, it's 131,408 bytes for a heap of 64 KB. |

That limit doesn't hold for any other target or option, and `--cancelable` and `--shared` both take more. Nor does it include your own code, the C around the library, or a heap that you keep in a local variable. So size a device's stack from `NAME_stet_own_stack` in the header of the library that you ship, and add what your C takes.

## How long calls take
These times are from bench/main.stet, on an x86-64 server. Stet has no target for a microcontroller yet.

| A full heap | Collecting 4 KB | A typical paused read of a root's record in 4 KB | Collecting 64 KB |
|-|-:|-:|-:|
| Records of 2 to 40 bytes, half of them dead | 4 µs | 20 ns | 140 µs |
| Empty records, every other one dead | 30 µs | 40 ns | 750 µs |
| Records of 200 to 600 bytes, half of them dead | 0.3 µs | 13 ns | 9 µs |

**A read** between steps may scan the table once. During marking, reading a link that's on the marker's path walks back along that path, unless it's a root. In a heap that's one long list, that takes up to 2 µs in 4 KB and 30 µs in 64 KB. Reading the whole list in one pause then takes up to 0.4 ms and 100 ms, since the time grows with the square of its length. **So finish the collection before a long read.**

**A write** never moves a record or takes a step. It may scan the table once for each Ref that it's given, and search it by halves once for each link that it sets. Setting a link that's on the marker's path takes about as long as reading that link, however many links the records on the way have.

**Shortening** takes no step either, and its work doesn't depend on how much is cut off. It may scan the table once. If the record lies just below the table, it may also move the table down over the offcut, which takes up to 0.3 µs in 4 KB and 5 µs in 64 KB.

## What's proved
These rules are proved for heaps of 2,048, 4,096 and 65,536 bytes. To add a size, add a line to proved.stet. The claims are there and in breaktable.stet, and compare the heap with the plain list of records in model.stet. They count an offcut as a record, which is dead unless a collection leaves it as a gap.

**These hold as long as no Ref comes from another heap with the same id:**
- A write or a shortening succeeds unless one of the five errors applies. It changes just what it's asked to, and so does a change through `contents`. None of them moves a record or finishes the collection.
- At every pause, the roots and the records that are being kept read as they were last set. Any other record either does too, or fails with `:dead` or `:stale`. Reading a root never walks the marker's path.
- A collection keeps exactly the records that this page says, in order and end to end, with the contents and links that were last set. It recovers exactly the dead records' sizes, and never moves a record that's below the first hole.
- An offcut is free at once if it ended the heap, and otherwise becomes a record of just its size that nothing leads to.
- A collection ends within the limits that are marked as proved, and its table always fits.
- A step moves at most one record, sifts one entry or changes one link, and changes no byte of the free area.
- No call panics, unless it's given a size, an id or a count that isn't allowed, or the heap has been collected or cleared 2^63 times.
- The demo's `make_room` collects at most twice, and leaves room for any record that can fit beside the reachable ones. That's proved in demo/main.stet, for its 2,048 bytes.

**These hold even with such a Ref:**
- No call allocates memory. Every call ends and stays inside the heap's bytes, but only because those are checked on every call. That check and the count of collections and clears are the two panics that `stet add` reports.
- A write or a shortening that's refused changes nothing. A Ref of another id, or from before a `clear()`, is always refused.
- `clear()` leaves the heap as empty as a new one, and changes no byte outside the roots and their header. `start_collection()` changes none outside that header.
- `step(count)` takes at most `count` steps. `add`, `set_link`, `set_root` and `shorten` take none, and scan or move the table no more often than this page says. During marking, setting a link makes a fixed few loads, and two more for each link of the path that it goes back along.

## What's only tested
- **How long a call takes isn't proved,** since the claims only count a call's steps, scans, loads, stores and moves. test/work.sh counts instructions, to check that starting, stepping, writing, shortening and clearing do no work that grows with the free area or the recovered room. It's skipped without valgrind.
- **Other sizes of heap are only tested,** from 4 bytes up. Thousands of drawn heaps, with and without writes and shortening, are compared with a plain collector after every step. Full heaps of 64 KB are compared every few thousand steps.
- **The stack and the words beside the heap are measured.** test/stack.sh measures each kind of build that the limit is given for, and slow/release_stack.sh does the same for releases, by hand.
- **That an offcut is recovered in time, whatever calls follow, is only tested.** So is the rule that none is left between your last record and the free area.
- **The exact count of steps, and the limits that count passes, are only tested,** the limits on ten thousand drawn heaps. So is the advice on how much room to leave, on hundreds of drawn loggers.
- **This page's three examples are run as they're written,** by test/readme.sh.
