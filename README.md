# breaktable
A compacting heap for a device with a few kilobytes, and none to spare for collecting them. A collection marks the records that your roots lead to and slides them down, rolling a table of old addresses and shifts through the holes that it's closing. It then sorts that table in place and corrects every link. You can run it a step at a time, read any record between the steps, and get one unbroken free area at the end.

Add it to a program with `stet add PATH/TO/THIS/FOLDER local/breaktable`.

```stet
import local/breaktable { RecordHeap }

const latest_alarm = 0

fn main() {
  var heap = RecordHeap<4096>.new(root_count: 1)
  _ = heap.add("a report that has been sent")  // No root leads to this, so it's dead.
  reading = heap.add("9.1 C")
  heap.set_root(latest_alarm, heap.add("too warm", links: [reading]))

  var alarms_read = 0
  heap.start_collection()
  while heap.step() is :paused {
    if heap.root(latest_alarm) is some(alarm) and heap.contents(alarm) == "too warm" {
      alarms_read += 1
    }
  }

  // This prints "14 reads, 4060 bytes free".
  Console.print("{alarms_read} reads, {heap.free_size()} bytes free")
}
```

demo/main.stet is a larger example: two days of a vaccine refrigerator's logger, in 2 KB.

## Calls
A record has some bytes, and some links to other records. A `Ref` names a record **until the next collection finishes**, or the heap is cleared. After that it fails with `:stale`, and you find a record that survived again from a root.

**Clear a log by `clear()`,** and not by making its heap anew. Every earlier Ref is then stale for good.

**Give each heap its own id.** A Ref belongs to the id of the heap that gave it, and a heap with another id treats it as stale. Refs of different ids are never equal. Heaps with the same id, including copies, aren't told apart. A copy of a heap shares only the Refs that were made before it was copied. So if you replace a heap with a new one of the same id, or with a copy that you saved, drop your Refs and start again from the roots.

| Call | What it does |
|-|-|
| `RecordHeap<n>.new(root_count, id)` | Makes a heap of n bytes, where n is a multiple of 4, up to 65,536. The id is from 0 to 65,535, and is 0 if it's left out. |
| `add(contents, links)` | Makes a record. It fails with `:full` if there's no room, and never starts a collection by itself. |
| `allocate(size, link_count)` | Makes a record of zeros, to fill in place. |
| `contents(ref)` | Lends the record's bytes, to read or change. |
| `link(ref, i)`, `set_link(ref, i, target)`, `link_count(ref)` | Read and set a record's links, which may be none. |
| `root(i)`, `set_root(i, target)` | Read and set the roots. |
| `start_collection()`, `step(count)`, `is_collecting()` | Collect in steps. `step` returns `:paused`, `:finished(summary)` or `:idle`. |
| `collect()` | Collects all at once, or finishes the collection that's under way. |
| `clear()` | Drops every record and empties every root, and keeps the id and the number of roots. It never fails. A collection that's under way ends there, with no summary. |
| `free_size()`, `address(ref)` | Say how much is free, and where a record is now. |
| `breaktable.record_size(size, link_count)` | Gives what a record takes: 4 bytes, 2 for each link, and its contents, rounded up to a multiple of 4. |

During a collection, every read works and contents can be changed. Adding a record or setting a link or a root fails with `:collecting`. Once marking is over, reading an unreachable record fails with `:dead`.

## Costs
The roots, the marks, the marker's path and the table are all inside the heap. Beside its n bytes, a heap keeps nine 64-bit words. Nothing recurses, and on x86-64 a collection and its reads take under 512 bytes of stack, whatever the heap's size.

A step follows one link, moves one record, sifts one entry of the table or corrects one link. `clear()` only rewrites the roots, so it doesn't erase the records' bytes. A read between steps may scan the table once. During marking, reading a link that's being followed walks back along the marker's path, unless it's a root.

So reading a whole list in one pause can take time that grows with the square of its length. In a heap that's one long list, at the deepest point of marking, one link takes up to 2 µs in 4 KB and 30 µs in 64 KB, and the whole list 0.4 ms and 100 ms. Finish the collection before a long read.

These times are from bench/main.stet, on an x86-64 server. Stet has no target for a microcontroller yet.

| A full heap | Collecting 4 KB | A typical paused read of a root's record in 4 KB | Collecting 64 KB |
|-|-:|-:|-:|
| Records of 2 to 40 bytes, half of them dead | 4 µs | 20 ns | 140 µs |
| Empty records, every other one dead | 30 µs | 40 ns | 750 µs |
| Records of 200 to 600 bytes, half of them dead | 0.3 µs | 13 ns | 9 µs |

## What's proved
These are proved for heaps of 2,048, 4,096 and 65,536 bytes. To add a size, add a line to proved.stet. The claims are on the calls in breaktable.stet and in proved.stet, and they compare the heap with the plain list of records in model.stet.

**For any sequence of calls, as long as no Ref comes from another heap with the same id:**
- `add`, `allocate`, `set_link`, `set_root` and a write through `contents` change just what they're asked to. The first four fail with `:collecting` during a collection, or else with `:stale` if a Ref is, or else with `:full` or `:no_such_link` if there's no room or an index is out of range. Otherwise they succeed.
- A collection keeps just the records that the roots lead to. They have the same contents, links and order as before, and lie end to end below one free area.
- The recovered bytes equal the dead records' sizes.
- Between any two steps, a reachable record's contents and links, and the roots, read true. Reading any other record either does too, or fails with `:dead` or `:stale`.
- The records below the first hole have the same address before, during and after a collection.
- A collection of an n-byte heap ends within 2n steps. The table always fits, even in a full heap.
- A step moves at most one record, or sifts one entry of the table, or changes one link.
- No step changes a byte of the free area, even the one that finishes a collection.
- No call panics, unless it's given a size, an id or a count that isn't allowed, or the heap has been collected or cleared 2^63 times.
- Reading a root never walks the marker's path.

**For every call, even with a Ref from another heap with the same id:**
- It ends, allocates no memory, and stays inside the heap's bytes.
- An `add`, `allocate`, `set_link` or `set_root` that's refused changes nothing.
- A call that's given a Ref from a heap with another id, or from before a `clear()`, fails and changes nothing.
- `clear()` leaves an empty heap, with the same id and number of roots, as much free as a new one, and no collection under way.
- `start_collection()` changes no byte outside the roots' header, and `clear()` none outside the roots and their header.
- `step(count)` takes at most `count` steps.

The limits on a step or a read count its calls, including the loads, stores and block moves of layout.stet. Those and the limits on which bytes change say nothing about time. They would miss a loop that goes straight to the heap's bytes and only reads them, as the scan of the table does, or that changes only dead records' bytes. For starting, stepping and clearing, such loops are left to the tests below.

## What's only tested
- **Other sizes of heap.** The tests use sizes from 4 bytes up. They compare the package with a plain collector after every step, on generated heaps and on thousands of small cases. Full heaps of 64 KB are compared every few thousand steps.
- **The memory outside the heap.** Stet has no claim about the stack. test/stack.sh builds a collection and its reads for 2 KB and 64 KB, and fails if the compiler reports recursion or more than 512 bytes of stack. Another test checks the nine words, for 64 bytes, 4 KB and 64 KB.
- **That starting, stepping and clearing do no work that grows with the free area,** or with the room that's being recovered. test/work.sh counts the instructions of each call, in three heaps with the same live records and very different amounts of room. It needs valgrind, and is skipped without it. Other tests check which bytes each call changes.
- **That a step does exactly one thing,** so that a collection takes the number of steps that its records, links and holes call for.

## What's checked at run time
A Ref from another heap with the same id isn't detected, and may read the wrong bytes or corrupt this heap's live records, with no error. So each index and sum that it could put out of range is still tested, and the call panics if one is. That and the count of collections and clears are the two panics that `stet add` reports.
