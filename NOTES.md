# Notes

## Open questions about the spec
- **Should a Ref from another heap be refused?** It isn't, and the rules below are for Refs that are used with their own heap. One heap is enough to go wrong: if firmware clears its log with `heap = RecordHeap.new(…)` and then roots a Ref from before, the next collection can change a live alarm's bytes, with no error. There are two ways to refuse it:
  - `new` could take a number that tells heaps apart, and each Ref could carry it. That costs a comparison, but the firmware has to supply a fresh number, and it wouldn't catch a Ref from a copy.
  - Each call could walk the heap to check that a record starts there. That stops all corruption, but slows every call, including urgent reads, and a Ref could still name the wrong record.

## Rules that must always hold
1. A record that I can reach from a root survives a collection, with the same bytes, and its links and my roots lead to the same records as before.
2. A read between any two steps gives me the record's true contents and links. If the record is gone, I'm told so, and never get another record's bytes.
3. A collection needs only a fixed handful of words outside the heap, even when the heap is full.
4. The records below the first hole never move.
5. I get back exactly the dead records' sizes, as part of one unbroken free area.
6. A collection always ends, and no step keeps me waiting for more than one record's move or one visit to the table.
7. A call that's refused changes nothing.

## Other rules
- One urgent read may scan the table once, or walk the marker's path once.
- A step moves a whole record, so the longest pause grows with the largest record.
- A record's size includes its header, links and padding.
- Adding a record, or setting a link or a root, is refused during a collection. A record's bytes can be changed in place at any time.
- `step(count)` with a count below 1 is a caller's mistake, and panics. So does `new` with a size that isn't allowed, or with more roots than fit.
- If a Ref from another heap leads outside this one, or keeps `collect()` going for more than two steps for each byte of the heap, the call panics and says that the heap was damaged.
- The roots take `record_size(0, root_count)` bytes at the bottom of the heap.
- Every finished collection makes all Refs stale, even those of records that didn't move.
- Records keep their order, so the oldest are lowest.
- A dead record's bytes aren't erased by a collection, but a new record never shows them.
- `free_size()` doesn't grow until the collection finishes.
- `start_collection()` does nothing while a collection is under way.
- A link or a root whose index is out of range fails with `:no_such_link`.
