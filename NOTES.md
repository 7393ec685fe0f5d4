# Notes

## Open questions about the spec
There are none.

## Rules that must always hold
1. A record that I can reach from a root survives a collection, with the same bytes, and its links and my roots lead to the same records as before.
2. A read between any two steps gives me the record's true contents and links. If the record is gone, I'm told so, and never get another record's bytes.
3. A collection needs only a fixed handful of words outside the heap, even when the heap is full.
4. The records below the first hole never move.
5. I get back exactly the dead records' sizes, as part of one unbroken free area.
6. A collection always ends, however many writes come between its steps, and no write waits for it. No step keeps me waiting for more than one record's move or one visit to the table.
7. A call that's refused changes nothing.
8. A Ref from before a `clear()`, or from a heap with another id, never reads or changes anything in this heap.
9. Starting, stepping or clearing never does work that grows with the free area. The work of `clear()` depends only on the number of roots.
10. A write that's accepted between steps is never lost. At every later pause, and after the collection, my records, links and roots read as I last set them, and no root or kept record leads to a dropped one.

## Other rules
- One urgent read may scan the table once, or walk the marker's path once and look through one record's links.
- A step moves a whole record, so the longest pause grows with the largest record.
- A record's size includes its header, links and padding.
- A write is adding a record, or setting a link or a root. It works between any two steps, and so does changing a record's bytes in place.
- A collection keeps exactly the records that are added during it, those that a successful write names during it, and those that the roots or the named records led to when it started. The rest are the dead ones. A read, or a change of bytes in place, keeps nothing.
- A write may name a record that was unreachable at the start for just as long as that record can be read.
- A write fails with `:stale` if any of its Refs is, or else with `:dead` if any names a dead record, or else with `:full` or `:no_such_link`.
- A write never moves a record, finishes the collection or walks the whole heap. Beyond filling in its own record, it costs at most a few urgent reads for each link or root that it sets.
- Writes may make a collection take more steps, but not longer ones.
- A heap keeps at most sixteen words beside its bytes.
- `step(count)` with a count below 1 is a caller's mistake, and panics. So does `new` with a size or an id that isn't allowed, or with more roots than fit.
- A Ref from a heap with another id is treated just as a stale one. Heaps with the same id, including copies, aren't told apart.
- If a Ref from another heap with the same id leads outside this one, or keeps `collect()` going for more than three steps for each byte of the heap, the call panics and says that the heap was damaged.
- The roots take `record_size(0, root_count)` bytes at the bottom of the heap.
- Every finished collection makes all Refs stale, even those of records that didn't move.
- Records keep their order, so the oldest are lowest.
- A dropped record's bytes aren't erased by a collection or by `clear()`, but a new record never shows them.
- `free_size()` doesn't grow until the collection finishes, and a new record takes its size from it at once.
- `start_collection()` does nothing while a collection is under way.
- A link or a root whose index is out of range fails with `:no_such_link`.
