# Notes

## Open questions about the spec
- SPEC.md and rule 3 allow a collection only a fixed handful of words outside the heap. Do they have to hold in a development build? The compiler reports a stack of twice the heap's size for one. For now they're taken to be about the builds that README.md gives its figure for, and it warns of the rest.

## Rules that must always hold
1. A record that I can reach from a root survives a collection, with the same bytes, and its links and my roots lead to the same records as before.
2. A read between any two steps gives me the record's true contents and links. If the record is gone, I'm told so, and never get another record's bytes.
3. A collection needs only a fixed handful of words outside the heap, even when the heap is full.
4. The records below the first hole never move.
5. A collection gives me back exactly the sizes of the dead records and offcuts that it drops, as part of one unbroken free area. An offcut is the room that shortening cuts off a record.
6. A collection always ends, however many writes or shortenings come between its steps, and none of them waits for it. No step keeps me waiting for more than one record's move or one visit to the table.
7. A call that's refused changes nothing.
8. A Ref from before a `clear()`, or from a heap with another id, never reads or changes anything in this heap.
9. Starting, stepping or clearing never does work that grows with the free area. The work of `clear()` depends only on the number of roots.
10. A write that's accepted between steps is never lost. At every later pause, and after the collection, my records, links and roots read as I last set them, and no root or kept record leads to a dropped one.
11. Shortening changes only that record's length. Its first bytes, its links and every other record read as before.
12. The room that's cut off comes back to me exactly once: at once, or at the latest by the first collection that starts afterward.
13. If I follow README.md after an add fails as full, I lose a reading only when it can't fit beside the records that my roots lead to. That takes at most two collections. The same goes for the demo.
14. If I follow README.md's advice on room to leave, no add fails before the collection finishes. I can work that room out from my own calls alone.

## Other rules
- One urgent read may scan the table once, or walk the marker's path once and look through one record's links.
- A step moves a whole record, so the longest pause grows with the largest record.
- A record's size includes its header, links and padding.
- A write is adding a record, or setting a link or a root. It works between any two steps, and so do changing a record's bytes in place and shortening it.
- A collection keeps exactly the records that are added during it, those that a successful write names during it, and those that the roots or the named records led to when it started. The rest are the dead ones. A read, a change of bytes in place or a shortening keeps nothing.
- A write may name a record that was unreachable at the start for just as long as that record can be read.
- A write fails with `:stale` if any of its Refs is, or else with `:dead` if any names a dead record, or else with `:full` or `:no_such_link`.
- A write never moves a record, finishes the collection or walks the whole heap. Beyond filling in its own record, it costs at most a few urgent reads for each link or root that it sets.
- Writes may make a collection take more steps, but not longer ones, and never more than README.md lets me work out from my own calls.
- Shortening fails with `:stale` or `:dead` just as reading would, or else with `:too_long`. A negative length is a caller's mistake, as a negative size is.
- Shortening the last record frees its offcut at once, even during a collection. That room is no part of any collection's recovered bytes. A dead record counts as being in the heap until its collection finishes.
- Any other offcut is a hole. The collection that's under way may leave it for the next one, but only below a record that it keeps, so the heap never ends in an offcut.
- Shortening moves no record and takes no step. It costs at most one urgent read and one visit to the table, however much is cut off.
- A heap keeps at most sixteen words beside its bytes.
- `step(count)` with a count below 1 is a caller's mistake, and panics. So does `new` with a size or an id that isn't allowed, or with more roots than fit.
- A Ref from a heap with another id is treated just as a stale one. Heaps with the same id, including copies, aren't told apart.
- If a Ref from another heap with the same id leads outside this one, or keeps `collect()` going for more than three steps for each byte of the heap, the call panics and says that the heap was damaged.
- The roots take `record_size(0, root_count)` bytes at the bottom of the heap.
- Every finished collection makes all Refs stale, even those of records that didn't move.
- Records keep their order, so the oldest are lowest.
- A dropped record's bytes aren't erased by a collection or by `clear()`, nor an offcut's by shortening, but a new record never shows them.
- During a collection, `free_size()` only grows when the last record is shortened, and when the collection finishes. A new record takes its size from it at once.
- `start_collection()` does nothing while a collection is under way.
- A link or a root whose index is out of range fails with `:no_such_link`.
