# Notes

## Rules that must always hold
1. A record that I can reach from a root survives a collection, with the same bytes, and its links and my roots lead to the same records as before.
2. Between any two steps, and after the collection, my records, links and roots read as I last set them, so a write that's accepted is never lost. No root or kept record leads to a dropped one. If a record is gone, I'm told so, and never get another record's bytes.
3. A collection needs only a fixed handful of words outside the heap, even when the heap is full, and a heap keeps at most sixteen words beside its bytes. The handful is promised only for the builds that README.md gives its stack figure for.
4. The records below the first hole never move.
5. A collection gives me back exactly the sizes of the dead records and offcuts that it drops, as part of one unbroken free area. An offcut is the room that shortening cuts off a record, and it comes back exactly once: at once, or at the latest by the first collection that starts afterward.
6. A collection always ends, however many writes or shortenings come between its steps, and none of them waits for it or makes its steps longer. No step keeps me waiting for more than one record's move or one visit to the table.
7. A call that's refused changes nothing.
8. A Ref from before a `clear()`, or from a heap with another id, never reads or changes anything in this heap.
9. Starting, stepping or clearing never does work that grows with the free area. The work of `clear()` depends only on the number of roots.
10. Shortening changes only that record's length. Its first bytes, its links and every other record read as before.
11. If I follow README.md after an add fails as full, I lose a reading only when it can't fit beside the records that my roots lead to. That takes at most two collections. The same goes for the demo.
12. If I follow README.md's advice on room to leave, no add fails before the collection finishes. I can work that room out from my own calls alone.

## Other rules
- A step moves a whole record, so the longest pause grows with the largest record.
- Reading a link during marking may look through one record's links, as well as walk the marker's path.
- The roots take `record_size(0, root_count)` bytes at the bottom of the heap.
- A dropped record's bytes aren't erased by a collection, nor an offcut's by shortening, but a new record never shows them.
- A caller's mistake panics. That's a negative size or length, a count of steps below 1, or more roots than fit in a new heap.
- If a Ref from another heap with the same id leads outside this one, or keeps `collect()` going for more than three steps for each byte of the heap, the panic says that the heap was damaged.
