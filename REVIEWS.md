# Reviews

## 2027-01-07, at 564c3c8
**No bug was found.**

### What was tried
All of it was from a separate program that added the package with `stet add`.
- About 1.9 million collections against a model written for this review, in nine sizes of heap from 4 to 65,536 bytes. Adds, links, shortenings, changes in place, repeated starts and clears came at random pauses. Up to 500 bytes, every record that had a Ref was read at every pause, and in larger heaps at a sample of them. About 130,000 collections left an offcut for the next one. Each time it came back once, and no heap was seen to end in one.
- The limits: 32,766 roots, a record with 32,762 links to itself, sizes and link counts up to 2^56, the least and greatest indexes, and the greatest count of steps.
- The advice on how much room to leave, with 1 to 8 lists and 10 to 500 steps between readings. The heap never filled.
- Making a Ref by hand, holding a record's bytes across a collection or a shortening, and passing a record's bytes to its own heap. The compiler refuses each.
- README.md's first example, the demo and the benchmarks. The times that it gives were mostly within a factor of two.

### For the owner to decide
README.md or NOTES.md allows each of these, so they aren't counted as bugs.
1. **Two heaps that are made without an id take each other's Refs, with no error.** Both get id 0. Make two 64-byte heaps with one root, add "too warm" to the first and "hour 3: 4.1 C" to the second, and give the second's Ref to the first. It reads "too warm", and `shorten(ref, 3)` cuts that alarm to "too". Likewise, save a copy of an empty heap, add "report", put the copy back and add "too warm": the report's Ref reads "too warm". Should `new` require an id?
2. **A report that's still being written is dropped if a collection starts before it's linked.** In a 256-byte heap with one root, `allocate(200)`, start a collection, write the report, shorten it to 13 and take two steps. `set_root` then fails with `:dead`, and the report can't be read. README.md's example of shortening never links its report. Should it show linking it first?
