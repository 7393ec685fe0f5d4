# Reviews

## 2027-01-07, at 564c3c8
**No bug was found.**

### What was tried
All of it was from a separate program that added the package with `stet add`.
- About 1.9 million collections against a model written for this review, in nine sizes of heap from 4 to 65,536 bytes. Adds, links, shortenings, changes in place, repeated starts and clears came at random pauses. Up to 500 bytes, every record that had a Ref was read at every pause, and in larger heaps at a sample of them. About 130,000 collections left an offcut for the next one. Each time it came back once, and no heap was seen to end in one.
- The limits: 32,766 roots, a record with 32,762 links to itself, sizes and link counts up to 2^56, the least and greatest indexes, and the greatest count of steps.
- The advice on how much room to leave, with 1 to 8 lists and 10 to 500 steps between readings. The heap never filled.
- Making a Ref by hand, holding a record's bytes across a collection or a shortening, and passing a record's bytes to its own heap. The compiler refuses each.
- README.md's first example, the demo and the benchmarks. The times that it gives were mostly within a factor of two.

### For the owner to decide
README.md or NOTES.md allows each of these, so they aren't counted as bugs.
1. **Two heaps that are made without an id take each other's Refs, with no error.** Both get id 0. Make two 64-byte heaps with one root, add "too warm" to the first and "hour 3: 4.1 C" to the second, and give the second's Ref to the first. It reads "too warm", and `shorten(ref, 3)` cuts that alarm to "too". Likewise, save a copy of an empty heap, add "report", put the copy back and add "too warm": the report's Ref reads "too warm". Should `new` require an id?
2. **A report that's still being written is dropped if a collection starts before it's linked.** In a 256-byte heap with one root, `allocate(200)`, start a collection, write the report, shorten it to 13 and take two steps. `set_root` then fails with `:dead`, and the report can't be read. README.md's example of shortening never links its report. Should it show linking it first?

## 2027-01-07, at 5e9cea2
**One minor bug was found, in how many steps a collection takes.** No record, link or byte of room was lost or wrong.

### Bug: steps grow with n² under writes that README.md says can't cause that
README.md says that "only writes that keep reviving old records at both ends of the heap" make a collection's steps grow with n².
- **Input.** In a heap with one root, add one-byte readings until it's full, each linked to the root and then made the root. Number them from 0, oldest first. Start a collection, take two steps, and let i be the newest's number. Then, while i isn't negative: set reading i's link to what it already is, take i + 5 steps, and take 2 from i. Then step to the end.
- **Right answer.** The steps should grow more slowly than n². Every record is reachable throughout, so none is revived, no link changes, and the writes go down the heap once.
- **What it did.** It took 18,170 steps in 2 KB, 69,114 in 4 KB, 269,306 in 8 KB and 16,834,554 in 64 KB. With no writes, 4 KB takes 2,561 and 64 KB takes 40,961.

The proved limit of 2n + n²/8 holds, and this input needs exact timing. But the sentence tells a user who revives nothing to ignore that limit, and the first question below shows an ordinary logger that's slowed by setting links in the same order.

### For the owner to decide
README.md allows each of these, so they aren't counted as bugs. The two questions of the last review are still open.
1. **Clearing the link of a reading that's been sent can fill the heap.** In 4 KB with two roots, put 455 one-byte readings in a list at root 0, which leaves 448 free, and start a collection. After every 50th step, add a reading to a list at root 1. After every 10th, send the newest at root 0, by setting the root to its link. That finishes in 2,427 steps. If the sent reading's link is then also set to none, `add` fails with `:full` at step 2,850. README.md says to allow for "each setback that you expect", but a caller can't see which links are being followed. Should it warn against this, or say how many to expect?
2. **After `:full`, one `collect()` may free nothing, though over half of the heap is dead.** At the end of that run, `collect()` recovers 0 and `add` fails again. A second `collect()` recovers 2,280. README.md's advice for `:full` and the demo's `make_room` both collect just once, so a logger that copies them loses that reading. Should they collect again if there's still no room?

### What was tried
The last review drew its calls at random. This one tried every small case, other builds and the counts of steps, mostly from a separate program that added the package.
- About 97 million collections against a new model. They cover 15 shapes of heap with one to four records, every way of linking them, and every sequence of adds, links, roots and shortenings at every pause: up to three calls in the smallest shapes, and one in the largest. Every record was read at every pause, and a second collection had to leave exactly the reachable ones.
- The same 2,410 random collections, in 500, 3,004 and 65,532 bytes, in a plain build, a release, `--dev`, `--min` and `--no-avx512`. All agreed with the model and with each other.
- Adding sizes of 1,024 and 3,004 to proved.stet, as README.md says. Both were proved, in 13 minutes on a busy machine. Sizes of 0, 6 and 65,540 panic, as they should.
- The stack that test/stack.sh measures, in other builds: 432 bytes with `--freestanding`, 384 for ARM64, and exactly 512 with `--min`. A `--dev` library reports 131,408, whichever call it makes, but its calls are no slower in 64 KB than in 64 bytes. `new` makes no second copy of the heap in an optimized build.
- Writing to a record's bytes in an expression that also collects, and copying or swapping between two records in one call. The compiler refuses each.
- The slowest write that I could find: an `add` with half the heap's worth of links, just after sliding. It takes 0.08 ms in 4 KB and 11 ms in 64 KB.
- Not tried: running the JavaScript and Wasm builds, which compile, or the one for ARM64.
