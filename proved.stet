// This file is only here for its proofs. Generic code is checked at the sizes that it's called
// with, so it makes every call on the demo's heap, a typical one and the largest.
import ./breaktable { RecordHeap }

pub fn use_demo_heap() { use_every_call<2048>() }

pub fn use_typical_heap() { use_every_call<4096>() }

pub fn use_largest_heap() { use_every_call<65536>() }

fn use_every_call<n>() {
  claim never allocates
  claim terminates

  var heap = RecordHeap<n>.new(root_count: 1)
  record = heap.allocate(1, link_count: 1)
  heap.set_link(record, 0, heap.add("reading"))
  heap.set_root(0, record)
  heap.start_collection()
  _ = heap.step()
  _ = (heap.root(0), heap.link(record, 0), heap.link_count(record), heap.address(record))
  _ = (heap.contents(record), heap.is_collecting(), heap.free_size())
  _ = heap.collect()
}
