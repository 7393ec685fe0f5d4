// A collection and the reads and writes between its steps, as a C library whose stack ../stack.sh
// measures.
import ../../breaktable { HeapError, RecordHeap }

pub type Small { heap: RecordHeap<2048> }
pub type Large { heap: RecordHeap<65536> }

export fn Small.collect(edit self, count: Int) -> Int? { collect_and_read(edit @heap, count) }

export fn Large.collect(edit self, count: Int) -> Int? { collect_and_read(edit @heap, count) }

export fn Small.write(edit self) fails HeapError { raise_alarm(edit @heap) }

export fn Large.write(edit self) fails HeapError { raise_alarm(edit @heap) }

// Every read goes into the result, so that the optimizer can't leave one out.
fn collect_and_read<n>(edit heap: RecordHeap<n>, count: Int) -> Int? {
  heap.start_collection()
  _ = heap.step(count)
  read = read_alarm(heap) catch _ { none }
  recovered = heap.collect().recovered
  (try read) + recovered
}

fn read_alarm<n>(heap: RecordHeap<n>) -> Int? {
  alarm = try heap.root(0)
  reading = try heap.link(alarm, 0)
  heap.link_count(alarm) + heap.address(alarm) + heap.contents(reading).size
}

fn raise_alarm<n>(edit heap: RecordHeap<n>) {
  alarm = heap.add("too warm", links: [heap.root(0)])
  if heap.root(0) is some(earlier) { heap.set_link(earlier, 0, none) }
  heap.set_root(0, alarm)
  heap.shorten(alarm, 3)
}
