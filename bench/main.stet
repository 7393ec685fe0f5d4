// Times collections of full heaps, and the reads and writes between their steps.
import breaktable { RecordHeap, Ref }
import random
import extra/timing

// How a heap is filled. A live record links to the live one before it.
table Load | title: Str                 | shortest: Int | longest: Int {
  logger   | "mixed records, half dead" | 2             | 40
  holes    | "tiny records, most holes" | 0             | 0
  reports  | "long records, tiny holes" | 200           | 600
  outbox   | "long records, half dead"  | 200           | 600
}

fn full_heap<n>(load: Load, seed: Int) -> RecordHeap<n> {
  var heap = RecordHeap<n>.new(root_count: 1), rng = random.new(seed), is_live = false
  loop {
    size = rng.between(load.shortest, load.longest)
    if is_live {
      heap.set_root(0, heap.add(rng.bytes(size), [heap.root(0)]) catch :full { break })
    } else {
      _ = heap.allocate(if load is :logger | :outbox { size } else { 0 }) catch :full { break }
    }

    is_live = if load is :logger | :outbox { rng.chance(0.5) } else { not is_live }
  }

  heap
}

fn collect_in_steps<n>(edit heap: RecordHeap<n>) -> Int {
  heap.start_collection()
  var steps = 1
  while heap.step() is :paused { steps += 1 }
  steps
}

// Returns the heap as it is at evenly spaced points in a collection.
fn paused_heaps<n>(heap: RecordHeap<n>) -> List<RecordHeap<n>> {
  var counted = copy heap, paused = copy heap, samples = List<RecordHeap<n>>()
  spacing = collect_in_steps(edit counted).ceil_div(16)
  paused.start_collection()
  while paused.step(spacing) is :paused { samples.push(paused) }
  samples
}

fn read_newest<n>(heap: RecordHeap<n>) -> Int {
  newest = heap.root(0) else panic("every load has a live record")
  heap.contents(newest).size
}

fn report<n>(load: Load) {
  // There are enough different heaps that the processor can't learn their branches.
  heaps = List.filled_by(64, seed => full_heap<n>(load, seed))
  full = timing.inputs(heaps)
  paused = timing.inputs(paused_heaps(heaps[0]))
  times = timing.run(timing.Options { time_per_case: 300ms, rounds: 30 }, (edit bench) => {
    bench.time("copy the heap (part of the next two)", full, heap => copy heap)
    bench.time("collect", full, heap => {
      var collected = copy heap
      _ = collected.collect()
      collected
    })

    bench.time("collect a step at a time", full, heap => {
      var collected = copy heap
      _ = collect_in_steps(edit collected)
      collected
    })

    bench.time("read a root's record while paused", paused, heap => read_newest(heap))
  })

  Console.print("{n} bytes, {load.title}\n{times.text()}")
}

// A write waits longest when the marker's path is deepest, and it sets the first link on the path.
fn report_deep_write<n>(link_count: Size) {
  var heap = RecordHeap<n>.new(root_count: 1), depth = 0
  while heap.free_size() >= breaktable.record_size(0, link_count) {
    record = heap.allocate(0, link_count)
    heap.set_link(record, link_count - 1, heap.root(0))
    heap.set_root(0, record)
    depth += 1
  }

  heap.start_collection()
  _ = heap.step(depth)
  first = heap.root(0) else panic("the list isn't empty")
  paused = timing.inputs([heap])
  times = timing.run(timing.Options { time_per_case: 300ms, rounds: 30 }, (edit bench) => {
    bench.time("copy the heap (part of the write)", paused, each => copy each)
    bench.time("read the first link", paused, each => each.link(first, link_count - 1))
    bench.time("set the first link", paused, each => {
      var written = copy each
      written.set_link(first, link_count - 1, none)
      written
    })
  })

  Console.print("{n} bytes, a path of {depth} records with {link_count} links\n{times.text()}")
}

// Shortening waits longest when it moves the largest table, which lies just above the last record.
fn report_shortening<n>() {
  var heap = RecordHeap<n>.new(root_count: 1)
  while heap.free_size() >= 40 {
    _ = heap.allocate(0)
    heap.set_root(0, heap.add([], [heap.root(0)]))
  }

  last = heap.add([1; 20], [heap.root(0)])
  heap.set_root(0, last)
  heap.start_collection()
  place = heap.address(last)
  while heap.address(last) == place { _ = heap.step() }

  paused = timing.inputs([heap])
  times = timing.run(timing.Options { time_per_case: 300ms, rounds: 30 }, (edit bench) => {
    bench.time("copy the heap (part of the next)", paused, each => copy each)
    bench.time("shorten the last record", paused, each => {
      var shortened = copy each
      shortened.shorten(last, 1)
      shortened
    })
  })

  Console.print("{n} bytes, with the most holes, just after sliding\n{times.text()}")
}

fn main() {
  report_shortening<4096>()
  report_shortening<65536>()
  for link_count in [2, 180] {
    report_deep_write<4096>(link_count)
    report_deep_write<65536>(link_count)
  }

  for load in Load.all {
    report<4096>(load)
    report<65536>(load)
  }
}
