// What the tests of a whole heap share. These make only the calls that a user has.
import ../breaktable { RecordHeap, Ref, Summary }
import ../collector/plain { Record }

pub fn rooted<n>(heap: RecordHeap<n>, index: Int = 0) -> Ref {
  heap.root(index) else panic("the root is set")
}

pub fn linked<n>(heap: RecordHeap<n>, record: Ref, index: Int = 0) -> Ref {
  heap.link(record, index) else panic("the link is set")
}

pub fn is_dead<n>(heap: RecordHeap<n>, record: Ref) -> Bool {
  _ = heap.contents(record) catch :dead { return true }
  false
}

// Returns the heap as it is before each step of a collection, which this starts if it has to.
pub fn pauses<n>(heap: RecordHeap<n>) -> List<RecordHeap<n>> {
  var paused = copy heap, all = List<RecordHeap<n>>()
  paused.start_collection()
  while paused.is_collecting() {
    all.push(paused)
    _ = paused.step()
  }

  all
}

// Finishes the collection a step at a time, and makes this check at every pause.
pub fn finish<n, E>(edit heap: RecordHeap<n>, check: fn(RecordHeap<n>) fails E) -> Summary {
  loop {
    expect heap.is_collecting()
    check(heap)
    if heap.step() is :finished(summary) { return summary }
  }
}

// Finishes the collection, and returns the number of steps that it took.
pub fn steps_to_finish<n>(edit heap: RecordHeap<n>) -> Int {
  var steps = 0
  _ = finish(edit heap, _ => { steps += 1 })
  steps
}

// Returns a heap with nothing rooted, and its alarm.
pub fn unrooted_alarm() -> (RecordHeap<64>, Ref) {
  var heap = RecordHeap<64>.new(root_count: 1)
  reading = heap.add("9.1 C")
  alarm = heap.add("too warm", links: [reading])
  _ = heap.add("x")
  (heap, alarm)
}

// Returns a heap of these plain records, and a Ref to each. The roots are the first, and have none.
pub fn heap_of<n>(records: [Record]) -> (RecordHeap<n>, List<Ref?>) {
  var heap = RecordHeap<n>.new(records[0].links.size), refs: List<Ref?> = [none]
  for record in records[1..] {
    refs.push(heap.add(record.contents, List.filled(record.links.size, none)))
  }

  for position, record in records {
    for index, link in record.links {
      set_link_or_root(edit heap, refs[position], index, refs[link])
    }
  }

  (heap, refs)
}

// Sets a root if there's no record.
pub fn set_link_or_root<n>(edit heap: RecordHeap<n>, record: Ref?, index: Int, target: Ref?) {
  match record {
    some(from) => heap.set_link(from, index, target)
    none => heap.set_root(index, target)
  }
}

// Puts a one-byte reading on the front of the list at this root. `count` is the list's length.
pub fn log_reading<n>(edit heap: RecordHeap<n>, edit count: Int, root: Int = 0) {
  heap.set_root(root, heap.add([u8.wrap(count)], links: [heap.root(root)]))
  count += 1
}

// The list at this root has just the readings that `log_reading` put there.
pub fn check_readings<n>(heap: RecordHeap<n>, count: Int, root: Int = 0) {
  check_list(heap, List.filled_by(count, number => [u8.wrap(number)]), root)
}

// The list at this root has just these contents, which are given oldest first.
pub fn check_list<n>(heap: RecordHeap<n>, expected: [List<u8>], root: Int = 0) {
  var next = heap.root(root)
  for contents in reverse expected {
    record = next else panic("a reading was lost")
    expect heap.contents(record) == contents
    next = heap.link(record, 0)
  }

  expect next is none
}
