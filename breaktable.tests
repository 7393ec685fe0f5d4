import bytes
import ./collector/plain
import ./tests/helpers { finish, pauses, rooted }

test record_size {
  0, 0 => 4
  1, 0 => 8
  4, 0 => 8
  5, 0 => 12
  0, 1 => 8
  2, 1 => 8
  3, 1 => 12
}

test "records of different lengths keep their own contents" {
  var heap = RecordHeap<64>.new(root_count: 2)
  reading = heap.add("4.5")
  empty = heap.add("")
  alarm = heap.add("door open")
  expect heap.contents(reading) == "4.5" and heap.contents(alarm) == "door open"
  expect heap.contents(empty).is_empty()
  expect heap.free_size() == 64 - 8 - 8 - 4 - 16
}

test "a record can be filled in place" {
  var heap = RecordHeap<64>.new(root_count: 2)
  report = heap.allocate(3)
  heap.contents(report)[1] = 7
  expect heap.contents(report) == [0, 7, 0]
}

test "a heap can be filled to its last byte, and no further" {
  var heap = RecordHeap<64>.new(root_count: 2)
  empty = heap
  expect heap.allocate(53) fails :full
  expect heap.allocate(1 << 56, link_count: 1 << 56) fails :full
  expect heap == empty

  _ = heap.allocate(52)
  expect heap.free_size() == 0
  expect heap.add("") fails :full
}

test "roots and links lead to the records that they were set to" {
  var heap = RecordHeap<64>.new(root_count: 2)
  reading = heap.add("9.1")
  alarm = heap.add("too warm", links: [none, reading])
  heap.set_root(1, alarm)
  expect heap.root(0) is none and heap.root(1) == alarm
  expect heap.link_count(alarm) == 2 and heap.link_count(reading) == 0
  expect heap.link(alarm, 0) is none and heap.link(alarm, 1) == reading

  heap.set_link(alarm, 0, alarm)
  heap.set_link(alarm, 1, none)
  expect heap.link(alarm, 0) == alarm and heap.link(alarm, 1) is none
  expect heap.contents(alarm) == "too warm"
}

test "a link or a root that doesn't exist is refused" {
  var heap = RecordHeap<64>.new(root_count: 2)
  record = heap.allocate(8, link_count: 2)
  before = heap
  index = each(Int.min_value(), -1, 2, Int.max_value())
  expect heap.link(record, index) fails :no_such_link
  expect heap.set_link(record, index, record) fails :no_such_link
  expect heap.root(index) fails :no_such_link
  expect heap.set_root(index, record) fails :no_such_link
  expect heap == before
}

test "each error says what went wrong" {
  expect "{HeapError.full}" == "the heap's free area is too small for the record"
  expect "{HeapError.no_such_link}" == "there's no link or root with that index"
  expect "{HeapError.stale}"
    == "the reference is from another heap, or from before the last collection or clear"
  expect "{HeapError.dead}" == "the record wasn't reachable, and is being collected"
  expect "{HeapError.too_long}"
    == "the length is too long, since the record has fewer bytes than that"
}

test "a full heap gives back its dead records as one free area" {
  var heap = RecordHeap<64>.new(root_count: 2)
  heap.set_root(0, heap.add("setup"))                       // 12 bytes
  _ = heap.add("sent")                                      // 8
  reading = heap.add("9.1")                                 // 8
  _ = heap.add("")                                          // 4
  heap.set_root(1, heap.add("too warm", links: [reading]))  // 16
  _ = heap.add("old")                                       // 8
  expect heap.free_size() == 0

  expect heap.collect() == Summary { recovered: 20, free_start: 44, free_size: 20 }
  expect heap.address(rooted(heap)) == 8 and heap.contents(rooted(heap)) == "setup"
  expect heap.address(rooted(heap, 1)) == 28 and heap.contents(rooted(heap, 1)) == "too warm"
  expect heap.link(rooted(heap, 1), 0) is some(moved) and heap.contents(moved) == "9.1"

  // The table was in this space, and none of it shows through.
  report = heap.allocate(14, link_count: 1)
  expect heap.contents(report) == [0; 14] and heap.link(report, 0) is none
  expect heap.free_size() == 0
}

test "a ring of records is kept while a root leads to it, and dropped afterward" {
  var heap = RecordHeap<64>.new(root_count: 1)
  first = heap.allocate(2, link_count: 1)
  heap.set_link(first, 0, heap.add("b", links: [first]))
  heap.set_root(0, first)
  expect heap.collect().recovered == 0
  heap.set_root(0, none)
  expect heap.collect() == Summary { recovered: 16, free_start: 8, free_size: 56 }
}

test "the smallest heap can be collected" {
  var heap = RecordHeap<4>.new(root_count: 0)
  expect heap.collect() == Summary { recovered: 0, free_start: 4, free_size: 0 }
}

test "an alarm can be read and acknowledged between steps, wherever it is" {
  var heap = RecordHeap<64>.new(root_count: 1)
  _ = heap.add("sent")
  reading = heap.add("9.1")
  _ = heap.add("")
  alarm = heap.add("-too warm", links: [reading])
  heap.set_root(0, alarm)

  heap.start_collection()
  var places = List<Int>(), steps: u8 = 0
  while heap.step() is :paused {
    expect heap.root(0) == alarm and heap.link(alarm, 0) == reading
    expect heap.contents(alarm)[1..] == "too warm" and heap.contents(reading) == "9.1"
    places.push_unique(heap.address(alarm))
    steps += 1
    heap.contents(alarm)[0] = steps
  }

  expect places == [28, 16]
  expect heap.contents(rooted(heap))[0] == steps
  expect heap.contents(alarm) fails :stale
}

test "a dead record reads true until marking is over, and is then reported dead" {
  var heap = RecordHeap<64>.new(root_count: 1)
  dropped = heap.add("old")
  heap.set_root(0, heap.add("new"))

  var is_marking = true
  for paused in pauses(heap) {
    if paused.collector is not :marking(_) { is_marking = false }
    if is_marking {
      expect paused.contents(dropped) == "old"
    } else {
      expect paused.contents(dropped) fails :dead
    }
  }
}

test "a link that doesn't exist is reported only while its record can be read" {
  var heap = RecordHeap<64>.new(root_count: 1)
  dropped = heap.add("old", links: [none])
  heap.start_collection()
  expect heap.link(dropped, 5) fails :no_such_link

  _ = heap.step(2)
  expect heap.address(dropped) fails :dead
  expect heap.link_count(dropped) fails :dead
  expect heap.link(dropped, 0) fails :dead
  expect heap.link(dropped, 5) fails :dead

  expect heap.collect().recovered == 12
  expect heap.link(dropped, 5) fails :stale
}

test "a collection that's under way isn't started again, and can be finished all at once" {
  var resting = RecordHeap<64>.new(root_count: 1)
  _ = resting.add("old")
  resting.set_root(0, resting.add("new", links: [none]))

  for paused in pauses(resting) {
    var heap = copy paused
    heap.start_collection()
    expect heap == paused
    expect heap.collect() == Summary { recovered: 8, free_start: 20, free_size: 44 }
  }
}

test "a write fails as stale, or else as dead, or else for its size or index, and changes nothing" {
  var resting = RecordHeap<64>.new(root_count: 1)
  stale = resting.add("old", links: [none])
  _ = resting.collect()
  unrooted = resting.add("9.1", links: [none])
  live = resting.add("new", links: [none])
  resting.set_root(0, live)

  for paused in pauses(resting) {
    var heap = copy paused
    for other in [live, unrooted, stale] {
      expect heap.add([0; 64], links: [other, stale]) fails :stale
      expect heap.add([0; 64], links: [stale, other]) fails :stale
      expect heap.set_link(other, 1, stale) fails :stale
      expect heap.set_link(stale, 1, other) fails :stale
    }

    expect heap.set_root(1, stale) fails :stale

    is_dead = heap.collector is not :marking(_)
    for record in [live, unrooted] {
      is_refused_as_dead = is_dead and record == unrooted
      too_large: HeapError = if is_refused_as_dead { :dead } else { :full }
      too_far: HeapError = if is_refused_as_dead { :dead } else { :no_such_link }
      expect heap.add([0; 64], links: [live, record]) fails too_large
      expect heap.set_link(record, 1, live) fails too_far
      expect heap.set_link(live, 1, record) fails too_far
      expect heap.set_root(1, record) fails too_far
    }

    if is_dead {
      expect heap.add("too warm", links: [unrooted]) fails :dead
      expect heap.set_link(unrooted, 0, live) fails :dead
      expect heap.set_link(live, 0, unrooted) fails :dead
      expect heap.set_root(0, unrooted) fails :dead
    }

    expect heap == paused
  }
}

test "a step with no collection under way does nothing" {
  var heap = RecordHeap<64>.new(root_count: 1)
  _ = heap.add("unreachable")
  before = heap
  expect heap.step() == :idle
  expect heap == before
}

test "a heap can be cleared even if its bytes have been damaged" {
  root_count = each(0, 1, 30)
  var heap = RecordHeap<64>.new(root_count)
  heap.memory.bytes.fill(255)
  heap.clear()
  expect heap.free_size() == RecordHeap<64>.new(root_count).free_size()
  for index in 0..root_count { expect heap.root(index) is none }
  expect heap.root(root_count) fails :no_such_link
  expect heap.collect().recovered == 0
}

fn RecordHeap.has_old_bytes<n>(self) -> Bool { @memory.bytes[20..=60_011].all(each => each == 255) }

fn collect_and_check_old_bytes<n>(edit heap: RecordHeap<n>) {
  heap.start_collection()
  _ = finish(edit heap, paused => { expect paused.has_old_bytes() })
  expect heap.has_old_bytes()
}

test "the bytes that a large record leaves aren't touched by collecting or clearing" {
  var heap = RecordHeap<65536>.new(root_count: 1)
  _ = heap.add(List.filled(60_000, u8(255)))
  collect_and_check_old_bytes(edit heap)
  heap.set_root(0, heap.add("too warm"))
  expect heap.has_old_bytes()
  collect_and_check_old_bytes(edit heap)
  heap.clear()
  expect heap.has_old_bytes()
}

type Count = Int where 0 <= it <= 20

// The addresses of the bytes that differ.
fn changes<n>(before: RecordHeap<n>, after: RecordHeap<n>) -> List<Int> {
  var changed = List<Int>()
  for at, value in before.memory.bytes {
    if after.memory.bytes[at] != value { changed.push(at) }
  }

  changed
}

test "starting, stepping and clearing change only the few bytes that they need to" (
  seed: Int,
  count: Count,
  filler: u8,
) {
  records = plain.random_records(seed, count)
  is_live = plain.reachable(records)
  image = plain.image(records)
  var heap = RecordHeap<4096>.new(records[0].links.size), passed = 0
  heap.memory.bytes.fill(filler)
  heap.memory.bytes[..image.size].copy_from(image)
  heap.top = image.size

  resting = heap
  heap.start_collection()
  expect changes(resting, heap) == [2]

  while heap.is_collecting() {
    before = heap
    _ = heap.step()
    changed = changes(before, heap)
    expect changed.all(at => at < image.size)
    match before.collector {
      :idle => panic("the collection was under way")
      :marking(_) => expect changed.size <= 3
      :sliding(_) => {
        // A live record takes its mark off and displaces entries, and a dead one gets an entry.
        expect changed.size <= if is_live[passed] { 2 * records[passed].size() + 1 } else { 4 }
        passed += 1
      }
      :sorting(sorter) => {
        table = sorter.slider.table
        expect changed.all(at => 0 <= at - table.start < 4 * table.count())
      }
      // The last of these finishes the collection too.
      :correcting(_) => expect changed.size <= 2
    }

    var cleared = copy before
    cleared.clear()
    expect changes(before, cleared).all(at => at < records[0].size())
  }
}

// memory_size rounds up as an allocator does, so this measures enough copies for one word to show.
fn size_of_many<T: Owned + Copy>(value: T) -> Int {
  bytes.memory_size(List.filled(1024, value)) else panic("it holds only numbers")
}

fn check_size<n>() {
  size = size_of_many(RecordHeap<n>.new(root_count: 1))
  expect size == size_of_many([u8(0); n + 88]) and size < size_of_many([u8(0); n + 96])
}

test "a heap keeps eleven words beside its bytes, whatever its size" {
  check_size<64>()
  check_size<4096>()
  check_size<65536>()
}
