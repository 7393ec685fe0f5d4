// Checks that a Ref which isn't a heap's own never reads or changes anything in it.
import ../breaktable { RecordHeap, Ref }
import ./helpers { pauses, rooted }

// Gives the Ref to every call that takes one. `own` is one of the heap's own records.
fn check_refused<n>(edit heap: RecordHeap<n>, record: Ref, own: Ref) {
  before = heap
  expect heap.contents(record) fails :stale
  expect heap.address(record) fails :stale
  expect heap.link_count(record) fails :stale
  expect heap.link(record, 0) fails :stale

  expect heap.set_root(0, record) fails :stale
  expect heap.set_link(record, 0, own) fails :stale
  expect heap.set_link(own, 0, record) fails :stale
  expect heap.add("x", links: [own, record]) fails :stale
  expect heap.shorten(record, 0) fails :stale
  expect heap == before
}

test "a Ref from before a collection isn't mistaken for the record that took its place" {
  var heap = RecordHeap<64>.new(root_count: 1)
  dropped = heap.add("old", links: [none])
  heap.set_root(0, heap.add("new", links: [none]))
  _ = heap.collect()

  before = heap
  kept = rooted(heap)
  expect heap.contents(dropped) fails :stale
  expect heap.link(dropped, 0) fails :stale
  expect heap.link_count(dropped) fails :stale
  expect heap.set_link(dropped, 0, kept) fails :stale
  expect heap.set_link(kept, 0, dropped) fails :stale
  expect heap.set_root(0, dropped) fails :stale
  expect heap.add("x", links: [kept, dropped]) fails :stale
  expect heap == before
}

test "Refs of different ids are never equal, and a heap's id is 0 unless it's given one" {
  var unnamed = RecordHeap<64>.new(root_count: 1), zero = RecordHeap<64>.new(root_count: 1, id: 0)
  var other = RecordHeap<64>.new(root_count: 1, id: each(1, 256, 65_535))
  record = unnamed.add("a")
  others = other.add("a")
  expect record == zero.add("a") and record != others

  unnamed.set_root(0, record)
  other.set_root(0, others)
  expect other.root(0) == others and other.root(0) != unnamed.root(0)
}

test "a Ref from another heap can't spoil an alarm" {
  var first = RecordHeap<64>.new(root_count: 2, id: 1)
  _ = first.add("")
  door = first.add("door open")
  var second = RecordHeap<64>.new(root_count: 2, id: 2)
  alarm = second.add([91, 0, 0, 0])
  second.set_root(0, alarm)

  expect second.set_root(1, door) fails :stale
  check_refused(edit second, door, own: alarm)
  expect second.free_size() == 48

  expect second.collect().recovered == 0
  expect second.contents(rooted(second)) == [91, 0, 0, 0]
  check_refused(edit second, door, own: rooted(second))
  expect first.contents(door) == "door open"
}

test "a Ref of another id is refused, however many collections either heap has had" {
  var first = RecordHeap<64>.new(root_count: 1)
  var second = RecordHeap<64>.new(root_count: 1, id: 65_535)
  firsts = first.add("a")
  seconds = second.add("a")
  expect first.address(firsts) == 8 and second.address(seconds) == 8 and firsts != seconds

  second.start_collection()
  expect second.contents(firsts) fails :stale
  expect second.set_root(0, firsts) fails :stale
  check_refused(edit second, firsts, own: seconds)

  _ = second.collect()
  own = second.add("b", links: [none])
  for _ in 0..3 {
    _ = first.collect()
    newest = first.add("c", links: [none])
    check_refused(edit second, newest, own)
    check_refused(edit first, own, own: newest)
  }
}

test "a Ref from before a clear can't spoil an alarm" {
  var heap = RecordHeap<64>.new(root_count: 2)
  _ = heap.add("")
  door = heap.add("door open")
  heap.clear()
  expect heap.free_size() == 56 and heap.root(0) is none and heap.root(1) is none

  alarm = heap.add([91, 0, 0, 0])
  heap.set_root(0, alarm)
  expect heap.set_root(1, door) fails :stale
  check_refused(edit heap, door, own: alarm)
  _ = heap.collect()
  expect heap.contents(rooted(heap)) == [91, 0, 0, 0]
}

test "a clear ends a collection at any step, and leaves an empty heap" {
  var resting = RecordHeap<64>.new(root_count: 1)
  dropped = resting.add("x")
  reading = resting.add("9.1 C")
  alarm = resting.add("too warm", links: [reading])
  resting.set_root(0, alarm)

  for paused in pauses(resting) {
    var heap = copy paused
    heap.clear()
    expect not heap.is_collecting()
    expect heap.step() == :idle
    expect heap.free_size() == 56 and heap.root(0) is none
    expect heap.root(1) fails :no_such_link

    report = heap.allocate(20, 2)
    expect heap.address(report) == 8 and heap.contents(report) == [0; 20]
    expect heap.link(report, 0) is none and heap.link(report, 1) is none
    for record in [dropped, reading, alarm] { check_refused(edit heap, record, own: report) }

    heap.set_root(0, report)
    expect heap.collect().recovered == 0
    expect heap.free_size() == 28
  }
}

test "a Ref stays refused through more clears than 16 bits can count" {
  var heap = RecordHeap<64>.new(root_count: 1, id: 7), other = RecordHeap<64>.new(1, id: 8)
  earlier = heap.add("a")
  foreign = other.add("a")
  for _ in 0..70_000 {
    heap.clear()
    _ = heap.add("b")
    expect heap.contents(earlier) fails :stale
    expect heap.contents(foreign) fails :stale
  }
}

test "a cleared heap keeps its id" {
  var heap = RecordHeap<64>.new(root_count: 1, id: 7), other = RecordHeap<64>.new(root_count: 1)
  heap.clear()
  other.clear()
  check_refused(edit heap, other.add("a"), own: heap.add("a"))
}
