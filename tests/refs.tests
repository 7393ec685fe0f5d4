// Checks that a Ref which isn't a heap's own never reads or changes anything in it.
import ../breaktable { RecordHeap, Ref }

fn rooted<n>(heap: RecordHeap<n>) -> Ref { heap.root(0) else panic("the root is set") }

// Gives the Ref to every call that takes one. `own` is one of the heap's own records.
fn check_refused<n>(edit heap: RecordHeap<n>, record: Ref, own: Ref) {
  before = heap
  expect heap.contents(record) fails :stale
  expect heap.address(record) fails :stale
  expect heap.link_count(record) fails :stale
  expect heap.link(record, 0) fails :stale

  refusal: breaktable.HeapError = if heap.is_collecting() { :collecting } else { :stale }
  expect heap.set_root(0, record) fails refusal
  expect heap.set_link(record, 0, own) fails refusal
  expect heap.set_link(own, 0, record) fails refusal
  expect heap.add("x", links: [own, record]) fails refusal
  expect heap == before
}

test "a Ref from another heap can't spoil an alarm" {
  var first = RecordHeap<64>.new(root_count: 2, id: 1)
  _ = first.add("")
  door = first.add("door open")
  var second = RecordHeap<64>.new(root_count: 2, id: 2)
  alarm = second.add([91, 0, 0, 0])
  second.set_root(0, alarm)

  expect second.set_root(1, door) fails :stale
  check_refused(edit second, door, own: alarm)
  expect second.free_size() == 48

  expect second.collect().recovered == 0
  expect second.contents(rooted(second)) == [91, 0, 0, 0]
  check_refused(edit second, door, own: rooted(second))
  expect first.contents(door) == "door open"
}

test "a Ref of another id is refused, however many collections either heap has had" {
  var first = RecordHeap<64>.new(root_count: 1)
  var second = RecordHeap<64>.new(root_count: 1, id: 65_535)
  firsts = first.add("a")
  seconds = second.add("a")
  expect first.address(firsts) == 8 and second.address(seconds) == 8 and firsts != seconds

  second.start_collection()
  expect second.contents(firsts) fails :stale
  expect second.set_root(0, firsts) fails :collecting
  check_refused(edit second, firsts, own: seconds)

  _ = second.collect()
  own = second.add("b", links: [none])
  for _ in 0..3 {
    _ = first.collect()
    newest = first.add("c", links: [none])
    check_refused(edit second, newest, own)
    check_refused(edit first, own, own: newest)
  }
}
