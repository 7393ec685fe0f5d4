// Checks that a record can be cut down to the length that was used.
import ../breaktable { RecordHeap, Ref, Summary }
import ./helpers { check_list, finish, linked, rooted }

test "a report that's written into a blank record gives back the room that it didn't use" {
  var heap = RecordHeap<256>.new(root_count: 1)
  report = heap.allocate(200)
  heap.set_root(0, report)
  expect heap.free_size() == 44

  heap.contents(report)[..13].copy_from("hour 3: 4.1 C")
  heap.shorten(report, 13)
  expect heap.contents(report) == "hour 3: 4.1 C" and heap.free_size() == 228
  expect heap.address(heap.add("x")) == 28
  expect heap.collect().recovered == 8 and heap.free_size() == 228
}

test "the room that's cut off an earlier record is a hole until the next collection" {
  var heap = RecordHeap<64>.new(root_count: 2)
  alarm = heap.add("too warm: 9.1 C at 07:40")
  heap.set_root(0, alarm)
  sent = heap.add("sent", links: [alarm])
  heap.set_root(1, sent)

  heap.shorten(alarm, 8)
  expect heap.contents(alarm) == "too warm"
  expect heap.address(sent) == 36 and heap.free_size() == 16

  expect heap.collect() == Summary { recovered: 16, free_start: 32, free_size: 32 }
  expect heap.address(rooted(heap)) == 8 and heap.contents(rooted(heap)) == "too warm"
  expect heap.address(rooted(heap, 1)) == 20 and heap.contents(rooted(heap, 1)) == "sent"
  expect linked(heap, rooted(heap, 1)) == rooted(heap)
}

test "a record can be shortened to any length up to its own, and frees only whole words" {
  var heap = RecordHeap<64>.new(root_count: 1)
  alarm = heap.add("too warm")
  expect heap.free_size() == 44
  heap.shorten(alarm, 5)
  expect heap.contents(alarm) == "too w" and heap.free_size() == 44

  before = heap
  heap.shorten(alarm, 5)
  expect heap == before
  for size in [6, 65_536, 1 << 56] { expect heap.shorten(alarm, size) fails :too_long }
  expect heap == before and heap.contents(alarm) == "too w"

  heap.shorten(alarm, 4)
  expect heap.free_size() == 48
  heap.shorten(alarm, 0)
  expect heap.contents(alarm).is_empty() and heap.free_size() == 52
}

test "a record that's shortened to nothing keeps its links" {
  var heap = RecordHeap<64>.new(root_count: 1)
  (a, b) = (heap.add("a"), heap.add("b"))
  door = heap.add("door open", links: [a, b, none])
  heap.set_root(0, door)
  _ = heap.add("x")

  heap.shorten(door, 0)
  expect heap.collect() == Summary { recovered: 16, free_start: 36, free_size: 28 }
  root = rooted(heap)
  expect heap.contents(root).is_empty() and heap.link_count(root) == 3
  expect heap.contents(linked(heap, root, 0)) == "a" and heap.contents(linked(heap, root, 1)) == "b"
  expect heap.link(root, 2) is none
}

test "a dead record that was shortened twice is recovered once" {
  var heap = RecordHeap<64>.new(root_count: 1)
  report = heap.add([1; 40])
  heap.set_root(0, heap.add("x"))
  heap.shorten(report, 20)
  heap.shorten(report, 3)

  expect heap.collect().recovered == 44 and heap.free_size() == 48
  expect heap.address(rooted(heap)) == 8 and heap.contents(rooted(heap)) == "x"
  expect heap.collect().recovered == 0
}

test "a clear takes back an offcut, and a new record doesn't show it" {
  var heap = RecordHeap<64>.new(root_count: 1)
  report = heap.add([1; 24])
  heap.set_root(0, report)
  _ = heap.add("x")
  expect heap.free_size() == 20
  heap.shorten(report, 4)
  expect heap.free_size() == 20

  heap.clear()
  expect heap.free_size() == 56 and heap.collect().recovered == 0
  blank = heap.allocate(52)
  expect heap.free_size() == 0 and heap.contents(blank) == [0; 52]
}

test "a stale Ref can't shorten a record, and is reported before the length" {
  size = each(3, 100)
  var heap = RecordHeap<64>.new(root_count: 1), other = RecordHeap<64>.new(root_count: 1, id: 1)
  alarm = heap.add("too warm")
  heap.set_root(0, alarm)
  _ = heap.collect()
  _ = other.collect()

  for stale in [alarm, other.add("too warm")] {
    expect heap.shorten(stale, size) fails :stale
    expect heap.contents(rooted(heap)) == "too warm"
  }

  cleared = rooted(heap)
  heap.clear()
  heap.set_root(0, heap.add("too warm"))
  expect heap.shorten(cleared, size) fails :stale
  expect heap.contents(rooted(heap)) == "too warm"
}

fn reading(index: Int) -> List<u8> { [u8(index / 256), u8(index % 256), 255, 255, 255, 255] }

test "every reading in a full heap can be shortened, and each leaves the smallest hole" {
  var heap = RecordHeap<4096>.new(root_count: 1), readings = List<Ref>()
  for index in 0..340 {
    readings.push(heap.add(reading(index), links: [heap.root(0)]))
    heap.set_root(0, readings[index])
  }

  _ = heap.add("x")
  expect heap.free_size() == 0
  for record in readings { heap.shorten(record, 2) }
  shortened = List.filled_by(340, index => copy reading(index)[..2])
  expect heap.free_size() == 0

  heap.start_collection()
  expect finish(edit heap, paused => check_list(paused, shortened)).recovered == 1368
  check_list(heap, shortened)
}

test "the largest record can be shortened to a byte, and a new record doesn't show the rest" {
  var heap = RecordHeap<65536>.new(root_count: 1)
  sevens = heap.add(List.filled(65_524, u8(7)))
  expect heap.free_size() == 0
  heap.shorten(sevens, 1)
  expect heap.contents(sevens) == [7] and heap.free_size() == 65_520

  blank = heap.allocate(65_516)
  expect heap.address(blank) == 16 and heap.contents(blank) == List.filled(65_516, u8(0))
}

test "a report that isn't linked before the collection's steps is dropped, though it was shortened" {
  var heap = RecordHeap<256>.new(root_count: 1)
  report = heap.allocate(200)
  heap.start_collection()
  heap.shorten(report, 13)
  _ = heap.step(2)
  expect heap.set_root(0, report) fails :dead
}
