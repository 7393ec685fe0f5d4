// Checks that a record can be cut down to the length that was used, even during a collection.
import ../breaktable { RecordHeap, Ref, Summary }
import ./helpers {
  check_list, check_readings, finish, is_dead, linked, log_reading, pauses, rooted, unrooted_alarm,
}

test "a report that's written into a blank record gives back the room that it didn't use" {
  var heap = RecordHeap<256>.new(root_count: 1)
  report = heap.allocate(200)
  heap.set_root(0, report)
  expect heap.free_size() == 44

  heap.contents(report)[..13].copy_from("hour 3: 4.1 C")
  heap.shorten(report, 13)
  expect heap.contents(report) == "hour 3: 4.1 C" and heap.free_size() == 228
  expect heap.address(heap.add("x")) == 28
  expect heap.collect().recovered == 8 and heap.free_size() == 228
}

test "the room that's cut off an earlier record is a hole until the next collection" {
  var heap = RecordHeap<64>.new(root_count: 2)
  alarm = heap.add("too warm: 9.1 C at 07:40")
  heap.set_root(0, alarm)
  sent = heap.add("sent", links: [alarm])
  heap.set_root(1, sent)

  heap.shorten(alarm, 8)
  expect heap.contents(alarm) == "too warm"
  expect heap.address(sent) == 36 and heap.free_size() == 16

  expect heap.collect() == Summary { recovered: 16, free_start: 32, free_size: 32 }
  expect heap.address(rooted(heap)) == 8 and heap.contents(rooted(heap)) == "too warm"
  expect heap.address(rooted(heap, 1)) == 20 and heap.contents(rooted(heap, 1)) == "sent"
  expect linked(heap, rooted(heap, 1)) == rooted(heap)
}

test "a record can be shortened to any length up to its own, and frees only whole words" {
  var heap = RecordHeap<64>.new(root_count: 1)
  alarm = heap.add("too warm")
  expect heap.free_size() == 44
  heap.shorten(alarm, 5)
  expect heap.contents(alarm) == "too w" and heap.free_size() == 44

  before = heap
  heap.shorten(alarm, 5)
  expect heap == before
  for size in [6, 65_536, 1 << 56] { expect heap.shorten(alarm, size) fails :too_long }
  expect heap == before and heap.contents(alarm) == "too w"

  heap.shorten(alarm, 4)
  expect heap.free_size() == 48
  heap.shorten(alarm, 0)
  expect heap.contents(alarm).is_empty() and heap.free_size() == 52
}

test "a record that's shortened to nothing keeps its links" {
  var heap = RecordHeap<64>.new(root_count: 1)
  (a, b) = (heap.add("a"), heap.add("b"))
  door = heap.add("door open", links: [a, b, none])
  heap.set_root(0, door)
  _ = heap.add("x")

  heap.shorten(door, 0)
  expect heap.collect() == Summary { recovered: 16, free_start: 36, free_size: 28 }
  root = rooted(heap)
  expect heap.contents(root).is_empty() and heap.link_count(root) == 3
  expect heap.contents(linked(heap, root, 0)) == "a" and heap.contents(linked(heap, root, 1)) == "b"
  expect heap.link(root, 2) is none
}

test "a dead record that was shortened twice is recovered once" {
  var heap = RecordHeap<64>.new(root_count: 1)
  report = heap.add([1; 40])
  heap.set_root(0, heap.add("x"))
  heap.shorten(report, 20)
  heap.shorten(report, 3)

  expect heap.collect().recovered == 44 and heap.free_size() == 48
  expect heap.address(rooted(heap)) == 8 and heap.contents(rooted(heap)) == "x"
  expect heap.collect().recovered == 0
}

test "a clear takes back an offcut, and a new record doesn't show it" {
  var heap = RecordHeap<64>.new(root_count: 1)
  report = heap.add([1; 24])
  heap.set_root(0, report)
  _ = heap.add("x")
  expect heap.free_size() == 20
  heap.shorten(report, 4)
  expect heap.free_size() == 20

  heap.clear()
  expect heap.free_size() == 56 and heap.collect().recovered == 0
  blank = heap.allocate(52)
  expect heap.free_size() == 0 and heap.contents(blank) == [0; 52]
}

test "a stale Ref can't shorten a record, and is reported before the length" {
  size = each(3, 100)
  var heap = RecordHeap<64>.new(root_count: 1), other = RecordHeap<64>.new(root_count: 1, id: 1)
  alarm = heap.add("too warm")
  heap.set_root(0, alarm)
  _ = heap.collect()
  _ = other.collect()

  for stale in [alarm, other.add("too warm")] {
    expect heap.shorten(stale, size) fails :stale
    expect heap.contents(rooted(heap)) == "too warm"
  }

  cleared = rooted(heap)
  heap.clear()
  heap.set_root(0, heap.add("too warm"))
  expect heap.shorten(cleared, size) fails :stale
  expect heap.contents(rooted(heap)) == "too warm"
}

fn reading(index: Int) -> List<u8> { [u8(index / 256), u8(index % 256), 255, 255, 255, 255] }

test "every reading in a full heap can be shortened, and each leaves the smallest hole" {
  var heap = RecordHeap<4096>.new(root_count: 1), readings = List<Ref>()
  for index in 0..340 {
    readings.push(heap.add(reading(index), links: [heap.root(0)]))
    heap.set_root(0, readings[index])
  }

  _ = heap.add("x")
  expect heap.free_size() == 0
  for record in readings { heap.shorten(record, 2) }
  shortened = List.filled_by(340, index => copy reading(index)[..2])
  expect heap.free_size() == 0

  heap.start_collection()
  expect finish(edit heap, paused => check_list(paused, shortened)).recovered == 1368
  check_list(heap, shortened)
}

test "the largest record can be shortened to a byte, and a new record doesn't show the rest" {
  var heap = RecordHeap<65536>.new(root_count: 1)
  sevens = heap.add(List.filled(65_524, u8(7)))
  expect heap.free_size() == 0
  heap.shorten(sevens, 1)
  expect heap.contents(sevens) == [7] and heap.free_size() == 65_520

  blank = heap.allocate(65_516)
  expect heap.address(blank) == 16 and heap.contents(blank) == List.filled(65_516, u8(0))
}

test "a report that isn't linked before the collection's steps is dropped, though it was shortened" {
  var heap = RecordHeap<256>.new(root_count: 1)
  report = heap.allocate(200)
  heap.start_collection()
  heap.shorten(report, 13)
  _ = heap.step(2)
  expect heap.set_root(0, report) fails :dead
}

test "a report that's last gives back its room at any pause, and an alarm can use it" {
  var resting = RecordHeap<64>.new(root_count: 2)
  _ = resting.add("sent")
  report = resting.add([1; 44])
  resting.set_root(0, report)

  for paused in pauses(resting) {
    var heap = copy paused
    expect heap.free_size() == 0
    heap.shorten(report, 3)
    expect heap.free_size() == 40
    alarm = heap.add([2; 34], links: [report])
    heap.set_root(1, alarm)

    summary = finish(edit heap, later => {
      expect later.contents(report) == [1; 3] and later.contents(alarm) == [2; 34]
      expect later.link(alarm, 0) == report and later.free_size() == 0
    })

    expect summary == Summary { recovered: 8, free_start: 56, free_size: 8 }
    expect heap.contents(linked(heap, rooted(heap, 1))) == [1; 3]
    expect heap.collect().recovered == 0
  }
}

test "a record that's left last by a collection gives back its room, whenever it was shortened" {
  var resting = RecordHeap<64>.new(root_count: 1)
  report = resting.add([1; 32])
  resting.set_root(0, report)
  _ = (resting.add("sent"), resting.add("sent"))

  for paused in pauses(resting) {
    var heap = copy paused
    heap.shorten(report, 16)
    expect heap.free_size() == 4 and heap.collect().recovered == 32
    heap.shorten(rooted(heap), 4)
    expect heap.free_size() == 48 and heap.contents(rooted(heap)) == [1; 4]
  }
}

test "an unreachable record can be shortened for as long as it can be read, and isn't kept" {
  (resting, alarm) = unrooted_alarm()
  for paused in pauses(resting) {
    var heap = copy paused
    if is_dead(heap, alarm) {
      for size in [1, 100] { expect heap.shorten(alarm, size) fails :dead }
      expect heap == paused
    } else {
      heap.shorten(alarm, 1)
      expect heap.contents(alarm) == "t" and heap.contents(linked(heap, alarm)) == "9.1 C"
    }

    expect heap.collect() == Summary { recovered: 36, free_start: 8, free_size: 56 }
  }
}

test "a record that's been revived can be shortened before the marker sweeps it" {
  var heap = RecordHeap<64>.new(root_count: 1)
  report = heap.add([255; 40])
  heap.start_collection()
  heap.set_root(0, report)
  heap.shorten(report, 1)
  expect heap.collect() == Summary { recovered: 0, free_start: 16, free_size: 48 }
  expect heap.contents(rooted(heap)) == [255]
}

// Each report takes all that's free, and is cut down once the collection has had time to move it.
test "a collection ends though the same room is taken and given back again and again" {
  var heap = RecordHeap<1024>.new(root_count: 1), steps = 0
  _ = heap.add("sent")
  burst = each(1..=4)
  heap.start_collection()
  _ = heap.step(each(1..=6))
  while heap.is_collecting() {
    report = heap.allocate(max(heap.free_size() - 4, 0)) catch :full { break }
    steps += burst
    if heap.step(burst) is :paused { heap.shorten(report, 0) }
  }

  while heap.step() is :paused { steps += 1 }
  expect steps <= 2 * 1024 + 1024 * 1024 / 8
  expect heap.collect().free_size == 1016
}

test "the largest table moves down over an offcut, while it's being made, sorted and used" {
  var heap = RecordHeap<65536>.new(root_count: 1), count = 0
  while heap.free_size() > 1200 {
    _ = heap.add("")
    log_reading(edit heap, edit count)
  }

  report = heap.add([9; 1000], links: [heap.root(0)])
  heap.set_root(0, report)
  has_hole_after = each(false, true)
  if has_hole_after { _ = heap.add("") }

  var size = 1000
  was_free = heap.free_size()
  heap.start_collection()
  while heap.step(500) is :paused {
    size -= 4
    heap.shorten(report, size)
    expect heap.free_size() == was_free + if has_hole_after { 0 } else { 1000 - size }
  }

  expect size < 700 and heap.free_size() == 65536 - 8 - 8 * count - (8 + size)
  expect heap.contents(rooted(heap)) == List.filled(size, u8(9))
  heap.set_root(0, linked(heap, rooted(heap)))
  check_readings(heap, count)
}

test "a link to a new record stays true when a record below a hole is then shortened" {
  var resting = RecordHeap<64>.new(root_count: 2)
  report = resting.add([1; 20])
  resting.set_root(0, report)
  _ = resting.add("sent")

  for paused in pauses(resting) {
    var heap = copy paused
    heap.set_root(1, heap.add("too warm"))
    heap.shorten(report, 4)
    first = finish(edit heap, later => { expect later.contents(rooted(later, 1)) == "too warm" })
    expect heap.contents(rooted(heap)) == [1; 4] and heap.contents(rooted(heap, 1)) == "too warm"
    expect first.recovered + heap.collect().recovered == 24
  }
}
