test record_size {
  0, 0 => 4
  1, 0 => 8
  4, 0 => 8
  5, 0 => 12
  0, 1 => 8
  2, 1 => 8
  3, 1 => 12
}

test "records of different lengths keep their own contents" {
  var heap = RecordHeap<64>.new()
  reading = heap.add("4.5")
  empty = heap.add("")
  alarm = heap.add("door open")
  expect heap.contents(reading) == "4.5" and heap.contents(alarm) == "door open"
  expect heap.contents(empty).is_empty()
  expect heap.free_size() == 64 - 8 - 4 - 16
}

test "a record can be filled in place" {
  var heap = RecordHeap<64>.new()
  report = heap.allocate(3)
  heap.contents(report)[1] = 7
  expect heap.contents(report) == [0, 7, 0]
}

test "a heap can be filled to its last byte, and no further" {
  var heap = RecordHeap<64>.new()
  empty = heap
  expect heap.allocate(61) fails :full
  expect heap.allocate(1 << 56, link_count: 1 << 56) fails :full
  expect heap == empty

  _ = heap.allocate(60)
  expect heap.free_size() == 0
  expect heap.add("") fails :full
}
