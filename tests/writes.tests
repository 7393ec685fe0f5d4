// Checks that firmware can go on logging while a collection is under way.
import ../breaktable { RecordHeap, Ref, Summary }
import ./helpers {
  check_readings, finish, is_dead, linked, log_reading, pauses, rooted, unrooted_alarm,
}

test "an alarm that's raised at any pause can be read from then on" {
  var resting = RecordHeap<64>.new(root_count: 2)
  _ = resting.add("sent")
  reading = resting.add("9.1 C")
  resting.set_root(0, reading)

  for paused in pauses(resting) {
    var heap = copy paused
    alarm = heap.add("too warm", links: [reading])
    heap.set_root(1, alarm)
    var cleared = copy heap

    summary = finish(edit heap, later => {
      expect later.free_size() == 20
      expect later.contents(rooted(later, 1)) == "too warm"
      expect later.contents(linked(later, rooted(later, 1))) == "9.1 C"
    })

    expect summary == Summary { recovered: 8, free_start: 36, free_size: 28 }
    expect heap.address(rooted(heap)) == 8 and heap.contents(rooted(heap)) == "9.1 C"
    expect heap.address(rooted(heap, 1)) == 20 and heap.contents(rooted(heap, 1)) == "too warm"
    expect heap.link(rooted(heap, 1), 0) == heap.root(0)
    expect heap.contents(alarm) fails :stale

    cleared.clear()
    expect cleared.free_size() == 56 and cleared.root(0) is none and cleared.root(1) is none
    expect cleared.contents(alarm) fails :stale
  }
}

test "a write is read at once, at any step, and outlasts the collection" {
  var resting = RecordHeap<64>.new(root_count: 1)
  _ = resting.add("old")
  reading = resting.add("9.1", links: [none])
  resting.set_root(0, reading)

  for paused in pauses(resting) {
    var heap = copy paused
    alarm = heap.add("too warm", links: [reading])
    heap.set_link(reading, 0, alarm)
    heap.set_root(0, alarm)
    expect heap.root(0) == alarm and heap.link(alarm, 0) == reading
    expect heap.link(reading, 0) == alarm and heap.contents(alarm) == "too warm"

    expect heap.collect() == Summary { recovered: 8, free_start: 36, free_size: 28 }
    moved = linked(heap, rooted(heap))
    expect heap.contents(moved) == "9.1" and heap.link(moved, 0) == heap.root(0)
  }
}

test "a record that's unlinked during a collection lasts until the next one" {
  first = each(0, 1)
  second = 1 - first
  var resting = RecordHeap<64>.new(root_count: 2)
  _ = resting.add("x")
  c = resting.add("c")
  b = resting.add("b", links: [c])
  a = resting.add("a", links: [b])
  resting.set_root(first, a)

  for paused in pauses(resting) {
    var heap = copy paused
    heap.set_root(second, c)
    heap.set_link(b, 0, none)
    heap.set_root(first, none)

    summary =
      finish(edit heap, later => { expect later.link(a, 0) == b and later.link(b, 0) is none })

    expect summary.recovered == 8
    expect heap.root(first) is none and heap.contents(rooted(heap, second)) == "c"
    expect heap.collect() == Summary { recovered: 16, free_start: 16, free_size: 48 }
  }
}

test "an unreachable record can be rooted for just as long as it can be read" {
  (resting, alarm) = unrooted_alarm()
  all = pauses(resting)
  expect not is_dead(all[0], alarm) and all.any(paused => is_dead(paused, alarm))

  for paused in all {
    var heap = copy paused
    if is_dead(heap, alarm) {
      expect heap.set_root(0, alarm) fails :dead
      expect heap.root(0) is none
      expect heap.collect().recovered == 36 and heap.root(0) is none
    } else {
      heap.set_root(0, alarm)
      expect heap.collect().recovered == 8
      expect heap.contents(rooted(heap)) == "too warm"
      expect heap.contents(linked(heap, rooted(heap))) == "9.1 C"
    }
  }
}

test "setting a record's link keeps it, and what the link led to" {
  (resting, alarm) = unrooted_alarm()
  var heap = copy pauses(resting)[0]
  heap.set_link(alarm, 0, none)
  expect heap.collect().recovered == 8
  expect heap.collect().recovered == 28
}

test "a refused write keeps nothing" {
  (resting, alarm) = unrooted_alarm()
  var heap = copy pauses(resting)[0]
  expect heap.set_link(alarm, 1, none) fails :no_such_link
  expect heap.collect().recovered == 36
}

test "changing a record's bytes doesn't keep it" {
  (resting, alarm) = unrooted_alarm()
  var heap = copy pauses(resting)[0]
  heap.contents(alarm)[0] = 'T'
  expect heap.collect().recovered == 36
}

test "a new record takes its room from the free area, and is kept though nothing leads to it" {
  var resting = RecordHeap<64>.new(root_count: 1), other = RecordHeap<64>.new(root_count: 1, id: 1)
  report = resting.add([1; 40])
  foreign = other.add("")
  expect pauses(resting).any(paused => is_dead(paused, report))

  for paused in pauses(resting) {
    var heap = copy paused
    expect heap.add([1; 9]) fails :full
    blank = heap.allocate(8)
    expect heap.contents(blank) == [0; 8] and heap.free_size() == 0
    if is_dead(heap, report) {
      expect heap.add([1; 100], links: [report]) fails :dead
      expect heap.add([1; 100], links: [report, foreign]) fails :stale
    }

    expect heap.collect() == Summary { recovered: 44, free_start: 20, free_size: 44 }
    expect heap.collect().recovered == 12
  }
}

test "a heap with no roots keeps a new record and its target, until the next collection" {
  var heap = RecordHeap<64>.new(root_count: 0)
  expect heap.free_size() == 60
  expect heap.root(0) fails :no_such_link

  x = heap.add("x")
  heap.start_collection()
  _ = heap.add("y", links: [x])
  expect heap.collect() == Summary { recovered: 0, free_start: 20, free_size: 44 }
  expect heap.collect() == Summary { recovered: 16, free_start: 4, free_size: 60 }
}

test "a logger takes a reading after every tenth step, and loses none" {
  var heap = RecordHeap<4096>.new(root_count: 2), count = 0, steps = 1
  for _ in 0..150 {
    _ = heap.add("sent")
    log_reading(edit heap, edit count)
  }

  heap.start_collection()
  var progress = heap.step()
  while progress is :paused {
    if steps % 10 == 0 and heap.free_size() >= 8 { log_reading(edit heap, edit count) }
    steps += 1
    expect steps <= 8192
    progress = heap.step()
  }

  expect progress is :finished(summary) and summary.recovered == 1200
  expect count > 150 and heap.free_size() == 4088 - 8 * count
  check_readings(heap, count)
}

test "a collection ends though a ring is turned round after every step" {
  var heap = RecordHeap<256>.new(root_count: 1)
  _ = heap.add("x")
  ring = List.filled_by(10, index => heap.add([u8(index)], links: [none]))
  var first = each(0..10), direction = each(1, 9), steps = 1
  for index, record in ring { heap.set_link(record, 0, ring[(index + direction) % 10]) }
  heap.set_root(0, ring[first])

  heap.start_collection()
  var progress = heap.step()
  while progress is :paused {
    direction = 10 - direction
    first = (first + direction) % 10
    for index, record in ring { heap.set_link(record, 0, ring[(index + direction) % 10]) }
    heap.set_root(0, ring[first])
    steps += 1
    expect steps <= 1000
    progress = heap.step()
  }

  expect progress is :finished(summary) and summary.recovered == 8
  var record = rooted(heap)
  for passed in 0..=10 {
    expect heap.contents(record) == [u8((first + passed * direction) % 10)]
    record = linked(heap, record)
  }
}

test "the largest heap can be filled to its last byte at any pause" {
  var resting = RecordHeap<65536>.new(root_count: 1)
  _ = resting.add(List.filled(60_000, u8(1)))
  sevens = List.filled(5520, u8(7))
  for paused in pauses(resting) {
    var heap = copy paused
    heap.set_root(0, heap.add(sevens))
    expect heap.free_size() == 0
    expect heap.collect().recovered == 60_004
    expect heap.address(rooted(heap)) == 8 and heap.contents(rooted(heap)) == sevens
  }
}

test "the largest list loses no reading if its first link is set at the deepest point of marking" {
  var heap = RecordHeap<65536>.new(root_count: 1), count = 0
  _ = heap.add("")
  while heap.free_size() >= 8 { log_reading(edit heap, edit count) }

  heap.start_collection()
  expect heap.step(count) == :paused
  newest = rooted(heap)
  heap.set_link(newest, 0, linked(heap, newest))
  expect heap.collect().recovered == 4
  check_readings(heap, count)
}
