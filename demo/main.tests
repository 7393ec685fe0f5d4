import system { FakeLog, FakeStdout }

test "logging goes on during each collection, and the panel reads the alarm before and after it moves" {
  var stdout = FakeStdout.new()
  code = with Console = edit stdout, Log = FakeLog.new() { main() }
  expect code == 0
  expect stdout.out.utf8_lossy().lines() == [
    "Collecting, with 464 bytes free",
    `  after 0 steps, the panel reads "too warm: 8.8 C" at address 992`,
    `  after 91 steps, the panel reads "too warm: 8.8 C" at address 44`,
    "  after 187 steps and 9 more readings, 1360 bytes are recovered",
    "  1700 bytes are free, from address 348",
    "Collecting, with 508 bytes free",
    `  after 0 steps, the panel reads "too warm: 8.8 C" at address 44`,
    "  after 189 steps and 9 more readings, 1248 bytes are recovered",
    "  1632 bytes are free, from address 416",
    "Collecting, with 472 bytes free",
    `  after 0 steps, the panel reads "too warm: 8.8 C" at address 44`,
    "  after 185 steps and 9 more readings, 1248 bytes are recovered",
    "  1596 bytes are free, from address 452",
  ]
}

test "a reading isn't lost if the room runs out before the collection is over" {
  var heap = Heap2K.new(root_count: 3), stdout = FakeStdout.new()
  _ = heap.allocate(heap.free_size() - 4)
  heap.start_collection()
  with Console = edit stdout { push(edit heap, readings, [41]) }
  expect heap.root(readings) is some(reading) and heap.contents(reading) == [41]
}

// A collection has just started, and an unsent report has all of the heap's room.
fn full_of_a_report() -> Heap2K {
  var heap = Heap2K.new(root_count: 3)
  heap.set_root(unsent_reports, heap.allocate(2032))
  expect heap.free_size() == 0
  heap.start_collection()
  heap
}

test "a reading takes the room of a report that was sent during the collection" {
  var heap = full_of_a_report(), stdout = FakeStdout.new()
  heap.set_root(unsent_reports, none)
  with Console = edit stdout { push(edit heap, readings, [41]) }
  expect heap.root(readings) is some(reading) and heap.contents(reading) == [41]
  expect heap.free_size() == 2028
}

test "the logger gives up within two collections if a reading can't fit beside an unsent report" {
  var heap = full_of_a_report(), once = copy heap, stdout = FakeStdout.new()
  _ = once.collect()
  var twice = copy once
  _ = twice.collect()

  with Console = edit stdout { expect push(edit heap, readings, [41]) fails :full }

  // A heap counts its collections, so it would differ after a third.
  expect heap == once or heap == twice
  expect heap.root(unsent_reports) is some(report) and heap.contents(report) == [0; 2032]
}

type Root = Int where 0 <= it <= 2
type ContentsSize = Int where 0 <= it <= 2048
type Steps = Int where 1 <= it <= 12

// The logger's own calls, and a collection's steps between them.
type Action = push(Root, ContentsSize) | empty(Root) | collect(Steps)

test "a record is refused just when it can't fit beside those that the roots lead to" (
  actions: List<Action>,
) {
  var heap = Heap2K.new(root_count: 3), stdout = FakeStdout.new(), list_sizes = [0; 3]
  room = heap.free_size()
  for action in actions {
    match action {
      :push(list, contents_size) => with Console = edit stdout {
        contents = List.filled(contents_size, u8(7))
        size = breaktable.record_size(contents_size, link_count: 1)
        if list_sizes.sum() + size > room {
          expect push(edit heap, list, contents) fails :full
        } else {
          push(edit heap, list, contents)
          expect heap.root(list) is some(record) and heap.contents(record) == contents
          list_sizes[list] += size
        }
      }
      :empty(list) => {
        heap.set_root(list, none)
        list_sizes[list] = 0
      }
      :collect(steps) => {
        heap.start_collection()
        _ = heap.step(steps)
      }
    }
  }
}
