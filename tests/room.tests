// Checks that no add fails during a collection, for a logger that follows README.md's advice on how
// much room to leave.
import ../breaktable { RecordHeap, Ref }

type Heap4K = RecordHeap<4096>

// The readings that are waiting to be sent. New ones go to the other roots.
const unsent = 0

fn push(edit heap: Heap4K, list: Int, number: Int) {
  heap.set_root(list, heap.add([u8.wrap(number)], links: [heap.root(list)]))
}

// The list has just this many readings, newest first.
fn check_list(heap: Heap4K, list: Int, count: Int) {
  var next = heap.root(list)
  for number in reverse 0..count {
    reading = next else panic("a reading was lost")
    expect heap.contents(reading) == [u8.wrap(number)]
    next = heap.link(reading, 0)
  }

  expect next is none
}

fn unlink_newest(edit heap: Heap4K, empties_link: Bool) {
  newest = heap.root(unsent) else return
  heap.set_root(unsent, heap.link(newest, 0))
  if empties_link { heap.set_link(newest, 0, none) }
}

// Has 455 unsent readings and 448 bytes free, and has just started a collection.
fn heap_with_backlog() -> Heap4K {
  var heap = Heap4K.new(root_count: 2)
  for number in 0..455 { push(edit heap, unsent, number) }
  expect heap.free_size() == 448
  heap.start_collection()
  heap
}

fn log_and_send(steps_per_send: Int, empties_links: Bool) {
  var heap = heap_with_backlog(), steps = 0, logged = 0
  while heap.step() is :paused {
    steps += 1
    if steps % 50 == 0 {
      push(edit heap, 1, logged)
      logged += 1
    }

    if steps % steps_per_send == 0 { unlink_newest(edit heap, empties_links) }
  }

  check_list(heap, 1, logged)
}

test "448 bytes are enough for a logger that unlinks a reading after every tenth step" {
  log_and_send(steps_per_send: 10, empties_links: false)
}

test "a logger that follows the advice loses no reading, however it sends them" {
  log_and_send(steps_per_send: each(1, 10, 50), empties_links: each(false, true))
}
