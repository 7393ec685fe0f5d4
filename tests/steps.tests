// Checks what README.md says of the steps that a collection with writes takes.
import ../breaktable { RecordHeap, Ref }

// Takes up to this many steps, and adds those that it took to `steps`.
fn take_steps<n>(edit heap: RecordHeap<n>, count: Int, edit steps: Int) {
  for _ in 0..count {
    if heap.step() is :idle { return }
    steps += 1
  }
}

// Fills a heap with one list, and collects it. Each write sets a link to what it already is, just
// as the marker is following that link. Returns the number of steps.
fn steps_while_rewriting_links<n>() -> Int {
  var heap = RecordHeap<n>.new(root_count: 1), readings = List<Ref>(), steps = 0
  while heap.free_size() > 0 {
    reading = heap.add([u8.wrap(readings.size)], links: [heap.root(0)])
    heap.set_root(0, reading)
    readings.push(reading)
  }

  heap.start_collection()
  take_steps(edit heap, 2, edit steps)
  var i = readings.size - 1
  while i >= 0 and heap.is_collecting() {
    heap.set_link(readings[i], 0, heap.link(readings[i], 0))
    take_steps(edit heap, i + 5, edit steps)
    i -= 2
  }

  take_steps(edit heap, Int.max_value(), edit steps)
  expect heap.free_size() == 0

  var next = heap.root(0)
  for number in reverse 0..readings.size {
    reading = next else panic("a reading was lost")
    expect heap.contents(reading) == [u8.wrap(number)]
    next = heap.link(reading, 0)
  }

  steps
}

test "setting links to what they already are takes no more steps than README.md says" {
  // Nothing is revived, so twice the heap shouldn't take four times the steps.
  expect steps_while_rewriting_links<4096>() <= 3 * steps_while_rewriting_links<2048>()
}
