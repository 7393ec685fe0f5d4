// Checks that a call of `step` does no more than it was asked to.
import ../breaktable { RecordHeap, Ref }
import ../collector/plain { Record }
import ./helpers { heap_of, pauses, steps_to_finish }

type Count = Int where 0 <= it <= 24
type Burst = Int where 1 <= it <= 40

// The number of steps in a collection, if each does just the one thing that README.md says.
fn expected_steps(records: [Record]) -> Int {
  links_and_records = plain.survivors(records).sum(record => record.links.size + 1)
  holes = plain.reachable(records).chunks_by(live => live).count(run => not run[0])
  sifts = max(1, holes / 2 + holes - 1)

  // Marking and correcting each visit every live record and link, and sliding visits every record.
  2 * links_and_records + records.size + sifts
}

test "no step moves two records, or does the work of two steps" (seed: Int, count: Count) {
  records = plain.random_records(seed, count)
  (resting, refs) = heap_of<4096>(records)
  var heap = copy resting, live = List<Ref>()
  for position, is_live in plain.reachable(records) {
    if is_live and refs[position] is some(record) { live.push(record) }
  }

  heap.start_collection()
  for _ in 1..expected_steps(records) {
    before = heap
    expect heap.step() == :paused
    expect live.count(record => heap.address(record) != before.address(record)) <= 1
  }

  expect heap.step() is :finished(_)
}

test "step(count) takes just that many steps" (seed: Int, count: Count, burst: Burst) {
  (resting, _) = heap_of<4096>(plain.random_records(seed, count))
  var heap = copy resting
  heap.start_collection()
  while heap.is_collecting() {
    var singly = copy heap, progress = breaktable.Progress.paused
    for _ in 0..burst {
      if progress is :paused { progress = singly.step() }
    }

    expect heap.step(burst) == progress
    expect heap == singly
  }
}

test "a record that's added at any pause takes two more steps, and one for each link" (
  seed: Int,
  count: Count,
  link_count: Count,
) {
  records = plain.random_records(seed, count)
  (resting, _) = heap_of<4096>(records)
  steps = expected_steps(records)
  for taken, paused in pauses(resting) {
    var heap = copy paused
    _ = heap.allocate(1, link_count)
    expect steps_to_finish(edit heap) == steps - taken + 2 + link_count
  }
}

// Each write names the two unreachable records that are furthest apart, just before marking would
// be over, so that the marker has to sweep all that's between them.
test "writes that each set the marker back as far as they can don't put off the end forever" {
  var heap = RecordHeap<1024>.new(root_count: 2), steps = 0
  records = List.filled_by(127, _ => heap.allocate(0, link_count: 2))
  heap.start_collection()
  for outer in 0..64 {
    loop {
      var ahead = copy heap
      _ = ahead.step()
      _ = ahead.address(records[63]) catch :dead { break }
      heap = copy ahead
      steps += 1
    }

    heap.set_root(0, records[outer])
    heap.set_root(1, records[126 - outer])
  }

  steps += steps_to_finish(edit heap)
  expect 2 * 1024 < steps <= 2 * 1024 + 1024 * 1024 / 8
  expect heap.free_size() == 0
}
