// Checks that a call of `step` does no more than it was asked to.
import ../breaktable { RecordHeap, Ref }
import ../collector/plain { Record }

type Count = Int where 0 <= it <= 24
type Burst = Int where 1 <= it <= 40

// Returns a heap of these records whose collection has just started, and a Ref to each live one.
fn started_heap(records: [Record]) -> (RecordHeap<4096>, List<Ref>) {
  var heap = RecordHeap<4096>.new(records[0].links.size), refs: List<Ref?> = [none]
  for record in records[1..] {
    refs.push(heap.allocate(record.contents.size, record.links.size))
  }

  for position, record in records {
    for index, link in record.links {
      match refs[position] {
        some(from) => heap.set_link(from, index, refs[link])
        none => heap.set_root(index, refs[link])
      }
    }
  }

  var live = List<Ref>()
  for position, is_live in plain.reachable(records) {
    if is_live and refs[position] is some(record) { live.push(record) }
  }

  heap.start_collection()
  (heap, live)
}

// The number of steps in a collection, if each does just the one thing that README.md says.
fn expected_steps(records: [Record]) -> Int {
  links_and_records = plain.survivors(records).sum(record => record.links.size + 1)
  holes = plain.reachable(records).chunks_by(live => live).count(run => not run[0])
  sifts = max(1, holes / 2 + holes - 1)

  // Marking and correcting each visit every live record and link, and sliding visits every record.
  2 * links_and_records + records.size + sifts
}

test "no step moves two records, or does the work of two steps" (seed: Int, count: Count) {
  records = plain.random_records(seed, count)
  (started, live) = started_heap(records)
  var heap = copy started
  for _ in 1..expected_steps(records) {
    before = heap
    expect heap.step() == :paused
    expect live.count(record => heap.address(record) != before.address(record)) <= 1
  }

  expect heap.step() is :finished(_)
}

test "step(count) takes just that many steps" (seed: Int, count: Count, burst: Burst) {
  (started, _) = started_heap(plain.random_records(seed, count))
  var heap = copy started
  while heap.is_collecting() {
    var singly = copy heap, progress = breaktable.Progress.paused
    for _ in 0..burst {
      if progress is :paused { progress = singly.step() }
    }

    expect heap.step(burst) == progress
    expect heap == singly
  }
}
