// Checks how many steps a collection takes, first with no writes and then with them, and that a
// call of `step` does no more than it was asked to.
import random
import ../breaktable { RecordHeap, Ref, Summary }
import ../collector/plain { Record }
import ./helpers {
  check_readings, heap_of, linked, log_reading, pauses, rooted, set_link_or_root, steps_to_finish,
}

type Count = Int where 0 <= it <= 24
type Burst = Int where 1 <= it <= 40

// The number of steps in a collection, if each does just the one thing that README.md says.
fn expected_steps(records: [Record]) -> Int {
  links_and_records = plain.survivors(records).sum(record => record.links.size + 1)
  holes = plain.reachable(records).chunks_by(live => live).count(run => not run[0])
  sifts = max(1, holes / 2 + holes - 1)

  // Marking and correcting each visit every live record and link, and sliding visits every record.
  2 * links_and_records + records.size + sifts
}

test "no step moves two records, or does the work of two steps" (seed: Int, count: Count) {
  records = plain.random_records(seed, count)
  (resting, refs) = heap_of<4096>(records)
  var heap = copy resting, live = List<Ref>()
  for position, is_live in plain.reachable(records) {
    if is_live and refs[position] is some(record) { live.push(record) }
  }

  heap.start_collection()
  for _ in 1..expected_steps(records) {
    before = heap
    expect heap.step() == :paused
    expect live.count(record => heap.address(record) != before.address(record)) <= 1
  }

  expect heap.step() is :finished(_)
}

test "step(count) takes just that many steps" (seed: Int, count: Count, burst: Burst) {
  (resting, _) = heap_of<4096>(plain.random_records(seed, count))
  var heap = copy resting
  heap.start_collection()
  while heap.is_collecting() {
    var singly = copy heap, progress = breaktable.Progress.paused
    for _ in 0..burst {
      if progress is :paused { progress = singly.step() }
    }

    expect heap.step(burst) == progress
    expect heap == singly
  }
}

test "a heap that's all roots is collected in 64 steps, and no fewer" {
  var heap = RecordHeap<64>.new(root_count: 30)
  expect heap.free_size() == 0
  expect heap.add("") fails :full

  heap.start_collection()
  expect heap.step(63) == :paused
  expect heap.step() == :finished(Summary { recovered: 0, free_start: 64, free_size: 0 })
  expect heap.step() == :idle
}

test "steps that are left over when a collection finishes don't start another" {
  var heap = RecordHeap<64>.new(root_count: 2)
  _ = heap.add("sent")
  door = heap.add("door", links: [none, none])
  for index in 0..2 {
    heap.set_link(door, index, door)
    heap.set_root(index, door)
  }

  expect heap.address(door) == 16

  heap.start_collection()
  expect heap.step(1000) == :finished(Summary { recovered: 8, free_start: 20, free_size: 44 })
  expect not heap.is_collecting()

  moved = rooted(heap)
  expect heap.root(1) == moved and heap.link(moved, 0) == moved and heap.link(moved, 1) == moved
  expect heap.contents(moved) == "door" and heap.address(moved) == 8
}

test "a record that's added at any pause takes two more steps, and one for each link" (
  seed: Int,
  count: Count,
  link_count: Count,
) {
  records = plain.random_records(seed, count)
  (resting, _) = heap_of<4096>(records)
  steps = expected_steps(records)
  for taken, paused in pauses(resting) {
    var heap = copy paused
    _ = heap.allocate(1, link_count)
    expect steps_to_finish(edit heap) == steps - taken + 2 + link_count
  }
}

test "seven readings take 41 steps, or 52 if a link is set while it's being followed" {
  var heap = RecordHeap<64>.new(root_count: 1), count = 0
  while count < 7 { log_reading(edit heap, edit count) }
  second = linked(heap, rooted(heap))

  heap.start_collection()
  expect heap.step(4) == :paused
  sets_link = each(false, true)
  if sets_link { heap.set_link(second, 0, heap.link(second, 0)) }

  steps = if sets_link { 52 } else { 41 }
  expect heap.step(steps - 5) == :paused
  expect heap.step() is :finished(summary) and summary.recovered == 0
}

// Each write names the two unreachable records that are furthest apart, just before marking would
// be over, so that the marker has to sweep all that's between them.
test "writes that each set the marker back as far as they can don't put off the end forever" {
  var heap = RecordHeap<1024>.new(root_count: 2), steps = 0
  records = List.filled_by(127, _ => heap.allocate(0, link_count: 2))
  heap.start_collection()
  for outer in 0..64 {
    loop {
      var ahead = copy heap
      _ = ahead.step()
      _ = ahead.address(records[63]) catch :dead { break }
      heap = copy ahead
      steps += 1
    }

    heap.set_root(0, records[outer])
    heap.set_root(1, records[126 - outer])
  }

  steps += steps_to_finish(edit heap)
  expect 2 * 1024 < steps <= 2 * 1024 + 1024 * 1024 / 8
  expect heap.free_size() == 0
}

// README.md's limit, for a heap of this many records and links, if the writes during the collection
// touch this many old records.
pub fn most_steps(records: Int, links: Int, touched: Int) -> Int {
  3 * records + 2 * links + 1 + max(touched - 1, 0) * (records + links)
}

// Takes up to this many steps, and adds those that it took to `steps`.
fn take_steps<n>(edit heap: RecordHeap<n>, count: Int, edit steps: Int) {
  for _ in 0..count {
    if heap.step() is :idle { return }
    steps += 1
  }
}

// Fills a heap with one list, and collects it. Each write sets a link to what it already is, just
// as the marker is following that link. Returns the number of steps.
fn steps_while_rewriting_links<n>() -> Int {
  var heap = RecordHeap<n>.new(root_count: 1), readings = List<Ref>(), count = 0, steps = 0
  while heap.free_size() > 0 {
    log_reading(edit heap, edit count)
    readings.push(rooted(heap))
  }

  heap.start_collection()
  take_steps(edit heap, 2, edit steps)
  var i = count - 1
  while i >= 0 and heap.is_collecting() {
    heap.set_link(readings[i], 0, heap.link(readings[i], 0))
    take_steps(edit heap, i + 5, edit steps)
    i -= 2
  }

  take_steps(edit heap, Int.max_value(), edit steps)
  expect heap.free_size() == 0
  check_readings(heap, count)
  steps
}

test "setting links to what they already are takes no more steps than README.md says" {
  // The roots count as a record, and the writes touch all the rest.
  expect steps_while_rewriting_links<2048>() <= most_steps(256, 256, touched: 255)
  expect steps_while_rewriting_links<4096>() <= most_steps(512, 512, touched: 511)
  expect steps_while_rewriting_links<65536>() <= most_steps(8192, 8192, touched: 8191)
}

expect most_steps(512, 512, touched: 0) == 2561 and most_steps(512, 512, touched: 511) == 524_801

// A caller who keeps count of what it does during a collection. records[i] is what refs[i] names,
// which is none for the roots, and the first `old_count` of them were there at the start.
type Caller {
  heap: RecordHeap<8192>,
  records: List<Record>,
  refs: List<Ref?>,
  old_count: Int,
  offcuts: Int = 0,
  touched: Set<Int> = Set(),
}

fn Caller.new(records: [Record]) -> Caller {
  (heap, refs) = heap_of<8192>(records)
  Caller { heap, records, refs, old_count: records.size }
}

fn Caller.touch(edit self, positions: [Int]) {
  @touched.extend(positions.filter(position => 0 < position < @old_count))
}

fn Caller.set_link(edit self, position: Int, index: Int, target: Int) {
  set_link_or_root(edit @heap, @refs[position], index, @refs[target])
  unlinked = replace(edit @records[position].links[index], target)
  @touch([position, target, unlinked])
}

// Adds a record, shortens one, or sets a link or a root.
fn Caller.call_at_random(edit self, edit rng: random.Rng) {
  (position, target) = (rng.below(@records.size), rng.below(@records.size))
  links = @records[position].links
  if rng.chance(0.2) {
    added = Record { contents: rng.bytes(rng.below(12)), links: List.filled(rng.below(3), target) }
    @refs.push(@heap.add(added.contents, added.links.map(link => @refs[link])))
    @records.push(added)
    @touch(added.links)
  } else if rng.chance(0.2) and @refs[position] is some(record) {
    @heap.shorten(record, @heap.contents(record).size / 2)
    @offcuts += 1
  } else if not links.is_empty() {
    index = rng.below(links.size)
    @set_link(position, index, [target, links[index], 0][rng.below(3)])
  }
}

test "no calls between its steps make a collection take more than README.md says" {
  for seed in 0..10_000 {
    var rng = random.new(~seed), records = plain.random_records(seed, count: 1 + seed % 24)

    // The limit is tightest if no record is dead, so most of these heaps have a list through them.
    if rng.chance(0.8) {
      for position, edit record in records {
        record.links.insert(rng.below(record.links.size + 1), (position + 1) % (2 + seed % 24))
      }
    }

    var caller = Caller.new(records), steps = 0
    caller.heap.start_collection()
    for _ in 0..rng.between(1, 12) {
      take_steps(edit caller.heap, rng.below(4 * records.size), edit steps)
      if not caller.heap.is_collecting() { break }
      caller.call_at_random(edit rng) catch :dead {}
    }

    take_steps(edit caller.heap, Int.max_value(), edit steps)
    links = caller.records.sum(record => record.links.size)
    expect steps <= most_steps(caller.records.size + caller.offcuts, links, caller.touched.size)
  }
}
