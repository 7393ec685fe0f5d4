// Compares the package with the plain collector, through the calls that a user has.
import ../breaktable { RecordHeap, Ref, Summary }
import ../collector/plain { Record }

// The heap, and what it should hold. refs[i] names records[i], and is none for the roots.
type Pair<n> { heap: RecordHeap<n>, records: List<Record>, refs: List<Ref?> }

fn Pair.new<n>(root_count: Size) -> Pair<n> {
  roots = Record { contents: [], links: List.filled(root_count, 0) }
  Pair { heap: RecordHeap<n>.new(root_count), records: [roots], refs: [none] }
}

fn Pair.of_records<n>(records: [Record]) -> Pair<n> {
  var pair = Pair<n>.new(records[0].links.size)
  for record in records[1..] {
    pair.refs.push(pair.heap.add(record.contents, List.filled(record.links.size, none)))
    pair.records.push(record)
  }

  for position, record in records {
    for index, link in record.links { pair.set_link(position, index, link) }
  }

  pair
}

fn Pair.add<n>(edit self, record: Record) {
  links = record.links.map(link => @refs[link])
  if @records.sum(each => each.size()) + record.size() > n {
    expect @heap.add(record.contents, links) fails :full
  } else {
    @refs.push(@heap.add(record.contents, links))
    @records.push(record)
  }
}

fn Pair.set_link<n>(edit self, position: Int, index: Int, target: Int) {
  @records[position].links[index] = target
  match @refs[position] {
    some(record) => @heap.set_link(record, index, @refs[target])
    none => @heap.set_root(index, @refs[target])
  }
}

// Clears the heap, either at rest or after this many steps of a collection.
fn Pair.clear<n>(edit self, steps: Int?) {
  if steps is some(count) {
    @heap.start_collection()
    for _ in 0..count { _ = @heap.step() }
  }

  @heap.clear()
  for ref in @refs {
    if ref is some(record) { expect @heap.contents(record) fails :stale }
  }

  @records = [Record { contents: [], links: List.filled(@records[0].links.size, 0) }]
  @refs = [none]
  _ = @check_record(0)
}

fn Pair.link<n>(self, position: Int, index: Int) -> Ref? {
  if @refs[position] is some(record) { @heap.link(record, index) } else { @heap.root(index) }
}

// Reads a record and all of its links, and returns its address. Fails if the heap says it's dead.
fn Pair.check_record<n>(self, position: Int) -> Int {
  address = if @refs[position] is some(record) { @heap.address(record) } else { 0 }
  expected = @records[position]
  for index, link in expected.links { expect @link(position, index) == @refs[link] }
  if @refs[position] is some(record) {
    expect @heap.contents(record) == expected.contents
    expect @heap.link_count(record) == expected.links.size
  }

  address
}

// Collects in bursts of this many steps, and reads every record between the bursts.
fn Pair.collect<n>(edit self, burst: Int) {
  before = plain.addresses(@records)
  after = plain.new_addresses(@records)
  first_hole = after.find(none) else @records.size

  @heap.start_collection()
  var progress = breaktable.Progress.paused
  while progress is :paused {
    for position in 0..@records.size {
      address = @check_record(position) catch :dead {
        expect after[position] is none
        continue
      }

      expect address == before[position] or (position > first_hole and address == after[position])
    }

    progress = @heap.step(burst)
  }

  var recovered = 0
  for position, record in @records {
    if after[position] is none { recovered += record.size() }
  }

  free_start = before[@records.size] - recovered
  expect progress == :finished(Summary { recovered, free_start, free_size: n - free_start })

  @records = plain.survivors(@records)
  @find_records_again()
  starts = plain.addresses(@records)
  for position in 0..@records.size { expect @check_record(position) == starts[position] }
}

fn Pair.find_records_again<n>(edit self) {
  @refs = List.filled(@records.size, none)
  var waiting: List<Int> = [0]
  while waiting.pop() is some(position) {
    for index, link in @records[position].links {
      if link == 0 or @refs[link] is not none { continue }
      @refs[link] = @link(position, index) else panic("a link was lost")
      waiting.push(link)
    }
  }
}

type Count = Int where 0 <= it <= 24

test "every read between steps is true, and the result is the plain collector's" (
  seed: Int,
  count: Count,
) {
  var pair = Pair<4096>.of_records(plain.random_records(seed, count))
  pair.collect(burst: 1)
}

type Contents = List<u8> where it.size <= 12
type Picks = List<u8> where it.size <= 3

// A pick chooses among the records or links that there are at the time.
type Action =
  | add(Contents, Picks)
  | add_as_root(Contents, Picks, u8)
  | set_link(u8, u8, u8)
  | collect(u8)
  | clear(u8?)

test "a small heap agrees with the plain one, however it's filled, collected and cleared" (
  actions: List<Action>,
) {
  var pair = Pair<96>.new(root_count: 3)
  for action in actions {
    count = pair.records.size
    match action {
      :add(contents, picks) | :add_as_root(contents, picks, _) => {
        pair.add(Record { contents, links: picks.map(pick => Int(pick) % count) })
        if action is :add_as_root(_, _, root) {
          pair.set_link(0, Int(root) % 3, pair.records.size - 1)
        }
      }
      :set_link(record, index, target) => {
        position = Int(record) % count
        link_count = pair.records[position].links.size
        if link_count > 0 {
          pair.set_link(position, Int(index) % link_count, Int(target) % count)
        }
      }
      :collect(burst) => pair.collect(Int(burst) + 1)
      :clear(steps) => pair.clear(steps.map(pick => Int(pick) % 40))
    }

    expect pair.heap.free_size() == 96 - pair.records.sum(record => record.size())
  }

  pair.collect(burst: 1)
}

// The rest fill the largest heap to its last byte.
const largest = 65536

fn collect_largest(records: [Record], burst: Int) {
  var pair = Pair<largest>.of_records(records)
  expect pair.heap.free_size() == 0
  pair.collect(burst)
}

test "the largest heap, with the most holes, each just the size of its entry" {
  // Each live record takes a word and half a word of the roots, and each dead one takes a word.
  live = 6552
  var records = List.filled(2 * live + 4, Record { contents: [], links: [] })
  records[0].links = List.filled_by(live, index => 2 * index + 2)
  collect_largest(records, burst: 5000)
}

test "the largest heap, as one long list" {
  count = largest / 8
  var records = List.filled_by(count, at => Record { contents: [u8.wrap(at)], links: [at - 1] })
  records[0] = Record { contents: [], links: [count - 1] }
  records[2].links = [0]
  collect_largest(records, burst: 9000)
}

test "the largest heap, as one record that moves by a word" {
  link_count = each(0, 32760)
  contents = List.filled_by(65520 - 2 * link_count, at => u8(at % 251))
  collect_largest(
    [
      Record { contents: [], links: [2] },
      Record { contents: [], links: [] },
      Record { contents, links: List.filled(link_count, 2) },
    ],
    burst: 9000,
  )
}

test "the largest heap, with nothing live" {
  roots = Record { contents: [], links: [] }
  collect_largest([roots, Record { contents: List.filled(65528, 255), links: [] }], burst: 1)
}
