import random
import ./plain { Record }
import ./samples { memory_with }

type Count = Int where 0 <= it <= 30

// Slides a heap, and after each step looks for every record.
fn check_sliding(records: [Record]) {
  is_live = plain.reachable(records)
  before = plain.addresses(records)
  after = plain.new_addresses(records, is_live)
  unmarked = plain.image(records)
  var memory = memory_with(plain.image(records, marks: is_live)), slider = start()
  for latest in 0..records.size {
    expect slider.step(edit memory, unmarked.size) == (latest == records.size - 1)
    for position in 0..records.size {
      found = slider.locate(memory, before[position])
      if not is_live[position] {
        expect found is none
      } else if position > latest {
        expect found == before[position]
      } else {
        expect found == after[position]
        address = found else panic("the record is live")
        expect memory.bytes[address..].starts_with(unmarked[before[position]..before[position + 1]])
      }
    }
  }

  expect memory.bytes[unmarked.size..] == memory_with([]).bytes[unmarked.size..]

  holes = is_live.chunks_by(live => live).count(run => not run[0])
  expect slider.table.count() == holes
  expect slider.table.start == plain.survivors(records).sum(record => record.size())
}

test "each record is found whole after every move" (seed: Int, count: Count) {
  check_sliding(plain.random_records(seed, count))
}

// The smallest dead records leave holes that their entries fill completely.
test "every pattern of six short records, live or dead, slides properly" {
  for choice in 0..4.pow(6) {
    var records: List<Record> = [Record { contents: [], links: [] }]
    for position in 1..=6 {
      kind = choice / 4.pow(position - 1) % 4
      contents = List.filled_by(if kind < 2 { 0 } else { 7 }, at => u8(16 * position + at))
      records.push(Record { contents, links: [] })
      if kind % 2 == 0 { records[0].links.push(position) }
    }

    check_sliding(records)
  }
}

// These are on each side of the sizes at which a record starts to move as a block.
test "a long record passes a shorter or longer table, with just enough room or too little" {
  hole_count = each(1, 15, 16, 17, 18, 40)
  size = each(60, 64, 68)
  free = size + each(-4, 0, 4)

  var records: List<Record> = [Record { contents: [], links: [] }]
  for hole in 1..=hole_count {
    is_last = hole == hole_count
    records.push(Record { contents: List.filled(if is_last { free } else { 0 }, 0xdd), links: [] })
    records[0].links.push(records.size)
    contents = List.filled_by(if is_last { size - 4 } else { 1 }, at => u8(hole + at))
    records.push(Record { contents, links: [] })
  }

  check_sliding(records)
}

test "an offcut is dropped, unless a record has been packed after it" (seed: Int, count: Count) {
  records = plain.random_records(seed, count)
  is_live = plain.reachable(records)
  before = plain.addresses(records)
  top = before[records.size]
  var rng = random.new(~seed)

  // The heap frees the last record's offcut itself.
  for shortened in 0..records.size - 1 {
    if not is_live[shortened] { continue }
    (steps, size) = (rng.below(records.size), rng.between(0, records[shortened].contents.size))
    var memory = memory_with(plain.image(records, marks: is_live)), slider = start()
    for _ in 0..steps { _ = slider.step(edit memory, top) }

    address = slider.locate(memory, before[shortened]) else panic("the record is live")
    offcut = memory.shorten(address, u16(size), before[shortened], top) else continue
    slider.cut_off(edit memory, offcut)
    while not slider.step(edit memory, top) {}

    var expected = copy records, packed = 0
    expected[shortened].contents.truncate(size)
    waits = steps > shortened and is_live[shortened + 1..steps].has(true)
    for position, record in expected {
      found = slider.locate(memory, before[position])
      expect found == if is_live[position] { some(packed) } else { none }
      if not is_live[position] { continue }
      expect memory.contents_size(packed) == record.contents.size
      expect memory.bytes[memory.contents_start(packed)..].starts_with(record.contents)
      packed += if waits { records[position].size() } else { record.size() }
    }

    expect slider.table.start == packed
  }
}
