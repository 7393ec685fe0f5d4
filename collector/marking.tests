import random
import ./plain { Record }
import ./samples { SampleMemory, memory_with }

type Count = Int where 0 <= it <= 30

fn check_links(marker: Marker, memory: SampleMemory, records: [Record]) {
  starts = plain.addresses(records)
  for position, record in records {
    for index, link in record.links {
      expect marker.true_link(memory, starts[position] + 4 + 2 * index) == starts[link]
    }
  }
}

// Marks a heap, and checks every link before each step and every byte at the end.
fn check_marking(records: [Record]) {
  var memory = memory_with(plain.image(records)), steps = 0
  var marker = start(edit memory)
  loop {
    check_links(marker, memory, records)
    steps += 1
    if marker.step(edit memory) { break }
  }

  expect memory == memory_with(plain.image(records, marks: plain.reachable(records)))
  expect steps <= records.sum(record => record.links.size + 1)
}

test "just the reachable records are marked, and every link reads true meanwhile" (
  seed: Int,
  count: Count,
) {
  check_marking(plain.random_records(seed, count))
}

test "every way of linking three records is marked properly" {
  for choice in 0..4.pow(6) {
    links = List.filled_by(6, digit => choice / 4.pow(digit) % 4)
    check_marking([
      Record { contents: [], links: [links[0]] },
      Record { contents: [1, 1], links: [links[1], links[2]] },
      Record { contents: [], links: [links[3]] },
      Record { contents: [255], links: [links[4], links[5]] },
    ])
  }
}

test "a record that's kept between steps is marked, along with all that it leads to" (
  seed: Int,
  count: Count,
) {
  records = plain.random_records(seed, count)
  starts = plain.addresses(records)
  var memory = memory_with(plain.image(records)), rng = random.new(~seed), named = List<Int>()
  var marker = start(edit memory)
  loop {
    while rng.chance(0.2) {
      position = rng.below(records.size)
      marker.keep(edit memory, starts[position])
      named.push(position)
    }

    check_links(marker, memory, records)
    if marker.step(edit memory) { break }
  }

  expect memory == memory_with(plain.image(records, marks: plain.reachable(records, named)))
}

// Sets a link as a write does, both in the memory and in the records.
fn Marker.write(
  edit self,
  edit memory: SampleMemory,
  edit records: List<Record>,
  position: Int,
  index: Int,
  target: Int,
) {
  starts = plain.addresses(records)
  @keep(edit memory, starts[position])
  @set_link(edit memory, starts[records.size], starts[position] + 4 + 2 * index, starts[target])
  records[position].links[index] = target
}

test "links that are set between steps read true, and what they led to is still marked" (
  seed: Int,
  count: Count,
) {
  at_start = plain.random_records(seed, count)
  var records = copy at_start, memory = memory_with(plain.image(records)), named = List<Int>()
  var marker = start(edit memory), rng = random.new(~seed)
  loop {
    position = rng.below(records.size)
    if rng.chance(0.3) and not records[position].links.is_empty() {
      (index, target) = (rng.below(records[position].links.size), rng.below(records.size))
      marker.write(edit memory, edit records, position, index, target)
      named.extend([position, target])
    }

    check_links(marker, memory, records)
    if marker.step(edit memory) { break }
  }

  expect memory == memory_with(plain.image(records, marks: plain.reachable(at_start, named)))
}

// The path goes through a different one of each record's links, so loose links of every length are
// left, and the other links lead to records that only a sweep can then find.
test "any link of a deep path can be set, at any step" {
  var at_start: List<Record> = [Record { contents: [], links: [1] }]
  for position in 1..=5 {
    var links = List.filled(6, 0)
    links[0] = position + 6
    links[position] = position + 1
    at_start.push(Record { contents: [1], links })
  }

  at_start.grow_by(7, Record { contents: [], links: [] })
  position = each(1..=5)
  var records = copy at_start, memory = memory_with(plain.image(records))
  var marker = start(edit memory)
  for _ in 0..each(0..40) { expect not marker.step(edit memory) }

  marker.write(edit memory, edit records, position, position, 0)
  loop {
    check_links(marker, memory, records)
    if marker.step(edit memory) { break }
  }

  expect memory == memory_with(plain.image(records, marks: plain.reachable(at_start)))
}
