import random
import ./plain { Record }
import ./samples { SampleMemory, memory_with }

type Count = Int where 0 <= it <= 30

fn check_links(marker: Marker, memory: SampleMemory, records: [Record]) {
  starts = plain.addresses(records)
  for position, record in records {
    for index, link in record.links {
      expect marker.true_link(memory, starts[position] + 4 + 2 * index) == starts[link]
    }
  }
}

// Marks a heap, and checks every link before each step and every byte at the end.
fn check_marking(records: [Record]) {
  var memory = memory_with(plain.image(records)), steps = 0
  var marker = start(edit memory)
  loop {
    check_links(marker, memory, records)
    steps += 1
    if marker.step(edit memory) { break }
  }

  expect memory == memory_with(plain.image(records, marks: plain.reachable(records)))
  expect steps <= records.sum(record => record.links.size + 1)
}

test "just the reachable records are marked, and every link reads true meanwhile" (
  seed: Int,
  count: Count,
) {
  check_marking(plain.random_records(seed, count))
}

test "every way of linking three records is marked properly" {
  for choice in 0..4.pow(6) {
    links = List.filled_by(6, digit => choice / 4.pow(digit) % 4)
    check_marking([
      Record { contents: [], links: [links[0]] },
      Record { contents: [1, 1], links: [links[1], links[2]] },
      Record { contents: [], links: [links[3]] },
      Record { contents: [255], links: [links[4], links[5]] },
    ])
  }
}

test "a record that's kept between steps is marked, along with all that it leads to" (
  seed: Int,
  count: Count,
) {
  records = plain.random_records(seed, count)
  starts = plain.addresses(records)
  var memory = memory_with(plain.image(records)), rng = random.new(~seed), named = List<Int>()
  var marker = start(edit memory)
  loop {
    while rng.chance(0.2) {
      position = rng.below(records.size)
      marker.keep(edit memory, starts[position])
      named.push(position)
    }

    check_links(marker, memory, records)
    if marker.step(edit memory) { break }
  }

  expect memory == memory_with(plain.image(records, marks: plain.reachable(records, named)))
}
