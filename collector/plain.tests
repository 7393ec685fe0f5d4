// A slow and obvious version of the collector, which uses as much memory as it likes and calls
// none of the real one's code.
import random

// A link is a position in the list of records. Record 0 holds the roots, and a link of 0 is empty.
pub data Record { contents: List<u8>, links: List<Int> }

pub fn Record.size(self) -> Int { (4 + 2 * @links.size + @contents.size).round_up(4) }

// Returns the roots and `count` other records. The seed also chooses how long they tend to be and
// how many links they have, so that some heaps are mostly dead and others are mostly live.
pub fn random_records(seed: Int, count: Size) -> List<Record> {
  var rng = random.new(seed)
  longest = [0, 5, 20, 150][rng.below(4)]
  most_links = rng.between(1, 6)

  var records = List<Record>()
  for position in 0..=count {
    link_count = if position == 0 { rng.below(count + 2) } else { rng.below(most_links + 1) }
    records.push(Record {
      contents: rng.bytes(if position == 0 { 0 } else { rng.below(longest + 1) }),
      links: List.filled_by(link_count, _ => if rng.chance(0.3) {
        0
      } else {
        rng.below(count + 1)
      }),
    })
  }

  records
}

// Says for each record whether the roots or the named records lead to it, or it's one of those.
pub fn reachable(records: [Record], named: [Int] = []) -> List<Bool> {
  var is_reached = List.filled(records.size, false), waiting: List<Int> = [0] + named
  while waiting.pop() is some(position) {
    if not is_reached[position] { waiting.extend(records[position].links) }
    is_reached[position] = true
  }

  is_reached
}

// Says for each of `count` records whether a collection keeps it. It started with the first of
// them, the rest were added during it, and its writes named these.
pub fn kept(at_start: [Record], named: [Int], count: Size) -> List<Bool> {
  var is_kept = reachable(at_start, named.filter(position => position < at_start.size))
  is_kept.grow_to(count, true)
  is_kept
}

// Returns each record's address when they're laid end to end, and then the address of the end.
pub fn addresses(records: [Record]) -> List<Int> {
  var starts: List<Int> = [0]
  for position, record in records { starts.push(starts[position] + record.size()) }
  starts
}

// Returns the bytes of a heap that these records fill completely.
pub fn image(records: [Record], marks: [Bool] = []) -> List<u8> {
  starts = addresses(records)
  var memory = List<u8>()
  for position, record in records {
    memory.put_le16(u16(record.contents.size))
    memory.put_le16(u16(2 * record.links.size + Int(marks.get(position) == true)))
    for link in record.links { memory.put_le16(u16(starts[link])) }
    memory.extend(record.contents)
    memory.grow_to(starts[position + 1], 0)
  }

  memory
}

// Returns the records that a collection with no writes leaves.
pub fn survivors(records: [Record]) -> List<Record> { only(records, reachable(records)) }

// Returns just the live records, with their links renumbered.
pub fn only(records: [Record], is_live: [Bool]) -> List<Record> {
  var kept = List<Record>()
  for position, record in records {
    if not is_live[position] { continue }
    links = record.links.map(link => is_live[..link].count(live => live))
    kept.push(Record { contents: record.contents, links })
  }

  kept
}

// Returns each record's address after a collection, or none if it's dead.
pub fn new_addresses(records: [Record], is_live: [Bool]) -> List<Int?> {
  var moved = List<Int?>(), next = 0
  for position, record in records {
    moved.push(if is_live[position] { next } else { none })
    if is_live[position] { next += record.size() }
  }

  moved
}
