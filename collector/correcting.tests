import random
import ./plain { Record }
import ./samples { SampleMemory, memory_with }
import ./sorting

type Count = Int where 0 <= it <= 30

fn slide_and_sort(edit memory: SampleMemory, top: Address) -> Slider {
  var slider = sliding.start()
  while not slider.step(edit memory, top) {}
  var sorter = sorting.start(slider)
  while not sorter.step(edit memory) {}
  sorter.slider
}

fn Corrector.slot(self, memory: SampleMemory, old_address: Address, index: Int) -> Address {
  (@slider.locate(memory, old_address) else panic("the record is live")) + 4 + 2 * index
}

// Corrects a heap whose last few records were added after sliding, and sets some links meanwhile.
fn check_correcting(at_start: [Record], added: Size, write_chance: F64, seed: Int) {
  first_added = at_start.size - added
  is_live = plain.reachable(at_start, named: List.filled_by(added, index => first_added + index))
  live = List.filled_by(at_start.size, position => position).filter(position => is_live[position])
  before = plain.addresses(at_start)
  top = before[at_start.size]

  var records = copy at_start, memory = memory_with(plain.image(records, marks: is_live))
  var corrector = start(slide_and_sort(edit memory, before[first_added])), rng = random.new(~seed)
  while not (corrector.is_at_table() and corrector.slider.next_record == top) {
    (from, target) = (live[rng.below(live.size)], live[rng.below(live.size)])
    if rng.chance(write_chance) and not records[from].links.is_empty() {
      index = rng.below(records[from].links.size)
      corrector.set_link(edit memory, corrector.slot(memory, before[from], index), before[target])
      records[from].links[index] = target
    }

    if corrector.is_at_table() {
      corrector.slide_next(edit memory, top)
    } else {
      expect corrector.step(edit memory) == corrector.is_at_table()
    }

    for position in live {
      for index, link in records[position].links {
        slot = corrector.slot(memory, before[position], index)
        expect corrector.true_link(memory, slot) == before[link]
      }
    }
  }

  expect memory.bytes[..corrector.slider.table.start] == plain.image(plain.only(records, is_live))
}

test "every link gets its new address, and its old one can still be read" (
  seed: Int,
  count: Count,
) {
  check_correcting(plain.random_records(seed, count), added: 0, write_chance: 0.0, seed)
}

test "records that were added after sliding are packed, and links that are set are kept" (
  seed: Int,
  count: Count,
  added: Count,
) {
  check_correcting(plain.random_records(seed, count), min(added, count), write_chance: 0.5, seed)
}

// These are on each side of the sizes at which a record starts to move as a block.
test "a sorted table can still be searched after long records have passed it" {
  hole_count = each(1, 2, 15, 16, 17, 18, 40)
  size = each(60, 64, 68)
  free = size + each(-4, 0, 4)

  var records: List<Record> = [Record { contents: [], links: [] }]
  for hole in 1..=hole_count {
    records.push(Record {
      contents: List.filled(if hole == 1 { free } else { 0 }, 0xdd),
      links: [],
    })

    records[0].links.push(records.size)
    records.push(Record { contents: [u8(hole)], links: [] })
  }

  for added in 1..=3 {
    records.push(Record { contents: List.filled(size - 6, 7), links: [2] })
  }

  check_correcting(records, added: 3, write_chance: 0.5, seed: 1)
}

// The records are 12 bytes each: the roots, a dead one, two that are live, perhaps another dead
// one, and perhaps two that were added after sliding.
test "a record can be shortened at any step, and only an offcut below another record is left" {
  (hole_count, added) = (each(0, 1), each(0, 2))
  var records = List.filled(4 + hole_count + added, Record { contents: [7; 6], links: [2] })
  records[0].links = [3]
  is_live = plain.reachable(records, named: List.filled_by(added, index => 4 + hole_count + index))
  shortened = each(2..records.size)
  if not is_live[shortened] { return }

  for pause in 0..14 {
    var memory = memory_with(plain.image(records, marks: is_live)), top = 12 * records.size
    var corrector = start(slide_and_sort(edit memory, top - 12 * added)), steps = 0
    while not (corrector.is_at_table() and corrector.slider.next_record == top) {
      if steps == pause {
        address = corrector.slider.locate(memory, 12 * shortened) else panic("the record is live")
        offcut = memory.shorten(address, 1, 12 * shortened, top) else panic("a word is saved")
        corrector.cut_off(edit memory, top, offcut)
        if offcut.is_last { top -= 4 }
      }

      if corrector.is_at_table() {
        corrector.slide_next(edit memory, top)
      } else {
        _ = corrector.step(edit memory)
      }

      steps += 1
    }

    if steps <= pause { break }
    is_dropped = not is_live[shortened + 1..].has(true)
    var packed = 0
    for position in 0..records.size {
      if not is_live[position] { continue }
      expect corrector.slider.locate(memory, 12 * position) == packed
      expect memory.contents_size(packed) == if position == shortened { 1 } else { 6 }
      expect memory.load16(packed + 4) == if position == 0 { 24 } else { 12 }
      packed += if position == shortened and is_dropped { 8 } else { 12 }
    }

    expect corrector.slider.table.start == packed
  }
}
