// Compares the package with the plain collector, through the calls that a user has.
import random
import ../breaktable { RecordHeap, Ref, Summary }
import ../collector/plain { Record }
import ./helpers { heap_of, set_link_or_root, steps_to_finish }

// The heap, and what it should hold. refs[i] names records[i], and is none for the roots.
// `owed` is the room that has been cut off and hasn't come back yet.
type Pair<n> { heap: RecordHeap<n>, records: List<Record>, refs: List<Ref?>, owed: Int = 0 }

fn Pair.free_size<n>(self) -> Int { n - @records.sum(record => record.size()) - @owed }

fn Pair.new<n>(records: [Record]) -> Pair<n> {
  (heap, refs) = heap_of<n>(records)
  Pair { heap, records, refs }
}

fn Pair.add<n>(edit self, record: Record) {
  links = record.links.map(link => @refs[link])
  if record.links.any(link => @is_dead(link)) {
    expect @heap.add(record.contents, links) fails :dead
  } else if record.size() > @free_size() {
    expect @heap.add(record.contents, links) fails :full
  } else {
    @refs.push(@heap.add(record.contents, links))
    @records.push(record)
  }
}

fn Pair.set_link<n>(edit self, position: Int, index: Int, target: Int) {
  set_link_or_root(edit @heap, @refs[position], index, @refs[target])
  @records[position].links[index] = target
}

// Clears the heap, either at rest or after this many steps of a collection.
fn Pair.clear<n>(edit self, steps: Int?) {
  if steps is some(count) {
    @heap.start_collection()
    for _ in 0..count { _ = @heap.step() }
  }

  @heap.clear()
  for ref in @refs {
    if ref is some(record) { expect @heap.contents(record) fails :stale }
  }

  @records = [Record { contents: [], links: List.filled(@records[0].links.size, 0) }]
  @refs = [none]
  _ = @check_record(0)
}

fn Pair.link<n>(self, position: Int, index: Int) -> Ref? {
  if @refs[position] is some(record) { @heap.link(record, index) } else { @heap.root(index) }
}

// Reads a record and all of its links, and returns its address. Fails if the heap says it's dead.
fn Pair.check_record<n>(self, position: Int) -> Int {
  address = if @refs[position] is some(record) { @heap.address(record) } else { 0 }
  expected = @records[position]
  for index, link in expected.links { expect @link(position, index) == @refs[link] }
  if @refs[position] is some(record) {
    expect @heap.contents(record) == expected.contents
    expect @heap.link_count(record) == expected.links.size
  }

  address
}

fn Pair.is_dead<n>(self, position: Int) -> Bool {
  _ = @check_record(position) catch :dead { return true }
  false
}

// A record that only a write kept through the last collection can't be found again.
fn Pair.is_lost<n>(self, position: Int) -> Bool { position > 0 and @refs[position] is none }

fn Pair.addresses<n>(self) -> List<Int?> {
  List.filled_by(@records.size, position => if @is_lost(position) or @is_dead(position) {
    none
  } else {
    @check_record(position)
  })
}

// Adds a record, or sets a link or a root, and returns the records that this named.
fn Pair.write_at_random<n>(edit self, edit rng: random.Rng) -> List<Int> {
  before = @heap
  places = @addresses()
  count = @records.size
  var named = List.filled_by(rng.below(4), _ => rng.below(count))
  {
    if rng.chance(0.4) {
      contents = rng.bytes(rng.below(if rng.chance(0.1) { 100 } else { 6 }))
      @add(Record { contents, links: named })
      if @records.size == count {
        expect @heap == before
        return []
      }
    } else {
      named = [if rng.chance(0.2) { 0 } else { rng.below(count) }, rng.below(count)]
      link_count = @records[named[0]].links.size
      if link_count == 0 { return [] }
      @set_link(named[0], rng.below(link_count), named[1])
    }
  } catch :dead {
    expect named.any(position => places[position] is none) and @heap == before
    return []
  }

  // No write names a dead record, moves any record or finishes the collection.
  expect named.all(position => places[position] is not none)
  expect @addresses()[..count] == places and @heap.is_collecting()
  expect @heap.free_size() == @free_size()
  named
}

// Collects in bursts of this many steps, and reads every record between the bursts. If it's given
// a seed, it also writes between them.
fn Pair.collect<n>(edit self, burst: Int, seed: Int? = none) {
  at_start = @records
  var named = List<Int>(), rng = random.new(seed else 0)
  write_chance = if seed is none { 0.0 } else { [0.03, 0.15, 0.5][rng.below(3)] }

  @heap.start_collection()
  var progress = breaktable.Progress.paused
  while progress is :paused {
    while @records.size < at_start.size + 16 and rng.chance(write_chance) {
      named.extend(@write_at_random(edit rng))
    }

    @check_pause(plain.kept(at_start, named, @records.size))
    progress = @heap.step(burst)
  }

  is_kept = plain.kept(at_start, named, @records.size)
  var recovered = 0
  for position, record in @records {
    if not is_kept[position] { recovered += record.size() }
    if is_kept[position] { expect record.links.all(link => is_kept[link]) }
  }

  free_start = @records.sum(record => record.size()) - recovered
  expect progress == :finished(Summary { recovered, free_start, free_size: n - free_start })

  @records = plain.only(@records, is_kept)
  @find_records_again()
  starts = plain.addresses(@records)
  for position, is_found in plain.reachable(@records) {
    if is_found { expect @check_record(position) == starts[position] }
  }
}

fn Pair.check_pause<n>(self, is_kept: [Bool]) {
  before = plain.addresses(@records)
  after = plain.new_addresses(@records, is_kept)
  first_hole = after.find(none) else @records.size
  for position in 0..@records.size {
    if @is_lost(position) { continue }
    address = @check_record(position) catch :dead {
      expect after[position] is none
      continue
    }

    expect address == before[position] or (position > first_hole and address == after[position])
  }
}

// Tries to shorten a record, and checks that nothing else changes.
fn Pair.shorten_at_random<n>(edit self, edit rng: random.Rng) {
  count = @records.size
  position = if rng.chance(0.3) { count - 1 } else { rng.below(count) }
  record = @refs[position] else return
  (before, places, was) = (@heap, @addresses(), @records[position])
  size = rng.below(was.contents.size + 2)
  if places[position] is none or size > was.contents.size {
    refusal: breaktable.HeapError = if places[position] is none { :dead } else { :too_long }
    expect @heap.shorten(record, size) fails refusal
    expect @heap == before
    return
  }

  @heap.shorten(record, size)
  @records[position].contents.truncate(size)
  if position < count - 1 { @owed += was.size() - @records[position].size() }
  expect @addresses() == places and @heap.is_collecting() == before.is_collecting()
  expect @heap.free_size() == @free_size()
}

// Collects a step at a time, and shortens records before it and between the steps.
fn Pair.collect_and_shorten<n>(edit self, edit rng: random.Rng, chance: F64, write_chance: F64) {
  while rng.chance(chance) { @shorten_at_random(edit rng) }
  (at_start, owed_at_start) = (@records, @owed)
  var named = List<Int>(), progress = breaktable.Progress.paused
  @heap.start_collection()

  // Each starts at a random pause, or the records and their bytes would run out while marking.
  var unhurried = copy @heap, steps = 0
  pauses = steps_to_finish(edit unhurried)
  (first_write, first_cut) = (rng.below(pauses), rng.below(pauses))
  while progress is :paused {
    while steps >= first_write and @records.size < at_start.size + 8 and rng.chance(write_chance) {
      named.extend(@write_at_random(edit rng))
    }

    while steps >= first_cut and rng.chance(chance) { @shorten_at_random(edit rng) }
    is_kept = plain.kept(at_start, named, @records.size)
    for position, place in @addresses() {
      if place is none and not @is_lost(position) { expect not is_kept[position] }
    }

    progress = @heap.step()
    steps += 1
  }

  // What was cut off before the collection has to come back, and what was cut during it may.
  :finished(summary) = progress else panic("the collection was under way")
  was_free = @free_size()
  @records = plain.only(@records, plain.kept(at_start, named, @records.size))
  repaid = summary.recovered - (@free_size() - was_free)
  expect owed_at_start <= repaid <= @owed
  @owed -= repaid
  expect summary.free_size == @free_size() and @heap.free_size() == @free_size()

  // No offcut comes between the last record and the free area.
  @find_records_again()
  last = @records.size - 1
  if @addresses()[last] is some(address) {
    expect address + @records[last].size() == summary.free_start
  }
}

// Afterward nothing is owed, and the records are just where the plain collector has them.
fn Pair.shorten_through_collections<n>(edit self, seed: Int) {
  var rng = random.new(seed)
  chance = [0.03, 0.15, 0.5][rng.below(3)]
  @collect_and_shorten(edit rng, chance, write_chance: [0.0, 0.05, 0.3][rng.below(3)])
  @collect_and_shorten(edit rng, chance, write_chance: 0.0)
  @collect_and_shorten(edit rng, chance: 0.0, write_chance: 0.0)
  expect @owed == 0
  @collect(burst: 100)
}

fn Pair.find_records_again<n>(edit self) {
  @refs = List.filled(@records.size, none)
  var waiting: List<Int> = [0]
  while waiting.pop() is some(position) {
    for index, link in @records[position].links {
      if link == 0 or @refs[link] is not none { continue }
      @refs[link] = @link(position, index) else panic("a link was lost")
      waiting.push(link)
    }
  }
}

type Count = Int where 0 <= it <= 24

test "every read between steps is true, and the result is the plain collector's" (
  seed: Int,
  count: Count,
) {
  var pair = Pair<4096>.new(plain.random_records(seed, count))
  pair.collect(burst: 1)
}

test "no write between steps is lost, and just the right records are kept" (
  seed: Int,
  count: Count,
) {
  var pair = Pair<4096>.new(plain.random_records(seed, count))
  pair.collect(burst: 1, seed: ~seed)
  pair.collect(burst: 1)
}

test "shortening at any pause changes nothing else, and its room comes back just once" (
  seed: Int,
  count: Count,
) {
  var pair = Pair<4096>.new(plain.random_records(seed, count))
  pair.shorten_through_collections(~seed)
}

// Most of the ways to cut need a record to be the last that's live, which is likelier with few.
test "thousands of small heaps are shortened and written to during their collections" {
  for seed in 0..4000 {
    var pair = Pair<1024>.new(plain.random_records(seed, count: 1 + seed % 4))
    pair.shorten_through_collections(~seed)
  }
}

type Contents = List<u8> where it.size <= 12
type Picks = List<u8> where it.size <= 3

// A pick chooses among the records or links that there are at the time.
type Action =
  | add(Contents, Picks)
  | add_as_root(Contents, Picks, u8)
  | set_link(u8, u8, u8)
  | collect(u8)
  | collect_and_write(u8, Int)
  | collect_and_shorten(Int)
  | clear(u8?)

test "a small heap agrees with the plain one, however it's filled, collected and cleared" (
  actions: List<Action>,
) {
  var pair = Pair<96>.new([Record { contents: [], links: [0, 0, 0] }])
  for action in actions {
    count = pair.records.size
    match action {
      :add(contents, picks) | :add_as_root(contents, picks, _) => {
        pair.add(Record { contents, links: picks.map(pick => Int(pick) % count) })
        if action is :add_as_root(_, _, root) {
          pair.set_link(0, Int(root) % 3, pair.records.size - 1)
        }
      }
      :set_link(record, index, target) => {
        position = Int(record) % count
        link_count = pair.records[position].links.size
        if link_count > 0 {
          pair.set_link(position, Int(index) % link_count, Int(target) % count)
        }
      }
      :collect(burst) => pair.collect(Int(burst) + 1)
      :collect_and_write(burst, seed) => {
        pair.collect(Int(burst) % 3 + 1, seed)
        pair.collect(burst: 1)
      }
      :collect_and_shorten(seed) => pair.shorten_through_collections(seed)
      :clear(steps) => pair.clear(steps.map(pick => Int(pick) % 40))
    }

    expect pair.heap.free_size() == 96 - pair.records.sum(record => record.size())
  }

  pair.collect(burst: 1)
}

// The rest fill the largest heap to its last byte.
const largest = 65536

fn collect_largest(records: [Record], burst: Int) {
  var pair = Pair<largest>.new(records)
  expect pair.heap.free_size() == 0
  pair.collect(burst)
}

test "the largest heap, with the most holes, each just the size of its entry" {
  // Each live record takes a word and half a word of the roots, and each dead one takes a word.
  live = 6552
  var records = List.filled(2 * live + 4, Record { contents: [], links: [] })
  records[0].links = List.filled_by(live, index => 2 * index + 2)
  collect_largest(records, burst: 5000)
}

test "the largest heap, as one long list" {
  count = largest / 8
  var records = List.filled_by(count, at => Record { contents: [u8.wrap(at)], links: [at - 1] })
  records[0] = Record { contents: [], links: [count - 1] }
  records[2].links = [0]
  collect_largest(records, burst: 9000)
}

test "the largest heap, as one record that moves by a word" {
  link_count = each(0, 32760)
  contents = List.filled_by(65520 - 2 * link_count, at => u8(at % 251))
  collect_largest(
    [
      Record { contents: [], links: [2] },
      Record { contents: [], links: [] },
      Record { contents, links: List.filled(link_count, 2) },
    ],
    burst: 9000,
  )
}

test "the largest heap, with nothing live" {
  roots = Record { contents: [], links: [] }
  collect_largest([roots, Record { contents: List.filled(65528, 255), links: [] }], burst: 1)
}
