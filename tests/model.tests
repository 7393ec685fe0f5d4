// Compares the package with the plain collector, through the calls that a user has.
import random
import ../breaktable { Progress, RecordHeap, Ref, Summary }
import ../collector/plain { Record }
import ./helpers { heap_of, set_link_or_root, steps_to_finish }

// The heap, and what it should hold. refs[i] names records[i], and is none for the roots.
// `owed` is the room that has been cut off and hasn't come back yet.
type Pair<n> { heap: RecordHeap<n>, records: List<Record>, refs: List<Ref?>, owed: Int = 0 }

fn Pair.free_size<n>(self) -> Int { n - @records.sum(record => record.size()) - @owed }

fn Pair.new<n>(records: [Record]) -> Pair<n> {
  (heap, refs) = heap_of<n>(records)
  Pair { heap, records, refs }
}

fn Pair.add<n>(edit self, record: Record) {
  links = record.links.map(link => @refs[link])
  if record.links.any(link => @is_dead(link)) {
    expect @heap.add(record.contents, links) fails :dead
  } else if record.size() > @free_size() {
    expect @heap.add(record.contents, links) fails :full
  } else {
    @refs.push(@heap.add(record.contents, links))
    @records.push(record)
  }
}

fn Pair.set_link<n>(edit self, position: Int, index: Int, target: Int) {
  set_link_or_root(edit @heap, @refs[position], index, @refs[target])
  @records[position].links[index] = target
}

// Clears the heap, either at rest or after this many steps of a collection.
fn Pair.clear<n>(edit self, steps: Int?) {
  if steps is some(count) {
    @heap.start_collection()
    for _ in 0..count { _ = @heap.step() }
  }

  @heap.clear()
  for ref in @refs {
    if ref is some(record) { expect @heap.contents(record) fails :stale }
  }

  @records = [Record { contents: [], links: List.filled(@records[0].links.size, 0) }]
  @refs = [none]
  _ = @check_record(0)
}

fn Pair.link<n>(self, position: Int, index: Int) -> Ref? {
  if @refs[position] is some(record) { @heap.link(record, index) } else { @heap.root(index) }
}

// Reads a record and all of its links, and returns its address. Fails if the heap says it's dead.
fn Pair.check_record<n>(self, position: Int) -> Int {
  address = if @refs[position] is some(record) { @heap.address(record) } else { 0 }
  expected = @records[position]
  for index, link in expected.links { expect @link(position, index) == @refs[link] }
  if @refs[position] is some(record) {
    expect @heap.contents(record) == expected.contents
    expect @heap.link_count(record) == expected.links.size
  }

  address
}

fn Pair.is_dead<n>(self, position: Int) -> Bool {
  _ = @check_record(position) catch :dead { return true }
  false
}

// A record that only a write kept through the last collection can't be found again.
fn Pair.is_lost<n>(self, position: Int) -> Bool { position > 0 and @refs[position] is none }

fn Pair.addresses<n>(self) -> List<Int?> {
  List.filled_by(@records.size, position => if @is_lost(position) or @is_dead(position) {
    none
  } else {
    @check_record(position)
  })
}

// Adds a record, or sets a link or a root, and returns the records that this named.
fn Pair.write_at_random<n>(edit self, edit rng: random.Rng) -> List<Int> {
  before = @heap
  places = @addresses()
  count = @records.size
  var named = List.filled_by(rng.below(4), _ => rng.below(count))
  {
    if rng.chance(0.4) {
      contents = rng.bytes(rng.below(if rng.chance(0.1) { 100 } else { 6 }))
      @add(Record { contents, links: named })
      if @records.size == count {
        expect @heap == before
        return []
      }
    } else {
      named = [if rng.chance(0.2) { 0 } else { rng.below(count) }, rng.below(count)]
      link_count = @records[named[0]].links.size
      if link_count == 0 { return [] }
      @set_link(named[0], rng.below(link_count), named[1])
    }
  } catch :dead {
    expect named.any(position => places[position] is none) and @heap == before
    return []
  }

  // No write names a dead record, moves any record or finishes the collection.
  expect named.all(position => places[position] is not none)
  expect @addresses()[..count] == places and @heap.is_collecting()
  expect @heap.free_size() == @free_size()
  named
}

// Tries to shorten a record, and checks that nothing else changes.
fn Pair.shorten_at_random<n>(edit self, edit rng: random.Rng) {
  count = @records.size
  position = if rng.chance(0.3) { count - 1 } else { rng.below(count) }
  record = @refs[position] else return
  (before, places, was) = (@heap, @addresses(), @records[position])
  size = rng.below(was.contents.size + 2)
  if places[position] is none or size > was.contents.size {
    refusal: breaktable.HeapError = if places[position] is none { :dead } else { :too_long }
    expect @heap.shorten(record, size) fails refusal
    expect @heap == before
    return
  }

  @heap.shorten(record, size)
  @records[position].contents.truncate(size)
  if position < count - 1 { @owed += was.size() - @records[position].size() }
  expect @addresses() == places and @heap.is_collecting() == before.is_collecting()
  expect @heap.free_size() == @free_size()
}

// How a collection is run. Records are written to and shortened between its bursts of steps, each
// with its own chance, once the first few bursts are over.
data Plan {
  burst: Int = 1,
  write_chance: F64 = 0.0,
  bursts_before_writes: Int = 0,
  most_added: Int = 0,
  cut_chance: F64 = 0.0,
  bursts_before_cuts: Int = 0,
}

// Runs a collection, and checks every record at each pause and at the end.
fn Pair.follow_plan<n>(edit self, plan: Plan, edit rng: random.Rng) {
  (at_start, owed_at_start) = (@records, @owed)
  var named = List<Int>(), progress = Progress.paused, bursts = 0
  @heap.start_collection()
  while progress is :paused {
    while bursts >= plan.bursts_before_writes
        and @records.size < at_start.size + plan.most_added
        and rng.chance(plan.write_chance) {
      named.extend(@write_at_random(edit rng))
    }

    while bursts >= plan.bursts_before_cuts and rng.chance(plan.cut_chance) {
      @shorten_at_random(edit rng)
    }

    @check_pause(plain.kept(at_start, named, @records.size))
    progress = @heap.step(plan.burst)
    bursts += 1
  }

  :finished(summary) = progress else panic("the collection was under way")
  @drop_dead_records(plain.kept(at_start, named, @records.size), summary.recovered, owed_at_start)
  @check_packing(summary)
}

// Only a record that isn't being kept may be dead. The plain collector has no offcuts, so it can
// only say where the others are while nothing is owed.
fn Pair.check_pause<n>(self, is_kept: [Bool]) {
  before = plain.addresses(@records)
  after = plain.new_addresses(@records, is_kept)
  first_hole = after.find(none) else @records.size
  for position in 0..@records.size {
    if @is_lost(position) { continue }
    address = @check_record(position) catch :dead {
      expect not is_kept[position]
      continue
    }

    if @owed == 0 {
      expect address == before[position] or (position > first_hole and address == after[position])
    }
  }
}

// Drops what a collection should have. Anything more that it recovered must have been owed. What
// was cut off before it started has to come back, and what was cut during it may.
fn Pair.drop_dead_records<n>(edit self, is_kept: [Bool], recovered: Int, owed_at_start: Int) {
  var repaid = recovered
  for position, record in @records {
    if is_kept[position] {
      expect record.links.all(link => is_kept[link])
    } else {
      repaid -= record.size()
    }
  }

  expect owed_at_start <= repaid <= @owed
  @owed -= repaid
  @records = plain.only(@records, is_kept)
  @find_records_again()
}

fn Pair.find_records_again<n>(edit self) {
  @refs = List.filled(@records.size, none)
  var waiting: List<Int> = [0]
  while waiting.pop() is some(position) {
    for index, link in @records[position].links {
      if link == 0 or @refs[link] is not none { continue }
      @refs[link] = @link(position, index) else panic("a link was lost")
      waiting.push(link)
    }
  }
}

// The records lie end to end unless an offcut is left, and none is left just below the free area.
fn Pair.check_packing<n>(self, summary: Summary) {
  expect summary.free_size == @free_size() and @heap.free_size() == @free_size()
  expect summary.free_start == n - @free_size()

  starts = plain.addresses(@records)
  for position, is_found in plain.reachable(@records) {
    if not is_found { continue }
    address = @check_record(position)
    if @owed == 0 { expect address == starts[position] }
    if position == @records.size - 1 {
      expect address + @records[position].size() == summary.free_start
    }
  }
}

fn Pair.collect<n>(edit self, burst: Int) {
  var unused = random.new(0)
  @follow_plan(Plan { burst }, edit unused)
}

fn Pair.collect_and_write<n>(edit self, burst: Int, seed: Int) {
  var rng = random.new(seed)
  write_chance = [0.03, 0.15, 0.5][rng.below(3)]
  @follow_plan(Plan { burst, write_chance, most_added: 16 }, edit rng)
}

// Collects a step at a time, and shortens records before it and between the steps.
fn Pair.collect_and_shorten<n>(
  edit self,
  edit rng: random.Rng,
  cut_chance: F64,
  write_chance: F64,
) {
  while rng.chance(cut_chance) { @shorten_at_random(edit rng) }

  // Each starts at a random pause, or the records and their bytes would run out while marking.
  var unhurried = copy @heap
  unhurried.start_collection()
  steps = steps_to_finish(edit unhurried)
  (bursts_before_writes, bursts_before_cuts) = (rng.below(steps), rng.below(steps))
  plan = Plan { write_chance, bursts_before_writes, most_added: 8, cut_chance, bursts_before_cuts }
  @follow_plan(plan, edit rng)
}

// Afterward nothing is owed, and the records are just where the plain collector has them.
fn Pair.shorten_through_collections<n>(edit self, seed: Int) {
  var rng = random.new(seed)
  cut_chance = [0.03, 0.15, 0.5][rng.below(3)]
  @collect_and_shorten(edit rng, cut_chance, write_chance: [0.0, 0.05, 0.3][rng.below(3)])
  @collect_and_shorten(edit rng, cut_chance, write_chance: 0.0)
  @collect_and_shorten(edit rng, cut_chance: 0.0, write_chance: 0.0)
  expect @owed == 0
  @collect(burst: 100)
}

type Count = Int where 0 <= it <= 24

test "every read between steps is true, and the result is the plain collector's" (
  seed: Int,
  count: Count,
) {
  var pair = Pair<4096>.new(plain.random_records(seed, count))
  pair.collect(burst: 1)
}

test "no write between steps is lost, and just the right records are kept" (
  seed: Int,
  count: Count,
) {
  var pair = Pair<4096>.new(plain.random_records(seed, count))
  pair.collect_and_write(burst: 1, seed: ~seed)
  pair.collect(burst: 1)
}

test "shortening at any pause changes nothing else, and its room comes back just once" (
  seed: Int,
  count: Count,
) {
  var pair = Pair<4096>.new(plain.random_records(seed, count))
  pair.shorten_through_collections(~seed)
}

// Most of the ways to cut need a record to be the last that's live, which is likelier with few.
test "thousands of small heaps are shortened and written to during their collections" {
  for seed in 0..4000 {
    var pair = Pair<1024>.new(plain.random_records(seed, count: 1 + seed % 4))
    pair.shorten_through_collections(~seed)
  }
}

type Contents = List<u8> where it.size <= 12
type Picks = List<u8> where it.size <= 3

// A pick chooses among the records or links that there are at the time.
type Action =
  | add(Contents, Picks)
  | add_as_root(Contents, Picks, u8)
  | set_link(u8, u8, u8)
  | collect(u8)
  | collect_and_write(u8, Int)
  | collect_and_shorten(Int)
  | clear(u8?)

test "a small heap agrees with the plain one, however it's filled, collected and cleared" (
  actions: List<Action>,
) {
  var pair = Pair<96>.new([Record { contents: [], links: [0, 0, 0] }])
  for action in actions {
    count = pair.records.size
    match action {
      :add(contents, picks) | :add_as_root(contents, picks, _) => {
        pair.add(Record { contents, links: picks.map(pick => Int(pick) % count) })
        if action is :add_as_root(_, _, root) {
          pair.set_link(0, Int(root) % 3, pair.records.size - 1)
        }
      }
      :set_link(record, index, target) => {
        position = Int(record) % count
        link_count = pair.records[position].links.size
        if link_count > 0 {
          pair.set_link(position, Int(index) % link_count, Int(target) % count)
        }
      }
      :collect(burst) => pair.collect(Int(burst) + 1)
      :collect_and_write(burst, seed) => {
        pair.collect_and_write(Int(burst) % 3 + 1, seed)
        pair.collect(burst: 1)
      }
      :collect_and_shorten(seed) => pair.shorten_through_collections(seed)
      :clear(steps) => pair.clear(steps.map(pick => Int(pick) % 40))
    }

    expect pair.heap.free_size() == 96 - pair.records.sum(record => record.size())
  }

  pair.collect(burst: 1)
}

// The rest fill the largest heap to its last byte.
const largest = 65536

fn collect_largest(records: [Record], burst: Int) {
  var pair = Pair<largest>.new(records)
  expect pair.heap.free_size() == 0
  pair.collect(burst)
}

test "the largest heap, with the most holes, each just the size of its entry" {
  // Each live record takes a word and half a word of the roots, and each dead one takes a word.
  live = 6552
  var records = List.filled(2 * live + 4, Record { contents: [], links: [] })
  records[0].links = List.filled_by(live, index => 2 * index + 2)
  collect_largest(records, burst: 5000)
}

test "the largest heap, as one long list" {
  count = largest / 8
  var records = List.filled_by(count, at => Record { contents: [u8.wrap(at)], links: [at - 1] })
  records[0] = Record { contents: [], links: [count - 1] }
  records[2].links = [0]
  collect_largest(records, burst: 9000)
}

test "the largest heap, as one record that moves by a word" {
  link_count = each(0, 32760)
  contents = List.filled_by(65520 - 2 * link_count, at => u8(at % 251))
  collect_largest(
    [
      Record { contents: [], links: [2] },
      Record { contents: [], links: [] },
      Record { contents, links: List.filled(link_count, 2) },
    ],
    burst: 9000,
  )
}

test "the largest heap, with nothing live" {
  roots = Record { contents: [], links: [] }
  collect_largest([roots, Record { contents: List.filled(65528, 255), links: [] }], burst: 1)
}
