// Checks README.md's advice on room: how much to leave so that no add fails during a collection,
// and how to make more when the heap is full.
import random
import ../breaktable { RecordHeap }
import ./helpers { check_readings, log_reading, rooted }
import ./steps { most_steps }

type Heap4K = RecordHeap<4096>

// The readings that are waiting to be sent. New ones go to the other roots.
const unsent = 0

fn unlink_newest(edit heap: Heap4K, empties_link: Bool) {
  newest = rooted(heap, unsent)
  heap.set_root(unsent, heap.link(newest, 0))
  if empties_link { heap.set_link(newest, 0, none) }
}

// It adds one-byte readings to each of its lists in turn, from root 1 up.
type Logger {
  lists: Int,
  steps_per_reading: Int,
  steps_per_send: Int,
  empties_links: Bool,
  // It unlinks no more readings than this during a collection.
  most_unlinked: Int = 0,
  // After those, it either puts off unlinking, or finishes the collection first.
  can_wait: Bool = true,
}

// README.md's rule.
fn Logger.room_to_leave(self) -> Int {
  root_count = 1 + @lists
  readings = (4096 - breaktable.record_size(0, root_count)) / 8

  // It touches the front of each list, each reading that it unlinks, and the one after the last.
  touched = @lists + if @most_unlinked > 0 { @most_unlinked + 1 } else { 0 }
  steps = most_steps(1 + readings, root_count + readings, touched)
  (steps.ceil_div(@steps_per_reading - 3) + 1) * 8
}

// Fills a heap until just this much room is left, and then logs and sends through a collection.
// Each old reading goes to the root that `choose_list` returns.
fn Logger.run(self, room: Int, choose_list: fn() -> Int) {
  var heap = Heap4K.new(root_count: 1 + @lists), counts = List.filled(1 + @lists, 0)
  while heap.free_size() - 8 >= room {
    list = choose_list()
    log_reading(edit heap, edit counts[list], list)
  }

  var steps = 0, unlinked = 0, put_off = 0
  heap.start_collection()
  while heap.step() is :paused {
    steps += 1
    if steps % @steps_per_reading == 0 {
      list = 1 + steps / @steps_per_reading % @lists
      log_reading(edit heap, edit counts[list], list)
    }

    if steps % @steps_per_send != 0 or counts[unsent] == 0 { continue }
    counts[unsent] -= 1
    if unlinked == @most_unlinked and @can_wait {
      put_off += 1
    } else {
      if unlinked == @most_unlinked { _ = heap.collect() }
      unlink_newest(edit heap, @empties_links)
      unlinked += 1
    }
  }

  for _ in 0..put_off { unlink_newest(edit heap, @empties_links) }
  for list, count in counts { check_readings(heap, count, list) }
}

// This is README.md's example of judging the room to leave.
test "448 bytes are enough for a reading after every fiftieth step, however many readings there are" {
  var heap = RecordHeap<4096>.new(root_count: 1), count = 0
  while heap.free_size() > 448 { log_reading(edit heap, edit count) }

  heap.start_collection()
  log_reading(edit heap, edit count)
  while heap.step(50) is :paused { log_reading(edit heap, edit count) }
  check_readings(heap, count)
}

// This is less room than README.md's rule asks for, which is cautious.
test "448 bytes are enough for a logger that unlinks a reading after every tenth step" {
  logger = Logger {
    lists: 1,
    steps_per_reading: 50,
    steps_per_send: 10,
    empties_links: false,
    most_unlinked: 455,
  }

  logger.run(room: 448, () => unsent)
}

test "a logger that follows the advice loses no reading, however it sends them" {
  logger = Logger {
    lists: 1,
    steps_per_reading: 50,
    steps_per_send: each(1, 10, 50),
    empties_links: each(false, true),
    can_wait: each(false, true),
  }

  expect logger.room_to_leave() == 448
  logger.run(room: 448, () => unsent)
}

test "README.md's example needs 624 bytes with a second list" {
  logger = Logger { lists: 2, steps_per_reading: 50, steps_per_send: 1, empties_links: false }
  expect logger.room_to_leave() == 624
}

test "no add fails for any logger that follows the advice" {
  for seed in 0..500 {
    var rng = random.new(seed)
    logger = Logger {
      lists: rng.between(1, 6),
      steps_per_reading: rng.between(10, 200),
      steps_per_send: rng.between(1, [3, 30, 1000][rng.below(3)]),
      empties_links: rng.chance(0.5),
      most_unlinked: rng.below([1, 4, 40][rng.below(3)]),
      can_wait: rng.chance(0.8),
    }

    // If the room is more than the heap has, the advice is to run more steps or to collect at once.
    if logger.room_to_leave() > 4000 { continue }

    // The lists may be mixed together, or lie in long runs.
    switch_chance = [0.005, 0.05, 1.0][rng.below(3)]
    var list = unsent
    logger.run(logger.room_to_leave(), () => {
      if rng.chance(switch_chance) { list = rng.below(1 + logger.lists) }
      list
    })
  }
}

test "a full heap may need a second collection to make room for one byte" {
  var heap = RecordHeap<64>.new(root_count: 1)
  heap.set_root(0, heap.allocate(52))
  heap.start_collection()
  heap.set_root(0, none)
  expect heap.add([1]) fails :full
  expect heap.collect().recovered == 0
  expect heap.collect().recovered == 56
  _ = heap.add([1])
  expect heap.free_size() == 48
}
