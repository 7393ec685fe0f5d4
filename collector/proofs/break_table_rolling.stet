// Why the table stays true as it gains entries, rolls and is sorted.

part of break_table

// The table fits below the records that are still to come, and describes the rest.
pub spec fn BreakTable.holds(self, graph: Graph, passed: Int, bytes: [u8]) -> Bool {
  @end <= passed and describes(@entries(bytes), graph, passed, @start)
}

pub proof fn entries_are_kept(
  before: [u8],
  after: [u8],
  from: Int,
  to: Int,
  start: Int,
  count: Int,
) {
  require differ_within(before, after, from, to), start + 4 * count <= from or start >= to
  claim entries_at(after, start, count) == entries_at(before, start, count)
}

// The first `moved` entries have gone to the end.
proof fn rolls_entries(
  before: [u8],
  after: [u8],
  start: Int,
  new_start: Int,
  count: Int,
  moved: Int,
) {
  require 0 <= moved <= count
  require every index in 0..count - moved {
    word_at(after, new_start + 4 * index) == word_at(before, start + 4 * (index + moved))
  }

  require every index in 0..moved {
    word_at(after, new_start + 4 * (count - moved + index)) == word_at(before, start + 4 * index)
  }

  claim is_permutation(entries_at(after, new_start, count), entries_at(before, start, count))
  claim is_turned(
    entries_at(before, start, count),
    entries_at(after, new_start, count),
    wrapped(moved, count),
  )

  spec was = entries_at(before, start, count)
  prove entries_at(after, new_start, count) == was[moved..] + was[..moved]
}

// This index, counted round a table with this many entries.
spec fn wrapped(index: Int, count: Int) -> Int {
  if index < count { index } else { index - count }
}

// `later` has the same entries in the same order round the table, but starts at this one.
pub spec fn is_turned(entries: [Entry], later: [Entry], turns: Int) -> Bool {
  opaque
  later.size == entries.size
    and 0 <= turns < max(entries.size, 1)
    and every index in 0..entries.size {
      later[index] == entries[wrapped(index + turns, entries.size)]
    }
}

proof fn turns_once_more(first: [Entry], entries: [Entry], later: [Entry], words: Int) {
  spec count = max(first.size, 1)

  require words >= 0,
    is_turned(first, entries, words % count),
    is_turned(entries, later, wrapped(1, count))

  claim is_turned(first, later, (words + 1) % count)
}

// Where an entry is after the table has been turned.
pub spec fn turned_index(index: Int, turns: Int, count: Int) -> Int {
  if index >= turns { index - turns } else { index + count - turns }
}

pub proof fn turned_table_rises(entries: [Entry], later: [Entry], lowest: Int, turns: Int) {
  require is_rising(entries, lowest), is_turned(entries, later, turns)
  claim is_rising(later, turned_index(lowest, turns, entries.size))
}

pub proof fn order_is_ignored(
  entries: [Entry],
  shuffled: [Entry],
  graph: Graph,
  passed: Int,
  packed: Int,
) {
  require describes(entries, graph, passed, packed), is_permutation(shuffled, entries)
  claim describes(shuffled, graph, passed, packed)

  prove every i in 0..graph.count() {
    if has_shift(entries, graph.address(i), graph.address(i) - graph.new_address(i)) {
      has_shift(shuffled, graph.address(i), graph.address(i) - graph.new_address(i))
    }
  }

  prove every i in 0..graph.count() {
    if has_run(entries, graph.address(i), graph.new_address(i)) {
      has_run(shuffled, graph.address(i), graph.new_address(i))
    }
  }
}

pub proof fn empty_table_is_true(graph: Graph, entries: [Entry]) {
  require graph.is_valid(), entries.size == 0
  claim describes(entries, graph, 0, 0)
}

proof fn next_boundary(graph: Graph, i: Int) {
  require graph.has(i)
  claim is_boundary(
    graph,
    graph.address(i) + graph.size(i),
    graph.new_address(i) + if graph.is_live(i) { graph.size(i) } else { 0 },
  )
}

pub proof fn live_record_is_passed(entries: [Entry], graph: Graph, i: Int) {
  spec passed = graph.address(i) + graph.size(i)
  spec packed = graph.new_address(i) + graph.size(i)

  require graph.is_live(i), describes(entries, graph, graph.address(i), graph.new_address(i))

  claim describes(entries, graph, passed, packed)
}

// `grown` ends with an entry for this hole, which may take the place of the one for its neighbor.
pub spec fn has_hole_added(
  entries: [Entry],
  grown: [Entry],
  record: Int,
  end: Int,
  packed: Int,
) -> Bool {
  opaque
  grown.last() is some(added)
    and end_of_hole(added) == end
    and shift_after(added) == end - packed
    and (every index in 0..grown.size - 1 {
      index < entries.size and grown[index] == entries[index]
    })
    and (grown.size == entries.size + 1
      or (grown.size == entries.size and end_of_hole(entries[entries.size - 1]) == record))
}

pub proof fn dead_record_is_passed(entries: [Entry], grown: [Entry], graph: Graph, i: Int) {
  spec record = graph.address(i)
  spec passed = record + graph.size(i)
  spec packed = graph.new_address(i)

  require graph.has(i), not graph.is_live(i), describes(entries, graph, record, packed)
  require has_hole_added(entries, grown, record, passed, packed)

  claim describes(grown, graph, passed, packed)

  next_boundary(graph, i)

  // An entry is only replaced if its hole ends at this record, and then the new one has its run.
  prove every index, entry in entries {
    (index < grown.size and grown[index] == entry)
      or (end_of_hole(entry) == record and run_start(entry, true) == packed)
  }

  prove every j in 0..graph.count() {
    if graph.address(j) < record
        and has_shift(entries, graph.address(j), graph.address(j) - graph.new_address(j)) {
      has_shift(grown, graph.address(j), graph.address(j) - graph.new_address(j))
    }
  }

  prove every j in 0..graph.count() {
    if has_run(entries, graph.address(j), graph.new_address(j)) {
      has_run(grown, graph.address(j), graph.new_address(j))
    }
  }
}
