// Why the table stays true when a record is shortened.

part of break_table

import ../../model {
  former, freed, gap_keeps_graph, is_cut, offcut_is_made, record_is_renumbered, record_outlasts_cut,
  renumbered, saved,
}

proof fn gap_keeps_boundary(graph: Graph, i: Int, from: Int, to: Int) {
  spec later = graph.with_gap(i)

  require graph.is_valid(), graph.has(i), is_boundary(graph, from, to)

  claim is_boundary(later, from, to) and if ends_hole(graph, from) { ends_hole(later, from) }

  prove every x in 0..=graph.count() {
    if graph.address(x) == from and graph.new_address(x) == to { is_boundary(later, from, to) }
  } by {
    record_is_renumbered(graph, i, renumbered(i, x))
  }

  prove every x in 0..graph.count() {
    if graph.has(x) and not graph.is_live(x) and graph.address(x) + graph.size(x) == from {
      ends_hole(later, from)
    }
  } by {
    record_is_renumbered(graph, i, renumbered(i, x))
  }
}

// What `describes` says of one record that the table has passed.
spec fn accounts_for(entries: [Entry], graph: Graph, i: Int) -> Bool {
  if graph.is_live(i) {
    has_shift(entries, graph.address(i), graph.address(i) - graph.new_address(i))
  } else {
    has_run(entries, graph.address(i), graph.new_address(i))
  }
}

pub proof fn table_allows_gap(entries: [Entry], graph: Graph, passed: Int, packed: Int, i: Int) {
  spec later = graph.with_gap(i)

  require describes(entries, graph, passed, packed), graph.is_valid(), graph.has(i)

  claim describes(entries, later, passed, packed)

  gap_keeps_boundary(graph, i, passed, packed)

  prove every j in 0..later.count() {
    if later.has(j) and later.address(j) < passed { accounts_for(entries, later, j) }
  } by {
    record_is_renumbered(graph, i, j)
  }
}

proof fn cut_keeps_boundary(graph: Graph, later: Graph, i: Int, from: Int, to: Int) {
  spec is_kept = if from <= graph.address(i) {
    is_boundary(later, from, to)
  } else {
    is_boundary(later, from - freed(graph, later, i), to - saved(graph, later, i))
  }

  require is_cut(graph, later, i), graph.is_live(i), is_boundary(graph, from, to)

  claim is_kept
  claim if ends_hole(graph, from) {
    ends_hole(later, from)
      and (from <= graph.address(i) or graph.address(i) + graph.size(i) < from <= graph.top())
  }

  offcut_is_made(graph, later, i)
  prove every x in 0..=graph.count() {
    if graph.address(x) == from and graph.new_address(x) == to { is_kept }
  } by {
    spec y = if x == i + 1 { i + 2 } else { x }
    prove graph.address(y) == from and graph.new_address(y) == to
    prove model.has_cut_place(graph, later, i, y)
  }

  prove every x in 0..graph.count() {
    if graph.has(x) and not graph.is_live(x) and graph.address(x) + graph.size(x) == from {
      ends_hole(later, from)
        and (from <= graph.address(i) or graph.address(i) + graph.size(i) < from <= graph.top())
    }
  }
}

// The table needs no change if it hasn't passed the record, or if the offcut stays where it is.
pub proof fn table_allows_cut(
  entries: [Entry],
  graph: Graph,
  later: Graph,
  passed: Int,
  packed: Int,
  i: Int,
) {
  require describes(entries, graph, passed, packed), is_cut(graph, later, i), graph.is_live(i)
  require graph.address(i) >= passed
    or (freed(graph, later, i) == 0 and saved(graph, later, i) == 0)

  claim describes(entries, later, passed, packed)

  offcut_is_made(graph, later, i)
  cut_keeps_boundary(graph, later, i, passed, packed)
  prove every entry in entries { is_true(later, entry) and end_of_hole(entry) <= passed } by {
    cut_keeps_boundary(graph, later, i, end_of_hole(entry), end_of_hole(entry) - shift_after(entry))
  }

  prove every j in 0..later.count() {
    if later.has(j) and later.address(j) < passed { accounts_for(entries, later, j) }
  } by {
    if j == i + 1 {
      prove has_shift(entries, graph.address(i), graph.address(i) - graph.new_address(i))
    }
  }
}

// The entries whose holes end above `from` have gained this much shift.
pub spec fn is_closed_up(entries: [Entry], later: [Entry], from: Int, size: Int) -> Bool {
  opaque

  claim if result { later.size == entries.size }

  later.size == entries.size
    and every index in 0..entries.size { has_gained(entries[index], later[index], from, size) }
}

spec fn has_gained(entry: Entry, later: Entry, from: Int, size: Int) -> Bool {
  if end_of_hole(entry) <= from { return later == entry }
  end_of_hole(later) == end_of_hole(entry) and shift_after(later) == shift_after(entry) + size
}

// Each entry has room for the shift that `close_up` gives it.
pub spec fn can_close_up(entries: [Entry], from: Int, size: Int) -> Bool {
  opaque
  size % 4 == 0 and every entry in entries {
    end_of_hole(entry) <= from
      or (end_of_hole(entry) <= 65536 and shift_after(entry) + size <= 65536)
  }
}

// Record i is the last that's been packed, and is being cut by a word or more.
pub spec fn is_last_packed(graph: Graph, later: Graph, passed: Int, packed: Int, i: Int) -> Bool {
  is_cut(graph, later, i)
    and graph.is_live(i)
    and graph.address(i) < passed
    and packed == graph.new_address(i) + graph.size(i)
    and later.size(i) < graph.size(i)
}

pub proof fn table_can_close_up(
  entries: [Entry],
  graph: Graph,
  later: Graph,
  passed: Int,
  packed: Int,
  i: Int,
) {
  spec (from, size) = (graph.address(i) + later.size(i), graph.size(i) - later.size(i))

  require describes(entries, graph, passed, packed), is_last_packed(graph, later, passed, packed, i)
  require passed <= 65536

  claim can_close_up(entries, from, size) and from + size <= passed
  claim if from + size == passed {
    every entry in entries { end_of_hole(entry) <= graph.address(i) }
  }

  prove every entry in entries {
    end_of_hole(entry) <= graph.address(i)
      or (from + size < end_of_hole(entry) <= passed and shift_after(entry) + size <= passed)
  } by {
    prove is_true(graph, entry) and end_of_hole(entry) <= passed
  }
}

proof fn closing_keeps_shift(
  entries: [Entry],
  closed: [Entry],
  from: Int,
  size: Int,
  address: Int,
  shift: Int,
) {
  require is_closed_up(entries, closed, from, size),
    has_shift(entries, address, shift),
    address <= from
  claim has_shift(closed, address, shift)
}

// A run that starts below the cut record stays, and one that starts after it comes down.
proof fn closing_keeps_run(
  entries: [Entry],
  closed: [Entry],
  graph: Graph,
  later: Graph,
  passed: Int,
  packed: Int,
  i: Int,
  address: Int,
  to: Int,
) {
  spec (from, size) = (graph.address(i) + later.size(i), graph.size(i) - later.size(i))
  spec later_to = if to <= graph.new_address(i) { to } else { to - size }

  require describes(entries, graph, passed, packed), is_last_packed(graph, later, passed, packed, i)
  require is_closed_up(entries, closed, from, size), has_run(entries, address, to)

  claim has_run(closed, address, later_to)

  prove every index in 0..entries.size {
    if end_of_hole(entries[index]) > address and run_start(entries[index], true) == to {
      has_run(closed, address, later_to)
    }
  }
}

// The offcut joins the hole after its record. If there's none, the table is as if it had just
// passed the shorter record.
pub proof fn table_is_closed_up(
  entries: [Entry],
  closed: [Entry],
  graph: Graph,
  later: Graph,
  passed: Int,
  packed: Int,
  i: Int,
) {
  spec (from, size) = (graph.address(i) + later.size(i), graph.size(i) - later.size(i))
  spec now = if from + size == passed { from } else { passed }

  require describes(entries, graph, passed, packed), is_last_packed(graph, later, passed, packed, i)
  require is_closed_up(entries, closed, from, size), not later.is_live(i + 1)

  claim describes(closed, later, now, packed - size)

  offcut_is_made(graph, later, i)
  cut_keeps_boundary(graph, later, i, passed, packed)
  prove from + size <= passed <= graph.top() and saved(graph, later, i) == size
  prove is_boundary(later, now, packed - size)
  prove every index in 0..closed.size {
    is_true(later, closed[index]) and end_of_hole(closed[index]) <= now
  } by {
    spec entry = entries[index]
    prove is_true(graph, entry) and end_of_hole(entry) <= passed
    cut_keeps_boundary(graph, later, i, end_of_hole(entry), end_of_hole(entry) - shift_after(entry))
  }

  // The last hole comes after the record, so its entry has gained the shift.
  if now != from {
    prove every index in 0..entries.size {
      if end_of_hole(entries[index]) <= passed and shift_after(entries[index]) == passed - packed {
        has_shift(closed, passed, passed - packed + size)
      }
    } by {
      prove is_true(graph, entries[index]) and has_gained(entries[index], closed[index], from, size)
      prove end_of_hole(entries[index]) > from
    }

    prove has_shift(closed, passed, passed - packed + size)
  }

  prove every j in 0..later.count() {
    if later.has(j) and later.address(j) < now { accounts_for(closed, later, j) }
  } by {
    if j == i + 1 {
      // The next record is dead, and its hole's entry serves for the offcut too.
      model.record_has_edges(graph, i)
      model.record_is_at_edge(graph, from + size, graph.top())
      spec next = graph.number_at(from + size)
      next_boundary(graph, i)
      prove graph.new_address(next) == packed and not graph.is_live(next)
      closing_keeps_run(entries, closed, graph, later, passed, packed, i, from + size, packed)
      prove has_run(closed, from, packed - size)
    } else {
      record_outlasts_cut(graph, later, i, j)
      if graph.is_live(j) {
        closing_keeps_shift(
          entries,
          closed,
          from,
          size,
          graph.address(j),
          graph.address(j) - graph.new_address(j),
        )
      } else {
        closing_keeps_run(
          entries,
          closed,
          graph,
          later,
          passed,
          packed,
          i,
          graph.address(j),
          graph.new_address(j),
        )
      }
    }
  }
}

// The entries are for the same holes, and compare as they did.
pub spec fn has_same_order(entries: [Entry], later: [Entry]) -> Bool {
  opaque

  claim if result { later.size == entries.size }

  later.size == entries.size
    and (every i in 0..entries.size { end_of_hole(later[i]) == end_of_hole(entries[i]) })
    and every j in 0..entries.size {
      every i in 0..entries.size {
        if entries[i] <= entries[j] { later[i] <= later[j] }
      }
    }
}

pub proof fn closing_keeps_order(entries: [Entry], closed: [Entry], from: Int, size: Int) {
  require is_closed_up(entries, closed, from, size)
  claim has_same_order(entries, closed)
}

pub proof fn same_order_rises(
  entries: [Entry],
  closed: [Entry],
  lowest: Int,
  later: Graph,
  passed: Int,
  packed: Int,
) {
  require is_rising(entries, lowest), has_same_order(entries, closed)
  require describes(closed, later, passed, packed)
  claim is_rising(closed, lowest)
}
