// What a break table says about a heap, and why looking an address up in it is right.

part of break_table

import ../../model { Graph, has_same_plan, shift_is_level }
import ../../stored { differ_within, is_moved, word_at }

// These read an entry as the code does, but in plain arithmetic.
pub spec fn end_of_hole(entry: Entry) -> Int {
  opaque

  claim result >= 0 and result % 4 == 0

  Int(entry) / 65536 * 4
}

pub spec fn shift_after(entry: Entry) -> Int {
  opaque

  claim result >= 0 and result % 4 == 0

  Int(entry) % 65536 * 4
}

pub spec fn entries_at(bytes: [u8], start: Int, count: Int) -> [Entry] {
  opaque

  claim result.size == max(count, 0)
  claim every index in 0..count { result[index] == word_at(bytes, start + 4 * index) }

  range_list(0, max(count, 0)).map(index => word_at(bytes, start + 4 * index))
}

pub spec fn BreakTable.entries(self, bytes: [u8]) -> [Entry] { entries_at(bytes, @start, @count()) }

pub spec fn BreakTable.stop(self) -> Int { @end }

// Some record starts at `from` before the collection, and at `to` after it. The end counts too.
pub spec fn is_boundary(graph: Graph, from: Int, to: Int) -> Bool {
  opaque

  claim if result { 0 <= to <= from and from % 4 == 0 and to % 4 == 0 }

  any i in 0..=graph.count() { graph.address(i) == from and graph.new_address(i) == to }
}

// A dead record ends here.
spec fn ends_hole(graph: Graph, address: Int) -> Bool {
  opaque
  any i in 0..graph.count() {
    graph.has(i) and not graph.is_live(i) and graph.address(i) + graph.size(i) == address
  }
}

pub spec fn is_true(graph: Graph, entry: Entry) -> Bool {
  is_boundary(graph, end_of_hole(entry), end_of_hole(entry) - shift_after(entry))
    and ends_hole(graph, end_of_hole(entry))
}

// There's an entry at or below this address with this shift, unless the shift is 0.
spec fn has_shift(entries: [Entry], address: Int, shift: Int) -> Bool {
  opaque
  shift == 0 or any entry in entries {
    end_of_hole(entry) <= address and shift_after(entry) == shift
  }
}

// There's an entry above this address whose run of live records starts at `to`.
spec fn has_run(entries: [Entry], address: Int, to: Int) -> Bool {
  opaque
  any entry in entries {
    end_of_hole(entry) > address and end_of_hole(entry) - shift_after(entry) == to
  }
}

// The entries describe the records below `passed`, whose live ones now end at `packed`.
pub spec fn describes(entries: [Entry], graph: Graph, passed: Int, packed: Int) -> Bool {
  opaque

  claim if result { is_boundary(graph, passed, packed) }

  is_boundary(graph, passed, packed)
    and has_shift(entries, passed, passed - packed)
    and (every entry in entries { is_true(graph, entry) and end_of_hole(entry) <= passed })
    and every i in 0..graph.count() {
      if graph.has(i) and graph.address(i) < passed {
        if graph.is_live(i) {
          has_shift(entries, graph.address(i), graph.address(i) - graph.new_address(i))
        } else {
          has_run(entries, graph.address(i), graph.new_address(i))
        }
      }
    }
}

// A boundary is either at or below a record, or above all of it.
pub proof fn boundary_is_beside(graph: Graph, from: Int, to: Int, i: Int) {
  require is_boundary(graph, from, to), graph.has(i)

  about is_boundary(graph, from, to), graph.has(i)
  claim if from <= graph.address(i) {
    to <= graph.new_address(i) and from - to <= graph.address(i) - graph.new_address(i)
  } else {
    from >= graph.address(i) + graph.size(i)
      and to >= graph.new_address(i) + if graph.is_live(i) { graph.size(i) } else { 0 }
  }
}

pub proof fn boundaries_rise(graph: Graph, from: Int, to: Int, later_from: Int, later_to: Int) {
  require is_boundary(graph, from, to), is_boundary(graph, later_from, later_to), from <= later_from
  claim to <= later_to and from - to <= later_from - later_to
}

// Where the run after an entry's hole starts, before or after the collection.
spec fn run_start(entry: Entry, is_new: Bool) -> Int {
  end_of_hole(entry) - if is_new { shift_after(entry) } else { 0 }
}

// The greatest shift of a run that starts at or below this address.
pub spec fn greatest_shift(entries: [Entry], address: Int, is_new: Bool) -> Int {
  opaque

  claim result >= 0
  claim every entry in entries {
    if run_start(entry, is_new) <= address { shift_after(entry) <= result }
  }

  claim result == 0 or any entry in entries {
    run_start(entry, is_new) <= address and shift_after(entry) == result
  }

  last = entries.last() else return 0
  rest = greatest_shift(entries[..entries.size - 1], address, is_new)
  if run_start(last, is_new) <= address { max(rest, shift_after(last)) } else { rest }
}

// The new address of the first run above this old address, or else `packed`.
spec fn first_run(entries: [Entry], address: Int, packed: Int) -> Int {
  opaque

  claim every entry in entries {
    if end_of_hole(entry) > address { result <= run_start(entry, true) }
  }

  claim result == packed or any entry in entries {
    end_of_hole(entry) > address and run_start(entry, true) == result
  }

  last = entries.last() else return packed
  rest = first_run(entries[..entries.size - 1], address, packed)
  if end_of_hole(last) > address { min(rest, run_start(last, true)) } else { rest }
}

// What `locate` returns.
pub spec fn located(entries: [Entry], address: Int, packed: Int) -> Int? {
  opaque
  moved = address - greatest_shift(entries, address, false)
  if moved < first_run(entries, address, packed) { moved } else { none }
}

pub spec fn BreakTable.can_locate(self, bytes: [u8], address: Int) -> Bool {
  address % 4 == 0
    and @start % 4 == 0
    and @end <= bytes.size
    and (located(@entries(bytes), address, @start) else 0) >= 0
}

pub proof fn shift_is_found(entries: [Entry], graph: Graph, passed: Int, packed: Int, i: Int) {
  spec shift = graph.address(i) - graph.new_address(i)

  require describes(entries, graph, passed, packed), graph.is_live(i)
  require graph.address(i) < passed or graph.has_no_hole_from(passed)

  claim greatest_shift(entries, graph.address(i), false) == shift
  claim greatest_shift(entries, graph.new_address(i), true) == shift

  if graph.address(i) >= passed {
    prove every j in 0..=graph.count() {
      if graph.address(j) == passed and graph.new_address(j) == packed { shift == passed - packed }
    } by {
      // A record that the table hasn't passed moves by the size of all the holes.
      if j <= i { shift_is_level(graph, j, i) }
    }
  }

  prove has_shift(entries, graph.address(i), shift)
}

pub proof fn record_is_located(entries: [Entry], graph: Graph, passed: Int, packed: Int, i: Int) {
  require describes(entries, graph, passed, packed), graph.has(i), graph.address(i) < passed
  claim located(entries, graph.address(i), packed)
    == if graph.is_live(i) { some(graph.new_address(i)) } else { none }

  if graph.is_live(i) {
    shift_is_found(entries, graph, passed, packed, i)
  } else {
    prove has_run(entries, graph.address(i), graph.new_address(i))
    prove first_run(entries, graph.address(i), packed) <= graph.new_address(i)
  }
}

// Entry i comes before entry j, going round the table from its lowest.
spec fn precedes(lowest: Int, i: Int, j: Int) -> Bool {
  if (i < lowest) == (j < lowest) { i < j } else { j < lowest }
}

// From the lowest round, the entries are in order by old address, by new address and by shift.
pub spec fn is_rising(entries: [Entry], lowest: Int) -> Bool {
  opaque

  claim if result { 0 <= lowest < max(entries.size, 1) }

  0 <= lowest < max(entries.size, 1) and every j in 0..entries.size {
    every i in 0..entries.size {
      if precedes(lowest, i, j) {
        end_of_hole(entries[i]) <= end_of_hole(entries[j])
          and shift_after(entries[i]) <= shift_after(entries[j])
          and run_start(entries[i], true) <= run_start(entries[j], true)
      }
    }
  }
}

pub proof fn sorted_table_rises(entries: [Entry], graph: Graph, passed: Int, packed: Int) {
  require describes(entries, graph, passed, packed)
  require every j in 0..entries.size {
    every i in 0..j { entries[i] <= entries[j] }
  }

  claim is_rising(entries, 0)
}

proof fn boundary_stays(graph: Graph, later: Graph, from: Int, to: Int) {
  require is_boundary(graph, from, to), has_same_plan(graph, later)
  claim is_boundary(later, from, to) and from <= graph.top()
}

pub proof fn table_stays_true(
  entries: [Entry],
  graph: Graph,
  later: Graph,
  passed: Int,
  packed: Int,
) {
  require describes(entries, graph, passed, packed), has_same_plan(graph, later)
  claim describes(entries, later, passed, packed)

  boundary_stays(graph, later, passed, packed)
  prove every entry in entries { ends_hole(later, end_of_hole(entry)) } by {
    prove ends_hole(graph, end_of_hole(entry))
  }
}
