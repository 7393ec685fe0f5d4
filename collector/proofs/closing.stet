// Why the table stays true when a record is shortened.

part of break_table

import ../../model { former, gap_keeps_graph, record_is_renumbered, renumbered }

proof fn gap_keeps_boundary(graph: Graph, i: Int, from: Int, to: Int) {
  spec later = graph.with_gap(i)

  require graph.is_valid(), graph.has(i), is_boundary(graph, from, to)

  claim is_boundary(later, from, to) and if ends_hole(graph, from) { ends_hole(later, from) }

  gap_keeps_graph(graph, i)
  prove every x in 0..=graph.count() {
    if graph.address(x) == from and graph.new_address(x) == to { is_boundary(later, from, to) }
  } by {
    record_is_renumbered(graph, i, renumbered(i, x))
  }

  prove every x in 0..graph.count() {
    if graph.has(x) and not graph.is_live(x) and graph.address(x) + graph.size(x) == from {
      ends_hole(later, from)
    }
  } by {
    record_is_renumbered(graph, i, renumbered(i, x))
  }
}

// What `describes` says of one record that the table has passed.
spec fn accounts_for(entries: [Entry], graph: Graph, i: Int) -> Bool {
  if graph.is_live(i) {
    has_shift(entries, graph.address(i), graph.address(i) - graph.new_address(i))
  } else {
    has_run(entries, graph.address(i), graph.new_address(i))
  }
}

pub proof fn table_allows_gap(entries: [Entry], graph: Graph, passed: Int, packed: Int, i: Int) {
  spec later = graph.with_gap(i)

  require describes(entries, graph, passed, packed), graph.is_valid(), graph.has(i)

  claim describes(entries, later, passed, packed)

  gap_keeps_boundary(graph, i, passed, packed)
  prove every entry in entries { is_true(later, entry) and end_of_hole(entry) <= passed } by {
    prove is_true(graph, entry)
    gap_keeps_boundary(graph, i, end_of_hole(entry), end_of_hole(entry) - shift_after(entry))
  }

  prove every j in 0..later.count() {
    if later.has(j) and later.address(j) < passed { accounts_for(entries, later, j) }
  } by {
    record_is_renumbered(graph, i, j)
    prove accounts_for(entries, graph, former(i, j))
  }
}
