// How shortening a record changes the model. It first makes a gap in the numbers, which changes
// nothing that's stored, and then cuts the record.

part of model

// The number that record j had before there was a gap after record i.
pub spec fn former(i: Int, j: Int) -> Int {
  if j > i + 1 { j - 1 } else { j }
}

// Record j of `later` is record x of `graph`, with its links renumbered.
pub spec fn is_same_record(graph: Graph, later: Graph, i: Int, x: Int, j: Int) -> Bool {
  later.has(j) == graph.has(x)
    and later.contents_size(j) == graph.contents_size(x)
    and later.link_count(j) == graph.link_count(x)
    and later.size(j) == graph.size(x)
    and later.is_named(j) == graph.is_named(x)
    and every k in 0..graph.link_count(x) {
      later.link(j, k) == renumbered(i, graph.link(x, k))
        and later.start_link(j, k) == renumbered(i, graph.start_link(x, k))
    }
}

proof fn gap_keeps_record(graph: Graph, i: Int, j: Int) {
  spec later = graph.with_gap(i)

  require graph.has(i)

  claim later.count() == graph.count() + 1 and later.named.is_empty() == graph.named.is_empty()
  claim if j == i + 1 {
    not later.has(j) and not later.is_named(j)
  } else {
    is_same_record(graph, later, i, former(i, j), j)
  }
}

proof fn gap_keeps_address(graph: Graph, i: Int, j: Int) {
  spec later = graph.with_gap(i)

  require graph.has(i)
  decreases max(j, 0)

  claim later.address(j) == graph.address(former(i, j))
  claim later.bare_size(j) == graph.bare_size(former(i, j))

  if j > 0 {
    gap_keeps_address(graph, i, j - 1)
    gap_keeps_record(graph, i, j - 1)
  }
}

proof fn gap_is_valid(graph: Graph, i: Int) {
  spec later = graph.with_gap(i)

  require graph.is_valid(), graph.has(i)

  claim later.is_valid()

  gap_keeps_record(graph, i, 0)
  prove later.at_start.size <= later.count()
  prove every j in 0..later.count() {
    every k in 0..later.link_count(j) {
      later.has(later.link(j, k))
        and later.has(later.start_link(j, k))
        and (later.link(j, k) == later.start_link(j, k) or later.is_named(later.link(j, k)))
    }
  } by {
    gap_keeps_record(graph, i, j)
    prove graph.has(graph.link(former(i, j), k)) and graph.has(graph.start_link(former(i, j), k))
    gap_keeps_record(graph, i, later.link(j, k))
    gap_keeps_record(graph, i, later.start_link(j, k))
  }
}

// The groups have the same records, by their numbers before the gap was made and after.
spec fn is_same_group(graph: Graph, i: Int, group: Group, later: Group) -> Bool {
  every x in 0..graph.count() { later.has(renumbered(i, x)) == group.has(x) }
}

proof fn gap_keeps_groups(graph: Graph, i: Int, group: Group, later_group: Group) {
  spec later = graph.with_gap(i)

  require graph.is_valid(), graph.has(i), is_same_group(graph, i, group, later_group)

  claim later.is_closed(later_group) == graph.is_closed(group)

  gap_keeps_record(graph, i, 0)
  prove later_group.has(0) == group.has(0)
  if graph.is_closed(group) {
    prove every j in 0..later.count() {
      if later.has(j) and later.is_named(j) { later_group.has(j) }
    } by {
      gap_keeps_record(graph, i, j)
      prove group.has(former(i, j))
    }

    prove every j in 0..later.count() {
      every k in 0..later.link_count(j) {
        if later_group.has(j) { later_group.has(later.start_link(j, k)) }
      }
    } by {
      gap_keeps_record(graph, i, j)
      prove group.has(former(i, j)) == later_group.has(j)
      prove graph.has(graph.start_link(former(i, j), k))
      prove group.has(graph.start_link(former(i, j), k)) == later_group.has(later.start_link(j, k))
    }

    prove later.is_closed(later_group)
  }

  if later.is_closed(later_group) {
    prove every x in 0..graph.count() {
      if graph.has(x) and graph.is_named(x) { group.has(x) }
    } by {
      gap_keeps_record(graph, i, renumbered(i, x))
    }

    prove every x in 0..graph.count() {
      every k in 0..graph.link_count(x) {
        if group.has(x) { group.has(graph.start_link(x, k)) }
      }
    } by {
      gap_keeps_record(graph, i, renumbered(i, x))
      prove graph.has(graph.start_link(x, k))
      prove group.has(graph.start_link(x, k))
        == later_group.has(later.start_link(renumbered(i, x), k))
    }

    prove graph.is_closed(group)
  }
}

proof fn gap_keeps_life(graph: Graph, i: Int, x: Int) {
  spec later = graph.with_gap(i)
  spec j = renumbered(i, x)

  require graph.is_valid(), graph.has(i)

  claim later.is_live(j) == graph.is_live(x)

  gap_keeps_record(graph, i, j)
  if graph.is_live(x) {
    prove every group: Group {
      if later.is_closed(group) { group.has(j) }
    } by {
      spec same = Group {
        members: range_list(0, graph.count()).map(y => group.has(renumbered(i, y))),
      }

      gap_keeps_groups(graph, i, same, group)
    }
  }

  if later.is_live(j) {
    prove every group: Group {
      if graph.is_closed(group) { group.has(x) }
    } by {
      spec same = Group { members: range_list(0, later.count()).map(y => group.has(former(i, y))) }
      gap_keeps_groups(graph, i, group, same)
    }
  }
}

proof fn gap_keeps_new_address(graph: Graph, i: Int, j: Int) {
  require graph.is_valid(), graph.has(i)
  decreases max(j, 0)
  claim graph.with_gap(i).new_address(j) == graph.new_address(former(i, j))

  if j > 0 {
    gap_keeps_new_address(graph, i, j - 1)
    gap_keeps_record(graph, i, j - 1)
    gap_keeps_life(graph, i, former(i, j - 1))
  }
}

// All that the gap leaves of the graph as a whole.
pub proof fn gap_keeps_graph(graph: Graph, i: Int) {
  spec later = graph.with_gap(i)

  require graph.is_valid(), graph.has(i)

  claim later.is_valid() and later.count() == graph.count() + 1
  claim later.top() == graph.top() and later.new_top() == graph.new_top()
  claim later.bare_size(later.count()) == graph.bare_size(graph.count())
  claim later.named.is_empty() == graph.named.is_empty()
  claim later.has(i) and not later.has(i + 1) and not later.is_named(i + 1)

  gap_is_valid(graph, i)
  gap_keeps_record(graph, i, i)
  gap_keeps_record(graph, i, i + 1)
  gap_keeps_address(graph, i, later.count())
  gap_keeps_new_address(graph, i, later.count())
}

// And all that it leaves of record j, by its new number.
pub proof fn record_is_renumbered(graph: Graph, i: Int, j: Int) {
  spec later = graph.with_gap(i)
  spec x = former(i, j)

  require graph.is_valid(), graph.has(i)

  claim later.address(j) == graph.address(x) and later.new_address(j) == graph.new_address(x)
  claim if j == i + 1 {
    not later.has(j)
  } else {
    is_same_record(graph, later, i, x, j) and later.is_live(j) == graph.is_live(x)
  }

  gap_keeps_record(graph, i, j)
  gap_keeps_address(graph, i, j)
  gap_keeps_new_address(graph, i, j)
  gap_keeps_life(graph, i, x)
}

// Link k of record j leads to the same record as before.
pub proof fn link_is_renumbered(graph: Graph, i: Int, j: Int, k: Int) {
  spec later = graph.with_gap(i)
  spec x = former(i, j)

  require graph.is_valid(), graph.has(i), 0 <= k < later.link_count(j)

  spec (was, target) = (graph.link(x, k), later.link(j, k))
  claim j != i + 1 and k < graph.link_count(x) and later.address(j) == graph.address(x)
  claim target == renumbered(i, was) and later.link_count(target) == graph.link_count(was)
  claim later.address(target) == graph.address(was)
    and later.new_address(target) == graph.new_address(was)
  claim later.start_link(j, k) == renumbered(i, graph.start_link(x, k))

  record_is_renumbered(graph, i, j)
  record_is_renumbered(graph, i, target)
}

pub proof fn gap_keeps_edge(graph: Graph, i: Int, address: Int) {
  spec later = graph.with_gap(i)

  require graph.is_valid(), graph.has(i), graph.is_edge(address)

  claim later.is_edge(address)

  gap_keeps_graph(graph, i)
  prove every x in 0..=graph.count() {
    if graph.address(x) == address { later.is_edge(address) }
  } by {
    record_is_renumbered(graph, i, renumbered(i, x))
  }
}
