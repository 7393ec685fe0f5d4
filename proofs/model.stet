// Facts about the model that the other proofs use.

part of model

pub proof fn with_link_changes_one_link(graph: Graph, i: Int, k: Int, target: Int) {
  spec linked = graph.with_link(i, k, target)

  require graph.is_valid(), 0 <= k < graph.link_count(i), graph.has(target)
  require graph.named.is_empty() or graph.is_named(target)

  claim linked.count() == graph.count()
  claim every j in 0..graph.count() { has_same_shape(linked, graph, j) }
  claim every j in 0..graph.count() {
    every m in 0..graph.link_count(j) {
      linked.link(j, m) == if j == i and m == k { target } else { graph.link(j, m) }
    }
  }

  claim every j in 0..=graph.count() { linked.address(j) == graph.address(j) }

  claim linked.named == graph.named
    and every j in 0..graph.count() { linked.is_named(j) == graph.is_named(j) }
  claim if graph.is_named(target) {
    every j in 0..graph.count() {
      every m in 0..graph.link_count(j) { linked.start_link(j, m) == graph.start_link(j, m) }
    }
  }

  claim linked.is_valid()
}

pub proof fn addresses_rise(graph: Graph, i: Int, j: Int) {
  require 0 <= i < j

  about graph.address(i), graph.address(j)
  claim graph.address(i) + graph.size(i) <= graph.address(j)
}

pub proof fn new_addresses_rise(graph: Graph, i: Int, j: Int) {
  require 0 <= i < j

  about graph.new_address(i), graph.new_address(j)
  claim graph.new_address(i) + (if graph.is_live(i) { graph.size(i) } else { 0 })
    <= graph.new_address(j)
  claim graph.address(i) - graph.new_address(i) + (if graph.is_live(i) { 0 } else { graph.size(i) })
    <= graph.address(j) - graph.new_address(j)
}

pub proof fn with_record_adds_one(graph: Graph, contents_size: Int, links: [Int]) {
  spec grown = graph.with_record(contents_size, links)
  spec last = graph.count()

  require contents_size >= 0

  claim grown.count() == last + 1 and grown.has(last)
  claim grown.contents_size(last) == contents_size and grown.link_count(last) == links.size
  claim every k in 0..links.size { grown.link(last, k) == links[k] }
  claim every j in 0..last { has_same_shape(grown, graph, j) }
  claim every j in 0..last {
    every k in 0..graph.link_count(j) { grown.link(j, k) == graph.link(j, k) }
  }

  claim every j in 0..=last { grown.address(j) == graph.address(j) }

  claim grown.top() == graph.top() + grown.size(last)
}

pub proof fn roots_are_first(graph: Graph) {
  about graph.is_valid()
  claim graph.address(0) == 0 and graph.new_address(0) == 0
}

pub proof fn records_end_by_top(graph: Graph, i: Int) {
  require graph.has(i)

  about graph.has(i), graph.address(i)
  claim graph.address(i) + graph.size(i) <= graph.top()
}

pub proof fn link_has_target(graph: Graph, i: Int, k: Int) {
  require graph.is_valid(), 0 <= k < graph.link_count(i)

  about graph.is_valid(), graph.link(i, k)
  claim graph.has(graph.link(i, k))
}

pub proof fn roots_are_live(graph: Graph) {
  require graph.has(0)
  claim graph.is_live(0)
}

pub proof fn links_are_live(graph: Graph, i: Int, k: Int) {
  require graph.is_valid(), graph.is_live(i), 0 <= k < graph.link_count(i)
  claim graph.is_live(graph.link(i, k))
}

proof fn collected_record(graph: Graph, i: Int) {
  spec collected = graph.collected()
  claim collected.has(i) == graph.is_live(i)
  claim if graph.is_live(i) { has_same_shape(collected, graph, i) }
  claim every k in 0..collected.link_count(i) { collected.link(i, k) == graph.link(i, k) }
}

proof fn collected_address(graph: Graph, i: Int) {
  decreases max(i, 0)
  claim graph.collected().address(i) == graph.new_address(i)

  if i > 0 {
    collected_address(graph, i - 1)
    collected_record(graph, i - 1)
  }
}

pub proof fn collected_keeps_live_records(graph: Graph) {
  spec collected = graph.collected()

  require graph.is_valid()

  claim every i in 0..graph.count() { collected.has(i) == graph.is_live(i) }

  claim every i in 0..graph.count() {
    if graph.is_live(i) { has_same_shape(collected, graph, i) }
  }

  claim every i in 0..graph.count() {
    every k in 0..collected.link_count(i) {
      collected.link(i, k) == graph.link(i, k) and graph.is_live(graph.link(i, k))
    }
  }

  claim every i in 0..=graph.count() { collected.address(i) == graph.new_address(i) } by {
    collected_address(graph, i)
  }

  claim collected.is_valid() and collected.named.is_empty()
}

// Of the records that a collection leaves, the next keeps only those that the roots lead to.
proof fn survivor_is_reachable(graph: Graph, i: Int) {
  spec collected = graph.collected()
  spec unnamed = Graph { records: graph.records }

  require graph.is_valid(), collected.is_live(i)

  claim unnamed.is_live(i) and unnamed.size(i) == collected.size(i)

  prove every group: Group {
    if unnamed.is_closed(group) { collected.is_closed(group) }
  }
}

proof fn survivors_are_packed(graph: Graph, count: Int) {
  require graph.is_valid()
  decreases max(count, 0)
  claim graph.collected().new_address(count) <= Graph { records: graph.records }.new_address(count)

  if count > 0 {
    survivors_are_packed(graph, count - 1)
    if graph.collected().is_live(count - 1) { survivor_is_reachable(graph, count - 1) }
  }
}

pub proof fn two_collections_leave_the_reachable(graph: Graph) {
  claim if graph.is_valid() {
    graph.collected().collected().top() <= graph.reachable_size()
  }

  if graph.is_valid() {
    survivors_are_packed(graph, graph.count())
    collected_address(graph.collected(), graph.count())
  }
}

proof fn shift_is_dead_size(graph: Graph, count: Int) {
  require count >= 0
  claim graph.address(count) - graph.new_address(count)
    == range_list(0, count).sum(i => if graph.is_live(i) { 0 } else { graph.size(i) })
}

pub proof fn dead_size_is_recovered(graph: Graph) {
  claim graph.top() - graph.collected().top() == graph.dead_size() and graph.dead_size() >= 0

  collected_address(graph, graph.count())
  shift_is_dead_size(graph, graph.count())
}

pub proof fn nothing_moves_below_first_hole(graph: Graph, i: Int) {
  require graph.is_below_first_hole(i)
  decreases i
  claim graph.new_address(i) == graph.address(i)
    and graph.collected().address(i) == graph.address(i)

  collected_address(graph, i)
  if i > 0 { nothing_moves_below_first_hole(graph, i - 1) }
}

// A record that nothing else links to is dead, so `is_live` isn't just always true.
pub proof fn unlinked_record_is_dead(graph: Graph, i: Int) {
  require graph.is_valid(), graph.named.is_empty(), i > 0
  require every j in 0..graph.count() {
    every k in 0..graph.link_count(j) { j == i or graph.link(j, k) != i }
  }

  claim not graph.is_live(i)

  spec others = Group { members: range_list(0, graph.count()).map(j => j != i) }
  prove graph.is_closed(others) and not others.has(i)
}

// A record starts here, or else the last one ends here.
pub spec fn Graph.is_edge(self, address: Int) -> Bool {
  opaque

  claim if result { 0 <= address <= @top() and address % 4 == 0 }

  any i in 0..=@count() { @address(i) == address }
}

proof fn record_is_next(graph: Graph, i: Int) {
  require 0 <= i <= graph.count(), graph.address(i) < graph.top()
  decreases graph.count() - i
  claim graph.number_at(graph.address(i)) >= 0

  if not graph.has(i) { record_is_next(graph, i + 1) }
}

pub proof fn record_is_at_edge(graph: Graph, address: Int, later_edge: Int) {
  require graph.is_edge(address), graph.is_edge(later_edge), address < later_edge
  claim graph.number_at(address) >= 0
    and address + graph.size(graph.number_at(address)) <= later_edge

  prove every i in 0..=graph.count() {
    if graph.address(i) == address { graph.number_at(address) >= 0 }
  } by {
    record_is_next(graph, i)
  }
}

pub proof fn record_has_edges(graph: Graph, i: Int) {
  require graph.has(i)
  claim graph.is_edge(graph.address(i)) and graph.is_edge(graph.address(i) + graph.size(i))
  claim graph.is_edge(0) and graph.is_edge(graph.top())
}

// No record from this address on is dead.
pub spec fn Graph.has_no_hole_from(self, address: Int) -> Bool {
  opaque
  every i in 0..@count() {
    if @has(i) and @address(i) >= address { @is_live(i) }
  }
}

pub proof fn shift_is_level(graph: Graph, from: Int, i: Int) {
  require 0 <= from <= i <= graph.count(), graph.has_no_hole_from(graph.address(from))
  decreases i
  claim graph.address(i) - graph.new_address(i) == graph.address(from) - graph.new_address(from)

  if i > from { shift_is_level(graph, from, i - 1) }
}

// The bytes that the headers and links of this many records take, which shortening can't give back.
pub spec fn Graph.bare_size(self, count: Int) -> Int {
  opaque

  claim 0 <= result <= @address(count)

  if count <= 0 { return 0 }
  @bare_size(count - 1) + if @has(count - 1) { 4 + 2 * @link_count(count - 1) } else { 0 }
}

// No more records or offcuts than this can be made before a collection finishes.
pub spec fn Graph.most_to_come(self, heap_size: Int) -> Int {
  (heap_size - @bare_size(@count())) / 4
}

pub proof fn bare_sizes_agree(graph: Graph, later: Graph, count: Int) {
  require every i in 0..count {
    later.has(i) == graph.has(i) and later.link_count(i) == graph.link_count(i)
  }

  decreases max(count, 0)
  claim later.bare_size(count) == graph.bare_size(count)

  if count > 0 { bare_sizes_agree(graph, later, count - 1) }
}
