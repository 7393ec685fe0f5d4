// Why a record can be shortened between two steps of marking.

part of marking

import ../../model {
  former, gap_keeps_edge, gap_keeps_graph, link_is_renumbered, record_is_renumbered, renumbered,
  with_item_after,
}

// The trail by the numbers that the records have once there's a gap after record i.
spec fn Trail.with_gap(self, i: Int) -> Trail {
  opaque

  require 0 <= i < @steps.size, @steps.size == @depths.size, @steps.size == @marks.size
  claim result.last() == @last() and result.slacks == @slacks
  claim result.steps.sum() == @steps.sum() and result.unmarked() == @unmarked()
  claim result.steps.size == result.depths.size == result.marks.size == @steps.size + 1
  claim every d in 0..=@last() { result.at(d) == renumbered(i, @at(d)) }
  claim result.depth(i + 1) == -1 and result.left(i + 1) == 0
  claim every j in 0..=@steps.size {
    j == i + 1
      or (result.depth(j) == @depth(former(i, j))
        and result.left(j) == @left(former(i, j))
        and result.has_marked(j) == @has_marked(former(i, j)))
  }

  Trail {
    path: @path.map(j => renumbered(i, j)),
    depths: with_item_after(@depths, i, -1),
    steps: with_item_after(@steps, i, 0),
    marks: with_item_after(@marks, i, true),
    slacks: @slacks,
  }
}

proof fn gap_keeps_path(graph: Graph, trail: Trail, i: Int) {
  require graph.is_valid(), trail.is_path(graph), graph.has(i)

  spec (later, next) = (graph.with_gap(i), trail.with_gap(i))
  claim next.is_path(later)
  claim every d in 0..=trail.last() {
    next.reached(later, d) == trail.reached(graph, d)
      and next.left(next.at(d)) == trail.left(trail.at(d))
  } by {
    prove graph.has(trail.at(d))
    record_is_renumbered(graph, i, next.at(d))
  }

  gap_keeps_graph(graph, i)
  prove every d in 0..=next.last() { later.has(next.at(d)) and next.depth(next.at(d)) == d } by {
    prove graph.has(trail.at(d)) and trail.depth(trail.at(d)) == d
    record_is_renumbered(graph, i, next.at(d))
  }

  prove every j in 0..later.count() { next.is_true_of(later, j) } by {
    record_is_renumbered(graph, i, j)
    if j != i + 1 { prove trail.is_true_of(graph, former(i, j)) }
  }
}

// What `is_path` says of one record.
spec fn Trail.is_true_of(self, graph: Graph, i: Int) -> Bool {
  if @depth(i) >= 0 {
    @has_marked(i)
      and @depth(i) <= @last()
      and @at(@depth(i)) == i
      and 1 <= @left(i) <= graph.link_count(i) + Int(@depth(i) == @last())
  } else {
    @left(i) == if graph.has(i) and not @has_marked(i) { graph.link_count(i) + 1 } else { 0 }
  }
}

// What the trail's soundness says of one link.
spec fn Trail.is_true_of_link(self, graph: Graph, from: Int, to: Int, i: Int, k: Int) -> Bool {
  (j, slack) = (graph.link(i, k), @slack(graph, i, k))
  (if @follows(i, k) { @depth(j) == @depth(i) + 1 })
    and (j == graph.start_link(i, k) or @has_marked(graph.start_link(i, k)))
    and (if k >= @left(i) - 1 and not (from <= graph.address(i) < to) {
      @has_marked(j) and slack == 0
    })
    and (slack == 0
      or (i > 0
        and @has_marked(i)
        and not @follows(i, k)
        and slack % 2 == 1
        and 1 <= slack <= graph.link_count(j) + 1
        and @has_marked(j)
        and @depth(j) <= 0))
}

proof fn gap_is_sound(graph: Graph, trail: Trail, from: Int, to: Int, i: Int) {
  require trail.is_sound(graph, from, to), graph.has(i)

  spec (later, next) = (graph.with_gap(i), trail.with_gap(i))
  claim next.is_sound(later, from, to)

  gap_keeps_graph(graph, i)
  gap_keeps_path(graph, trail, i)
  prove every j in 0..later.count() {
    if later.has(j) {
      if next.has_marked(j) { later.is_live(j) } else { not later.is_named(j) }
    }
  } by {
    record_is_renumbered(graph, i, j)
    prove next.has_marked(j) == trail.has_marked(former(i, j))
  }

  prove every j in 0..later.count() {
    every k in 0..later.link_count(j) { next.is_true_of_link(later, from, to, j, k) }
  } by {
    spec x = former(i, j)
    link_is_renumbered(graph, i, j, k)
    prove graph.has(graph.link(x, k)) and graph.has(graph.start_link(x, k))
    prove trail.is_true_of_link(graph, from, to, x, k)
  }

  prove next.is_linked(later)
  prove has_true_marks(next.marks, later)
  prove next.is_thorough(later, from, to)
  prove next.has_slacks(later)
}

proof fn trail_allows_gap(model: Model, trail: Trail, marker: Marker, bytes: [u8], i: Int) {
  spec (graph, later) = (model.graph, model.graph.with_gap(i))

  require marker.is_on_trail(trail, model, bytes), graph.has(i)

  claim marker.holds(model.with_gap(i), bytes)

  spec next = trail.with_gap(i)
  gap_keeps_graph(graph, i)
  gap_keeps_path(graph, trail, i)
  gap_is_sound(graph, trail, marker.sweep_start, marker.sweep_end, i)
  gap_keeps_edge(graph, i, marker.sweep_start)
  gap_keeps_edge(graph, i, marker.sweep_end)
  stored.gap_keeps_contents(model, 0, bytes, i)
  prove every d in 0..=trail.last() { next.way_back(later, d) == trail.way_back(graph, d) }
  prove every j in 0..later.count() {
    if later.has(j) {
      has_header(later, j, bytes, later.address(j), next.has_marked(j))
    }
  } by {
    record_is_renumbered(graph, i, j)
    prove has_header(graph, former(i, j), bytes, later.address(j), trail.has_marked(former(i, j)))
  }

  prove every j in 0..later.count() {
    every k in 0..later.link_count(j) {
      half(bytes, slot_of(later, j, k)) == next.value(later, j, k)
    }
  } by {
    link_is_renumbered(graph, i, j, k)
    prove half(bytes, slot_of(graph, former(i, j), k)) == trail.value(graph, former(i, j), k)
  }

  prove next.has_headers(later, bytes)
  prove next.has_links(later, bytes)
  prove marker.is_at(later, next)
  trail_is_found(model.with_gap(i), next, marker, bytes)
}

pub proof fn marker_allows_gap(model: Model, marker: Marker, bytes: [u8], i: Int) {
  require marker.holds(model, bytes), model.graph.has(i)
  claim marker.holds(model.with_gap(i), bytes)

  prove every trail: Trail {
    if marker.is_on(trail, model, bytes) { marker.holds(model.with_gap(i), bytes) }
  } by {
    trail_allows_gap(model, trail, marker, bytes, i)
  }
}
