// Why a record can be shortened between two steps of marking.

part of marking

import ../../model {
  Cut, cut_is_made, cut_keeps_edge, former, gap_keeps_edge, gap_keeps_graph, is_cut,
  link_is_renumbered, link_outlasts_cut, offcut_is_made, record_is_renumbered, record_outlasts_cut,
  renumbered, with_item_after,
}

// The trail by the numbers that the records have once there's a gap after record i.
spec fn Trail.with_gap(self, i: Int) -> Trail {
  opaque

  require 0 <= i < @steps.size, @steps.size == @depths.size, @steps.size == @marks.size
  claim result.last() == @last() and result.slacks == @slacks
  claim result.steps.sum() == @steps.sum() and result.unmarked() == @unmarked()
  claim result.steps.size == result.depths.size == result.marks.size == @steps.size + 1
  claim every d in 0..=@last() { result.at(d) == renumbered(i, @at(d)) }
  claim result.depth(i + 1) == -1 and result.left(i + 1) == 0
  claim every j in 0..=@steps.size {
    j == i + 1
      or (result.depth(j) == @depth(former(i, j))
        and result.left(j) == @left(former(i, j))
        and result.has_marked(j) == @has_marked(former(i, j)))
  }

  Trail {
    path: @path.map(j => renumbered(i, j)),
    depths: with_item_after(@depths, i, -1),
    steps: with_item_after(@steps, i, 0),
    marks: with_item_after(@marks, i, true),
    slacks: @slacks,
  }
}

proof fn gap_keeps_path(graph: Graph, trail: Trail, i: Int) {
  require graph.is_valid(), trail.is_path(graph), graph.has(i)

  spec (later, next) = (graph.with_gap(i), trail.with_gap(i))
  claim next.is_path(later)
  claim every d in 0..=trail.last() {
    next.reached(later, d) == trail.reached(graph, d)
      and next.left(next.at(d)) == trail.left(trail.at(d))
  } by {
    record_is_renumbered(graph, i, next.at(d))
  }

  gap_keeps_graph(graph, i)
  prove every d in 0..=next.last() { later.has(next.at(d)) and next.depth(next.at(d)) == d } by {
    record_is_renumbered(graph, i, next.at(d))
  }

  prove every j in 0..later.count() { next.is_true_of(later, j) } by {
    record_is_renumbered(graph, i, j)
    if j != i + 1 { prove trail.is_true_of(graph, former(i, j)) }
  }
}

// What `is_path` says of one record.
spec fn Trail.is_true_of(self, graph: Graph, i: Int) -> Bool {
  if @depth(i) >= 0 {
    @has_marked(i)
      and @depth(i) <= @last()
      and @at(@depth(i)) == i
      and 1 <= @left(i) <= graph.link_count(i) + Int(@depth(i) == @last())
  } else {
    @left(i) == if graph.has(i) and not @has_marked(i) { graph.link_count(i) + 1 } else { 0 }
  }
}

// What the trail's soundness says of one link.
spec fn Trail.is_true_of_link(self, graph: Graph, from: Int, to: Int, i: Int, k: Int) -> Bool {
  (j, slack) = (graph.link(i, k), @slack(graph, i, k))
  (if @follows(i, k) { @depth(j) == @depth(i) + 1 })
    and (j == graph.start_link(i, k) or @has_marked(graph.start_link(i, k)))
    and (if k >= @left(i) - 1 and not (from <= graph.address(i) < to) {
      @has_marked(j) and slack == 0
    })
    and (slack == 0
      or (i > 0
        and @has_marked(i)
        and not @follows(i, k)
        and slack % 2 == 1
        and 1 <= slack <= graph.link_count(j) + 1
        and @has_marked(j)
        and @depth(j) <= 0))
}

proof fn gap_is_sound(graph: Graph, trail: Trail, from: Int, to: Int, i: Int) {
  require trail.is_sound(graph, from, to), graph.has(i)

  spec (later, next) = (graph.with_gap(i), trail.with_gap(i))
  claim next.is_sound(later, from, to)

  gap_keeps_graph(graph, i)
  gap_keeps_path(graph, trail, i)
  prove every j in 0..later.count() {
    if later.has(j) {
      if next.has_marked(j) { later.is_live(j) } else { not later.is_named(j) }
    }
  } by {
    record_is_renumbered(graph, i, j)
  }

  prove every j in 0..later.count() {
    every k in 0..later.link_count(j) { next.is_true_of_link(later, from, to, j, k) }
  } by {
    spec x = former(i, j)
    link_is_renumbered(graph, i, j, k)
    prove graph.has(graph.link(x, k)) and graph.has(graph.start_link(x, k))
    prove trail.is_true_of_link(graph, from, to, x, k)
  }
}

proof fn trail_allows_gap(model: Model, trail: Trail, marker: Marker, bytes: [u8], i: Int) {
  spec (graph, later) = (model.graph, model.graph.with_gap(i))

  require marker.is_on_trail(trail, model, bytes), graph.has(i)

  claim marker.holds(model.with_gap(i), bytes)

  spec next = trail.with_gap(i)
  gap_keeps_graph(graph, i)
  gap_keeps_path(graph, trail, i)
  gap_is_sound(graph, trail, marker.sweep_start, marker.sweep_end, i)
  gap_keeps_edge(graph, i, marker.sweep_start)
  gap_keeps_edge(graph, i, marker.sweep_end)
  stored.gap_keeps_contents(model, 0, bytes, i)
  prove every j in 0..later.count() {
    if later.has(j) {
      has_header(later, j, bytes, later.address(j), next.has_marked(j))
    }
  } by {
    record_is_renumbered(graph, i, j)
  }

  prove every j in 0..later.count() {
    every k in 0..later.link_count(j) {
      half(bytes, slot_of(later, j, k)) == next.value(later, j, k)
    }
  } by {
    link_is_renumbered(graph, i, j, k)
    prove half(bytes, slot_of(graph, former(i, j), k)) == trail.value(graph, former(i, j), k)
  }

  prove next.has_headers(later, bytes)
  prove next.has_links(later, bytes)
  prove marker.is_at(later, next)
  trail_is_found(model.with_gap(i), next, marker, bytes)
}

pub proof fn marker_allows_gap(model: Model, marker: Marker, bytes: [u8], i: Int) {
  require marker.holds(model, bytes), model.graph.has(i)
  claim marker.holds(model.with_gap(i), bytes)

  prove every trail: Trail {
    if marker.is_on(trail, model, bytes) { marker.holds(model.with_gap(i), bytes) }
  } by {
    trail_allows_gap(model, trail, marker, bytes, i)
  }
}

// The records now end at `top`, and the gap x may have become an unmarked offcut.
spec fn Trail.cutting(self, x: Int, is_offcut: Bool, top: Int) -> Trail {
  opaque

  require 0 <= x < @steps.size, @steps.size == @marks.size, 0 <= top <= @slacks.size
  claim @has_steps_set(result, x, Int(is_offcut)) and @has_depth_set(result, -1, 0)
  claim result.last() == @last() and result.unmarked() <= @unmarked() + Int(is_offcut)
  claim result.marks.size == @marks.size and result.slacks == @slacks[..top]
  claim every i in 0..@marks.size {
    result.has_marked(i) == if i == x { not is_offcut } else { @has_marked(i) }
  }

  claim every slot in 0..top { slack_in(result.slacks, slot) == slack_in(@slacks, slot) }

  Trail {
    ..self,
    steps: @steps.with_item_at(x, Int(is_offcut)),
    marks: @marks.with_item_at(x, not is_offcut),
    slacks: @slacks[..top],
  }
}

proof fn fewer_slacks_are_less(slacks: [Int], top: Int) {
  require 0 <= top <= slacks.size, every slot in 0..slacks.size { slack_in(slacks, slot) >= 0 }
  claim slacks[..top].sum() <= slacks.sum()
}

proof fn cut_is_sound(graph: Graph, later: Graph, trail: Trail, from: Int, to: Int, i: Int) {
  require trail.is_sound(graph, from, to), is_cut(graph, later, i), not graph.is_named(i + 1)
  require later.top() <= graph.top()

  spec next = trail.cutting(i + 1, later.has(i + 1), later.top())
  spec (later_from, later_to) = (min(from, later.top()), min(to, later.top()))
  claim next.is_sound(later, later_from, later_to)
  claim next.work() <= trail.work() + Int(later.has(i + 1))
  claim every d in 0..=trail.last() {
    next.reached(later, d) == trail.reached(graph, d)
      and next.left(next.at(d)) == trail.left(trail.at(d))
  }

  offcut_is_made(graph, later, i)
  fewer_slacks_are_less(trail.slacks, later.top())
  prove trail.depth(i + 1) < 0 and trail.left(i + 1) == 0
  prove every d in 0..=next.last() { later.has(next.at(d)) and next.depth(next.at(d)) == d }

  prove every j in 0..later.count() {
    next.is_true_of(later, j)
      and if later.has(j) {
        if next.has_marked(j) { later.is_live(j) } else { not later.is_named(j) }
      }
  }

  prove every j in 0..later.count() {
    every k in 0..later.link_count(j) { next.is_true_of_link(later, later_from, later_to, j, k) }
  } by {
    link_outlasts_cut(graph, later, i, j, k)
    prove trail.is_true_of_link(graph, from, to, j, k)
    prove slot_of(later, j, k) < later.top()
  }

  prove next.is_path(later)
  prove has_true_marks(next.marks, later)
}

// What `cut_off` does, if the records then end at `top`.
pub spec fn Marker.cuts(self, next: Marker, top: Int) -> Bool {
  next.cursor == @cursor
    and @has_same_path(next)
    and next.limits() == @limits()
    and next.sweep_start == min(@sweep_start, top)
    and next.sweep_end == min(@sweep_end, top)
}

proof fn trail_allows_cut(
  cut: Cut,
  trail: Trail,
  marker: Marker,
  before: [u8],
  next: Marker,
  after: [u8],
) {
  spec (graph, later, i) = (cut.model.graph, cut.graph(), cut.record)

  require marker.is_on_trail(trail, cut.model, before), marker.cuts(next, later.top())
  require stored.can_cut(cut, 0, before), stored.is_split(cut, 0, before, after, false)
  require not graph.is_named(i + 1)

  claim next.holds(cut.done(), after) and next.steps_left() <= marker.steps_left()

  cut_is_made(graph, i, cut.contents_size)
  offcut_is_made(graph, later, i)
  stored.split_is_clear(cut, before, after)
  cut_is_sound(graph, later, trail, marker.sweep_start, marker.sweep_end, i)
  cut_keeps_edge(graph, later, i, marker.sweep_start)
  cut_keeps_edge(graph, later, i, marker.sweep_end)
  spec shorter = trail.cutting(i + 1, later.has(i + 1), later.top())
  spec end = stored.offcut_start(cut, 0) + min(cut.size(), 4)
  prove every d in 0..=trail.last() { shorter.way_back(later, d) == trail.way_back(graph, d) }
  prove every j in 0..later.count() {
    if later.has(j) {
      has_header(later, j, after, later.address(j), shorter.has_marked(j))
    }
  } by {
    if j != i + 1 {
      stored.record_is_left(cut, 0, before, after, end, j)
      prove has_header(graph, j, before, graph.address(j), trail.has_marked(j))
    }
  }

  prove every j in 0..later.count() {
    every k in 0..later.link_count(j) {
      half(after, slot_of(later, j, k)) == shorter.value(later, j, k)
    }
  } by {
    link_outlasts_cut(graph, later, i, j, k)
    stored.record_is_left(cut, 0, before, after, end, j)
    prove slot_of(later, j, k) < later.top()
    prove half(before, slot_of(graph, j, k)) == trail.value(graph, j, k)
  }

  prove shorter.has_headers(later, after)
  prove shorter.has_links(later, after)
  prove next.is_at(later, shorter)
  prove next.is_within_limits(shorter, later.most_to_come(after.size), after.size)
  trail_is_found(cut.done(), shorter, next, after)
}

pub proof fn marker_allows_cut(cut: Cut, marker: Marker, before: [u8], next: Marker, after: [u8]) {
  spec is_well = next.holds(cut.done(), after) and next.steps_left() <= marker.steps_left()

  require marker.holds(cut.model, before), not cut.model.graph.is_named(cut.record + 1)
  require stored.can_cut(cut, 0, before), stored.is_split(cut, 0, before, after, false)
  require if cut.graph().top() == cut.model.graph.top() {
    identical(next, marker)
  } else {
    marker.cuts(next, cut.graph().top())
  }

  claim is_well and next.setbacks_left() == marker.setbacks_left()

  prove every trail: Trail {
    if marker.is_on(trail, cut.model, before) { is_well }
  } by {
    trail_allows_cut(cut, trail, marker, before, next, after)
  }
}
