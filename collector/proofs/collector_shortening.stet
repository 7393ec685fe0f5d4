// Why a record can be shortened in every phase.

part of collector

import ../../model {
  Cut, cut_is_made, cut_is_shortening, cut_returns_room_once, is_shortening, returns_room_once,
  saved, gap_keeps_graph, has_same_plan, has_same_shape, offcut_is_made, record_is_renumbered,
}
import ../../stored { is_split, offcut_start }

// The records' numbers aren't stored, so a heap holds the model with a gap just as well.
pub proof fn gap_can_be_made(collector: Collector, model: Model, top: Int, bytes: [u8], i: Int) {
  require collector.holds(model, top, bytes), model.graph.has(i)
  claim collector.holds(model.with_gap(i), top, bytes)

  gap_keeps_graph(model.graph, i)
  match collector {
    :idle => stored.holds_with_gap(model, bytes, i)
    :marking(marker) => marking.marker_allows_gap(model, marker, bytes, i)
    :sliding(slider) => sliding.slid_heap_allows_gap(model, slider, 0, bytes, i)
    :sorting(sorter) => sliding.slid_heap_allows_gap(model, sorter.slider, 0, bytes, i)
    :correcting(corrector) => correcting.corrector_allows_gap(model, corrector, bytes, i)
  }
}

// The collection that's under way would leave the offcut for the next one.
pub spec fn Collector.leaves_offcut(self, graph: Graph, i: Int, contents_size: Int) -> Bool {
  slider = @slider() else return false
  (end, old_end) = (@place(graph, i) + graph.size(i), graph.address(i) + graph.size(i))
  graph.cut_size(i, contents_size) > 0
    and slider.leaves_offcut(end, old_end, graph.top(), self is not :sliding(_))
}

// How record i would be cut. An offcut that has to wait counts as named.
pub spec fn Collector.cut(self, model: Model, bytes: [u8], i: Int, contents_size: Int) -> Cut {
  (graph, spaced) = (model.graph, model.with_gap(i))
  size = graph.cut_size(i, contents_size)
  Cut {
    model: if @leaves_offcut(graph, i, contents_size) { spaced.naming([i + 1]) } else { spaced },
    record: i,
    contents_size,
    leftovers: stored.bytes_at(bytes, @place(graph, i) + graph.size(i) - size + 4, size - 4),
  }
}

pub spec fn Collector.can_shorten(
  self,
  model: Model,
  bytes: [u8],
  i: Int,
  contents_size: Int,
) -> Bool {
  @holds(model, model.graph.top(), bytes)
    and i > 0
    and @can_read(model.graph, i)
    and 0 <= contents_size <= model.graph.contents_size(i)
}

// The heap holds the cut's model, where the record is just as it was.
pub proof fn cut_is_ready(
  collector: Collector,
  model: Model,
  bytes: [u8],
  i: Int,
  contents_size: Int,
) {
  spec cut = collector.cut(model, bytes, i, contents_size)
  spec (graph, spaced) = (model.graph, cut.model.graph)

  require collector.can_shorten(model, bytes, i, contents_size)

  claim collector.holds(cut.model, graph.top(), bytes)
    and stored.can_cut(cut, collector.passed(), bytes)
  claim spaced.is_named(i + 1) == collector.leaves_offcut(graph, i, contents_size)
  claim has_same_shape(spaced, graph, i) and spaced.is_live(i) == graph.is_live(i)
  claim spaced.address(i) == graph.address(i) and spaced.new_address(i) == graph.new_address(i)
  claim has_same_plan(graph.with_gap(i), spaced) and spaced.count() == graph.count() + 1

  steps_are_limited(collector, model, graph.top(), bytes)
  gap_keeps_graph(graph, i)
  record_is_renumbered(graph, i, i)
  gap_can_be_made(collector, model, graph.top(), bytes, i)
  if collector.leaves_offcut(graph, i, contents_size) {
    naming_keeps_more(graph.with_gap(i), i + 1)
    late_name_is_free(collector, model.with_gap(i), bytes, i + 1)
  }

  heap_is_readable(collector, cut.model, graph.top(), bytes)
}

// All that `cut_off` relies on.
pub spec fn Collector.can_cut(self, bytes: [u8], top: Int, offcut: Offcut) -> Bool {
  opaque
  offcut.is_last == (offcut.old_end() == top)
    and if @slider() is some(slider) { slider.can_cut(bytes, offcut) }
}

// What it does, in each phase.
pub spec fn Collector.cuts(
  self,
  before: [u8],
  next: Collector,
  after: [u8],
  top: Int,
  offcut: Offcut,
) -> Bool {
  opaque
  match self {
    :idle => next is :idle and after == before
    :marking(was) => next is :marking(marker)
      and after == before
      and if offcut.is_last { was.cuts(marker, offcut.start) } else { identical(marker, was) }
    :sliding(was) =>
      next is :sliding(slider) and was.cuts(before, slider, after, top, offcut, false)
    :sorting(was) => next is :sorting(sorter)
      and was.has_same_counts(sorter)
      and was.slider.cuts(before, sorter.slider, after, top, offcut, true)
    :correcting(was) => next is :correcting(corrector)
      and was.cuts(corrector, offcut.start, offcut.end())
      and was.slider.cuts(before, corrector.slider, after, top, offcut, true)
  }
}

// The record has been given its new size, which left the bytes `resized` and this offcut.
pub spec fn Collector.is_cutting(
  self,
  cut: Cut,
  before: [u8],
  resized: [u8],
  found: Offcut?,
) -> Bool {
  (graph, i) = (cut.model.graph, cut.record)
  @holds(cut.model, graph.top(), before)
    and @can_read(graph, i)
    and stored.can_cut(cut, @passed(), before)
    and graph.is_named(i + 1) == @leaves_offcut(graph, i, cut.contents_size)
    and is_split(cut, @passed(), before, resized, false)
    and if found is some(offcut) {
      sliding.is_offcut(offcut, cut, @passed())
    } else {
      cut.size() == 0
    }
}

pub proof fn cut_is_safe(
  collector: Collector,
  cut: Cut,
  before: [u8],
  resized: [u8],
  offcut: Offcut,
) {
  require collector.is_cutting(cut, before, resized, offcut)
  claim collector.can_cut(resized, cut.model.graph.top(), offcut)

  if collector.slider() is some(slider) {
    sliding.slider_can_cut(cut, slider, collector.corrected(), before, resized, offcut)
  }
}

// A cut can be made in any phase, and never puts off the collection's end.
pub proof fn cut_can_be_made(
  collector: Collector,
  cut: Cut,
  before: [u8],
  resized: [u8],
  found: Offcut?,
  next: Collector,
  after: [u8],
) {
  spec (was, top) = (cut.model.graph.top(), cut.graph().top())

  require collector.is_cutting(cut, before, resized, found)
  require if found is some(offcut) {
    collector.cuts(resized, next, after, was, offcut)
  } else {
    identical(next, collector) and after == resized
  }

  claim next.holds(cut.done(), top, after) and cut.done().graph == cut.graph()
  claim next.passed() == min(collector.passed(), top)
  claim (next is :idle) == (collector is :idle)
    and (next is :marking(_)) == (collector is :marking(_))
  claim next.steps_left(top) <= collector.steps_left(was)
    and next.setbacks_left() == collector.setbacks_left()
  claim next.steps_left(top) + next.steps_to_fill(before.size - top)
    <= collector.steps_left(was) + collector.steps_to_fill(before.size - was)

  cut_is_made(cut.model.graph, cut.record, cut.contents_size)
  offcut_is_made(cut.model.graph, cut.graph(), cut.record)
  if collector is :idle { stored.holds_cut(cut, before, after) }
  if collector is :marking(marker) and next is :marking(later) {
    marking.marker_allows_cut(cut, marker, before, later, after)
  }

  if collector is :sliding(slider) and next is :sliding(later) {
    sliding.slid_heap_allows_cut(cut, slider, 0, before, resized, later, after, found, false)
  }

  if collector is :sorting(sorter) and next is :sorting(later) {
    sliding.slid_heap_allows_cut(
      cut,
      sorter.slider,
      0,
      before,
      resized,
      later.slider,
      after,
      found,
      true,
    )
    sorting.sorter_allows_cut(cut.model, sorter, before, cut.done(), later, after)
  }

  if collector is :correcting(corrector) and next is :correcting(later) {
    correcting.corrector_allows_cut(cut, corrector, before, resized, later, after, found)
  }
}

// What a user sees of a cut, apart from where the records are.
pub proof fn cut_is_as_asked(
  collector: Collector,
  model: Model,
  bytes: [u8],
  i: Int,
  contents_size: Int,
) {
  spec cut = collector.cut(model, bytes, i, contents_size)
  spec graph = model.graph

  require collector.can_shorten(model, bytes, i, contents_size)

  claim cut.is_from(model) and is_shortening(model, cut.done(), i, contents_size)
  claim returns_room_once(graph, cut.graph(), i, graph.cut_size(i, contents_size))
  claim if cut.graph().is_live(i + 1) { collector is not :idle }

  cut_is_ready(collector, model, bytes, i, contents_size)
  heap_is_readable(collector, model, graph.top(), bytes)
  if collector.leaves_offcut(graph, i, contents_size) and collector.slider() is some(slider) {
    sliding.offcut_is_not_left_last(
      model,
      slider,
      collector.corrected(),
      bytes,
      i,
      collector is not :sliding(_),
    )
  }

  cut_is_shortening(model, cut)
  cut_returns_room_once(model, cut)
}

// If a later record has been packed, the offcut waits, so that record has no further to move.
pub proof fn packed_records_stay(
  collector: Collector,
  model: Model,
  bytes: [u8],
  i: Int,
  contents_size: Int,
  j: Int,
) {
  spec cut = collector.cut(model, bytes, i, contents_size)
  spec graph = model.graph

  require collector.can_shorten(model, bytes, i, contents_size)
  require j > i, graph.is_live(j), graph.address(j) < collector.passed()

  claim saved(cut.model.graph, cut.graph(), i) == 0

  cut_is_ready(collector, model, bytes, i, contents_size)
  cut_is_made(cut.model.graph, i, contents_size)
  offcut_is_made(cut.model.graph, cut.graph(), i)
  if collector.slider() is some(slider) {
    prove break_table.is_boundary(graph, slider.passed(), slider.table.start)
    prove graph.new_address(i) + graph.size(i) < slider.table.start
  }
}
