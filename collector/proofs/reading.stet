// Why a read is true in every phase.

part of collector

import ../../model { Graph }
import ../../stored { half, is_readable, place }

// The records whose old addresses are below this have been moved or dropped.
pub spec fn Collector.passed(self, top: Int) -> Int {
  match self {
    :idle | :marking(_) => 0
    :sliding(slider) => slider.passed()
    :sorting(_) | :correcting(_) => top
  }
}

// A dead record can be read until marking is over.
pub spec fn Collector.can_read(self, graph: Graph, i: Int) -> Bool {
  graph.is_live(i) or (graph.has(i) and self is :idle | :marking(_))
}

pub spec fn Collector.place(self, graph: Graph, i: Int) -> Int {
  place(graph, @passed(graph.top()), i)
}

pub proof fn heap_is_readable(collector: Collector, model: Model, top: Int, bytes: [u8]) {
  require collector.holds(model, top, bytes)
  claim is_readable(model, collector.passed(top), bytes)

  if collector is :marking(marker) {
    marking.marker_can_read(model, 2 * bytes.size - steps_to_slide(top), marker, bytes)
  }
}

// What `old_link` returns, or -1 if it would find the heap damaged.
pub spec fn Collector.found_link(self, bytes: [u8], slot: Int) -> Int {
  opaque
  match self {
    :idle | :sliding(_) | :sorting(_) => if 0 <= slot <= bytes.size - 2 {
      half(bytes, slot)
    } else {
      -1
    }
    :marking(marker) => marker.found_link(bytes, slot)
    :correcting(corrector) => corrector.found_link(bytes, slot)
  }
}

// Reading this slot needs no walk along the marker's path.
pub spec fn Collector.is_at_hand(self, bytes: [u8], slot: Int) -> Bool {
  self is not :marking(_) or half(bytes, slot) == 1 or half(bytes, slot) % 2 == 0
}

pub proof fn link_is_found(
  collector: Collector,
  model: Model,
  top: Int,
  bytes: [u8],
  i: Int,
  k: Int,
) {
  spec graph = model.graph
  spec slot = collector.place(graph, i) + 4 + 2 * k

  require collector.holds(model, top, bytes),
    collector.can_read(graph, i),
    0 <= k < graph.link_count(i)

  claim collector.found_link(bytes, slot) == graph.address(graph.link(i, k))
  claim if i == 0 { collector.is_at_hand(bytes, slot) }

  heap_is_readable(collector, model, top, bytes)
  if collector is :idle { prove stored.is_at_rest(graph, bytes) }
  if collector is :marking(marker) {
    marking.marker_can_read(model, 2 * bytes.size - steps_to_slide(top), marker, bytes)
  }

  if collector is :sliding(slider) {
    sliding.slid_heap_is_readable(model, slider.passed(), slider.table, bytes)
  }

  if collector is :sorting(sorter) {
    sliding.slid_heap_is_readable(model, top, sorter.slider.table, bytes)
  }

  if collector is :correcting(corrector) { correcting.corrector_can_read(model, corrector, bytes) }
}

// A record's contents can be changed in any phase.
pub proof fn contents_can_change(
  collector: Collector,
  model: Model,
  top: Int,
  steps: Int,
  i: Int,
  before: [u8],
  after: [u8],
  contents: [u8],
) {
  require collector.ends_within(model, top, before, steps)
  require stored.is_rewritten(model.graph, collector.passed(top), i, before, after, contents)
  claim collector.ends_within(model.with_contents(i, contents), top, after, steps)

  if collector is :idle { stored.holds_rewritten(model, i, before, after, contents) }
  if collector is :marking(marker) {
    marking.marker_allows_rewrite(
      model,
      steps - steps_to_slide(top),
      marker,
      i,
      before,
      after,
      contents,
    )
  }

  if collector is :sliding(slider) {
    sliding.slid_heap_allows_rewrite(
      model,
      slider.passed(),
      slider.table,
      i,
      before,
      after,
      contents,
    )
  }

  if collector is :sorting(sorter) {
    sliding.slid_heap_allows_rewrite(model, top, sorter.slider.table, i, before, after, contents)
  }

  if collector is :correcting(corrector) {
    correcting.corrector_allows_rewrite(model, corrector, i, before, after, contents)
  }
}
