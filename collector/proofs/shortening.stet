// Why a record can be shortened in every phase.

part of collector

import ../../model { gap_keeps_graph }

// The records' numbers aren't stored, so a heap holds the model with a gap just as well.
pub proof fn gap_can_be_made(collector: Collector, model: Model, top: Int, bytes: [u8], i: Int) {
  require collector.holds(model, top, bytes), model.graph.has(i)
  claim collector.holds(model.with_gap(i), top, bytes)

  steps_are_limited(collector, model, top, bytes)
  gap_keeps_graph(model.graph, i)
  match collector {
    :idle => stored.holds_with_gap(model, bytes, i)
    :marking(marker) => marking.marker_allows_gap(model, marker, bytes, i)
    :sliding(slider) => sliding.slid_heap_allows_gap(model, slider, 0, bytes, i)
    :sorting(sorter) => sliding.slid_heap_allows_gap(model, sorter.slider, 0, bytes, i)
    :correcting(corrector) => correcting.corrector_allows_gap(model, corrector, bytes, i)
  }
}
