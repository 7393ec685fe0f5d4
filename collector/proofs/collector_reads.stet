// Why a read is true in every phase.

part of collector

import ../../model {
  Graph, Write, naming_keeps_more, no_links, with_link_changes_one_link, with_record_adds_one,
}
import ../../stored { half, is_readable, place }

// The records whose old addresses are below this have been moved or dropped.
pub spec fn Collector.passed(self) -> Int {
  if @slider() is some(slider) { slider.passed() } else { 0 }
}

// The slots below this have new addresses.
spec fn Collector.corrected(self) -> Int {
  if self is :correcting(corrector) { corrector.corrected() } else { 0 }
}

// A dead record can be read until marking is over.
pub spec fn Collector.can_read(self, graph: Graph, i: Int) -> Bool {
  graph.is_live(i) or (graph.has(i) and self is :idle | :marking(_))
}

pub spec fn Collector.place(self, graph: Graph, i: Int) -> Int { place(graph, @passed(), i) }

pub proof fn heap_is_readable(collector: Collector, model: Model, top: Int, bytes: [u8]) {
  require collector.holds(model, top, bytes)
  claim is_readable(model, collector.passed(), bytes)

  if collector.slider() is some(slider) {
    sliding.slid_heap_is_readable(model, slider, collector.corrected(), bytes)
  }
}

proof fn records_are_found(collector: Collector, bytes: [u8], address: Int) {
  claim every model: Model {
    if collector.holds(model, model.graph.top(), bytes)
        and model.graph.number_at(address) >= 0
        and collector.slider() is some(slider) {
      slider.can_locate(model.graph, bytes, address)
    }
  } by {
    if collector.slider() is some(found) {
      sliding.record_is_found(model, found, collector.corrected(), bytes, address)
    }
  }
}

// What `true_link` returns, or -1 if it would find the heap damaged.
pub spec fn Collector.found_link(self, bytes: [u8], slot: Int) -> Int {
  opaque
  match self {
    :idle | :sliding(_) | :sorting(_) => if 0 <= slot <= bytes.size - 2 {
      half(bytes, slot)
    } else {
      -1
    }
    :marking(marker) => marker.found_link(bytes, slot)
    :correcting(corrector) => corrector.found_link(bytes, slot)
  }
}

// Reading this slot needs no walk along the marker's path.
pub spec fn Collector.is_at_hand(self, bytes: [u8], slot: Int) -> Bool {
  self is not :marking(_) or half(bytes, slot) % 4 == 0
}

pub proof fn link_is_found(
  collector: Collector,
  model: Model,
  top: Int,
  bytes: [u8],
  i: Int,
  k: Int,
) {
  spec graph = model.graph
  spec slot = collector.place(graph, i) + 4 + 2 * k

  require collector.holds(model, top, bytes),
    collector.can_read(graph, i),
    0 <= k < graph.link_count(i)

  claim collector.found_link(bytes, slot) == graph.address(graph.link(i, k))
  claim if i == 0 { collector.is_at_hand(bytes, slot) }

  if collector is :marking(marker) { marking.marker_can_read(model, marker, bytes) }
  if collector.slider() is some(slider) {
    sliding.link_is_in_place(model, slider, collector.corrected(), bytes, i, k)
  }

  if collector is :correcting(corrector) {
    correcting.corrector_can_read(model, corrector, bytes, i, k)
  }
}
