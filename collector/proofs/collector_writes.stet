// Why a write is kept in every phase, and can't put off the end forever.

part of collector

pub spec fn Collector.naming(self, model: Model, names: [Int]) -> Model {
  if self is :idle { model } else { model.naming(names) }
}

// Since it was `earlier`, there have only been writes.
pub spec fn Collector.keeps_pace(self, earlier: Collector) -> Bool {
  if earlier is :marking(was) {
    self is :marking(marker) and marker.keeps_pace(was)
  } else {
    identical(self, earlier)
  }
}

// Writes add the steps that their new records need. They may also give the marker more to sweep,
// but only by using up a setback.
pub proof fn pace_limits_steps(
  earlier: Collector,
  model: Model,
  before: [u8],
  collector: Collector,
  later: Model,
  after: [u8],
) {
  spec (was, top) = (model.graph.top(), later.graph.top())
  spec delay =
    collector.steps_left(top) - earlier.steps_left(was) - earlier.steps_to_fill(top - was)

  require earlier.holds(model, was, before), collector.holds(later, top, after)
  require collector.keeps_pace(earlier), top >= was

  claim delay <= after.size / 2 and collector.setbacks_left() <= earlier.setbacks_left()
  claim delay <= 0 or collector.setbacks_left() < earlier.setbacks_left()
}

// After marking, a change that leaves the table true leaves each phase's own work as it was.
proof fn phase_carries_over(
  collector: Collector,
  slider: Slider,
  model: Model,
  before: [u8],
  later: Model,
  after: [u8],
) {
  require collector.holds(model, model.graph.top(), before), collector.slider() == slider
  require slider.carries_over(collector.corrected(), model, before, later, after)
  claim collector.holds(later, later.graph.top(), after)

  if collector is :correcting(corrector) {
    correcting.corrector_still_holds(corrector, model, before, later, after)
  }
}

// A record's contents can be changed in any phase.
pub proof fn contents_can_change(
  collector: Collector,
  model: Model,
  top: Int,
  i: Int,
  before: [u8],
  after: [u8],
  contents: [u8],
) {
  spec later = model.with_contents(i, contents)

  require collector.holds(model, top, before)
  require stored.is_rewritten(model.graph, collector.passed(), i, before, after, contents)

  claim collector.holds(later, top, after)

  if collector is :idle { stored.holds_rewritten(model, i, before, after, contents) }
  if collector is :marking(marker) {
    marking.marker_allows_rewrite(model, marker, i, before, after, contents)
  }

  if collector.slider() is some(slider) {
    sliding.slid_heap_allows_rewrite(
      model,
      slider,
      collector.corrected(),
      i,
      before,
      after,
      contents,
    )
  }
}

// Once marking is over, naming a record that can be read needs no work.
proof fn late_name_is_free(collector: Collector, model: Model, bytes: [u8], x: Int) {
  spec top = model.graph.top()

  require collector.holds(model, top, bytes), collector is not :idle
  require not model.graph.has(x) or (model.graph.is_live(x) and collector is not :marking(_))

  claim collector.holds(model.naming([x]), top, bytes)

  if collector is :marking(marker) { marking.marker_allows_naming(model, marker, bytes, x) }
  if collector.slider() is some(slider) {
    sliding.slid_heap_allows_naming(model, slider, collector.corrected(), bytes, x)
    phase_carries_over(collector, slider, model, bytes, model.naming([x]), bytes)
  }
}

proof fn record_can_be_kept(collector: Collector, bytes: [u8], address: Int) {
  claim every model: Model {
    if collector.holds(model, model.graph.top(), bytes)
        and model.graph.number_at(address) >= 0
        and collector is :marking(_) {
      marking.can_keep(bytes, address)
    }
  } by {
    if collector is :marking(marker) {
      marking.marker_can_keep(model, marker, bytes, model.graph.number_at(address))
    }
  }
}

// A blank record can be added in any phase. `after` is what `keep_new` leaves.
pub proof fn blank_can_be_added(
  collector: Collector,
  model: Model,
  before: [u8],
  blank: [u8],
  after: [u8],
  contents_size: Size,
  link_count: Size,
) {
  spec top = model.graph.top()
  spec end = top + (4 + 2 * link_count + contents_size + 3) / 4 * 4
  spec named = collector.naming(model, [model.graph.count()])
  spec later = named.with_blank(contents_size, link_count)

  require collector.holds(model, top, before), end <= before.size
  require stored.differ_within(before, blank, top, end),
    stored.is_blank(blank, top, contents_size, link_count)
  require after == if collector is :idle { blank } else { stored.with_mark(blank, top) }

  claim collector.holds(later, end, after)

  with_record_adds_one(named.graph, contents_size, no_links(link_count))
  if collector is :idle {
    stored.blank_is_added(model, before, after, contents_size, link_count)
  } else {
    late_name_is_free(collector, model, before, model.graph.count())
  }

  if collector is :marking(marker) {
    marking.marker_allows_blank(named, marker, before, after, contents_size, link_count)
  }

  if collector.slider() is some(slider) {
    sliding.slid_heap_allows_blank(
      named,
      slider,
      collector.corrected(),
      before,
      after,
      contents_size,
      link_count,
    )
    phase_carries_over(collector, slider, named, before, later, after)
  }
}

// These arguments of `set_link` name a link of a record that's kept, and a record to link it to.
pub spec fn Collector.is_given(
  self,
  bytes: [u8],
  write: Write,
  top: Int,
  slot: Int,
  target: Int,
) -> Bool {
  graph = write.model.graph
  @holds(write.model, top, bytes)
    and (self is :idle or graph.is_live(write.record))
    and 0 <= write.index < graph.link_count(write.record)
    and @can_read(graph, write.target)
    and slot == @place(graph, write.record) + 4 + 2 * write.index
    and target == graph.address(write.target)
}

pub spec fn Collector.can_link(self, bytes: [u8], top: Int, slot: Int, target: Int) -> Bool {
  opaque
  any write: Write { @is_given(bytes, write, top, slot, target) }
}

pub spec fn Collector.after(self, write: Write) -> Model {
  @naming(write.model, [write.target]).with_link(write.record, write.index, write.target)
}

// What `set_link` does, in each phase.
pub spec fn Collector.links_to(
  self,
  before: [u8],
  next: Collector,
  after: [u8],
  top: Int,
  slot: Int,
  target: Int,
) -> Bool {
  opaque
  match self {
    :idle | :sliding(_) | :sorting(_) =>
      identical(next, self) and after == stored.with_half(before, slot, target)
    :marking(was) =>
      next is :marking(marker) and was.links_to(before, marker, after, top, slot, target)
    :correcting(corrector) => {
      link = corrector.link_to(before, slot, target)
      identical(next, self) and (link < 0 or after == stored.with_half(before, slot, link))
    }
  }
}

proof fn link_is_safe(collector: Collector, bytes: [u8], top: Int, slot: Int, target: Int) {
  spec is_safe = slot + 2 <= bytes.size and target < 65536 and match collector {
    :idle | :sliding(_) | :sorting(_) => true
    :marking(marker) => marker.can_link(bytes, top, slot, target)
    :correcting(corrector) => 0 <= corrector.link_to(bytes, slot, target) < 65536
  }

  claim if collector.can_link(bytes, top, slot, target) { is_safe }

  prove every write: Write {
    if collector.is_given(bytes, write, top, slot, target) { is_safe }
  } by {
    if collector is :correcting(corrector) {
      correcting.corrector_can_link(write.model, corrector, bytes, slot, write.target)
    }
  }
}

// A link can be set in any phase.
pub proof fn link_can_be_set(
  collector: Collector,
  before: [u8],
  next: Collector,
  after: [u8],
  write: Write,
  top: Int,
  slot: Int,
  target: Int,
) {
  spec (model, i, k, j) = (write.model, write.record, write.index, write.target)
  spec named = collector.naming(model, [j])

  require collector.is_given(before, write, top, slot, target)
  require collector.links_to(before, next, after, top, slot, target)

  claim next.holds(collector.after(write), top, after)

  steps_are_limited(collector, model, top, before)
  naming_keeps_more(model.graph, j)
  with_link_changes_one_link(named.graph, i, k, j)
  if collector is :idle { stored.link_is_set(model, before, after, i, k, j) }
  if collector is :marking(marker) { prove marker.is_given(before, write, top, slot, target) }
  if collector.slider() is some(slider) {
    late_name_is_free(collector, model, before, j)
    prove named.graph.is_live(i) and slot == collector.place(named.graph, i) + 4 + 2 * k
    if collector is :correcting(corrector) {
      correcting.corrector_can_link(named, corrector, before, slot, j)
    }

    sliding.slid_heap_allows_link(named, slider, collector.corrected(), before, after, i, k, j)
    phase_carries_over(collector, slider, named, before, collector.after(write), after)
  }
}
