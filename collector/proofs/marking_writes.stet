// Why a write between two steps of marking is never lost, and keeps just what it should.

part of marking

// Writes have at most given the marker more to sweep, and if so they've used up a setback.
pub spec fn Marker.keeps_pace(self, earlier: Marker) -> Bool {
  @limits().visits == earlier.limits().visits
    and @setbacks_left() <= earlier.setbacks_left()
    and (earlier.has_same_sweep(self) or @setbacks_left() < earlier.setbacks_left())
}

pub proof fn marker_allows_rewrite(
  model: Model,
  marker: Marker,
  i: Int,
  before: [u8],
  after: [u8],
  contents: [u8],
) {
  spec graph = model.graph
  spec edited = model.with_contents(i, contents)

  require marker.holds(model, before), stored.is_rewritten(graph, 0, i, before, after, contents)

  claim marker.holds(edited, after)

  prove every trail: Trail {
    if marker.is_on(trail, model, before) { marker.holds(edited, after) }
  } by {
    stored.contents_are_rewritten(model, 0, i, before, after, contents)
    prove trail.has_headers(graph, after)
    prove trail.has_links(graph, after)
  }
}

// The marker's place and the bytes mean the same for a graph that differs only by a name.
proof fn names_are_not_stored(
  model: Model,
  later: Model,
  trail: Trail,
  marker: Marker,
  bytes: [u8],
  x: Int,
) {
  spec graph = model.graph

  require is_naming(graph, later.graph, x), later.contents == model.contents, fits(graph, bytes)
  require has_contents(model, 0, bytes), trail.is_path(graph), marker.is_at(graph, trail)
  require trail.has_headers(graph, bytes), trail.has_links(graph, bytes)

  claim has_contents(later, 0, bytes) and marker.is_at(later.graph, trail)
  claim trail.has_headers(later.graph, bytes) and trail.has_links(later.graph, bytes)
  claim later.graph.most_to_come(bytes.size) == graph.most_to_come(bytes.size)

  bare_sizes_agree(graph, later.graph, graph.count())
  prove every d in 0..=trail.last() { trail.way_back(later.graph, d) == trail.way_back(graph, d) }
}

// Naming a record that's marked already, or that's about to be added, needs no work.
pub proof fn marker_allows_naming(model: Model, marker: Marker, bytes: [u8], x: Int) {
  spec graph = model.graph
  spec later = model.naming([x])

  require marker.holds(model, bytes), not graph.has(x) or half(bytes, graph.address(x) + 2) % 2 == 1

  claim marker.holds(later, bytes)

  naming_keeps_more(graph, x)
  prove every trail: Trail {
    if marker.is_on(trail, model, bytes) { marker.holds(later, bytes) }
  } by {
    prove not graph.has(x) or trail.has_marked(x)
    naming_is_sound(graph, later.graph, trail, marker.sweep_start, marker.sweep_end, x)
    prove has_true_marks(trail.marks, later.graph)
    names_are_not_stored(model, later, trail, marker, bytes, x)
  }
}

// What `keep` does.
spec fn Marker.keeps(self, before: [u8], next: Marker, after: [u8], record: Int) -> Bool {
  if half(before, record + 2) % 2 == 1 { return after == before and identical(next, self) }
  end = record + size_at(before, record)
  is_sweeping = @sweep_start < @sweep_end
  after == with_mark(before, record)
    and next.cursor == @cursor
    and @has_same_path(next)
    and next.limits() == @limits().set_back()
    and next.sweep_start == (if is_sweeping { min(@sweep_start, record) } else { record })
    and next.sweep_end == if is_sweeping { max(@sweep_end, end) } else { end }
}

proof fn marks_well(
  model: Model,
  later: Model,
  marker: Marker,
  before: [u8],
  next: Marker,
  after: [u8],
  x: Int,
) {
  spec graph = model.graph
  spec record = graph.address(x)

  require marker.holds(model, before), marker.keeps(before, next, after, record), graph.has(x)
  require is_naming(graph, later.graph, x), later.contents == model.contents, later.graph.is_live(x)
  require half(before, record + 2) % 2 == 0

  claim next.holds(later, after)

  prove every trail: Trail {
    if marker.is_on(trail, model, before) { next.holds(later, after) }
  } by {
    cursor_is_in_record(model, trail, marker, before)
    prove has_header(graph, x, before, record, trail.has_marked(x))
    prove size_at(before, record) == graph.size(x)
    record_has_edges(graph, x)
    keeping_is_sound(
      graph, later.graph, trail, marker.sweep_start, marker.sweep_end, next.sweep_start,
      next.sweep_end, x,
    )
    spec kept = trail.keeping(x)
    write_is_apart(model, 0, before, x, record + 2, half(before, record + 2) + 1)
    prove kept.is_path(graph)
    prove every d in 0..=trail.last() { kept.reached(graph, d) == trail.reached(graph, d) }
    prove every d in 0..=trail.last() { kept.way_back(graph, d) == trail.way_back(graph, d) }
    prove kept.has_headers(graph, after)
    names_are_not_stored(model, later, kept, next, after, x)
    trail_is_found(later, kept, next, after)
  }
}

proof fn keeps_well(model: Model, marker: Marker, before: [u8], next: Marker, after: [u8], x: Int) {
  spec graph = model.graph

  require marker.holds(model, before),
    marker.keeps(before, next, after, graph.address(x)),
    graph.has(x)

  claim next.holds(model.naming([x]), after) and if graph.is_live(x) { next.holds(model, after) }

  naming_keeps_more(graph, x)
  if half(before, graph.address(x) + 2) % 2 == 1 {
    marker_allows_naming(model, marker, before, x)
  } else {
    marks_well(model, model.naming([x]), marker, before, next, after, x)
    if graph.is_live(x) { marks_well(model, model, marker, before, next, after, x) }
  }
}

// Every place that `keep` uses is inside the heap.
pub spec fn can_keep(bytes: [u8], record: Int) -> Bool {
  record + size_at(bytes, record) <= bytes.size
}

pub proof fn marker_can_keep(model: Model, marker: Marker, bytes: [u8], x: Int) {
  require marker.holds(model, bytes), model.graph.has(x)
  claim can_keep(bytes, model.graph.address(x))
}

// This is one of the graph's slots.
spec fn is_slot(graph: Graph, slot: Int) -> Bool {
  opaque

  claim if result { 4 <= slot <= graph.top() - 2 }

  any i in 0..graph.count() {
    any k in 0..graph.link_count(i) { slot == slot_of(graph, i, k) }
  }
}

spec fn Marker.can_go_back(self, bytes: [u8]) -> Bool {
  @setbacks_left() > 0
    and 2 <= @parent <= bytes.size - 2
    and half(bytes, @parent) >= 1
    and 2 <= @cursor <= bytes.size - 2
}

// If any slot is reversed, the marker can go back.
proof fn marker_can_back_out(model: Model, marker: Marker, bytes: [u8], slot: Int) {
  require marker.holds(model, bytes), is_slot(model.graph, slot), half(bytes, slot) % 2 == 1

  claim marker.can_go_back(bytes)

  prove every trail: Trail {
    if marker.is_on(trail, model, bytes) { marker.can_go_back(bytes) }
  } by {
    cursor_is_in_record(model, trail, marker, bytes)
    prove every i in 0..model.graph.count() {
      every k in 0..model.graph.link_count(i) {
        if slot == slot_of(model.graph, i, k) { trail.last() > 1 }
      }
    } by {
      slot_tells(model, trail, marker, bytes, i, k)
    }

    slot_is_reversed(model, trail, marker, bytes, trail.last() - 1)
  }
}

// What each turn of `back_out_of`'s loop does.
spec fn Marker.backs_out(self, before: [u8], next: Marker, after: [u8], top: Int) -> Bool {
  @goes_back(before, next, after, if @cursor % 4 == 0 { @cursor - 2 } else { @cursor })
    and next.sweep_start == 0
    and next.sweep_end == (if @sweep_start < @sweep_end { max(@sweep_end, top) } else { top })
    and next.limits() == @limits().set_back()
}

proof fn backs_out_well(model: Model, marker: Marker, before: [u8], next: Marker, after: [u8]) {
  spec graph = model.graph

  require marker.holds(model, before), marker.backs_out(before, next, after, graph.top())
  require marker.parent != 0

  claim next.holds(model, after)

  prove every trail: Trail {
    if marker.is_on(trail, model, before) { next.holds(model, after) }
  } by {
    cursor_is_in_record(model, trail, marker, before)
    slot_is_reversed(model, trail, marker, before, trail.last() - 1)
    spec (i, j) = (trail.at(trail.last() - 1), trail.current())
    spec slack = if trail.left(j) % 2 == 1 { trail.left(j) } else { trail.left(j) - 1 }
    prove after == with_half(before, marker.parent, graph.address(j) + 2 * slack)
    prove half(after, marker.parent) == graph.address(j) + 2 * slack
    backing_is_sound(
      graph,
      trail,
      marker.sweep_start,
      marker.sweep_end,
      i,
      trail.left(i) - 1,
      slack,
    )
    spec later = trail.leaving(with_slack_at(trail.slacks, marker.parent, slack))
    write_is_apart(model, 0, before, i, marker.parent, graph.address(j) + 2 * slack)
    record_has_edges(graph, i)
    prove every d in 0..=later.last() { later.way_back(graph, d) == trail.way_back(graph, d) }
    prove later.has_headers(graph, after)
    prove every x in 0..graph.count() {
      every m in 0..graph.link_count(x) {
        half(after, slot_of(graph, x, m)) == later.value(graph, x, m)
      }
    } by {
      if x != i or m != trail.left(i) - 1 {
        prove later.follows(x, m) == trail.follows(x, m)
          and later.slack(graph, x, m) == trail.slack(graph, x, m)
        prove later.value(graph, x, m) == trail.value(graph, x, m)
      }
    }

    prove next.is_at(graph, later)
    trail_is_found(model, later, next, after)
  }
}

// A tight link has its target's address, and the target is live if the record is.
proof fn tight_link_is_true(model: Model, marker: Marker, bytes: [u8], i: Int, k: Int) {
  spec graph = model.graph
  spec slot = slot_of(graph, i, k)

  require marker.holds(model, bytes), graph.is_live(i), 0 <= k < graph.link_count(i)

  claim is_slot(graph, slot) and graph.is_live(graph.link(i, k))
  claim if half(bytes, slot) % 4 == 0 { half(bytes, slot) == graph.address(graph.link(i, k)) }

  marker_can_read(model, marker, bytes)
}

proof fn links_well(
  model: Model,
  marker: Marker,
  before: [u8],
  after: [u8],
  i: Int,
  k: Int,
  j: Int,
) {
  spec graph = model.graph
  spec later = model.with_link(i, k, j)
  spec slot = slot_of(graph, i, k)
  spec value = half(before, slot)

  require marker.holds(model, before), 0 <= k < graph.link_count(i), graph.has(j), graph.is_named(j)
  require value % 4 == 2 or (value % 4 == 0 and half(before, value + 2) % 2 == 1)
  require after == with_half(before, slot, graph.address(j))

  claim marker.holds(later, after)

  with_link_changes_one_link(graph, i, k, j)
  bare_sizes_agree(graph, later.graph, graph.count())
  prove every trail: Trail {
    if marker.is_on(trail, model, before) { marker.holds(later, after) }
  } by {
    cursor_is_in_record(model, trail, marker, before)
    slot_tells(model, trail, marker, before, i, k)
    tightening_is_sound(graph, trail, marker.sweep_start, marker.sweep_end, i, k, 0)
    spec tight = trail.loosening(slot, 0)

    // The link is now tight, which leaves the marker no more work than it had.
    prove marker.is_within_limits(tight, graph.most_to_come(before.size), before.size)
    linking_is_sound(graph, tight, marker.sweep_start, marker.sweep_end, i, k, j)
    write_is_apart(model, 0, before, i, slot, graph.address(j))
    prove half(after, slot) == graph.address(j)
    prove has_contents(later, 0, after)
    prove every d in 0..=trail.last() { tight.reached(later.graph, d) == trail.reached(graph, d) }
    prove every d in 0..=trail.last() { tight.way_back(later.graph, d) == trail.way_back(graph, d) }
    prove tight.has_headers(later.graph, after)
    stored.other_links_are_kept(graph, 0, before, after, i, k)
    prove every x in 0..graph.count() {
      every m in 0..graph.link_count(x) {
        half(after, slot_of(graph, x, m)) == tight.value(later.graph, x, m)
      }
    } by {
      prove tight.follows(x, m) == trail.follows(x, m)
        and slot_of(later.graph, x, m) == slot_of(graph, x, m)
      if x != i or m != k {
        prove graph.has(graph.link(x, m))
          and tight.slack(later.graph, x, m) == trail.slack(graph, x, m)
        prove tight.value(later.graph, x, m) == trail.value(graph, x, m)
      }
    }

    prove tight.has_links(later.graph, after)
    prove marker.is_at(later.graph, tight)

    // A link makes no difference to how many records may come.
    prove marker.is_within_limits(tight, later.graph.most_to_come(after.size), after.size)
    trail_is_found(later, tight, marker, after)
  }
}

pub proof fn marker_allows_blank(
  model: Model,
  marker: Marker,
  before: [u8],
  after: [u8],
  contents_size: Size,
  link_count: Size,
) {
  spec graph = model.graph
  spec later = model.with_blank(contents_size, link_count)

  require marker.holds(model, before), graph.is_named(graph.count())
  require stored.is_marked_blank(before, after, graph.top(), contents_size, link_count)

  claim marker.holds(later, after)

  with_record_adds_one(graph, contents_size, no_links(link_count))
  bare_sizes_agree(graph, later.graph, graph.count())
  prove later.graph.most_to_come(before.size) <= graph.most_to_come(before.size)
  prove every trail: Trail {
    if marker.is_on(trail, model, before) { marker.holds(later, after) }
  } by {
    cursor_is_in_record(model, trail, marker, before)
    stored.late_blank_has_contents(model, 0, before, after, contents_size, link_count)
    growing_is_sound(graph, trail, marker.sweep_start, marker.sweep_end, contents_size, link_count)
    spec grown = trail.growing(later.graph.size(graph.count()))
    prove every d in 0..=trail.last() { grown.reached(later.graph, d) == trail.reached(graph, d) }
    prove every d in 0..=trail.last() { grown.way_back(later.graph, d) == trail.way_back(graph, d) }
    prove grown.has_headers(later.graph, after)
    prove every x in 0..=graph.count() {
      every m in 0..later.graph.link_count(x) {
        half(after, slot_of(later.graph, x, m)) == grown.value(later.graph, x, m)
      }
    } by {
      if x < graph.count() {
        prove grown.follows(x, m) == trail.follows(x, m)
          and slot_of(later.graph, x, m) == slot_of(graph, x, m)
        prove graph.has(graph.link(x, m))
          and grown.slack(later.graph, x, m) == trail.slack(graph, x, m)
        prove grown.value(later.graph, x, m) == trail.value(graph, x, m)
        prove half(after, slot_of(graph, x, m)) == half(before, slot_of(graph, x, m))
      } else {
        prove not grown.follows(x, m) and grown.slack(later.graph, x, m) == 0
      }
    }

    prove grown.has_links(later.graph, after)
    prove marker.is_at(later.graph, grown)
    trail_is_found(later, grown, marker, after)
  }
}

// The marker and the bytes, partway through a write.
spec data Pause { marker: Marker, bytes: List<u8> }

spec fn Marker.has_slot(self, model: Model, bytes: [u8], top: Int, slot: Int) -> Bool {
  @holds(model, bytes) and top == model.graph.top() and is_slot(model.graph, slot)
}

// What `back_out_of` does.
spec fn Marker.stays_on(
  self,
  before: [u8],
  next: Marker,
  after: [u8],
  top: Int,
  slot: Int,
) -> Bool {
  opaque
  every model: Model {
    if @has_slot(model, before, top, slot) { next.holds(model, after) }
  }
}

proof fn can_go_back(first: Marker, before: [u8], now: Pause, top: Int, slot: Int) {
  require first.stays_on(before, now.marker, now.bytes, top, slot), half(now.bytes, slot) % 2 == 1
  claim every model: Model {
    if first.has_slot(model, before, top, slot) { now.marker.can_go_back(now.bytes) }
  } by {
    marker_can_back_out(model, now.marker, now.bytes, slot)
  }
}

proof fn goes_back_well(
  first: Marker,
  before: [u8],
  now: Pause,
  next: Marker,
  after: [u8],
  top: Int,
  slot: Int,
) {
  require first.stays_on(before, now.marker, now.bytes, top, slot), half(now.bytes, slot) % 2 == 1
  require now.marker.backs_out(now.bytes, next, after, top)
  claim first.stays_on(before, next, after, top, slot)

  prove every model: Model {
    if first.has_slot(model, before, top, slot) { next.holds(model, after) }
  } by {
    backs_out_well(model, now.marker, now.bytes, next, after)
  }
}

// These arguments of `set_link` name a link of a live record, and a record to link it to.
pub spec fn Marker.is_given(
  self,
  bytes: [u8],
  write: Write,
  top: Int,
  slot: Int,
  target: Int,
) -> Bool {
  graph = write.model.graph
  @holds(write.model, bytes)
    and graph.is_live(write.record)
    and 0 <= write.index < graph.link_count(write.record)
    and graph.has(write.target)
    and top == graph.top()
    and slot == slot_of(graph, write.record, write.index)
    and target == graph.address(write.target)
}

pub spec fn Marker.can_link(self, bytes: [u8], top: Int, slot: Int, target: Int) -> Bool {
  opaque
  any write: Write { @is_given(bytes, write, top, slot, target) }
}

// What `set_link` does.
pub spec fn Marker.links_to(
  self,
  before: [u8],
  next: Marker,
  after: [u8],
  top: Int,
  slot: Int,
  target: Int,
) -> Bool {
  opaque
  every write: Write {
    if @is_given(before, write, top, slot, target) { next.holds(write.done(), after) }
  }
}

proof fn marker_can_link(marker: Marker, bytes: [u8], top: Int, slot: Int, target: Int) {
  spec is_inside = can_keep(bytes, target) and slot + 2 <= bytes.size
  claim if marker.can_link(bytes, top, slot, target) { is_inside }

  prove every write: Write {
    if marker.is_given(bytes, write, top, slot, target) { is_inside }
  }
}

proof fn target_is_named(
  first: Marker,
  before: [u8],
  named: Pause,
  write: Write,
  top: Int,
  slot: Int,
  target: Int,
) {
  spec model = write.model.naming([write.target])

  require first.is_given(before, write, top, slot, target),
    first.keeps(before, named.marker, named.bytes, target)

  claim named.marker.has_slot(model, named.bytes, top, slot)
  claim model.graph.is_live(write.record)
    and 0 <= write.index < model.graph.link_count(write.record)
  claim slot == slot_of(model.graph, write.record, write.index)
    and target == model.graph.address(write.target)
  claim model.graph.has(write.target) and model.graph.is_named(write.target)

  keeps_well(write.model, first, before, named.marker, named.bytes, write.target)
  naming_keeps_more(write.model.graph, write.target)
  tight_link_is_true(model, named.marker, named.bytes, write.record, write.index)
}

proof fn can_back_out(first: Marker, before: [u8], named: Pause, top: Int, slot: Int, target: Int) {
  spec is_safe = any model: Model { named.marker.has_slot(model, named.bytes, top, slot) }

  require first.keeps(before, named.marker, named.bytes, target)

  claim if first.can_link(before, top, slot, target) { is_safe }

  prove every write: Write {
    if first.is_given(before, write, top, slot, target) { is_safe }
  } by {
    target_is_named(first, before, named, write, top, slot, target)
  }
}

proof fn can_keep_old_target(
  first: Marker,
  before: [u8],
  named: Pause,
  backed: Pause,
  top: Int,
  slot: Int,
  target: Int,
) {
  spec value = half(backed.bytes, slot)
  spec is_safe = value % 4 != 0 or can_keep(backed.bytes, value)

  require first.keeps(before, named.marker, named.bytes, target)
  require named.marker.stays_on(named.bytes, backed.marker, backed.bytes, top, slot)

  claim if first.can_link(before, top, slot, target) { is_safe }

  prove every write: Write {
    if first.is_given(before, write, top, slot, target) { is_safe }
  } by {
    spec model = write.model.naming([write.target])
    target_is_named(first, before, named, write, top, slot, target)
    tight_link_is_true(model, backed.marker, backed.bytes, write.record, write.index)
    marker_can_keep(model, backed.marker, backed.bytes, model.graph.link(write.record, write.index))
  }
}

proof fn sets_well(
  first: Marker,
  before: [u8],
  named: Pause,
  backed: Pause,
  kept: Pause,
  after: [u8],
  top: Int,
  slot: Int,
  target: Int,
) {
  spec value = half(backed.bytes, slot)

  require first.keeps(before, named.marker, named.bytes, target)
  require named.marker.stays_on(named.bytes, backed.marker, backed.bytes, top, slot), value % 2 == 0
  require if value % 4 == 2 {
    identical(kept.marker, backed.marker) and kept.bytes == backed.bytes
  } else {
    backed.marker.keeps(backed.bytes, kept.marker, kept.bytes, value)
  }

  require after == with_half(kept.bytes, slot, target)

  claim first.links_to(before, kept.marker, after, top, slot, target)

  prove every write: Write {
    if first.is_given(before, write, top, slot, target) { kept.marker.holds(write.done(), after) }
  } by {
    spec model = write.model.naming([write.target])
    target_is_named(first, before, named, write, top, slot, target)
    tight_link_is_true(model, backed.marker, backed.bytes, write.record, write.index)
    if value % 4 == 0 {
      keeps_well(
        model,
        backed.marker,
        backed.bytes,
        kept.marker,
        kept.bytes,
        model.graph.link(write.record, write.index),
      )
    }

    links_well(model, kept.marker, kept.bytes, after, write.record, write.index, write.target)
  }
}
