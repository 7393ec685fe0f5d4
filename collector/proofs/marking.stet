// Why marking marks just the live records, puts every link back, and ends.

part of marking

import ../../stored {
  fits, has_contents, has_header, has_old_links, is_readable, with_half, with_mark, write_is_apart,
}

// Limits on the marker's work, which only the proofs keep.
spec data Limits {
  // The steps that it needs, apart from those that the sweep will call for.
  visits: Int,
  // How many more times a write can give it more to sweep. Each time takes a record that's unmarked
  // or on the path, and leaves it marked and off the path for good.
  setbacks: Int,
}

// This lets markers be compared, by their other fields.
type ForProofs { limits: ProofOnly<Limits> }

ForProofs is Equal {
  fn equals(self, _other: ForProofs) -> Bool { true }
}

spec fn Marker.limits(self) -> Limits { @for_proofs.limits }

spec fn first_limits(heap_size: Int) -> Limits {
  Limits { visits: heap_size / 2, setbacks: heap_size / 4 }
}

spec fn Limits.set_back(self) -> Limits { Limits { ..self, setbacks: @setbacks - 1 } }

// The cursor is at the end of the path's only record.
spec fn Marker.is_between_paths(self, bytes: [u8]) -> Bool {
  half(bytes, @cursor) % 2 == 1 and @parent == 0 and @resume == 0
}

spec fn Marker.is_over(self, bytes: [u8]) -> Bool {
  @is_between_paths(bytes) and @sweep_start >= @sweep_end
}

spec fn Marker.limits_after_step(self, bytes: [u8]) -> Limits {
  tag = half(bytes, @sweep_start + 2)
  change = if not @is_between_paths(bytes) { -1 } else if tag % 2 == 1 { tag / 2 } else { 0 }
  Limits { visits: @limits().visits + change, setbacks: @limits().setbacks }
}

// A record takes fewer steps than half its size.
pub spec fn Marker.sweep_steps(self) -> Int { (@sweep_end - @sweep_start) / 2 }

pub spec fn Marker.steps_left(self) -> Int { @limits().visits + @sweep_steps() }

pub spec fn Marker.setbacks_left(self) -> Int { @limits().setbacks }

spec fn Trail.has_headers(self, graph: Graph, bytes: [u8]) -> Bool {
  opaque
  every i in 0..graph.count() {
    if graph.has(i) {
      has_header(graph, i, bytes, graph.address(i), @has_marked(i))
    }
  }
}

// What the slot of link k of record i holds.
spec fn Trail.value(self, graph: Graph, i: Int, k: Int) -> Int {
  if @follows(i, k) {
    @way_back(graph, @depth(i)) + 1
  } else {
    graph.address(graph.link(i, k)) + 2 * @slack(graph, i, k)
  }
}

spec fn Trail.has_links(self, graph: Graph, bytes: [u8]) -> Bool {
  opaque
  every i in 0..graph.count() {
    every k in 0..graph.link_count(i) { half(bytes, slot_of(graph, i, k)) == @value(graph, i, k) }
  }
}

spec fn Marker.is_at(self, graph: Graph, trail: Trail) -> Bool {
  @cursor == trail.reached(graph, trail.last())
    and @parent == trail.way_back(graph, trail.last())
    and @resume == (if trail.last() == 0 { 0 } else { trail.reached(graph, 0) })
    and @sweep_start <= @sweep_end
    and graph.is_edge(@sweep_start)
    and graph.is_edge(@sweep_end)
}

// An offcut counts as one more unmarked record, so the limits allow for those that may come.
spec fn Marker.is_within_limits(self, trail: Trail, to_come: Int, heap_size: Int) -> Bool {
  to_come >= 0
    and trail.work() + to_come <= @limits().visits <= heap_size / 2 + trail.left(trail.at(0))
    and trail.last() + trail.unmarked() + to_come <= @limits().setbacks <= heap_size / 4
}

spec fn Marker.is_on_trail(self, trail: Trail, model: Model, bytes: [u8]) -> Bool {
  fits(model.graph, bytes)
    and has_contents(model, 0, bytes)
    and trail.is_sound(model.graph, @sweep_start, @sweep_end)
    and @is_at(model.graph, trail)
    and @is_within_limits(trail, model.graph.most_to_come(bytes.size), bytes.size)
    and trail.has_headers(model.graph, bytes)
    and trail.has_links(model.graph, bytes)
}

spec fn Marker.is_on(self, trail: Trail, model: Model, bytes: [u8]) -> Bool {
  opaque
  @is_on_trail(trail, model, bytes)
}

// Marking is under way on this model.
pub spec fn Marker.holds(self, model: Model, bytes: [u8]) -> Bool {
  opaque
  any trail: Trail { @is_on(trail, model, bytes) }
}

// Just the live records are marked, and every link is as it was last set.
pub spec fn is_done(model: Model, bytes: [u8]) -> Bool {
  opaque
  graph = model.graph
  fits(graph, bytes) and has_contents(model, 0, bytes) and every i in 0..graph.count() {
    if graph.has(i) {
      has_header(graph, i, bytes, graph.address(i), graph.is_live(i))
        and has_old_links(graph, i, bytes, graph.address(i))
    }
  }
}

proof fn trail_is_found(model: Model, trail: Trail, marker: Marker, bytes: [u8]) {
  require marker.is_on_trail(trail, model, bytes)
  claim marker.is_on(trail, model, bytes) and marker.holds(model, bytes)
}

// What `start` does.
spec fn is_start(before: [u8], marker: Marker, after: [u8]) -> Bool {
  after == with_mark(before, 0)
    and marker.cursor == 2 + half(before, 2) / 2 * 2
    and marker.parent == 0
    and marker.resume == 0
    and marker.sweep_start == 0
    and marker.sweep_end == 0
    and marker.limits() == first_limits(before.size)
}

proof fn starts_well(model: Model, before: [u8], marker: Marker, after: [u8]) {
  require holds(model, before), is_start(before, marker, after)
  claim marker.holds(model, after)

  spec graph = model.graph
  prove fits(graph, before) and has_header(graph, 0, before, graph.address(0), false)
  spec trail = first_trail(graph)
  first_is_sound(graph)
  record_has_edges(graph, 0)
  prove trail.has_headers(graph, after)
  prove trail.has_links(graph, after)
  prove has_contents(model, 0, after)
  trail_is_found(model, trail, marker, after)
}

// What a slot holds says whether its link is reversed, loose or tight.
proof fn slot_tells(model: Model, trail: Trail, marker: Marker, bytes: [u8], i: Int, k: Int) {
  spec graph = model.graph
  spec value = half(bytes, slot_of(graph, i, k))
  spec (j, slack) = (graph.link(i, k), trail.slack(graph, i, k))

  require marker.is_on(trail, model, bytes), 0 <= k < graph.link_count(i)

  claim (value % 2 == 1) == trail.follows(i, k)
    and (value % 4 == 0) == (slack == 0 and not trail.follows(i, k))
  claim trail.follows(i, k) or value == graph.address(j) + 2 * slack
  claim graph.has(j) and has_header(graph, j, bytes, graph.address(j), trail.has_marked(j))
  claim slack == 0
    or (i > 0
      and trail.has_marked(i)
      and slack % 2 == 1
      and 1 <= slack <= graph.link_count(j) + 1
      and trail.has_marked(j)
      and trail.depth(j) <= 0
      and not trail.follows(i, k))

  prove marker.is_on_trail(trail, model, bytes)
}

// The cursor is at the current record's tag or at one of its links, and the value says which.
proof fn cursor_is_in_record(model: Model, trail: Trail, marker: Marker, bytes: [u8]) {
  spec graph = model.graph
  spec i = trail.current()
  spec k = trail.left(i) - 2

  require marker.is_on(trail, model, bytes)

  claim marker.is_on_trail(trail, model, bytes)
  claim graph.has(i) and trail.depth(i) == trail.last() and -1 <= k < graph.link_count(i)
  claim (half(bytes, marker.cursor) % 2 == 1) == (k == -1)
  claim (marker.parent == 0) == (trail.last() <= 1) and (marker.resume == 0) == (trail.last() == 0)
  claim graph.has(trail.at(0)) and trail.depth(trail.at(0)) == 0
  claim 1 <= trail.left(trail.at(0)) <= graph.link_count(trail.at(0)) + 1 and trail.work() >= 1

  current_has_work(graph, trail)
  if k >= 0 { slot_tells(model, trail, marker, bytes, i, k) }
}

proof fn slot_is_reversed(model: Model, trail: Trail, marker: Marker, bytes: [u8], depth: Int) {
  spec graph = model.graph
  spec i = trail.at(depth)
  spec k = trail.left(i) - 1

  require marker.is_on(trail, model, bytes), 0 < depth < trail.last()

  claim graph.has(i) and trail.depth(i) == depth and 0 <= k < graph.link_count(i)
  claim graph.link(i, k) == trail.at(depth + 1) and trail.slack(graph, i, k) == 0
  claim half(bytes, trail.way_back(graph, depth + 1)) == trail.way_back(graph, depth) + 1

  prove marker.is_on_trail(trail, model, bytes)
  prove graph.has(i) and trail.depth(i) == depth and 0 <= k < graph.link_count(i)
  prove trail.follows(i, k)
  prove half(bytes, slot_of(graph, i, k)) == trail.way_back(graph, depth) + 1
}

spec fn Marker.has_same_path(self, next: Marker) -> Bool {
  next.parent == @parent and next.resume == @resume
}

spec fn Marker.has_same_sweep(self, next: Marker) -> Bool {
  next.sweep_start == @sweep_start and next.sweep_end == @sweep_end
}

// What `go_back` does.
spec fn Marker.goes_back(self, before: [u8], next: Marker, after: [u8], link: Int) -> Bool {
  after == with_half(before, @parent, link)
    and next.cursor == @parent - 2
    and next.parent == half(before, @parent) - 1
    and next.resume == @resume
}

// What `sweep` does.
spec fn Marker.sweeps(self, bytes: [u8], next: Marker) -> Bool {
  tag = half(bytes, @sweep_start + 2)
  @has_same_path(next)
    and @sweep_start < @sweep_end
    and next.sweep_start == @sweep_start + size_at(bytes, @sweep_start)
    and next.sweep_end == @sweep_end
    and next.cursor == if tag % 2 == 1 { @sweep_start + 2 + tag / 2 * 2 } else { @cursor }
}

spec fn size_at(bytes: [u8], record: Int) -> Int {
  (4 + half(bytes, record + 2) / 2 * 2 + half(bytes, record) + 3) / 4 * 4
}

// What `step` does, unless marking is over.
spec fn Marker.steps_to(self, before: [u8], next: Marker, after: [u8]) -> Bool {
  value = half(before, @cursor)
  next.limits() == @limits_after_step(before)
    and if @is_between_paths(before) {
      after == before and @sweeps(before, next)
    } else {
      @has_same_sweep(next)
        and if value % 2 == 1 and @parent != 0 {
          @goes_back(before, next, after, @cursor - 2)
        } else if value % 2 == 1 {
          after == before and next.cursor == @resume and next.parent == 0 and next.resume == 0
        } else if value % 4 == 2 {
          after == with_half(
            before,
            @cursor,
            value - if half(before, value) % 2 == 1 { 2 } else { 4 },
          )
            and next.cursor == @cursor
            and @has_same_path(next)
        } else if half(before, value + 2) % 2 == 1 {
          after == before and next.cursor == @cursor - 2 and @has_same_path(next)
        } else {
          next.cursor == value + 2 + half(after, value + 2) / 2 * 2
            and if @resume == 0 {
              after == with_mark(before, value)
                and next.parent == @parent
                and next.resume == @cursor - 2
            } else {
              after == with_half(with_mark(before, value), @cursor, @parent + 1)
                and next.parent == @cursor
                and next.resume == @resume
            }
        }
    }
}

// The marker is still on this model, and hasn't changed the free area.
spec fn Marker.goes_on(self, model: Model, before: [u8], after: [u8]) -> Bool {
  @holds(model, after) and differ_within(before, after, 0, model.graph.top())
}

proof fn passes_well(model: Model, trail: Trail, marker: Marker, bytes: [u8], next: Marker) {
  spec graph = model.graph
  spec value = half(bytes, marker.cursor)

  require marker.is_on(trail, model, bytes), marker.steps_to(bytes, next, bytes)
  require value % 4 == 0, half(bytes, value + 2) % 2 == 1

  claim next.goes_on(model, bytes, bytes)

  cursor_is_in_record(model, trail, marker, bytes)
  slot_tells(model, trail, marker, bytes, trail.current(), trail.left(trail.current()) - 2)
  passing_is_sound(graph, trail, marker.sweep_start, marker.sweep_end)
  spec later = trail.passing()
  prove every d in 0..=trail.last() { later.way_back(graph, d) == trail.way_back(graph, d) }
  prove later.has_links(graph, bytes)
  trail_is_found(model, later, next, bytes)
}

proof fn tightens_well(
  model: Model,
  trail: Trail,
  marker: Marker,
  before: [u8],
  next: Marker,
  after: [u8],
) {
  spec graph = model.graph
  spec value = half(before, marker.cursor)

  require marker.is_on(trail, model, before), marker.steps_to(before, next, after), value % 4 == 2

  claim next.goes_on(model, before, after) and next.steps_left() < marker.steps_left()

  cursor_is_in_record(model, trail, marker, before)
  spec i = trail.current()
  spec k = trail.left(i) - 2
  spec (j, slack) = (graph.link(i, k), trail.slack(graph, i, k))
  slot_tells(model, trail, marker, before, i, k)
  if slack > 1 { slot_tells(model, trail, marker, before, j, slack - 2) }
  spec tighter = max(slack - 2, 0)
  prove after == with_half(before, marker.cursor, graph.address(j) + 2 * tighter)
  tightening_is_sound(graph, trail, marker.sweep_start, marker.sweep_end, i, k, tighter)
  spec later = trail.loosening(marker.cursor, tighter)
  write_is_apart(model, 0, before, i, marker.cursor, graph.address(j) + 2 * tighter)
  prove every d in 0..=trail.last() { later.way_back(graph, d) == trail.way_back(graph, d) }
  prove later.has_headers(graph, after)
  prove later.has_links(graph, after)
  trail_is_found(model, later, next, after)
}

proof fn enters_well(
  model: Model,
  trail: Trail,
  marker: Marker,
  before: [u8],
  next: Marker,
  after: [u8],
) {
  spec graph = model.graph
  spec value = half(before, marker.cursor)

  require marker.is_on(trail, model, before), marker.steps_to(before, next, after)
  require value % 4 == 0, half(before, value + 2) % 2 == 0

  claim next.goes_on(model, before, after)

  cursor_is_in_record(model, trail, marker, before)
  spec i = trail.current()
  spec target = graph.link(i, trail.left(i) - 2)
  slot_tells(model, trail, marker, before, i, trail.left(i) - 2)
  entering_is_sound(graph, trail, marker.sweep_start, marker.sweep_end, target)
  prove trail.depth(target) < 0 and trail.left(target) == graph.link_count(target) + 1
  spec later = trail.entering(target)
  spec marked = with_mark(before, value)
  write_is_apart(model, 0, before, target, value + 2, half(before, value + 2) + 1)
  write_is_apart(model, 0, marked, i, marker.cursor, marker.parent + 1)
  prove every d in 0..=trail.last() { later.way_back(graph, d) == trail.way_back(graph, d) }
  prove later.has_headers(graph, after)
  prove trail.has_links(graph, marked)
  spec k = trail.left(i) - 2
  prove differ_within(marked, after, marker.cursor, marker.cursor + 2)
  stored.other_links_are_kept(graph, 0, marked, after, i, k)
  prove half(after, marker.cursor) == later.value(graph, i, k)
  prove every j in 0..graph.count() {
    every m in 0..graph.link_count(j) {
      half(after, slot_of(graph, j, m)) == later.value(graph, j, m)
    }
  } by {
    if j != i or m != k {
      prove later.follows(j, m) == trail.follows(j, m)
      prove later.value(graph, j, m) == trail.value(graph, j, m)
      prove half(after, slot_of(graph, j, m)) == half(marked, slot_of(graph, j, m))
    }
  }

  prove later.has_links(graph, after)
  prove next.is_at(graph, later)
  trail_is_found(model, later, next, after)
}

proof fn leaves_well(
  model: Model,
  trail: Trail,
  marker: Marker,
  before: [u8],
  next: Marker,
  after: [u8],
) {
  spec graph = model.graph

  require marker.is_on(trail, model, before), marker.steps_to(before, next, after)
  require half(before, marker.cursor) % 2 == 1, not marker.is_between_paths(before)

  claim next.goes_on(model, before, after)

  cursor_is_in_record(model, trail, marker, before)
  leaving_is_sound(graph, trail, marker.sweep_start, marker.sweep_end)
  spec later = trail.leaving(trail.slacks)
  if trail.last() > 1 {
    slot_is_reversed(model, trail, marker, before, trail.last() - 1)
    write_is_apart(model, 0, before, later.current(), marker.parent, marker.cursor - 2)
  }

  prove every d in 0..=later.last() { later.way_back(graph, d) == trail.way_back(graph, d) }
  prove later.has_headers(graph, after)
  prove later.has_links(graph, after)
  prove next.is_at(graph, later)
  trail_is_found(model, later, next, after)
}

proof fn sweeps_well(model: Model, trail: Trail, marker: Marker, bytes: [u8], next: Marker) {
  spec graph = model.graph

  require marker.is_on(trail, model, bytes),
    marker.steps_to(bytes, next, bytes),
    marker.is_between_paths(bytes)

  claim next.goes_on(model, bytes, bytes)

  cursor_is_in_record(model, trail, marker, bytes)
  record_is_at_edge(graph, marker.sweep_start, marker.sweep_end)
  spec x = graph.number_at(marker.sweep_start)
  record_has_edges(graph, x)
  prove has_header(graph, x, bytes, marker.sweep_start, trail.has_marked(x))
  prove next.sweep_start == graph.address(x) + graph.size(x)
  sweeping_is_sound(graph, trail, marker.sweep_end, x)
  if trail.has_marked(x) {
    spec later = trail.opening(x, graph.link_count(x) + 1)
    prove later.has_headers(graph, bytes)
    prove later.has_links(graph, bytes)
    trail_is_found(model, later, next, bytes)
  } else {
    trail_is_found(model, trail, next, bytes)
  }
}

proof fn steps_well(model: Model, marker: Marker, before: [u8], next: Marker, after: [u8]) {
  require marker.steps_to(before, next, after), marker.holds(model, before)
  claim next.goes_on(model, before, after)

  spec value = half(before, marker.cursor)
  prove every trail: Trail {
    if marker.is_on(trail, model, before) { next.goes_on(model, before, after) }
  } by {
    if marker.is_between_paths(before) {
      sweeps_well(model, trail, marker, before, next)
    } else if value % 2 == 1 {
      leaves_well(model, trail, marker, before, next, after)
    } else if value % 4 == 2 {
      tightens_well(model, trail, marker, before, next, after)
    } else if half(before, value + 2) % 2 == 1 {
      passes_well(model, trail, marker, before, next)
    } else {
      enters_well(model, trail, marker, before, next, after)
    }
  }
}

// The marked records are a closed group, so they include every live one.
proof fn ends_well(model: Model, trail: Trail, marker: Marker, bytes: [u8]) {
  spec graph = model.graph

  require marker.is_on(trail, model, bytes), marker.is_over(bytes)

  claim is_done(model, bytes)

  cursor_is_in_record(model, trail, marker, bytes)
  spec group = Group { members: trail.marks }
  prove every i in 0..graph.count() { group.has(i) == trail.has_marked(i) }

  prove graph.is_closed(group)

  prove every i in 0..graph.count() {
    every k in 0..graph.link_count(i) {
      half(bytes, slot_of(graph, i, k)) == graph.address(graph.link(i, k))
    }
  } by {
    slot_tells(model, trail, marker, bytes, i, k)
  }
}

// Every place that `step` uses is inside the heap.
pub spec fn Marker.can_step(self, bytes: [u8]) -> Bool {
  value = half(bytes, @cursor)
  2 <= @cursor <= bytes.size - 2
    and @parent <= bytes.size - 2
    and if @is_between_paths(bytes) {
      @sweep_start >= @sweep_end or @sweep_start + size_at(bytes, @sweep_start) <= bytes.size
    } else if value % 2 == 1 {
      @parent == 0 or (@parent >= 2 and half(bytes, @parent) >= 1)
    } else if value % 4 == 2 {
      value + 2 <= bytes.size and (value >= 4 or half(bytes, value) % 2 == 1)
    } else {
      value + 4 + half(bytes, value + 2) / 2 * 2 <= bytes.size
        and @cursor != value + 2
        and @cursor % 2 == 0
    }
}

pub proof fn marker_can_step(model: Model, marker: Marker, bytes: [u8]) {
  require marker.holds(model, bytes)
  claim marker.can_step(bytes) and if marker.is_over(bytes) { is_done(model, bytes) }

  prove every trail: Trail {
    if marker.is_on(trail, model, bytes) {
      marker.can_step(bytes) and if marker.is_over(bytes) { is_done(model, bytes) }
    }
  } by {
    cursor_is_in_record(model, trail, marker, bytes)
    spec k = trail.left(trail.current()) - 2
    if k >= 0 { slot_tells(model, trail, marker, bytes, trail.current(), k) }
    if trail.last() > 1 {
      slot_is_reversed(model, trail, marker, bytes, trail.last() - 1)
    }

    if marker.sweep_start < marker.sweep_end {
      record_is_at_edge(model.graph, marker.sweep_start, marker.sweep_end)
      prove marker.sweep_start + size_at(bytes, marker.sweep_start) <= bytes.size
    }

    if marker.is_over(bytes) { ends_well(model, trail, marker, bytes) }
  }
}

pub proof fn marker_has_steps(model: Model, marker: Marker, bytes: [u8]) {
  spec is_limited = 0 < marker.steps_left() <= 3 * bytes.size / 2
    and 0 <= marker.sweep_steps() <= bytes.size / 2
    and 0 <= marker.setbacks_left() <= bytes.size / 4

  require marker.holds(model, bytes)

  about marker.holds(model, bytes)
  claim is_limited and fits(model.graph, bytes)

  prove every trail: Trail {
    if marker.is_on(trail, model, bytes) { is_limited and fits(model.graph, bytes) }
  } by {
    cursor_is_in_record(model, trail, marker, bytes)
  }
}

// Where `true_link`'s loop leaves `place`, or -1 if it would find the heap damaged.
spec fn climb(bytes: [u8], slot: Int, from: Int, parent: Int, slots_left: Int) -> Int {
  decreases max(slots_left, 0)

  if parent == slot { return from }
  if slots_left <= 0 or half(bytes, parent) == 0 { return -1 }
  climb(bytes, slot, parent - 2, half(bytes, parent) - 1, slots_left - 1)
}

// What `find_record` returns, or -1 if it would find the heap damaged.
spec fn record_around(bytes: [u8], at: Int) -> Int {
  decreases max(at, 0)

  if not (2 <= at <= bytes.size - 2) { return -1 }
  if half(bytes, at) % 2 == 1 { at - 2 } else { record_around(bytes, at - 2) }
}

// What `true_link` returns, or -1 if it would find the heap damaged.
pub spec fn Marker.found_link(self, bytes: [u8], slot: Int) -> Int {
  opaque
  value = half(bytes, slot)
  if not (0 <= slot <= bytes.size - 2) { return -1 }
  if value % 4 == 0 { return value }
  if value % 4 == 2 { return record_around(bytes, value) }
  record_around(bytes, climb(bytes, slot, @cursor, @parent, bytes.size / 2))
}

// Below a marked record's reversed slot, if it has one, the first odd value is its tag.
proof fn finds_tag(model: Model, trail: Trail, marker: Marker, bytes: [u8], i: Int, left: Int) {
  spec graph = model.graph

  require marker.is_on(trail, model, bytes), graph.has(i), trail.has_marked(i)
  require 1 <= left <= graph.link_count(i) + 1, trail.depth(i) <= 0 or left <= trail.left(i)
  decreases left

  claim record_around(bytes, graph.address(i) + 2 * left) == graph.address(i)

  if left > 1 {
    slot_tells(model, trail, marker, bytes, i, left - 2)
    finds_tag(model, trail, marker, bytes, i, left - 1)
  }
}

proof fn climbs_path(
  model: Model,
  trail: Trail,
  marker: Marker,
  bytes: [u8],
  goal: Int,
  depth: Int,
  slots_left: Int,
) {
  spec graph = model.graph

  require marker.is_on(trail, model, bytes),
    1 < goal <= depth <= trail.last(),
    slots_left >= depth - goal
  decreases depth

  claim climb(
    bytes,
    trail.way_back(graph, goal),
    trail.reached(graph, depth),
    trail.way_back(graph, depth),
    slots_left,
  ) == trail.reached(graph, goal)

  if depth > goal {
    slot_is_reversed(model, trail, marker, bytes, depth - 1)
    slot_is_reversed(model, trail, marker, bytes, goal - 1)
    climbs_path(model, trail, marker, bytes, goal, depth - 1, slots_left - 1)
  }
}

// A root can be read at once, and any other link by a walk.
pub spec fn Marker.can_read(self, graph: Graph, bytes: [u8], i: Int, k: Int) -> Bool {
  slot = slot_of(graph, i, k)
  @found_link(bytes, slot) == graph.address(graph.link(i, k))
    and (if i == 0 { half(bytes, slot) % 4 == 0 })
}

proof fn finds_link(model: Model, trail: Trail, marker: Marker, bytes: [u8], i: Int, k: Int) {
  spec graph = model.graph
  spec target = graph.link(i, k)

  require marker.is_on(trail, model, bytes), 0 <= k < graph.link_count(i)

  claim marker.can_read(graph, bytes, i, k)

  cursor_is_in_record(model, trail, marker, bytes)
  slot_tells(model, trail, marker, bytes, i, k)
  if trail.follows(i, k) {
    spec depth = trail.depth(i)
    prove trail.at(depth) == i
    slot_is_reversed(model, trail, marker, bytes, depth)
    climbs_path(model, trail, marker, bytes, depth + 1, trail.last(), bytes.size / 2)
    finds_tag(model, trail, marker, bytes, target, trail.left(target))
  } else if trail.slack(graph, i, k) != 0 {
    finds_tag(model, trail, marker, bytes, target, trail.slack(graph, i, k))
  }
}

pub proof fn marker_can_read(model: Model, marker: Marker, bytes: [u8]) {
  spec graph = model.graph

  require marker.holds(model, bytes)

  claim is_readable(model, 0, bytes)
  claim every i in 0..graph.count() {
    every k in 0..graph.link_count(i) { marker.can_read(graph, bytes, i, k) }
  } by {
    prove every trail: Trail {
      if marker.is_on(trail, model, bytes) { marker.can_read(graph, bytes, i, k) }
    } by {
      finds_link(model, trail, marker, bytes, i, k)
    }
  }
}
