// Why marking marks just the live records, puts every link back, and ends.

part of marking

import ../../model { Graph, Group, links_are_live, roots_are_live }
import ../../stored {
  fits, has_contents, has_header, has_old_links, is_readable, with_half, with_mark, write_is_apart,
}

// Where the marker is, by the records' numbers.
spec data Trail {
  // The records that it has entered and not yet left, from the roots down.
  path: List<Int>,
  // Each record's place in the path, or -1.
  depths: List<Int>,
  // The steps that each record still needs: one for each link to visit, and one to leave it.
  steps: List<Int>,
}

spec fn Trail.last(self) -> Int { @path.size - 1 }

spec fn Trail.at(self, depth: Int) -> Int {
  opaque
  if 0 <= depth < @path.size { @path[depth] } else { -1 }
}

spec fn Trail.depth(self, i: Int) -> Int {
  opaque
  if 0 <= i < @depths.size { @depths[i] } else { -1 }
}

spec fn Trail.left(self, i: Int) -> Int {
  opaque
  if 0 <= i < @steps.size { @steps[i] } else { 0 }
}

spec fn Trail.current(self) -> Int { @at(@last()) }

spec fn Trail.has_marked(self, i: Int) -> Bool { @depth(i) >= 0 or @left(i) == 0 }

// Link k of record i is being followed.
spec fn Trail.follows(self, i: Int, k: Int) -> Bool {
  0 <= @depth(i) < @last() and k == @left(i) - 1
}

// The slot that led to the record at this depth.
spec fn Trail.way_back(self, graph: Graph, depth: Int) -> Int {
  if depth <= 0 {
    0
  } else {
    graph.address(@at(depth - 1)) + 2 * @left(@at(depth - 1)) + 2
  }
}

spec fn Trail.is_path(self, graph: Graph) -> Bool {
  opaque

  claim if result {
    @last() >= 0 and @at(0) == 0 and @depths.size == graph.count() and @steps.size == graph.count()
  }

  @last() >= 0
    and @at(0) == 0
    and @depths.size == graph.count()
    and @steps.size == graph.count()
    and (every d in 0..=@last() { graph.has(@at(d)) and @depth(@at(d)) == d })
    and every i in 0..graph.count() {
      if @depth(i) >= 0 {
        @depth(i) <= @last()
          and @at(@depth(i)) == i
          and 1 <= @left(i) <= graph.link_count(i) + Int(@depth(i) == @last())
      } else {
        @left(i) == 0 or (graph.has(i) and @left(i) == graph.link_count(i) + 1)
      }
    }
}

// Each link that's being followed leads to the next record on the path.
spec fn Trail.is_linked(self, graph: Graph) -> Bool {
  opaque
  every i in 0..graph.count() {
    every k in 0..graph.link_count(i) {
      if @follows(i, k) { @depth(graph.link(i, k)) == @depth(i) + 1 }
    }
  }
}

// Only live records are marked, and every link that has been visited leads to a marked one.
spec fn Trail.is_thorough(self, graph: Graph) -> Bool {
  opaque
  (every i in 0..graph.count() {
    if graph.has(i) and @has_marked(i) { graph.is_live(i) }
  })
    and every i in 0..graph.count() {
      every k in 0..graph.link_count(i) {
        if k >= @left(i) - 1 { @has_marked(graph.link(i, k)) }
      }
    }
}

spec fn Trail.has_headers(self, graph: Graph, bytes: [u8]) -> Bool {
  opaque
  every i in 0..graph.count() {
    if graph.has(i) {
      has_header(graph, i, bytes, graph.address(i), @has_marked(i))
    }
  }
}

spec fn Trail.has_links(self, graph: Graph, bytes: [u8]) -> Bool {
  opaque
  every i in 0..graph.count() {
    every k in 0..graph.link_count(i) {
      half(bytes, graph.address(i) + 4 + 2 * k)
        == if @follows(i, k) {
          @way_back(graph, @depth(i)) + 1
        } else {
          graph.address(graph.link(i, k))
        }
    }
  }
}

spec fn Trail.is_sound(self, graph: Graph) -> Bool {
  @is_path(graph)
    and @is_linked(graph)
    and @is_thorough(graph)
    and @last() + @steps.sum() <= graph.top() / 2
}

spec fn Marker.is_at(self, graph: Graph, trail: Trail) -> Bool {
  @cursor == graph.address(trail.current()) + 2 * trail.left(trail.current())
    and @parent == trail.way_back(graph, trail.last())
}

spec fn Marker.is_on(self, trail: Trail, model: Model, bytes: [u8]) -> Bool {
  opaque
  fits(model.graph, bytes)
    and has_contents(model, 0, bytes)
    and trail.is_sound(model.graph)
    and @is_at(model.graph, trail)
    and trail.has_headers(model.graph, bytes)
    and trail.has_links(model.graph, bytes)
}

// Marking is under way on this model, and will be over within this many steps.
pub spec fn Marker.holds(self, model: Model, bytes: [u8], steps: Int) -> Bool {
  opaque
  any trail: Trail { @is_on(trail, model, bytes) and trail.steps.sum() <= steps }
}

// Just the live records are marked, and every link is as it was.
pub spec fn is_done(model: Model, bytes: [u8]) -> Bool {
  opaque
  graph = model.graph
  fits(graph, bytes) and has_contents(model, 0, bytes) and every i in 0..graph.count() {
    if graph.has(i) {
      has_header(graph, i, bytes, graph.address(i), graph.is_live(i))
        and has_old_links(graph, i, bytes, graph.address(i))
    }
  }
}

spec fn steps_for(graph: Graph, count: Int) -> [Int] {
  opaque

  require count >= 0
  claim result.size == count and 2 * result.sum() <= graph.address(count)
  claim every i in 0..count {
    result[i] == if graph.has(i) { graph.link_count(i) + 1 } else { 0 }
  }

  if count == 0 { return [] }
  steps_for(graph, count - 1)
    + [if graph.has(count - 1) { graph.link_count(count - 1) + 1 } else { 0 }]
}

spec fn first_trail(graph: Graph) -> Trail {
  opaque

  require graph.count() > 0
  claim result.last() == 0 and result.at(0) == 0 and 2 * result.steps.sum() <= graph.top()
  claim result.depths.size == graph.count() and result.steps.size == graph.count()
  claim every i in 0..graph.count() {
    result.depth(i) == if i == 0 { 0 } else { -1 }
  }

  claim every i in 0..graph.count() {
    result.left(i) == if graph.has(i) { graph.link_count(i) + 1 } else { 0 }
  }

  Trail {
    path: [0],
    depths: range_list(0, graph.count()).map(i => if i == 0 { 0 } else { -1 }),
    steps: steps_for(graph, graph.count()),
  }
}

// `next` has taken one of the current record's steps.
spec fn Trail.is_followed_by(self, next: Trail) -> Bool {
  next.depths.size == @depths.size
    and next.steps.size == @steps.size
    and next.steps.sum() == @steps.sum() - 1
    and (every i in 0..@steps.size { next.left(i) == @left(i) - Int(i == @current()) })
    and every d in 0..=min(@last(), next.last()) { next.at(d) == @at(d) }
}

spec fn Trail.passing(self) -> Trail {
  opaque

  require 0 <= @current() < @steps.size
  claim @is_followed_by(result) and result.last() == @last()
  claim every i in 0..@depths.size { result.depth(i) == @depth(i) }

  Trail { ..self, steps: @steps.with_item_at(@current(), @left(@current()) - 1) }
}

spec fn Trail.entering(self, target: Int) -> Trail {
  opaque

  require 0 <= @current() < @steps.size, 0 <= target < @depths.size
  claim @is_followed_by(result) and result.last() == @last() + 1 and result.current() == target
  claim every i in 0..@depths.size {
    result.depth(i) == if i == target { @last() + 1 } else { @depth(i) }
  }

  Trail {
    path: @path + [target],
    depths: @depths.with_item_at(target, @last() + 1),
    steps: @passing().steps,
  }
}

spec fn Trail.leaving(self) -> Trail {
  opaque

  require 0 <= @current() < @steps.size, @steps.size == @depths.size
  claim @is_followed_by(result) and result.last() == @last() - 1
  claim every i in 0..@depths.size {
    result.depth(i) == if i == @current() { -1 } else { @depth(i) }
  }

  Trail {
    path: @path[..@last()],
    depths: @depths.with_item_at(@current(), -1),
    steps: @passing().steps,
  }
}

// What `start` does.
spec fn is_start(before: [u8], marker: Marker, after: [u8]) -> Bool {
  after == with_mark(before, 0)
    and marker.parent == 0
    and marker.cursor == 2 + half(before, 2) / 2 * 2
}

proof fn starts_well(model: Model, before: [u8], marker: Marker, after: [u8]) {
  require holds(model, before), is_start(before, marker, after)
  claim marker.holds(model, after, model.graph.top() / 2)

  spec graph = model.graph
  prove fits(graph, before) and has_header(graph, 0, before, graph.address(0), false)
  spec trail = first_trail(graph)
  roots_are_live(graph)
  prove trail.is_path(graph)
  prove trail.is_linked(graph)
  prove trail.is_thorough(graph)
  prove trail.has_headers(graph, after)
  prove trail.has_links(graph, after)
  prove has_contents(model, 0, after)
  prove marker.is_on(trail, model, after)
}

// The cursor is at the current record's tag or at one of its links, and the value says which.
proof fn cursor_is_in_record(model: Model, trail: Trail, marker: Marker, bytes: [u8]) {
  spec graph = model.graph
  spec i = trail.current()
  spec k = trail.left(i) - 2
  spec value = half(bytes, marker.cursor)

  require marker.is_on(trail, model, bytes)

  claim graph.has(i) and trail.depth(i) == trail.last() and -1 <= k < graph.link_count(i)
  claim (value % 2 == 1) == (k == -1)
  claim if k >= 0 {
    value == graph.address(graph.link(i, k))
      and has_header(graph, graph.link(i, k), bytes, value, trail.has_marked(graph.link(i, k)))
  }

  claim (marker.parent == 0) == (trail.last() == 0)
    and marker.parent % 2 == 0
    and marker.parent + 2 <= bytes.size
  claim trail.steps.sum() >= 1

  prove trail.is_path(graph) and trail.has_headers(graph, bytes) and trail.has_links(graph, bytes)
}

proof fn slot_is_reversed(model: Model, trail: Trail, marker: Marker, bytes: [u8], depth: Int) {
  spec graph = model.graph
  spec i = trail.at(depth)
  spec k = trail.left(i) - 1

  require marker.is_on(trail, model, bytes), 0 <= depth < trail.last()

  claim graph.has(i) and trail.depth(i) == depth and 0 <= k < graph.link_count(i)
  claim graph.link(i, k) == trail.at(depth + 1)
  claim half(bytes, trail.way_back(graph, depth + 1)) == trail.way_back(graph, depth) + 1

  prove trail.is_path(graph) and trail.is_linked(graph) and trail.has_links(graph, bytes)
}

// What `step` does, unless marking is over.
spec fn Marker.steps_to(self, before: [u8], next: Marker, after: [u8]) -> Bool {
  value = half(before, @cursor)
  if value % 2 == 1 {
    @parent != 0
      and after == with_half(before, @parent, @cursor - 2)
      and next.cursor == @parent - 2
      and next.parent == half(before, @parent) - 1
  } else if half(before, value + 2) % 2 == 1 {
    after == before and next.cursor == @cursor - 2 and next.parent == @parent
  } else {
    after == with_half(with_mark(before, value), @cursor, @parent + 1)
      and next.cursor == value + 2 + half(after, value + 2) / 2 * 2
      and next.parent == @cursor
  }
}

proof fn passing_is_sound(graph: Graph, trail: Trail) {
  spec i = trail.current()

  require graph.is_valid(),
    trail.is_sound(graph),
    graph.has(i),
    trail.depth(i) == trail.last(),
    trail.left(i) >= 2
  require trail.has_marked(graph.link(i, trail.left(i) - 2))

  claim trail.passing().is_sound(graph)

  spec next = trail.passing()
  prove next.is_linked(graph)
}

proof fn entering_is_sound(graph: Graph, trail: Trail, target: Int) {
  spec i = trail.current()

  require graph.is_valid(),
    trail.is_sound(graph),
    graph.has(i),
    trail.depth(i) == trail.last(),
    2 <= trail.left(i) <= graph.link_count(i) + 1
  require target == graph.link(i, trail.left(i) - 2),
    graph.has(target),
    not trail.has_marked(target)

  claim trail.entering(target).is_sound(graph)

  spec next = trail.entering(target)
  prove next.is_path(graph)
  prove next.is_thorough(graph)
}

proof fn leaving_is_sound(graph: Graph, trail: Trail) {
  spec i = trail.current()

  require graph.is_valid(),
    trail.is_sound(graph),
    graph.has(i),
    trail.depth(i) == trail.last(),
    trail.left(i) == 1,
    trail.last() > 0

  claim trail.leaving().is_sound(graph)

  spec next = trail.leaving()
  prove next.is_path(graph)
  prove next.is_thorough(graph)
}

proof fn passes_well(model: Model, trail: Trail, marker: Marker, bytes: [u8], next: Marker) {
  spec graph = model.graph
  spec value = half(bytes, marker.cursor)

  require marker.is_on(trail, model, bytes), marker.steps_to(bytes, next, bytes)
  require value % 2 == 0, half(bytes, value + 2) % 2 == 1

  claim next.holds(model, bytes, trail.steps.sum() - 1)

  cursor_is_in_record(model, trail, marker, bytes)
  passing_is_sound(graph, trail)
  spec later = trail.passing()
  prove every d in 0..=trail.last() { later.way_back(graph, d) == trail.way_back(graph, d) }
  prove next.is_on(later, model, bytes)
}

proof fn enters_well(
  model: Model,
  trail: Trail,
  marker: Marker,
  before: [u8],
  next: Marker,
  after: [u8],
) {
  spec graph = model.graph
  spec value = half(before, marker.cursor)

  require marker.is_on(trail, model, before), marker.steps_to(before, next, after)
  require value % 2 == 0, half(before, value + 2) % 2 == 0

  claim next.holds(model, after, trail.steps.sum() - 1)
  claim differ_within(before, after, 0, graph.top())

  cursor_is_in_record(model, trail, marker, before)
  prove trail.is_sound(graph) and fits(graph, before) and has_contents(model, 0, before)
  prove trail.has_headers(graph, before)
    and trail.has_links(graph, before)
    and marker.is_at(graph, trail)
  spec i = trail.current()
  spec target = graph.link(i, trail.left(i) - 2)
  entering_is_sound(graph, trail, target)
  spec later = trail.entering(target)
  spec marked = with_mark(before, value)
  write_is_apart(model, 0, marked, i, marker.cursor, marker.parent + 1)
  prove every d in 0..=trail.last() { later.way_back(graph, d) == trail.way_back(graph, d) }
  prove later.has_headers(graph, after)
  prove later.has_links(graph, after)
  prove next.is_at(graph, later)
  prove next.is_on(later, model, after)
}

proof fn leaves_well(
  model: Model,
  trail: Trail,
  marker: Marker,
  before: [u8],
  next: Marker,
  after: [u8],
) {
  spec graph = model.graph

  require marker.is_on(trail, model, before), marker.steps_to(before, next, after)
  require half(before, marker.cursor) % 2 == 1

  claim next.holds(model, after, trail.steps.sum() - 1)
  claim differ_within(before, after, 0, graph.top())

  cursor_is_in_record(model, trail, marker, before)
  prove trail.is_sound(graph) and fits(graph, before) and has_contents(model, 0, before)
  prove trail.has_headers(graph, before)
    and trail.has_links(graph, before)
    and marker.is_at(graph, trail)
  slot_is_reversed(model, trail, marker, before, trail.last() - 1)
  leaving_is_sound(graph, trail)
  spec later = trail.leaving()
  write_is_apart(model, 0, before, later.current(), marker.parent, marker.cursor - 2)
  prove every d in 0..=later.last() { later.way_back(graph, d) == trail.way_back(graph, d) }
  prove later.has_headers(graph, after)
  prove later.has_links(graph, after)
  prove next.is_at(graph, later)
  prove next.is_on(later, model, after)
}

proof fn steps_well(
  model: Model,
  steps: Int,
  marker: Marker,
  before: [u8],
  next: Marker,
  after: [u8],
) {
  require marker.steps_to(before, next, after)
  claim if marker.holds(model, before, steps) {
    next.holds(model, after, steps - 1) and differ_within(before, after, 0, model.graph.top())
  }

  spec value = half(before, marker.cursor)
  prove every trail: Trail {
    if marker.is_on(trail, model, before) {
      next.holds(model, after, trail.steps.sum() - 1)
        and differ_within(before, after, 0, model.graph.top())
    }
  } by {
    if value % 2 == 1 { leaves_well(model, trail, marker, before, next, after) }
    if value % 2 == 0 and half(before, value + 2) % 2 == 1 {
      passes_well(model, trail, marker, before, next)
    }

    if value % 2 == 0 and half(before, value + 2) % 2 == 0 {
      enters_well(model, trail, marker, before, next, after)
    }
  }
}

// The marked records are a closed group, so they include every live one.
proof fn ends_well(model: Model, trail: Trail, marker: Marker, bytes: [u8]) {
  spec graph = model.graph

  require marker.is_on(trail, model, bytes), half(bytes, marker.cursor) % 2 == 1, marker.parent == 0

  claim is_done(model, bytes)

  cursor_is_in_record(model, trail, marker, bytes)
  spec group = Group { members: range_list(0, graph.count()).map(i => trail.has_marked(i)) }

  prove graph.is_closed(group)
}

// Every place that `step` uses is inside the heap.
pub spec fn Marker.can_step(self, bytes: [u8]) -> Bool {
  value = half(bytes, @cursor)
  2 <= @cursor <= bytes.size - 2
    and @parent <= bytes.size - 2
    and if value % 2 == 1 {
      @parent == 0 or (@parent >= 2 and half(bytes, @parent) >= 1)
    } else {
      value + 4 + half(bytes, value + 2) / 2 * 2 <= bytes.size
        and @cursor != value + 2
        and value % 2 == 0
        and @cursor % 2 == 0
    }
}

pub proof fn marker_can_step(model: Model, steps: Int, marker: Marker, bytes: [u8]) {
  require marker.holds(model, bytes, steps)
  claim marker.can_step(bytes) and steps > 0
  claim if half(bytes, marker.cursor) % 2 == 1 and marker.parent == 0 { is_done(model, bytes) }

  prove every trail: Trail {
    if marker.is_on(trail, model, bytes) {
      marker.can_step(bytes)
        and trail.steps.sum() > 0
        and (if half(bytes, marker.cursor) % 2 == 1 and marker.parent == 0 {
          is_done(model, bytes)
        })
    }
  } by {
    cursor_is_in_record(model, trail, marker, bytes)
    if trail.last() > 0 {
      slot_is_reversed(model, trail, marker, bytes, trail.last() - 1)
    }

    if half(bytes, marker.cursor) % 2 == 1 and marker.parent == 0 {
      ends_well(model, trail, marker, bytes)
    }
  }
}

// Where `true_link`'s first loop leaves `place`, or -1 if it would find the heap damaged.
spec fn climb(bytes: [u8], slot: Int, from: Int, parent: Int, slots_left: Int) -> Int {
  decreases max(slots_left, 0)

  if parent == slot { return from }
  if slots_left <= 0 or half(bytes, parent) == 0 { return -1 }
  climb(bytes, slot, parent - 2, half(bytes, parent) - 1, slots_left - 1)
}

// What `true_link`'s second loop finds, or -1 if it would find the heap damaged.
spec fn record_around(bytes: [u8], at: Int) -> Int {
  decreases max(at, 0)

  if not (2 <= at <= bytes.size - 2) { return -1 }
  if half(bytes, at) % 2 == 1 { at - 2 } else { record_around(bytes, at - 2) }
}

// What `true_link` returns, or -1 if it would find the heap damaged.
pub spec fn Marker.found_link(self, bytes: [u8], slot: Int) -> Int {
  opaque
  value = half(bytes, slot)
  if not (0 <= slot <= bytes.size - 2) { return -1 }
  if value % 2 == 0 { return value }
  record_around(bytes, climb(bytes, slot, @cursor, @parent, bytes.size / 2))
}

// Below the place that a record's visit has reached, the first odd value is its tag.
proof fn finds_tag(model: Model, trail: Trail, marker: Marker, bytes: [u8], i: Int, left: Int) {
  spec graph = model.graph

  require marker.is_on(trail, model, bytes),
    graph.has(i),
    trail.depth(i) >= 0,
    1 <= left <= trail.left(i)
  decreases left

  claim record_around(bytes, graph.address(i) + 2 * left) == graph.address(i)

  prove fits(graph, bytes)
    and trail.is_path(graph)
    and trail.has_headers(graph, bytes)
    and trail.has_links(graph, bytes)
  if left > 1 { finds_tag(model, trail, marker, bytes, i, left - 1) }
}

// The place that the visit has reached in the record at this depth.
spec fn Trail.reached(self, graph: Graph, depth: Int) -> Int {
  graph.address(@at(depth)) + 2 * @left(@at(depth))
}

proof fn climbs_path(
  model: Model,
  trail: Trail,
  marker: Marker,
  bytes: [u8],
  goal: Int,
  depth: Int,
  slots_left: Int,
) {
  spec graph = model.graph

  require marker.is_on(trail, model, bytes),
    0 < goal <= depth <= trail.last(),
    slots_left >= depth - goal
  decreases depth

  claim climb(
    bytes,
    trail.way_back(graph, goal),
    trail.reached(graph, depth),
    trail.way_back(graph, depth),
    slots_left,
  ) == trail.reached(graph, goal)

  if depth > goal {
    slot_is_reversed(model, trail, marker, bytes, depth - 1)
    slot_is_reversed(model, trail, marker, bytes, goal - 1)
    climbs_path(model, trail, marker, bytes, goal, depth - 1, slots_left - 1)
  }
}

proof fn finds_link(model: Model, trail: Trail, marker: Marker, bytes: [u8], i: Int, k: Int) {
  spec graph = model.graph
  spec slot = graph.address(i) + 4 + 2 * k

  require marker.is_on(trail, model, bytes), 0 <= k < graph.link_count(i)

  claim marker.found_link(bytes, slot) == graph.address(graph.link(i, k))
  claim if i == 0 { half(bytes, slot) == 1 or half(bytes, slot) % 2 == 0 }

  prove fits(graph, bytes)
    and trail.is_sound(graph)
    and trail.has_links(graph, bytes)
    and marker.is_at(graph, trail)
  prove trail.depth(0) == 0
  if trail.follows(i, k) {
    spec depth = trail.depth(i)
    prove trail.at(depth) == i
    slot_is_reversed(model, trail, marker, bytes, depth)
    if depth > 0 {
      slot_is_reversed(model, trail, marker, bytes, depth - 1)
      cursor_is_in_record(model, trail, marker, bytes)
      climbs_path(model, trail, marker, bytes, depth + 1, trail.last(), bytes.size / 2)
      spec target = trail.at(depth + 1)
      finds_tag(model, trail, marker, bytes, target, trail.left(target))
    }
  }
}

// A root can be read at once, and any other link by a walk.
pub spec fn Marker.can_read(self, graph: Graph, bytes: [u8], i: Int, k: Int) -> Bool {
  slot = graph.address(i) + 4 + 2 * k
  @found_link(bytes, slot) == graph.address(graph.link(i, k))
    and (if i == 0 { half(bytes, slot) == 1 or half(bytes, slot) % 2 == 0 })
}

pub proof fn marker_can_read(model: Model, steps: Int, marker: Marker, bytes: [u8]) {
  spec graph = model.graph

  require marker.holds(model, bytes, steps)

  claim is_readable(model, 0, bytes)
  claim every i in 0..graph.count() {
    every k in 0..graph.link_count(i) { marker.can_read(graph, bytes, i, k) }
  } by {
    prove every trail: Trail {
      if marker.is_on(trail, model, bytes) { marker.can_read(graph, bytes, i, k) }
    } by {
      finds_link(model, trail, marker, bytes, i, k)
    }
  }
}

pub proof fn marker_has_steps(model: Model, steps: Int, marker: Marker, bytes: [u8]) {
  require marker.holds(model, bytes, steps)

  about marker.holds(model, bytes, steps)
  claim steps > 0

  marker_can_step(model, steps, marker, bytes)
}

pub proof fn marker_allows_rewrite(
  model: Model,
  steps: Int,
  marker: Marker,
  i: Int,
  before: [u8],
  after: [u8],
  contents: [u8],
) {
  spec graph = model.graph
  spec edited = model.with_contents(i, contents)

  require marker.holds(model, before, steps),
    stored.is_rewritten(graph, 0, i, before, after, contents)

  claim marker.holds(edited, after, steps)

  prove every trail: Trail {
    if marker.is_on(trail, model, before) { marker.is_on(trail, edited, after) }
  }
}
