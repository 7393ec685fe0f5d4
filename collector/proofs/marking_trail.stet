// Where the marker is, by the records' numbers, and what stays true as that changes.

part of marking

import ../../model {
  Graph, Group, Write, bare_sizes_agree, blank_is_valid, is_naming, late_blank_keeps_plan,
  late_link_keeps_plan, links_are_live, naming_keeps_more, no_links, record_has_edges,
  record_is_at_edge, roots_are_live, with_link_changes_one_link, with_record_adds_one,
}

spec data Trail {
  // The records that it has entered and not yet left, from the first down.
  path: List<Int>,
  // Each record's place in the path, or -1.
  depths: List<Int>,
  // The steps that each record still needs: one for each link to visit, and one to leave it. A
  // marked record that's off the path has none until it's swept.
  steps: List<Int>,
  marks: List<Bool>,
  // For each slot, by its address, how many slots past its target's start a loose link is.
  slacks: List<Int>,
}

spec fn Trail.last(self) -> Int { @path.size - 1 }

spec fn Trail.at(self, depth: Int) -> Int {
  opaque
  if 0 <= depth < @path.size { @path[depth] } else { -1 }
}

spec fn Trail.depth(self, i: Int) -> Int {
  opaque
  if 0 <= i < @depths.size { @depths[i] } else { -1 }
}

spec fn Trail.left(self, i: Int) -> Int {
  opaque
  if 0 <= i < @steps.size { @steps[i] } else { 0 }
}

spec fn mark_in(marks: [Bool], i: Int) -> Bool {
  opaque
  0 <= i < marks.size and marks[i]
}

spec fn slack_in(slacks: [Int], slot: Int) -> Int {
  opaque
  if 0 <= slot < slacks.size { slacks[slot] } else { 0 }
}

spec fn slot_of(graph: Graph, i: Int, k: Int) -> Int { graph.address(i) + 4 + 2 * k }

spec fn Trail.has_marked(self, i: Int) -> Bool { mark_in(@marks, i) }

spec fn Trail.slack(self, graph: Graph, i: Int, k: Int) -> Int {
  slack_in(@slacks, slot_of(graph, i, k))
}

spec fn Trail.current(self) -> Int { @at(@last()) }

spec fn Trail.unmarked(self) -> Int { @marks.count(is_marked => not is_marked) }

// The steps that are needed before the next record is swept, at most.
spec fn Trail.work(self) -> Int { @steps.sum() + @slacks.sum() }

// Link k of record i is reversed.
spec fn Trail.follows(self, i: Int, k: Int) -> Bool {
  1 <= @depth(i) < @last() and k == @left(i) - 1
}

// The place that the visit has reached in the record at this depth.
spec fn Trail.reached(self, graph: Graph, depth: Int) -> Int {
  graph.address(@at(depth)) + 2 * @left(@at(depth))
}

// The reversed slot that led to the record at this depth.
spec fn Trail.way_back(self, graph: Graph, depth: Int) -> Int {
  if depth <= 1 { 0 } else { @reached(graph, depth - 1) + 2 }
}

spec fn Trail.has_sizes(self, graph: Graph) -> Bool {
  @last() >= 0
    and @depths.size == graph.count()
    and @steps.size == graph.count()
    and @marks.size == graph.count()
    and @slacks.size == graph.top()
}

spec fn Trail.is_path(self, graph: Graph) -> Bool {
  opaque

  claim if result { @has_sizes(graph) and @has_marked(0) and @depth(0) <= 0 }

  @has_sizes(graph)
    and @has_marked(0)
    and @depth(0) <= 0
    and (every d in 0..=@last() { graph.has(@at(d)) and @depth(@at(d)) == d })
    and every i in 0..graph.count() {
      if @depth(i) >= 0 {
        @has_marked(i)
          and @depth(i) <= @last()
          and @at(@depth(i)) == i
          and 1 <= @left(i) <= graph.link_count(i) + Int(@depth(i) == @last())
      } else {
        @left(i) == if graph.has(i) and not @has_marked(i) { graph.link_count(i) + 1 } else { 0 }
      }
    }
}

// Each link that's reversed leads to the next record on the path.
spec fn Trail.is_linked(self, graph: Graph) -> Bool {
  opaque
  every i in 0..graph.count() {
    every k in 0..graph.link_count(i) {
      if @follows(i, k) { @depth(graph.link(i, k)) == @depth(i) + 1 }
    }
  }
}

// Only live records are marked. The named ones are, and so is what a link led to before it was set.
spec fn has_true_marks(marks: [Bool], graph: Graph) -> Bool {
  opaque
  (every i in 0..graph.count() {
    if graph.has(i) {
      if mark_in(marks, i) { graph.is_live(i) } else { not graph.is_named(i) }
    }
  })
    and every i in 0..graph.count() {
      every k in 0..graph.link_count(i) {
        graph.link(i, k) == graph.start_link(i, k) or mark_in(marks, graph.start_link(i, k))
      }
    }
}

// Every link that has been visited is tight and leads to a marked record, unless it's still to be
// swept.
spec fn Trail.is_thorough(self, graph: Graph, from: Int, to: Int) -> Bool {
  opaque
  every i in 0..graph.count() {
    every k in 0..graph.link_count(i) {
      if k >= @left(i) - 1 and not (from <= graph.address(i) < to) {
        @has_marked(graph.link(i, k)) and @slack(graph, i, k) == 0
      }
    }
  }
}

// A loose link leads into a record that will never have a link reversed.
spec fn Trail.has_slacks(self, graph: Graph) -> Bool {
  opaque
  (every slot in 0..@slacks.size { slack_in(@slacks, slot) >= 0 }) and every i in 0..graph.count() {
    every k in 0..graph.link_count(i) {
      slack = @slack(graph, i, k)
      slack == 0
        or (i > 0
          and @has_marked(i)
          and not @follows(i, k)
          and slack % 2 == 1
          and 1 <= slack <= graph.link_count(graph.link(i, k)) + 1
          and @has_marked(graph.link(i, k))
          and @depth(graph.link(i, k)) <= 0)
    }
  }
}

spec fn Trail.is_sound(self, graph: Graph, from: Int, to: Int) -> Bool {
  graph.is_valid()
    and @is_path(graph)
    and @is_linked(graph)
    and has_true_marks(@marks, graph)
    and @is_thorough(graph, from, to)
    and @has_slacks(graph)
}

proof fn current_has_work(graph: Graph, trail: Trail) {
  spec i = trail.current()

  require trail.is_path(graph), trail.has_slacks(graph)

  claim graph.has(i) and trail.depth(i) == trail.last() and trail.has_marked(i)
  claim 1 <= trail.left(i) <= graph.link_count(i) + 1 and trail.left(i) <= trail.work()
  claim graph.has(trail.at(0)) and trail.depth(trail.at(0)) == 0
  claim 1 <= trail.left(trail.at(0)) <= graph.link_count(trail.at(0)) + 1
}

spec fn steps_for(graph: Graph, count: Int) -> [Int] {
  opaque

  require count >= 0
  claim result.size == count and 2 * result.sum() <= graph.bare_size(count)
  claim every i in 0..count {
    result[i] == if graph.has(i) { graph.link_count(i) + 1 } else { 0 }
  }

  if count == 0 { return [] }
  steps_for(graph, count - 1)
    + [if graph.has(count - 1) { graph.link_count(count - 1) + 1 } else { 0 }]
}

// A record that has been dropped counts as marked, so that it isn't counted as still to be found.
spec fn marks_for(graph: Graph, count: Int) -> [Bool] {
  opaque

  require count >= 0
  claim result.size == count
    and 4 * result.count(is_marked => not is_marked) <= graph.bare_size(count)
  claim every i in 0..count { result[i] == (i == 0 or not graph.has(i)) }

  if count == 0 { return [] }
  marks_for(graph, count - 1) + [count == 1 or not graph.has(count - 1)]
}

spec fn zeros(count: Int) -> [Int] {
  opaque

  require count >= 0
  claim result.size == count and result.sum() == 0 and every zero in result { zero == 0 }

  range_list(0, count).map(_ => 0)
}

spec fn first_trail(graph: Graph) -> Trail {
  opaque

  require graph.count() > 0
  claim result.last() == 0 and result.at(0) == 0 and result.has_sizes(graph)
  claim 2 * result.work() <= graph.bare_size(graph.count())
  claim 4 * result.unmarked() <= graph.bare_size(graph.count())
  claim every i in 0..graph.count() {
    result.depth(i) == (if i == 0 { 0 } else { -1 })
      and result.has_marked(i) == (i == 0 or not graph.has(i))
      and result.left(i) == if graph.has(i) { graph.link_count(i) + 1 } else { 0 }
  }

  claim every slot in 0..graph.top() { slack_in(result.slacks, slot) == 0 }

  Trail {
    path: [0],
    depths: range_list(0, graph.count()).map(i => if i == 0 { 0 } else { -1 }),
    steps: steps_for(graph, graph.count()),
    marks: marks_for(graph, graph.count()),
    slacks: zeros(graph.top()),
  }
}

proof fn first_is_sound(graph: Graph) {
  spec trail = first_trail(graph)

  require graph.is_valid(), graph.named.is_empty()

  claim trail.is_sound(graph, 0, 0)

  roots_are_live(graph)
}

// `next` has this many steps left for record x, and the same number as before for the others.
spec fn Trail.has_steps_set(self, next: Trail, x: Int, left: Int) -> Bool {
  next.steps.size == @steps.size
    and next.steps.sum() == @steps.sum() - @left(x) + left
    and every i in 0..@steps.size {
      next.left(i) == if i == x { left } else { @left(i) }
    }
}

spec fn Trail.has_depth_set(self, next: Trail, x: Int, depth: Int) -> Bool {
  next.depths.size == @depths.size
    and (every i in 0..@depths.size {
      next.depth(i) == if i == x { depth } else { @depth(i) }
    })
    and every d in 0..=min(@last(), next.last()) { next.at(d) == @at(d) }
}

spec fn with_mark_at(marks: [Bool], x: Int) -> [Bool] {
  opaque

  require 0 <= x < marks.size, not mark_in(marks, x)
  claim result.size == marks.size
    and result.count(is_marked => not is_marked) == marks.count(is_marked => not is_marked) - 1
  claim every i in 0..marks.size { mark_in(result, i) == (i == x or mark_in(marks, i)) }

  marks.with_item_at(x, true)
}

spec fn with_slack_at(slacks: [Int], slot: Int, slack: Int) -> [Int] {
  opaque

  require 0 <= slot < slacks.size
  claim result.size == slacks.size and result.sum() == slacks.sum() - slack_in(slacks, slot) + slack
  claim every at in 0..slacks.size {
    slack_in(result, at) == if at == slot { slack } else { slack_in(slacks, at) }
  }

  slacks.with_item_at(slot, slack)
}

// The trail with another number of steps for one record, and these marks and slacks.
spec fn Trail.changing(self, x: Int, left: Int, marks: [Bool], slacks: [Int]) -> Trail {
  opaque

  require 0 <= x < @steps.size
  claim @has_steps_set(result, x, left)
    and @has_depth_set(result, -1, 0)
    and result.last() == @last()
  claim result.marks == marks and result.slacks == slacks

  Trail { ..self, steps: @steps.with_item_at(x, left), marks, slacks }
}

spec fn Trail.passing(self) -> Trail {
  require 0 <= @current() < @steps.size

  @changing(@current(), @left(@current()) - 1, @marks, @slacks)
}

spec fn Trail.entering(self, target: Int) -> Trail {
  opaque

  require 0 <= @current() < @steps.size, 0 <= target < @depths.size, @marks.size == @depths.size
  require not @has_marked(target)
  claim @has_steps_set(result, @current(), @left(@current()) - 1)
  claim @has_depth_set(result, target, @last() + 1)
  claim result.last() == @last() + 1 and result.current() == target
  claim result.marks == with_mark_at(@marks, target) and result.slacks == @slacks

  Trail {
    path: @path + [target],
    depths: @depths.with_item_at(target, @last() + 1),
    steps: @steps.with_item_at(@current(), @left(@current()) - 1),
    marks: with_mark_at(@marks, target),
    slacks: @slacks,
  }
}

spec fn Trail.leaving(self, slacks: [Int]) -> Trail {
  opaque

  require 0 <= @current() < @steps.size, @steps.size == @depths.size
  claim @has_steps_set(result, @current(), 0) and @has_depth_set(result, @current(), -1)
  claim result.last() == @last() - 1 and result.marks == @marks and result.slacks == slacks

  Trail {
    path: @path[..@last()],
    depths: @depths.with_item_at(@current(), -1),
    steps: @steps.with_item_at(@current(), 0),
    marks: @marks,
    slacks,
  }
}

// The path's only record is done, and a new path starts at x.
spec fn Trail.opening(self, x: Int, left: Int) -> Trail {
  opaque

  require 0 <= @current() < @steps.size, @steps.size == @depths.size, 0 <= x < @steps.size
  require x == @current() or @left(x) == 0
  claim result.last() == 0
    and result.at(0) == x
    and result.marks == @marks
    and result.slacks == @slacks
  claim result.steps.size == @steps.size and result.depths.size == @depths.size
  claim result.steps.sum() == @steps.sum() - @left(@current()) + left
  claim every i in 0..@steps.size {
    if i == x {
      result.depth(i) == 0 and result.left(i) == left
    } else if i == @current() {
      result.depth(i) == -1 and result.left(i) == 0
    } else {
      result.depth(i) == @depth(i) and result.left(i) == @left(i)
    }
  }

  Trail {
    ..self,
    path: [x],
    depths: @depths.with_item_at(@current(), -1).with_item_at(x, 0),
    steps: @steps.with_item_at(@current(), 0).with_item_at(x, left),
  }
}

// A marked record of this size has been added.
spec fn Trail.growing(self, size: Int) -> Trail {
  opaque

  require size >= 0, @steps.size == @depths.size, @steps.size == @marks.size
  claim result.last() == @last() and result.work() == @work() and result.unmarked() == @unmarked()
  claim result.steps.size == result.depths.size == result.marks.size == @steps.size + 1
  claim result.slacks.size == @slacks.size + size
  claim every d in 0..=@last() { result.at(d) == @at(d) }
  claim every i in 0..=@steps.size {
    result.depth(i) == @depth(i)
      and result.left(i) == @left(i)
      and result.has_marked(i) == (i == @steps.size or @has_marked(i))
  }

  claim @depth(@steps.size) == -1 and @left(@steps.size) == 0
  claim every slot in 0..@slacks.size + size {
    slack_in(result.slacks, slot) == if slot < @slacks.size { slack_in(@slacks, slot) } else { 0 }
  }

  Trail {
    path: @path,
    depths: @depths + [-1],
    steps: @steps + [0],
    marks: @marks + [true],
    slacks: @slacks + zeros(size),
  }
}

proof fn passing_is_sound(graph: Graph, trail: Trail, from: Int, to: Int) {
  spec i = trail.current()
  spec k = trail.left(i) - 2

  require trail.is_sound(graph, from, to), graph.has(i), trail.depth(i) == trail.last(), k >= 0
  require trail.has_marked(graph.link(i, k)), trail.slack(graph, i, k) == 0

  claim trail.passing().is_sound(graph, from, to)

  spec next = trail.passing()
  prove next.is_path(graph)
  prove next.is_linked(graph)
  prove next.has_slacks(graph)
}

proof fn entering_is_sound(graph: Graph, trail: Trail, from: Int, to: Int, target: Int) {
  spec i = trail.current()
  spec k = trail.left(i) - 2

  require trail.is_sound(graph, from, to), graph.has(i), trail.depth(i) == trail.last()
  require 0 <= k < graph.link_count(i), target == graph.link(i, k), graph.has(target)
  require not trail.has_marked(target), trail.slack(graph, i, k) == 0

  claim trail.entering(target).is_sound(graph, from, to)

  spec next = trail.entering(target)
  prove trail.has_marked(i)
    and trail.depth(target) < 0
    and trail.left(target) == graph.link_count(target) + 1
  links_are_live(graph, i, k)
  prove next.is_path(graph)
  prove next.is_linked(graph)
  prove has_true_marks(next.marks, graph)
  prove next.is_thorough(graph, from, to)
  prove next.has_slacks(graph)
}

proof fn leaving_keeps_path(graph: Graph, trail: Trail, slacks: [Int]) {
  spec i = trail.current()

  require trail.is_path(graph),
    trail.is_linked(graph),
    graph.is_valid(),
    graph.has(i),
    trail.last() > 0
  require slacks.size == graph.top()

  claim trail.leaving(slacks).is_path(graph) and trail.leaving(slacks).is_linked(graph)
}

proof fn leaving_is_sound(graph: Graph, trail: Trail, from: Int, to: Int) {
  spec i = trail.current()

  require trail.is_sound(graph, from, to), graph.has(i), trail.depth(i) == trail.last()
  require trail.left(i) == 1, trail.last() > 0

  claim trail.leaving(trail.slacks).is_sound(graph, from, to)

  spec next = trail.leaving(trail.slacks)
  leaving_keeps_path(graph, trail, trail.slacks)
  prove next.is_thorough(graph, from, to)
  prove next.has_slacks(graph)
}

// A write leaves the current record early, and link k of record i leads loosely to it.
proof fn backing_is_sound(
  graph: Graph,
  trail: Trail,
  from: Int,
  to: Int,
  i: Int,
  k: Int,
  slack: Int,
) {
  spec j = trail.current()

  require trail.is_sound(graph, from, to), graph.has(j), trail.depth(j) == trail.last()
  require 0 <= k < graph.link_count(i), trail.follows(i, k), graph.link(i, k) == j
  require trail.depth(i) == trail.last() - 1, slack % 2 == 1, 1 <= slack <= trail.left(j)

  spec next = trail.leaving(with_slack_at(trail.slacks, slot_of(graph, i, k), slack))
  claim next.is_sound(graph, 0, graph.top()) and next.work() <= trail.work()

  leaving_keeps_path(graph, trail, next.slacks)
  prove trail.has_marked(j)
    and trail.left(j) <= graph.link_count(j) + 1
    and trail.slack(graph, i, k) == 0
  prove next.has_slacks(graph)
}

// A loose link gets tighter, or is overwritten by a tight one.
proof fn tightening_is_sound(
  graph: Graph,
  trail: Trail,
  from: Int,
  to: Int,
  i: Int,
  k: Int,
  slack: Int,
) {
  require trail.is_sound(graph, from, to), 0 <= k < graph.link_count(i)
  require slack == 0 or (slack % 2 == 1 and 1 <= slack <= trail.slack(graph, i, k))

  spec next = trail.loosening(slot_of(graph, i, k), slack)
  claim next.is_sound(graph, from, to)

  prove next.is_path(graph)
  prove next.is_thorough(graph, from, to)
  prove next.has_slacks(graph)
}

spec fn Trail.loosening(self, slot: Int, slack: Int) -> Trail {
  require 0 <= slot < @slacks.size, @steps.size > 0

  @changing(0, @left(0), @marks, with_slack_at(@slacks, slot, slack))
}

proof fn sweeping_is_sound(graph: Graph, trail: Trail, to: Int, x: Int) {
  spec i = trail.current()
  spec past = graph.address(x) + graph.size(x)

  require trail.is_sound(graph, graph.address(x), to), graph.has(i), graph.has(x)
  require trail.last() == 0, trail.left(i) == 1

  claim if trail.has_marked(x) {
    (x == i or trail.left(x) == 0)
      and trail.opening(x, graph.link_count(x) + 1).is_sound(graph, past, to)
  } else {
    trail.is_sound(graph, past, to)
  }

  if trail.has_marked(x) {
    spec next = trail.opening(x, graph.link_count(x) + 1)
    prove next.is_path(graph)
    prove next.is_thorough(graph, past, to)
    prove next.has_slacks(graph)
  }
}

// Naming a record that's marked, or that isn't there yet, changes nothing else.
proof fn naming_is_sound(graph: Graph, later: Graph, trail: Trail, from: Int, to: Int, x: Int) {
  require trail.is_path(graph), trail.is_linked(graph), trail.is_thorough(graph, from, to)
  require trail.has_slacks(graph), graph.is_valid(), is_naming(graph, later, x)

  claim trail.is_path(later) and trail.is_linked(later)
  claim trail.is_thorough(later, from, to) and trail.has_slacks(later)
}

spec fn Trail.keeping(self, x: Int) -> Trail {
  require 0 <= x < @steps.size, @marks.size == @steps.size, not @has_marked(x)

  @changing(x, 0, with_mark_at(@marks, x), @slacks)
}

// A write marks record x, and the range to sweep grows to take it in.
proof fn keeping_is_sound(
  graph: Graph,
  later: Graph,
  trail: Trail,
  from: Int,
  to: Int,
  later_from: Int,
  later_to: Int,
  x: Int,
) {
  require trail.is_sound(graph, from, to), graph.has(x), not trail.has_marked(x)
  require is_naming(graph, later, x), later.is_live(x)
  require later_from <= graph.address(x) < later_to,
    from >= to or (later_from <= from and to <= later_to)

  spec next = trail.keeping(x)
  claim next.is_sound(later, later_from, later_to) and trail.depth(x) < 0 and trail.left(x) > 0

  prove next.is_path(graph)
  prove next.is_thorough(graph, later_from, later_to)
  naming_is_sound(graph, later, next, later_from, later_to, x)
  prove has_true_marks(next.marks, later)
}

// A write sets a link that isn't reversed. Its old target and its new one are both marked.
proof fn linking_is_sound(graph: Graph, trail: Trail, from: Int, to: Int, i: Int, k: Int, j: Int) {
  spec later = graph.with_link(i, k, j)

  require trail.is_sound(graph, from, to), 0 <= k < graph.link_count(i), not trail.follows(i, k)
  require graph.has(j),
    graph.is_named(j),
    trail.has_marked(graph.link(i, k)),
    trail.slack(graph, i, k) == 0

  claim trail.is_sound(later, from, to)

  with_link_changes_one_link(graph, i, k, j)
  late_link_keeps_plan(graph, i, k, j)
  prove trail.is_path(later)
  prove trail.is_thorough(later, from, to)
  prove trail.has_slacks(later)
}

proof fn growing_is_sound(
  graph: Graph,
  trail: Trail,
  from: Int,
  to: Int,
  contents_size: Size,
  link_count: Size,
) {
  spec later = graph.with_record(contents_size, no_links(link_count))

  require trail.is_sound(graph, from, to), graph.is_named(graph.count())

  spec next = trail.growing(later.size(graph.count()))
  claim next.is_sound(later, from, to)

  with_record_adds_one(graph, contents_size, no_links(link_count))
  blank_is_valid(graph, contents_size, link_count)
  late_blank_keeps_plan(graph, contents_size, link_count)
  prove next.is_path(later)
  prove next.is_linked(later)
  prove has_true_marks(next.marks, later)
  prove next.is_thorough(later, from, to)
  prove next.has_slacks(later)
}
