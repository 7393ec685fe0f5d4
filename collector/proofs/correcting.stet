// Why every link ends up with its target's new address, and reads true meanwhile.

part of correcting

import ../../model { Graph, collected_keeps_live_records, links_are_live, roots_are_live }
import ../../stored {
  fits, half, has_contents, has_header, has_old_links, is_at_rest, is_readable, with_half,
  write_is_apart,
}
import ../break_table { entries_are_kept, greatest_shift, is_boundary, is_rising, shift_is_found }
import ../sorting

// Record i is at its new address, and so far just its slots below `next_slot` have been corrected.
spec fn is_corrected(graph: Graph, next_slot: Int, bytes: [u8], i: Int) -> Bool {
  opaque
  has_header(graph, i, bytes, graph.new_address(i), false) and every k in 0..graph.link_count(i) {
    slot = graph.new_address(i) + 4 + 2 * k
    half(bytes, slot)
      == if slot < next_slot {
        graph.new_address(graph.link(i, k))
      } else {
        graph.address(graph.link(i, k))
      }
  }
}

spec fn Corrector.is_in(self, graph: Graph, i: Int) -> Bool {
  graph.is_live(i)
    and graph.new_address(i) + 4 <= @next_slot <= @links_end
    and @next_slot % 2 == 0
    and @links_end == graph.new_address(i) + 4 + 2 * graph.link_count(i)
    and @next_record == graph.new_address(i) + graph.size(i)
}

pub spec fn Corrector.is_new(self) -> Bool {
  @next_slot == 0 and @links_end == 0 and @next_record == 0
}

spec fn Corrector.is_in_a_record(self, graph: Graph) -> Bool {
  opaque
  @is_new() or any i in 0..graph.count() { @is_in(graph, i) }
}

spec fn has_sorted_table(model: Model, table: BreakTable, bytes: [u8]) -> Bool {
  graph = model.graph
  fits(graph, bytes)
    and has_contents(model, graph.top(), bytes)
    and table.start == graph.new_top()
    and table.holds(graph, graph.top(), bytes)
    and is_rising(table.entries(bytes), 0)
}

spec fn Corrector.is_sound(self, model: Model, bytes: [u8]) -> Bool {
  opaque
  graph = model.graph
  has_sorted_table(model, @slider.table, bytes)
    and @is_in_a_record(graph)
    and every i in 0..graph.count() {
      if graph.is_live(i) { is_corrected(graph, @next_slot, bytes, i) }
    }
}

// Correcting is under way on this model.
pub spec fn Corrector.holds(self, model: Model, bytes: [u8]) -> Bool {
  @is_sound(model, bytes) and not @is_at_table()
}

pub spec fn Corrector.steps_left(self) -> Int { (@slider.table.start - @next_slot) / 2 }

pub proof fn corrector_starts_well(model: Model, corrector: Corrector, bytes: [u8]) {
  spec graph = model.graph

  require sorting.is_done(model, corrector.slider.table, bytes), corrector.is_new()

  claim corrector.holds(model, bytes) and corrector.steps_left() <= graph.top() / 2

  sliding.slid_heap_is_readable(model, graph.top(), corrector.slider.table, bytes)
  prove fits(graph, bytes) and has_contents(model, graph.top(), bytes)
  roots_are_live(graph)
  break_table.boundaries_rise(
    graph,
    graph.top(),
    graph.new_top(),
    graph.top(),
    corrector.slider.table.start,
  )
}

// The table turns a live record's old address into its new one, and back.
proof fn link_is_translated(model: Model, table: BreakTable, bytes: [u8], i: Int, k: Int) {
  spec graph = model.graph
  spec from = graph.address(graph.link(i, k))
  spec to = graph.new_address(graph.link(i, k))

  require has_sorted_table(model, table, bytes), graph.is_live(i), 0 <= k < graph.link_count(i)

  claim greatest_shift(table.entries(bytes), from, false) == from - to
  claim greatest_shift(table.entries(bytes), to, true) == from - to
  claim from < graph.top()

  shift_is_found(table.entries(bytes), graph, graph.top(), table.start, graph.link(i, k))
}

spec fn Corrector.new_link(self, bytes: [u8]) -> Int {
  half(bytes, @next_slot)
    - greatest_shift(@slider.table.entries(bytes), half(bytes, @next_slot), false)
}

// Every place that `step` uses is inside the heap.
pub spec fn Corrector.can_step(self, bytes: [u8]) -> Bool {
  size = (4 + half(bytes, @next_record + 2) / 2 * 2 + half(bytes, @next_record) + 3) / 4 * 4
  is_rising(@slider.table.entries(bytes), @lowest)
    and @slider.table.stop() <= bytes.size
    and if @next_slot < @links_end {
      @next_slot + 2 <= bytes.size and @new_link(bytes) >= 0
    } else {
      @next_record + size <= bytes.size
    }
}

// What `step` does.
spec fn Corrector.steps_to(self, before: [u8], next: Corrector, after: [u8]) -> Bool {
  links_end = @next_record + 4 + half(before, @next_record + 2) / 2 * 2
  next.slider == @slider
    and next.lowest == @lowest
    and if @next_slot < @links_end {
      after == with_half(before, @next_slot, @new_link(before))
        and next.next_slot == @next_slot + 2
        and next.links_end == @links_end
        and next.next_record == @next_record
    } else {
      after == before
        and next.next_slot == @next_record + 4
        and next.links_end == links_end
        and next.next_record
          == @next_record + (links_end - @next_record + half(before, @next_record) + 3) / 4 * 4
    }
}

proof fn corrects_well(
  model: Model,
  corrector: Corrector,
  before: [u8],
  next: Corrector,
  after: [u8],
  i: Int,
) {
  spec graph = model.graph
  spec slot = corrector.next_slot

  require corrector.holds(model, before), corrector.is_in(graph, i), slot < corrector.links_end

  claim corrector.can_step(before) and corrector.steps_left() > 0
  claim if corrector.steps_to(before, next, after) { next.is_sound(model, after) }

  spec k = (slot - graph.new_address(i) - 4) / 2
  prove has_sorted_table(model, corrector.slider.table, before)
    and is_corrected(graph, slot, before, i)
  prove graph.new_address(i) + graph.size(i) <= graph.new_top()
  link_is_translated(model, corrector.slider.table, before, i, k)
  prove corrector.new_link(before) == graph.new_address(graph.link(i, k))
  if corrector.steps_to(before, next, after) {
    write_is_apart(model, graph.top(), before, i, slot, corrector.new_link(before))
    entries_are_kept(
      before,
      after,
      slot,
      slot + 2,
      next.slider.table.start,
      next.slider.table.count(),
    )
    prove every j in 0..graph.count() {
      if graph.is_live(j) { is_corrected(graph, slot + 2, after, j) }
    } by {
      prove is_corrected(graph, slot, before, j)
    }

    prove next.is_in(graph, i) and next.is_in_a_record(graph)
  }
}

// The first live record from i on, or the count if there's none.
spec fn next_live(graph: Graph, i: Int) -> Int {
  opaque

  require 0 <= i <= graph.count()
  decreases graph.count() - i
  claim i <= result <= graph.count() and (result == graph.count() or graph.is_live(result))
  claim graph.new_address(result) == graph.new_address(i)

  if i == graph.count() or graph.is_live(i) { i } else { next_live(graph, i + 1) }
}

// The corrector has dealt with every link of the records before i.
spec fn Corrector.is_before(self, graph: Graph, i: Int) -> Bool {
  0 <= i <= graph.count()
    and @next_record == graph.new_address(i)
    and @next_slot == @links_end <= @next_record
    and every j in 0..graph.count() {
      if graph.is_live(j) and graph.new_address(j) < @next_record {
        graph.new_address(j) + 4 + 2 * graph.link_count(j) <= @next_slot
      }
    }
}

proof fn goes_on_well(
  model: Model,
  corrector: Corrector,
  bytes: [u8],
  next: Corrector,
  after: [u8],
  from: Int,
) {
  spec graph = model.graph

  require corrector.holds(model, bytes), corrector.is_before(graph, from)

  claim corrector.can_step(bytes) and corrector.steps_left() > 0
  claim if corrector.steps_to(bytes, next, after) {
    next.is_sound(model, after) and next.next_slot >= corrector.next_slot + 2
  }

  spec i = next_live(graph, from)
  prove has_sorted_table(model, corrector.slider.table, bytes)
  prove graph.is_live(i) and graph.new_address(i) + graph.size(i) <= graph.new_top()
  prove is_corrected(graph, corrector.next_slot, bytes, i)
    and has_header(graph, i, bytes, corrector.next_record, false)
  if corrector.steps_to(bytes, next, after) {
    prove every j in 0..graph.count() {
      if graph.is_live(j) { is_corrected(graph, next.next_slot, bytes, j) }
    } by {
      prove is_corrected(graph, corrector.next_slot, bytes, j)
    }
  }
}

pub proof fn corrector_steps_well(
  model: Model,
  corrector: Corrector,
  before: [u8],
  next: Corrector,
  after: [u8],
) {
  spec graph = model.graph
  spec is_well = corrector.can_step(before)
    and corrector.steps_left() > 0
    and if corrector.steps_to(before, next, after) {
      next.is_sound(model, after) and next.steps_left() < corrector.steps_left()
    }

  require corrector.holds(model, before)

  claim is_well

  if corrector.is_new() { goes_on_well(model, corrector, before, next, after, 0) }
  prove every i in 0..graph.count() {
    if corrector.is_in(graph, i) { is_well }
  } by {
    if corrector.next_slot < corrector.links_end {
      corrects_well(model, corrector, before, next, after, i)
    } else {
      goes_on_well(model, corrector, before, next, after, i + 1)
    }
  }
}

proof fn ends_well(model: Model, corrector: Corrector, bytes: [u8]) {
  spec graph = model.graph

  require corrector.is_sound(model, bytes), corrector.is_at_table()

  claim stored.holds(model.collected(), bytes)
    and corrector.slider.table.start == graph.collected().top()

  prove has_sorted_table(model, corrector.slider.table, bytes) and corrector.is_in_a_record(graph)
  collected_keeps_live_records(graph)

  prove every i in 0..graph.count() {
    if graph.is_live(i) {
      has_header(graph.collected(), i, bytes, graph.new_address(i), false)
        and has_old_links(graph.collected(), i, bytes, graph.new_address(i))
    }
  }
}

// What `old_link` returns, or -1 if it would find the heap damaged.
pub spec fn Corrector.found_link(self, bytes: [u8], slot: Int) -> Int {
  opaque
  target = half(bytes, slot)
  if not (0 <= slot <= bytes.size - 2
      and @slider.table.stop() <= bytes.size
      and is_rising(@slider.table.entries(bytes), @lowest)) {
    return -1
  }

  found = if slot < @next_slot {
    target + greatest_shift(@slider.table.entries(bytes), target, true)
  } else {
    target
  }

  if found <= bytes.size { found } else { -1 }
}

pub proof fn corrector_can_read(model: Model, corrector: Corrector, bytes: [u8]) {
  spec graph = model.graph

  require corrector.holds(model, bytes)

  claim is_readable(model, graph.top(), bytes)
    and corrector.slider.table.holds(graph, graph.top(), bytes)
  claim every i in 0..graph.count() {
    every k in 0..graph.link_count(i) {
      if graph.is_live(i) {
        corrector.found_link(bytes, graph.new_address(i) + 4 + 2 * k)
          == graph.address(graph.link(i, k))
      }
    }
  } by {
    prove has_sorted_table(model, corrector.slider.table, bytes)
      and is_corrected(graph, corrector.next_slot, bytes, i)
    link_is_translated(model, corrector.slider.table, bytes, i, k)
  }
}

pub proof fn corrector_allows_rewrite(
  model: Model,
  corrector: Corrector,
  i: Int,
  before: [u8],
  after: [u8],
  contents: [u8],
) {
  spec graph = model.graph
  spec table = corrector.slider.table
  spec start = graph.new_address(i) + 4 + 2 * graph.link_count(i)

  require corrector.holds(model, before),
    stored.is_rewritten(graph, graph.top(), i, before, after, contents)

  claim corrector.holds(model.with_contents(i, contents), after)

  entries_are_kept(before, after, start, start + contents.size, table.start, table.count())
  stored.contents_are_rewritten(model, graph.top(), i, before, after, contents)
  prove every j in 0..graph.count() {
    if graph.is_live(j) { is_corrected(graph, corrector.next_slot, after, j) }
  }
}
