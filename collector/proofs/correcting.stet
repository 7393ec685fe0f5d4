// Why every link ends up with its target's new address, and reads true meanwhile.

part of correcting

import ../../model {
  Cut, Graph, collected_keeps_live_records, links_are_live, record_is_renumbered, renumbered,
  roots_are_live,
}
import ../../stored {
  half, has_contents, has_header, has_old_links, is_kept, with_half, write_is_apart,
}
import ../break_table { entries_are_kept, greatest_shift, is_rising, shift_is_found }
import ../sliding { is_in_place, stored_link }
import ../sorting

// The slots below this one have new addresses.
pub spec fn Corrector.corrected(self) -> Int { @next_slot }

spec fn Corrector.is_in(self, graph: Graph, i: Int) -> Bool {
  graph.is_live(i)
    and graph.new_address(i) + 4 <= @next_slot <= @links_end
    and @next_slot % 2 == 0
    and @links_end == graph.new_address(i) + 4 + 2 * graph.link_count(i)
    and @record_end == graph.new_address(i) + graph.size(i)
}

pub spec fn Corrector.is_new(self) -> Bool {
  @lowest == 0 and @next_slot == 0 and @links_end == 0 and @record_end == 0
}

spec fn Corrector.is_in_a_record(self, graph: Graph) -> Bool {
  opaque
  (@next_slot == 0 and @links_end == 0 and @record_end == 0)
    or any i in 0..graph.count() { @is_in(graph, i) }
}

spec fn Corrector.is_sound(self, model: Model, bytes: [u8]) -> Bool {
  @slider.is_done(model, @next_slot, bytes)
    and is_rising(@slider.table.entries(bytes), @lowest)
    and @next_slot <= @links_end <= @record_end <= @slider.table.start
    and @is_in_a_record(model.graph)
}

// Correcting is under way on this model.
pub spec fn Corrector.holds(self, model: Model, bytes: [u8]) -> Bool {
  @is_sound(model, bytes) and not (@is_at_table() and @slider.next_record == model.graph.top())
}

// A header takes one step and counts as two, which leaves one for moving the record after it. So
// this doesn't depend on the sizes of the records that have been moved, which may yet be shortened.
pub spec fn Corrector.steps_left(self, top: Int) -> Int {
  (top - @next_slot) / 2 + Int(@record_end == @slider.table.start)
}

pub proof fn corrector_starts_well(model: Model, corrector: Corrector, bytes: [u8]) {
  require sorting.is_done(model, corrector.slider, bytes), corrector.is_new()
  claim corrector.holds(model, bytes)
    and corrector.steps_left(model.graph.top()) <= model.graph.top() / 2 + 1
}

// The table turns a live record's old address into its new one, and back.
proof fn link_is_translated(model: Model, corrector: Corrector, bytes: [u8], j: Int) {
  spec graph = model.graph
  spec table = corrector.slider.table
  spec (from, to) = (graph.address(j), graph.new_address(j))

  require corrector.is_sound(model, bytes), graph.is_live(j)

  claim greatest_shift(table.entries(bytes), from, false) == from - to
  claim greatest_shift(table.entries(bytes), to, true) == from - to
  claim from < graph.top()

  shift_is_found(table.entries(bytes), graph, corrector.slider.next_record, table.start, j)
}

spec fn Corrector.new_link(self, bytes: [u8]) -> Int {
  half(bytes, @next_slot)
    - greatest_shift(@slider.table.entries(bytes), half(bytes, @next_slot), false)
}

// Every place that `step` uses is inside the heap.
pub spec fn Corrector.can_step(self, bytes: [u8]) -> Bool {
  size = (4 + half(bytes, @record_end + 2) / 2 * 2 + half(bytes, @record_end) + 3) / 4 * 4
  is_rising(@slider.table.entries(bytes), @lowest)
    and @slider.table.stop() <= bytes.size
    and if @next_slot < @links_end {
      @next_slot + 2 <= bytes.size and @new_link(bytes) >= 0
    } else {
      @record_end + size <= bytes.size
    }
}

// What `step` does.
spec fn Corrector.steps_to(self, before: [u8], next: Corrector, after: [u8]) -> Bool {
  links_end = @record_end + 4 + half(before, @record_end + 2) / 2 * 2
  next.slider == @slider
    and next.lowest == @lowest
    and if @next_slot < @links_end {
      after == with_half(before, @next_slot, @new_link(before))
        and next.next_slot == @next_slot + 2
        and next.links_end == @links_end
        and next.record_end == @record_end
    } else {
      after == before
        and next.next_slot == @record_end + 4
        and next.links_end == links_end
        and next.record_end
          == @record_end + (links_end - @record_end + half(before, @record_end) + 3) / 4 * 4
    }
}

proof fn corrects_well(
  model: Model,
  corrector: Corrector,
  before: [u8],
  next: Corrector,
  after: [u8],
  i: Int,
) {
  spec graph = model.graph
  spec slot = corrector.next_slot
  spec (table, passed) = (corrector.slider.table, corrector.slider.next_record)

  require corrector.holds(model, before), corrector.is_in(graph, i), slot < corrector.links_end

  claim corrector.can_step(before) and slot + 2 <= table.start
  claim if corrector.steps_to(before, next, after) { next.is_sound(model, after) }

  spec k = (slot - graph.new_address(i) - 4) / 2
  prove graph.address(i) < passed
  sliding.link_is_in_place(model, corrector.slider, slot, before, i, k)
  links_are_live(graph, i, k)
  link_is_translated(model, corrector, before, graph.link(i, k))
  prove corrector.new_link(before) == graph.new_address(graph.link(i, k))
  if corrector.steps_to(before, next, after) {
    write_is_apart(model, passed, before, i, slot, corrector.new_link(before))
    entries_are_kept(before, after, slot, slot + 2, table.start, table.count())
    prove every j in 0..graph.count() {
      if is_kept(graph, passed, j) { is_in_place(graph, passed, slot + 2, after, j) }
    } by {
      prove is_in_place(graph, passed, slot, before, j)
    }
  }
}

// The first live record from i on, or the count if there's none.
spec fn next_live(graph: Graph, i: Int) -> Int {
  opaque

  require 0 <= i <= graph.count()
  decreases graph.count() - i
  claim i <= result <= graph.count() and (result == graph.count() or graph.is_live(result))
  claim graph.new_address(result) == graph.new_address(i)

  if i == graph.count() or graph.is_live(i) { i } else { next_live(graph, i + 1) }
}

// The corrector has dealt with every link of the records before i.
spec fn Corrector.is_before(self, graph: Graph, i: Int) -> Bool {
  0 <= i <= graph.count()
    and @record_end == graph.new_address(i)
    and @next_slot == @links_end <= @record_end
    and every j in 0..graph.count() {
      if graph.is_live(j) and graph.new_address(j) < @record_end {
        graph.new_address(j) + 4 + 2 * graph.link_count(j) <= @next_slot
      }
    }
}

proof fn goes_on_well(
  model: Model,
  corrector: Corrector,
  bytes: [u8],
  next: Corrector,
  after: [u8],
  from: Int,
) {
  spec graph = model.graph
  spec (table, passed) = (corrector.slider.table, corrector.slider.next_record)

  require corrector.holds(model, bytes),
    corrector.is_before(graph, from),
    not corrector.is_at_table()

  claim corrector.can_step(bytes)
  claim if corrector.steps_to(bytes, next, after) {
    next.is_sound(model, after) and next.next_slot >= corrector.next_slot + 2
  }

  spec i = next_live(graph, from)
  prove break_table.is_boundary(graph, passed, table.start)
  prove table.start <= graph.new_top()
  prove graph.is_live(i) and graph.address(i) < passed
  prove graph.new_address(i) + graph.size(i) <= table.start
  prove is_in_place(graph, passed, corrector.next_slot, bytes, i)
    and has_header(graph, i, bytes, corrector.record_end, false)
  if corrector.steps_to(bytes, next, after) {
    prove every j in 0..graph.count() {
      if is_kept(graph, passed, j) { is_in_place(graph, passed, next.next_slot, bytes, j) }
    } by {
      prove is_in_place(graph, passed, corrector.next_slot, bytes, j)
    }

    prove next.slider.is_slid(model, next.next_slot, bytes)
  }
}

pub proof fn corrector_steps_well(
  model: Model,
  corrector: Corrector,
  before: [u8],
  next: Corrector,
  after: [u8],
) {
  spec graph = model.graph
  spec is_well = corrector.can_step(before)
    and if corrector.steps_to(before, next, after) {
      next.is_sound(model, after) and next.next_slot >= corrector.next_slot + 2
    }

  require corrector.holds(model, before), not corrector.is_at_table()

  claim is_well

  if corrector.record_end == 0 { goes_on_well(model, corrector, before, next, after, 0) }
  prove every i in 0..graph.count() {
    if corrector.is_in(graph, i) { is_well }
  } by {
    if corrector.next_slot < corrector.links_end {
      corrects_well(model, corrector, before, next, after, i)
    } else {
      goes_on_well(model, corrector, before, next, after, i + 1)
    }
  }
}

pub proof fn corrector_has_steps(model: Model, corrector: Corrector, bytes: [u8]) {
  require corrector.holds(model, bytes)
  claim 0 < corrector.steps_left(model.graph.top()) <= model.graph.top()
}

// The record after the table is live, and so can be moved.
pub proof fn corrector_can_slide(model: Model, corrector: Corrector, bytes: [u8]) {
  spec slider = corrector.slider

  require corrector.holds(model, bytes), corrector.is_at_table()

  claim slider.can_step(bytes) and half(bytes, slider.next_record + 2) % 2 == 1
  claim model.graph.is_live(model.graph.number_at(slider.next_record))

  sliding.next_record_is_whole(model, slider, corrector.next_slot, bytes)
}

// What `slide_next` does.
spec fn Corrector.slides_to(self, before: [u8], next: Corrector, after: [u8]) -> Bool {
  table = @slider.table
  @slider.moves(before, next.slider, after)
    and next.next_slot == @next_slot
    and next.links_end == @links_end
    and next.record_end == @record_end
    and next.lowest == break_table.turned_index(
      @lowest,
      table.turns_to_pass(@slider.next_record, next.slider.next_record - @slider.next_record),
      table.count(),
    )
}

proof fn slides_well(
  model: Model,
  corrector: Corrector,
  before: [u8],
  next: Corrector,
  after: [u8],
) {
  spec graph = model.graph
  spec slider = corrector.slider

  require corrector.holds(model, before),
    corrector.is_at_table(),
    corrector.slides_to(before, next, after)

  claim next.holds(model, after) and stored.differ_within(before, after, 0, graph.top())
  claim next.steps_left(graph.top()) < corrector.steps_left(graph.top())

  corrector_can_slide(model, corrector, before)
  sliding.moves_well(model, corrector.next_slot, slider, before, next.slider, after)
  break_table.turned_table_rises(
    slider.table.entries(before),
    next.slider.table.entries(after),
    corrector.lowest,
    slider.table.turns_to_pass(slider.next_record, next.slider.next_record - slider.next_record),
  )
  prove next.is_in_a_record(graph)
}

proof fn ends_well(model: Model, corrector: Corrector, bytes: [u8]) {
  spec graph = model.graph
  spec table = corrector.slider.table

  require corrector.is_sound(model, bytes), corrector.is_at_table()
  require corrector.slider.next_record == graph.top()

  claim stored.holds(model.collected(), bytes) and table.start == graph.collected().top()

  break_table.boundaries_rise(graph, graph.top(), graph.new_top(), graph.top(), table.start)
  prove table.start == graph.new_top() and has_contents(model, graph.top(), bytes)
  collected_keeps_live_records(graph)

  prove every i in 0..graph.count() {
    if graph.is_live(i) {
      has_header(graph.collected(), i, bytes, graph.new_address(i), false)
        and has_old_links(graph.collected(), i, bytes, graph.new_address(i))
    }
  } by {
    prove is_in_place(graph, graph.top(), corrector.next_slot, bytes, i)
    prove graph.new_address(i) + 4 + 2 * graph.link_count(i) <= corrector.next_slot
  }
}

// What `true_link` returns, or -1 if it would find the heap damaged.
pub spec fn Corrector.found_link(self, bytes: [u8], slot: Int) -> Int {
  opaque
  target = half(bytes, slot)
  if not (0 <= slot <= bytes.size - 2
      and @slider.table.stop() <= bytes.size
      and is_rising(@slider.table.entries(bytes), @lowest)) {
    return -1
  }

  found = if slot < @next_slot {
    target + greatest_shift(@slider.table.entries(bytes), target, true)
  } else {
    target
  }

  if found <= bytes.size { found } else { -1 }
}

pub proof fn corrector_can_read(model: Model, corrector: Corrector, bytes: [u8], i: Int, k: Int) {
  spec graph = model.graph
  spec slot = stored.place(graph, corrector.slider.next_record, i) + 4 + 2 * k

  require corrector.holds(model, bytes), graph.is_live(i), 0 <= k < graph.link_count(i)

  claim corrector.found_link(bytes, slot) == graph.address(graph.link(i, k))

  sliding.link_is_in_place(model, corrector.slider, corrector.next_slot, bytes, i, k)
  links_are_live(graph, i, k)
  link_is_translated(model, corrector, bytes, graph.link(i, k))
}

// What `set_link` stores, or -1 if it would find the heap damaged.
pub spec fn Corrector.link_to(self, bytes: [u8], slot: Int, target: Int) -> Int {
  entries = @slider.table.entries(bytes)
  if not (@slider.table.stop() <= bytes.size and is_rising(entries, @lowest)) { return -1 }
  if slot < @next_slot { target - greatest_shift(entries, target, false) } else { target }
}

pub proof fn corrector_can_link(
  model: Model,
  corrector: Corrector,
  bytes: [u8],
  slot: Int,
  j: Int,
) {
  spec graph = model.graph

  require corrector.holds(model, bytes), graph.is_live(j)

  claim corrector.link_to(bytes, slot, graph.address(j))
    == stored_link(graph, corrector.next_slot, slot, j)

  link_is_translated(model, corrector, bytes, j)
}

pub proof fn corrector_still_holds(
  corrector: Corrector,
  model: Model,
  before: [u8],
  later: Model,
  after: [u8],
) {
  require corrector.holds(model, before),
    corrector.slider.carries_over(corrector.next_slot, model, before, later, after)

  claim corrector.holds(later, after)

  sliding.slider_stays_done(corrector.slider, corrector.next_slot, model, before, later, after)
  prove every i in 0..model.graph.count() {
    if corrector.is_in(model.graph, i) { corrector.is_in(later.graph, i) }
  }
}

pub proof fn corrector_allows_gap(model: Model, corrector: Corrector, bytes: [u8], i: Int) {
  spec (graph, later) = (model.graph, model.graph.with_gap(i))

  require corrector.holds(model, bytes), graph.has(i)

  claim corrector.holds(model.with_gap(i), bytes)

  sliding.slid_heap_allows_gap(model, corrector.slider, corrector.next_slot, bytes, i)
  prove every x in 0..graph.count() {
    if corrector.is_in(graph, x) { corrector.is_in_a_record(later) }
  } by {
    record_is_renumbered(graph, i, renumbered(i, x))
  }
}

// What `cut_off` does with an offcut from `start` to `end`, apart from what it leaves to the
// slider.
pub spec fn Corrector.cuts(self, next: Corrector, start: Int, end: Int) -> Bool {
  next.lowest == @lowest
    and next.next_slot == @next_slot
    and next.links_end == @links_end
    and next.record_end == if @record_end == end { start } else { @record_end }
}

pub proof fn corrector_allows_cut(
  cut: Cut,
  corrector: Corrector,
  before: [u8],
  resized: [u8],
  next: Corrector,
  after: [u8],
  found: Offcut?,
) {
  spec (graph, later, i) = (cut.model.graph, cut.graph(), cut.record)
  spec (slider, table) = (corrector.slider, corrector.slider.table)
  spec start = stored.offcut_start(cut, slider.next_record)
  spec end = start + cut.size()

  require corrector.holds(cut.model, before), corrector.cuts(next, start, end)
  require slider.is_cutting(cut, corrector.next_slot, before, resized)
  require slider.finishes_cut(cut, resized, next.slider, after, found, true)

  claim next.holds(cut.done(), after)
  claim (next.record_end == next.slider.table.start) == (corrector.record_end == table.start)
    or next.record_end < next.slider.table.start

  model.cut_is_made(graph, i, cut.contents_size)
  model.offcut_is_made(graph, later, i)
  sliding.cut_is_beside_table(cut, slider, corrector.next_slot, before, resized)

  // The corrector is in this record, or wholly before or after it.
  spec is_beside = corrector.record_end <= start - later.size(i)
    or (corrector.record_end >= end and (corrector.links_end <= start or corrector.next_slot > end))

  prove is_beside
  sliding.slid_heap_allows_cut(
    cut, slider, corrector.next_slot, before, resized, next.slider, after, found, true,
  )
  break_table.same_order_rises(
    table.entries(before),
    next.slider.table.entries(after),
    corrector.lowest,
    later,
    next.slider.next_record,
    next.slider.table.start,
  )
  prove every x in 0..graph.count() {
    if corrector.is_in(graph, x) { next.is_in_a_record(later) }
  } by {
    model.record_outlasts_cut(graph, later, i, x)
  }

  prove next.is_in_a_record(later)
}
