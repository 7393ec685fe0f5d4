// Why a record can be shortened at any time from the start of sliding to the end of the collection.

part of sliding

import ../../model {
  Cut, cut_is_made, former, gap_keeps_graph, link_is_renumbered, link_outlasts_cut, offcut_is_made,
  record_has_edges, record_is_at_edge, record_is_renumbered, record_outlasts_cut, saved,
}
import ../../stored { is_clear, is_split, is_trimmed, offcut_start, with_mark }
import ../break_table { can_close_up, describes, end_of_hole, has_same_order, is_closed_up }

pub proof fn slid_heap_allows_gap(
  model: Model,
  slider: Slider,
  corrected: Int,
  bytes: [u8],
  i: Int,
) {
  spec (graph, later) = (model.graph, model.graph.with_gap(i))
  spec (table, passed) = (slider.table, slider.next_record)

  require slider.is_slid(model, corrected, bytes), graph.has(i)

  claim slider.is_slid(model.with_gap(i), corrected, bytes) and later.top() == graph.top()
  claim if graph.has_no_hole_from(passed) { later.has_no_hole_from(passed) } by {
    prove every j in 0..later.count() {
      if later.has(j) and later.address(j) >= passed { later.is_live(j) }
    } by {
      record_is_renumbered(graph, i, j)
    }
  }

  gap_keeps_graph(graph, i)
  stored.gap_keeps_contents(model, passed, bytes, i)
  break_table.table_allows_gap(table.entries(bytes), graph, passed, table.start, i)
  prove every j in 0..later.count() {
    if is_kept(later, passed, j) { is_in_place(later, passed, corrected, bytes, j) }
  } by {
    spec at = place(later, passed, j)
    record_is_renumbered(graph, i, j)
    prove is_in_place(graph, passed, corrected, bytes, former(i, j))
    prove every k in 0..later.link_count(j) {
      half(bytes, at + 4 + 2 * k) == stored_link(later, corrected, at + 4 + 2 * k, later.link(j, k))
    } by {
      link_is_renumbered(graph, i, j, k)
    }
  }
}

// This is the offcut that the cut makes.
pub spec fn is_offcut(offcut: Offcut, cut: Cut, passed: Int) -> Bool {
  graph = cut.model.graph
  offcut.start == offcut_start(cut, passed)
    and offcut.old_end() == graph.address(cut.record) + graph.size(cut.record)
    and offcut.size == cut.size()
    and offcut.is_last == graph.is_last(cut.record)
}

// The table moves down over an offcut that ends here. It's late once sliding is over.
spec fn Slider.closes_up(self, end: Int, top: Int, is_late: Bool) -> Bool {
  end == @table.start and (not is_late or @next_record == top)
}

// An offcut that ends here, and used to end there, has to wait for the next collection.
pub spec fn Slider.leaves_offcut(self, end: Int, old_end: Int, top: Int, is_late: Bool) -> Bool {
  if old_end > @next_record {
    is_late and old_end != top
  } else {
    not @closes_up(end, top, is_late)
  }
}

// All that `cut_off` and `cut_off_late` rely on.
pub spec fn Slider.can_cut(self, bytes: [u8], offcut: Offcut) -> Bool {
  entries = @table.entries(bytes)
  @table.stop() <= @next_record <= bytes.size
    and offcut.end() <= bytes.size
    and if offcut.end() == @table.start {
      can_close_up(entries, offcut.old_start, offcut.size)
        and offcut.start % 4 == 0
        and offcut.old_start % 4 == 0
        and offcut.size % 4 == 0
        and offcut.old_end() <= @next_record
        and if offcut.old_end() == @next_record {
          every entry in entries { end_of_hole(entry) <= offcut.old_start }
        }
    }
}

// What they do.
pub spec fn Slider.cuts(
  self,
  before: [u8],
  next: Slider,
  after: [u8],
  top: Int,
  offcut: Offcut,
  is_late: Bool,
) -> Bool {
  if not @closes_up(offcut.end(), top, is_late) {
    is_marked = is_late and offcut.old_start >= @next_record and not offcut.is_last
    return next == self
      and after == if is_marked { with_mark(before, offcut.start) } else { before }
  }

  (entries, later) = (@table.entries(before), next.table.entries(after))
  next.table.start == offcut.start
    and next.next_record
      == (if is_late and offcut.is_last { offcut.old_start } else { @next_record })
    and next.table.stop() <= next.next_record
    and differ_within(before, after, offcut.start, @table.stop())
    and if not is_late and offcut.old_end() == @next_record {
      has_hole_added(entries, later, offcut.old_start, offcut.old_end(), offcut.start)
    } else {
      is_closed_up(entries, later, offcut.old_start, offcut.size)
    }
}

// A live record has been given its new size, and `resized` has any offcut's header.
pub spec fn Slider.is_cutting(self, cut: Cut, corrected: Int, before: [u8], resized: [u8]) -> Bool {
  @is_slid(cut.model, corrected, before)
    and cut.model.graph.is_live(cut.record)
    and stored.can_cut(cut, @next_record, before)
    and is_split(cut, @next_record, before, resized, false)
}

// The record is wholly below the table or wholly above it.
pub proof fn cut_is_beside_table(
  cut: Cut,
  slider: Slider,
  corrected: Int,
  before: [u8],
  resized: [u8],
) {
  spec (graph, i) = (cut.model.graph, cut.record)
  spec (table, passed) = (slider.table, slider.next_record)
  spec (at, start) = (stored.cut_place(cut, passed), offcut_start(cut, passed))

  require slider.is_cutting(cut, corrected, before, resized)

  claim table.entries(resized) == table.entries(before) and resized.size == before.size
  claim cut.size() >= 0 and at + 4 + 2 * graph.link_count(i) <= start
  claim if graph.address(i) < passed {
    at + graph.size(i) <= table.start and graph.address(i) + graph.size(i) <= passed
  }

  claim if graph.address(i) < passed and graph.is_last(i) { at + graph.size(i) == table.start }

  prove describes(table.entries(before), graph, passed, table.start)
}

pub proof fn slider_can_cut(
  cut: Cut,
  slider: Slider,
  corrected: Int,
  before: [u8],
  resized: [u8],
  offcut: Offcut,
) {
  spec (graph, later, i) = (cut.model.graph, cut.graph(), cut.record)
  spec (table, passed) = (slider.table, slider.next_record)

  require slider.is_cutting(cut, corrected, before, resized), is_offcut(offcut, cut, passed)

  claim slider.can_cut(resized, offcut)

  cut_is_made(graph, i, cut.contents_size)
  cut_is_beside_table(cut, slider, corrected, before, resized)
  if offcut.end() == table.start {
    break_table.table_can_close_up(table.entries(before), graph, later, passed, table.start, i)
  }
}

// Once the table and any offcut are as they should be, so is every other record.
proof fn cut_is_slid(
  cut: Cut,
  slider: Slider,
  corrected: Int,
  before: [u8],
  next: Slider,
  after: [u8],
  end: Int,
) {
  spec (graph, later, i) = (cut.model.graph, cut.graph(), cut.record)
  spec (passed, now, start) =
    (slider.next_record, next.next_record, offcut_start(cut, slider.next_record))

  require slider.is_slid(cut.model, corrected, before), stored.can_cut(cut, passed, before)
  require is_trimmed(cut, passed, before, after, end), is_clear(cut, passed, end)
  require now == min(passed, later.top()),
    corrected <= next.table.start,
    next.table.holds(later, now, after)
  require corrected == 0
    or saved(graph, later, i) == 0
    or every j in i + 1..graph.count() { not graph.is_live(j) }
  require corrected == 0 or graph.has_no_hole_from(passed)
  require if is_kept(later, now, i + 1) {
    end <= start + 4
      and place(later, now, i + 1) == start
      and has_header(
        later,
        i + 1,
        after,
        start,
        later.address(i + 1) >= now and later.is_live(i + 1),
      )
  }

  claim next.is_slid(cut.done(), corrected, after) and cut.done().graph == later

  cut_is_made(graph, i, cut.contents_size)
  offcut_is_made(graph, later, i)
  stored.contents_are_cut(cut, passed, before, after, end)
  prove every j in 0..later.count() {
    if is_kept(later, now, j) { is_in_place(later, now, corrected, after, j) }
  } by {
    if j != i + 1 {
      spec at = place(graph, passed, j)
      stored.record_is_left(cut, passed, before, after, end, j)
      prove is_in_place(graph, passed, corrected, before, j)
      prove every k in 0..later.link_count(j) {
        half(after, at + 4 + 2 * k)
          == stored_link(later, corrected, at + 4 + 2 * k, later.link(j, k))
      } by {
        link_outlasts_cut(graph, later, i, j, k)
        record_outlasts_cut(graph, later, i, graph.link(j, k))
        prove half(before, at + 4 + 2 * k)
          == stored_link(graph, corrected, at + 4 + 2 * k, graph.link(j, k))
        if at + 4 + 2 * k < corrected { model.links_are_live(graph, j, k) }
      }
    }
  }
}

// The table stays where it is, and any offcut is a record beside the others.
pub proof fn offcut_stays_well(
  cut: Cut,
  slider: Slider,
  corrected: Int,
  before: [u8],
  resized: [u8],
  after: [u8],
) {
  spec (graph, later, i) = (cut.model.graph, cut.graph(), cut.record)
  spec (table, passed, start) =
    (slider.table, slider.next_record, offcut_start(cut, slider.next_record))
  spec is_passed = graph.address(i) < passed
  spec is_left = later.has(i + 1) and graph.is_named(i + 1)

  require slider.is_cutting(cut, corrected, before, resized)
  require cut.size() == 0 or is_left or (not is_passed and (corrected == 0 or graph.is_last(i)))
  require corrected == 0 or graph.has_no_hole_from(passed)
  require after == if is_left and not is_passed { with_mark(resized, start) } else { resized }

  claim slider.is_slid(cut.done(), corrected, after) and cut.done().graph == later
  claim table.entries(after) == table.entries(before) and after.size == before.size

  spec end = start + min(cut.size(), 4)
  cut_is_made(graph, i, cut.contents_size)
  offcut_is_made(graph, later, i)
  cut_is_beside_table(cut, slider, corrected, before, resized)
  if is_left and not is_passed {
    entries_are_kept(resized, after, start + 2, start + 4, table.start, table.count())
  }

  break_table.table_allows_cut(table.entries(before), graph, later, passed, table.start, i)
  prove is_split(cut, passed, before, after, is_left and not is_passed)
  prove is_clear(cut, passed, end)
  cut_is_slid(cut, slider, corrected, before, slider, after, end)
}

proof fn closes_up_well(
  cut: Cut,
  slider: Slider,
  corrected: Int,
  before: [u8],
  resized: [u8],
  next: Slider,
  after: [u8],
  offcut: Offcut,
  is_late: Bool,
) {
  spec (graph, later, i) = (cut.model.graph, cut.graph(), cut.record)
  spec (table, passed) = (slider.table, slider.next_record)

  require slider.is_cutting(cut, corrected, before, resized), is_offcut(offcut, cut, passed)
  require slider.closes_up(offcut.end(), graph.top(), is_late), not graph.is_named(i + 1)
  require slider.cuts(resized, next, after, graph.top(), offcut, is_late)
  require if is_late { corrected <= offcut.start } else { corrected == 0 and passed < graph.top() }

  claim next.is_slid(cut.done(), corrected, after) and cut.done().graph == later
  claim if is_late {
    has_same_order(table.entries(before), next.table.entries(after))
  }

  spec (entries, closed) = (table.entries(before), next.table.entries(after))
  cut_is_made(graph, i, cut.contents_size)
  offcut_is_made(graph, later, i)
  cut_is_beside_table(cut, slider, corrected, before, resized)
  prove graph.address(i) < passed
  break_table.table_can_close_up(entries, graph, later, passed, table.start, i)
  if not is_late and offcut.old_end() == passed {
    prove is_closed_up(entries, entries, offcut.old_start, offcut.size)
    break_table.table_is_closed_up(entries, entries, graph, later, passed, table.start, i)
    dead_record_is_passed(entries, closed, later, i + 1)
  } else {
    break_table.table_is_closed_up(entries, closed, graph, later, passed, table.start, i)
    break_table.closing_keeps_order(entries, closed, offcut.old_start, offcut.size)
  }

  prove next.table.holds(later, next.next_record, after)
  prove every j in i + 1..graph.count() {
    if graph.is_live(j) { graph.address(j) >= passed }
  }

  prove is_trimmed(cut, passed, before, after, table.stop())
  prove is_clear(cut, passed, table.stop())
  prove is_late == false or graph.has_no_hole_from(passed)
  cut_is_slid(cut, slider, corrected, before, next, after, table.stop())
}

// What `shorten` does to the slider and the bytes, once the record has its new size.
pub spec fn Slider.finishes_cut(
  self,
  cut: Cut,
  resized: [u8],
  next: Slider,
  after: [u8],
  found: Offcut?,
  is_late: Bool,
) -> Bool {
  graph = cut.model.graph
  offcut = found else return cut.size() == 0 and next == self and after == resized
  is_offcut(offcut, cut, @next_record)
    and graph.is_named(cut.record + 1)
      == @leaves_offcut(offcut.end(), offcut.old_end(), graph.top(), is_late)
    and @cuts(resized, next, after, graph.top(), offcut, is_late)
}

pub proof fn slid_heap_allows_cut(
  cut: Cut,
  slider: Slider,
  corrected: Int,
  before: [u8],
  resized: [u8],
  next: Slider,
  after: [u8],
  found: Offcut?,
  is_late: Bool,
) {
  spec (graph, later, i) = (cut.model.graph, cut.graph(), cut.record)
  spec (table, passed) = (slider.table, slider.next_record)

  require slider.is_cutting(cut, corrected, before, resized)
  require slider.finishes_cut(cut, resized, next, after, found, is_late)
  require if is_late {
    graph.has_no_hole_from(passed)
  } else {
    corrected == 0 and passed < graph.top()
  }

  require if found is some(offcut) and offcut.end() == table.start { corrected <= offcut.start }

  claim next.is_slid(cut.done(), corrected, after)
    and cut.done().graph == later
    and after.size == before.size
  claim next.next_record == min(passed, later.top())
    and (next.next_record == later.top()) == (passed == graph.top())
  claim if is_late {
    later.has_no_hole_from(next.next_record)
      and has_same_order(table.entries(before), next.table.entries(after))
  }

  cut_is_made(graph, i, cut.contents_size)
  offcut_is_made(graph, later, i)
  cut_is_beside_table(cut, slider, corrected, before, resized)
  if found is some(offcut) and slider.closes_up(offcut.end(), graph.top(), is_late) {
    closes_up_well(cut, slider, corrected, before, resized, next, after, offcut, is_late)
  } else {
    offcut_stays_well(cut, slider, corrected, before, resized, after)
  }

  if is_late {
    prove every j in 0..later.count() {
      if later.has(j) and later.address(j) >= next.next_record { later.is_live(j) }
    } by {
      if j != i + 1 { record_outlasts_cut(graph, later, i, j) }
    }
  }
}

// An offcut only waits if some live record comes after it.
pub proof fn offcut_is_not_left_last(
  model: Model,
  slider: Slider,
  corrected: Int,
  bytes: [u8],
  i: Int,
  is_late: Bool,
) {
  spec (graph, passed) = (model.graph, slider.next_record)
  spec (end, old_end) = (place(graph, passed, i) + graph.size(i), graph.address(i) + graph.size(i))

  require slider.is_slid(model, corrected, bytes), graph.is_live(i)
  require slider.leaves_offcut(end, old_end, graph.top(), is_late),
    not is_late or graph.has_no_hole_from(passed)

  claim graph.new_address(i) + graph.size(i) < graph.new_top()

  prove break_table.is_boundary(graph, passed, slider.table.start)
  if graph.address(i) >= passed or end >= slider.table.start {
    // A record has been added since sliding.
    spec added = max(passed, old_end)
    record_is_at_edge(graph, added, graph.top())
  }
}
