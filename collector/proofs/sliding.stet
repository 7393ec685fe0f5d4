// Why sliding packs the live records, keeps the table true, and always has room for it.

part of sliding

import ../../model { Graph }
import ../../stored {
  differ_within, fits, half, has_contents, has_header, has_old_links, is_kept, is_moved,
  is_readable, place, with_half,
}
import ../break_table {
  dead_record_is_passed, describes, empty_table_is_true, has_hole_added, live_record_is_passed,
  order_is_ignored, record_is_located, is_boundary,
}
import ../marking

// Record i is in its place with its old links, and is marked if it's live and still to come.
spec fn is_in_place(graph: Graph, passed: Int, bytes: [u8], i: Int) -> Bool {
  opaque
  has_header(
    graph,
    i,
    bytes,
    place(graph, passed, i),
    graph.address(i) >= passed and graph.is_live(i),
  ) and has_old_links(graph, i, bytes, place(graph, passed, i))
}

// The live records below `passed` are packed, the table describes them, and the rest are untouched.
pub spec fn is_slid(model: Model, passed: Int, table: BreakTable, bytes: [u8]) -> Bool {
  opaque
  graph = model.graph
  fits(graph, bytes)
    and has_contents(model, passed, bytes)
    and passed <= graph.top()
    and table.holds(graph, passed, bytes)
    and every i in 0..graph.count() {
      if is_kept(graph, passed, i) { is_in_place(graph, passed, bytes, i) }
    }
}

pub spec fn Slider.passed(self) -> Int { @next_record }

pub spec fn Slider.is_new(self) -> Bool {
  @next_record == 0 and @table.start == 0 and @table.stop() == 0
}

// Sliding is under way on this model.
pub spec fn Slider.holds(self, model: Model, bytes: [u8]) -> Bool {
  is_slid(model, @next_record, @table, bytes) and @next_record < model.graph.top()
}

pub proof fn slider_starts_well(model: Model, bytes: [u8], slider: Slider) {
  require marking.is_done(model, bytes), slider.is_new()
  claim slider.holds(model, bytes)
}

proof fn next_record_is_whole(model: Model, slider: Slider, bytes: [u8]) {
  spec graph = model.graph
  spec record = slider.next_record
  spec i = graph.number_at(record)

  require slider.holds(model, bytes)

  claim i >= 0
    and graph.new_address(i) == slider.table.start
    and has_header(graph, i, bytes, record, graph.is_live(i))
  claim slider.table.holds(graph, record, bytes)
    and record + graph.size(i) <= graph.top() <= bytes.size
}

proof fn other_is_untouched(graph: Graph, before: [u8], after: [u8], i: Int, j: Int) {
  spec record = graph.address(i)
  spec passed = record + graph.size(i)

  require graph.has(i),
    is_kept(graph, passed, j),
    j != i,
    differ_within(before, after, graph.new_address(i), passed)

  claim is_kept(graph, record, j)
  claim if is_in_place(graph, record, before, j) { is_in_place(graph, passed, after, j) }
}

// What `step` does with a dead record.
spec fn Slider.drops(self, before: [u8], next: Slider, after: [u8]) -> Bool {
  next.table.start == @table.start
    and next.table.stop() <= next.next_record
    and differ_within(before, after, @table.start, next.next_record)
    and has_hole_added(
      @table.entries(before),
      next.table.entries(after),
      @next_record,
      next.next_record,
      @table.start,
    )
}

proof fn drops_well(model: Model, slider: Slider, before: [u8], next: Slider, after: [u8]) {
  spec graph = model.graph
  spec i = graph.number_at(slider.next_record)
  spec passed = next.next_record

  require slider.holds(model, before), slider.drops(before, next, after)
  require not graph.is_live(i), passed == slider.next_record + graph.size(i)

  claim is_slid(model, passed, next.table, after)

  next_record_is_whole(model, slider, before)
  dead_record_is_passed(slider.table.entries(before), next.table.entries(after), graph, i)
  prove has_contents(model, slider.next_record, before)
  prove has_contents(model, passed, after)
  prove every j in 0..graph.count() {
    if is_kept(graph, passed, j) { is_in_place(graph, passed, after, j) }
  }
}

// What `step` does with a live record.
spec fn Slider.moves(self, before: [u8], next: Slider, after: [u8]) -> Bool {
  size = next.next_record - @next_record
  unmarked = with_half(before, @next_record + 2, half(before, @next_record + 2) - 1)
  next.table.start == @table.start + size
    and next.table.stop() == @table.stop() + size
    and differ_within(unmarked, after, @table.start, next.next_record)
    and is_moved(unmarked, after, @next_record, @table.start, size)
    and is_permutation(next.table.entries(after), @table.entries(unmarked))
}

proof fn moves_well(model: Model, slider: Slider, before: [u8], next: Slider, after: [u8]) {
  spec graph = model.graph
  spec record = slider.next_record
  spec i = graph.number_at(record)
  spec passed = next.next_record

  require slider.holds(model, before), slider.moves(before, next, after)
  require graph.is_live(i), passed == record + graph.size(i)

  claim is_slid(model, passed, next.table, after)

  next_record_is_whole(model, slider, before)
  live_record_is_passed(slider.table.entries(before), graph, i)
  order_is_ignored(
    slider.table.entries(before),
    next.table.entries(after),
    graph,
    passed,
    next.table.start,
  )
  prove differ_within(before, after, slider.table.start, passed)
  prove has_contents(model, record, before) and is_in_place(graph, record, before, i)
  prove has_contents(model, passed, after)
  prove every j in 0..graph.count() {
    if is_kept(graph, passed, j) { is_in_place(graph, passed, after, j) }
  } by {
    if j != i { other_is_untouched(graph, before, after, i, j) }
  }
}

// The next record is inside the heap, and the table fits below it.
pub spec fn Slider.can_step(self, bytes: [u8]) -> Bool {
  size = (4 + half(bytes, @next_record + 2) / 2 * 2 + half(bytes, @next_record) + 3) / 4 * 4
  @table.stop() <= @next_record and @next_record + size <= bytes.size
}

pub proof fn slider_can_step(model: Model, slider: Slider, bytes: [u8]) {
  require slider.holds(model, bytes)
  claim slider.can_step(bytes)

  next_record_is_whole(model, slider, bytes)
}

pub proof fn slid_heap_is_readable(model: Model, passed: Int, table: BreakTable, bytes: [u8]) {
  spec graph = model.graph

  require is_slid(model, passed, table, bytes)

  claim is_readable(model, passed, bytes)
    and table.holds(graph, passed, bytes)
    and passed <= graph.top()
  claim every i in 0..graph.count() {
    if is_kept(graph, passed, i) {
      has_header(
        graph,
        i,
        bytes,
        place(graph, passed, i),
        graph.address(i) >= passed and graph.is_live(i),
      ) and has_old_links(graph, i, bytes, place(graph, passed, i))
    }
  }
}

// What a search for a record that has been passed gives, and that the search is safe.
pub proof fn passed_record_is_located(
  model: Model,
  passed: Int,
  table: BreakTable,
  bytes: [u8],
  address: Int,
) {
  spec graph = model.graph
  spec i = graph.number_at(address)

  require is_slid(model, passed, table, bytes), i >= 0, address < passed

  claim table.start % 4 == 0 and table.can_locate(bytes, address)
  claim break_table.located(table.entries(bytes), address, table.start)
    == if graph.is_live(i) { some(graph.new_address(i)) } else { none }

  slid_heap_is_readable(model, passed, table, bytes)
  record_is_located(table.entries(bytes), graph, passed, table.start, i)
}

pub proof fn table_is_reordered(model: Model, table: BreakTable, before: [u8], after: [u8]) {
  spec graph = model.graph

  require is_slid(model, graph.top(), table, before),
    differ_within(before, after, table.start, table.stop())
  require is_permutation(table.entries(after), table.entries(before))

  claim is_slid(model, graph.top(), table, after)

  order_is_ignored(table.entries(before), table.entries(after), graph, graph.top(), table.start)
}

pub proof fn slid_heap_allows_rewrite(
  model: Model,
  passed: Int,
  table: BreakTable,
  i: Int,
  before: [u8],
  after: [u8],
  contents: [u8],
) {
  spec graph = model.graph
  spec start = place(graph, passed, i) + 4 + 2 * graph.link_count(i)

  require is_slid(model, passed, table, before),
    stored.is_rewritten(graph, passed, i, before, after, contents)

  claim is_slid(model.with_contents(i, contents), passed, table, after)
    and table.entries(after) == table.entries(before)

  break_table.entries_are_kept(
    before,
    after,
    start,
    start + contents.size,
    table.start,
    table.count(),
  )
}
