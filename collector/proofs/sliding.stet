// Why sliding packs the live records, keeps the table true, and always has room for it.

part of sliding

import ../../model {
  Graph, blank_is_valid, has_same_plan, late_blank_keeps_plan, late_link_keeps_plan,
  naming_keeps_more, no_links, with_link_changes_one_link, with_record_adds_one,
}
import ../../stored {
  differ_within, fits, half, has_contents, has_header, is_kept, is_moved, is_readable, place,
  with_half,
}
import ../break_table {
  dead_record_is_passed, entries_are_kept, has_hole_added, is_turned, live_record_is_passed,
  order_is_ignored, record_is_located, table_stays_true,
}
import ../marking

// What a slot holds for a link to record j, once the slots below `corrected` have new addresses.
pub spec fn stored_link(graph: Graph, corrected: Int, slot: Int, j: Int) -> Int {
  if slot < corrected { graph.new_address(j) } else { graph.address(j) }
}

// Record i is in its place with its links, and is marked if it's live and still to come.
pub spec fn is_in_place(graph: Graph, passed: Int, corrected: Int, bytes: [u8], i: Int) -> Bool {
  opaque
  at = place(graph, passed, i)
  has_header(graph, i, bytes, at, graph.address(i) >= passed and graph.is_live(i))
    and every k in 0..graph.link_count(i) {
      half(bytes, at + 4 + 2 * k) == stored_link(graph, corrected, at + 4 + 2 * k, graph.link(i, k))
    }
}

// The live records that it has passed are packed, the table describes them, and the rest are
// untouched. This holds from the start of sliding to the end of the collection.
pub spec fn Slider.is_slid(self, model: Model, corrected: Int, bytes: [u8]) -> Bool {
  opaque

  claim if result {
    fits(model.graph, bytes)
      and @next_record <= model.graph.top()
      and corrected <= @table.start
      and @table.holds(model.graph, @next_record, bytes)
  }

  graph = model.graph
  fits(graph, bytes)
    and has_contents(model, @next_record, bytes)
    and @next_record <= graph.top()
    and corrected <= @table.start
    and @table.holds(graph, @next_record, bytes)
    and every i in 0..graph.count() {
      if is_kept(graph, @next_record, i) { is_in_place(graph, @next_record, corrected, bytes, i) }
    }
}

pub spec fn Slider.passed(self) -> Int { @next_record }

pub spec fn Slider.is_new(self) -> Bool {
  @next_record == 0 and @table.start == 0 and @table.stop() == 0
}

// Sliding is under way on this model.
pub spec fn Slider.holds(self, model: Model, bytes: [u8]) -> Bool {
  @is_slid(model, 0, bytes) and @next_record < model.graph.top()
}

// Sliding is over, apart from any records that have been added since.
pub spec fn Slider.is_done(self, model: Model, corrected: Int, bytes: [u8]) -> Bool {
  @is_slid(model, corrected, bytes) and model.graph.has_no_hole_from(@next_record)
}

pub proof fn slider_starts_well(model: Model, bytes: [u8], slider: Slider) {
  require marking.is_done(model, bytes), slider.is_new()
  claim slider.holds(model, bytes)
}

pub proof fn next_record_is_whole(model: Model, slider: Slider, corrected: Int, bytes: [u8]) {
  spec graph = model.graph
  spec record = slider.next_record
  spec i = graph.number_at(record)

  require slider.is_slid(model, corrected, bytes), record < graph.top()

  claim i >= 0
    and graph.new_address(i) == slider.table.start
    and has_header(graph, i, bytes, record, graph.is_live(i))
  claim record + graph.size(i) <= graph.top() and slider.can_step(bytes)
}

proof fn other_is_untouched(
  graph: Graph,
  corrected: Int,
  before: [u8],
  after: [u8],
  i: Int,
  j: Int,
) {
  spec record = graph.address(i)
  spec passed = record + graph.size(i)

  require graph.has(i),
    is_kept(graph, passed, j),
    j != i,
    differ_within(before, after, graph.new_address(i), passed)

  claim is_kept(graph, record, j)
  claim if is_in_place(graph, record, corrected, before, j) {
    is_in_place(graph, passed, corrected, after, j)
  }
}

// What `step` does with a dead record.
spec fn Slider.drops(self, before: [u8], next: Slider, after: [u8]) -> Bool {
  next.table.start == @table.start
    and next.table.stop() <= next.next_record
    and differ_within(before, after, @table.start, next.next_record)
    and has_hole_added(
      @table.entries(before),
      next.table.entries(after),
      @next_record,
      next.next_record,
      @table.start,
    )
}

proof fn drops_well(model: Model, slider: Slider, before: [u8], next: Slider, after: [u8]) {
  spec graph = model.graph
  spec i = graph.number_at(slider.next_record)
  spec passed = next.next_record

  require slider.holds(model, before), slider.drops(before, next, after)
  require not graph.is_live(i), passed == slider.next_record + graph.size(i)

  claim next.is_slid(model, 0, after)

  next_record_is_whole(model, slider, 0, before)
  dead_record_is_passed(slider.table.entries(before), next.table.entries(after), graph, i)
  prove has_contents(model, slider.next_record, before)
  prove every j in 0..graph.count() {
    if is_kept(graph, passed, j) { is_in_place(graph, passed, 0, after, j) }
  } by {
    other_is_untouched(graph, 0, before, after, i, j)
  }
}

// The size of the next record, by its header.
spec fn Slider.next_size(self, bytes: [u8]) -> Int {
  (4 + half(bytes, @next_record + 2) / 2 * 2 + half(bytes, @next_record) + 3) / 4 * 4
}

// What `step` does with a live record.
pub spec fn Slider.moves(self, before: [u8], next: Slider, after: [u8]) -> Bool {
  size = next.next_record - @next_record
  unmarked = with_half(before, @next_record + 2, half(before, @next_record + 2) - 1)
  size == @next_size(before)
    and next.table.start == @table.start + size
    and next.table.stop() == @table.stop() + size
    and differ_within(unmarked, after, @table.start, next.next_record)
    and is_moved(unmarked, after, @next_record, @table.start, size)
    and is_permutation(next.table.entries(after), @table.entries(unmarked))
    and is_turned(
      @table.entries(unmarked),
      next.table.entries(after),
      @table.turns_to_pass(@next_record, size),
    )
}

pub proof fn moves_well(
  model: Model,
  corrected: Int,
  slider: Slider,
  before: [u8],
  next: Slider,
  after: [u8],
) {
  spec graph = model.graph
  spec record = slider.next_record
  spec i = graph.number_at(record)
  spec passed = next.next_record

  require slider.is_slid(model, corrected, before), slider.moves(before, next, after)
  require graph.is_live(i)

  claim next.is_slid(model, corrected, after) and differ_within(before, after, 0, graph.top())
  claim is_turned(
    slider.table.entries(before),
    next.table.entries(after),
    slider.table.turns_to_pass(record, passed - record),
  )

  next_record_is_whole(model, slider, corrected, before)
  prove passed == record + graph.size(i)
  spec unmarked = with_half(before, record + 2, half(before, record + 2) - 1)
  entries_are_kept(
    before,
    unmarked,
    record + 2,
    record + 4,
    slider.table.start,
    slider.table.count(),
  )
  live_record_is_passed(slider.table.entries(before), graph, i)
  order_is_ignored(
    slider.table.entries(before),
    next.table.entries(after),
    graph,
    passed,
    next.table.start,
  )
  prove differ_within(before, after, slider.table.start, passed)
  prove has_contents(model, record, before) and is_in_place(graph, record, corrected, before, i)
  prove has_contents(model, passed, after)
  prove every j in 0..graph.count() {
    if is_kept(graph, passed, j) { is_in_place(graph, passed, corrected, after, j) }
  } by {
    if j != i { other_is_untouched(graph, corrected, before, after, i, j) }
  }
}

// The next record is inside the heap, and the table fits below it.
pub spec fn Slider.can_step(self, bytes: [u8]) -> Bool {
  @table.stop() <= @next_record and @next_record + @next_size(bytes) <= bytes.size
}

// All that `locate` relies on.
pub spec fn Slider.can_locate(self, graph: Graph, bytes: [u8], address: Int) -> Bool {
  i = graph.number_at(address)
  address + 4 <= bytes.size
    and if address < @next_record {
      @table.can_locate(bytes, address)
        and break_table.located(@table.entries(bytes), address, @table.start)
          == if graph.is_live(i) { some(graph.new_address(i)) } else { none }
    } else {
      (half(bytes, address + 2) % 2 == 1) == graph.is_live(i)
    }
}

pub proof fn record_is_found(
  model: Model,
  slider: Slider,
  corrected: Int,
  bytes: [u8],
  address: Int,
) {
  spec graph = model.graph
  spec i = graph.number_at(address)

  require slider.is_slid(model, corrected, bytes), i >= 0

  claim slider.can_locate(graph, bytes, address)

  if address < slider.next_record {
    record_is_located(slider.table.entries(bytes), graph, slider.next_record, slider.table.start, i)
  }
}

pub proof fn slid_heap_is_readable(model: Model, slider: Slider, corrected: Int, bytes: [u8]) {
  require slider.is_slid(model, corrected, bytes)
  claim is_readable(model, slider.next_record, bytes)
}

pub proof fn link_is_in_place(
  model: Model,
  slider: Slider,
  corrected: Int,
  bytes: [u8],
  i: Int,
  k: Int,
) {
  spec graph = model.graph
  spec slot = place(graph, slider.next_record, i) + 4 + 2 * k

  require slider.is_slid(model, corrected, bytes), graph.is_live(i), 0 <= k < graph.link_count(i)

  claim half(bytes, slot) == stored_link(graph, corrected, slot, graph.link(i, k))
  claim slot + 2 <= graph.top() and (slot + 2 <= slider.table.start or slot >= slider.next_record)
}

pub proof fn table_is_reordered(model: Model, slider: Slider, before: [u8], after: [u8]) {
  spec graph = model.graph
  spec (table, passed) = (slider.table, slider.next_record)

  require slider.is_slid(model, 0, before), differ_within(before, after, table.start, table.stop())
  require is_permutation(table.entries(after), table.entries(before))

  claim slider.is_slid(model, 0, after)

  order_is_ignored(table.entries(before), table.entries(after), graph, passed, table.start)
}

// A change between two steps has left the table as it was, and still true of the `later` model.
pub spec fn Slider.carries_over(
  self,
  corrected: Int,
  model: Model,
  before: [u8],
  later: Model,
  after: [u8],
) -> Bool {
  @is_slid(later, corrected, after)
    and has_same_plan(model.graph, later.graph)
    and @table.entries(after) == @table.entries(before)
    and after.size == before.size
}

pub proof fn slid_heap_allows_rewrite(
  model: Model,
  slider: Slider,
  corrected: Int,
  i: Int,
  before: [u8],
  after: [u8],
  contents: [u8],
) {
  spec graph = model.graph
  spec (table, passed) = (slider.table, slider.next_record)
  spec start = place(graph, passed, i) + 4 + 2 * graph.link_count(i)

  require slider.is_slid(model, corrected, before),
    stored.is_rewritten(graph, passed, i, before, after, contents)

  claim slider.carries_over(corrected, model, before, model.with_contents(i, contents), after)

  entries_are_kept(before, after, start, start + contents.size, table.start, table.count())
  stored.contents_are_rewritten(model, passed, i, before, after, contents)
  prove every j in 0..graph.count() {
    if is_kept(graph, passed, j) { is_in_place(graph, passed, corrected, after, j) }
  }
}

pub proof fn slid_heap_allows_naming(
  model: Model,
  slider: Slider,
  corrected: Int,
  bytes: [u8],
  x: Int,
) {
  spec graph = model.graph
  spec later = model.naming([x])
  spec (table, passed) = (slider.table, slider.next_record)

  require slider.is_slid(model, corrected, bytes), graph.is_live(x) or not graph.has(x)

  claim slider.carries_over(corrected, model, bytes, later, bytes)

  naming_keeps_more(graph, x)
  table_stays_true(table.entries(bytes), graph, later.graph, passed, table.start)
  prove has_contents(model, passed, bytes)
  prove has_contents(later, passed, bytes)
  prove every j in 0..graph.count() {
    if is_kept(later.graph, passed, j) { is_in_place(later.graph, passed, corrected, bytes, j) }
  } by {
    prove is_in_place(graph, passed, corrected, bytes, j)
  }
}

pub proof fn slid_heap_allows_link(
  model: Model,
  slider: Slider,
  corrected: Int,
  before: [u8],
  after: [u8],
  i: Int,
  k: Int,
  target: Int,
) {
  spec graph = model.graph
  spec later = model.with_link(i, k, target)
  spec (table, passed) = (slider.table, slider.next_record)
  spec slot = place(graph, passed, i) + 4 + 2 * k
  spec link = stored_link(graph, corrected, slot, target)

  require slider.is_slid(model, corrected, before), graph.is_live(i), 0 <= k < graph.link_count(i)
  require graph.has(target), graph.is_named(target), after == with_half(before, slot, link)

  claim slider.carries_over(corrected, model, before, later, after)

  link_is_in_place(model, slider, corrected, before, i, k)
  with_link_changes_one_link(graph, i, k, target)
  late_link_keeps_plan(graph, i, k, target)
  entries_are_kept(before, after, slot, slot + 2, table.start, table.count())
  table_stays_true(table.entries(before), graph, later.graph, passed, table.start)
  stored.write_is_apart(model, passed, before, i, slot, link)
  prove has_contents(later, passed, after)
  prove half(after, slot) == link
  stored.other_links_are_kept(graph, passed, before, after, i, k)
  prove every j in 0..graph.count() {
    if is_kept(later.graph, passed, j) { is_in_place(later.graph, passed, corrected, after, j) }
  } by {
    spec at = place(graph, passed, j)
    prove is_kept(graph, passed, j) and is_in_place(graph, passed, corrected, before, j)
    prove place(later.graph, passed, j) == at
    prove every m in 0..graph.link_count(j) {
      half(after, at + 4 + 2 * m)
        == stored_link(later.graph, corrected, at + 4 + 2 * m, later.graph.link(j, m))
    } by {
      prove graph.has(later.graph.link(j, m))
      prove stored_link(later.graph, corrected, at + 4 + 2 * m, later.graph.link(j, m))
        == stored_link(graph, corrected, at + 4 + 2 * m, later.graph.link(j, m))
      if j != i or m != k {
        prove half(after, at + 4 + 2 * m) == half(before, at + 4 + 2 * m)
      }
    }
  }
}

pub proof fn slid_heap_allows_blank(
  model: Model,
  slider: Slider,
  corrected: Int,
  before: [u8],
  after: [u8],
  contents_size: Size,
  link_count: Size,
) {
  spec graph = model.graph
  spec later = model.with_blank(contents_size, link_count)
  spec (table, passed) = (slider.table, slider.next_record)

  require slider.is_slid(model, corrected, before), graph.is_named(graph.count())
  require stored.is_marked_blank(before, after, graph.top(), contents_size, link_count)

  claim slider.carries_over(corrected, model, before, later, after)

  with_record_adds_one(graph, contents_size, no_links(link_count))
  late_blank_keeps_plan(graph, contents_size, link_count)
  stored.late_blank_has_contents(model, passed, before, after, contents_size, link_count)
  entries_are_kept(before, after, graph.top(), later.graph.top(), table.start, table.count())
  table_stays_true(table.entries(before), graph, later.graph, passed, table.start)
  prove is_in_place(later.graph, passed, corrected, after, graph.count())
  prove every j in 0..graph.count() {
    if is_kept(later.graph, passed, j) { is_in_place(later.graph, passed, corrected, after, j) }
  } by {
    prove is_in_place(graph, passed, corrected, before, j)
    prove place(later.graph, passed, j) == place(graph, passed, j)
  }
}

pub proof fn slider_stays_done(
  slider: Slider,
  corrected: Int,
  model: Model,
  before: [u8],
  later: Model,
  after: [u8],
) {
  require slider.is_done(model, corrected, before),
    slider.carries_over(corrected, model, before, later, after)
  claim slider.is_done(later, corrected, after)
}
