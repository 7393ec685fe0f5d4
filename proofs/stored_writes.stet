// How a write to the bytes changes the model that they hold.

part of stored

pub proof fn half_is_kept(before: [u8], after: [u8], from: Int, to: Int, at: Int) {
  require differ_within(before, after, from, to), at + 2 <= from or at >= to

  about differ_within(before, after, from, to), half(after, at)
  claim half(after, at) == half(before, at)
}

pub proof fn word_is_kept(before: [u8], after: [u8], from: Int, to: Int, at: Int) {
  require differ_within(before, after, from, to), at + 4 <= from or at >= to

  about differ_within(before, after, from, to), word_at(after, at)
  claim word_at(after, at) == word_at(before, at)
}

pub proof fn byte_is_kept(before: [u8], after: [u8], from: Int, to: Int, at: Int) {
  require differ_within(before, after, from, to), at < from or at >= to

  about differ_within(before, after, from, to), byte(after, at)
  claim byte(after, at) == byte(before, at)
}

pub proof fn link_is_set(model: Model, before: [u8], after: [u8], i: Int, k: Int, target: Int) {
  spec slot = model.graph.address(i) + 4 + 2 * k

  require holds(model, before), 0 <= k < model.graph.link_count(i), model.graph.has(target)
  require differ_within(before, after, slot, slot + 2),
    half(after, slot) == model.graph.address(target)

  claim holds(model.with_link(i, k, target), after)

  spec linked = model.with_link(i, k, target)
  with_link_changes_one_link(model.graph, i, k, target)
  prove is_at_rest(linked.graph, after)
  prove has_contents(linked, 0, after)
}

pub proof fn blank_is_added(
  model: Model,
  before: [u8],
  after: [u8],
  contents_size: Size,
  link_count: Size,
) {
  spec grown = model.with_blank(contents_size, link_count)
  spec top = model.graph.top()
  spec end = top + (4 + 2 * link_count + contents_size + 3) / 4 * 4

  require holds(model, before) or model == empty()
  require end <= before.size <= 65536, differ_within(before, after, top, end)
  require is_blank(after, top, contents_size, link_count)

  claim holds(grown, after) and grown.graph.top() == end

  spec last = model.graph.count()
  with_record_adds_one(model.graph, contents_size, no_links(link_count))
  blank_is_valid(model.graph, contents_size, link_count)
  prove fits(grown.graph, after)

  prove has_old_links(grown.graph, last, after, top)

  prove every i in 0..last {
    if model.graph.has(i) { has_old_links(grown.graph, i, after, grown.graph.address(i)) }
  }

  prove has_contents(grown, 0, after)
}

// A record that's added during a collection has its contents, and leaves the others' alone.
pub proof fn late_blank_has_contents(
  model: Model,
  passed: Int,
  before: [u8],
  after: [u8],
  contents_size: Size,
  link_count: Size,
) {
  spec graph = model.graph
  spec grown = model.with_blank(contents_size, link_count)
  spec top = graph.top()

  require fits(graph, before), has_contents(model, passed, before), passed <= top
  require graph.is_named(graph.count()),
    is_marked_blank(before, after, top, contents_size, link_count)

  claim has_contents(grown, passed, after) and fits(grown.graph, after)
  claim differ_within(before, after, top, grown.graph.top())
  claim grown.graph.top() == top + (4 + 2 * link_count + contents_size + 3) / 4 * 4
  claim every k in 0..link_count { half(after, top + 4 + 2 * k) == 0 }

  with_record_adds_one(graph, contents_size, no_links(link_count))
  blank_is_valid(graph, contents_size, link_count)
  late_blank_keeps_plan(graph, contents_size, link_count)
  prove every i in 0..graph.count() {
    is_kept(grown.graph, passed, i) == is_kept(graph, passed, i)
      and place(grown.graph, passed, i) == place(graph, passed, i)
  }
}

pub proof fn contents_are_rewritten(
  model: Model,
  passed: Int,
  i: Int,
  before: [u8],
  after: [u8],
  contents: [u8],
) {
  require has_contents(model, passed, before),
    is_rewritten(model.graph, passed, i, before, after, contents)
  claim has_contents(model.with_contents(i, contents), passed, after)
}

pub proof fn holds_rewritten(model: Model, i: Int, before: [u8], after: [u8], contents: [u8]) {
  require holds(model, before), is_rewritten(model.graph, 0, i, before, after, contents)
  claim holds(model.with_contents(i, contents), after)
}

// A write to one record's tag or links leaves every record's contents alone.
pub proof fn write_is_apart(model: Model, passed: Int, bytes: [u8], i: Int, at: Int, value: Int) {
  spec start = place(model.graph, passed, i)

  require has_contents(model, passed, bytes), is_kept(model.graph, passed, i)
  require start <= at <= start + 2 + 2 * model.graph.link_count(i)

  claim has_contents(model, passed, with_half(bytes, at, value))
}

// A write to one record's link leaves every other link alone.
pub proof fn other_links_are_kept(
  graph: Graph,
  passed: Int,
  before: [u8],
  after: [u8],
  i: Int,
  k: Int,
) {
  spec slot = place(graph, passed, i) + 4 + 2 * k

  require is_kept(graph, passed, i), 0 <= k < graph.link_count(i)
  require differ_within(before, after, slot, slot + 2)

  claim every j in 0..graph.count() {
    every m in 0..graph.link_count(j) {
      at = place(graph, passed, j) + 4 + 2 * m
      if is_kept(graph, passed, j) and (j != i or m != k) {
        at != slot and half(after, at) == half(before, at)
      }
    }
  }
}

pub proof fn byte_is_moved(before: [u8], after: [u8], from: Int, to: Int, size: Int, at: Int) {
  require is_moved(before, after, from, to, size), to <= at < to + size

  about is_moved(before, after, from, to, size), byte(after, at)
  claim byte(after, at) == byte(before, at - to + from)
}

pub proof fn half_is_moved(before: [u8], after: [u8], from: Int, to: Int, size: Int, at: Int) {
  require is_moved(before, after, from, to, size), to <= at <= to + size - 2
  require 0 <= from <= before.size - size, 0 <= to <= after.size - size

  about is_moved(before, after, from, to, size), half(after, at)
  claim half(after, at) == half(before, at - to + from)
}

pub proof fn word_is_moved(before: [u8], after: [u8], from: Int, to: Int, size: Int, at: Int) {
  require is_moved(before, after, from, to, size), to <= at <= to + size - 4
  require 0 <= from <= before.size - size, 0 <= to <= after.size - size

  about is_moved(before, after, from, to, size), word_at(after, at)
  claim word_at(after, at) == word_at(before, at - to + from)
}
