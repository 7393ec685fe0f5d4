// How shortening a record changes the model that the bytes hold.

part of stored

import ../layout { Offcut }
import ../model {
  Cut, cut_is_made, former, gap_keeps_graph, link_is_renumbered, link_outlasts_cut, offcut_is_made,
  record_is_renumbered, record_outlasts_cut, saved,
}

pub proof fn gap_keeps_contents(model: Model, passed: Int, bytes: [u8], i: Int) {
  spec later = model.with_gap(i)

  require fits(model.graph, bytes), has_contents(model, passed, bytes), model.graph.has(i)

  claim fits(later.graph, bytes) and has_contents(later, passed, bytes)

  gap_keeps_graph(model.graph, i)
  prove every j in 0..later.graph.count() {
    if is_kept(later.graph, passed, j) { has_contents_of(later, passed, bytes, j) }
  } by {
    record_is_renumbered(model.graph, i, j)
    prove is_kept(model.graph, passed, former(i, j))
    prove has_contents_of(model, passed, bytes, former(i, j))
  }
}

// What `has_contents` says of one record.
spec fn has_contents_of(model: Model, passed: Int, bytes: [u8], i: Int) -> Bool {
  start = place(model.graph, passed, i) + 4 + 2 * model.graph.link_count(i)
  0 <= i < model.contents.size
    and model.contents[i].size == model.graph.contents_size(i)
    and every k in 0..model.contents[i].size { byte(bytes, start + k) == model.contents[i][k] }
}

pub proof fn holds_with_gap(model: Model, bytes: [u8], i: Int) {
  spec (graph, later) = (model.graph, model.graph.with_gap(i))

  require holds(model, bytes), graph.has(i)

  claim holds(model.with_gap(i), bytes)

  gap_keeps_contents(model, 0, bytes, i)
  prove every j in 0..later.count() {
    if later.has(j) {
      has_header(later, j, bytes, later.address(j), false)
        and has_old_links(later, j, bytes, later.address(j))
    }
  } by {
    record_is_renumbered(graph, i, j)
    prove has_header(graph, former(i, j), bytes, later.address(j), false)
      and has_old_links(graph, former(i, j), bytes, later.address(j))
    prove every k in 0..later.link_count(j) {
      half(bytes, later.address(j) + 4 + 2 * k) == later.address(later.link(j, k))
    } by {
      link_is_renumbered(graph, i, j, k)
    }
  }
}

// The size that the record here would have with this much contents.
pub spec fn size_with(bytes: [u8], record: Int, contents_size: Int) -> Int {
  (4 + half(bytes, record + 2) / 2 * 2 + contents_size + 3) / 4 * 4
}

// What `Memory.shorten` does.
pub spec fn is_shortened(
  before: [u8],
  after: [u8],
  found: Offcut?,
  record: Int,
  contents_size: Int,
  old_address: Int,
  top: Int,
) -> Bool {
  (was, kept) =
    (size_with(before, record, half(before, record)), size_with(before, record, contents_size))
  resized = with_half(before, record, contents_size)
  offcut = found else return was <= kept and after == resized
  offcut.start == record + kept
    and offcut.old_start == old_address + kept
    and offcut.size == was - kept
    and offcut.is_last == (old_address + was == top)
    and differ_within(resized, after, offcut.start, offcut.start + 4)
    and half(after, offcut.start) == offcut.size - 4
    and half(after, offcut.start + 2) == 0
}

// Where the record that's being cut is now, and where its offcut starts.
pub spec fn cut_place(cut: Cut, passed: Int) -> Int { place(cut.model.graph, passed, cut.record) }

pub spec fn offcut_start(cut: Cut, passed: Int) -> Int {
  cut_place(cut, passed) + cut.model.graph.size(cut.record) - cut.size()
}

// The bytes have this record, and the cut has the leftovers that are there.
pub spec fn can_cut(cut: Cut, passed: Int, bytes: [u8]) -> Bool {
  cut.model.graph.can_cut(cut.record, cut.contents_size)
    and fits(cut.model.graph, bytes)
    and has_contents(cut.model, passed, bytes)
    and is_kept(cut.model.graph, passed, cut.record)
    and cut.leftovers == bytes_at(bytes, offcut_start(cut, passed) + 4, cut.size() - 4)
}

// The record has its new size. Nothing else has changed, but from its offcut's start to `end`.
pub spec fn is_trimmed(cut: Cut, passed: Int, before: [u8], after: [u8], end: Int) -> Bool {
  resized = with_half(before, cut_place(cut, passed), cut.contents_size)
  differ_within(resized, after, offcut_start(cut, passed), end)
}

// The record has its new size, and any offcut has a header.
pub spec fn is_split(cut: Cut, passed: Int, before: [u8], after: [u8], is_marked: Bool) -> Bool {
  start = offcut_start(cut, passed)
  is_trimmed(cut, passed, before, after, start + min(cut.size(), 4))
    and if cut.size() > 0 {
      half(after, start) == cut.size() - 4 and half(after, start + 2) == Int(is_marked)
    }
}

// No record is changed by a write from the offcut's start to `end`, and none has to move.
pub spec fn is_clear(cut: Cut, passed: Int, end: Int) -> Bool {
  opaque
  graph = cut.model.graph
  every j in cut.record + 1..graph.count() {
    if is_kept(graph, passed, j) {
      place(graph, passed, j) >= end
        and (graph.address(j) >= passed or saved(graph, cut.graph(), cut.record) == 0)
    }
  }
}

// Record j is where it was, and has the same tag, links and first bytes.
pub proof fn record_is_left(cut: Cut, passed: Int, before: [u8], after: [u8], end: Int, j: Int) {
  spec (graph, later, i) = (cut.model.graph, cut.graph(), cut.record)
  spec (at, now) = (place(graph, passed, j), min(passed, later.top()))

  require can_cut(cut, passed, before), is_trimmed(cut, passed, before, after, end)
  require is_clear(cut, passed, end), j != i + 1, is_kept(later, now, j)

  claim is_kept(graph, passed, j) and place(later, now, j) == at
  claim (later.address(j) >= now) == (graph.address(j) >= passed)
  claim later.link_count(j) == graph.link_count(j) and later.is_live(j) == graph.is_live(j)
  claim j == i or later.contents_size(j) == graph.contents_size(j)
  claim half(after, at) == if j == i { later.contents_size(j) } else { half(before, at) }
  claim half(after, at + 2) == half(before, at + 2)
  claim every k in 0..graph.link_count(j) {
    half(after, at + 4 + 2 * k) == half(before, at + 4 + 2 * k)
  }

  claim every x in at + 4..at + later.size(j) { byte(after, x) == byte(before, x) }

  cut_is_made(graph, i, cut.contents_size)
  offcut_is_made(graph, later, i)
  record_outlasts_cut(graph, later, i, j)
  prove j == i
    or at + graph.size(j) <= cut_place(cut, passed)
    or (at >= end and at >= cut_place(cut, passed) + graph.size(i))
}

pub proof fn contents_are_cut(cut: Cut, passed: Int, before: [u8], after: [u8], end: Int) {
  spec (graph, later, i) = (cut.model.graph, cut.graph(), cut.record)
  spec (start, now) = (offcut_start(cut, passed), min(passed, later.top()))

  require can_cut(cut, passed, before), is_trimmed(cut, passed, before, after, end)
  require is_clear(cut, passed, end)
  require if is_kept(later, now, i + 1) { end <= start + 4 and place(later, now, i + 1) == start }

  claim cut.done().graph == later and has_contents(cut.done(), now, after) and fits(later, after)

  cut_is_made(graph, i, cut.contents_size)
  offcut_is_made(graph, later, i)
  prove has_contents_of(cut.model, passed, before, i)
  prove cut.done().graph == later and cut.done().contents.size == later.count()
  prove every j in 0..later.count() {
    if is_kept(later, now, j) { has_contents_of(cut.done(), now, after, j) }
  } by {
    if j == i + 1 {
      prove cut.done().contents[j] == cut.leftovers
    } else {
      record_is_left(cut, passed, before, after, end, j)
    }
  }
}

// Before anything has moved, an offcut's header is clear of every record.
pub proof fn split_is_clear(cut: Cut, before: [u8], after: [u8]) {
  spec (graph, later, i) = (cut.model.graph, cut.graph(), cut.record)
  spec end = offcut_start(cut, 0) + min(cut.size(), 4)

  require can_cut(cut, 0, before), is_split(cut, 0, before, after, false)

  claim is_clear(cut, 0, end)
  claim cut.done().graph == later and has_contents(cut.done(), 0, after) and fits(later, after)
  claim if later.has(i + 1) { has_header(later, i + 1, after, later.address(i + 1), false) }

  cut_is_made(graph, i, cut.contents_size)
  contents_are_cut(cut, 0, before, after, end)
}

pub proof fn holds_cut(cut: Cut, before: [u8], after: [u8]) {
  spec (graph, later, i) = (cut.model.graph, cut.graph(), cut.record)

  require holds(cut.model, before), can_cut(cut, 0, before), is_split(cut, 0, before, after, false)

  claim holds(cut.done(), after)

  cut_is_made(graph, i, cut.contents_size)
  split_is_clear(cut, before, after)
  prove every j in 0..later.count() {
    if later.has(j) {
      has_header(later, j, after, later.address(j), false)
        and has_old_links(later, j, after, later.address(j))
    }
  } by {
    if j != i + 1 {
      record_is_left(cut, 0, before, after, offcut_start(cut, 0) + min(cut.size(), 4), j)
      prove has_header(graph, j, before, graph.address(j), false)
        and has_old_links(graph, j, before, graph.address(j))
      prove every k in 0..later.link_count(j) {
        half(after, later.address(j) + 4 + 2 * k) == later.address(later.link(j, k))
      } by {
        link_outlasts_cut(graph, later, i, j, k)
      }
    }
  }
}
