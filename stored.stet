// What it means for a heap's bytes to hold a model. This describes the layout again, so that a slip
// in layout.stet can't change the claims too.

part proofs/stored_writes, proofs/stored_shortening

import ./model {
  Graph, Model, blank_is_valid, empty, late_blank_keeps_plan, no_links, with_link_changes_one_link,
  with_record_adds_one,
}

pub spec fn half(bytes: [u8], at: Int) -> Int {
  opaque

  claim 0 <= result < 65536

  if 0 <= at <= bytes.size - 2 { Int(bytes[at]) + 256 * Int(bytes[at + 1]) } else { 0 }
}

pub spec fn word_at(bytes: [u8], at: Int) -> u32 {
  opaque
  u32(half(bytes, at) + 65536 * half(bytes, at + 2))
}

pub spec fn byte(bytes: [u8], at: Int) -> Int {
  if 0 <= at < bytes.size { bytes[at] } else { 0 }
}

pub spec fn bytes_at(bytes: [u8], from: Int, count: Int) -> [u8] {
  opaque

  claim result.size == max(count, 0) and every k in 0..count { result[k] == byte(bytes, from + k) }

  range_list(0, max(count, 0)).map(k => u8(byte(bytes, from + k)))
}

// Nothing outside from..to differs.
pub spec fn differ_within(before: [u8], after: [u8], from: Int, to: Int) -> Bool {
  opaque

  claim if result { before.size == after.size }

  before.size == after.size and every at in 0..before.size {
    if at < from or at >= to { after[at] == before[at] }
  }
}

// The `size` bytes that were at `from` are now at `to`.
pub spec fn is_moved(before: [u8], after: [u8], from: Int, to: Int, size: Int) -> Bool {
  opaque
  every at in to..to + size { byte(after, at) == byte(before, at - to + from) }
}

pub spec fn with_half(bytes: [u8], at: Int, value: Int) -> [u8] {
  opaque

  claim differ_within(bytes, result, at, at + 2)
  claim if 0 <= at <= bytes.size - 2 and 0 <= value < 65536 { half(result, at) == value }

  if not (0 <= at <= bytes.size - 2 and 0 <= value < 65536) { return bytes }
  bytes.with_item_at(at, u8(value % 256)).with_item_at(at + 1, u8(value / 256))
}

pub spec fn with_mark(bytes: [u8], record: Int) -> [u8] {
  with_half(bytes, record + 2, half(bytes, record + 2) / 2 * 2 + 1)
}

// A collection has dealt with the records whose old addresses are below `passed`. The dead ones
// among those are gone, and the live ones are at their new addresses.
pub spec fn is_kept(graph: Graph, passed: Int, i: Int) -> Bool {
  graph.has(i) and (graph.address(i) >= passed or graph.is_live(i))
}

pub spec fn place(graph: Graph, passed: Int, i: Int) -> Int {
  if graph.address(i) >= passed { graph.address(i) } else { graph.new_address(i) }
}

// The bytes from `at` are a record of zeros, whose links lead nowhere.
pub spec fn is_blank(bytes: [u8], at: Int, contents_size: Int, link_count: Int) -> Bool {
  half(bytes, at) == contents_size
    and half(bytes, at + 2) == 2 * link_count
    and every zero in at + 4..at + 4 + 2 * link_count + contents_size { byte(bytes, zero) == 0 }
}

// `after` is `before` with such a record at `at`, except that it's marked.
pub spec fn is_marked_blank(
  before: [u8],
  after: [u8],
  at: Int,
  contents_size: Int,
  link_count: Int,
) -> Bool {
  end = at + (4 + 2 * link_count + contents_size + 3) / 4 * 4
  end <= before.size
    and differ_within(before, after, at, end)
    and half(after, at) == contents_size
    and half(after, at + 2) == 2 * link_count + 1
    and every zero in at + 4..at + 4 + 2 * link_count + contents_size { byte(after, zero) == 0 }
}

pub spec fn has_header(graph: Graph, i: Int, bytes: [u8], at: Int, is_marked: Bool) -> Bool {
  half(bytes, at) == graph.contents_size(i)
    and half(bytes, at + 2) == 2 * graph.link_count(i) + Int(is_marked)
}

// The links have the addresses that their targets had before any collection began.
pub spec fn has_old_links(graph: Graph, i: Int, bytes: [u8], at: Int) -> Bool {
  every k in 0..graph.link_count(i) {
    half(bytes, at + 4 + 2 * k) == graph.address(graph.link(i, k))
  }
}

pub spec fn has_contents(model: Model, passed: Int, bytes: [u8]) -> Bool {
  opaque
  model.contents.size == model.graph.count() and every i in 0..model.graph.count() {
    if is_kept(model.graph, passed, i) {
      start = place(model.graph, passed, i) + 4 + 2 * model.graph.link_count(i)
      model.contents[i].size == model.graph.contents_size(i)
        and every k in 0..model.contents[i].size { byte(bytes, start + k) == model.contents[i][k] }
    }
  }
}

pub spec fn fits(graph: Graph, bytes: [u8]) -> Bool {
  graph.is_valid() and graph.top() <= bytes.size <= 65536
}

// Every record that's kept has its sizes and contents in its place, whatever its mark and links
// are.
pub spec fn is_readable(model: Model, passed: Int, bytes: [u8]) -> Bool {
  opaque
  graph = model.graph
  fits(graph, bytes) and has_contents(model, passed, bytes) and every i in 0..graph.count() {
    if is_kept(graph, passed, i) {
      half(bytes, place(graph, passed, i)) == graph.contents_size(i)
        and half(bytes, place(graph, passed, i) + 2) / 2 == graph.link_count(i)
    }
  }
}

// The headers and links of a heap that isn't being collected.
pub spec fn is_at_rest(graph: Graph, bytes: [u8]) -> Bool {
  opaque
  every i in 0..graph.count() {
    if graph.has(i) {
      has_header(graph, i, bytes, graph.address(i), false)
        and has_old_links(graph, i, bytes, graph.address(i))
    }
  }
}

pub spec fn holds(model: Model, bytes: [u8]) -> Bool {
  opaque
  model.graph.named.is_empty()
    and fits(model.graph, bytes)
    and is_at_rest(model.graph, bytes)
    and has_contents(model, 0, bytes)
}

// `after` is `before` with other contents in record i.
pub spec fn is_rewritten(
  graph: Graph,
  passed: Int,
  i: Int,
  before: [u8],
  after: [u8],
  contents: [u8],
) -> Bool {
  start = place(graph, passed, i) + 4 + 2 * graph.link_count(i)
  is_kept(graph, passed, i)
    and contents.size == graph.contents_size(i)
    and differ_within(before, after, start, start + contents.size)
    and every k in 0..contents.size { byte(after, start + k) == contents[k] }
}
