// How shortening a record changes the model that the bytes hold.

part of stored

import ../model { former, gap_keeps_graph, link_is_renumbered, record_is_renumbered }

pub proof fn gap_keeps_contents(model: Model, passed: Int, bytes: [u8], i: Int) {
  spec later = model.with_gap(i)

  require fits(model.graph, bytes), has_contents(model, passed, bytes), model.graph.has(i)

  claim fits(later.graph, bytes) and has_contents(later, passed, bytes)

  gap_keeps_graph(model.graph, i)
  prove every j in 0..later.graph.count() {
    if is_kept(later.graph, passed, j) { has_contents_of(later, passed, bytes, j) }
  } by {
    record_is_renumbered(model.graph, i, j)
    prove is_kept(model.graph, passed, former(i, j))
    prove has_contents_of(model, passed, bytes, former(i, j))
    prove later.contents[j] == model.contents[former(i, j)]
  }
}

// What `has_contents` says of one record.
spec fn has_contents_of(model: Model, passed: Int, bytes: [u8], i: Int) -> Bool {
  start = place(model.graph, passed, i) + 4 + 2 * model.graph.link_count(i)
  0 <= i < model.contents.size
    and model.contents[i].size == model.graph.contents_size(i)
    and every k in 0..model.contents[i].size { byte(bytes, start + k) == model.contents[i][k] }
}

pub proof fn holds_with_gap(model: Model, bytes: [u8], i: Int) {
  spec (graph, later) = (model.graph, model.graph.with_gap(i))

  require holds(model, bytes), graph.has(i)

  claim holds(model.with_gap(i), bytes)

  gap_keeps_graph(graph, i)
  gap_keeps_contents(model, 0, bytes, i)
  prove every j in 0..later.count() {
    if later.has(j) {
      has_header(later, j, bytes, later.address(j), false)
        and has_old_links(later, j, bytes, later.address(j))
    }
  } by {
    record_is_renumbered(graph, i, j)
    prove has_header(graph, former(i, j), bytes, later.address(j), false)
      and has_old_links(graph, former(i, j), bytes, later.address(j))
    prove every k in 0..later.link_count(j) {
      half(bytes, later.address(j) + 4 + 2 * k) == later.address(later.link(j, k))
    } by {
      link_is_renumbered(graph, i, j, k)
    }
  }

  prove is_at_rest(later, bytes)
}
