// Why a record can be shortened at any time from the start of sliding to the end of the collection.

part of sliding

import ../../model { former, gap_keeps_graph, link_is_renumbered, record_is_renumbered }

pub proof fn slid_heap_allows_gap(
  model: Model,
  slider: Slider,
  corrected: Int,
  bytes: [u8],
  i: Int,
) {
  spec (graph, later) = (model.graph, model.graph.with_gap(i))
  spec (table, passed) = (slider.table, slider.next_record)

  require slider.is_slid(model, corrected, bytes), graph.has(i)

  claim slider.is_slid(model.with_gap(i), corrected, bytes) and later.top() == graph.top()
  claim if graph.has_no_hole_from(passed) { later.has_no_hole_from(passed) } by {
    prove every j in 0..later.count() {
      if later.has(j) and later.address(j) >= passed { later.is_live(j) }
    } by {
      record_is_renumbered(graph, i, j)
    }
  }

  gap_keeps_graph(graph, i)
  stored.gap_keeps_contents(model, passed, bytes, i)
  break_table.table_allows_gap(table.entries(bytes), graph, passed, table.start, i)
  prove every j in 0..later.count() {
    if is_kept(later, passed, j) { is_in_place(later, passed, corrected, bytes, j) }
  } by {
    spec at = place(later, passed, j)
    record_is_renumbered(graph, i, j)
    prove is_in_place(graph, passed, corrected, bytes, former(i, j))
    prove every k in 0..later.link_count(j) {
      half(bytes, at + 4 + 2 * k) == stored_link(later, corrected, at + 4 + 2 * k, later.link(j, k))
    } by {
      link_is_renumbered(graph, i, j, k)
    }
  }
}
