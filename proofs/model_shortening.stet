// How shortening a record changes the model. It first makes a gap in the numbers, which changes
// nothing that's stored, and then cuts the record.

part of model

// The number that record j had before there was a gap after record i.
pub spec fn former(i: Int, j: Int) -> Int {
  if j > i + 1 { j - 1 } else { j }
}

// Record j of `later` is record x of `graph`, with its links renumbered.
pub spec fn is_same_record(graph: Graph, later: Graph, i: Int, x: Int, j: Int) -> Bool {
  later.has(j) == graph.has(x)
    and later.contents_size(j) == graph.contents_size(x)
    and later.link_count(j) == graph.link_count(x)
    and later.size(j) == graph.size(x)
    and later.is_named(j) == graph.is_named(x)
    and every k in 0..graph.link_count(x) {
      later.link(j, k) == renumbered(i, graph.link(x, k))
        and later.start_link(j, k) == renumbered(i, graph.start_link(x, k))
    }
}

proof fn gap_keeps_record(graph: Graph, i: Int, j: Int) {
  spec later = graph.with_gap(i)

  require graph.has(i)

  claim later.count() == graph.count() + 1 and later.named.is_empty() == graph.named.is_empty()
  claim if j == i + 1 {
    not later.has(j) and not later.is_named(j)
  } else {
    is_same_record(graph, later, i, former(i, j), j)
  }
}

proof fn gap_keeps_address(graph: Graph, i: Int, j: Int) {
  spec later = graph.with_gap(i)

  require graph.has(i)
  decreases max(j, 0)

  claim later.address(j) == graph.address(former(i, j))
  claim later.bare_size(j) == graph.bare_size(former(i, j))

  if j > 0 {
    gap_keeps_address(graph, i, j - 1)
    gap_keeps_record(graph, i, j - 1)
  }
}

proof fn gap_is_valid(graph: Graph, i: Int) {
  spec later = graph.with_gap(i)

  require graph.is_valid(), graph.has(i)

  claim later.is_valid()

  prove every j in 0..later.count() {
    every k in 0..later.link_count(j) {
      later.has(later.link(j, k))
        and later.has(later.start_link(j, k))
        and (later.link(j, k) == later.start_link(j, k) or later.is_named(later.link(j, k)))
    }
  } by {
    gap_keeps_record(graph, i, j)
    prove graph.has(graph.link(former(i, j), k)) and graph.has(graph.start_link(former(i, j), k))
    gap_keeps_record(graph, i, later.link(j, k))
  }
}

// The groups have the same records, by their numbers before the gap was made and after.
spec fn is_same_group(graph: Graph, i: Int, group: Group, later: Group) -> Bool {
  every x in 0..graph.count() { later.has(renumbered(i, x)) == group.has(x) }
}

proof fn gap_keeps_groups(graph: Graph, i: Int, group: Group, later_group: Group) {
  spec later = graph.with_gap(i)

  require graph.is_valid(), graph.has(i), is_same_group(graph, i, group, later_group)

  claim later.is_closed(later_group) == graph.is_closed(group)

  prove later_group.has(0) == group.has(0)
  if graph.is_closed(group) {
    prove every j in 0..later.count() {
      if later.has(j) and later.is_named(j) { later_group.has(j) }
    } by {
      gap_keeps_record(graph, i, j)
    }

    prove every j in 0..later.count() {
      every k in 0..later.link_count(j) {
        if later_group.has(j) { later_group.has(later.start_link(j, k)) }
      }
    } by {
      gap_keeps_record(graph, i, j)
      prove group.has(former(i, j)) == later_group.has(j)
    }
  }

  if later.is_closed(later_group) {
    prove every x in 0..graph.count() {
      every k in 0..graph.link_count(x) {
        if group.has(x) { group.has(graph.start_link(x, k)) }
      }
    } by {
      gap_keeps_record(graph, i, renumbered(i, x))
      prove graph.has(graph.start_link(x, k))
    }
  }
}

proof fn gap_keeps_life(graph: Graph, i: Int, x: Int) {
  spec later = graph.with_gap(i)
  spec j = renumbered(i, x)

  require graph.is_valid(), graph.has(i)

  claim later.is_live(j) == graph.is_live(x)

  if graph.is_live(x) {
    prove every group: Group {
      if later.is_closed(group) { group.has(j) }
    } by {
      spec same = Group {
        members: range_list(0, graph.count()).map(y => group.has(renumbered(i, y))),
      }

      gap_keeps_groups(graph, i, same, group)
    }
  }

  if later.is_live(j) {
    prove every group: Group {
      if graph.is_closed(group) { group.has(x) }
    } by {
      spec same = Group { members: range_list(0, later.count()).map(y => group.has(former(i, y))) }
      gap_keeps_groups(graph, i, group, same)
    }
  }
}

proof fn gap_keeps_new_address(graph: Graph, i: Int, j: Int) {
  require graph.is_valid(), graph.has(i)
  decreases max(j, 0)
  claim graph.with_gap(i).new_address(j) == graph.new_address(former(i, j))

  if j > 0 {
    gap_keeps_new_address(graph, i, j - 1)
    gap_keeps_record(graph, i, j - 1)
    gap_keeps_life(graph, i, former(i, j - 1))
  }
}

// All that the gap leaves of the graph as a whole.
pub proof fn gap_keeps_graph(graph: Graph, i: Int) {
  spec later = graph.with_gap(i)

  require graph.is_valid(), graph.has(i)

  claim later.is_valid() and later.count() == graph.count() + 1
  claim later.top() == graph.top() and later.new_top() == graph.new_top()
  claim later.bare_size(later.count()) == graph.bare_size(graph.count())
  claim later.named.is_empty() == graph.named.is_empty()
  claim later.has(i) and not later.has(i + 1) and not later.is_named(i + 1)

  gap_is_valid(graph, i)
  gap_keeps_address(graph, i, later.count())
  gap_keeps_new_address(graph, i, later.count())
}

// And all that it leaves of record j, by its new number.
pub proof fn record_is_renumbered(graph: Graph, i: Int, j: Int) {
  spec later = graph.with_gap(i)
  spec x = former(i, j)

  require graph.is_valid(), graph.has(i)

  claim later.address(j) == graph.address(x) and later.new_address(j) == graph.new_address(x)
  claim if j == i + 1 {
    not later.has(j)
  } else {
    is_same_record(graph, later, i, x, j) and later.is_live(j) == graph.is_live(x)
  }

  gap_keeps_record(graph, i, j)
  gap_keeps_address(graph, i, j)
  gap_keeps_life(graph, i, x)
}

// Link k of record j leads to the same record as before.
pub proof fn link_is_renumbered(graph: Graph, i: Int, j: Int, k: Int) {
  spec later = graph.with_gap(i)
  spec x = former(i, j)

  require graph.is_valid(), graph.has(i), 0 <= k < later.link_count(j)

  spec (was, target) = (graph.link(x, k), later.link(j, k))
  claim j != i + 1 and k < graph.link_count(x) and later.address(j) == graph.address(x)
  claim target == renumbered(i, was) and later.link_count(target) == graph.link_count(was)
  claim later.address(target) == graph.address(was)
    and later.new_address(target) == graph.new_address(was)
  claim later.start_link(j, k) == renumbered(i, graph.start_link(x, k))

  record_is_renumbered(graph, i, j)
  record_is_renumbered(graph, i, target)
}

pub proof fn gap_keeps_edge(graph: Graph, i: Int, address: Int) {
  spec later = graph.with_gap(i)

  require graph.is_valid(), graph.has(i), graph.is_edge(address)

  claim later.is_edge(address)

  prove every x in 0..=graph.count() {
    if graph.address(x) == address { later.is_edge(address) }
  } by {
    record_is_renumbered(graph, i, renumbered(i, x))
  }
}

// Record i has a gap after it, and at least this many bytes.
pub spec fn Graph.can_cut(self, i: Int, contents_size: Int) -> Bool {
  @is_valid()
    and i > 0
    and @has(i)
    and i + 1 < @count()
    and not @has(i + 1)
    and 0 <= contents_size <= @contents_size(i)
}

// `later` has the same records and links, but for the size of record i and its offcut.
pub spec fn has_cut_records(graph: Graph, later: Graph, i: Int) -> Bool {
  cut = graph.size(i) - later.size(i)
  later.count() == graph.count()
    and later.named == graph.named
    and cut >= 0
    and later.has(i + 1) == (cut > 0 and not graph.is_last(i))
    and later.size(i + 1) == (if later.has(i + 1) { cut } else { 0 })
    and later.contents_size(i + 1) == (if later.has(i + 1) { cut - 4 } else { 0 })
    and (every j in 0..graph.count() {
      later.link_count(j) == graph.link_count(j)
        and later.is_named(j) == graph.is_named(j)
        and (j == i + 1 or later.has(j) == graph.has(j))
        and (j == i + 1 or j == i or has_same_shape(later, graph, j))
    })
    and every j in 0..graph.count() {
      every k in 0..graph.link_count(j) {
        later.link(j, k) == graph.link(j, k) and later.start_link(j, k) == graph.start_link(j, k)
      }
    }
}

proof fn cut_keeps_records(graph: Graph, i: Int, contents_size: Int) {
  spec later = graph.with_cut(i, contents_size)

  require graph.can_cut(i, contents_size)

  claim later.contents_size(i) == contents_size and has_cut_records(graph, later, i)
  claim later.is_valid()

  prove later.has(i) and later.link_count(i) == graph.link_count(i)
  prove later.size(i) == graph.size(i) - graph.cut_size(i, contents_size)
  prove later.at_start == graph.at_start
}

// Nothing leads to an offcut, so it's only kept if it's named, and it makes no difference to the
// others.
proof fn cut_keeps_life(graph: Graph, later: Graph, i: Int, j: Int) {
  require graph.is_valid(), i > 0, i + 1 < graph.count(), not graph.has(i + 1)
  require has_cut_records(graph, later, i)
  claim later.is_live(j)
    == if j == i + 1 { later.has(j) and graph.is_named(j) } else { graph.is_live(j) }

  prove every group: Group {
    later.is_closed(group)
      == (graph.is_closed(group)
        and (group.has(i + 1) or not later.has(i + 1) or not graph.is_named(i + 1)))
  }

  if j == i + 1 {
    spec others = Group { members: range_list(0, graph.count()).map(x => x != j) }
    prove every x in 0..graph.count() { others.has(x) == (x != j) }
    prove graph.is_closed(others)
  } else if later.is_live(j) {
    prove every group: Group {
      if graph.is_closed(group) { group.has(j) }
    } by {
      spec larger = Group {
        members: range_list(0, graph.count()).map(x => x == i + 1 or group.has(x)),
      }

      prove every x in 0..graph.count() { larger.has(x) == (x == i + 1 or group.has(x)) }
      prove graph.is_closed(larger)
    }
  }
}

// The room that cutting record i frees at once.
pub spec fn freed(graph: Graph, later: Graph, i: Int) -> Int {
  if graph.is_last(i) { graph.size(i) - later.size(i) } else { 0 }
}

// How much less the records that a collection keeps now take.
pub spec fn saved(graph: Graph, later: Graph, i: Int) -> Int {
  (if graph.is_live(i) { graph.size(i) - later.size(i) } else { 0 })
    - if later.is_live(i + 1) { later.size(i + 1) } else { 0 }
}

pub spec fn has_cut_place(graph: Graph, later: Graph, i: Int, j: Int) -> Bool {
  if j <= i {
    later.address(j) == graph.address(j) and later.new_address(j) == graph.new_address(j)
  } else if j == i + 1 {
    later.address(j) == graph.address(i) + later.size(i)
      and later.new_address(j)
        == graph.new_address(i) + if graph.is_live(i) { later.size(i) } else { 0 }
  } else {
    later.address(j) == graph.address(j) - freed(graph, later, i)
      and later.new_address(j) == graph.new_address(j) - saved(graph, later, i)
  }
}

proof fn cut_keeps_place(graph: Graph, later: Graph, i: Int, j: Int) {
  require graph.is_valid(), i > 0, i + 1 < graph.count(), not graph.has(i + 1)
  require has_cut_records(graph, later, i), j <= graph.count()
  decreases max(j, 0)

  claim has_cut_place(graph, later, i, j)
  claim later.bare_size(j)
    == graph.bare_size(j) + if j > i + 1 and later.has(i + 1) { 4 } else { 0 }

  if j > 0 {
    cut_keeps_place(graph, later, i, j - 1)
    cut_keeps_life(graph, later, i, j - 1)
  }
}

// `later` is what cutting record i leaves.
pub spec fn is_cut(graph: Graph, later: Graph, i: Int) -> Bool {
  opaque

  claim if result {
    graph.can_cut(i, later.contents_size(i))
      and later.is_valid()
      and later.has(i)
      and later.count() == graph.count()
      and later.top() == graph.top() - freed(graph, later, i)
      and later.is_live(i + 1) == (later.has(i + 1) and graph.is_named(i + 1))
  }

  graph.can_cut(i, later.contents_size(i))
    and later.is_valid()
    and has_cut_records(graph, later, i)
    and later.is_live(i + 1) == (later.has(i + 1) and graph.is_named(i + 1))
    and (every j in 0..graph.count() { j == i + 1 or later.is_live(j) == graph.is_live(j) })
    and (every j in 0..=graph.count() { has_cut_place(graph, later, i, j) })
    and later.bare_size(graph.count()) == graph.bare_size(graph.count()) + 4 * Int(later.has(i + 1))
}

pub proof fn cut_is_made(graph: Graph, i: Int, contents_size: Int) {
  spec later = graph.with_cut(i, contents_size)

  require graph.can_cut(i, contents_size)

  claim is_cut(graph, later, i) and later.contents_size(i) == contents_size
  claim later.size(i) == graph.size(i) - graph.cut_size(i, contents_size)

  cut_keeps_records(graph, i, contents_size)
  cut_keeps_life(graph, later, i, i + 1)
  cut_keeps_place(graph, later, i, graph.count())

  prove every j in 0..=graph.count() { has_cut_place(graph, later, i, j) } by {
    cut_keeps_place(graph, later, i, j)
  }
}

// What a cut leaves of the offcut, and of the graph as a whole.
pub proof fn offcut_is_made(graph: Graph, later: Graph, i: Int) {
  spec cut = graph.size(i) - later.size(i)

  require is_cut(graph, later, i)

  claim cut >= 0 and later.has(i + 1) == (cut > 0 and not graph.is_last(i))
  claim later.link_count(i) == graph.link_count(i) and later.link_count(i + 1) == 0
  claim if later.has(i + 1) {
    later.size(i + 1) == cut and later.contents_size(i + 1) == cut - 4
  }

  claim has_cut_place(graph, later, i, i) and has_cut_place(graph, later, i, i + 1)
  claim later.is_live(i) == graph.is_live(i) and later.named == graph.named
  claim later.is_named(i + 1) == graph.is_named(i + 1)
  claim later.new_top() == graph.new_top() - saved(graph, later, i)
  claim later.bare_size(later.count()) == graph.bare_size(graph.count()) + 4 * Int(later.has(i + 1))
}

// And what it leaves of any other record, or of the one that's cut.
pub proof fn record_outlasts_cut(graph: Graph, later: Graph, i: Int, j: Int) {
  require is_cut(graph, later, i), 0 <= j < graph.count(), j != i + 1

  claim later.has(j) == graph.has(j) and later.link_count(j) == graph.link_count(j)
  claim later.is_live(j) == graph.is_live(j) and later.is_named(j) == graph.is_named(j)
  claim j == i or has_same_shape(later, graph, j)
  claim if graph.has(j) { later.address(j) == graph.address(j) }
  claim later.new_address(j)
    == graph.new_address(j) - if j > i { saved(graph, later, i) } else { 0 }
}

pub proof fn link_outlasts_cut(graph: Graph, later: Graph, i: Int, j: Int, k: Int) {
  require is_cut(graph, later, i), 0 <= k < later.link_count(j)

  spec target = graph.link(j, k)
  claim j != i + 1
    and later.link_count(j) == graph.link_count(j)
    and later.address(j) == graph.address(j)
  claim later.link(j, k) == target and later.start_link(j, k) == graph.start_link(j, k)
  claim graph.has(target) and graph.has(graph.start_link(j, k))
  claim later.address(target) == graph.address(target)
    and later.link_count(target) == graph.link_count(target)

  record_outlasts_cut(graph, later, i, j)
  record_outlasts_cut(graph, later, i, target)
}

pub proof fn cut_keeps_edge(graph: Graph, later: Graph, i: Int, address: Int) {
  spec edge = min(address, later.top())

  require is_cut(graph, later, i), graph.is_edge(address)

  claim later.is_edge(edge)

  prove every x in 0..=graph.count() {
    if graph.address(x) == address { later.is_edge(edge) }
  } by {
    spec y = if x == i + 1 { i + 2 } else { x }
    prove graph.address(y) == address and has_cut_place(graph, later, i, y)
    prove later.address(y) == edge
  }
}

// A record to shorten, in a model that has a gap after it.
pub spec data Cut { model: Model, record: Int, contents_size: Int, leftovers: List<u8> }

pub spec fn Cut.done(self) -> Model { @model.with_cut(@record, @contents_size, @leftovers) }

// The graph that it leaves.
pub spec fn Cut.graph(self) -> Graph { @model.graph.with_cut(@record, @contents_size) }

pub spec fn Cut.size(self) -> Int { @model.graph.cut_size(@record, @contents_size) }

// The cut is made in this model, once it has a gap, which may have been named.
pub spec fn Cut.is_from(self, model: Model) -> Bool {
  spaced = model.with_gap(@record)
  model.graph.is_valid()
    and model.graph.has(@record)
    and model.contents.size == model.graph.count()
    and model.contents_of(@record).size == model.graph.contents_size(@record)
    and (@model == spaced or @model == spaced.naming([@record + 1]))
    and @model.graph.can_cut(@record, @contents_size)
}

pub proof fn record_outlasts_shortening(model: Model, cut: Cut, j: Int) {
  spec (graph, spaced, later, i) = (model.graph, cut.model.graph, cut.graph(), cut.record)
  spec x = renumbered(i, j)

  require cut.is_from(model), 0 <= j < graph.count()

  claim cut.done().graph == later
    and outlasts_shortening(model, cut.done(), i, cut.contents_size, j)
  claim later.new_address(x)
    == graph.new_address(j) - if j > i { saved(spaced, later, i) } else { 0 }

  gap_keeps_graph(graph, i)
  record_is_renumbered(graph, i, i)
  record_is_renumbered(graph, i, x)
  naming_keeps_more(graph.with_gap(i), i + 1)
  prove is_same_record(graph, spaced, i, j, x) and spaced.is_live(x) == graph.is_live(j)
  prove spaced.address(x) == graph.address(j) and spaced.new_address(x) == graph.new_address(j)
  cut_is_made(spaced, i, cut.contents_size)
  record_outlasts_cut(spaced, later, i, x)
  prove cut.model.contents[i] == model.contents[i] and cut.model.contents[x] == model.contents[j]
  prove cut.done().graph == later
  prove every k in 0..graph.link_count(j) {
    later.link(x, k) == renumbered(i, graph.link(j, k))
  } by {
    link_outlasts_cut(spaced, later, i, x, k)
  }
}

pub proof fn cut_is_shortening(model: Model, cut: Cut) {
  require cut.is_from(model)
  claim is_shortening(model, cut.done(), cut.record, cut.contents_size)

  prove every j in 0..model.graph.count() {
    outlasts_shortening(model, cut.done(), cut.record, cut.contents_size, j)
  } by {
    record_outlasts_shortening(model, cut, j)
  }
}

proof fn offcut_dies(graph: Graph, later: Graph, i: Int) {
  require is_cut(graph, later, i)
  claim not later.collected().is_live(i + 1)

  spec collected = later.collected()
  collected_keeps_live_records(later)
  prove every j in 0..collected.count() {
    every k in 0..collected.link_count(j) { collected.link(j, k) != i + 1 }
  } by {
    collected_record(later, j)
  }

  unlinked_record_is_dead(collected, i + 1)
}

pub proof fn cut_returns_room_once(model: Model, cut: Cut) {
  spec (graph, spaced, later, i) = (model.graph, cut.model.graph, cut.graph(), cut.record)

  require cut.is_from(model)
  require if spaced.is_named(i + 1) { graph.new_address(i) + graph.size(i) < graph.new_top() }

  claim returns_room_once(graph, later, i, graph.cut_size(i, cut.contents_size))
  claim if later.is_live(i + 1) { spaced.is_named(i + 1) }

  gap_keeps_graph(graph, i)
  record_is_renumbered(graph, i, i)
  naming_keeps_more(graph.with_gap(i), i + 1)
  prove has_same_shape(spaced, graph, i) and spaced.is_live(i) == graph.is_live(i)
  prove spaced.address(i) == graph.address(i)
  prove spaced.top() == graph.top() and spaced.new_top() == graph.new_top()
  cut_is_made(spaced, i, cut.contents_size)
  offcut_is_made(spaced, later, i)
  offcut_dies(spaced, later, i)
  shift_is_dead_size(graph, graph.count())
  shift_is_dead_size(later, later.count())
}
