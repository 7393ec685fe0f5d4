// How a write during a collection changes the model, and what's kept.

part of model

// `later` has the same records in the same places, and a collection would keep the same ones. Any
// more that it has would be kept too.
pub spec fn has_same_plan(graph: Graph, later: Graph) -> Bool {
  opaque

  claim if result {
    graph.count() <= later.count() and later.address(graph.count()) == graph.top()
  }

  graph.count() <= later.count()
    and later.address(graph.count()) == graph.top()
    and (every i in 0..graph.count() {
      has_same_shape(later, graph, i) and later.is_live(i) == graph.is_live(i)
    })
    and (every i in graph.count()..later.count() { later.is_live(i) })
    and every i in 0..=graph.count() {
      later.address(i) == graph.address(i) and later.new_address(i) == graph.new_address(i)
    }
}

proof fn places_agree(graph: Graph, later: Graph, count: Int) {
  require every i in 0..count {
    has_same_shape(later, graph, i) and later.is_live(i) == graph.is_live(i)
  }

  decreases max(count, 0)
  claim later.address(count) == graph.address(count)
    and later.new_address(count) == graph.new_address(count)

  if count > 0 { places_agree(graph, later, count - 1) }
}

proof fn plans_agree(graph: Graph, later: Graph) {
  require graph.count() <= later.count()
  require every i in 0..graph.count() {
    has_same_shape(later, graph, i) and later.is_live(i) == graph.is_live(i)
  }

  require every i in graph.count()..later.count() { later.is_live(i) }

  claim has_same_plan(graph, later)

  prove every i in 0..=graph.count() {
    later.address(i) == graph.address(i) and later.new_address(i) == graph.new_address(i)
  } by {
    places_agree(graph, later, i)
  }
}

// Once its target is named, setting a link makes no difference to what's kept.
pub proof fn late_link_keeps_plan(graph: Graph, i: Int, k: Int, target: Int) {
  spec linked = graph.with_link(i, k, target)

  require graph.is_valid(), 0 <= k < graph.link_count(i), graph.has(target), graph.is_named(target)

  claim has_same_plan(graph, linked)

  with_link_changes_one_link(graph, i, k, target)
  prove every group: Group { linked.is_closed(group) == graph.is_closed(group) }
}

// `later` has the same records and links. At most it has named x as well.
pub spec fn is_naming(graph: Graph, later: Graph, x: Int) -> Bool {
  opaque

  claim if result {
    later.is_valid() and later.count() == graph.count() and later.top() == graph.top()
  }

  later.is_valid()
    and later.count() == graph.count()
    and later.top() == graph.top()
    and (every i in 0..=graph.count() { later.address(i) == graph.address(i) })
    and (every i in 0..graph.count() {
      has_same_shape(later, graph, i)
        and (i == x or later.is_named(i) == graph.is_named(i))
        and (if graph.is_live(i) { later.is_live(i) })
    })
    and every i in 0..graph.count() {
      every k in 0..graph.link_count(i) {
        later.link(i, k) == graph.link(i, k) and later.start_link(i, k) == graph.start_link(i, k)
      }
    }
}

proof fn naming_keeps_records(graph: Graph, x: Int) {
  spec later = graph.naming([x])

  require graph.is_valid()

  claim later.count() == graph.count() and later.is_named(x)
  claim every i in 0..graph.count() {
    has_same_shape(later, graph, i) and (i == x or later.is_named(i) == graph.is_named(i))
  }

  claim every i in 0..graph.count() {
    every k in 0..graph.link_count(i) {
      later.link(i, k) == graph.link(i, k) and later.start_link(i, k) == graph.start_link(i, k)
    }
  }

  claim every i in 0..=graph.count() { later.address(i) == graph.address(i) }
  claim later.is_valid()
}

pub proof fn naming_keeps_more(graph: Graph, x: Int) {
  spec later = graph.naming([x])

  require graph.is_valid()

  claim is_naming(graph, later, x) and later.is_named(x) and later.is_live(x) == graph.has(x)

  // Naming a record that was to be kept anyway makes no difference, and nor does one that's to
  // come.
  claim if graph.is_live(x) or not graph.has(x) { has_same_plan(graph, later) }

  naming_keeps_records(graph, x)
  prove every group: Group {
    later.is_closed(group) == (graph.is_closed(group) and (group.has(x) or not graph.has(x)))
  }

  if graph.is_live(x) or not graph.has(x) { plans_agree(graph, later) }
}

pub proof fn names_add_up(model: Model, first: [Int], second: [Int]) {
  require first.size > 0
  claim model.naming(first).naming(second) == model.naming(first + second)
}

// A record that's added during a collection is kept, and makes no difference to the others.
pub proof fn late_blank_keeps_plan(graph: Graph, contents_size: Size, link_count: Size) {
  spec grown = graph.with_record(contents_size, no_links(link_count))
  spec last = graph.count()

  require graph.is_valid(), graph.is_named(last)

  claim has_same_plan(graph, grown)

  blank_is_valid(graph, contents_size, link_count)
  prove every group: Group {
    if grown.is_closed(group) { graph.is_closed(group) }
  }

  prove every i in 0..last {
    if grown.is_live(i) { graph.is_live(i) }
  } by {
    prove every group: Group {
      if graph.is_closed(group) { group.has(i) }
    } by {
      spec larger = Group { members: range_list(0, last + 1).map(j => j == last or group.has(j)) }
      prove grown.is_closed(larger)
    }
  }

  plans_agree(graph, grown)
}

pub proof fn blank_is_valid(graph: Graph, contents_size: Size, link_count: Size) {
  spec grown = graph.with_record(contents_size, no_links(link_count))
  spec last = graph.count()

  require graph.is_valid() or graph == empty().graph

  claim grown.named == graph.named
    and every i in 0..=last { grown.is_named(i) == graph.is_named(i) }
  claim every k in 0..link_count { grown.start_link(last, k) == 0 }
  claim every i in 0..last {
    every k in 0..graph.link_count(i) { grown.start_link(i, k) == graph.start_link(i, k) }
  }

  claim grown.is_valid()
}

// A link to set, by the model's numbers.
pub spec data Write { model: Model, record: Int, index: Int, target: Int }

pub spec fn Write.done(self) -> Model {
  @model.naming([@target]).with_link(@record, @index, @target)
}

pub proof fn named_record_is_added(graph: Graph, names: [Int], contents_size: Int, links: [Int]) {
  spec named = graph.naming(names)

  require contents_size >= 0, names.first() == graph.count()

  claim named.count() == graph.count() and named.top() == graph.top()
  claim named.with_record(contents_size, links).is_live(graph.count())
}

pub proof fn late_record_is_linked(
  model: Model,
  names: [Int],
  contents: [u8],
  links: [Int],
  k: Int,
  target: Int,
) {
  require 0 <= k < links.size, names.size > 0
  claim model.naming(names)
      .with_record(contents, links)
      .naming([target])
      .with_link(model.graph.count(), k, target)
    == model.naming(names + [target]).with_record(contents, links.with_item_at(k, target))
}
