// What a heap holds, in the words that the claims use. None of this is compiled, and it calls none
// of the real code.

pub module

part proofs/model, proofs/model_writes, proofs/model_shortening

// A record is known by its number, which is the order that it was made in. It keeps that number
// wherever it moves, and even after a collection has dropped it, unless an offcut is numbered
// before it. Record 0 holds the roots. Each link is the number of its target, or 0 for none.
pub spec data Record { contents_size: Int, links: List<Int>, is_dropped: Bool = false }

// `named` has the records that writes have added or named since the collection that's under way
// started. Once there are any, `at_start` has the records as they were then.
pub spec data Graph { records: List<Record>, named: List<Int> = [], at_start: List<Record> = [] }

// contents[i] is the contents of record i.
pub spec data Model { graph: Graph, contents: List<List<u8>> }

pub spec fn Model.contents_of(self, i: Int) -> [u8] {
  if 0 <= i < @contents.size { @contents[i] } else { [] }
}

pub spec fn Graph.count(self) -> Int { @records.size }

pub spec fn Graph.has(self, i: Int) -> Bool {
  opaque

  claim if result { 0 <= i < @count() }

  0 <= i < @count() and not @records[i].is_dropped
}

pub spec fn Graph.contents_size(self, i: Int) -> Int {
  opaque

  claim result >= 0

  if @has(i) { max(@records[i].contents_size, 0) } else { 0 }
}

pub spec fn Graph.link_count(self, i: Int) -> Int {
  opaque

  claim result >= 0 and (@has(i) or result == 0)

  if @has(i) { @records[i].links.size } else { 0 }
}

pub spec fn Graph.link(self, i: Int, k: Int) -> Int {
  opaque
  if 0 <= k < @link_count(i) { @records[i].links[k] } else { 0 }
}

pub spec fn Graph.is_named(self, i: Int) -> Bool {
  opaque
  @named.has(i)
}

// Where a link led when the collection started. A record that's been added since led nowhere.
pub spec fn Graph.start_link(self, i: Int, k: Int) -> Int {
  opaque
  if @named.is_empty() { return @link(i, k) }
  if 0 <= i < @at_start.size and 0 <= k < @at_start[i].links.size {
    @at_start[i].links[k]
  } else {
    0
  }
}

// The roots are there, no link dangles, and a link that has changed leads to a named record.
pub spec fn Graph.is_valid(self) -> Bool {
  opaque

  claim if result { @has(0) and @at_start.size <= @count() }

  @has(0) and @at_start.size <= @count() and every i in 0..@count() {
    every k in 0..@link_count(i) {
      @has(@link(i, k))
        and @has(@start_link(i, k))
        and (@link(i, k) == @start_link(i, k) or @is_named(@link(i, k)))
    }
  }
}

// Four bytes, two for each link, and the contents, rounded up to a multiple of four.
pub spec fn Graph.size(self, i: Int) -> Int {
  opaque

  claim result % 4 == 0
  claim if @has(i) {
    0 <= result - (4 + 2 * @link_count(i) + @contents_size(i)) < 4
  } else {
    result == 0
  }

  if @has(i) { (4 + 2 * @link_count(i) + @contents_size(i) + 3) / 4 * 4 } else { 0 }
}

// Between collections, the records lie end to end.
pub spec fn Graph.address(self, i: Int) -> Int {
  opaque

  claim result >= 0 and result % 4 == 0

  if i <= 0 { 0 } else { @address(i - 1) + @size(i - 1) }
}

pub spec fn Graph.top(self) -> Int { @address(@count()) }

// The number of the record that starts at this address, or -1 if none does.
pub spec fn Graph.number_at(self, address: Int) -> Int {
  opaque

  claim result == -1 or (@has(result) and @address(result) == address)
  claim every i in 0..@count() {
    if @has(i) and @address(i) == address { result == i }
  }

  range_list(0, @count()).find_where(i => @has(i) and @address(i) == address) else -1
}

// A new heap has only its roots, which lead nowhere.
pub spec fn with_roots(root_count: Size) -> Model { empty().with_blank(0, root_count) }

pub spec fn empty() -> Model { Model { graph: Graph { records: [] }, contents: [] } }

pub spec fn Model.with_record(self, contents: [u8], links: [Int]) -> Model {
  Model { graph: @graph.with_record(contents.size, links), contents: @contents + [contents] }
}

pub spec fn Graph.with_record(self, contents_size: Int, links: [Int]) -> Graph {
  opaque
  Graph { ..self, records: @records + [Record { contents_size, links }] }
}

// Adds a record of zeros, whose links lead nowhere.
pub spec fn Model.with_blank(self, contents_size: Size, link_count: Size) -> Model {
  @with_record(repeated_byte(0, contents_size), no_links(link_count))
}

pub spec fn no_links(count: Size) -> [Int] {
  opaque

  claim result.size == count and every link in result { link == 0 }

  range_list(0, count).map(_ => 0)
}

pub spec fn Model.with_link(self, i: Int, k: Int, target: Int) -> Model {
  Model { ..self, graph: @graph.with_link(i, k, target) }
}

pub spec fn Graph.with_link(self, i: Int, k: Int, target: Int) -> Graph {
  opaque
  if not (0 <= k < @link_count(i)) { return self }
  linked = Record { ..@records[i], links: @records[i].links.with_item_at(k, target) }
  Graph { ..self, records: @records.with_item_at(i, linked) }
}

// Notes that a write during a collection is about to add or name these records.
pub spec fn Model.naming(self, names: [Int]) -> Model {
  Model { ..self, graph: @graph.naming(names) }
}

pub spec fn Graph.naming(self, names: [Int]) -> Graph {
  opaque
  Graph {
    ..self,
    named: @named + names,
    at_start: if @named.is_empty() { @records } else { @at_start },
  }
}

// Record i has the same size, and the same number of links, in both.
pub spec fn has_same_shape(a: Graph, b: Graph, i: Int) -> Bool {
  a.has(i) == b.has(i)
    and a.contents_size(i) == b.contents_size(i)
    and a.link_count(i) == b.link_count(i)
    and a.size(i) == b.size(i)
}

pub spec fn Model.with_contents(self, i: Int, contents: [u8]) -> Model {
  if 0 <= i < @contents.size {
    Model { ..self, contents: @contents.with_item_at(i, contents) }
  } else {
    self
  }
}

// An offcut is a record with no links, and is numbered just after the record that it's cut from.
// This frees that number, by putting a dropped record there and renumbering the later ones.
pub spec fn Model.with_gap(self, i: Int) -> Model {
  Model { graph: @graph.with_gap(i), contents: with_item_after(@contents, i, []) }
}

pub spec fn Graph.with_gap(self, i: Int) -> Graph {
  opaque
  Graph {
    records: with_gap_in(@records, i),
    named: @named.map(j => renumbered(i, j)),
    at_start: with_gap_in(@at_start, i),
  }
}

spec fn with_gap_in(records: [Record], i: Int) -> [Record] {
  with_item_after(
    records.map(record => Record { ..record, links: record.links.map(j => renumbered(i, j)) }),
    i,
    Record { contents_size: 0, links: [], is_dropped: true },
  )
}

// The number that record j has, once there's a gap after record i.
pub spec fn renumbered(i: Int, j: Int) -> Int {
  if j > i { j + 1 } else { j }
}

pub spec fn with_item_after<T: Exact>(items: [T], i: Int, item: T) -> [T] {
  opaque

  claim result.size == items.size + Int(0 <= i < items.size)
  claim every j in 0..result.size {
    result[j] == if j <= i or i < 0 { items[j] } else if j == i + 1 { item } else { items[j - 1] }
  }

  if 0 <= i < items.size { items[..i + 1] + [item] + items[i + 1..] } else { items }
}

// The room that record i would save with this many bytes of contents.
pub spec fn Graph.cut_size(self, i: Int, contents_size: Int) -> Int {
  @size(i) - (4 + 2 * @link_count(i) + contents_size + 3) / 4 * 4
}

pub spec fn Graph.is_last(self, i: Int) -> Bool { @address(i) + @size(i) == @top() }

// Record i keeps its first few bytes, and the gap after it becomes its offcut, whose contents are
// whatever was left there. The last record's offcut is dropped at once, and so is an empty one.
pub spec fn Model.with_cut(self, i: Int, contents_size: Int, leftovers: [u8]) -> Model {
  if not (0 <= i < @contents.size - 1 and 0 <= contents_size <= @contents[i].size) { return self }
  Model {
    graph: @graph.with_cut(i, contents_size),
    contents: @contents
      .with_item_at(i, @contents[i][..contents_size])
      .with_item_at(i + 1, leftovers),
  }
}

pub spec fn Graph.with_cut(self, i: Int, contents_size: Int) -> Graph {
  opaque
  if not (0 <= i < @count() - 1) { return self }
  cut = @cut_size(i, contents_size)
  offcut = Record { contents_size: cut - 4, links: [], is_dropped: cut == 0 or @is_last(i) }
  shorter = Record { ..@records[i], contents_size }
  Graph { ..self, records: @records.with_item_at(i, shorter).with_item_at(i + 1, offcut) }
}

// By their new numbers, `later` has the same records in the same places, with the same links and
// contents, and a collection would keep the same ones. Only record i has just its first few bytes.
pub spec fn is_shortening(model: Model, later: Model, i: Int, contents_size: Int) -> Bool {
  opaque
  later.graph.count() == model.graph.count() + 1
    and every j in 0..model.graph.count() { outlasts_shortening(model, later, i, contents_size, j) }
}

pub spec fn outlasts_shortening(
  model: Model,
  later: Model,
  i: Int,
  contents_size: Int,
  j: Int,
) -> Bool {
  (graph, x, contents) = (model.graph, renumbered(i, j), model.contents_of(j))
  later.graph.has(x) == graph.has(j)
    and later.graph.is_live(x) == graph.is_live(j)
    and later.graph.link_count(x) == graph.link_count(j)
    and (every k in 0..graph.link_count(j) {
      later.graph.link(x, k) == renumbered(i, graph.link(j, k))
    })
    and (if graph.has(j) { later.graph.address(x) == graph.address(j) })
    and if j == i {
      0 <= contents_size <= contents.size
        and later.contents_of(x) == contents[..contents_size]
        and later.graph.contents_size(x) == contents_size
    } else {
      later.contents_of(x) == contents and later.graph.contents_size(x) == graph.contents_size(j)
    }
}

// The room that's cut off record i is free at once if that's the last record, and is an offcut of
// just that size otherwise. An offcut is dead, or else it's kept below a live record, and is dead
// in the collection after. Nothing else is added to what a collection recovers, or taken from it.
pub spec fn returns_room_once(graph: Graph, later: Graph, i: Int, cut: Int) -> Bool {
  opaque
  at_once = if graph.is_last(i) { cut } else { 0 }
  waiting = if later.is_live(i + 1) { cut } else { 0 }
  later.top() == graph.top() - at_once
    and later.size(i + 1) == cut - at_once
    and at_once + later.dead_size() + waiting
      == graph.dead_size() + (if graph.is_live(i) { cut } else { 0 })
    and (waiting == 0 or graph.new_address(i) + graph.size(i) < graph.new_top())
    and not later.collected().is_live(i + 1)
}

// A set of records, by their numbers.
pub spec data Group { members: List<Bool> }

pub spec fn Group.has(self, i: Int) -> Bool { 0 <= i < @members.size and @members[i] }

// The group has the roots and the named records, and no link led out of it at the start.
pub spec fn Graph.is_closed(self, group: Group) -> Bool {
  opaque
  group.has(0)
    and (every i in 0..@count() {
      if @has(i) and @is_named(i) { group.has(i) }
    })
    and every i in 0..@count() {
      every k in 0..@link_count(i) {
        if group.has(i) { group.has(@start_link(i, k)) }
      }
    }
}

// A collection keeps the records that are in every closed group. Those are the named ones, and the
// ones that they or the roots led to when it started.
pub spec fn Graph.is_live(self, i: Int) -> Bool {
  opaque

  claim if result { @has(i) }

  @has(i) and every group: Group {
    if @is_closed(group) { group.has(i) }
  }
}

// After a collection, the live records lie end to end.
pub spec fn Graph.new_address(self, i: Int) -> Int {
  opaque

  claim 0 <= result <= @address(i) and result % 4 == 0

  if i <= 0 {
    0
  } else {
    @new_address(i - 1) + if @is_live(i - 1) { @size(i - 1) } else { 0 }
  }
}

pub spec fn Graph.new_top(self) -> Int { @new_address(@count()) }

// A collection drops the records that aren't live, forgets the names, and changes nothing else.
pub spec fn Model.collected(self) -> Model { Model { ..self, graph: @graph.collected() } }

pub spec fn Graph.collected(self) -> Graph {
  opaque

  claim result.count() == @count()

  Graph {
    records: range_list(0, @count())
      .map(i => Record { ..@records[i], is_dropped: not @is_live(i) }),
  }
}

// The sizes of the records that a collection drops.
pub spec fn Graph.dead_size(self) -> Int {
  range_list(0, @count()).sum(i => if @is_live(i) { 0 } else { @size(i) })
}

// The sizes of the roots and of the records that they lead to now, whatever writes have named.
pub spec fn Graph.reachable_size(self) -> Int { Graph { records: @records }.new_top() }

// No record at or below this one is dead.
pub spec fn Graph.is_below_first_hole(self, i: Int) -> Bool {
  i >= 0 and every j in 0..=i { @is_live(j) or not @has(j) }
}
