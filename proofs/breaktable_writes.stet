// How the proofs about each phase's writes give the claims of the calls that change a heap.

part of breaktable

// The heap is `earlier`, with these bytes written over the contents of record i.
pub spec fn RecordHeap.is_rewrite_of<n>(
  self,
  earlier: RecordHeap<n>,
  model: Model,
  i: Int,
  contents: [u8],
) -> Bool {
  start = earlier.collector.place(model.graph, i) + 4 + 2 * model.graph.link_count(i)
  earlier.can_read(model, i)
    and contents.size == model.graph.contents_size(i)
    and @top == earlier.top
    and @id == earlier.id
    and @generation == earlier.generation
    and identical(@collector, earlier.collector)
    and stored.differ_within(earlier.memory.bytes, @memory.bytes, start, start + contents.size)
    and every k in 0..contents.size { byte(@memory.bytes, start + k) == contents[k] }
}

pub proof fn rewrite_changes_one_record<n>(
  earlier: RecordHeap<n>,
  heap: RecordHeap<n>,
  record: Ref,
  contents: [u8],
  model: Model,
) {
  spec i = earlier.number(model, record)

  require heap.is_rewrite_of(earlier, model, i, contents), earlier.holds(model), i > 0

  claim heap.has_become(earlier, model, model.with_contents(i, contents))

  spec (before, after) = (earlier.memory.bytes, heap.memory.bytes)
  collector.contents_can_change(earlier.collector, model, earlier.top, i, before, after, contents)
}

// Since it was `earlier`, the heap has only been written to.
spec fn RecordHeap.has_only_written<n>(self, earlier: RecordHeap<n>) -> Bool {
  @id == earlier.id
    and @generation == earlier.generation
    and @top >= earlier.top
    and @collector.keeps_pace(earlier.collector)
}

proof fn pace_is_kept<n>(
  earlier: RecordHeap<n>,
  model: Model,
  heap: RecordHeap<n>,
  changed: Model,
) {
  require earlier.holds(model), heap.holds(changed), heap.has_only_written(earlier)
  claim heap.keeps_pace(earlier)

  // Each setback that's used up pays for the steps that it adds.
  spec (before, after) = (earlier.memory.bytes, heap.memory.bytes)
  collector.pace_limits_steps(earlier.collector, model, before, heap.collector, changed, after)
}

// What `allocate` does, when it succeeds.
proof fn blank_is_added<n>(
  earlier: RecordHeap<n>,
  blank: [u8],
  heap: RecordHeap<n>,
  size: Size,
  link_count: Size,
) {
  spec (before, after) = (earlier.memory.bytes, heap.memory.bytes)

  require identical(heap.collector, earlier.collector),
    heap.id == earlier.id,
    heap.generation == earlier.generation
  require heap.top == earlier.top + (4 + 2 * link_count + size + 3) / 4 * 4
  require stored.differ_within(before, blank, earlier.top, heap.top),
    stored.is_blank(blank, earlier.top, size, link_count)
  require after
    == if earlier.is_collecting() { stored.with_mark(blank, earlier.top) } else { blank }

  claim every model: Model {
    grown = earlier.naming(model, [model.graph.count()]).with_blank(size, link_count)
    if earlier.holds(model) {
      heap.has_become(earlier, model, grown)
        and grown.graph.number_at(earlier.top) == model.graph.count() > 0
        and heap.keeps_pace(earlier)
    }
  } by {
    spec named = earlier.naming(model, [model.graph.count()])
    collector.blank_can_be_added(earlier.collector, model, before, blank, after, size, link_count)
    models.naming_keeps_more(model.graph, model.graph.count())
    models.with_record_adds_one(named.graph, size, models.no_links(link_count))
    if earlier.is_collecting() { models.late_blank_keeps_plan(named.graph, size, link_count) }
    pace_is_kept(earlier, model, heap, named.with_blank(size, link_count))
  }
}

// What a link to this target holds, until it's corrected.
spec fn old_address_of(target: Ref?) -> Int {
  if target is some(record) { record.address } else { 0 }
}

spec fn RecordHeap.can_write_link<n>(self, slot: Int, target: Ref?) -> Bool {
  @collector.can_link(@memory.bytes, @top, slot, old_address_of(target))
}

// What `write_link` does.
spec fn RecordHeap.has_written_link<n>(
  self,
  earlier: RecordHeap<n>,
  slot: Int,
  target: Ref?,
) -> Bool {
  @has_only_written(earlier)
    and @top == earlier.top
    and earlier.collector.links_to(
      earlier.memory.bytes,
      @collector,
      @memory.bytes,
      @top,
      slot,
      old_address_of(target),
    )
}

// This slot is link `index` of record i, which any collection keeps, and the target is record j.
spec fn RecordHeap.is_given<n>(
  self,
  model: Model,
  i: Int,
  index: Int,
  j: Int,
  slot: Int,
  target: Ref?,
) -> Bool {
  write = Write { model, record: i, index, target: j }
  @collector.is_given(@memory.bytes, write, @top, slot, old_address_of(target))
}

proof fn link_is_written<n>(
  earlier: RecordHeap<n>,
  heap: RecordHeap<n>,
  model: Model,
  i: Int,
  index: Int,
  j: Int,
  slot: Int,
  target: Ref?,
) {
  spec named = earlier.naming(model, [j])

  require earlier.is_given(model, i, index, j, slot, target),
    heap.has_written_link(earlier, slot, target)

  claim heap.has_become(earlier, model, named.with_link(i, index, j))

  collector.link_can_be_set(
    earlier.collector,
    earlier.memory.bytes,
    heap.collector,
    heap.memory.bytes,
    Write { model, record: i, index, target: j },
    earlier.top,
    slot,
    old_address_of(target),
  )
  models.naming_keeps_more(model.graph, j)
  models.with_link_changes_one_link(named.graph, i, index, j)
  if earlier.is_collecting() { models.late_link_keeps_plan(named.graph, i, index, j) }
}

// The Ref is none, or names a record that a write may name.
spec fn RecordHeap.can_name<n>(self, model: Model, target: Ref?) -> Bool {
  @number(model, target) >= 0 and not @is_dead(model, target)
}

proof fn target_is_readable<n>(heap: RecordHeap<n>, model: Model, target: Ref?) {
  spec j = heap.number(model, target)

  require heap.holds(model), heap.can_name(model, target)

  claim heap.can_read(model, j)
    and model.graph.has(j)
    and old_address_of(target) == model.graph.address(j)
}

spec fn RecordHeap.can_set_root<n>(self, model: Model, index: Int, target: Ref?) -> Bool {
  @holds(model) and @can_name(model, target) and 0 <= index < model.graph.link_count(0)
}

proof fn root_is_ready<n>(heap: RecordHeap<n>, index: Int, target: Ref?) {
  claim every model: Model {
    if heap.can_set_root(model, index, target) {
      heap.is_given(model, 0, index, heap.number(model, target), 4 + 2 * index, target)
        and heap.can_write_link(4 + 2 * index, target)
    }
  }
}

proof fn root_is_set<n>(earlier: RecordHeap<n>, heap: RecordHeap<n>, index: Int, target: Ref?) {
  require heap.has_written_link(earlier, 4 + 2 * index, target)
  claim every model: Model {
    j = earlier.number(model, target)
    if earlier.can_set_root(model, index, target) {
      heap.has_become(earlier, model, earlier.naming(model, [j]).with_link(0, index, j))
        and heap.keeps_pace(earlier)
    }
  } by {
    spec number = earlier.number(model, target)
    link_is_written(earlier, heap, model, 0, index, number, 4 + 2 * index, target)
  }
}

// `set_link` may set this link, and has since had the collection keep the record.
spec fn RecordHeap.can_set_link<n>(
  self,
  kept: RecordHeap<n>,
  model: Model,
  record: Ref,
  index: Int,
  slot: Int,
  target: Ref?,
) -> Bool {
  i = @number(model, record)
  @holds(model)
    and @can_name(model, record)
    and @can_name(model, target)
    and 0 <= index < model.graph.link_count(i)
    and slot == @collector.place(model.graph, i) + 4 + 2 * index
    and kept.holds(@naming(model, [i]))
}

proof fn link_is_ready<n>(
  earlier: RecordHeap<n>,
  kept: RecordHeap<n>,
  record: Ref,
  index: Int,
  slot: Int,
  target: Ref?,
) {
  require kept.has_only_written(earlier)
  claim every model: Model {
    i = earlier.number(model, record)
    named = earlier.naming(model, [i])
    if earlier.can_set_link(kept, model, record, index, slot, target) {
      kept.has_become(earlier, model, named)
        and kept.is_given(named, i, index, earlier.number(model, target), slot, target)
        and kept.can_write_link(slot, target)
    }
  } by {
    spec number = earlier.number(model, record)
    roots_are_whole(earlier, model)
    target_is_readable(earlier, model, target)
    models.naming_keeps_more(model.graph, number)
  }
}

proof fn link_is_set<n>(
  earlier: RecordHeap<n>,
  kept: RecordHeap<n>,
  heap: RecordHeap<n>,
  record: Ref,
  index: Int,
  slot: Int,
  target: Ref?,
) {
  require kept.has_only_written(earlier), heap.has_written_link(kept, slot, target)
  claim every model: Model {
    (i, j) = (earlier.number(model, record), earlier.number(model, target))
    if earlier.can_set_link(kept, model, record, index, slot, target) {
      heap.has_become(earlier, model, earlier.naming(model, [i, j]).with_link(i, index, j))
        and heap.keeps_pace(earlier)
    }
  } by {
    spec (from, to) = (earlier.number(model, record), earlier.number(model, target))
    spec named = earlier.naming(model, [from])
    spec linked = earlier.naming(model, [from, to]).with_link(from, index, to)
    link_is_ready(earlier, kept, record, index, slot, target)
    link_is_written(kept, heap, named, from, index, to, slot, target)
    models.names_add_up(model, [from], [to])
    pace_is_kept(earlier, model, heap, linked)
  }
}

// The numbers of the first `done` links, followed by empty ones.
spec fn RecordHeap.numbers_so_far<n>(self, model: Model, links: [Ref?], done: Int) -> [Int] {
  opaque

  claim result.size == links.size
  claim every k in 0..links.size {
    result[k] == if k < done { @number(model, links[k]) } else { 0 }
  }

  range_list(0, links.size).map(k => if k < done { @number(model, links[k]) } else { 0 })
}

// A call of `add` that has made its record.
spec data Adding<n> { earlier: RecordHeap<n>, record: Ref, contents: List<u8>, links: List<Ref?> }

spec fn Adding.is_allowed<n>(self, model: Model) -> Bool {
  @earlier.holds(model) and every target in @links { @earlier.can_name(model, target) }
}

spec fn Adding.names<n>(self, model: Model, done: Int) -> [Int] {
  require 0 <= done <= @links.size

  [model.graph.count()] + @earlier.numbers_so_far(model, @links, @links.size)[..done]
}

// What the heap holds once this many of the links have been set.
spec fn Adding.grown<n>(self, model: Model, done: Int) -> Model {
  require 0 <= done <= @links.size

  @earlier.naming(model, @names(model, done))
    .with_record(@contents, @earlier.numbers_so_far(model, @links, done))
}

spec fn Adding.has_set<n>(self, heap: RecordHeap<n>, done: Int) -> Bool {
  opaque
  0 <= done <= @links.size and @record.address == @earlier.top and every model: Model {
    if @is_allowed(model) { heap.has_become(@earlier, model, @grown(model, done)) }
  }
}

proof fn new_record_is_last<n>(adding: Adding<n>, model: Model, done: Int) {
  spec (earlier, last) = (adding.earlier, model.graph.count())

  require 0 <= done <= adding.links.size, earlier.holds(model)

  spec graph = adding.grown(model, done).graph
  claim last > 0 and graph.has(last) and graph.address(last) == earlier.top
  claim graph.link_count(last) == adding.links.size
    and graph.contents_size(last) == adding.contents.size
  claim (graph.is_live(last) or not earlier.is_collecting())
    and earlier.collector.passed() <= earlier.top

  spec numbers = earlier.numbers_so_far(model, adding.links, done)
  models.with_record_adds_one(
    earlier.naming(model, adding.names(model, done)).graph,
    adding.contents.size,
    numbers,
  )
  models.named_record_is_added(
    model.graph,
    adding.names(model, done),
    adding.contents.size,
    numbers,
  )
}

proof fn contents_are_added<n>(adding: Adding<n>, blank: RecordHeap<n>, heap: RecordHeap<n>) {
  spec (earlier, contents, links) = (adding.earlier, adding.contents, adding.links)
  spec start = earlier.top + 4 + 2 * links.size

  require contents.size <= n,
    links.size <= n,
    adding.record.address == earlier.top,
    not blank.is_stale(adding.record)
  require every model: Model {
    grown = earlier.naming(model, [model.graph.count()]).with_blank(contents.size, links.size)
    if earlier.holds(model) { blank.has_become(earlier, model, grown) }
  }

  require heap.top == blank.top, heap.id == blank.id, heap.generation == blank.generation
  require identical(heap.collector, blank.collector)
  require stored.differ_within(blank.memory.bytes, heap.memory.bytes, start, start + contents.size)
  require every k in 0..contents.size { byte(heap.memory.bytes, start + k) == contents[k] }

  claim adding.has_set(heap, 0)

  prove every model: Model {
    if adding.is_allowed(model) { heap.has_become(earlier, model, adding.grown(model, 0)) }
  } by {
    spec last = model.graph.count()
    spec named = earlier.naming(model, [last])
    spec grown = named.with_blank(contents.size, links.size)
    new_record_is_last(adding, model, 0)
    collector.heap_is_readable(earlier.collector, model, earlier.top, earlier.memory.bytes)
    prove earlier.numbers_so_far(model, links, 0) == models.no_links(links.size)
    prove grown.with_contents(last, contents) == adding.grown(model, 0)
    rewrite_changes_one_record(blank, heap, adding.record, contents, grown)
  }
}

// The next link's target is still the record that it was, and the new record has room for it.
proof fn next_link_is_ready<n>(adding: Adding<n>, heap: RecordHeap<n>, done: Int) {
  require 0 <= done < adding.links.size, adding.has_set(heap, done)

  spec (slot, target) = (adding.earlier.top + 4 + 2 * done, adding.links[done])
  claim every model: Model {
    if adding.is_allowed(model) {
      heap.is_given(
        adding.grown(model, done),
        model.graph.count(),
        done,
        adding.earlier.number(model, target),
        slot,
        target,
      ) and heap.can_write_link(slot, target)
    }
  } by {
    new_record_is_last(adding, model, done)
  }
}

proof fn next_link_is_added<n>(
  adding: Adding<n>,
  between: RecordHeap<n>,
  heap: RecordHeap<n>,
  done: Int,
) {
  require 0 <= done < adding.links.size, adding.has_set(between, done)

  spec (earlier, links) = (adding.earlier, adding.links)
  spec slot = earlier.top + 4 + 2 * done

  require heap.has_written_link(between, slot, links[done])

  claim adding.has_set(heap, done + 1)

  next_link_is_ready(adding, between, done)
  prove every model: Model {
    if adding.is_allowed(model) {
      heap.has_become(earlier, model, adding.grown(model, done + 1))
    }
  } by {
    spec (last, j) = (model.graph.count(), earlier.number(model, links[done]))
    spec (grown, names) = (adding.grown(model, done), adding.names(model, done))
    spec numbers = earlier.numbers_so_far(model, links, done)
    prove between.has_become(earlier, model, grown)
    link_is_written(between, heap, grown, last, done, j, slot, links[done])
    prove numbers.with_item_at(done, j) == earlier.numbers_so_far(model, links, done + 1)
    models.late_record_is_linked(model, names, adding.contents, numbers, done, j)
  }
}

proof fn record_is_added<n>(adding: Adding<n>, heap: RecordHeap<n>) {
  spec (earlier, links) = (adding.earlier, adding.links)

  require adding.has_set(heap, links.size),
    heap.has_only_written(earlier),
    not heap.is_stale(adding.record)

  claim every model: Model {
    targets = earlier.numbers(model, links)
    grown =
      earlier.naming(model, [model.graph.count()] + targets).with_record(adding.contents, targets)
    if adding.is_allowed(model) {
      heap.has_become(earlier, model, grown)
        and heap.number(grown, adding.record) == model.graph.count()
        and heap.keeps_pace(earlier)
    }
  } by {
    prove adding.names(model, links.size) == [model.graph.count()] + earlier.numbers(model, links)
    new_record_is_last(adding, model, links.size)
  }
}

// This root leads to a record with these contents.
pub spec fn RecordHeap.has_at_root<n>(self, root: Int, contents: [u8]) -> Bool {
  any model: Model {
    @holds(model)
      and 0 <= root < model.graph.link_count(0)
      and model.graph.link(0, root) > 0
      and model.contents_of(model.graph.link(0, root)) == contents
  }
}

// What `add` with no links and then `set_root` claim, when both succeed.
pub proof fn new_record_is_rooted<n>(
  earlier: RecordHeap<n>,
  added: RecordHeap<n>,
  heap: RecordHeap<n>,
  record: Ref,
  root: Int,
  contents: [u8],
) {
  require every model: Model {
    grown = earlier.naming(model, [model.graph.count()]).with_record(contents, [])
    if earlier.holds(model) {
      added.holds(grown) and added.number(grown, record) == model.graph.count()
    }
  }

  require every model: Model {
    j = added.number(model, record)
    if added.holds(model) and j >= 0 {
      0 <= root < model.graph.link_count(0)
        and heap.holds(added.naming(model, [j]).with_link(0, root, j))
    }
  }

  claim if earlier.is_sound() { heap.has_at_root(root, contents) }

  prove every model: Model {
    if earlier.holds(model) { heap.has_at_root(root, contents) }
  } by {
    spec last = model.graph.count()
    spec grown = earlier.naming(model, [last]).with_record(contents, [])
    spec named = added.naming(grown, [last])
    roots_are_whole(earlier, model)
    collector.heap_is_readable(earlier.collector, model, earlier.top, earlier.memory.bytes)
    roots_are_whole(added, grown)
    models.naming_keeps_more(grown.graph, last)
    if not added.is_collecting() { prove grown.graph.named.is_empty() }
    models.with_link_changes_one_link(named.graph, 0, root, last)
    prove heap.holds(named.with_link(0, root, last))
    prove named.with_link(0, root, last).contents_of(last) == contents
  }
}
