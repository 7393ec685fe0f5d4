// How the proofs about bytes and phases give the claims of the heap's calls.

part of breaktable

// Record i is inside the heap, with its true header and contents.
proof fn record_is_whole<n>(heap: RecordHeap<n>, model: Model, i: Int) {
  spec graph = model.graph
  spec at = heap.collector.place(graph, i)
  spec start = at + 4 + 2 * graph.link_count(i)

  require heap.holds(model), heap.can_read(model, i)

  claim 0 <= at and at + graph.size(i) <= n and (at == 0) == (i == 0)
  claim half(heap.memory.bytes, at) == graph.contents_size(i)
    and half(heap.memory.bytes, at + 2) / 2 == graph.link_count(i)
  claim heap.memory.bytes[start..start + graph.contents_size(i)] == model.contents_of(i)

  collector.heap_is_readable(heap.collector, model, heap.top, heap.memory.bytes)
}

proof fn roots_are_whole<n>(heap: RecordHeap<n>, model: Model) {
  require heap.holds(model)
  claim heap.can_read(model, 0)
    and heap.collector.place(model.graph, 0) == 0
    and stored.fits(model.graph, heap.memory.bytes)
}

// `read_link` can read any link of the record that's here.
spec fn RecordHeap.has_links_at<n>(self, record: Int, index: Int) -> Bool {
  0 <= record <= n - 4
    and if 0 <= index < half(@memory.bytes, record + 2) / 2 {
      record + 6 + 2 * index <= n
        and 0 <= @collector.found_link(@memory.bytes, record + 4 + 2 * index) < 65536
    }
}

// What `read_link` returns.
spec fn RecordHeap.is_link_at<n>(self, record: Int, index: Int, link: Ref?) -> Bool {
  found = @collector.found_link(@memory.bytes, record + 4 + 2 * index)
  if link is some(target) {
    found != 0 and target.address == found and not @is_stale(target)
  } else {
    found == 0
  }
}

proof fn link_is_true<n>(heap: RecordHeap<n>, model: Model, i: Int, index: Int) {
  spec graph = model.graph
  spec at = heap.collector.place(graph, i)
  spec found = heap.collector.found_link(heap.memory.bytes, at + 4 + 2 * index)

  require heap.holds(model), heap.can_read(model, i)

  claim heap.has_links_at(at, index) and half(heap.memory.bytes, at + 2) / 2 == graph.link_count(i)
  claim if 0 <= index < graph.link_count(i) {
    graph.number_at(found) == graph.link(i, index)
      and (found == 0) == (graph.link(i, index) == 0)
      and if i == 0 {
        heap.collector.is_at_hand(heap.memory.bytes, at + 4 + 2 * index)
      }
  }

  record_is_whole(heap, model, i)
  roots_are_whole(heap, model)
  if 0 <= index < graph.link_count(i) {
    collector.link_is_found(heap.collector, model, heap.top, heap.memory.bytes, i, index)
  }
}

// The record that a Ref names has its header, links and contents inside the heap.
proof fn records_are_whole<n>(heap: RecordHeap<n>, record: Ref, index: Int) {
  claim every model: Model {
    i = heap.number(model, record)
    at = heap.collector.place(model.graph, i)
    if heap.holds(model) and i > 0 and heap.can_read(model, i) {
      heap.has_links_at(at, index)
        and at + model.graph.size(i) <= n
        and half(heap.memory.bytes, at) == model.graph.contents_size(i)
        and half(heap.memory.bytes, at + 2) / 2 == model.graph.link_count(i)
    }
  } by {
    if heap.holds(model) and heap.can_read(model, heap.number(model, record)) {
      record_is_whole(heap, model, heap.number(model, record))
      link_is_true(heap, model, heap.number(model, record), index)
    }
  }
}

proof fn roots_are_at_hand<n>(heap: RecordHeap<n>, index: Int) {
  claim every model: Model {
    if heap.holds(model) {
      heap.has_links_at(0, index)
        and half(heap.memory.bytes, 2) / 2 == model.graph.link_count(0)
        and if 0 <= index < model.graph.link_count(0) {
          heap.collector.is_at_hand(heap.memory.bytes, 4 + 2 * index)
        }
    }
  } by {
    link_is_true(heap, model, 0, index)
  }
}

// The heap is `earlier`, with these bytes written over the contents of record i.
pub spec fn RecordHeap.is_rewrite_of<n>(
  self,
  earlier: RecordHeap<n>,
  model: Model,
  i: Int,
  contents: [u8],
) -> Bool {
  start = earlier.collector.place(model.graph, i) + 4 + 2 * model.graph.link_count(i)
  earlier.can_read(model, i)
    and contents.size == model.graph.contents_size(i)
    and @top == earlier.top
    and @id == earlier.id
    and @generation == earlier.generation
    and @collector == earlier.collector
    and stored.differ_within(earlier.memory.bytes, @memory.bytes, start, start + contents.size)
    and every k in 0..contents.size { byte(@memory.bytes, start + k) == contents[k] }
}

pub proof fn rewrite_changes_one_record<n>(
  earlier: RecordHeap<n>,
  heap: RecordHeap<n>,
  record: Ref,
  contents: [u8],
  model: Model,
  steps: Int,
) {
  spec i = earlier.number(model, record)

  require heap.is_rewrite_of(earlier, model, i, contents), earlier.holds(model), i > 0

  claim heap.has_become(earlier, model, model.with_contents(i, contents))
  claim if earlier.ends_within(model, steps) {
    heap.ends_within(model.with_contents(i, contents), steps)
  }

  spec (before, after) = (earlier.memory.bytes, heap.memory.bytes)
  collector.contents_can_change(
    earlier.collector,
    model,
    earlier.top,
    2 * n,
    i,
    before,
    after,
    contents,
  )
  if earlier.ends_within(model, steps) {
    collector.contents_can_change(
      earlier.collector, model, earlier.top, steps, i, before, after, contents,
    )
  }
}

proof fn blank_is_added<n>(
  earlier: RecordHeap<n>,
  heap: RecordHeap<n>,
  model: Model,
  size: Size,
  link_count: Size,
) {
  spec grown = model.with_blank(size, link_count)
  spec (before, after) = (earlier.memory.bytes, heap.memory.bytes)

  require earlier.holds(model),
    not earlier.is_collecting(),
    not heap.is_collecting(),
    heap.id == earlier.id,
    heap.generation == earlier.generation
  require heap.top == earlier.top + (4 + 2 * link_count + size + 3) / 4 * 4
  require stored.differ_within(before, after, earlier.top, heap.top),
    stored.is_blank(after, earlier.top, size, link_count)

  claim heap.has_become(earlier, model, grown)
    and grown.graph.number_at(earlier.top) == model.graph.count() > 0

  stored.blank_is_added(model, before, after, size, link_count)
  models.with_record_adds_one(model.graph, size, models.no_links(link_count))
}

// What `write_link` does, when it succeeds.
proof fn link_is_written<n>(
  earlier: RecordHeap<n>,
  heap: RecordHeap<n>,
  model: Model,
  i: Int,
  index: Int,
  target: Int,
) {
  spec graph = model.graph

  require earlier.holds(model), not earlier.is_collecting(), not heap.is_collecting()
  require heap.id == earlier.id, heap.generation == earlier.generation, heap.top == earlier.top
  require 0 <= index < graph.link_count(i), graph.has(target)
  require heap.memory.bytes == stored.with_half(
    earlier.memory.bytes,
    graph.address(i) + 4 + 2 * index,
    graph.address(target),
  )

  claim heap.has_become(earlier, model, model.with_link(i, index, target))

  stored.link_is_set(model, earlier.memory.bytes, heap.memory.bytes, i, index, target)
  models.with_link_changes_one_link(graph, i, index, target)
}

// Between collections, every record is whole at its address.
proof fn resting_records_are_whole<n>(heap: RecordHeap<n>, record: Int) {
  claim every model: Model {
    i = model.graph.number_at(record)
    if heap.holds(model) and not heap.is_collecting() and i >= 0 {
      record + model.graph.size(i) <= n
        and half(heap.memory.bytes, record + 2) / 2 == model.graph.link_count(i)
    }
  }
}

proof fn roots_are_at_zero<n>(heap: RecordHeap<n>) {
  claim every model: Model {
    if heap.holds(model) { model.graph.number_at(0) == 0 and model.graph.top() <= n }
  }
}

// The numbers of the first `done` links, followed by empty ones.
spec fn RecordHeap.numbers_so_far<n>(self, model: Model, links: [Ref?], done: Int) -> [Int] {
  opaque

  claim result.size == links.size
  claim every k in 0..links.size {
    result[k] == if k < done { @number(model, links[k]) } else { 0 }
  }

  range_list(0, links.size).map(k => if k < done { @number(model, links[k]) } else { 0 })
}

// `add` has made its record, and has set this many of its links.
spec fn RecordHeap.is_adding<n>(
  self,
  earlier: RecordHeap<n>,
  model: Model,
  record: Ref,
  contents: [u8],
  links: [Ref?],
  done: Int,
) -> Bool {
  opaque
  grown = model.with_record(contents, earlier.numbers_so_far(model, links, done))
  @has_become(earlier, model, grown) and @number(grown, record) == model.graph.count()
}

proof fn contents_are_added<n>(
  earlier: RecordHeap<n>,
  blank: RecordHeap<n>,
  heap: RecordHeap<n>,
  model: Model,
  record: Ref,
  contents: [u8],
  links: [Ref?],
) {
  require contents.size <= n, links.size <= n

  spec grown = model.with_blank(contents.size, links.size)

  require earlier.holds(model),
    blank.has_become(earlier, model, grown),
    blank.number(grown, record) == model.graph.count() > 0
  require heap.is_rewrite_of(blank, grown, model.graph.count(), contents)

  claim heap.is_adding(earlier, model, record, contents, links, 0)

  collector.heap_is_readable(earlier.collector, model, earlier.top, earlier.memory.bytes)
  rewrite_changes_one_record(blank, heap, record, contents, grown, 0)
}

// The next link's target is still the record that it was, and the new record has room for it.
proof fn next_links_are_ready<n>(
  earlier: RecordHeap<n>,
  heap: RecordHeap<n>,
  record: Ref,
  contents: [u8],
  links: [Ref?],
  done: Int,
) {
  require 0 <= done < links.size
  claim every model: Model {
    grown = model.with_record(contents, earlier.numbers_so_far(model, links, done))
    if earlier.has_all(model, links)
        and heap.is_adding(earlier, model, record, contents, links, done) {
      heap.holds(grown)
        and grown.graph.number_at(record.address) == model.graph.count()
        and heap.number(grown, links[done]) == earlier.number(model, links[done]) >= 0
        and grown.graph.link_count(model.graph.count()) == links.size
    }
  }
}

proof fn blank_is_ready<n>(earlier: RecordHeap<n>, size: Size, link_count: Size) {
  claim every model: Model {
    grown = model.with_blank(size, link_count)
    last = model.graph.count()
    if earlier.holds(model) {
      last > 0
        and grown.graph.has(last)
        and grown.graph.contents_size(last) == size
        and grown.graph.link_count(last) == link_count
    }
  }
}

proof fn next_link_is_added<n>(
  earlier: RecordHeap<n>,
  between: RecordHeap<n>,
  heap: RecordHeap<n>,
  model: Model,
  record: Ref,
  contents: [u8],
  links: [Ref?],
  done: Int,
) {
  require 0 <= done < links.size

  spec numbers = earlier.numbers_so_far(model, links, done)
  spec grown = model.with_record(contents, numbers)
  spec target = earlier.number(model, links[done])

  require between.is_adding(earlier, model, record, contents, links, done)
  require heap.has_become(between, grown, grown.with_link(model.graph.count(), done, target))

  claim heap.is_adding(earlier, model, record, contents, links, done + 1)

  models.last_record_is_linked(model, contents, numbers, done, target)
  prove numbers.with_item_at(done, target) == earlier.numbers_so_far(model, links, done + 1)
}

proof fn record_is_added<n>(
  earlier: RecordHeap<n>,
  heap: RecordHeap<n>,
  model: Model,
  record: Ref,
  contents: [u8],
  links: [Ref?],
) {
  spec grown = model.with_record(contents, earlier.numbers(model, links))

  require heap.is_adding(earlier, model, record, contents, links, links.size)

  claim heap.has_become(earlier, model, grown) and heap.number(grown, record) == model.graph.count()

  prove earlier.numbers_so_far(model, links, links.size) == earlier.numbers(model, links)
}

// What a root leads to is live, and is the same record after a collection.
pub proof fn roots_survive<n>(heap: RecordHeap<n>, index: Int) {
  claim every model: Model {
    graph = model.graph
    if heap.holds(model) {
      graph.collected().link_count(0) == graph.link_count(0)
        and if 0 <= index < graph.link_count(0) {
          graph.is_live(graph.link(0, index))
            and graph.collected().has(graph.link(0, index))
            and graph.collected().link(0, index) == graph.link(0, index)
        }
    }
  } by {
    roots_are_whole(heap, model)
    models.roots_are_live(model.graph)
    models.collected_keeps_live_records(model.graph)
  }
}
