// How the proofs about bytes and phases give the claims of the heap's calls.

part of breaktable

// Record i is inside the heap, with its true header and contents.
proof fn record_is_whole<n>(heap: RecordHeap<n>, model: Model, i: Int) {
  spec graph = model.graph
  spec at = heap.collector.place(graph, i)
  spec start = at + 4 + 2 * graph.link_count(i)

  require heap.holds(model), heap.can_read(model, i)

  claim 0 <= at and at + graph.size(i) <= n and (at == 0) == (i == 0)
  claim half(heap.memory.bytes, at) == graph.contents_size(i)
    and half(heap.memory.bytes, at + 2) / 2 == graph.link_count(i)
  claim heap.memory.bytes[start..start + graph.contents_size(i)] == model.contents_of(i)

  collector.heap_is_readable(heap.collector, model, heap.top, heap.memory.bytes)
}

proof fn roots_are_whole<n>(heap: RecordHeap<n>, model: Model) {
  require heap.holds(model)
  claim heap.can_read(model, 0)
    and heap.collector.place(model.graph, 0) == 0
    and stored.fits(model.graph, heap.memory.bytes)
    and heap.collector.passed() <= heap.top
}

// `read_link` can read any link of the record that's here.
spec fn RecordHeap.has_links_at<n>(self, record: Int, index: Int) -> Bool {
  0 <= record <= n - 4
    and if 0 <= index < half(@memory.bytes, record + 2) / 2 {
      record + 6 + 2 * index <= n
        and 0 <= @collector.found_link(@memory.bytes, record + 4 + 2 * index) < 65536
    }
}

// What `read_link` returns.
spec fn RecordHeap.is_link_at<n>(self, record: Int, index: Int, link: Ref?) -> Bool {
  found = @collector.found_link(@memory.bytes, record + 4 + 2 * index)
  if link is some(target) {
    found != 0 and target.address == found and not @is_stale(target)
  } else {
    found == 0
  }
}

proof fn link_is_true<n>(heap: RecordHeap<n>, model: Model, i: Int, index: Int) {
  spec graph = model.graph
  spec at = heap.collector.place(graph, i)
  spec found = heap.collector.found_link(heap.memory.bytes, at + 4 + 2 * index)

  require heap.holds(model), heap.can_read(model, i)

  claim heap.has_links_at(at, index) and half(heap.memory.bytes, at + 2) / 2 == graph.link_count(i)
  claim if 0 <= index < graph.link_count(i) {
    graph.number_at(found) == graph.link(i, index)
      and (found == 0) == (graph.link(i, index) == 0)
      and if i == 0 {
        heap.collector.is_at_hand(heap.memory.bytes, at + 4 + 2 * index)
      }
  }

  record_is_whole(heap, model, i)
  if 0 <= index < graph.link_count(i) {
    collector.link_is_found(heap.collector, model, heap.top, heap.memory.bytes, i, index)
  }
}

// If the record that a Ref names can be read, it's inside the heap and has its true header.
proof fn ref_has_header<n>(heap: RecordHeap<n>, record: Ref) {
  claim every model: Model {
    i = heap.number(model, record)
    at = heap.collector.place(model.graph, i)
    if heap.holds(model) and i > 0 and heap.can_read(model, i) {
      0 <= at
        and at + model.graph.size(i) <= n
        and half(heap.memory.bytes, at) == model.graph.contents_size(i)
        and half(heap.memory.bytes, at + 2) / 2 == model.graph.link_count(i)
    }
  } by {
    if heap.holds(model) and heap.can_read(model, heap.number(model, record)) {
      record_is_whole(heap, model, heap.number(model, record))
    }
  }
}

// Its link with this index can be read too, if it has one.
proof fn ref_has_link<n>(heap: RecordHeap<n>, record: Ref, index: Int) {
  claim every model: Model {
    i = heap.number(model, record)
    at = heap.collector.place(model.graph, i)
    if heap.holds(model) and i > 0 and heap.can_read(model, i) {
      heap.has_links_at(at, index)
        and half(heap.memory.bytes, at + 2) / 2 == model.graph.link_count(i)
    }
  } by {
    if heap.holds(model) and heap.can_read(model, heap.number(model, record)) {
      link_is_true(heap, model, heap.number(model, record), index)
    }
  }
}

proof fn roots_are_at_hand<n>(heap: RecordHeap<n>, index: Int) {
  claim every model: Model {
    if heap.holds(model) {
      heap.has_links_at(0, index)
        and half(heap.memory.bytes, 2) / 2 == model.graph.link_count(0)
        and if 0 <= index < model.graph.link_count(0) {
          heap.collector.is_at_hand(heap.memory.bytes, 4 + 2 * index)
        }
    }
  } by {
    link_is_true(heap, model, 0, index)
  }
}

proof fn steps_are_limited<n>(heap: RecordHeap<n>) {
  spec is_limited =
    0 < heap.steps_left() <= most_steps_per_byte * n and heap.collector.setbacks_left() >= 0
  claim if heap.is_sound() and heap.is_collecting() { is_limited }

  prove every model: Model {
    if heap.holds(model) and heap.is_collecting() { is_limited }
  } by {
    collector.steps_are_limited(heap.collector, model, heap.top, heap.memory.bytes)
  }
}

// What a root leads to is live, and is the same record after a collection.
pub proof fn roots_survive<n>(heap: RecordHeap<n>, index: Int) {
  claim every model: Model {
    graph = model.graph
    if heap.holds(model) {
      graph.collected().link_count(0) == graph.link_count(0)
        and if 0 <= index < graph.link_count(0) {
          graph.is_live(graph.link(0, index))
            and graph.collected().has(graph.link(0, index))
            and graph.collected().link(0, index) == graph.link(0, index)
        }
    }
  } by {
    roots_are_whole(heap, model)
    models.roots_are_live(model.graph)
    models.collected_keeps_live_records(model.graph)
  }
}
