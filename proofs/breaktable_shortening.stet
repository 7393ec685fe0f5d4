// How the proofs about each phase's cuts give the claims of `shorten`.

part of breaktable

// A call of `shorten` that has given the record its new size, which left the bytes `resized`.
spec data Shortening<n> {
  earlier: RecordHeap<n>,
  record: Ref,
  address: Int,
  size: Int,
  resized: List<u8>,
  found: Offcut?,
}

spec fn Shortening.is_resized<n>(self) -> Bool {
  stored.is_shortened(
    @earlier.memory.bytes, @resized, @found, @address, @size, @record.address, @earlier.top,
  )
}

spec fn Shortening.is_allowed<n>(self, model: Model) -> Bool {
  i = @earlier.number(model, @record)
  @earlier.holds(model)
    and @earlier.collector.can_shorten(model, @earlier.memory.bytes, i, @size)
    and @address == @earlier.collector.place(model.graph, i)
}

spec fn Shortening.cut<n>(self, model: Model) -> models.Cut {
  @earlier.collector.cut(model, @earlier.memory.bytes, @earlier.number(model, @record), @size)
}

proof fn cut_has_begun<n>(shortening: Shortening<n>, model: Model) {
  spec (earlier, cut) = (shortening.earlier, shortening.cut(model))

  require shortening.is_resized(), shortening.is_allowed(model)

  claim earlier.collector.is_cutting(
    cut, earlier.memory.bytes, shortening.resized, shortening.found,
  )
  claim cut.model.graph.top() == earlier.top
  claim cut.graph().top()
    == if shortening.found is some(offcut) and offcut.is_last {
      offcut.old_start
    } else {
      earlier.top
    }

  record_is_whole(earlier, model, cut.record)
  collector.cut_is_ready(
    earlier.collector, model, earlier.memory.bytes, cut.record, shortening.size,
  )
  models.cut_is_made(cut.model.graph, cut.record, shortening.size)
}

proof fn offcut_is_ready<n>(shortening: Shortening<n>, offcut: Offcut) {
  spec earlier = shortening.earlier

  require shortening.is_resized(), shortening.found == offcut

  claim every model: Model {
    if shortening.is_allowed(model) {
      earlier.collector.can_cut(shortening.resized, earlier.top, offcut)
    }
  } by {
    cut_has_begun(shortening, model)
    collector.cut_is_safe(
      earlier.collector,
      shortening.cut(model),
      earlier.memory.bytes,
      shortening.resized,
      offcut,
    )
  }
}

// The heap is what the rest of the call leaves.
spec fn Shortening.leaves<n>(self, heap: RecordHeap<n>) -> Bool {
  was = @earlier.collector
  heap.id == @earlier.id
    and heap.generation == @earlier.generation
    and if @found is some(offcut) {
      heap.top == (if offcut.is_last { offcut.old_start } else { @earlier.top })
        and if was.can_cut(@resized, @earlier.top, offcut) {
          was.cuts(@resized, heap.collector, heap.memory.bytes, @earlier.top, offcut)
        }
    } else {
      heap.top == @earlier.top and identical(heap.collector, was) and heap.memory.bytes == @resized
    }
}

proof fn model_is_shortened<n>(shortening: Shortening<n>, heap: RecordHeap<n>, model: Model) {
  spec (earlier, cut) = (shortening.earlier, shortening.cut(model))
  spec (before, i) = (earlier.memory.bytes, cut.record)

  require shortening.is_resized(), shortening.is_allowed(model), shortening.leaves(heap)

  claim heap.has_shortened(earlier, model, i, shortening.size)
  claim heap.steps_left() <= earlier.steps_left()
    and heap.most_steps_left() <= earlier.most_steps_left()

  cut_has_begun(shortening, model)
  if shortening.found is some(offcut) { offcut_is_ready(shortening, offcut) }
  collector.cut_can_be_made(
    earlier.collector, cut, before, shortening.resized, shortening.found, heap.collector,
    heap.memory.bytes,
  )
  collector.cut_is_as_asked(earlier.collector, model, before, i, shortening.size)
  collector.cut_is_ready(earlier.collector, model, before, i, shortening.size)
  prove every j in 0..model.graph.count() {
    x = models.renumbered(i, j)
    heap.can_read(cut.done(), x) == earlier.can_read(model, j)
      and if earlier.can_read(model, j) {
        heap.collector.place(cut.graph(), x) == earlier.collector.place(model.graph, j)
      }
  } by {
    models.record_outlasts_shortening(model, cut, j)
    if j > i and model.graph.is_live(j) and model.graph.address(j) < earlier.collector.passed() {
      collector.packed_records_stay(earlier.collector, model, before, i, shortening.size, j)
    }
  }
}

proof fn record_is_shortened<n>(shortening: Shortening<n>, heap: RecordHeap<n>) {
  spec earlier = shortening.earlier

  require shortening.is_resized(), shortening.leaves(heap)

  claim every model: Model {
    if shortening.is_allowed(model) {
      heap.has_shortened(earlier, model, earlier.number(model, shortening.record), shortening.size)
        and heap.steps_left() <= earlier.steps_left()
        and heap.most_steps_left() <= earlier.most_steps_left()
    }
  } by {
    model_is_shortened(shortening, heap, model)
  }
}

// What `shorten` claims, when it succeeds.
pub spec fn RecordHeap.is_shortening_of<n>(
  self,
  earlier: RecordHeap<n>,
  record: Ref,
  size: Int,
) -> Bool {
  every model: Model {
    i = earlier.number(model, record)
    if earlier.holds(model) and i > 0 { @has_shortened(earlier, model, i, size) }
  }
}

// A Ref names the same record afterward, and so does what its link leads to.
pub proof fn refs_outlast_shortening<n>(
  earlier: RecordHeap<n>,
  heap: RecordHeap<n>,
  record: Ref,
  size: Int,
  other: Ref,
  index: Int,
) {
  require heap.is_shortening_of(earlier, record, size)
  claim every model: Model {
    (i, j) = (earlier.number(model, record), earlier.number(model, other))
    (later, x) = (earlier.shortened(model, i, size), models.renumbered(i, j))
    if earlier.holds(model) and i > 0 and j > 0 {
      heap.holds(later)
        and heap.number(later, other) == x
        and (other == record) == (j == i)
        and models.outlasts_shortening(model, later, i, size, j)
        and heap.can_read(later, x) == earlier.can_read(model, j)
        and (if earlier.can_read(model, j) {
          heap.collector.place(later.graph, x) == earlier.collector.place(model.graph, j)
        })
        and if 0 <= index < model.graph.link_count(j) {
          later.graph.address(later.graph.link(x, index))
            == model.graph.address(model.graph.link(j, index))
        }
    }
  } by {
    spec (cut, named) = (earlier.number(model, record), earlier.number(model, other))
    spec shorter = earlier.shortened(model, cut, size)
    roots_are_whole(earlier, model)
    prove heap.has_shortened(earlier, model, cut, size)
    prove models.outlasts_shortening(model, shorter, cut, size, named)
    if 0 <= index < model.graph.link_count(named) {
      prove models.outlasts_shortening(model, shorter, cut, size, model.graph.link(named, index))
    }
  }
}

// If a live record is shortened at rest, the next collection leaves that much more free.
pub proof fn room_is_collected<n>(
  earlier: RecordHeap<n>,
  heap: RecordHeap<n>,
  record: Ref,
  size: Int,
) {
  require heap.is_shortening_of(earlier, record, size)
  claim every model: Model {
    i = earlier.number(model, record)
    later = earlier.shortened(model, i, size)
    if earlier.holds(model) and i > 0 and model.graph.is_live(i) and not earlier.is_collecting() {
      heap.holds(later)
        and later.graph.collected().top()
          == model.graph.collected().top() - model.graph.cut_size(i, size)
    }
  } by {
    models.dead_size_is_recovered(model.graph)
    models.dead_size_is_recovered(
      earlier.shortened(model, earlier.number(model, record), size).graph
    )
  }
}
