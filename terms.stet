// The words that the claims of a heap's calls use.
//
// A Model says what records a heap holds. A new heap holds one, and each call says which it holds
// afterward, provided that its Refs are the heap's own.

part of breaktable

// No step changes which model the heap holds, but the one that finishes a collection.
pub spec fn RecordHeap.holds<n>(self, model: Model) -> Bool {
  @collector.holds(model, @top, @memory.bytes)
}

// If there are no more writes, any collection that's under way will end within this many steps.
pub spec fn RecordHeap.steps_left<n>(self) -> Int { @collector.steps_left(@top) }

// Whatever writes come, it will end within this many. They can fill the free area, and can set the
// marker back only n/4 times.
//
// A *setback* gives the marker more to sweep. A write causes one for each old record that it
// marks, and one for each record that it backs the marker out of. Each costs at most one of
// README.md's *passes* over the heap, which is n/2 steps, and several may share a pass. A caller
// can't see setbacks, so README.md counts passes by the old records that writes touch. Only the
// count by setbacks is proved.
pub spec fn RecordHeap.most_steps_left<n>(self) -> Int {
  if not @is_collecting() { return 0 }
  @steps_left() + @collector.steps_to_fill(@free_size()) + @collector.setbacks_left() * (n / 2)
}

// A write has added a limited number of steps, and hasn't put off the collection's latest end.
pub spec fn RecordHeap.keeps_pace<n>(self, earlier: RecordHeap<n>) -> Bool {
  @steps_left() <= earlier.steps_left() + n / 2 + 5 * ((earlier.free_size() - @free_size()) / 4)
    and @most_steps_left() <= earlier.most_steps_left()
}

// A write only has to note the records that it adds or names while a collection is under way.
pub spec fn RecordHeap.naming<n>(self, model: Model, names: [Int]) -> Model {
  @collector.naming(model, names)
}

// The heap held `model` when it was `earlier`, and now holds `changed`. Every Ref still names the
// same record, which hasn't moved or died, and no collection has started or finished.
pub spec fn RecordHeap.has_become<n>(
  self,
  earlier: RecordHeap<n>,
  model: Model,
  changed: Model,
) -> Bool {
  @holds(changed)
    and @id == earlier.id
    and @generation == earlier.generation
    and @is_collecting() == earlier.is_collecting()
    and @collector.passed() == earlier.collector.passed()
    and every i in 0..model.graph.count() {
      if model.graph.has(i) {
        changed.graph.has(i)
          and changed.graph.address(i) == model.graph.address(i)
          and if earlier.can_read(model, i) {
            @can_read(changed, i)
              and @collector.place(changed.graph, i) == earlier.collector.place(model.graph, i)
          }
      }
    }
}

// What the heap would hold if record i were shortened. Its offcut is record i + 1.
pub spec fn RecordHeap.shortened<n>(self, model: Model, i: Int, size: Int) -> Model {
  @collector.cut(model, @memory.bytes, i, size).done()
}

// Since it was `earlier`, record i of the model that it held has been shortened. Every Ref still
// names the same record, which hasn't moved or died, and no collection has started or finished.
// Only one that's under way may leave the offcut for the next.
pub spec fn RecordHeap.has_shortened<n>(
  self,
  earlier: RecordHeap<n>,
  model: Model,
  i: Int,
  size: Int,
) -> Bool {
  later = earlier.shortened(model, i, size)
  @holds(later)
    and models.is_shortening(model, later, i, size)
    and models.returns_room_once(model.graph, later.graph, i, model.graph.cut_size(i, size))
    and (earlier.is_collecting() or not later.graph.is_live(i + 1))
    and @id == earlier.id
    and @generation == earlier.generation
    and @is_collecting() == earlier.is_collecting()
    and every j in 0..model.graph.count() {
      x = models.renumbered(i, j)
      @can_read(later, x) == earlier.can_read(model, j)
        and if earlier.can_read(model, j) {
          @collector.place(later.graph, x) == earlier.collector.place(model.graph, j)
        }
    }
}

// Since it was `earlier`, the heap has dropped just the dead records of the model that it held, and
// packed the rest. Their sizes have been added to the free area, and every earlier Ref is stale.
pub spec fn RecordHeap.has_collected<n>(
  self,
  earlier: RecordHeap<n>,
  model: Model,
  summary: Summary,
) -> Bool {
  @holds(model.collected())
    and not @is_collecting()
    and @id == earlier.id
    and @generation == earlier.generation + 1
    and summary.recovered == model.graph.dead_size()
    and summary.free_start == model.graph.collected().top()
    and summary.free_start + summary.free_size == n
}

pub spec fn RecordHeap.heap_id<n>(self) -> Int { @id }

pub spec fn RecordHeap.number_of_roots<n>(self) -> Size { @root_count }

// The number of collections that have finished. A `clear` counts as one.
pub spec fn RecordHeap.collections<n>(self) -> Int { @generation }

// A Ref of another id counts as stale too.
pub spec fn RecordHeap.is_stale<n>(self, target: Ref?) -> Bool {
  target is some(record) and (record.heap_id != @id or record.generation != @generation)
}

// The number of the record that a Ref names, or 0 for none. It's -1 if the Ref is stale, or if it
// came from another heap with the same id and names no record in this one.
pub spec fn RecordHeap.number<n>(self, model: Model, target: Ref?) -> Int {
  record = target else return 0
  i = model.graph.number_at(record.address)
  if @is_stale(record) or i <= 0 { -1 } else { i }
}

pub spec fn RecordHeap.numbers<n>(self, model: Model, links: [Ref?]) -> [Int] {
  links.map(target => @number(model, target))
}

// The heap holds this model, and each of these Refs names one of its records or is none.
pub spec fn RecordHeap.has_all<n>(self, model: Model, links: [Ref?]) -> Bool {
  @holds(model) and every target in links { @number(model, target) >= 0 }
}

// Every heap is sound until it's given a Ref from another one with the same id.
pub spec fn RecordHeap.is_sound<n>(self) -> Bool {
  any model: Model { @holds(model) }
}

// The heap is sound, and this Ref is no stranger to it.
pub spec fn RecordHeap.accepts<n>(self, target: Ref?) -> Bool {
  any model: Model { @holds(model) and @knows(model, target) }
}

// The same, for several Refs at once.
pub spec fn RecordHeap.accepts_all<n>(self, targets: [Ref?]) -> Bool {
  any model: Model {
    @holds(model) and every target in targets { @knows(model, target) }
  }
}

pub spec fn RecordHeap.knows<n>(self, model: Model, target: Ref?) -> Bool {
  @is_stale(target) or @number(model, target) >= 0
}

// The Ref names a record that the collection has found to be dead.
pub spec fn RecordHeap.is_dead<n>(self, model: Model, target: Ref?) -> Bool {
  @number(model, target) > 0 and not @can_read(model, @number(model, target))
}

// A live record can always be read, and a dead one can until a collection has finished marking.
pub spec fn RecordHeap.can_read<n>(self, model: Model, i: Int) -> Bool {
  claim if model.graph.is_live(i) or (model.graph.has(i) and not @is_collecting()) { result }

  @collector.can_read(model.graph, i)
}
