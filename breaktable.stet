// A heap of records for a device with a few kilobytes, and none to spare for collecting them.
//
// A collection keeps the records that the roots lead to, and slides them together. It records its
// moves inside the holes that it's closing, so it works even when the heap is full. It can be
// run a step at a time, and records can be read, added, linked and shortened between the steps.
//
// The claims use the words of terms.stet and model.stet. `stet doc FILE --code` hides them.

pub module

must only panic explicitly

part terms, proofs/breaktable, proofs/breaktable_writes, proofs/breaktable_shortening

import ./collector/break_table { BreakTable }
import ./collector/collector { Collector }
import ./collector/correcting { Corrector }
import ./collector/marking { Marker }
import ./collector/sliding { Slider }
import ./collector/sorting { Sorter }
import ./layout { Address, Memory, Offcut, damaged, to_address, to_link }
import ./model as models { Model, Write }
import ./stored { byte, differ_within, half }

// After its last write, no collection takes more steps than this, for each byte of the heap.
const most_steps_per_byte = 3

// Give each heap its own, so that it refuses the others' Refs.
pub type HeapId = Int where 0 <= it <= 65_535

// A heap of n bytes. They're stored in the value itself, so it needs no allocator.
pub type RecordHeap<n> {
  memory: Memory<n>,
  // The records end here, and the free area begins.
  top: Address,
  id: u16,
  // The roots' header has this too, but `clear` has to work even if that has been damaged.
  root_count: u16,
  // The number of times that the heap has been collected or cleared.
  generation: Int = 0,
  collector: Collector = :idle,
} where top <= n and layout.record_size(0, root_count) <= n
  claim every method except [contents] { @id == old @id and @root_count == old @root_count }

// Names a record until the next collection finishes, or the heap is cleared. After a collection,
// find the record again from a root. A heap with another id refuses it, but one with the same id
// can't tell it from its own.
pub type Ref { address: u16, heap_id: u16, generation: Int }

pub Ref is Equal

// What a collection leaves. The free area is unbroken, and runs to the end of the heap.
pub data Summary { recovered: Size, free_start: Size, free_size: Size }

// What `step` returns. It's idle if no collection was under way.
pub type Progress = idle | paused | finished(Summary)

// A call that fails with one of these has changed nothing.
pub type HeapError =
  | full          // The free area is too small for the record.
  | no_such_link  // The record has fewer links than that, or the heap has fewer roots.
  | stale         // The Ref is from a heap with another id, or from before a collection or `clear`.
  | dead          // The collection that's under way is dropping the record.
  | too_long      // The record has fewer bytes than it was to be shortened to.

HeapError is Shown {
  fn text(self) -> Text {
    match self {
      :full => "the heap's free area is too small for the record"
      :no_such_link => "there's no link or root with that index"
      :stale => "the reference is from another heap, or from before the last collection or clear"
      :dead => "the record wasn't reachable, and is being collected"
      :too_long => "the length is too long, since the record has fewer bytes than that"
    }
  }
}

// The bytes that a record takes in a heap, including its header, links and padding.
pub fn record_size(contents_size: Size, link_count: Size = 0) -> Int {
  layout.record_size(contents_size, link_count)
}

// Makes an empty heap. Its roots are stored inside it, and take `record_size(0, root_count)` bytes.
pub fn RecordHeap.new<n>(root_count: Size, id: HeapId = 0) -> RecordHeap<n> {
  require n <= layout.max_heap_size, n % layout.word_size == 0
  require record_size(0, root_count) <= n
  claim result.holds(models.with_roots(root_count)) and not result.is_collecting()
  claim result.collections() == 0
    and result.heap_id() == id
    and result.number_of_roots() == root_count
  claim damaged never called

  var heap = RecordHeap<n> {
    memory: Memory { bytes: [0; n] },
    top: record_size(0, root_count),
    id: u16(id),
    root_count: u16(root_count),
  }

  heap.memory.write_blank(layout.roots, 0, u16(root_count))
  heap
}

// Drops every record, empties every root, and makes every earlier Ref stale. If a collection is
// under way, it ends here.
pub fn RecordHeap.clear<n>(edit self) {
  claim @holds(models.with_roots(@number_of_roots())) and not @is_collecting()
  claim @free_size() == n - record_size(0, @number_of_roots())
  claim @collections() == (old self).collections() + 1
  claim damaged never called

  // It changes only the roots.
  claim differ_within(old @memory.bytes, @memory.bytes, 0, record_size(0, @number_of_roots()))

  @make_refs_stale()
  @collector = :idle
  @top = record_size(0, @root_count)
  @memory.write_blank(layout.roots, 0, @root_count)
}

// The size of the free area, which runs from the last record to the end of the heap.
pub fn RecordHeap.free_size<n>(self) -> Size {
  claim damaged never called
  claim every model: Model {
    if @holds(model) { result == n - model.graph.top() }
  }

  n - @top
}

// Makes a record whose contents are zeros, for filling in place, and whose links lead nowhere.
// A collection that's under way keeps it.
pub fn RecordHeap.allocate<n>(edit self, size: Size, link_count: Size = 0) -> Ref fails HeapError {
  claim if record_size(size, link_count) > (old self).free_size() { fails :full } else { succeeds }

  claim if fails {
    identical(self, old self)
  } else {
    @top == old @top + record_size(size, link_count)
  }

  claim if succeeds { not @is_stale(result) and result.address == old @top }
  claim identical(@collector, old @collector)

  claim damaged never called
  claim every model: Model {
    grown = (old self).naming(model, [model.graph.count()]).with_blank(size, link_count)
    if (old self).holds(model) and succeeds {
      @has_become(old self, model, grown)
        and @number(grown, result) == model.graph.count()
        and @keeps_pace(old self)
    }
  }

  needed = record_size(size, link_count)
  if needed > @free_size() { fail HeapError.full }

  record = @top
  @memory.write_blank(record, u16(size), u16(link_count))
  spec blank = @memory.bytes
  @collector.keep_new(edit @memory, record)
  @top += needed
  proof blank_is_added(old self, blank, self, size, link_count)
  @ref_to(u16(record))
}

// Makes a record with a copy of these contents, and with these links. A collection that's under way
// keeps it and their targets.
pub fn RecordHeap.add<n>(edit self, contents: [u8], links: [Ref?] = []) -> Ref fails HeapError {
  claim if fails { identical(self, old self) } else { not @is_stale(result) }

  // It takes none of the collection's steps, and scans the table at most once for each link.
  claim never uses Collector.advance
  claim BreakTable.locate.calls.size <= links.size

  spec earlier = old self
  claim if earlier.accepts_all(links) { damaged never called }
  claim if any target in links { earlier.is_stale(target) } {
    fails :stale
  } else {
    succeeds or fails :dead or fails :full
  }

  claim every model: Model {
    targets = earlier.numbers(model, links)
    grown = earlier.naming(model, [model.graph.count()] + targets).with_record(contents, targets)
    if earlier.has_all(model, links) {
      if any target in links { earlier.is_dead(model, target) } {
        fails :dead
      } else if record_size(contents.size, links.size) > earlier.free_size() {
        fails :full
      } else {
        succeeds
          and @has_become(earlier, model, grown)
          and @number(grown, result) == model.graph.count()
          and @keeps_pace(earlier)
      }
    }
  }

  // Nothing may fail once the record is made.
  @refuse_links(links)
  record = @allocate(contents.size, links.size)
  spec blank = self
  start = layout.link_slot(record.address, links.size)
  @memory.bytes[start..start + contents.size].copy_from(contents)
  spec adding = Adding { earlier, record, contents, links }
  proof contents_are_added(adding, blank, self)

  for index, target in links {
    // The heap holds the new record with its first few links, and has only been written to.
    invariant adding.has_set(self, index) and @has_only_written(earlier)

    spec between = self
    proof next_link_is_ready(adding, self, index)
    @write_link(to_address(layout.link_slot(record.address, index)), target)
    proof next_link_is_added(adding, between, self, index)
  }

  proof record_is_added(adding, self)
  record
}

// A stale Ref is reported before a dead one, wherever it is among the links.
fn RecordHeap.refuse_links<n>(self, links: [Ref?]) {
  claim BreakTable.locate.calls.size <= links.size
  claim if @accepts_all(links) { damaged never called }
  claim if any target in links { @is_stale(target) } {
    fails HeapError.stale
  } else {
    succeeds or fails HeapError.dead
  }

  claim every model: Model {
    if @has_all(model, links) {
      fails == any target in links { @is_dead(model, target) }
    }
  }

  for index, target in links {
    invariant every checked in links[..index] { not @is_stale(checked) }

    @refuse_stale(target)
  }

  for target in links { @refuse_dead(target) }
}

// Returns the record's own bytes and not a copy, so they can also be changed in place, even
// between a collection's steps.
pub fn RecordHeap.contents<n>(self, record: Ref) -> edit [u8] fails HeapError {
  (start, end) = @find_contents(record)
  @memory.bytes[start..end]
}

// A function that lends a place can't have claims, so those of `contents` are here and in
// proved.stet.
fn RecordHeap.find_contents<n>(self, record: Ref) -> (Address, Address) {
  claim if succeeds { result.0 <= result.1 <= n }
  claim if @accepts(record) { damaged never called }
  claim if @is_stale(record) { fails HeapError.stale }
  claim every model: Model {
    i = @number(model, record)
    if @holds(model) and i > 0 {
      if @can_read(model, i) {
        succeeds
          and result.0 == @collector.place(model.graph, i) + 4 + 2 * model.graph.link_count(i)
          and result.1 == result.0 + model.graph.contents_size(i)
          and @memory.bytes[result.0..result.1] == model.contents_of(i)
      } else {
        fails HeapError.dead
      }
    }
  } by {
    if @holds(model) and @can_read(model, @number(model, record)) {
      record_is_whole(self, model, @number(model, record))
    }
  }

  address = @address(record)
  start = @memory.contents_start(address)
  end = start + @memory.contents_size(address)
  if end > n { damaged() }
  (start, end)
}

// Keeps just the record's first `size` bytes, and all of its links. If it's the last record, the
// room that's cut off is free at once. Otherwise a collection recovers it, at the latest the first
// that starts afterward.
pub fn RecordHeap.shorten<n>(edit self, record: Ref, size: Size) fails HeapError {
  claim if fails { identical(self, old self) }

  // It takes none of the collection's steps. It scans the table at most once, and moves it at most
  // once.
  claim never uses Collector.advance
  claim BreakTable.locate.calls.size <= 1 and BreakTable.close_up.calls.size <= 1

  claim if (old self).accepts(record) { damaged never called }
  claim if (old self).is_stale(record) {
    fails :stale
  } else {
    succeeds or fails :dead or fails :too_long
  }

  claim every model: Model {
    i = (old self).number(model, record)
    if (old self).holds(model) and i > 0 {
      if not (old self).can_read(model, i) {
        fails :dead
      } else if size > model.graph.contents_size(i) {
        fails :too_long
      } else {
        succeeds
          and @has_shortened(old self, model, i, size)
          and @steps_left() <= (old self).steps_left()
          and @most_steps_left() <= (old self).most_steps_left()
      }
    }
  }

  address = @address(record)
  proof ref_has_header(self, record)
  if size > @memory.contents_size(address) { fail HeapError.too_long }

  found = @memory.shorten(address, u16(size), record.address, @top)
  spec shortening = Shortening {
    earlier: old self,
    record,
    address,
    size,
    resized: @memory.bytes,
    found,
  }

  if found is some(offcut) {
    proof offcut_is_ready(shortening, offcut)
    @collector.cut_off(edit @memory, @top, offcut)
    if offcut.is_last { @top = offcut.old_start }
  }

  proof record_is_shortened(shortening, self)
}

// Where the record is now, in bytes from the start of the heap.
pub fn RecordHeap.address<n>(self, record: Ref) -> Size fails HeapError {
  // It scans the table at most once.
  claim BreakTable.locate.calls.size <= 1

  claim if @accepts(record) { damaged never called }
  claim if @is_stale(record) { fails :stale } else { succeeds or fails :dead }
  claim every model: Model {
    i = @number(model, record)
    if @holds(model) and i > 0 {
      if @can_read(model, i) {
        succeeds and result == @collector.place(model.graph, i)
      } else {
        fails :dead
      }
    }
  }

  // A record is at its old address until it's at its new one. Below the first hole, it never moves.
  claim every model: Model {
    i = @number(model, record)
    if @holds(model) and i > 0 and succeeds {
      result == model.graph.address(i)
        or (@is_collecting()
          and not model.graph.is_below_first_hole(i)
          and result == model.graph.new_address(i))
    }
  } by {
    // There, its two addresses are the same.
    if model.graph.is_below_first_hole(@number(model, record)) {
      models.nothing_moves_below_first_hole(model.graph, @number(model, record))
    }
  }

  @refuse_stale(record)
  @collector.locate(@memory, record.address) else fail HeapError.dead
}

pub fn RecordHeap.link_count<n>(self, record: Ref) -> Size fails HeapError {
  claim if @accepts(record) { damaged never called }
  claim if @is_stale(record) { fails :stale }
  claim every model: Model {
    i = @number(model, record)
    if @holds(model) and i > 0 {
      if @can_read(model, i) {
        succeeds and result == model.graph.link_count(i)
      } else {
        fails :dead
      }
    }
  }

  proof ref_has_header(self, record)
  @memory.link_count(@address(record))
}

pub fn RecordHeap.link<n>(self, record: Ref, index: Int) -> Ref? fails HeapError {
  claim if @accepts(record) { damaged never called }
  claim if @is_stale(record) { fails :stale }
  claim if succeeds { not @is_stale(result) }
  claim every model: Model {
    i = @number(model, record)
    if @holds(model) and i > 0 {
      if not @can_read(model, i) {
        fails :dead
      } else if 0 <= index < model.graph.link_count(i) {
        succeeds and @number(model, result) == model.graph.link(i, index)
      } else {
        fails :no_such_link
      }
    }
  } by {
    if @holds(model) and @can_read(model, @number(model, record)) {
      link_is_true(self, model, @number(model, record), index)
    }
  }

  proof ref_has_link(self, record, index)
  @read_link(@address(record), index)
}

// A collection that's under way keeps both records, and still keeps what the link led to before.
pub fn RecordHeap.set_link<n>(edit self, record: Ref, index: Int, target: Ref?) fails HeapError {
  claim if fails { identical(self, old self) }
  claim never uses Collector.advance
  claim BreakTable.locate.calls.size <= 2 and Marker.set_link.calls.size <= 1
  claim if (old self).accepts_all([record, target]) { damaged never called }
  claim if (old self).is_stale(record) or (old self).is_stale(target) {
    fails :stale
  } else {
    succeeds or fails :dead or fails :no_such_link
  }

  claim every model: Model {
    i = (old self).number(model, record)
    j = (old self).number(model, target)
    if (old self).holds(model) and i > 0 and j >= 0 {
      if (old self).is_dead(model, record) or (old self).is_dead(model, target) {
        fails :dead
      } else if 0 <= index < model.graph.link_count(i) {
        succeeds
          and @has_become(old self, model, (old self).naming(model, [i, j]).with_link(i, index, j))
          and @keeps_pace(old self)
      } else {
        fails :no_such_link
      }
    }
  }

  @refuse_stale(target)
  address = @address(record)
  @refuse_dead(target)
  proof ref_has_link(self, record, index)
  slot = @slot(address, index)
  @collector.keep(edit @memory, record.address)
  spec kept = self
  proof link_is_ready(old self, kept, record, index, slot, target)
  @write_link(slot, target)
  proof link_is_set(old self, kept, self, record, index, slot, target)
}

pub fn RecordHeap.root<n>(self, index: Int) -> Ref? fails HeapError {
  claim if @is_sound() { damaged never called }
  claim if succeeds { not @is_stale(result) }
  claim every model: Model {
    if @holds(model) {
      if 0 <= index < model.graph.link_count(0) {
        succeeds and @number(model, result) == model.graph.link(0, index)
      } else {
        fails :no_such_link
      }
    }
  } by {
    link_is_true(self, model, 0, index)
  }

  // It never walks the marker's path. It reads the roots' header and one slot, and may search
  // the sorted table by halves.
  claim if @is_sound() {
    Memory.load16.calls.size <= 3 and Memory.load32.calls.size <= 18
  }

  proof roots_are_at_hand(self, index)
  @read_link(layout.roots, index)
}

// A collection that's under way keeps the target, and still keeps what the root led to before.
pub fn RecordHeap.set_root<n>(edit self, index: Int, target: Ref?) fails HeapError {
  claim if fails { identical(self, old self) }
  claim never uses Collector.advance
  claim BreakTable.locate.calls.size <= 1 and Marker.set_link.calls.size <= 1
  claim if (old self).accepts(target) { damaged never called }
  claim if (old self).is_stale(target) {
    fails :stale
  } else {
    succeeds or fails :dead or fails :no_such_link
  }

  claim every model: Model {
    j = (old self).number(model, target)
    if (old self).holds(model) and j >= 0 {
      if (old self).is_dead(model, target) {
        fails :dead
      } else if 0 <= index < model.graph.link_count(0) {
        succeeds
          and @has_become(old self, model, (old self).naming(model, [j]).with_link(0, index, j))
          and @keeps_pace(old self)
      } else {
        fails :no_such_link
      }
    }
  }

  @refuse_stale(target)
  @refuse_dead(target)
  proof roots_are_at_hand(self, index)
  slot = @slot(layout.roots, index)
  proof root_is_ready(self, index, target)
  @write_link(slot, target)
  proof root_is_set(old self, self, index, target)
}

// Drops every record that the roots don't lead to, and packs the rest. If a collection is already
// under way, this finishes that one, which also keeps what the writes during it called for.
pub fn RecordHeap.collect<n>(edit self) -> Summary {
  claim if (old self).is_sound() { damaged never called }
  claim every model: Model {
    if (old self).holds(model) { @has_collected(old self, model, result) }
  }

  @start_collection()
  proof steps_are_limited(self)
  :finished(summary) = @step(most_steps_per_byte * n) else damaged()
  summary
}

// Starts a collection for `step` to carry out, unless one is already under way.
pub fn RecordHeap.start_collection<n>(edit self) {
  claim @is_collecting() and @generation == old @generation
  claim never uses Marker.step
  claim if not (old self).is_collecting() {
    @steps_left() <= 2 * n and @most_steps_left() <= 2 * n + n * n / 8
  }

  // It changes only the roots' tag.
  claim differ_within(old @memory.bytes, @memory.bytes, 2, 4)

  // Firmware may call this between any two steps, and that mustn't set the collection back.
  claim if (old self).is_collecting() { identical(self, old self) }
  claim if (old self).is_sound() { damaged never called }
  claim every model: Model {
    if (old self).holds(model) { @holds(model) }
  }

  if not @is_collecting() { @collector = collector.start(edit @memory) }
}

pub fn RecordHeap.is_collecting<n>(self) -> Bool { @collector is not :idle }

// Takes up to `count` steps of the collection. A step follows one link, passes or moves one record,
// sifts one entry of the table or corrects one link.
pub fn RecordHeap.step<n>(edit self, count: Int = 1) -> Progress {
  require count > 0

  claim never allocates

  // It takes no more steps than it's asked to, and only they look at the records or the table.
  claim Marker.step.calls.size
      + Slider.step.calls.size
      + Sorter.step.calls.size
      + Corrector.step.calls.size
    <= count
  claim never uses Memory.load16 except [Marker.step, Slider.step, Corrector.step]
  claim never uses Memory.load32 except [Slider.step, Sorter.step, Corrector.step]

  // The free area isn't changed.
  claim if (old self).is_sound() { differ_within(old @memory.bytes, @memory.bytes, 0, old @top) }

  claim if result is :finished(summary) {
    summary.recovered == @free_size() - (old self).free_size()
      and summary.free_size == @free_size()
      and summary.free_start + summary.free_size == n
  }

  claim if (old self).is_sound() { damaged never called }
  claim (result is :idle) == not (old self).is_collecting()
    and (result is :paused) == @is_collecting()
  claim every model: Model {
    if (old self).holds(model) {
      if result is :finished(summary) {
        @has_collected(old self, model, summary)
      } else {
        @holds(model) and @generation == old @generation
      }
    }
  } by {
    models.dead_size_is_recovered(model.graph)
  }

  // Each step brings the end closer, and a collection that's paused has at least one left.
  claim if (old self).is_sound() and result is :paused {
    0 < @steps_left() <= (old self).steps_left() - count
      and @steps_left() <= @most_steps_left() <= (old self).most_steps_left() - count
  } by {
    steps_are_limited(self)
  }

  if not @is_collecting() { return :idle }
  new_top = @collector.advance(edit @memory, @top, count) else return :paused
  :finished(@finish(new_top))
}

fn RecordHeap.finish<n>(edit self, new_top: Address) -> Summary {
  claim @memory == old @memory

  if new_top > @top { damaged() }
  recovered = @top - new_top
  @top = new_top
  @make_refs_stale()
  Summary { recovered, free_start: new_top, free_size: @free_size() }
}

fn RecordHeap.make_refs_stale<n>(edit self) {
  @generation = @generation.checked_add(1) else out_of_generations()
}

fn out_of_generations() -> never { panic("the heap has been collected or cleared 2^63 times") }

fn RecordHeap.read_link<n>(self, record: Address, index: Int) -> Ref? {
  spec has_link = 0 <= index < half(@memory.bytes, record + 2) / 2
  claim if @has_links_at(record, index) { damaged never called }
  claim if succeeds { not @is_stale(result) }
  claim if not has_link {
    fails HeapError.no_such_link
  } else {
    succeeds and if @has_links_at(record, index) { @is_link_at(record, index, result) }
  }

  claim if not has_link or @collector.is_at_hand(@memory.bytes, record + 4 + 2 * index) {
    Memory.load16.calls.size <= 3 and Memory.load32.calls.size <= 18
  }

  target = to_link(@collector.true_link(@memory, @slot(record, index)))
  if target == layout.no_record { none } else { @ref_to(target) }
}

fn RecordHeap.ref_to<n>(self, address: u16) -> Ref {
  Ref { address, heap_id: @id, generation: @generation }
}

fn RecordHeap.write_link<n>(edit self, slot: Address, target: Ref?) {
  claim if (old self).can_write_link(slot, target) { damaged never called }
  claim @has_written_link(old self, slot, target)

  @collector.set_link(edit @memory, @top, slot, target?.address else layout.no_record)
}

fn RecordHeap.refuse_stale<n>(self, target: Ref?) {
  record = target else return
  if record.heap_id != @id or record.generation != @generation { fail HeapError.stale }
}

fn RecordHeap.refuse_dead<n>(self, target: Ref?) {
  claim if @accepts(target) { damaged never called }
  claim if not @is_stale(target) { succeeds or fails HeapError.dead }
  claim every model: Model {
    if @holds(model) and @number(model, target) >= 0 { fails == @is_dead(model, target) }
  }

  if target is some(record) { _ = @address(record) }
}

fn RecordHeap.slot<n>(self, record: Address, index: Int) -> Address {
  if not (0 <= index < @memory.link_count(record)) { fail HeapError.no_such_link }
  to_address(layout.link_slot(record, index))
}
