// This file is only here for its proofs. Generic code is checked at the sizes that it's called
// with, so it makes every call on the demo's heap, a typical one and the largest. Then it tries to
// bring about each harm that must never happen, and claims that it can't.
import ./breaktable { HeapId, RecordHeap, Ref }
import ./layout { damaged }
import ./model { Model }

// Any call that a user can make, with any arguments.
pub type Call =
  | new(Size, HeapId)
  | clear
  | allocate(Size, Size)
  | add(List<u8>, List<Ref?>)
  | contents(Ref)
  | write_contents(Ref, List<u8>)
  | shorten(Ref, Size)
  | address(Ref)
  | link_count(Ref)
  | link(Ref, Int)
  | set_link(Ref, Int, Ref?)
  | root(Int)
  | set_root(Int, Ref?)
  | start_collection
  | step(Int)
  | collect
  | ask

// The call is given this Ref, as a record or as a target.
fn Call.names(self, ref: Ref) -> Bool {
  match self {
    :contents(record) | :write_contents(record, _) | :address(record) => record == ref
    :shorten(record, _) | :link_count(record) | :link(record, _) => record == ref
    :add(_, links) => links.has(ref)
    :set_link(record, _, target) => record == ref or target == ref
    :set_root(_, target) => target == ref
    :new(_, _) | :clear | :allocate(_, _) | :root(_) | :ask => false
    :start_collection | :step(_) | :collect => false
  }
}

// What's tried on each size of heap: a user's call, or one of the two harms to an alarm.
pub type Trial = call(Call) | read_alarm(Int, Int) | raise_alarm(Int, List<u8>, Int)

pub fn try_demo_heap(edit heap: RecordHeap<2048>, trial: Trial) { try_heap(edit heap, trial) }

pub fn try_typical_heap(edit heap: RecordHeap<4096>, trial: Trial) { try_heap(edit heap, trial) }

pub fn try_largest_heap(edit heap: RecordHeap<65536>, trial: Trial) { try_heap(edit heap, trial) }

fn try_heap<n>(edit heap: RecordHeap<n>, trial: Trial) {
  claim never allocates
  claim terminates
  claim never panics except [damaged, breaktable.out_of_generations]
  claim if (old heap).collections() < Int.max_value() { breaktable.out_of_generations never called }

  match trial {
    :call(call) => use_heap(edit heap, call)
    :read_alarm(root, steps) => if steps > 0 { _ = alarm_reads_the_same(heap, root, steps) }
    :raise_alarm(root, text, steps) => if steps > 0 {
      _ = new_alarm_is_kept(heap, root, text, steps)
    }
  }
}

fn use_heap<n>(edit heap: RecordHeap<n>, call: Call) {
  claim never allocates
  claim terminates
  claim never panics except [damaged, breaktable.out_of_generations]
  claim if (old heap).collections() < Int.max_value() { breaktable.out_of_generations never called }
  claim if any record: Ref { call.names(record) and (old heap).is_stale(record) } {
    fails and identical(heap, old heap)
  }

  claim call is :new(_, _) or heap.collections() >= (old heap).collections()

  match call {
    :new(root_count, id) => if breaktable.record_size(0, root_count) <= n {
      heap = RecordHeap<n>.new(root_count, id)
    }
    :clear => heap.clear()
    :allocate(size, link_count) => _ = heap.allocate(size, link_count)
    :add(contents, links) => _ = heap.add(contents, links)
    :contents(record) => _ = read_contents(heap, record)
    :write_contents(record, contents) => write_contents(edit heap, record, contents)
    :shorten(record, size) => heap.shorten(record, size)
    :address(record) => _ = heap.address(record)
    :link_count(record) => _ = heap.link_count(record)
    :link(record, index) => _ = heap.link(record, index)
    :set_link(record, index, target) => heap.set_link(record, index, target)
    :root(index) => _ = heap.root(index)
    :set_root(index, target) => heap.set_root(index, target)
    :start_collection => heap.start_collection()
    :step(count) => if count > 0 { _ = heap.step(count) }
    :collect => _ = heap.collect()
    :ask => _ = (heap.is_collecting(), heap.free_size())
  }
}

// A read gives the record's true contents, or says that it's gone.
fn read_contents<n>(heap: RecordHeap<n>, record: Ref) -> [u8] {
  claim if heap.accepts(record) { damaged never called }
  claim if heap.is_stale(record) { fails :stale }
  claim every model: Model {
    i = heap.number(model, record)
    if heap.holds(model) and i > 0 {
      if heap.can_read(model, i) {
        succeeds and result == model.contents_of(i)
      } else {
        fails :dead
      }
    }
  }

  heap.contents(record)
}

pub type WrongSize {}

// A write in place changes just that record's contents, and doesn't hold up a collection.
fn write_contents<n>(edit heap: RecordHeap<n>, record: Ref, contents: [u8]) {
  claim every model: Model {
    i = (old heap).number(model, record)
    if (old heap).holds(model) and i > 0 and succeeds {
      heap.has_become(old heap, model, model.with_contents(i, contents))
    }
  } by {
    breaktable.rewrite_changes_one_record(old heap, heap, record, contents, model)
  }

  claim heap.steps_left() == (old heap).steps_left()
    and heap.most_steps_left() == (old heap).most_steps_left()

  edit space = heap.contents(record)
  if space.size != contents.size { fail WrongSize {} }
  space.copy_from(contents)
}

// The rest are the harms that must never happen. Each is said by the calls that a user would see
// it with, and not by what the model says that they do.

// An alarm that a root leads to is never lost or changed, at any point in a collection or after it.
fn alarm_reads_the_same<n>(heap: RecordHeap<n>, root: Int, steps: Int) -> Bool {
  require steps > 0
  claim if heap.is_sound() { succeeds and result }

  proof breaktable.roots_survive(heap, root)
  alarm = (heap.root(root) catch :no_such_link { none }) else return true
  var later = copy heap
  later.start_collection()
  _ = later.step(steps)
  found = later.root(root) else return false
  read_contents(later, found) == read_contents(heap, alarm)
}

// An alarm that's accepted at any pause is never lost, later in that collection or after it.
fn new_alarm_is_kept<n>(heap: RecordHeap<n>, root: Int, text: [u8], steps: Int) -> Bool {
  require steps > 0
  claim if heap.is_sound() { succeeds and result }

  var later = copy heap
  alarm = later.add(text) catch :full { return true }
  spec added = later
  later.set_root(root, alarm) catch :no_such_link { return true }
  prove if heap.is_sound() { later.has_at_root(root, text) } by {
    breaktable.new_record_is_rooted(heap, added, later, alarm, root, text)
  }

  proof breaktable.roots_survive(later, root)
  _ = later.step(steps)
  found = later.root(root) else return false
  read_contents(later, found) == text
}

// A logger that writes after every step never keeps a collection from ending.
pub fn ends_while_logging(edit heap: RecordHeap<4096>, root: Int) -> Bool {
  claim if (old heap).is_sound() and not (old heap).is_collecting() { result }

  spec is_fresh = heap.is_sound() and not heap.is_collecting()
  limit = 2 * 4096 + 4096 * 4096 / 8
  heap.start_collection()
  for steps in 0..=limit {
    invariant if is_fresh { heap.is_sound() and heap.most_steps_left() <= limit - steps }

    if heap.step() is not :paused { return true }
    log_reading(edit heap, root) catch _ {}
  }

  false
}

fn log_reading(edit heap: RecordHeap<4096>, root: Int) {
  claim if (old heap).is_sound() {
    heap.is_sound() and heap.most_steps_left() <= (old heap).most_steps_left()
  }

  earlier = heap.root(root)
  newest = heap.allocate(1, link_count: 1)
  heap.set_link(newest, 0, earlier)
  heap.set_root(root, newest)
}

// Shortening a record, at any pause, never spoils or moves that record or any other.
pub fn shortening_spoils_nothing(
  heap: RecordHeap<4096>,
  record: Ref,
  size: Size,
  other: Ref,
  index: Int,
) -> Bool {
  claim if any model: Model { heap.has_all(model, [record, other]) } { succeeds and result }

  contents = read_contents(heap, other) catch _ { return true }
  var later = copy heap
  later.shorten(record, size) catch _ { return true }
  proof breaktable.refs_outlast_shortening(heap, later, record, size, other, index)
  if read_contents(later, other)
      != if other == record { contents.first_items(size) } else { contents } {
    return false
  }

  if later.address(other) != heap.address(other) { return false }
  if later.link_count(other) != heap.link_count(other) { return false }
  not (0 <= index < heap.link_count(other)) or later.link(other, index) == heap.link(other, index)
}

// The room that's cut off a report is never lost, or given back twice.
pub fn room_comes_back_once(heap: RecordHeap<4096>, root: Int, size: Size) -> Bool {
  claim if heap.is_sound() and not heap.is_collecting() { succeeds and result }

  proof breaktable.roots_survive(heap, root)
  report = (heap.root(root) catch :no_such_link { none }) else return true
  (was, link_count) = (read_contents(heap, report).size, heap.link_count(report))
  var shortened = copy heap, untouched = copy heap
  shortened.shorten(report, size) catch :too_long { return size > was }
  proof breaktable.room_is_collected(heap, shortened, report, size)
  cut = breaktable.record_size(was, link_count) - breaktable.record_size(size, link_count)
  shortened.collect().free_size == untouched.collect().free_size + cut
}

// A Ref that came from a heap with another id never reads or changes this one.
pub fn takes_foreign_ref(
  edit heap: RecordHeap<2048>,
  other: RecordHeap<4096>,
  root: Int,
  call: Call,
) -> Bool {
  claim if (old heap).heap_id() != other.heap_id() {
    identical(heap, old heap) and (fails or not result)
  }

  record = other.root(root) else return false
  if call.names(record) { use_heap(edit heap, call) }
  call.names(record)
}

// A Ref from before a `clear` never reads or changes the heap, whatever calls come in between.
pub fn takes_cleared_ref(
  edit heap: RecordHeap<2048>,
  root: Int,
  between: [Call],
  call: Call,
) -> Bool {
  claim fails or not result

  record = heap.root(root) else return false
  heap.clear()
  for earlier_call in between {
    // No call brings back the count that the Ref was made with.
    invariant heap.collections() > (old heap).collections()

    if earlier_call is not :new(_, _) {
      use_heap(edit heap, earlier_call) catch _ {}
    }
  }

  if call.names(record) { use_heap(edit heap, call) }
  call.names(record)
}
