// Runs a collection's four phases in order, and reads and writes the heap while they're paused.
//
// Until the collection is over, callers name each record by the address that it had at the start,
// or that it was added at. That's its *old* address, and its *new* one is where it's packed.

part proofs/collector, proofs/collector_reads, proofs/collector_writes, proofs/collector_shortening

import ../layout { Address, Memory, Offcut, damaged, to_link }
import ../model { Model }
import ../stored
import ./break_table
import ./correcting { Corrector }
import ./marking { Marker }
import ./sliding { Slider }
import ./sorting { Sorter }

// This is all that a collection keeps outside the heap.
pub type Collector =
  | idle
  | marking(Marker)
  | sliding(Slider)
  | sorting(Sorter)
  | correcting(Corrector)

pub fn start<n>(edit memory: Memory<n>) -> Collector {
  claim result is :marking(marker)
    and marker.steps_left() == n / 2
    and marker.setbacks_left() == n / 4
  claim every model: Model {
    if stored.holds(model, (old memory).bytes) {
      result.holds(model, model.graph.top(), memory.bytes)
    }
  }

  claim if any model: Model { stored.holds(model, (old memory).bytes) } { damaged never called }

  :marking(marking.start(edit memory))
}

// Takes up to this many steps on the records below `top`. If that ends the collection, it returns
// where the live records now end.
pub inline fn Collector.advance<n>(
  edit self,
  edit memory: Memory<n>,
  top: Address,
  steps: Int,
) -> Address? {
  require steps > 0
  claim Marker.step.calls.size
      + Slider.step.calls.size
      + Sorter.step.calls.size
      + Corrector.step.calls.size
    <= steps

  spec before = (old memory).bytes
  claim if (old self).is_sound(top, before) { damaged never called }
  claim (self is :idle) == (old self is :idle or result is not none)
  claim if result is some(end) {
    (old self).ends_with(memory.bytes, end, before, top)
  } else {
    self is :idle or @follows(memory.bytes, old self, before, top, steps)
  }

  var steps_left = steps
  spec first = snapshot(self, before, steps_left)
  @mark(edit memory, top, edit steps_left)
  spec marked = snapshot(self, memory.bytes, steps_left)
  @slide(edit memory, top, edit steps_left)
  spec slid = snapshot(self, memory.bytes, steps_left)

  // The steps of marking and sliding add up.
  proof keeps_following(first, marked, slid, top)
  @sort(edit memory, top, edit steps_left)
  spec sorted = snapshot(self, memory.bytes, steps_left)

  // So do those of sorting.
  proof keeps_following(first, slid, sorted, top)
  new_top = @correct(edit memory, top, edit steps_left)

  // And those of correcting, whether or not it finishes.
  proof {
    if new_top is some(end) { ends_after(first, sorted, top, memory.bytes, end) }
    if new_top is none {
      keeps_following(first, sorted, snapshot(self, memory.bytes, steps_left), top)
    }
  }

  new_top
}

// Each of these takes steps if it's that phase's turn, and starts the next phase if it finishes.
// They're inline, as is what they call, so that a single step doesn't pay for several calls.
inline fn Collector.mark<n>(edit self, edit memory: Memory<n>, top: Address, edit steps_left: Int) {
  require steps_left >= 0
  claim 0 <= steps_left <= old steps_left
  claim Marker.step.calls.size <= old steps_left - steps_left
  claim if old self is :marking(_) {
    self is :sliding(_) or (self is :marking(_) and steps_left == 0)
  } else {
    identical(self, old self)
  }

  spec before = (old memory).bytes
  claim if (old self).is_sound(top, before) { damaged never called }
  claim @follows(memory.bytes, old self, before, top, old steps_left - steps_left)

  if edit self is :marking(marker) {
    while steps_left > 0 {
      invariant Collector.marking(marker)
        .follows(memory.bytes, old self, before, top, old steps_left - steps_left)

      proof step_is_safe(:marking(marker), top, memory.bytes)
      steps_left -= 1
      if marker.step(edit memory) {
        self = :sliding(sliding.start())
        proof hands_over(self, memory.bytes)
        return
      }
    }
  }
}

inline fn Collector.slide<n>(
  edit self,
  edit memory: Memory<n>,
  top: Address,
  edit steps_left: Int,
) {
  require steps_left >= 0
  claim 0 <= steps_left <= old steps_left
  claim Slider.step.calls.size <= old steps_left - steps_left
  claim if old self is :sliding(_) {
    self is :sorting(_) or (self is :sliding(_) and steps_left == 0)
  } else {
    identical(self, old self)
  }

  spec before = (old memory).bytes
  claim if (old self).is_sound(top, before) { damaged never called }
  claim @follows(memory.bytes, old self, before, top, old steps_left - steps_left)

  if edit self is :sliding(slider) {
    while steps_left > 0 {
      invariant Collector.sliding(slider)
        .follows(memory.bytes, old self, before, top, old steps_left - steps_left)

      proof step_is_safe(:sliding(slider), top, memory.bytes)
      steps_left -= 1
      if slider.step(edit memory, top) {
        self = :sorting(sorting.start(slider))
        proof hands_over(self, memory.bytes)
        return
      }
    }
  }
}

inline fn Collector.sort<n>(edit self, edit memory: Memory<n>, top: Address, edit steps_left: Int) {
  require steps_left >= 0
  claim 0 <= steps_left <= old steps_left
  claim Sorter.step.calls.size <= old steps_left - steps_left
  claim if old self is :sorting(_) {
    self is :correcting(_) or (self is :sorting(_) and steps_left == 0)
  } else {
    identical(self, old self)
  }

  spec before = (old memory).bytes
  claim if (old self).is_sound(top, before) { damaged never called }
  claim @follows(memory.bytes, old self, before, top, old steps_left - steps_left)

  if edit self is :sorting(sorter) {
    while steps_left > 0 {
      invariant Collector.sorting(sorter)
        .follows(memory.bytes, old self, before, top, old steps_left - steps_left)

      proof step_is_safe(:sorting(sorter), top, memory.bytes)
      steps_left -= 1
      if sorter.step(edit memory) {
        self = :correcting(correcting.start(sorter.slider))
        proof hands_over(self, memory.bytes)
        return
      }
    }
  }
}

// Unlike the other phases, this has two kinds of step. The corrector's own step only says that it
// has reached the table, and records that were added after sliding may still be waiting above that.
// So the phase is only over once the slider has reached `top` too. One method of the corrector
// could do both kinds and decide this, but a step then takes more instructions in a C library.
inline fn Collector.correct<n>(
  edit self,
  edit memory: Memory<n>,
  top: Address,
  edit steps_left: Int,
) -> Address? {
  require steps_left >= 0
  claim 0 <= steps_left <= old steps_left
  claim Corrector.step.calls.size + Slider.step.calls.size <= old steps_left - steps_left
  claim if old self is :correcting(_) {
    self is :idle or (self is :correcting(_) and steps_left == 0)
  } else {
    identical(self, old self)
  }

  claim (result is not none) == (self is :idle and old self is not :idle)

  spec before = (old memory).bytes
  claim if (old self).is_sound(top, before) { damaged never called }
  claim if result is some(new_top) {
    (old self).ends_with(memory.bytes, new_top, before, top)
  } else {
    @follows(memory.bytes, old self, before, top, old steps_left - steps_left)
  }

  if edit self is :correcting(corrector) {
    while steps_left > 0 {
      invariant Collector.correcting(corrector)
        .follows(memory.bytes, old self, before, top, old steps_left - steps_left)
      invariant if (old self).is_sound(top, before) { damaged never called }

      proof step_is_safe(:correcting(corrector), top, memory.bytes)
      steps_left -= 1
      if corrector.is_at_table() {
        corrector.slide_next(edit memory, top)
      } else if corrector.step(edit memory) and corrector.slider.next_record == top {
        new_top = corrector.slider.table.start
        self = :idle
        return new_top
      }
    }
  }

  none
}

// Returns where a record is now, or none if it has been found to be dead.
pub fn Collector.locate<n>(self, memory: Memory<n>, old_address: Address) -> Address? {
  claim every model: Model {
    i = model.graph.number_at(old_address)
    if @holds(model, model.graph.top(), memory.bytes) and i >= 0 {
      result == if @can_read(model.graph, i) { some(@place(model.graph, i)) } else { none }
    }
  }

  claim if any model: Model {
    @holds(model, model.graph.top(), memory.bytes) and model.graph.number_at(old_address) >= 0
  } {
    damaged never called
  }

  proof records_are_found(self, memory.bytes, old_address)
  slider = @slider() else return old_address
  slider.locate(memory, old_address)
}

// Once marking is over, this knows where every record is.
fn Collector.slider(self) -> Slider? {
  match self {
    :idle | :marking(_) => none
    :sliding(slider) => slider
    :sorting(sorter) => sorter.slider
    :correcting(corrector) => corrector.slider
  }
}

// Given where a slot is now, returns its link as it was last set, by its target's old address.
pub fn Collector.true_link<n>(self, memory: Memory<n>, slot: Address) -> Address {
  spec found = @found_link(memory.bytes, slot)
  claim if found >= 0 { result == found }
  claim if found >= 0 { damaged never called }
  claim if @is_at_hand(memory.bytes, slot) {
    Memory.load16.calls.size <= 2 and Memory.load32.calls.size <= 18
  }

  match self {
    :idle | :sliding(_) | :sorting(_) => memory.load16(slot)
    :marking(marker) => marker.true_link(memory, slot)
    :correcting(corrector) => corrector.true_link(memory, slot)
  }
}

// Has any collection that's under way keep a record that's just been added above the others. It's
// marked in every phase, since the slider has yet to pass it.
pub fn Collector.keep_new<n>(self, edit memory: Memory<n>, record: Address) {
  if self is not :idle { memory.mark(record) }
}

// Has it keep a record that can still be read. Once marking is over, all of those are kept anyway.
pub fn Collector.keep<n>(edit self, edit memory: Memory<n>, old_address: Address) {
  spec before = (old memory).bytes
  claim @keeps_pace(old self)
  claim if any model: Model {
    (old self).holds(model, model.graph.top(), before) and model.graph.number_at(old_address) >= 0
  } {
    damaged never called
  }

  claim every model: Model {
    x = model.graph.number_at(old_address)
    if (old self).holds(model, model.graph.top(), before) and (old self).can_read(model.graph, x) {
      @holds(@naming(model, [x]), model.graph.top(), memory.bytes)
    }
  } by {
    naming_keeps_more(model.graph, model.graph.number_at(old_address))
    if (old self).slider() is not none {
      late_name_is_free(old self, model, before, model.graph.number_at(old_address))
    }
  }

  proof record_can_be_kept(self, before, old_address)
  if edit self is :marking(marker) { marker.keep(edit memory, old_address) }
}

// Given where a kept record's slot is now, links it to a record that can still be read, and keeps
// that one too.
pub fn Collector.set_link<n>(
  edit self,
  edit memory: Memory<n>,
  top: Address,
  slot: Address,
  target: Address,
) {
  spec before = (old memory).bytes
  claim if (old self).can_link(before, top, slot, target) { damaged never called }
  claim (old self).links_to(before, self, memory.bytes, top, slot, target) and @keeps_pace(old self)

  proof link_is_safe(self, before, top, slot, target)
  match edit self {
    :idle | :sliding(_) | :sorting(_) => memory.store16(slot, to_link(target))
    :marking(marker) => marker.set_link(edit memory, top, slot, target)
    :correcting(corrector) => corrector.set_link(edit memory, slot, target)
  }
}

// Tells any collection that's under way about the offcut of a record that can still be read. If
// that's the last record, the caller then lowers `top`.
pub fn Collector.cut_off<n>(edit self, edit memory: Memory<n>, top: Address, offcut: Offcut) {
  spec before = (old memory).bytes
  claim if (old self).can_cut(before, top, offcut) { damaged never called }
  claim if (old self).can_cut(before, top, offcut) {
    (old self).cuts(before, self, memory.bytes, top, offcut)
  }

  match edit self {
    :idle => {}
    :marking(marker) => marker.cut_off(offcut)
    :sliding(slider) => slider.cut_off(edit memory, offcut)
    :sorting(sorter) => sorter.cut_off(edit memory, top, offcut)
    :correcting(corrector) => corrector.cut_off(edit memory, top, offcut)
  }
}
