// Changes every link in the packed records from an old address to a new one, by the sorted table.
//
// A record that was added after sliding is still above the table. When the corrector gets to the
// table, it slides that record down too, and corrects it like the others.

part proofs/correcting

import ../layout { Address, Memory, Offcut, damaged, link_size, to_address, to_link }
import ../model { Model }
import ./break_table { Index }
import ./sliding { Slider }

pub type Corrector {
  pub readonly slider: Slider,
  // Rolling turns the sorted table round, so its order starts at this entry and wraps.
  lowest: Index,
  // The slots below this one hold their targets' new addresses, and the rest still hold old ones.
  next_slot: Address,
  // Where the links end in the record that's being corrected, and where the record itself ends.
  // That record has been packed, so these are new addresses, as `next_slot` is.
  links_end: Address,
  record_end: Address,
}

pub fn start(slider: Slider) -> Corrector {
  claim result.slider == slider and result.is_new()

  Corrector { slider, lowest: 0, next_slot: 0, links_end: 0, record_end: 0 }
}

// Every link below the table is correct.
pub fn Corrector.is_at_table(self) -> Bool {
  @next_slot == @links_end and @record_end == @slider.table.start
}

// Moves one of the records that were added after sliding.
pub inline fn Corrector.slide_next<n>(edit self, edit memory: Memory<n>, top: Address) {
  claim Slider.step.calls.size <= 1

  spec before = (old memory).bytes
  claim if (old @slider).can_step(before) { damaged never called }
  claim every model: Model {
    top_now = model.graph.top()
    if (old self).holds(model, before) and (old self).is_at_table() {
      @holds(model, memory.bytes)
        and @steps_left(top_now) < (old self).steps_left(top_now)
        and stored.differ_within(before, memory.bytes, 0, top_now)
    }
  } by {
    corrector_can_slide(model, old self, before)
    slides_well(model, old self, before, self, memory.bytes)
  }

  (table, record) = (@slider.table, @slider.next_record)
  _ = @slider.step(edit memory, top)
  @lowest = table.index_after_passing(@lowest, record, to_address(@slider.next_record - record))
}

// Corrects one link, or goes on to the next record. Returns true if that brings it to the table.
pub fn Corrector.step<n>(edit self, edit memory: Memory<n>) -> Bool {
  // One link, and one search by halves, of a table that has fewer than 2^16 entries.
  claim Memory.store16.calls.size <= 1
    and Memory.load16.calls.size <= 3
    and Memory.load32.calls.size <= 18

  spec before = (old memory).bytes
  claim if (old self).can_step(before) { damaged never called }
  claim if (old self).can_step(before) {
    (old self).steps_to(before, self, memory.bytes) and result == @is_at_table()
  }

  claim every model: Model {
    top = model.graph.top()
    if (old self).holds(model, before) and not (old self).is_at_table() {
      stored.differ_within(before, memory.bytes, 0, top)
        and if result and @slider.next_record == top {
          stored.holds(model.collected(), memory.bytes)
            and @slider.table.start == model.graph.collected().top()
        } else {
          @holds(model, memory.bytes) and @steps_left(top) < (old self).steps_left(top)
        }
    }
  } by {
    corrector_steps_well(model, old self, before, self, memory.bytes)
    if result and @slider.next_record == model.graph.top() { ends_well(model, self, memory.bytes) }
  }

  if @next_slot < @links_end {
    // An empty link has the address of the roots, which never move, so it stays empty.
    target = @slider.table.to_new_address(memory, @lowest, memory.load16(@next_slot))
    memory.store16(@next_slot, to_link(target))
    @next_slot += link_size
  } else {
    record = @record_end
    @next_slot = to_address(layout.link_slot(record, 0))
    @links_end = to_address(memory.contents_start(record))
    @record_end = to_address(record + memory.size_at(record))
  }

  @is_at_table()
}

// Returns the old address of a slot's target, even if the slot has been corrected.
pub fn Corrector.true_link<n>(self, memory: Memory<n>, slot: Address) -> Address {
  spec found = @found_link(memory.bytes, slot)
  claim if found >= 0 { result == found }
  claim if found >= 0 { damaged never called }

  target = memory.load16(slot)
  if slot < @next_slot { @slider.table.to_old_address(memory, @lowest, target) } else { target }
}

// Sets a link, given its target's old address.
pub fn Corrector.set_link<n>(self, edit memory: Memory<n>, slot: Address, target: Address) {
  spec wanted = @link_to((old memory).bytes, slot, target)
  claim if wanted >= 0 { memory.bytes == with_half((old memory).bytes, slot, wanted) }
  claim if 0 <= wanted < 65536 and slot <= n - 2 { damaged never called }

  link = if slot < @next_slot {
    @slider.table.to_new_address(memory, @lowest, target)
  } else {
    target
  }

  memory.store16(slot, to_link(link))
}

// Deals with a live record's offcut. It may be from the record that's being corrected.
pub fn Corrector.cut_off<n>(edit self, edit memory: Memory<n>, top: Address, offcut: Offcut) {
  if @record_end == offcut.end() { @record_end = offcut.start }
  @slider.cut_off_late(edit memory, top, offcut)
}
