// Changes every link in the packed records from an old address to a new one, by the sorted table.

part proofs/correcting

import ../layout { Address, Memory, damaged, link_size, to_address, to_link }
import ../model { Model }
import ./break_table { BreakTable }

pub type Corrector {
  pub readonly table: BreakTable,
  // The slots below this one have new addresses, and the rest still have old ones.
  next_slot: Address,
  // Where the links end in the record that's being corrected, and where the record itself ends.
  links_end: Address,
  next_record: Address,
}

pub fn start(table: BreakTable) -> Corrector {
  claim result.table == table and result.is_new()

  Corrector { table, next_slot: 0, links_end: 0, next_record: 0 }
}

// Corrects one link, or goes on to the next record. Returns true once every link is correct.
pub fn Corrector.step<n>(edit self, edit memory: Memory<n>) -> Bool {
  // One link, and one search by halves, of a table that has fewer than 2^16 entries.
  claim Memory.store16.calls.size <= 1
    and Memory.load16.calls.size <= 3
    and Memory.load32.calls.size <= 18

  spec before = (old memory).bytes
  claim if (old self).can_step(before) { damaged never called }
  claim if (old self).can_step(before) {
    (old self).steps_to(before, self, memory.bytes) and result == @is_done()
  }

  claim every model: Model {
    if (old self).holds(model, before) {
      stored.differ_within(before, memory.bytes, 0, model.graph.top())
        and if result {
          stored.holds(model.collected(), memory.bytes)
            and @table.start == model.graph.collected().top()
        } else {
          @holds(model, memory.bytes) and @steps_left() < (old self).steps_left()
        }
    }
  } by {
    corrector_steps_well(model, old self, before, self, memory.bytes)
    if result { ends_well(model, self, memory.bytes) }
  }

  if @next_slot < @links_end {
    // An empty link has the address of the roots, which never move, so it stays empty.
    target = @table.to_new_address(memory, memory.load16(@next_slot))
    memory.store16(@next_slot, to_link(target))
    @next_slot += link_size
  } else {
    record = @next_record
    @next_slot = to_address(layout.link_slot(record, 0))
    @links_end = to_address(memory.contents_start(record))
    @next_record = to_address(record + memory.size_at(record))
  }

  @next_slot == @links_end and @next_record == @table.start
}

// Returns the old address that a slot had, even if it has been corrected.
pub fn Corrector.old_link<n>(self, memory: Memory<n>, slot: Address) -> Address {
  spec found = @found_link(memory.bytes, slot)
  claim if found >= 0 { result == found }
  claim if found >= 0 { damaged never called }

  target = memory.load16(slot)
  if slot < @next_slot { @table.to_old_address(memory, target) } else { target }
}
