// Changes every link in the packed records from an old address to a new one, by the sorted table.
import cost
import ../layout { Address, Memory, link_size, to_address, to_link }
import ./break_table { BreakTable }

pub type Corrector {
  pub readonly table: BreakTable,
  // The slots below this one have new addresses, and the rest still have old ones.
  next_slot: Address,
  // Where the links end in the record that's being corrected, and where the record itself ends.
  links_end: Address,
  next_record: Address,
}

pub fn start(table: BreakTable) -> Corrector {
  Corrector { table, next_slot: 0, links_end: 0, next_record: 0 }
}

// Corrects one link, or goes on to the next record. Returns true once every link is correct.
pub fn Corrector.step<n>(edit self, edit memory: Memory<n>) -> Bool {
  claim cost.steps() <= 16

  if @next_slot < @links_end {
    // An empty link has the address of the roots, which never move, so it stays empty.
    target = @table.to_new_address(memory, memory.load16(@next_slot))
    memory.store16(@next_slot, to_link(target))
    @next_slot += link_size
  } else {
    record = @next_record
    @next_slot = to_address(layout.link_slot(record, 0))
    @links_end = to_address(memory.contents_start(record))
    @next_record = to_address(record + memory.size_at(record))
  }

  @next_slot == @links_end and @next_record == @table.start
}

// Returns the old address that a slot had, even if it has been corrected.
pub fn Corrector.old_link<n>(self, memory: Memory<n>, slot: Address) -> Address {
  target = memory.load16(slot)
  if slot < @next_slot { @table.to_old_address(memory, target) } else { target }
}
