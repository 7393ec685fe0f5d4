// Slides the marked records down over the dead ones, and clears their marks. Their links still
// have the old addresses afterward.
import ../layout { Address }
import ./break_table { BreakTable }

pub type Slider {
  // Nothing at or above this address has been touched yet.
  next_record: Address,
  pub readonly table: BreakTable,
}

pub fn start() -> Slider { Slider { next_record: 0, table: break_table.empty() } }

// Moves one record, or adds it to a hole. Returns true if it was the last one below `top`.
pub fn Slider.step(edit self, edit memory: [u8], top: Address) -> Bool {
  record = @next_record
  size = layout.size_at(memory, record)
  if layout.is_marked(memory, record) {
    layout.unmark(edit memory, record)
    @table.roll_past(edit memory, record, size)
  } else {
    @table.add_hole(edit memory, record, size)
  }

  @next_record += size
  @next_record == top
}

// Returns where a record is now, or none if it's dead.
pub fn Slider.locate(self, memory: [u8], old_address: Address) -> Address? {
  if old_address < @next_record { return @table.locate(memory, old_address) }
  if layout.is_marked(memory, old_address) { old_address } else { none }
}
