// Slides the marked records down over the dead ones, and clears their marks. Their links still
// have the old addresses afterward.
import cost
import ../layout { Address, Memory, to_address }
import ./break_table { BreakTable }

pub type Slider {
  // Nothing at or above this address has been touched yet.
  next_record: Address,
  pub readonly table: BreakTable,
}

pub fn start() -> Slider { Slider { next_record: 0, table: break_table.empty() } }

// Moves one record, or adds it to a hole. Returns true if it was the last one below `top`.
pub fn Slider.step<n>(edit self, edit memory: Memory<n>, top: Address) -> Bool {
  claim cost.steps() <= (old memory).size_at(old @next_record) / layout.word_size
  claim cost.steps() <= n / layout.word_size

  record = @next_record
  size = to_address(memory.size_at(record))
  if memory.is_marked(record) {
    memory.unmark(record)
    @table.roll_past(edit memory, record, size)
  } else {
    @table.add_hole(edit memory, record, size)
  }

  @next_record = to_address(record + size)
  @next_record == top
}

// Returns where a record is now, or none if it's dead.
pub fn Slider.locate<n>(self, memory: Memory<n>, old_address: Address) -> Address? {
  if old_address < @next_record { return @table.locate(memory, old_address) }
  if memory.is_marked(old_address) { old_address } else { none }
}
