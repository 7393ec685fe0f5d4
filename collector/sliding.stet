// Slides the marked records down over the dead ones, and clears their marks. Their links still
// have the old addresses afterward.
//
// If a record is shortened before it has moved, its offcut is just one more dead record. Among the
// packed records, an offcut has to wait for the next collection. But one that's left at their end
// could come between the last record and the free area, so the table moves down over that.

part proofs/sliding, proofs/sliding_shortening

import ../layout { Address, Memory, Offcut, damaged, to_address }
import ../model { Model }
import ./break_table { BreakTable }

pub type Slider {
  // The old address of the next record to pass. None from here up has moved yet, though they may
  // have been marked, linked or shortened.
  pub readonly next_record: Address,
  pub readonly table: BreakTable,
}

pub fn start() -> Slider { Slider { next_record: 0, table: break_table.empty() } }

// Moves one record, or adds it to a hole. Returns true if it was the last one below `top`.
pub inline fn Slider.step<n>(edit self, edit memory: Memory<n>, top: Address) -> Bool {
  claim BreakTable.roll_past.calls.size + BreakTable.add_hole.calls.size <= 1
  claim never uses Memory.load32 except [BreakTable.roll_past, BreakTable.add_hole]

  spec before = (old memory).bytes
  claim if (old self).can_step(before) { damaged never called }
  claim @passed() >= (old self).passed() + layout.word_size and result == (@passed() == top)
  claim if half(before, (old self).passed() + 2) % 2 == 1 {
    (old self).moves(before, self, memory.bytes)
  }

  claim every model: Model {
    // It passes just the next record, so no other can move.
    size = model.graph.size(model.graph.number_at((old self).passed()))
    if (old self).holds(model, before) {
      @passed() == (old self).passed() + size
        and @is_slid(model, 0, memory.bytes)
        and differ_within(before, memory.bytes, 0, model.graph.top())
    }
  } by {
    next_record_is_whole(model, old self, 0, before)
    if model.graph.is_live(model.graph.number_at(old @next_record)) {
      moves_well(model, 0, old self, before, self, memory.bytes)
    } else {
      drops_well(model, old self, before, self, memory.bytes)
    }
  }

  record = @next_record
  size = to_address(memory.size_at(record))
  if memory.is_marked(record) {
    memory.unmark(record)
    @table.roll_past(edit memory, record, size)
  } else {
    @table.add_hole(edit memory, record, size)
  }

  @next_record = to_address(record + size)
  @next_record == top
}

// Deals with a live record's offcut between two steps.
pub fn Slider.cut_off<n>(edit self, edit memory: Memory<n>, offcut: Offcut) {
  spec before = (old memory).bytes
  claim if (old self).can_cut(before, offcut) { damaged never called }
  claim if (old self).can_cut(before, offcut) {
    (old self).cuts(before, self, memory.bytes, 0, offcut, false)
  }

  if offcut.end() != @table.start { return }
  @table.close_up(edit memory, offcut)
  if offcut.old_end() == @next_record {
    @table.add_hole(edit memory, offcut.old_start, offcut.size)
  }
}

// The same, once sliding is over. If any records have been added since, the offcut has to wait,
// since a link may already have one's new address. But then it isn't left at the end either.
pub fn Slider.cut_off_late<n>(edit self, edit memory: Memory<n>, top: Address, offcut: Offcut) {
  spec before = (old memory).bytes
  claim if (old self).can_cut(before, offcut) { damaged never called }
  claim if (old self).can_cut(before, offcut) and offcut.is_last == (offcut.old_end() == top) {
    (old self).cuts(before, self, memory.bytes, top, offcut, true)
  }

  if offcut.old_start >= @next_record {
    // Its record was added after sliding, and the corrector has yet to move it. An unmarked offcut
    // would then make a hole, which would add to the sorted table and change the new addresses of
    // the records above. So it's marked, though nothing leads to it, and moves along with them.
    if not offcut.is_last { memory.mark(offcut.start) }
  } else if offcut.end() == @table.start and @next_record == top {
    @table.close_up(edit memory, offcut)
    if offcut.is_last { @next_record = offcut.old_start }
  }
}

// Returns where a record is now, or none if it's dead.
pub fn Slider.locate<n>(self, memory: Memory<n>, old_address: Address) -> Address? {
  claim every graph: Graph {
    i = graph.number_at(old_address)
    if @can_locate(graph, memory.bytes, old_address) and i >= 0 {
      result == if graph.is_live(i) { some(place(graph, @passed(), i)) } else { none }
    }
  }

  claim if any graph: Graph { @can_locate(graph, memory.bytes, old_address) } {
    damaged never called
  }

  if old_address < @next_record { return @table.locate(memory, old_address) }
  if memory.is_marked(old_address) { old_address } else { none }
}
