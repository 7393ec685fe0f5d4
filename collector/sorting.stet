// Sorts the break table in place by old address. It's a heapsort, which needs no stack and has no
// slow cases. Between steps the table has each of its entries exactly once, so reads can use it.
import cost
import ../layout { Memory }
import ./break_table { BreakTable, Entry }

pub type Sorter {
  pub readonly table: BreakTable,
  // The entries before `unsorted` are a tree with the greatest on top, apart from the first
  // `unsifted` of them. The rest are in their final places.
  unsifted: u16,
  unsorted: u16,
}

pub fn start(table: BreakTable) -> Sorter {
  Sorter { table, unsifted: u16(table.count() / 2), unsorted: u16(table.count()) }
}

// Sifts one entry down the tree. Returns true once the table is sorted.
pub fn Sorter.step<n>(edit self, edit memory: Memory<n>) -> Bool {
  claim cost.steps() <= 16

  if @unsifted > 0 {
    @unsifted -= 1
    @sift_down(edit memory, @unsifted, @table.entry(memory, @unsifted))
  } else if @unsorted > 1 {
    @unsorted -= 1
    displaced = @table.entry(memory, @unsorted)
    @table.set_entry(edit memory, @unsorted, @table.entry(memory, 0))
    @sift_down(edit memory, 0, displaced)
  }

  @unsorted <= 1
}

// Puts an entry into the gap at `top` or below it, and moves greater ones up.
fn Sorter.sift_down<n>(self, edit memory: Memory<n>, top: u16, entry: Entry) {
  claim cost.steps() <= 16

  var gap = Int(top)
  spec var depth = 0
  while 2 * gap + 1 < @unsorted {
    invariant 0 <= depth <= 16 and gap + 1 >= 1 << depth
    decreases 16 - depth

    spec depth += 1
    var child = 2 * gap + 1
    if child + 1 < @unsorted {
      child += Int(@table.entry(memory, child + 1) > @table.entry(memory, child))
    }

    greater = @table.entry(memory, child)
    if greater <= entry { break }
    @table.set_entry(edit memory, gap, greater)
    gap = child
  }

  @table.set_entry(edit memory, gap, entry)
}
