// Sorts the break table in place by old address. It's a heapsort, which needs no stack and has no
// slow cases. Between steps the table has each of its entries exactly once, so reads can use it.

part proofs/sorting

import ../layout { Address, Memory, Offcut, damaged }
import ../model { Model }
import ./break_table { BreakTable, Entry }
import ./sliding { Slider }

pub type Sorter {
  // This has the table. A record that's added meanwhile waits above it.
  pub readonly slider: Slider,
  // The entries before `unsorted` are a tree in which no child is greater than its parent, apart
  // from the first `unsifted` of them. The rest are in their final places.
  unsifted: u16,
  unsorted: u16,
}

pub fn start(slider: Slider) -> Sorter {
  claim result.slider == slider and result.is_new()

  count = slider.table.count()
  Sorter { slider, unsifted: u16(count / 2), unsorted: u16(count) }
}

// Sifts one entry down the tree. Returns true once the table is sorted.
pub fn Sorter.step<n>(edit self, edit memory: Memory<n>) -> Bool {
  // It moves at most one entry on each level of the tree, whose counts have 16 bits.
  claim Memory.store32.calls.size <= 18 and Sorter.sift_down.calls.size <= 1

  spec before = (old memory).bytes
  claim @slider == old @slider
    and result == (@unsorted <= 1)
    and (result or @steps_left() < (old self).steps_left())
  claim if (old self).can_step(before) { damaged never called }
  claim if (old self).can_step(before) {
    @can_step(memory.bytes)
      and differ_within(before, memory.bytes, @slider.table.start, @slider.table.stop())
      and is_permutation(@slider.table.entries(memory.bytes), @slider.table.entries(before))
      and if (old self).is_partly_sorted(before) { @is_partly_sorted(memory.bytes) }
  }

  claim every model: Model {
    if (old self).holds(model, before) {
      differ_within(before, memory.bytes, 0, model.graph.top())
        and if result { is_done(model, @slider, memory.bytes) } else { @holds(model, memory.bytes) }
    }
  } by {
    sorts_well(model, old self, before, self, memory.bytes)
  }

  if @unsifted > 0 {
    @unsifted -= 1
    @sift_down(edit memory, @unsifted, @slider.table.entry(memory, @unsifted))
  } else if @unsorted > 1 {
    @unsorted -= 1
    proof if @unsorted < @slider.table.count() {
      greatest_is_settled(@slider.table.entries(before), @unsorted)
    }

    displaced = @slider.table.entry(memory, @unsorted)
    @slider.table.set_entry(edit memory, @unsorted, @slider.table.entry(memory, 0))
    @sift_down(edit memory, 0, displaced)
  }

  @unsorted <= 1
}

// Deals with a live record's offcut. The entries still compare as they did, so the sort goes on.
pub fn Sorter.cut_off<n>(edit self, edit memory: Memory<n>, top: Address, offcut: Offcut) {
  @slider.cut_off_late(edit memory, top, offcut)
}

// Puts an entry into the gap with this index, or further down the tree, and moves greater ones up.
fn Sorter.sift_down<n>(self, edit memory: Memory<n>, first_gap: u16, entry: Entry) {
  claim Memory.store32.calls.size <= 17

  spec before = (old memory).bytes
  spec is_safe = first_gap < @unsorted <= @slider.table.count() and @slider.table.stop() <= n
  spec was_tree = is_tree(@slider.table.entries(before), first_gap + 1, @unsorted)
  spec given = filled(@slider.table.entries(before), first_gap, entry)
  claim if is_safe { damaged never called }
  claim if is_safe {
    differ_within(before, memory.bytes, @slider.table.start, @slider.table.stop())
      and is_reordered(given, @slider.table.entries(memory.bytes), @unsorted)
      and if was_tree {
        is_tree(@slider.table.entries(memory.bytes), first_gap, @unsorted)
      }
  }

  var gap = Int(first_gap)
  spec var depth = 0
  while 2 * gap + 1 < @unsorted {
    invariant 0 <= depth <= 16 and gap + 1 >= 1 << depth

    spec now = filled(@slider.table.entries(memory.bytes), gap, entry)

    invariant if is_safe {
      gap < @unsorted
        and differ_within(before, memory.bytes, @slider.table.start, @slider.table.stop())
    }

    invariant if is_safe { is_reordered(given, now, @unsorted) }
    invariant if is_safe and was_tree { is_sifting(now, first_gap, gap, @unsorted) }
    invariant Memory.store32.calls.size <= depth
    decreases 16 - depth

    spec depth += 1
    var child = 2 * gap + 1
    if child + 1 < @unsorted {
      child += Int(@slider.table.entry(memory, child + 1) > @slider.table.entry(memory, child))
    }

    greater = @slider.table.entry(memory, child)
    if greater <= entry { break }
    proof if is_safe {
      gap_goes_down(@slider.table.entries(memory.bytes), entry, first_gap, gap, child, @unsorted)
    }

    @slider.table.set_entry(edit memory, gap, greater)
    gap = child
  }

  @slider.table.set_entry(edit memory, gap, entry)
}
