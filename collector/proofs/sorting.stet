// Why the heapsort sorts the table, and keeps every entry and every record between its steps.

part of sorting

import ../../stored { differ_within }

// Each entry from `from` on is at least as great as its children below `unsorted`.
spec fn is_tree(entries: [Entry], from: Int, unsorted: Int) -> Bool {
  opaque
  every child in 0..min(unsorted, entries.size) {
    every parent in max(from, 0)..child {
      if 1 <= child - 2 * parent <= 2 { entries[parent] >= entries[child] }
    }
  }
}

// The same, except that the entry at `gap` may be less than its children. Its parent isn't.
spec fn is_sifting(entries: [Entry], from: Int, gap: Int, unsorted: Int) -> Bool {
  opaque
  0 <= from <= gap < unsorted <= entries.size
    and (gap == from or (gap - 1) / 2 >= from)
    and every child in 0..unsorted {
      every parent in from..child {
        if (parent != gap and 1 <= child - 2 * parent <= 2)
            or (1 <= gap - 2 * parent <= 2 and 1 <= child - 2 * gap <= 2) {
          entries[parent] >= entries[child]
        }
      }
    }
}

// The entries from `unsorted` on are in their final places.
spec fn is_settled(entries: [Entry], unsorted: Int) -> Bool {
  opaque
  every j in max(unsorted, 0)..entries.size {
    every i in 0..j { entries[i] <= entries[j] }
  }
}

spec fn filled(entries: [Entry], gap: Int, entry: Entry) -> [Entry] {
  if 0 <= gap < entries.size { entries.with_item_at(gap, entry) } else { entries }
}

// `after` is a reordering of `before` that keeps the settled entries settled.
spec fn is_reordered(before: [Entry], after: [Entry], unsorted: Int) -> Bool {
  is_permutation(after, before)
    and (if is_settled(before, unsorted) { is_settled(after, unsorted) })
}

proof fn gap_goes_down(
  entries: [Entry],
  entry: Entry,
  from: Int,
  gap: Int,
  child: Int,
  unsorted: Int,
) {
  require 0 <= gap,
    1 <= child - 2 * gap <= 2,
    child < unsorted <= entries.size,
    entries[child] > entry
  require every other in 2 * gap + 1..min(2 * gap + 3, unsorted) {
    entries[other] <= entries[child]
  }

  spec before = filled(entries, gap, entry)
  spec after = filled(filled(entries, gap, entries[child]), child, entry)
  claim is_reordered(before, after, unsorted)
  claim if is_sifting(before, from, gap, unsorted) { is_sifting(after, from, child, unsorted) }
}

proof fn first_is_greatest(entries: [Entry], unsorted: Int, i: Int) {
  require is_tree(entries, 0, unsorted), 0 <= i < unsorted <= entries.size
  decreases i
  claim entries[i] <= entries[0]

  if i > 0 { first_is_greatest(entries, unsorted, (i - 1) / 2) }
}

proof fn greatest_is_settled(entries: [Entry], last: Int) {
  require 0 < last < entries.size

  spec rest = filled(entries, last, entries[0])
  spec after = filled(rest, 0, entries[last])
  claim is_permutation(after, entries)
  claim if is_tree(entries, 0, last + 1) and is_settled(entries, last + 1) {
    is_tree(rest, 1, last) and is_settled(after, last)
  }

  if is_tree(entries, 0, last + 1) {
    prove every i in 0..=last { entries[i] <= entries[0] } by {
      first_is_greatest(entries, last + 1, i)
    }
  }
}

// The counts are in range, and the table is inside the heap.
pub spec fn Sorter.can_step(self, bytes: [u8]) -> Bool {
  2 * @unsifted <= @unsorted <= @slider.table.count()
    and (@unsifted == 0 or @unsorted == @slider.table.count())
    and @slider.table.stop() <= bytes.size
}

pub spec fn Sorter.is_partly_sorted(self, bytes: [u8]) -> Bool {
  is_tree(@slider.table.entries(bytes), @unsifted, @unsorted)
    and is_settled(@slider.table.entries(bytes), @unsorted)
}

pub spec fn Sorter.steps_left(self) -> Int { @unsifted + @unsorted + 1 }

// Sorting is under way on this model.
pub spec fn Sorter.holds(self, model: Model, bytes: [u8]) -> Bool {
  @slider.is_done(model, 0, bytes) and @can_step(bytes) and @is_partly_sorted(bytes)
}

pub spec fn is_done(model: Model, slider: Slider, bytes: [u8]) -> Bool {
  slider.is_done(model, 0, bytes) and break_table.is_rising(slider.table.entries(bytes), 0)
}

proof fn sorts_well(model: Model, sorter: Sorter, before: [u8], next: Sorter, after: [u8]) {
  spec table = sorter.slider.table

  require sorter.holds(model, before),
    next.slider == sorter.slider,
    next.can_step(after),
    next.is_partly_sorted(after)
  require differ_within(before, after, table.start, table.stop()),
    is_permutation(table.entries(after), table.entries(before))

  claim next.holds(model, after)
  claim if next.unsorted <= 1 { is_done(model, sorter.slider, after) }

  sliding.table_is_reordered(model, sorter.slider, before, after)
  if next.unsorted <= 1 {
    break_table.sorted_table_rises(
      table.entries(after),
      model.graph,
      sorter.slider.next_record,
      table.start,
    )
  }
}

pub spec fn Sorter.is_new(self) -> Bool {
  @unsorted == @slider.table.count() and @unsifted == @slider.table.count() / 2
}

pub proof fn sorter_starts_well(model: Model, sorter: Sorter, bytes: [u8]) {
  require sorter.slider.is_done(model, 0, bytes), sorter.is_new()
  claim sorter.holds(model, bytes) and sorter.steps_left() <= model.graph.top() / 2
}

// What `cut_off` does, apart from what it leaves to the slider.
pub spec fn Sorter.has_same_counts(self, next: Sorter) -> Bool {
  next.unsifted == @unsifted and next.unsorted == @unsorted
}

pub proof fn sorter_allows_cut(
  model: Model,
  sorter: Sorter,
  before: [u8],
  later: Model,
  next: Sorter,
  after: [u8],
) {
  require sorter.holds(model, before),
    next.slider.is_done(later, 0, after),
    sorter.has_same_counts(next)
  require break_table.has_same_order(
    sorter.slider.table.entries(before),
    next.slider.table.entries(after),
  )
  claim next.holds(later, after)
}
