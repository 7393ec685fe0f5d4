// The table of old addresses and shifts, which is kept in the space that the dead records left
// (Haddon and Waite).
//
// Each hole has one entry, which gives the old address of the hole's end and how far the records
// after it move down. An entry takes a word and a hole is at least a word, so the table always
// fits, even in a heap that was full.
//
//     | records that have been packed | table | free | records that haven't been looked at |

part proofs/break_table, proofs/break_table_rolling, proofs/break_table_shortening

import ../layout { Address, Memory, Offcut, damaged, to_address, word_size }

// The old address is in the high half, so entries compare as their old addresses do. Both halves
// count words, since the end of the largest heap wouldn't fit in 16 bits as bytes.
pub type Entry = u32

const entry_size = 4

// The index of an entry.
pub type Index = Int where 0 <= it <= layout.max_heap_size / entry_size

// A record that's shorter than this moves faster a word at a time than as a block.
const long_record_size = 64

fn make_entry(old_address: Address, shift: Address) -> Entry {
  claim end_of_hole(result) == old_address / 4 * 4 and shift_after(result) == shift / 4 * 4

  (u32(old_address / word_size) << 16) | u32(shift / word_size)
}

fn old_address_of(entry: Entry) -> Int {
  claim result == end_of_hole(entry)

  Int(entry >> 16) * word_size
}

fn shift_of(entry: Entry) -> Int {
  claim result == shift_after(entry)

  Int(entry & 0xffff) * word_size
}

fn new_address_of(entry: Entry) -> Int { old_address_of(entry) - shift_of(entry) }

// The table starts where the packed records end.
pub type BreakTable { pub readonly start: Address, end: Address } where start <= end
  claim (@end - @start) % entry_size == 0

pub fn empty() -> BreakTable { BreakTable { start: 0, end: 0 } }

pub fn BreakTable.count(self) -> Int { (@end - @start) / entry_size }

pub fn BreakTable.entry<n>(self, memory: Memory<n>, index: Size) -> Entry {
  claim if index < @count() { result == @entries(memory.bytes)[index] }

  memory.load32(@start + index * entry_size)
}

pub fn BreakTable.set_entry<n>(self, edit memory: Memory<n>, index: Size, entry: Entry) {
  spec before = (old memory).bytes
  claim if index < @count() {
    @entries(memory.bytes) == @entries(before).with_item_at(index, entry)
      and differ_within(before, memory.bytes, @start, @end)
  }

  memory.store32(@start + index * entry_size, entry)
}

// Notes that the next record is dead. This may overwrite it.
pub inline fn BreakTable.add_hole<n>(
  edit self,
  edit memory: Memory<n>,
  record: Address,
  size: Address,
) {
  require size >= entry_size

  // No live record is touched.
  claim every at in 0..n {
    if at < @start or at >= record + size { memory.bytes[at] == (old memory).bytes[at] }
  }

  // Only one entry is written, however large the hole is.
  spec before = (old memory).bytes
  claim differ_within(before, memory.bytes, @end - entry_size, @end)

  // The table always fits, and gains an entry for the hole.
  claim if old @end <= record and record + size <= n { damaged never called }
  claim @start == old @start and @end <= record + size
  claim differ_within(before, memory.bytes, @start, record + size)
  claim if record % word_size == 0 and size % word_size == 0 and @start % word_size == 0 {
    has_hole_added(
      (old self).entries(before),
      @entries(memory.bytes),
      record,
      record + size,
      @start,
    )
  }

  if @end > record or record + size > n { damaged() }

  // The table hasn't rolled since a dead neighbor was added, so that one's entry is still last.
  widens_hole = @end > @start and old_address_of(memory.load32(@end - entry_size)) == record
  if not widens_hole { @end += entry_size }
  memory.store32(@end - entry_size, make_entry(record + size, record + size - @start))
}

// Moves the next record down to the table's start. Each entry that's in its way goes to the table's
// end, so the cost depends only on the record's size, and the entries lose their order. A record
// below the first hole is already in its place, and isn't touched.
pub inline fn BreakTable.roll_past<n>(
  edit self,
  edit memory: Memory<n>,
  record: Address,
  size: Address,
) {
  require size % word_size == 0

  // The record arrives whole, and no other record is touched.
  claim every offset in 0..size {
    memory.bytes[old @start + offset] == (old memory).bytes[record + offset]
  }

  claim every at in 0..n {
    if at < old @start or at >= record + size { memory.bytes[at] == (old memory).bytes[at] }
  }

  claim if record == old @start { memory == old memory }

  // The work depends only on the record's size, and not on the table's.
  claim Memory.store32.calls.size <= size / 2 and Memory.move_block.calls.size <= 2
  claim before Memory.move_block(size: moved) { moved <= size }

  // Nor does it change the room that's left above the table.
  claim every at in @end..n { memory.bytes[at] == (old memory).bytes[at] }

  // The table always fits, and loses no entry.
  spec before = (old memory).bytes
  claim if old @end <= record and record + size <= n { damaged never called }
  claim @start == old @start + size and @end == old @end + size
  claim is_permutation(@entries(memory.bytes), (old self).entries(before))
  claim is_turned(
    (old self).entries(before),
    @entries(memory.bytes),
    (old self).turns_to_pass(record, size),
  )
  claim is_moved(before, memory.bytes, record, old @start, size)
  claim differ_within(before, memory.bytes, old @start, record + size)

  if @end > record or record + size > n { damaged() }

  table_size = @end - @start
  if @rolls_at_once(record, size) {
    memory.move_block(@start, @start + max(size, table_size), min(size, table_size))
    memory.move_block(record, @start, size)
    proof {
      rolls_entries(
        before,
        memory.bytes,
        @start,
        @start + size,
        @count(),
        min(size, table_size) / 4,
      )
    }
  } else if record > @start {
    for offset in 0..size by word_size {
      invariant every at in 0..offset {
        memory.bytes[@start + at] == (old memory).bytes[record + at]
      }

      invariant every at in 0..n {
        if at < @start or at >= record + offset { memory.bytes[at] == (old memory).bytes[at] }
      }

      invariant every at in @end + offset..n { memory.bytes[at] == (old memory).bytes[at] }
      invariant is_permutation(
        entries_at(memory.bytes, @start + offset, @count()),
        @entries(before),
      )

      invariant is_turned(
        @entries(before),
        entries_at(memory.bytes, @start + offset, @count()),
        offset / 4 % max(@count(), 1),
      )
      invariant Memory.store32.calls.size <= offset / 2

      spec earlier = memory.bytes

      // The table may reach right up to the record, so read the word before an entry lands on it.
      word = memory.load32(record + offset)
      memory.store32(@end + offset, memory.load32(@start + offset))
      memory.store32(@start + offset, word)
      proof rolls_entries(
        earlier,
        memory.bytes,
        @start + offset,
        @start + offset + 4,
        @count(),
        min(1, @count()),
      )
      proof turns_once_more(
        @entries(before),
        entries_at(earlier, @start + offset, @count()),
        entries_at(memory.bytes, @start + offset + 4, @count()),
        offset / 4,
      )
    }
  }

  @end += size
  @start += size
}

// Moves the table down over the offcut of the last packed record, and keeps the entries' order. If
// a hole came after that record, what follows the hole now has that much further to move.
pub fn BreakTable.close_up<n>(edit self, edit memory: Memory<n>, offcut: Offcut) {
  require offcut.end() == @start

  // It visits each entry once, however large the offcut is.
  claim if succeeds { Memory.store32.calls.size == @count() }

  spec before = (old memory).bytes
  spec entries = (old self).entries(before)
  spec is_safe = old @end <= n and can_close_up(entries, offcut.old_start, offcut.size)
  claim if is_safe { damaged never called }
  claim @start == offcut.start and @end == old @end - offcut.size
  claim differ_within(before, memory.bytes, @start, @end)
  claim if is_safe {
    is_closed_up(entries, @entries(memory.bytes), offcut.old_start, offcut.size)
  }

  for index in 0..@count() {
    invariant Memory.store32.calls.size == index
    invariant differ_within(before, memory.bytes, offcut.start, offcut.start + 4 * index)
    invariant if is_safe {
      damaged never called and every done in 0..index {
        has_gained(
          entries[done],
          word_at(memory.bytes, offcut.start + 4 * done),
          offcut.old_start,
          offcut.size,
        )
      }
    }

    var entry = @entry(memory, index)
    prove entry == entries[index]
    if old_address_of(entry) > offcut.old_start {
      entry =
        make_entry(to_address(old_address_of(entry)), to_address(shift_of(entry) + offcut.size))
    }

    memory.store32(offcut.start + index * entry_size, entry)
  }

  self = BreakTable { start: offcut.start, end: @end - offcut.size }
}

// There's enough free space that the entries can get out of a long record's way all at once.
fn BreakTable.rolls_at_once(self, record: Address, size: Address) -> Bool {
  size >= long_record_size and record - @end >= size
}

// Rolling past this record brings the entry with this index to the table's start.
pub fn BreakTable.turns_to_pass(self, record: Address, size: Address) -> Size {
  words = size / word_size
  if @count() == 0 or (@rolls_at_once(record, size) and words >= @count()) { return 0 }
  words % @count()
}

// Returns where the entry with this index will be, once the table has rolled past this record. Each
// turn takes the first entry round to the end, and brings the others one closer to the start.
pub inline fn BreakTable.index_after_passing(
  self,
  index: Index,
  record: Address,
  size: Address,
) -> Int {
  turns = @turns_to_pass(record, size)
  if index >= turns { index - turns } else { index + @count() - turns }
}

// Returns where a record that the table has passed is now, or none if it was in a hole. The entries
// may be in any order.
pub simd fn BreakTable.locate<n>(self, memory: Memory<n>, old_address: Address) -> Address? {
  spec all = @entries(memory.bytes)
  spec is_aligned = old_address % word_size == 0 and @start % word_size == 0
  claim if is_aligned { result == located(all, old_address, @start) }
  claim if @can_locate(memory.bytes, old_address) { damaged never called }

  if @end > n { damaged() }

  // An urgent read waits for this loop, so it's kept in words and free of branches, to vectorize.
  entries = memory.bytes[@start..@end]
  word = i32(old_address / word_size)
  var shift: i32 = 0, next_run = i32(@start / word_size)
  for index in 0..entries.size / entry_size {
    invariant word_size * shift == greatest_shift(all[..index], old_address, false)
    invariant if is_aligned {
      word_size * next_run == first_run(all[..index], old_address, @start)
    }

    entry = entries.load_le32(index * entry_size)
    prove entry == all[index]
    (hole_end, hole_shift) = (i32(entry >> 16), i32(entry & 0xffff))
    shift = max(shift, if hole_end <= word { hole_shift } else { 0 })
    next_run = min(next_run, if hole_end <= word { i32.max_value() } else { hole_end - hole_shift })
  }

  // A record that was in a hole would land on the next run of live records.
  if word - shift < next_run { to_address(Int(word - shift) * word_size) } else { none }
}

// The record has to be live, and the table in order from its `lowest` entry round to the one
// before.
pub inline fn BreakTable.to_new_address<n>(
  self,
  memory: Memory<n>,
  lowest: Index,
  old_address: Address,
) -> Address {
  spec expected = old_address - greatest_shift(@entries(memory.bytes), old_address, false)
  claim if is_rising(@entries(memory.bytes), lowest) { result == expected }
  claim if is_rising(@entries(memory.bytes), lowest) and @end <= n and expected >= 0 {
    damaged never called
  }

  to_address(
    old_address - @last_shift(memory, lowest, entry => old_address_of(entry) <= old_address)
  )
}

// The reverse of to_new_address. Records keep their order, so the table is sorted this way too.
pub fn BreakTable.to_old_address<n>(
  self,
  memory: Memory<n>,
  lowest: Index,
  new_address: Address,
) -> Address {
  spec expected = new_address + greatest_shift(@entries(memory.bytes), new_address, true)
  claim if is_rising(@entries(memory.bytes), lowest) { result == expected }
  claim if is_rising(@entries(memory.bytes), lowest) and @end <= n and expected <= n {
    damaged never called
  }

  to_address(
    new_address + @last_shift(memory, lowest, entry => new_address_of(entry) <= new_address)
  )
}

// Searches by halves for the last entry that applies, and returns its shift, or 0 if none does.
inline fn BreakTable.last_shift<n>(
  self,
  memory: Memory<n>,
  lowest: Index,
  applies: fn(Entry) -> Bool,
) -> Size {
  spec all = @entries(memory.bytes)
  spec is_split = lowest < max(all.size, 1) and every j in 0..all.size {
    every i in 0..all.size {
      if precedes(lowest, i, j) and applies(all[j]) { applies(all[i]) }
    }
  }

  claim Memory.load32.calls.size <= 18
  claim if @end <= n and lowest < max(all.size, 1) { damaged never called }
  claim if is_split {
    (result == 0 and every entry in all { not applies(entry) }) or any last in 0..all.size {
      result == shift_after(all[last]) and applies(all[last]) and every later in 0..all.size {
        if precedes(lowest, last, later) { not applies(all[later]) }
      }
    }
  }

  // The entries before the lowest come after all the others.
  var found = Int(lowest), remaining = @count() - lowest
  if lowest > 0 and applies(@entry(memory, 0)) {
    (found, remaining) = (0, lowest)
  } else if remaining <= 0 or not applies(@entry(memory, lowest)) {
    return 0
  }

  spec var halvings_left = 15
  while remaining > 1 {
    invariant halvings_left >= 0 and remaining <= 1 << halvings_left
    invariant remaining >= 1 and found >= 0
    invariant if lowest < max(all.size, 1) { found + remaining <= all.size and applies(all[found]) }
    invariant if is_split {
      (found >= lowest or found + remaining <= lowest) and every later in 0..all.size {
        if precedes(lowest, found + remaining - 1, later) { not applies(all[later]) }
      }
    }

    invariant Memory.load32.calls.size <= 17 - halvings_left
    decreases halvings_left

    spec halvings_left -= 1
    half = remaining / 2
    found += half * Int(applies(@entry(memory, found + half)))
    remaining -= half
  }

  shift_of(@entry(memory, found))
}
