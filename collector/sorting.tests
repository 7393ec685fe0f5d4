import ./break_table

fn entries_of(table: BreakTable, memory: [u8]) -> List<Entry> {
  List.filled_by(table.count(), index => table.entry(memory, index))
}

fn check_sorting(entries: [Entry]) {
  // Alternate live and dead words make a table of the right size, to hold these entries.
  var memory = List.filled(8 * entries.size + 4, u8(0xee)), table = break_table.empty()
  for index in 0..entries.size {
    table.roll_past(edit memory, 8 * index, 4)
    table.add_hole(edit memory, 8 * index + 4, 4)
  }

  for index, entry in entries { table.set_entry(edit memory, index, entry) }
  before = memory

  var sorter = start(table), steps = 1
  while not sorter.step(edit memory) {
    expect entries_of(table, memory).sorted() == entries.sorted()
    steps += 1
  }

  expect entries_of(table, memory) == entries.sorted()
  expect steps <= 1 + 3 * entries.size / 2

  end = table.start + 4 * entries.size
  expect memory[..table.start] == before[..table.start] and memory[end..] == before[end..]
}

test "sorting loses no entry at any step, and touches nothing else" (entries: List<Entry>) {
  check_sorting(entries)
}

test "every table of up to five entries is sorted" {
  count = each(0..=5)
  for choice in 0..count.pow(count) {
    check_sorting(List.filled_by(count, digit => u32(choice / count.pow(digit) % count)))
  }
}
