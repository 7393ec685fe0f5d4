import ./samples { SampleMemory, memory_with }

fn entries_of(table: BreakTable, memory: SampleMemory) -> List<Entry> {
  List.filled_by(table.count(), index => table.entry(memory, index))
}

fn check_sorting(entries: [Entry]) {
  // Alternate live and dead words make a table of the right size, to hold these entries.
  var memory = memory_with(List.filled(8 * entries.size, 0)), slider = sliding.start()
  for index in 0..entries.size { memory.mark(8 * index) }
  for _ in 0..2 * entries.size { _ = slider.step(edit memory, 8 * entries.size) }
  table = slider.table

  for index, entry in entries { table.set_entry(edit memory, index, entry) }
  before = memory.bytes

  var sorter = start(slider), steps = 1
  while not sorter.step(edit memory) {
    expect entries_of(table, memory).sorted() == entries.sorted()
    steps += 1
  }

  expect entries_of(table, memory) == entries.sorted()
  expect steps <= 1 + 3 * entries.size / 2

  end = table.start + 4 * entries.size
  expect memory.bytes[..table.start] == before[..table.start]
    and memory.bytes[end..] == before[end..]
}

// No more than this fit in the sample memory.
type Entries = List<Entry> where it.size <= 1024

test "sorting loses no entry at any step, and touches nothing else" (entries: Entries) {
  check_sorting(entries)
}

test "every table of up to five entries is sorted" {
  count = each(0..=5)
  for choice in 0..count.pow(count) {
    check_sorting(List.filled_by(count, digit => u32(choice / count.pow(digit) % count)))
  }
}
