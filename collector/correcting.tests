import ./plain
import ./samples { SampleMemory, memory_with }
import ./sliding
import ./sorting

type Count = Int where 0 <= it <= 30

fn slide_and_sort(edit memory: SampleMemory, top: Address) -> BreakTable {
  var slider = sliding.start()
  while not slider.step(edit memory, top) {}
  var sorter = sorting.start(slider.table)
  while not sorter.step(edit memory) {}
  sorter.table
}

test "every link gets its new address, and its old one can still be read" (
  seed: Int,
  count: Count,
) {
  records = plain.random_records(seed, count)
  before = plain.addresses(records)
  after = plain.new_addresses(records)
  var memory = memory_with(plain.image(records, marks: plain.reachable(records)))
  var corrector = start(slide_and_sort(edit memory, before[records.size])), is_done = false
  while not is_done {
    is_done = corrector.step(edit memory)
    for position, record in records {
      address = after[position] else continue
      for index, link in record.links {
        expect corrector.old_link(memory, address + 4 + 2 * index) == before[link]
      }
    }
  }

  expect memory.bytes[..corrector.table.start] == plain.image(plain.survivors(records))
}
