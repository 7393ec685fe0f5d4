// A vaccine refrigerator's logger with 2 KB of memory. It takes a reading every ten minutes, and
// keeps the latest alarm and the reports that it hasn't sent. While the heap is being collected,
// the front panel goes on reading the alarm.
import breaktable { RecordHeap }

type Heap2K = RecordHeap<2048>

// The roots. The readings and the reports are lists, with the newest first.
const readings = 0
const unsent_reports = 1
const latest_alarm = 2

const readings_per_hour = 6
const warmest_safe = 80  // in tenths of a degree

// The door is left open for a while in the morning.
fn temperature(tick: Int) -> u8 {
  u8(40 + tick * 7 % 11 + if 55 <= tick < 58 { 45 } else { 0 })
}

fn degrees(tenths: u8) -> Text { "{tenths / 10}.{tenths % 10} C" }

// A collection makes every Ref stale, so this comes before the Refs for a new record are fetched.
fn make_room(edit heap: Heap2K, contents_size: Size) {
  if heap.free_size() >= breaktable.record_size(contents_size, link_count: 1) { return }

  Console.print("Collecting, with {heap.free_size()} bytes free")
  var shown_address = 0, steps = 0
  heap.start_collection()
  loop {
    if heap.root(latest_alarm) is some(alarm) and heap.address(alarm) != shown_address {
      shown_address = heap.address(alarm)
      text = heap.contents(alarm).utf8_lossy()
      Console.print("  after {steps} steps, the panel reads \"{text}\" at address {shown_address}")
    }

    steps += 1
    if heap.step() is :finished(summary) {
      Console.print("  after {steps} steps, {summary.recovered} bytes are recovered")
      Console.print("  {summary.free_size} bytes are free, from address {summary.free_start}")
      return
    }
  }
}

fn push(edit heap: Heap2K, list: Int, contents: [u8]) {
  make_room(edit heap, contents.size)
  heap.set_root(list, heap.add(contents, links: [heap.root(list)]))
}

// The alarm links to the hour's readings so far, which keeps them after they've been reported.
fn raise_alarm(edit heap: Heap2K, text: Str) {
  make_room(edit heap, text.size)
  heap.set_root(latest_alarm, heap.add(text, links: [heap.root(readings)]))
}

fn report_hour(edit heap: Heap2K, hour: Int) {
  var report = "hour {hour}:", next = heap.root(readings)
  while next is some(reading) {
    report.add(" {degrees(heap.contents(reading)[0])}")
    next = heap.link(reading, 0)
  }

  push(edit heap, unsent_reports, report)
  heap.set_root(readings, none)
}

fn main() {
  var heap = Heap2K.new(root_count: 3)
  for tick in 0..48 * readings_per_hour {
    tenths = temperature(tick)
    push(edit heap, readings, [tenths])
    if tenths > warmest_safe { raise_alarm(edit heap, "too warm: {degrees(tenths)}") }

    if (tick + 1) % readings_per_hour == 0 {
      hour = tick / readings_per_hour
      report_hour(edit heap, hour)

      // The radio sends the reports twice a day.
      if hour % 12 == 11 { heap.set_root(unsent_reports, none) }
    }
  }
}
