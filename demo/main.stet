// A vaccine refrigerator's logger with 2 KB of memory. It takes a reading every ten minutes, and
// keeps the latest alarm and the reports that it hasn't sent. It starts collecting while there's
// still room, and goes on logging between the steps, as the front panel goes on reading the alarm.
import breaktable { RecordHeap }
import ../model as models { Model }

type Heap2K = RecordHeap<2048>

// The roots. The readings and the reports are lists, with the newest first.
const readings = 0
const unsent_reports = 1
const latest_alarm = 2

const readings_per_hour = 6
const warmest_safe = 80  // in tenths of a degree

// A collection here takes under 400 steps, and so spans at most 20 readings. Those take 160 bytes,
// four hours' reports take 224, and that leaves room for six alarms. That's measured, and is less
// than README.md's rule would leave, so this relies on `make_room` if the room runs out.
const steps_per_reading = 20
const room_to_leave = 512

// The door is left open for a while in the morning.
fn temperature(tick: Int) -> u8 {
  u8(40 + tick * 7 % 11 + if 55 <= tick < 58 { 45 } else { 0 })
}

fn degrees(tenths: u8) -> Text { "{tenths / 10}.{tenths % 10} C" }

// What the logger has shown about the collection that's under way.
type Panel { steps: Int = 0, readings: Int = 0, alarm_address: Int = 0 }

// Takes a few steps between two readings, if a collection is under way or one is due.
fn collect_a_little(edit heap: Heap2K, edit panel: Panel) {
  if heap.is_collecting() {
    panel.readings += 1
  } else if heap.free_size() < room_to_leave {
    Console.print("Collecting, with {heap.free_size()} bytes free")
    panel = Panel {}
    heap.start_collection()
  } else {
    return
  }

  for _ in 0..steps_per_reading {
    show_alarm(heap, edit panel)
    panel.steps += 1
    if heap.step() is :finished(summary) {
      Console.print(
        "  after {panel.steps} steps and {panel.readings} more readings, {summary.recovered} bytes are recovered"
      )
      Console.print("  {summary.free_size} bytes are free, from address {summary.free_start}")
      return
    }
  }
}

fn show_alarm(heap: Heap2K, edit panel: Panel) {
  if heap.root(latest_alarm) is some(alarm) and heap.address(alarm) != panel.alarm_address {
    panel.alarm_address = heap.address(alarm)
    text = heap.contents(alarm).utf8_lossy()
    Console.print(
      "  after {panel.steps} steps, the panel reads \"{text}\" at address {panel.alarm_address}"
    )
  }
}

// If the room that was left runs out, a long pause is better than a lost reading. A collection
// makes every Ref stale, so this comes before the Refs for a new record are fetched.
fn make_room(edit heap: Heap2K, contents_size: Size) {
  // It only leaves too little room if the record can't fit beside the reachable ones.
  claim every model: Model {
    size = breaktable.record_size(contents_size, link_count: 1)
    if (old heap).holds(model) and model.graph.reachable_size() + size <= 2048 {
      heap.free_size() >= size
    }
  } by {
    models.two_collections_leave_the_reachable(model.graph)
  }

  claim heap.collections() <= (old heap).collections() + 2

  needed = breaktable.record_size(contents_size, link_count: 1)
  if heap.free_size() >= needed { return }
  Console.print("Out of room, so waiting for the collection")
  _ = heap.collect()

  // If that one was under way, it kept the records that have been unlinked since it started.
  if heap.free_size() < needed { _ = heap.collect() }
}

fn push(edit heap: Heap2K, list: Int, contents: [u8]) {
  make_room(edit heap, contents.size)
  heap.set_root(list, heap.add(contents, links: [heap.root(list)]))
}

// The alarm links to the hour's readings so far, which keeps them after they've been reported.
fn raise_alarm(edit heap: Heap2K, text: Str) {
  make_room(edit heap, text.size)
  heap.set_root(latest_alarm, heap.add(text, links: [heap.root(readings)]))
}

fn report_hour(edit heap: Heap2K, hour: Int) {
  var report = "hour {hour}:", next = heap.root(readings)
  while next is some(reading) {
    report.add(" {degrees(heap.contents(reading)[0])}")
    next = heap.link(reading, 0)
  }

  push(edit heap, unsent_reports, report)
  heap.set_root(readings, none)
}

fn main() {
  var heap = Heap2K.new(root_count: 3), panel = Panel {}
  for tick in 0..48 * readings_per_hour {
    tenths = temperature(tick)
    push(edit heap, readings, [tenths])
    if tenths > warmest_safe { raise_alarm(edit heap, "too warm: {degrees(tenths)}") }

    if (tick + 1) % readings_per_hour == 0 {
      hour = tick / readings_per_hour
      report_hour(edit heap, hour)

      // The radio sends the reports twice a day.
      if hour % 12 == 11 { heap.set_root(unsent_reports, none) }
    }

    collect_a_little(edit heap, edit panel)
  }
}
