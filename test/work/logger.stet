// Heaps that differ only in their spare room, as a C library whose work ../work.sh measures.
import ../../breaktable { RecordHeap }

// The second has far more free than the first, and the third has far more to recover.
pub type Room = little | much_free | much_dead

pub type Call = start_collection | step | clear | set_link | add | set_root | shorten

type AnyHeap = small(RecordHeap<2048>) | large(RecordHeap<65536>)

pub type Logger { heap: AnyHeap }

export fn Logger.new(room: Room) -> Logger {
  heap: AnyHeap = match room {
    :little => :small(filled<2048>(dead_size: 200))
    :much_free => :large(filled<65536>(dead_size: 200))
    :much_dead => :large(filled<65536>(dead_size: 60_000))
  }

  Logger { heap }
}

export fn Logger.duplicate(self) -> Logger { self }

// Makes the call, and returns true if a collection is under way afterward.
export fn Logger.call(edit self, call: Call) -> Bool {
  match edit @heap {
    :small(heap) => make_call(edit heap, call)
    :large(heap) => make_call(edit heap, call)
  }
}

fn make_call<n>(edit heap: RecordHeap<n>, call: Call) -> Bool {
  match call {
    :start_collection => heap.start_collection()
    :step => _ = heap.step()
    :clear => heap.clear()
    :set_link | :add | :set_root | :shorten => write(edit heap, call) catch _ {
      panic("the write is allowed")
    }
  }

  heap.is_collecting()
}

// At some pauses, the link that this sets is being followed.
fn write<n>(edit heap: RecordHeap<n>, call: Call) {
  newest = heap.root(0) else panic("the root is set")
  if call is :set_link { heap.set_link(newest, 0, none) }
  if call is :add { _ = heap.add([1], links: [newest]) }
  if call is :set_root { heap.set_root(1, newest) }
  if call is :shorten { heap.shorten(newest, 1) }
}

// Collecting these records takes every kind of step. There are new and empty links to mark, holes
// to start and to widen, short and long records to move, and a table to sort.
fn filled<n>(dead_size: Size) -> RecordHeap<n> {
  var heap = RecordHeap<n>.new(root_count: 2)
  {
    _ = heap.allocate(dead_size)
    for size in [4, 100, 0, 20, 100] {
      _ = heap.allocate(0)
      heap.set_root(0, heap.add(List.filled(size, u8(1)), links: [heap.root(0), none]))
    }

    _ = heap.allocate(dead_size / 100)
  } catch _ {
    panic("the records fit")
  }

  heap
}
