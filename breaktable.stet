// A heap of records for a device with a few kilobytes, and none to spare for collecting them.

pub module

import ./layout { Address }

// A heap of n bytes. They're stored in the value itself, so it needs no allocator.
pub type RecordHeap<n> {
  memory: [u8; n],
  // The records end here, and the free area begins.
  top: Address,
}

// Names a record. Use it only with the heap that it came from.
pub type Ref { address: u16 }

pub Ref is Equal

pub type HeapError =
  | full  // The free area is too small for the record.

HeapError is Shown {
  fn text(self) -> Text {
    match self {
      :full => "the heap's free area is too small for the record"
    }
  }
}

// The bytes that a record takes in a heap, including its header, links and padding.
pub fn record_size(contents_size: Size, link_count: Size = 0) -> Int {
  layout.record_size(contents_size, link_count)
}

pub fn RecordHeap.new<n>() -> RecordHeap<n> {
  require n <= layout.max_heap_size, n % layout.word_size == 0

  RecordHeap { memory: [0; n], top: 0 }
}

// The size of the free area, which runs from the last record to the end of the heap.
pub fn RecordHeap.free_size<n>(self) -> Size { n - @top }

// Makes a record whose contents are zeros, for filling in place, and whose links lead nowhere.
pub fn RecordHeap.allocate<n>(edit self, size: Size, link_count: Size = 0) -> Ref fails HeapError {
  needed = record_size(size, link_count)
  if needed > @free_size() { fail HeapError.full }

  record = @top
  layout.write_blank(edit @memory, record, u16(size), u16(link_count))
  @top += needed
  Ref { address: u16(record) }
}

// Makes a record with a copy of these contents.
pub fn RecordHeap.add<n>(edit self, contents: [u8]) -> Ref fails HeapError {
  record = @allocate(contents.size)
  @contents(record).copy_from(contents)
  record
}

// Returns the record's own bytes and not a copy, so they can also be changed in place.
pub fn RecordHeap.contents<n>(self, record: Ref) -> edit [u8] {
  start = layout.contents_start(@memory, record.address)
  @memory[start..start + layout.contents_size(@memory, record.address)]
}
