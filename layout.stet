// How a record is laid out in the heap's memory. All numbers are little-endian.
//
//     2 bytes        the size of the contents
//     2 bytes        the tag: twice the number of links, plus 1 while the record is marked
//     2 bytes each   the links: a record's address, or 0 for none
//     the contents, padded to a whole word
//
// A header has no room for a forwarding address, which is why collection needs a break table.

// Records start and end on word boundaries, so even the smallest hole can hold a table entry.
pub const word_size = 4
pub const header_size = 4
pub const link_size = 2

// This is as far as a 16-bit link can reach.
pub const max_heap_size = 1 << 16

// A position in the heap, in bytes. The end of the heap is one too.
pub type Address = Int where 0 <= it <= max_heap_size

// The roots are the links of a record at the bottom of the heap. Nothing can link to that record,
// so in a link its address stands for none.
pub const roots = 0
pub const no_record = 0

pub fn record_size(contents_size: Size, link_count: Size) -> Int {
  (header_size + link_size * link_count + contents_size + word_size - 1) & ~(word_size - 1)
}

pub fn tag_of(record: Address) -> Int { record + 2 }

pub fn record_with_tag(tag: Address) -> Int { tag - 2 }

// A slot is the place where one link is stored.
pub fn link_slot(record: Address, index: Size) -> Int { record + header_size + link_size * index }

pub fn contents_size(memory: [u8], record: Address) -> u16 { memory.load_le16(record) }

pub fn link_count(memory: [u8], record: Address) -> u16 { memory.load_le16(tag_of(record)) >> 1 }

// The contents start where the links end.
pub fn contents_start(memory: [u8], record: Address) -> Int {
  link_slot(record, link_count(memory, record))
}

pub fn size_at(memory: [u8], record: Address) -> Int {
  record_size(contents_size(memory, record), link_count(memory, record))
}

pub fn is_marked(memory: [u8], record: Address) -> Bool {
  (memory.load_le16(tag_of(record)) & 1) == 1
}

pub fn mark(edit memory: [u8], record: Address) {
  memory.store_le16(tag_of(record), memory.load_le16(tag_of(record)) | 1)
}

pub fn unmark(edit memory: [u8], record: Address) {
  memory.store_le16(tag_of(record), memory.load_le16(tag_of(record)) & ~1)
}

// Writes an unmarked record whose contents are zeros and whose links lead nowhere.
pub fn write_blank(edit memory: [u8], record: Address, contents_size: u16, link_count: u16) {
  memory[record..record + record_size(contents_size, link_count)].fill(0)
  memory.store_le16(record, contents_size)
  memory.store_le16(tag_of(record), link_count << 1)
}
