// How a record is laid out in the heap's memory. All numbers are little-endian.
//
//     2 bytes        the size of the contents
//     2 bytes        the tag: twice the number of links, plus 1 while the record is marked
//     2 bytes each   the links: a record's address, or 0 for none
//     the contents, padded to a whole word
//
// A header has no room for a forwarding address, which is why collection needs a break table.

import ./stored { byte, differ_within, half, is_blank, with_half, with_mark, word_at }

// Records start and end on word boundaries, so even the smallest hole can hold a table entry.
pub const word_size = 4
pub const header_size = 4
pub const link_size = 2

// This is as far as a 16-bit link can reach.
pub const max_heap_size = 1 << 16

// A position in the heap, in bytes. The end of the heap is one too.
pub type Address = Int where 0 <= it <= max_heap_size

// Only a Ref that came from another heap with the same id can lead here. Every index and sum that
// such a Ref could put out of range is tested, and stops here if it is.
pub fn damaged() -> never { panic("the heap was damaged by a Ref from another heap") }

pub inline fn to_address(position: Int) -> Address { Address.of(position) else damaged() }

pub inline fn to_link(position: Int) -> u16 { u16.of(position) else damaged() }

// The roots are the links of a record at the bottom of the heap. Nothing can link to that record,
// so in a link its address stands for none.
pub const roots = 0
pub const no_record = 0

pub fn record_size(contents_size: Size, link_count: Size) -> Int {
  claim result == (4 + 2 * link_count + contents_size + 3) / 4 * 4

  (header_size + link_size * link_count + contents_size + word_size - 1) & ~(word_size - 1)
}

pub fn tag_of(record: Address) -> Int { record + 2 }

pub fn record_with_tag(tag: Address) -> Int { tag - 2 }

// A slot is the place where one link is stored.
pub fn link_slot(record: Address, index: Size) -> Int { record + header_size + link_size * index }

// A heap's bytes. They have a type of their own because the collector trusts them to be records, so
// they must never come from outside.
pub type Memory<n> { pub bytes: [u8; n] } where word_size <= n <= max_heap_size

pub fn Memory.load16<n>(self, at: Int) -> u16 {
  claim result == half(@bytes, at)

  if not (0 <= at <= n - 2) { damaged() }
  @bytes.load_le16(at)
}

pub fn Memory.store16<n>(edit self, at: Int, value: u16) {
  claim @bytes == with_half(old @bytes, at, value)

  if not (0 <= at <= n - 2) { damaged() }
  @bytes.store_le16(at, value)
}

pub fn Memory.load32<n>(self, at: Int) -> u32 {
  claim result == word_at(@bytes, at)

  if not (0 <= at <= n - 4) { damaged() }
  @bytes.load_le32(at)
}

pub fn Memory.store32<n>(edit self, at: Int, value: u32) {
  claim word_at(@bytes, at) == value and differ_within(old @bytes, @bytes, at, at + 4)

  if not (0 <= at <= n - 4) { damaged() }
  @bytes.store_le32(at, value)
}

// The two ranges may overlap. A claim can't name copy_items, so the limits on a step name this.
pub inline fn Memory.move_block<n>(edit self, from: Size, to: Size, size: Size) {
  require from + size <= n, to + size <= n

  @bytes.copy_items(from, to, size)
}

pub fn Memory.contents_size<n>(self, record: Address) -> u16 { @load16(record) }

pub fn Memory.link_count<n>(self, record: Address) -> u16 { @load16(tag_of(record)) >> 1 }

// The contents start where the links end.
pub fn Memory.contents_start<n>(self, record: Address) -> Int {
  link_slot(record, @link_count(record))
}

pub fn Memory.size_at<n>(self, record: Address) -> Int {
  record_size(@contents_size(record), @link_count(record))
}

pub fn Memory.is_marked<n>(self, record: Address) -> Bool {
  claim result == (half(@bytes, record + 2) % 2 == 1)

  (@load16(tag_of(record)) & 1) == 1
}

pub fn Memory.mark<n>(edit self, record: Address) {
  claim @bytes == with_mark(old @bytes, record)

  @store16(tag_of(record), @load16(tag_of(record)) | 1)
}

pub fn Memory.unmark<n>(edit self, record: Address) {
  claim @bytes == with_half(old @bytes, record + 2, half(old @bytes, record + 2) / 2 * 2)

  @store16(tag_of(record), @load16(tag_of(record)) & ~1)
}

// Writes an unmarked record whose contents are zeros and whose links lead nowhere.
pub fn Memory.write_blank<n>(edit self, record: Address, contents_size: u16, link_count: u16) {
  require record + record_size(contents_size, link_count) <= n
  claim is_blank(@bytes, record, contents_size, link_count)
  claim differ_within(old @bytes, @bytes, record, record + record_size(contents_size, link_count))

  @bytes[record..record + record_size(contents_size, link_count)].fill(0)
  @store16(record, contents_size)
  @store16(tag_of(record), link_count << 1)
}

// The whole words that have been cut off the end of a record. They get a header of their own, and
// so look like a record with no links, which nothing leads to.
pub data Offcut {
  start: Address,
  // Where it would be if a collection hadn't moved its record.
  old_start: Address,
  size: Address,
  // The free area comes next.
  is_last: Bool,
} where size >= word_size

pub fn Offcut.end(self) -> Int { @start + @size }

pub fn Offcut.old_end(self) -> Int { @old_start + @size }

// Gives a record less contents, and returns its offcut if that saves any words. Its old address
// and `top` are those that callers know.
pub fn Memory.shorten<n>(
  edit self,
  record: Address,
  contents_size: u16,
  old_address: Address,
  top: Address,
) -> Offcut? {
  spec before = old @bytes
  spec size = stored.size_with(before, record, half(before, record))
  claim stored.is_shortened(before, @bytes, result, record, contents_size, old_address, top)
  claim if record + size <= n and old_address + size <= n { damaged never called }

  was = @size_at(record)
  kept = record_size(contents_size, @link_count(record))
  @store16(record, contents_size)
  if was - kept < word_size { return none }

  start = to_address(record + kept)
  @store16(start, to_link(was - kept - header_size))
  @store16(tag_of(start), 0)
  Offcut {
    start,
    old_start: to_address(old_address + kept),
    size: to_address(was - kept),
    is_last: old_address + was == top,
  }
}
