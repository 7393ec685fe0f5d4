// Marks the reachable records without a stack, by reversing each link while it's being followed
// (Deutsch, Schorr and Waite).
//
// A reversed link holds the address of the slot that was followed before it, plus 1. A record's
// slots are visited from the last to the first, and so end at its tag. The tag of a marked record
// is odd and a link is even, so no record needs a counter of how far its visit has come.
import ../layout { Address, link_size }

// The roots' header is here, so this is no slot's address.
const no_slot = 0

pub type Marker {
  // The next slot to visit, or the tag of a record that has none left.
  cursor: Address,
  // The reversed slot that led to the cursor's record.
  parent: Address,
}

pub fn start(edit memory: [u8]) -> Marker {
  layout.mark(edit memory, layout.roots)
  Marker { cursor: last_slot(memory, layout.roots), parent: no_slot }
}

// Visits one link, or goes back along one. Returns true once every reachable record is marked, and
// by then every link has been put back.
pub fn Marker.step(edit self, edit memory: [u8]) -> Bool {
  value = memory.load_le16(@cursor)
  if is_odd(value) {
    if @parent == no_slot { return true }
    slot = @parent
    @parent = slot_before(memory, slot)
    memory.store_le16(slot, u16(layout.record_with_tag(@cursor)))
    @cursor = slot - link_size
  } else if layout.is_marked(memory, value) {
    // This also passes over an empty link, which has the address of the roots.
    @cursor -= link_size
  } else {
    layout.mark(edit memory, value)
    memory.store_le16(@cursor, u16(@parent + 1))
    @parent = @cursor
    @cursor = last_slot(memory, value)
  }

  false
}

// Returns the link that belongs in a slot, even while it's reversed.
pub fn Marker.true_link(self, memory: [u8], slot: Address) -> Address {
  value = memory.load_le16(slot)
  if not is_odd(value) { return value }

  // The link led to the record that comes after this slot on the path down to the cursor.
  var place = @cursor, parent = @parent
  while parent != slot {
    place = parent - link_size
    parent = slot_before(memory, parent)
  }

  while not is_odd(memory.load_le16(place)) { place -= link_size }
  layout.record_with_tag(place)
}

// If the record has no links, this is its tag.
fn last_slot(memory: [u8], record: Address) -> Int {
  layout.contents_start(memory, record) - link_size
}

fn slot_before(memory: [u8], reversed_slot: Address) -> Int {
  Int(memory.load_le16(reversed_slot)) - 1
}

fn is_odd(value: u16) -> Bool { (value & 1) == 1 }
