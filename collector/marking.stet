// Marks the reachable records without a stack, by reversing each link while it's being followed
// (Deutsch, Schorr and Waite).
//
// A reversed link holds the address of the slot that was followed before it, plus 1. A record's
// slots are visited from the last to the first, and so end at its tag. The tag of a marked record
// is odd and a link is even, so no record needs a counter of how far its visit has come.

part proofs/marking

import ../layout { Address, Memory, damaged, link_size, to_address, to_link }
import ../model { Model }
import ../stored { differ_within, half, holds }

// The roots' header is here, so this is no slot's address.
const no_slot = 0

pub type Marker {
  // The next slot to visit, or the tag of a record that has none left.
  cursor: Address,
  // The reversed slot that led to the cursor's record.
  parent: Address,
  // Where the reversed root leads. An urgent read starts at a root, and this spares it a search.
  root_target: Address = layout.no_record,
}

pub fn start<n>(edit memory: Memory<n>) -> Marker {
  claim every model: Model {
    if holds(model, (old memory).bytes) { result.holds(model, memory.bytes, model.graph.top() / 2) }
  } by {
    starts_well(model, (old memory).bytes, result, memory.bytes)
  }

  claim if any model: Model { holds(model, (old memory).bytes) } { damaged never called }

  memory.mark(layout.roots)
  Marker { cursor: last_slot(memory, layout.roots), parent: no_slot }
}

// Visits one link, or goes back along one. Returns true once every reachable record is marked, and
// by then every link has been put back.
pub fn Marker.step<n>(edit self, edit memory: Memory<n>) -> Bool {
  claim Memory.load16.calls.size <= 4 and Memory.store16.calls.size <= 2
  claim if (old self).can_step((old memory).bytes) { damaged never called }
  claim result == (half((old memory).bytes, old @cursor) % 2 == 1 and old @parent == no_slot)
  claim if result {
    memory == old memory
  } else {
    (old self).steps_to((old memory).bytes, self, memory.bytes)
  }

  claim every model: Model {
    every steps: Int {
      if (old self).holds(model, (old memory).bytes, steps) {
        differ_within((old memory).bytes, memory.bytes, 0, model.graph.top())
          and if result {
            is_done(model, memory.bytes)
          } else {
            @holds(model, memory.bytes, steps - 1)
          }
      }
    }
  } by {
    marker_can_step(model, steps, old self, (old memory).bytes)
    if not result {
      steps_well(model, steps, old self, (old memory).bytes, self, memory.bytes)
    }
  }

  value = memory.load16(@cursor)
  if is_odd(value) {
    if @parent == no_slot { return true }
    slot = @parent
    @parent = slot_before(memory, slot)
    memory.store16(slot, to_link(layout.record_with_tag(@cursor)))
    @cursor = to_address(slot - link_size)
  } else if memory.is_marked(value) {
    // This also passes over an empty link, which has the address of the roots.
    @cursor = to_address(@cursor - link_size)
  } else {
    if @parent == no_slot { @root_target = value }
    memory.mark(value)
    memory.store16(@cursor, to_link(@parent + 1))
    @parent = @cursor
    @cursor = last_slot(memory, value)
  }

  false
}

// Returns the link that belongs in a slot, even while it's reversed.
pub fn Marker.true_link<n>(self, memory: Memory<n>, slot: Address) -> Address {
  spec found = @found_link(memory.bytes, slot)
  claim if found >= 0 { result == found }
  claim if found >= 0 { damaged never called }

  // The first link on the path is a root, and reading it needs no walk.
  claim if half(memory.bytes, slot) == no_slot + 1 or half(memory.bytes, slot) % 2 == 0 {
    Memory.load16.calls.size <= 2
  }

  value = memory.load16(slot)
  if not is_odd(value) { return value }
  if slot_before(memory, slot) == no_slot { return @root_target }

  // The link led to the record that comes after this slot on the path down to the cursor.
  var place = Int(@cursor), parent = @parent, slots_left = n / link_size
  spec goal = climb(memory.bytes, slot, place, parent, slots_left)
  prove found == record_around(memory.bytes, goal)
  while parent != slot {
    invariant slots_left >= 0 and climb(memory.bytes, slot, place, parent, slots_left) == goal

    // A path passes no slot twice, but a damaged one could be a ring.
    if slots_left == 0 { damaged() }
    slots_left -= 1
    place = parent - link_size
    parent = slot_before(memory, parent)
  }

  while not is_odd(memory.load16(place)) {
    invariant found == record_around(memory.bytes, place) or found < 0

    place -= link_size
  }

  to_address(layout.record_with_tag(place))
}

// If the record has no links, this is its tag.
fn last_slot<n>(memory: Memory<n>, record: Address) -> Address {
  to_address(memory.contents_start(record) - link_size)
}

fn slot_before<n>(memory: Memory<n>, reversed_slot: Address) -> Address {
  to_address(Int(memory.load16(reversed_slot)) - 1)
}

fn is_odd(value: u16) -> Bool { (value & 1) == 1 }
