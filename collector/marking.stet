// Marks the reachable records without a stack, by reversing each link while it's being followed
// (Deutsch, Schorr and Waite).
//
// A reversed link holds the address of the slot that was followed before it, plus 1. A record's
// slots are visited from the last to the first, and so end at its tag. The tag of a marked record
// is odd and a link is even, so no record needs a counter of how far its visit has come.
//
// A path starts at a record that's already marked, whose links are never reversed. At first that's
// the roots. A write can mark a record that the marker hasn't visited, and there's no room for a
// list of those. So the marker keeps a range of addresses that has them all, and once the roots are
// done, it sweeps that range and starts a path at each marked record.
//
// A reversed slot has no room for a new link either, so a write to one first backs the marker out
// of it. Putting a link back means finding its target's start, which takes a search of that record.
// So as not to search every record on the path, the write leaves each link *loose*: it holds the
// address of its target's tag or of one of its slots, which is 2 more than a multiple of 4. The
// sweep then tightens it, a word in each step. Only unmarked records join the path, so no reversed
// slot comes between a loose link and its target's tag.

part proofs/marking_trail, proofs/marking, proofs/marking_writes, proofs/marking_shortening

import ../layout { Address, Memory, Offcut, damaged, link_size, to_address, to_link, word_size }
import ../model { Model }
import ../stored { differ_within, half, holds }

// The roots' header is here, so this is no slot's address.
const no_slot = 0

pub type Marker {
  // The next slot to visit, or the tag of a record that has none left.
  cursor: Address,
  // The reversed slot that led to the cursor's record, if there is one.
  parent: Address = no_slot,
  // Where the cursor goes back to in the path's first record, unless it's in that record now.
  resume: Address = no_slot,
  // The records that are still to be swept. There are none until a write needs it.
  sweep_start: Address = 0,
  sweep_end: Address = 0,
  for_proofs: ForProofs,
}

pub fn start<n>(edit memory: Memory<n>) -> Marker {
  claim every model: Model {
    if holds(model, (old memory).bytes) { result.holds(model, memory.bytes) }
  } by {
    starts_well(model, (old memory).bytes, result, memory.bytes)
  }

  claim result.steps_left() == n / 2 and result.setbacks_left() == n / 4
  claim if any model: Model { holds(model, (old memory).bytes) } { damaged never called }

  memory.mark(layout.roots)
  Marker {
    cursor: last_slot(memory, layout.roots),
    for_proofs: ForProofs { limits: proof_only(first_limits(n)) },
  }
}

// Visits one link, tightens one, goes back along one, or sweeps one record. Returns true once every
// record that's to be kept is marked, and by then every link has been put back.
pub fn Marker.step<n>(edit self, edit memory: Memory<n>) -> Bool {
  claim Memory.load16.calls.size <= 4 and Memory.store16.calls.size <= 2
  claim if (old self).can_step((old memory).bytes) { damaged never called }
  claim result == (old self).is_over((old memory).bytes)
  claim if result {
    memory == old memory
  } else {
    (old self).steps_to((old memory).bytes, self, memory.bytes)
  }

  claim result
    or (@steps_left() < (old self).steps_left() and @setbacks_left() == (old self).setbacks_left())
  claim every model: Model {
    if (old self).holds(model, (old memory).bytes) {
      differ_within((old memory).bytes, memory.bytes, 0, model.graph.top())
        and if result { is_done(model, memory.bytes) } else { @holds(model, memory.bytes) }
    }
  } by {
    marker_can_step(model, old self, (old memory).bytes)
    if not result {
      steps_well(model, old self, (old memory).bytes, self, memory.bytes)
    }
  }

  @for_proofs.limits = proof_only(@limits_after_step(memory.bytes))
  value = memory.load16(@cursor)
  if is_odd(value) {
    if @parent != no_slot {
      @go_back(edit memory, layout.record_with_tag(@cursor))
    } else if @resume != no_slot {
      @cursor = replace(edit @resume, no_slot)
    } else if @sweep_start < @sweep_end {
      @sweep(memory)
    } else {
      return true
    }
  } else if is_loose(value) {
    memory.store16(@cursor, tightened(memory, value))
  } else if memory.is_marked(value) {
    // This also passes over an empty link, which has the address of the roots.
    @cursor = to_address(@cursor - link_size)
  } else {
    @follow(edit memory, value)
  }

  false
}

inline fn Marker.follow<n>(edit self, edit memory: Memory<n>, target: Address) {
  memory.mark(target)
  if @resume == no_slot {
    @resume = to_address(@cursor - link_size)
  } else {
    memory.store16(@cursor, to_link(@parent + 1))
    @parent = @cursor
  }

  @cursor = last_slot(memory, target)
}

// Leaves the cursor's record, and puts this link in the reversed slot that led to it.
inline fn Marker.go_back<n>(edit self, edit memory: Memory<n>, link: Int) {
  slot = @parent
  @parent = slot_before(memory, slot)
  memory.store16(slot, to_link(link))
  @cursor = to_address(slot - link_size)
}

// Passes the next record in the range, and starts a path there if it's marked.
inline fn Marker.sweep<n>(edit self, memory: Memory<n>) {
  record = @sweep_start

  // `size_at` and `last_slot` would each load this, which is one load more than `step` may make.
  link_count = memory.link_count(record)
  @sweep_start = to_address(record + layout.record_size(memory.contents_size(record), link_count))
  if memory.is_marked(record) {
    @cursor = to_address(layout.link_slot(record, link_count) - link_size)
  }
}

// Has the collection keep this record, and all that it leads to.
pub fn Marker.keep<n>(edit self, edit memory: Memory<n>, record: Address) {
  spec before = (old memory).bytes
  claim Memory.load16.calls.size <= 4 and Memory.store16.calls.size <= 1
  claim if can_keep(before, record) { damaged never called }
  claim (old self).keeps(before, self, memory.bytes, record) and @keeps_pace(old self)
  claim every model: Model {
    x = model.graph.number_at(record)
    if (old self).holds(model, before) and x >= 0 { @holds(model.naming([x]), memory.bytes) }
  } by {
    keeps_well(model, old self, before, self, memory.bytes, model.graph.number_at(record))
  }

  if memory.is_marked(record) { return }
  @add_to_sweep(record, to_address(record + memory.size_at(record)))
  memory.mark(record)
}

// Sets a link of a record that's being kept. Both its old target and its new one are kept too.
pub fn Marker.set_link<n>(
  edit self,
  edit memory: Memory<n>,
  top: Address,
  slot: Address,
  target: Address,
) {
  // It goes back along the path at most once, and searches no record on the way.
  claim if succeeds {
    Memory.load16.calls.size <= 2 * Marker.go_back.calls.size + 10
  }

  claim @keeps_pace(old self)

  spec before = (old memory).bytes
  claim if (old self).can_link(before, top, slot, target) { damaged never called }
  claim (old self).links_to(before, self, memory.bytes, top, slot, target)

  proof marker_can_link(self, before, top, slot, target)
  @keep(edit memory, target)
  spec named = Pause { marker: self, bytes: memory.bytes }
  proof can_back_out(old self, before, named, top, slot, target)
  @back_out_of(edit memory, top, slot)
  spec backed = Pause { marker: self, bytes: memory.bytes }
  proof can_keep_old_target(old self, before, named, backed, top, slot, target)

  // The target of a loose link was on the path, so it's marked already.
  value = memory.load16(slot)
  if not is_loose(value) { @keep(edit memory, value) }
  spec kept = Pause { marker: self, bytes: memory.bytes }
  memory.store16(slot, to_link(target))
  proof sets_well(old self, before, named, backed, kept, memory.bytes, top, slot, target)
}

// Goes back along the path until this slot isn't reversed, and leaves the rest to the sweep.
inline fn Marker.back_out_of<n>(edit self, edit memory: Memory<n>, top: Address, slot: Address) {
  claim if succeeds {
    Memory.load16.calls.size <= 2 * Marker.go_back.calls.size + 1
  }

  claim half(memory.bytes, slot) % 2 == 0 and @keeps_pace(old self)

  spec before = (old memory).bytes
  spec is_safe = any model: Model { (old self).has_slot(model, before, top, slot) }
  claim if is_safe { damaged never called }
  claim (old self).stays_on(before, self, memory.bytes, top, slot)

  var slots_left = n / link_size
  while is_odd(memory.load16(slot)) {
    invariant Memory.load16.calls.size <= 2 * Marker.go_back.calls.size

    // The marker is sound after each link that it goes back along.
    invariant @keeps_pace(old self) and (old self).stays_on(before, self, memory.bytes, top, slot)
    invariant if is_safe { damaged never called and slots_left >= @setbacks_left() }

    spec earlier = Pause { marker: self, bytes: memory.bytes }
    proof can_go_back(old self, before, earlier, top, slot)
    if slots_left <= 0 { damaged() }
    slots_left -= 1

    // Finding where the cursor's record starts would take a search, so the whole heap is swept.
    // Only the first turn changes the range, and a write that takes no turn mustn't change it. But
    // every turn uses up a setback here, which is how the proof shows that `slots_left` is enough.
    @add_to_sweep(layout.roots, top)
    @go_back(edit memory, loose_link(@cursor))
    proof goes_back_well(old self, before, earlier, self, memory.bytes, top, slot)
  }
}

fn Marker.add_to_sweep(edit self, start: Address, end: Address) {
  @for_proofs.limits = proof_only(@limits().set_back())
  if @sweep_start < @sweep_end {
    (@sweep_start, @sweep_end) = (min(@sweep_start, start), max(@sweep_end, end))
  } else {
    (@sweep_start, @sweep_end) = (start, end)
  }
}

// An offcut is unmarked, and nothing leads to it. It only matters if it joins the free area, which
// mustn't be swept.
pub fn Marker.cut_off(edit self, offcut: Offcut) {
  if not offcut.is_last { return }
  @sweep_start = min(@sweep_start, offcut.start)
  @sweep_end = min(@sweep_end, offcut.start)
}

// Returns the link that belongs in a slot, even while it's reversed or loose.
pub fn Marker.true_link<n>(self, memory: Memory<n>, slot: Address) -> Address {
  spec found = @found_link(memory.bytes, slot)
  claim if found >= 0 { result == found }
  claim if found >= 0 { damaged never called }

  // A root is never reversed or loose, so reading it needs no walk.
  claim if half(memory.bytes, slot) % 4 == 0 { Memory.load16.calls.size <= 2 }

  value = memory.load16(slot)
  if is_loose(value) { return find_record(memory, value) }
  if not is_odd(value) { return value }

  // The link led to the record that comes after this slot on the path down to the cursor.
  var place = Int(@cursor), parent = @parent, slots_left = n / link_size
  spec goal = climb(memory.bytes, slot, place, parent, slots_left)
  prove found == record_around(memory.bytes, goal)
  while parent != slot {
    invariant slots_left >= 0 and climb(memory.bytes, slot, place, parent, slots_left) == goal

    // A path passes no slot twice, but a damaged one could be a ring.
    if slots_left == 0 { damaged() }
    slots_left -= 1
    place = parent - link_size
    parent = slot_before(memory, parent)
  }

  find_record(memory, place)
}

// Returns the marked record whose tag or slot is here. None of its slots below may be reversed.
fn find_record<n>(memory: Memory<n>, start: Int) -> Address {
  spec found = record_around(memory.bytes, start)
  claim if found >= 0 { result == found }
  claim if found >= 0 { damaged never called }

  var place = start
  while not is_odd(memory.load16(place)) {
    invariant found == record_around(memory.bytes, place) or found < 0

    place -= link_size
  }

  to_address(layout.record_with_tag(place))
}

// A link to the record whose tag or slot is here.
fn loose_link(place: Address) -> Int {
  if place % word_size == 0 { place - link_size } else { place }
}

// Brings a loose link a word closer to its target's tag, or from there to the target itself.
fn tightened<n>(memory: Memory<n>, link: u16) -> u16 {
  to_link(
    if is_odd(memory.load16(link)) { layout.record_with_tag(link) } else { Int(link) - word_size }
  )
}

// If the record has no links, this is its tag.
fn last_slot<n>(memory: Memory<n>, record: Address) -> Address {
  to_address(memory.contents_start(record) - link_size)
}

fn slot_before<n>(memory: Memory<n>, reversed_slot: Address) -> Address {
  to_address(Int(memory.load16(reversed_slot)) - 1)
}

fn is_odd(value: u16) -> Bool { (value & 1) == 1 }

fn is_loose(value: u16) -> Bool { (value & 3) == 2 }
