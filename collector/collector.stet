// Runs a collection's four phases in order, and reads the heap while they're paused.
//
// Until the collection is over, callers name each record by the address that it had at the start.
import cost
import ../layout { Address, Memory }
import ./correcting { Corrector }
import ./marking { Marker }
import ./sliding { Slider }
import ./sorting { Sorter }

// This is all that a collection keeps outside the heap.
pub type Collector =
  | idle
  | marking(Marker)
  | sliding(Slider)
  | sorting(Sorter)
  | correcting(Corrector)

pub fn start<n>(edit memory: Memory<n>) -> Collector { :marking(marking.start(edit memory)) }

// Takes up to this many steps on the records below `top`. If that ends the collection, it returns
// where the live records now end.
pub fn Collector.advance<n>(
  edit self,
  edit memory: Memory<n>,
  top: Address,
  steps: Int,
) -> Address? {
  require steps > 0
  claim Marker.step.calls.size
      + Slider.step.calls.size
      + Sorter.step.calls.size
      + Corrector.step.calls.size
    <= steps
  claim cost.steps() <= steps * (n / layout.word_size + 17)

  var steps_left = steps
  if edit self is :marking(marker) and repeat(edit steps_left, () => marker.step(edit memory)) {
    self = :sliding(sliding.start())
  }

  if edit self is :sliding(slider)
      and repeat(edit steps_left, () => slider.step(edit memory, top)) {
    self = :sorting(sorting.start(slider.table))
  }

  if edit self is :sorting(sorter) and repeat(edit steps_left, () => sorter.step(edit memory)) {
    self = :correcting(correcting.start(sorter.table))
  }

  if edit self is :correcting(corrector)
      and repeat(edit steps_left, () => corrector.step(edit memory)) {
    new_top = corrector.table.start
    self = :idle
    return new_top
  }

  none
}

// Returns true if a phase finishes before the steps run out.
fn repeat(edit steps_left: Int, step: fn() -> Bool) -> Bool {
  while steps_left > 0 {
    steps_left -= 1
    if step() { return true }
  }

  false
}

// Returns where a record is now, or none if it has been found to be dead.
pub fn Collector.locate<n>(self, memory: Memory<n>, old_address: Address) -> Address? {
  match self {
    :idle | :marking(_) => old_address
    :sliding(slider) => slider.locate(memory, old_address)
    :sorting(sorter) => sorter.table.locate(memory, old_address)
    :correcting(corrector) => corrector.table.locate(memory, old_address)
  }
}

// Given where a slot is now, returns the link that it had when the collection started.
pub fn Collector.old_link<n>(self, memory: Memory<n>, slot: Address) -> Address {
  match self {
    :idle | :sliding(_) | :sorting(_) => memory.load16(slot)
    :marking(marker) => marker.true_link(memory, slot)
    :correcting(corrector) => corrector.old_link(memory, slot)
  }
}
