// Runs a collection's four phases in order.
import ../layout { Address }
import ./correcting
import ./marking
import ./sliding
import ./sorting

// Collects the records below `top`, and returns where the live ones now end.
pub fn collect(edit memory: [u8], top: Address) -> Address {
  var marker = marking.start(edit memory)
  while not marker.step(edit memory) {}
  var slider = sliding.start()
  while not slider.step(edit memory, top) {}
  var sorter = sorting.start(slider.table)
  while not sorter.step(edit memory) {}
  var corrector = correcting.start(sorter.table)
  while not corrector.step(edit memory) {}
  corrector.table.start
}
