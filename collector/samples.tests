// Memory for the tests of single phases.
import ../layout { Memory }

// This holds any of the samples.
pub type SampleMemory = Memory<8192>

// Returns memory that starts with these bytes, and has a filler after them.
pub fn memory_with(image: [u8]) -> SampleMemory {
  var memory = SampleMemory { bytes: [0xee; 8192] }
  memory.bytes[..image.size].copy_from(image)
  memory
}
