// The blocks that a transaction was made from.
//
// The count of commits can't say whether those are up to date. A device may store a commit's blocks
// in any order, so the new count can be read while other blocks are still old.

pub module

import ./device { Block, BlockNumber, Device }

// What each block held when it was read, or none if two reads of it differed.
pub type Reads { pub readonly blocks: Map<BlockNumber, Block?> = Map() }

pub fn Reads.new() -> Reads { Reads {} }

// Provide it around the reads to keep. It passes each call on to the device outside.
pub Reads is Device {
  forward block_count, commit

  fn read(edit self, number: BlockNumber) -> Device.read uses Device.read {
    answer = Device.read(number)
    if answer is :ok(contents) {
      edit kept = @blocks.get_or_insert(number, contents)
      if kept != contents { kept = none }
    }

    answer
  }
}
