// The blocks that a transaction was made from.
//
// The count of commits can't say whether those are up to date. A device may store a commit's blocks
// in any order, so the new count can be read while other blocks are still old.

pub module

import ./device { Block, BlockNumber, Device, DiskError, read_block }

// What each block held when it was read, or none if two reads of it differed.
pub type Reads { pub readonly blocks: Map<BlockNumber, Block?> = Map() }

pub fn Reads.new() -> Reads { Reads {} }

// Reads a block from the device, and keeps it.
pub fn Reads.read(edit self, number: BlockNumber) -> Block fails DiskError uses Device.read {
  contents = read_block(number)
  @add(number, contents)
  contents
}

fn Reads.add(edit self, number: BlockNumber, contents: Block) {
  if edit @blocks.get(number) is some(kept) {
    if kept is some(earlier) and earlier != contents { kept = none }
  } else {
    @blocks[number] = contents
  }
}
