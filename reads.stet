// The blocks that a transaction was made from.
//
// The count of commits can't say whether those are up to date. A device may store a commit's blocks
// in any order, so the new count can be read while other blocks are still old.

pub module

import ./device { Block, BlockNumber, Device, DiskError, read_block }

// What each block held when it was read, or none if two reads of it differed.
pub type Reads { pub readonly blocks: Map<BlockNumber, Block?> = Map() }

pub fn Reads.new() -> Reads { Reads {} }

// Reads a block from the device, and keeps it.
pub fn Reads.read(edit self, number: BlockNumber) -> Block fails DiskError uses Device.read {
  contents = read_block(number)
  @add(number, contents)
  contents
}

fn Reads.add(edit self, number: BlockNumber, contents: Block?) {
  edit kept = @blocks.get_or_insert(number, contents)
  if kept != contents { kept = none }
}

// It goes through the smaller of the two, so a long transaction doesn't slow its operations.
internal fn Reads.merge(edit self, take other: Reads) {
  if other.blocks.size > @blocks.size { swap(edit @blocks, edit other.blocks) }
  for number, contents in other.blocks { @add(number, contents) }
}

// Is told what a lookup reads, since lookups also serve calls that can't edit their mount. To wrap
// the device instead, the package would need its importers to grant it tasks.
internal port Witness {
  saw(number: BlockNumber, contents: Block)
}

pub Reads is Witness {
  fn saw(edit self, number: BlockNumber, contents: Block) { @add(number, contents) }
}

// For lookups that no transaction depends on.
internal data Nobody {}

pub Nobody is Witness {
  fn saw(self, _number: BlockNumber, _contents: Block) {}
}
