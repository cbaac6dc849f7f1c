// A disk that promises no more than a real one does. A journal makes a device of it.

pub module

import ./device { Block, BlockNumber }

// A read sees the latest write. But until a flush succeeds, a power cut may keep, lose or tear each
// write, in any combination. A write mustn't harm any block but its own.
pub port PlainDisk {
  block_count() readonly -> u32
  read(number: BlockNumber) within forever -> ok(Block) | failed
  write(number: BlockNumber, contents: Block) keeps within forever -> done | failed
  flush() keeps within forever -> done | failed
}
