// A disk that promises no more than a real one does. A journal makes a device of it.

pub module

import ./device { Block, BlockNumber }
import ./journal_error { JournalError }

// A read sees the latest write. But until a flush succeeds, a power cut may keep, lose or tear each
// write, in any combination. A write mustn't harm any block but its own.
pub port PlainDisk {
  block_count() readonly -> u32
  read(number: BlockNumber) within forever -> ok(Block) | failed
  write(number: BlockNumber, contents: Block) keeps within forever -> done | failed
  flush() keeps within forever -> done | failed
}

internal fn read(number: BlockNumber) -> Block {
  :ok(contents) = PlainDisk.read(number) else fail JournalError.disk_read_failed(number)
  contents
}

internal fn write(number: BlockNumber, contents: Block) {
  if PlainDisk.write(number, contents) is not :done { fail JournalError.disk_write_failed(number) }
}

internal fn flush() {
  if PlainDisk.flush() is not :done { fail JournalError.disk_flush_failed }
}
