// Where things are on a prepared disk. They come in this order, and numbers are little-endian:
//
//   label     block 0, which holds the room, and is only written when the disk is prepared
//   records   blocks 1 and 2, which both describe the log while its commit is under way
//   log       a block's number and its new contents, for each block that the commit overwrites
//   device    the rest of the disk

import crc

import ../device { Block, BlockNumber, Transaction, block_size, zero_block }

pub const least_room = 16
pub const label_block: BlockNumber = 0
pub const log_start: BlockNumber = 3

// With a single record, damage to it would hide a commit that's only partly on the volume.
pub const record_blocks: [BlockNumber; 2] = [1, 2]

const label_magic = "CGJOURN1"
const record_magic = "CGCOMMIT"
const entry_size = 4 + block_size

pub type Area {
  pub readonly room: u32,
  pub readonly device_start: BlockNumber,
  pub readonly device_size: u32,
}
  claim @device_start == log_start + log_blocks(@room)

// Returns none if the journal would leave no block for the device.
pub fn Area.fit(room: u32, disk_size: u32) -> Area? {
  start = log_start + log_blocks(room)
  if start >= disk_size { return none }
  Area { room, device_start: u32(start), device_size: u32(disk_size - start) }
}

pub fn log_blocks(entries: u32) -> Int { (Int(entries) * entry_size).ceil_div(block_size) }

pub fn encode_label(room: u32) -> Block { sealed(label_magic, room, 0, 0) }

// Returns the room, or none if the block isn't a label.
pub fn decode_label(block: Block) -> u32? {
  room = block.load_le32(8)
  if block == encode_label(room) { room } else { none }
}

// A commit writes version 0. Recovery writes later ones, so that it can tell which it wrote last.
pub data Record { entries: u32, checksum: u64, version: u64 = 0 }

// Versions wrap around, since they're only ever compared with their neighbors.
pub fn Record.next(self) -> Record { Record { ..self, version: @version +% 1 } }

pub fn Record.encode(self) -> Block { sealed(record_magic, @entries, @checksum, @version) }

// Returns none for a record that's cleared, torn or damaged.
pub fn Record.decode(block: Block) -> Record? {
  record = Record {
    entries: block.load_le32(8),
    checksum: block.load_le64(12),
    version: block.load_le64(28),
  }

  if block == record.encode() { record } else { none }
}

// The version seeds the seal, so that version 0 is the block from before there were versions.
fn sealed(magic: Str, count: u32, checksum: u64, version: u64) -> Block {
  var block = zero_block
  block[..8].copy_from(magic.bytes)
  block.store_le32(8, count)
  block.store_le64(12, checksum)
  block.store_le64(20, crc.crc64(version, block[..20]))
  block.store_le64(28, version)
  block
}

// The entries follow one another with no gaps, and zeros fill the last block.
pub data Log { entries: u32, bytes: List<u8> }

pub fn Log.of(numbers: [BlockNumber], transaction: Transaction) -> Log {
  claim result.entries == numbers.size
  claim every entry, number in numbers {
    result.target(entry) == number and transaction.blocks.get(number) == result.contents(entry)
  }

  entries = u32(numbers.size)
  var bytes = List.filled(log_blocks(entries) * block_size, u8(0))
  for entry, number in numbers {
    at = entry * entry_size
    bytes.store_le32(at, number)
    bytes[at + 4..at + entry_size].copy_from(transaction.blocks[number])
  }

  Log { entries, bytes }
}

pub fn Log.record(self) -> Record { Record { entries: @entries, checksum: crc.crc64(0, @bytes) } }

// One of the blocks that the log takes on the disk.
pub fn Log.block(self, index: Size) -> Block { block_at(@bytes, index * block_size) }

// The block of the device that an entry overwrites.
pub fn Log.target(self, entry: Size) -> BlockNumber { @bytes.load_le32(entry * entry_size) }

pub fn Log.contents(self, entry: Size) -> Block { block_at(@bytes, entry * entry_size + 4) }

fn block_at(bytes: [u8], at: Int) -> Block {
  var block = zero_block
  block.copy_from(bytes[at..at + block_size])
  block
}
