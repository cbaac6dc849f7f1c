// Where things are on a volume. Its regions come in this order, and its numbers are little-endian:
//
//   superblock     block 0, which holds the counts of blocks, inodes and commits
//   inode bitmap   a bit for each inode
//   block bitmap   a bit for each block
//   owner table    8 bytes for each block, which say what points to it
//   inode table    64 bytes for each inode
//   data area      files, directories and indirect blocks
//
// Inode 0 and the blocks before the data area can't be allocated, and their entries stay zero.

pub module

import ./device { Block, BlockNumber, Device, DiskError, block_size, read_block, zero_block }

pub type InodeNumber = u32

// Goes up with each commit of a mount, and is the only part of a superblock that ever changes. It
// wraps around, since a format carries it on from whatever the device held.
pub type CommitCount = u64

pub const root: InodeNumber = 1
pub const owner_size = 8
pub const inode_size = 64

const magic = "CGUARD01"
const bits_per_block = block_size * 8

// The four tables, and how many bits each entry takes.
pub table Table | entry_bits: Int {
  inode_bitmap  | 1
  block_bitmap  | 1
  owners        | owner_size * 8
  inodes        | inode_size * 8
}

// A block of a table also says which entry it begins with.
pub type Region = superblock | table(Table, Int) | data_area | outside

// Where an entry is. `at` is a byte in the block, and `mask` picks a bitmap's bit out of that byte.
pub data Spot { block: BlockNumber, at: Int, mask: u8 }

pub type Layout {
  pub readonly block_count: u32,
  pub readonly inode_count: u32,
  starts: [Int; 4],
  pub readonly data_start: BlockNumber,
}
  // The regions follow one another, and each table has just the blocks that its entries need.
  claim @starts[0] == 1
  claim @starts[1] == @starts[0] + (Int(@inode_count) + 1).ceil_div(8192)
  claim @starts[2] == @starts[1] + Int(@block_count).ceil_div(8192)
  claim @starts[3] == @starts[2] + Int(@block_count).ceil_div(128)
  claim @data_start == @starts[3] + (Int(@inode_count) + 1).ceil_div(16)
  claim @data_start < @block_count

pub Layout is Equal

pub type LayoutError = too_small | not_a_volume

pub LayoutError is Shown {
  fn text(self) -> Text {
    match self {
      :too_small => "a volume needs an inode, and room for its tables and some data"
      :not_a_volume => "the device doesn't hold a volume"
    }
  }
}

pub fn Layout.new(block_count: u32, inode_count: u32) -> Layout fails LayoutError {
  var starts = [0; 4], next = 1
  for table in Table.all {
    entries = match table {
      :inode_bitmap | :inodes => Int(inode_count) + 1
      :block_bitmap | :owners => Int(block_count)
    }

    starts[Int(table)] = next
    next += (entries * table.entry_bits).ceil_div(bits_per_block)
  }

  if inode_count == 0 or next >= block_count { fail LayoutError.too_small }
  Layout { block_count, inode_count, starts, data_start: u32(next) }
}

// Reads the layout from the device's superblock.
pub fn Layout.load() -> Layout fails LayoutError | DiskError uses Device.read, Device.block_count {
  Layout.decode(read_block(0), Device.block_count()) else fail LayoutError.not_a_volume
}

// Returns none unless the block is the superblock of a volume that fits a device of this size.
internal fn Layout.decode(block: Block, device_size: u32) -> Layout? {
  layout = Layout.new(block.load_le32(8), block.load_le32(12)) catch _ { return none }
  if layout.has_superblock(block) and layout.block_count <= device_size { layout } else { none }
}

pub fn Layout.superblock(self, commits: CommitCount = 0) -> Block {
  claim commit_count(result) == commits

  var block = cleared_superblock(commits)
  block[..8].copy_from(magic.bytes)
  block.store_le32(8, @block_count)
  block.store_le32(12, @inode_count)
  block
}

// What block 0 holds during a format. It keeps the count, but can't be mounted.
internal fn cleared_superblock(commits: CommitCount) -> Block {
  var block = zero_block
  block.store_le64(16, commits)
  block
}

// Whether this is the superblock of a volume with this layout, after any number of commits.
pub fn Layout.has_superblock(self, block: Block) -> Bool {
  block == @superblock(commit_count(block))
}

pub fn commit_count(superblock: Block) -> CommitCount { superblock.load_le64(16) }

pub fn read_commit_count() -> CommitCount fails DiskError uses Device.read {
  commit_count(read_block(0))
}

pub fn Layout.is_data(self, block: BlockNumber) -> Bool { @data_start <= block < @block_count }

pub fn Layout.has_inode(self, inode: InodeNumber) -> Bool { 1 <= inode <= @inode_count }

pub fn Layout.region(self, block: BlockNumber) -> Region {
  if block >= @block_count { return :outside }
  if block >= @data_start { return :data_area }
  for table in reverse Table.all {
    start = @starts[Int(table)]
    if block >= start {
      return :table(table, (block - start) * bits_per_block / table.entry_bits)
    }
  }

  :superblock
}

pub spec fn Table.entries_per_block(self) -> Int { bits_per_block / @entry_bits }

pub spec fn Layout.has_entry(self, table: Table, number: u32) -> Bool {
  match table {
    :inode_bitmap | :inodes => number <= @inode_count
    :block_bitmap | :owners => number < @block_count
  }
}

// Finds the entry for a block or an inode of this volume.
pub fn Layout.spot(self, table: Table, number: u32) -> Spot {
  claim never panics

  // `region` agrees on which table the entry's block is in, and on which entry that is.
  claim if @has_entry(table, number) {
    @region(result.block) is :table(found, first)
      and found == table
      and first == number - number % table.entries_per_block()
  }

  bit = Int(number) * table.entry_bits
  Spot {
    block: u32(@starts[Int(table)] + bit / bits_per_block),
    at: bit % bits_per_block / 8,
    mask: u8(1 << (bit % 8)),
  }
}
