// Inodes, the trees of blocks under them, and the owner table's entries.

pub module

import ./device { BlockNumber, block_size }
import ./layout { InodeNumber, inode_size }

pub const direct_pointers = 9

// The direct pointers are followed by a single, a double and a triple indirect one.
pub const inode_pointers = direct_pointers + 3
pub const pointers_per_block = block_size / 4

pub const max_file_blocks: Int = direct_pointers + span(1) + span(2) + span(3)
pub const max_file_size: Int = max_file_blocks * block_size

// A pointer that's 0 leads nowhere. In a file, that leaves a hole, which reads as zeros.
pub const no_block: BlockNumber = 0

pub type Kind = free | file | directory

// On disk: kind (2 bytes), links (2), parent (4), size (8) and the pointers (4 each).
pub data Inode {
  kind: Kind = :free,
  // How many names it has. A directory has exactly one, and the superblock counts as the root's.
  links: u16 = 0,
  // Only for a directory: the one that holds its name. The root is its own parent.
  parent: InodeNumber = 0,
  // Only for a file, in bytes.
  size: Size = 0,
  pointers: [BlockNumber; inode_pointers] = [no_block; inode_pointers],
}

pub table InodeFlaw   | description: Str {
  unknown_kind        | "has an unknown kind"
  too_large           | "is larger than a file can be"
  not_cleared         | "is free but wasn't cleared"
  file_with_parent    | "is a file with a parent"
  directory_with_size | "is a directory with a size"
}

pub fn Inode.decode(bytes: [u8]) -> Inode fails InodeFlaw {
  require bytes.size == inode_size

  kind = Kind.all.get(bytes.load_le16(0)) else fail InodeFlaw.unknown_kind
  size = bytes.load_le64(8)
  if size > max_file_size { fail InodeFlaw.too_large }

  var inode = Inode { kind, links: bytes.load_le16(2), parent: bytes.load_le32(4), size: Int(size) }
  for slot in 0..inode_pointers { inode.pointers[slot] = bytes.load_le32(16 + 4 * slot) }
  match kind {
    :free => if inode != Inode {} { fail InodeFlaw.not_cleared }
    :file => if inode.parent != 0 { fail InodeFlaw.file_with_parent }
    :directory => if inode.size != 0 { fail InodeFlaw.directory_with_size }
  }

  inode
}

pub fn Inode.encode(self) -> [u8; inode_size] {
  var bytes = [u8(0); inode_size]
  bytes.store_le16(0, u16(Int(@kind)))
  bytes.store_le16(2, @links)
  bytes.store_le32(4, @parent)
  bytes.store_le64(8, u64(@size))
  for slot, pointer in @pointers { bytes.store_le32(16 + 4 * slot, pointer) }
  bytes
}

// How many blocks a file's size reaches into. It has no pointers past those.
pub fn Inode.block_count(self) -> Int { @size.ceil_div(block_size) }

// A block at level 0 holds contents, and one at a higher level holds pointers to the level below.
pub type Level = Int where 0 <= it <= 3

// How many of a file's blocks are under one block at this level.
pub fn span(level: Level) -> Int { 1 << (8 * level) }

// A position in an inode's tree, which is to say one pointer. The owner table holds one for each
// allocated block. That's how the guard tells an indirect or directory block from a file's bytes
// without looking for what points to it.
pub data Owner {
  inode: InodeNumber,
  is_directory: Bool,
  level: Level,
  // The first of the file's blocks that's at or under this position.
  index: Size,
}

// The position of one of an inode's own pointers.
pub fn Owner.in_inode(inode: InodeNumber, kind: Kind, slot: Int) -> Owner {
  require 0 <= slot < inode_pointers

  level = max(slot - direct_pointers + 1, 0)
  Owner { inode, is_directory: kind == :directory, level, index: first_indexes[slot] }
}

const first_indexes = [0, 1, 2, 3, 4, 5, 6, 7, 8, 9, 9 + span(1), 9 + span(1) + span(2)]

// Which of an inode's own pointers leads to this block of the file.
pub fn inode_slot(index: Int) -> Int {
  require 0 <= index < max_file_blocks

  first_indexes.partition_point(first => first <= index) - 1
}

// The position of one of the pointers in this owner's indirect block.
pub fn Owner.child(self, slot: Int) -> Owner {
  require @level > 0, 0 <= slot < pointers_per_block

  Owner { ..self, level: @level - 1, index: @index + slot * span(@level - 1) }
}

// Which pointer in this owner's indirect block leads to this block of the file.
pub fn Owner.slot_toward(self, index: Int) -> Int {
  require @level > 0, @index <= index < @end()

  (index - @index) / span(@level - 1)
}

// The first of the file's blocks that comes after all those under this position.
pub fn Owner.end(self) -> Int { @index + span(@level) }

// Whether the block here holds pointers or names, and not a file's bytes.
pub fn Owner.is_bookkeeping(self) -> Bool { @level > 0 or @is_directory }

const index_limit = 1 << 29

// From the lowest bit: the inode (32 bits), index (29), level (2) and is_directory (1). A free
// block's entry is 0.
pub fn decode_owner(entry: u64) -> Owner? {
  if entry == 0 { return none }
  Owner {
    inode: u32.wrap(entry),
    is_directory: (entry >> 63) == 1,
    level: Int((entry >> 61) & 3),
    index: Int(entry >> 32) % index_limit,
  }
}

pub fn encode_owner(owner: Owner?) -> u64 {
  require (owner?.index else 0) < index_limit

  held = owner else return 0
  u64(held.inode)
    | (u64(held.index) << 32)
    | (u64(held.level) << 61)
    | (u64(Int(held.is_directory)) << 63)
}

pub Owner is Shown {
  fn text(self) -> Text {
    holder = if @is_directory { "directory" } else { "file" }
    if @level == 0 { return "{holder} {@inode} (block {@index})" }
    "{holder} {@inode} (the indirect block for {@index} to {@end() - 1})"
  }
}
