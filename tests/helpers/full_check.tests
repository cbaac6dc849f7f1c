// The plain version of the guard: it walks a whole volume from its root, rebuilds what the tables
// should hold, and compares. It reads raw bytes and shares no code with the package, on purpose.

import ../../device { read_block }

pub data Broken { why: Text }

// An inode, whether it's a directory, a level and an index.
pub type Position = (Int, Bool, Int, Int)

// A directory, a bucket, a name, and the inode and the kind that the name is for.
pub type Name = (Int, Int, Text, Int, Int)

// Every pointer and every name on a volume.
pub data Structure { pointers: Map<Position, Int> = Map(), names: Set<Name> = Set() }

type Walk {
  block_count: Int,
  inode_count: Int,
  data_start: Int,
  // The inode table as it is on the disk, and the other three as the walk says they should be.
  inode_table: List<u8>,
  inode_bitmap: List<u8>,
  block_bitmap: List<u8>,
  owner_table: List<u8>,
  name_counts: Map<Int, Int> = Map(),
  found: Structure = Structure {},
}

// An inode whose blocks are being walked, and the bucket, inode and kind of each name so far.
type Holder {
  inode: Int,
  is_directory: Bool,
  size: Int,
  entries: Map<Text, (Int, Int, Int)> = Map(),
}

fn demand(holds: Bool, why: Str) {
  if not holds { fail Broken { why } }
}

fn zeros(bytes: Int) -> List<u8> { List.filled(bytes.round_up(1024), u8(0)) }

fn read_bytes(first_block: Int, size: Int) -> List<u8> {
  var bytes = List<u8>()
  for number in 0..size / 1024 { bytes.extend(read_block(u32(first_block + number))) }
  bytes
}

// Fails with Broken unless the device holds a consistent volume of this shape.
pub fn check_whole_volume(block_count: Int, inode_count: Int) {
  _ = walk_whole_volume(block_count, inode_count)
}

// The same, and it returns what it found.
pub fn walk_whole_volume(block_count: Int, inode_count: Int) -> Structure {
  var superblock = zeros(1)
  superblock[..8].copy_from("CGUARD01".bytes)
  superblock.store_le32(8, u32(block_count))
  superblock.store_le32(12, u32(inode_count))
  superblock[16..24].copy_from(read_block(0)[16..24])  // Any count of commits will do.

  inode_bitmap = zeros(inode_count / 8 + 1)
  block_bitmap = zeros(block_count.ceil_div(8))
  owner_table = zeros(block_count * 8)
  before_inodes = 1024 + inode_bitmap.size + block_bitmap.size + owner_table.size
  inode_table = read_bytes(before_inodes / 1024, zeros((inode_count + 1) * 64).size)
  data_start = (before_inodes + inode_table.size) / 1024
  var walk = Walk {
    block_count,
    inode_count,
    data_start,
    inode_table,
    inode_bitmap,
    block_bitmap,
    owner_table,
  }

  walk.visit_name(1, 2, 1)
  for inode in 0..walk.inode_table.size / 64 {
    record = walk.inode_table[inode * 64..inode * 64 + 64]
    if walk.name_counts.get(inode) is some(count) {
      demand(record.load_le16(2) == count, "wrong link count")
    } else {
      demand(record == [u8(0); 64], "an inode can't be reached")
    }
  }

  expected = concat([superblock, walk.inode_bitmap, walk.block_bitmap, walk.owner_table])
  demand(read_bytes(0, before_inodes) == expected, "the tables don't match what's in use")
  walk.found
}

// Kind 1 is a file, and 2 is a directory.
fn Walk.visit_name(edit self, inode: Int, kind: Int, directory: Int) {
  demand(1 <= inode <= @inode_count, "no such inode")
  record = copy @inode_table[inode * 64..inode * 64 + 64]
  demand(record.load_le16(0) == kind, "an entry has the wrong kind")
  @name_counts.increment(inode)
  if @name_counts[inode] > 1 {
    demand(kind == 1, "a directory has two names")
    return
  }

  @inode_bitmap[inode / 8] |= u8(1 << (inode % 8))
  size = record.load_le64(8)
  demand(record.load_le32(4) == if kind == 2 { directory } else { 0 }, "wrong parent")
  demand(size <= if kind == 2 { 0 } else { (9 + 256 + 65_536 + 16_777_216) * 1024 }, "wrong size")

  var holder = Holder { inode, is_directory: kind == 2, size: Int(size) }, index = 0
  for slot in 0..12 {
    level = max(0, slot - 8)
    @visit_block(edit holder, record.load_le32(16 + slot * 4), level, index)
    index += 256.pow(level)
  }

  for name, (bucket, child, child_kind) in holder.entries {
    @found.names.add((inode, bucket, name, child, child_kind))
    @visit_name(child, child_kind, inode)
  }
}

fn Walk.visit_block(edit self, edit holder: Holder, block: Int, level: Int, index: Int) {
  if block == 0 { return }
  demand(@data_start <= block < @block_count, "a pointer leaves the data area")
  demand(@owner_table.load_le64(block * 8) == 0, "a block has two owners")
  demand(holder.is_directory or index * 1024 < holder.size, "a block is past the end of its file")
  @found.pointers[(holder.inode, holder.is_directory, level, index)] = block
  @block_bitmap[block / 8] |= u8(1 << (block % 8))
  @owner_table.store_le32(block * 8, u32(holder.inode))
  @owner_table.store_le32(
    block * 8 + 4,
    u32(index + (level << 29) + (Int(holder.is_directory) << 31)),
  )

  bytes = read_block(u32(block))
  if level > 0 {
    step = 256.pow(level - 1)
    for slot in 0..256 {
      pointer = bytes.load_le32(slot * 4)
      if pointer != 0 {
        @visit_block(edit holder, pointer, level - 1, index + slot * step)
      }
    }
  } else if holder.is_directory {
    holder.read_entries(bytes, index)
  }
}

fn Holder.read_entries(edit self, bucket: [u8], index: Int) {
  var rest = bucket
  while rest != [u8(0); 1024][..rest.size] {
    demand(rest.size >= 6 and rest.size >= 6 + Int(rest[5]), "an entry is cut off")
    end = 6 + Int(rest[5])
    name = rest[6..end].utf8() else fail Broken { why: "a name isn't text" }
    demand(not ["", ".", ".."].has(name) and not name.has('/') and not name.has(0), "a bad name")
    demand(rest[4] == 1 or rest[4] == 2, "an entry has no kind")
    demand(not @entries.has(name), "a name is there twice")
    demand(may_hold(index, name), "a name is in the wrong bucket")
    @entries[name] = (index, rest.load_le32(0), rest[4])
    rest = rest[end..]
  }
}

fn may_hold(index: Int, name: Str) -> Bool {
  var hash = 2_166_136_261
  for byte in name.bytes { hash = (hash ^ Int(byte)) * 16_777_619 % (1 << 32) }

  var column = index, width = 1
  while column >= width {
    column -= width
    width *= 4
  }

  width <= 4.pow(11) and (hash ^ (hash >> 16)) % width == column
}
