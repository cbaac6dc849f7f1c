// The raw edits that allocate and free blocks and inodes.

part of draft

// Where a search of a bitmap may begin or end.
internal type Bound = Int where 0 <= it <= 1 << 32

// Returns a block of zeros, which is recorded as this owner's. The caller sets the pointer to it.
pub fn Draft.allocate_block(edit self, owner: Owner) -> BlockNumber fails FileError | DiskError
    uses Device.read {
  found = @take_clear(:block_bitmap, @layout.data_start, @layout.block_count, @next_block)
  block = found else fail FileError.no_blocks
  @set_owner(block, owner)
  @set_block(block, zero_block)
  @next_block = Int(block) + 1
  block
}

pub fn Draft.free_block(edit self, block: BlockNumber) fails DiskError uses Device.read {
  @set_bit(:block_bitmap, block, false)
  @set_owner(block, none)
  @next_block = min(@next_block, block)
}

pub fn Draft.allocate_inode(edit self, inode: Inode) -> InodeNumber fails FileError | DiskError
    uses Device.read {
  found = @take_clear(:inode_bitmap, root, Int(@layout.inode_count) + 1, @next_inode)
  number = found else fail FileError.no_inodes
  @set_inode(number, inode)
  @next_inode = Int(number) + 1
  number
}

pub fn Draft.free_inode(edit self, number: InodeNumber) fails DiskError uses Device.read {
  @set_bit(:inode_bitmap, number, false)
  @set_inode(number, Inode {})
  @next_inode = min(@next_inode, number)
}

// Finds a clear bit in `first..end`, beginning at the hint, and sets it.
fn Draft.take_clear(edit self, bitmap: Table, first: Bound, end: Bound, hint: Bound) -> u32? {
  middle = max(first, hint)
  @editing((edit draft) => {
    found = draft.first_clear(bitmap, middle, end) else draft.first_clear(bitmap, first, middle)
    if found is some(number) { draft.set_bit(bitmap, number, true) }
    found
  })
}

fn Draft.first_clear(edit self, bitmap: Table, from: Bound, end: Bound) -> u32? {
  var number: Int = from
  while number < end {
    decreases end - number

    spot = @layout.spot(bitmap, u32(number))
    block = @kept_block(spot.block)
    for at in spot.at - spot.at % 8..block_size by 8 {
      clear = ~block.load_le64(at) >> (number % 64)
      if clear != 0 {
        found = number + clear.trailing_zeros()
        return if found < end { u32(found) } else { none }
      }

      number += 64 - number % 64
    }
  }

  none
}
