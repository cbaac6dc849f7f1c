// Compares the old and new versions of a transaction's blocks, and says what changed in them.

import ../changes { BitChange, Changes, InodeChange, OwnerChange }
import ../device { Block, BlockNumber, block_size }
import ../inodes { Inode, decode_owner }
import ../layout { Layout, Table, inode_size, owner_size }
import ../violation { Violation }
import ./trees { compare_trees }
import ./versions { Versions }

// If there are violations, some of the transaction made no sense, and the changes leave that out.
pub data Decoded { changes: Changes = Changes {}, violations: List<Violation> = [] }

pub fn decode(edit versions: Versions) -> Decoded {
  // Sorting is what makes the order of arrival irrelevant, to the explanations too.
  var numbers = versions.transaction.blocks.keys()
  numbers.sort()

  var decoded = Decoded {}, in_data_area = List<BlockNumber>()
  for number in numbers {
    match versions.layout.region(number) {
      :outside => decoded.violations.push(:block(number, :outside_volume))
      :superblock => if versions.transaction.blocks[number] != versions.layout.superblock() {
        decoded.violations.push(:block(number, :superblock_changed))
      }
      :table(table, first) => {
        before = versions.block(:before, number)
        after = versions.transaction.blocks[number]
        match table {
          :inode_bitmap | :block_bitmap =>
            decoded.compare_bits(versions.layout, table, first, before, after)
          :owners => decoded.compare_owners(versions.layout, first, before, after)
          :inodes => decoded.compare_inodes(edit versions, first, before, after)
        }
      }
      :data_area => in_data_area.push(number)
    }
  }

  compare_trees(edit versions, in_data_area, decoded)
}

fn Decoded.compare_bits(
  edit self,
  layout: Layout,
  bitmap: Table,
  first: Int,
  before: Block,
  after: Block,
) {
  for at in 0..block_size by 8 {
    word = after.load_le64(at)
    var flipped = before.load_le64(at) ^ word
    while flipped != 0 {
      decreases flipped

      bit = flipped.trailing_zeros()
      flipped &= flipped - 1
      change = BitChange { number: u32(first + at * 8 + bit), is_set: ((word >> bit) & 1) == 1 }
      if bitmap == :block_bitmap {
        if layout.is_data(change.number) {
          @changes.block_bits.push(change)
        } else {
          @violations.push(:block(change.number, :reserved))
        }
      } else if layout.has_inode(change.number) {
        @changes.inode_bits.push(change)
      } else {
        @violations.push(:inode(change.number, :reserved))
      }
    }
  }
}

fn Decoded.compare_owners(edit self, layout: Layout, first: Int, before: Block, after: Block) {
  for at in 0..block_size by owner_size {
    (was, now) = (before.load_le64(at), after.load_le64(at))
    if was == now { continue }
    block = u32(first + at / owner_size)
    if layout.is_data(block) {
      @changes.owners.push(OwnerChange {
        block,
        before: decode_owner(was),
        after: decode_owner(now),
      })
    } else {
      @violations.push(:block(block, :reserved))
    }
  }
}

fn Decoded.compare_inodes(
  edit self,
  edit versions: Versions,
  first: Int,
  before: Block,
  after: Block,
) {
  for at in 0..block_size by inode_size {
    record = after[at..at + inode_size]
    if record == before[at..at + inode_size] { continue }
    number = u32(first + at / inode_size)
    if not versions.layout.has_inode(number) {
      @violations.push(:inode(number, :reserved))
      continue
    }

    inode = Inode.decode(record) catch flaw {
      @violations.push(:inode(number, :malformed(flaw)))
      continue
    }

    @changes.inodes.push(InodeChange {
      number,
      before: versions.inode(:before, number),
      after: inode,
    })
  }
}
