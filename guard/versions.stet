// The volume as it is on the disk, and as a transaction would leave it.

import ../device { Block, BlockNumber, DiskError, Transaction, read_block }
import ../inodes { Inode, Owner, decode_owner }
import ../layout { InodeNumber, Layout, Table, inode_size }
import ./model { Model }

pub type Side = before | after

// Reads each block from the device at most once. It lasts for one check, so it's never stale.
pub type Versions {
  pub readonly layout: Layout,
  pub readonly transaction: read Transaction,
  stored: Map<BlockNumber, Block>,
}

pub fn Versions.new(layout: Layout, transaction: read Transaction) -> Versions {
  Versions { layout, transaction, stored: Map() }
}

// Whether the model describes this check, and the blocks that are kept here are as on its disk.
pub spec fn Versions.shows(self, model: Model) -> Bool {
  model.describes(@layout, @transaction)
    and every number, contents in @stored { contents == model.block(:before, number) }
}

// Calls `look` with a block, without copying it.
pub fn Versions.inspect<T: Owned, E>(
  edit self,
  side: Side,
  number: BlockNumber,
  look: fn(Block) -> T fails E,
) -> T fails DiskError | E {
  if side == :after and @transaction.blocks.get(number) is some(written) { return look(written) }
  look(@stored.get_or_insert_by(number, () => read_block(number)))
}

pub fn Versions.block(edit self, side: Side, number: BlockNumber) -> Block {
  claim every model: Model {
    if succeeds and (old self).shows(model) {
      @shows(model) and result == model.block(side, number)
    }
  }

  @inspect(side, number, block => block)
}

pub fn Versions.is_set(edit self, side: Side, bitmap: Table, number: u32) -> Bool {
  claim every model: Model {
    if succeeds and (old self).shows(model) {
      @shows(model) and result == model.is_set(side, bitmap, number)
    }
  }

  spot = @layout.spot(bitmap, number)
  @inspect(side, spot.block, block => (block[spot.at] & spot.mask) != 0)
}

pub fn Versions.owner(edit self, side: Side, block: BlockNumber) -> Owner? {
  claim every model: Model {
    if succeeds and (old self).shows(model) { @shows(model) and result == model.owner(side, block) }
  }

  spot = @layout.spot(:owners, block)
  decode_owner(@inspect(side, spot.block, entries => entries.load_le64(spot.at)))
}

// Decoding refuses a transaction that writes a malformed inode, so one that's met here was on the
// disk already.
pub fn Versions.inode(edit self, side: Side, number: InodeNumber) -> Inode {
  claim if succeeds { @layout.has_inode(number) }
  claim every model: Model {
    if succeeds and (old self).shows(model) {
      @shows(model) and result == model.inode(side, number)
    }
  }

  spot = @layout.spot(:inodes, number)
  if not @layout.has_inode(number) { fail DiskError.damaged(spot.block) }
  @inspect(side, spot.block, block => {
    Inode.decode(block[spot.at..spot.at + inode_size]) catch _ {
      fail DiskError.damaged(spot.block)
    }
  })
}
