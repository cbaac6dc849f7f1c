// A disk and a transaction as plain maps, for claims to talk about. None of this runs.

import ../device { Block, BlockNumber, Device, Transaction, zero_block }
import ../inodes { Inode, Owner, decode_owner }
import ../layout { InodeNumber, Layout, Table, inode_size }
import ./versions { Side }

// A claim about every model whose disk agrees with the device's answers covers the real disk too.
pub data Model { layout: Layout, disk: Map<BlockNumber, Block>, written: Map<BlockNumber, Block> }

// Whether the model has this layout and transaction, and each read so far gave what its disk holds.
pub spec fn Model.describes(self, layout: Layout, transaction: Transaction) -> Bool {
  identical(@layout, layout)
    and identical(@written, transaction.blocks)
    and every Device.read(number) returned answer {
      if answer is :ok(contents) { contents == @block(:before, number) }
    }
}

pub spec fn Model.block(self, side: Side, number: BlockNumber) -> Block {
  if side == :after and @written.get(number) is some(contents) { return contents }
  @disk.get(number) else zero_block
}

pub spec fn Model.is_set(self, side: Side, bitmap: Table, number: u32) -> Bool {
  opaque
  spot = @layout.spot(bitmap, number)
  (@block(side, spot.block)[spot.at] & spot.mask) != 0
}

pub spec fn Model.owner(self, side: Side, block: BlockNumber) -> Owner? {
  opaque
  spot = @layout.spot(:owners, block)
  decode_owner(@block(side, spot.block).load_le64(spot.at))
}

pub spec fn Model.record(self, side: Side, number: InodeNumber) -> [u8] {
  spot = @layout.spot(:inodes, number)
  @block(side, spot.block)[spot.at..spot.at + inode_size]
}

// A check that meets a malformed record refuses or fails, so it doesn't matter what that gives
// here.
pub spec fn Model.inode(self, side: Side, number: InodeNumber) -> Inode {
  opaque
  Inode.decode(@record(side, number)) catch _ { Inode {} }
}

// Whether the transaction changes this block's or inode's entry in a table.
pub spec fn Model.changes_entry(self, table: Table, number: u32) -> Bool {
  opaque
  @layout.has_entry(table, number) and match table {
    :inode_bitmap | :block_bitmap =>
      @is_set(:before, table, number) != @is_set(:after, table, number)
    :owners => @owner(:before, number) != @owner(:after, number)
    :inodes => @record(:before, number) != @record(:after, number)
  }
}
