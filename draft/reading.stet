// Reading through a draft.
//
// An edit has to keep each block that it reads from the disk, so that its commit is out of date if
// one has changed. It reads by `kept_block` and `kept_inode`. `block` and `inode` keep nothing.
// The functions that only pass a block along are `inline`, which saves copying it.

part of draft

pub fn Draft.block(self, number: BlockNumber) -> Block fails DiskError uses Device.read {
  @pending.blocks.get(number) else read_block(number)
}

pub fn Draft.inode(self, number: InodeNumber) -> Inode fails DiskError uses Device.read {
  var source = @unkept()
  source.fetch_inode(number)
}

// This is the one place that adds to `reads`.
internal inline fn Draft.kept_block(edit self, number: BlockNumber) -> Block {
  @pending.blocks.get(number) else @reads.read(number)
}

internal fn Draft.kept_inode(edit self, number: InodeNumber) -> Inode { @fetch_inode(number) }

// What a lookup reads from. Lookups serve both the operations and the calls that can't edit their
// mount, so the caller chooses: a draft keeps what's fetched, and `draft.unkept()` doesn't.
internal trait Source {
  layout(self) -> read Layout
  fetch_block(edit self, number: BlockNumber) -> Block fails DiskError
}

internal fn Source.fetch_inode(edit self, number: InodeNumber) -> Inode {
  spot = @layout().spot(:inodes, number)
  if not @layout().has_inode(number) { fail DiskError.damaged(spot.block) }
  block = @fetch_block(spot.block)
  Inode.decode(block[spot.at..spot.at + inode_size]) catch _ { fail DiskError.damaged(spot.block) }
}

pub Draft is Source {
  fn layout(self) -> read Layout { @layout }
  inline fn fetch_block(edit self, number: BlockNumber) -> Block uses device.Device {
    @kept_block(number)
  }
}

internal type Unkept { draft: read Draft }

internal fn Draft.unkept(self) -> Unkept { Unkept { draft: self } }

pub Unkept is Source {
  fn layout(self) -> read Layout { @draft.layout }
  inline fn fetch_block(edit self, number: BlockNumber) -> Block uses device.Device {
    @draft.block(number)
  }
}
