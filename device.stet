// Blocks, transactions, and the device that stores them.

pub module

pub const block_size = 1024

pub type Block = [u8; block_size]
pub type BlockNumber = u32

pub const zero_block: Block = [0; block_size]

// The new contents of some blocks, which reach the disk together or not at all.
pub data Transaction { blocks: Map<BlockNumber, Block> = Map() }

// Adds a block. Blocks may arrive in any order, and a second write of one replaces the first.
pub fn Transaction.write(edit self, number: BlockNumber, contents: Block) {
  @blocks[number] = contents
}

// What lies under the guard: a journal and its disk, or a MemoryDisk.
pub port Device {
  block_count() readonly -> u32
  read(number: BlockNumber) within forever -> ok(Block) | failed

  // Has to store all of the transaction or none of it, even if it fails or the power does. A device
  // that limits a transaction's size answers `no_room`, with the blocks of room that this one needs
  // and those that there are, and stores none of it.
  commit(transaction: Transaction) keeps within forever -> done | failed | no_room(Size, Size)
}

// After `commit_failed`, the device may hold either all of the transaction or none of it. `damaged`
// means that what's on the disk was already broken, in that block or in something that leads to it.
// `other_volume` means that the superblock no longer has the layout that the guard was opened with.
// `out_of_date` means that another commit got in first, so the operations have to be done again.
// `no_room` has the room that the transaction needs, and then the room that the journal has.
pub type DiskError =
  | read_failed(BlockNumber)
  | commit_failed
  | damaged(BlockNumber)
  | other_volume
  | out_of_date
  | no_room(Size, Size)

pub DiskError is Shown {
  fn text(self) -> Text {
    match self {
      :read_failed(number) => "the device couldn't read block {number}"
      :commit_failed => "the device didn't confirm the commit"
      :damaged(number) => "the volume is already damaged, at block {number}"
      :other_volume => "the device no longer holds the volume that was opened"
      :out_of_date => "the volume has changed since these operations began"
      :no_room(needed, room) =>
        "the transaction needs room for {needed} blocks, and the journal has {room}"
    }
  }
}

pub fn read_block(number: BlockNumber) -> Block fails DiskError uses Device.read {
  :ok(contents) = Device.read(number) else fail DiskError.read_failed(number)
  contents
}

// Gives the device a transaction, with no check.
internal fn store(transaction: Transaction) fails DiskError uses Device.commit {
  match Device.commit(transaction) {
    :done => {}
    :no_room(needed, room) => fail DiskError.no_room(needed, room)
    else => fail DiskError.commit_failed
  }
}

// A device in memory. Blocks of zeros take no space, so a large volume is cheap until it's filled.
pub type MemoryDisk { size: u32, blocks: Map<BlockNumber, Block> }

pub MemoryDisk is Equal

pub fn MemoryDisk.new(block_count: u32) -> MemoryDisk {
  MemoryDisk { size: block_count, blocks: Map() }
}

pub MemoryDisk is Device {
  fn block_count(self) -> u32 { @size }

  fn read(self, number: BlockNumber) -> Device.read {
    if number >= @size { return :failed }
    :ok(@blocks.get(number) else zero_block)
  }

  fn commit(edit self, transaction: Transaction) -> Device.commit {
    if transaction.blocks.any((number, _) => number >= @size) { return :failed }
    for number, contents in transaction.blocks {
      if contents == zero_block { @blocks.swap_remove(number) } else { @blocks[number] = contents }
    }

    :done
  }
}
