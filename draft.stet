// The file system's view of a volume: the disk, with a pending transaction laid over it.
//
// These are the raw edits that the file system's operations are made of. Nothing here keeps the
// volume consistent, so they're also the way to plant a bug for the guard to find. The guard
// doesn't read through this module, so that a mistake here can't fool it as well.

pub module

part draft/reading

import ./device {
  Block, BlockNumber, Device, DiskError, Transaction, block_size, read_block, zero_block,
}
import ./file_error { FileError }
import ./inodes { Inode, Owner, encode_owner }
import ./layout { CommitCount, InodeNumber, Layout, Table, inode_size, read_commit_count, root }
import ./reads { Reads }

pub type Draft {
  pub readonly layout: Layout,
  pub pending: Transaction = Transaction {},
  // The volume's count of commits, from just before the first edit in `pending` read anything.
  pub readonly since: CommitCount? = none,
  // What the edits have read from the disk since then.
  internal reads: Reads = Reads.new(),
  is_editing: Bool = false,
  // The way back to the caller's checkpoint. It's none if that's an empty transaction.
  to_checkpoint: Undo? = none,
  // The way back to the start of the operation that's running, if one is.
  to_operation: Undo? = none,
  // Where the next searches of the bitmaps begin. They wrap around, so these are only hints.
  internal next_block: Bound = 0,
  internal next_inode: Bound = 0,
}

// What the pending transaction held at some point, for each block that has been written since.
type Undo { earlier: Map<BlockNumber, Block?> = Map() }

fn Undo.note(edit self, pending: Transaction, number: BlockNumber) {
  if not @earlier.has(number) { @earlier[number] = pending.blocks.get(number) }
}

fn Undo.restore(edit self, edit pending: Transaction) {
  for number, earlier in replace(edit @earlier, Map()) {
    if earlier is some(contents) {
      pending.write(number, contents)
    } else {
      pending.blocks.swap_remove(number)
    }
  }
}

// Where a search of a bitmap may begin or end.
internal type Bound = Int where 0 <= it <= 1 << 32

pub fn Draft.new(layout: Layout) -> Draft { Draft { layout } }

// Runs an edit, which may be made of others. If it's the first of a transaction, it sets `since`.
fn Draft.editing<T: Owned, E>(edit self, change: fn(edit Draft) -> T fails E) -> T
    fails DiskError | E {
  has_begun = @since is not none and not @pending.blocks.is_empty()
  if has_begun or @is_editing { return change(edit self) }

  @since = read_commit_count()
  @reads = Reads.new()
  @is_editing = true
  outcome = change(edit self) catch problem {
    @is_editing = false
    fail problem
  }

  @is_editing = false
  outcome
}

// Runs an operation of the file system, and undoes it if it fails. Half of one would be refused,
// and would take the rest of the transaction with it.
internal fn Draft.all_or_nothing<E>(edit self, operation: fn(edit Draft) fails E)
    fails DiskError | E {
  // Whatever an operation reads is kept, apart from the count of commits.
  claim never uses Device.read except [Reads.read, read_commit_count]

  @editing((edit draft) => {
    draft.to_operation = Undo {}
    operation(edit draft) catch problem {
      if edit draft.to_operation is some(undo) { undo.restore(edit draft.pending) }
      draft.to_operation = none
      fail problem
    }

    draft.to_operation = none
  })
}

// Marks the state that `roll_back` returns to, in place of any earlier mark.
pub fn Draft.checkpoint(edit self) {
  @to_checkpoint = if @pending.blocks.is_empty() { none } else { Undo {} }
}

// Undoes every operation and raw edit since the checkpoint, which stays where it is. With no
// checkpoint in this transaction, it leaves nothing pending.
pub fn Draft.roll_back(edit self) {
  if edit @to_checkpoint is some(undo) {
    undo.restore(edit @pending)
  } else {
    @pending = Transaction {}
  }
}

// Hands over the pending transaction, and begins an empty one.
pub fn Draft.take_pending(edit self) -> Transaction {
  @to_checkpoint = none
  @since = none
  @reads = Reads.new()
  replace(edit @pending, Transaction {})
}

pub fn Draft.set_block(edit self, number: BlockNumber, contents: Block) fails DiskError
    uses Device.read {
  @editing((edit draft) => {
    if edit draft.to_checkpoint is some(undo) { undo.note(draft.pending, number) }
    if edit draft.to_operation is some(undo) { undo.note(draft.pending, number) }
    draft.pending.write(number, contents)
  })
}

// Overwrites part of a block.
pub fn Draft.patch(edit self, number: BlockNumber, at: Size, bytes: [u8]) fails DiskError
    uses Device.read {
  require at + bytes.size <= block_size

  @editing((edit draft) => {
    var contents = draft.kept_block(number)
    contents[at..at + bytes.size].copy_from(bytes)
    draft.set_block(number, contents)
  })
}

pub fn Draft.set_inode(edit self, number: InodeNumber, inode: Inode) fails DiskError
    uses Device.read {
  spot = @layout.spot(:inodes, number)
  @patch(spot.block, spot.at, inode.encode())
}

pub fn Draft.set_owner(edit self, block: BlockNumber, owner: Owner?) fails DiskError
    uses Device.read {
  spot = @layout.spot(:owners, block)
  @patch(spot.block, spot.at, encode_owner(owner).le_bytes())
}

pub fn Draft.set_bit(edit self, bitmap: Table, number: u32, is_set: Bool) fails DiskError
    uses Device.read {
  require bitmap.entry_bits == 1

  spot = @layout.spot(bitmap, number)
  @editing((edit draft) => {
    byte = draft.kept_block(spot.block)[spot.at]
    draft.patch(spot.block, spot.at, [if is_set { byte | spot.mask } else { byte & ~spot.mask }])
  })
}

// Returns a block of zeros, which is recorded as this owner's. The caller sets the pointer to it.
pub fn Draft.allocate_block(edit self, owner: Owner) -> BlockNumber fails FileError | DiskError
    uses Device.read {
  found = @take_clear(:block_bitmap, @layout.data_start, @layout.block_count, @next_block)
  block = found else fail FileError.no_blocks
  @set_owner(block, owner)
  @set_block(block, zero_block)
  @next_block = Int(block) + 1
  block
}

pub fn Draft.free_block(edit self, block: BlockNumber) fails DiskError uses Device.read {
  @set_bit(:block_bitmap, block, false)
  @set_owner(block, none)
  @next_block = min(@next_block, block)
}

pub fn Draft.allocate_inode(edit self, inode: Inode) -> InodeNumber fails FileError | DiskError
    uses Device.read {
  found = @take_clear(:inode_bitmap, root, Int(@layout.inode_count) + 1, @next_inode)
  number = found else fail FileError.no_inodes
  @set_inode(number, inode)
  @next_inode = Int(number) + 1
  number
}

pub fn Draft.free_inode(edit self, number: InodeNumber) fails DiskError uses Device.read {
  @set_bit(:inode_bitmap, number, false)
  @set_inode(number, Inode {})
  @next_inode = min(@next_inode, number)
}

// Finds a clear bit in `first..end`, beginning at the hint, and sets it.
fn Draft.take_clear(edit self, bitmap: Table, first: Bound, end: Bound, hint: Bound) -> u32? {
  middle = max(first, hint)
  @editing((edit draft) => {
    found = draft.first_clear(bitmap, middle, end) else draft.first_clear(bitmap, first, middle)
    if found is some(number) { draft.set_bit(bitmap, number, true) }
    found
  })
}

fn Draft.first_clear(edit self, bitmap: Table, from: Bound, end: Bound) -> u32? {
  var number: Int = from
  while number < end {
    decreases end - number

    spot = @layout.spot(bitmap, u32(number))
    block = @kept_block(spot.block)
    for at in spot.at - spot.at % 8..block_size by 8 {
      clear = ~block.load_le64(at) >> (number % 64)
      if clear != 0 {
        found = number + clear.trailing_zeros()
        return if found < end { u32(found) } else { none }
      }

      number += 64 - number % 64
    }
  }

  none
}
