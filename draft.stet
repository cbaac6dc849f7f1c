// The file system's view of a volume: the disk, with a pending transaction laid over it.
//
// The file system's operations are made of a draft's raw edits. Nothing here keeps the volume
// consistent, so those are also the way to plant a bug for the guard to find. The guard doesn't
// read through this module, so that a mistake here can't fool it as well.
//
// This file has a transaction's life, which begins in `editing` and ends in `finish`. Its parts
// have the reads, the raw edits, the allocator and the ways to undo.

pub module

part draft/allocator, draft/edits, draft/reading, draft/undo

import ./device {
  Block, BlockNumber, Device, DiskError, Transaction, block_size, read_block, zero_block,
}
import ./file_error { FileError }
import ./inodes { Inode, Owner, encode_owner }
import ./layout { CommitCount, InodeNumber, Layout, Table, inode_size, read_commit_count, root }
import ./reads { Reads }

pub type Draft {
  pub readonly layout: Layout,
  pub pending: Transaction = Transaction {},
  // The volume's count of commits, from just before the first edit in `pending` read anything.
  pub readonly since: CommitCount? = none,
  // What the edits have read from the disk since then.
  internal readonly reads: Reads = Reads.new(),
  // Whether the transaction's first edit is running. Nothing may be pending yet, but it has begun.
  is_editing: Bool = false,
  // The way back to the caller's checkpoint. It's none if that's an empty transaction.
  to_checkpoint: Undo? = none,
  // The way back to the start of the operation that's running, if one is.
  to_operation: Undo? = none,
  // Where the next searches of the bitmaps begin. They wrap around, so these are only hints.
  internal next_block: Bound = 0,
  internal next_inode: Bound = 0,
}

pub fn Draft.new(layout: Layout) -> Draft { Draft { layout } }

// Runs an edit, which may be made of others. If it's the first of a transaction, it sets `since`.
fn Draft.editing<T: Owned, E>(edit self, change: fn(edit Draft) -> T fails E) -> T
    fails DiskError | E {
  has_begun = @since is not none and not @pending.blocks.is_empty()
  if has_begun or @is_editing { return change(edit self) }

  @since = read_commit_count()
  @reads = Reads.new()
  @is_editing = true
  outcome = change(edit self) catch problem {
    @is_editing = false
    fail problem
  }

  @is_editing = false
  outcome
}

// A transaction that has ended, with what the guard needs to tell whether it's out of date.
internal data Finished { transaction: Transaction, since: CommitCount?, reads: Reads }

// Hands over the pending transaction with its `since` and its reads, and begins an empty one.
internal fn Draft.finish(edit self) -> Finished {
  @to_checkpoint = none
  Finished {
    transaction: replace(edit @pending, Transaction {}),
    since: @since.take(),
    reads: replace(edit @reads, Reads.new()),
  }
}

// Hands over the pending transaction, and begins an empty one.
pub fn Draft.take_pending(edit self) -> Transaction { @finish().transaction }
