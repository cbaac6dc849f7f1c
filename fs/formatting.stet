// Writes an empty volume straight to the device.

import ../device { DiskError, Transaction, read_block, store, zero_block }
import ../draft { Draft }
import ../inodes { Inode }
import ../layout { CommitCount, Layout, cleared_superblock, commit_count, root }

// How many blocks are cleared in one transaction, so that its memory stays small. It's fewer if the
// device has no room for that many.
const format_batch = 256

// The superblock is cleared first and written last, so half a volume can't be mounted.
pub fn write_empty_volume(layout: Layout) {
  // If the count began again, it could come back to where some mount's pending transaction began.
  earlier = read_block(0)
  commits = if earlier == zero_block { 0 } else { commit_count(earlier) +% 1 }
  clear_tables(layout, commits)

  var draft = Draft.new(layout)
  draft.set_block(0, layout.superblock(commits))
  _ = draft.allocate_inode(Inode { kind: :directory, links: 1, parent: root })
  store(draft.pending)
}

// Clears the superblock too, all but its count of commits.
fn clear_tables(layout: Layout, commits: CommitCount) {
  var first = 0, batch_size = format_batch
  while first < layout.data_start {
    decreases Int(layout.data_start) - first + batch_size

    end = min(first + batch_size, layout.data_start)
    var batch = Transaction {}
    for number in first..end {
      batch.write(u32(number), if number == 0 { cleared_superblock(commits) } else { zero_block })
    }

    store(batch) catch DiskError.no_room(needed, room) {
      if not (0 < room < batch_size) { fail DiskError.no_room(needed, room) }
      batch_size = room
      continue
    }

    first = end
  }
}
