// A transaction that's right but for one block's recorded owner gets just that reason.

import ../commitguard { Refused }
import ../device { Device, MemoryDisk, block_size }
import ../filesystem { FileSystem }
import ../inodes { Owner }
import ./journaled { add_file }

// /a is file 2, and has handed all of its blocks to /b.
fn exchanging(blocks: Int) -> FileSystem {
  filesystem.format(100)
  var volume = filesystem.mount()
  add_file(edit volume, "/a", List.filled(blocks * block_size, u8(1)))
  volume.commit()
  volume.create_file("/b")
  volume.commit()
  volume.exchange("/a", "/b")
  volume
}

test "an indirect block that's handed over with its old owner is the only reason given"
    with Device = MemoryDisk.new(1000) {
  var volume = exchanging(100)
  volume.draft.set_owner(28, Owner.in_inode(2, :file, 9))
  expect volume.commit() fails Refused(refused)
    and refused.violations.size == 1
    and "{refused}"
      == "the transaction was refused: block 28 is recorded as belonging to file 2 (the indirect block for 9 to 264), but it belongs to file 3 (the indirect block for 9 to 264)"
}

test "so is any block of a deeper tree" with Device = MemoryDisk.new(20_000) {
  set_time_limit(120s)
  var volume = exchanging(1000)
  changes = volume.check().changes.owners
  expect changes.map(change => Int(change.block)) == List.filled_by(1005, n => 170 + n)

  volume.draft.checkpoint()
  for change in changes {
    volume.draft.set_owner(change.block, change.before)
    expect volume.check().violations
      == [:block(change.block, :wrong_owner(change.before, change.after))]
    volume.draft.roll_back()
  }
}
