// A small volume for tests to plant bugs in.

import ../../commitguard { Refused }
import ../../device { Device, block_size }
import ../../filesystem { FileSystem }
import ./full_check { check_whole_volume }

pub const block_count = 200
pub const inode_count = 20

// The data area begins at block 7.
//
//   inode 1  /            block 7
//   inode 2  /docs        block 8
//   inode 3  /docs/inner  no blocks
//   inode 4  /a           block 9 at index 0, and indirect block 10 with block 11 at index 9
//   inode 5  /docs/b      block 12
pub fn sample_volume() -> FileSystem {
  filesystem.format(inode_count)
  var volume = filesystem.mount()
  volume.make_directory("/docs")
  volume.make_directory("/docs/inner")
  volume.create_file("/a")
  volume.create_file("/docs/b")
  volume.write("/a", 0, "first")
  volume.write("/a", 9 * block_size, "tenth")
  volume.write("/docs/b", 0, "b")
  volume.commit()
  volume
}

// Commits, and returns the reasons for a refusal. A refused commit mustn't reach the device, and
// one that passes has to leave the volume consistent.
pub fn refusal(edit volume: FileSystem) -> List<Text> {
  commits = Device.commit.calls.size
  volume.commit() catch Refused(refused) {
    expect Device.commit.calls.size == commits
    return refused.violations.map(violation => "{violation}")
  }

  check_whole_volume(block_count, inode_count)
  []
}

pub fn set_pointer(edit volume: FileSystem, number: u32, slot: Int, block: u32) {
  var inode = volume.draft.inode(number)
  inode.pointers[slot] = block
  volume.draft.set_inode(number, inode)
}
