// A volume whose four tables each take several blocks, and end partway through the last one.

import ../../commitguard { Refused }
import ../../device { Device, MemoryDisk, block_size }
import ../../filesystem { FileSystem }
import ../../inodes { Inode, Owner }
import ../../violation { Violation }
import ../helpers/full_check { check_whole_volume }

const block_count = 16_500
const inode_count = 8400

with Device = MemoryDisk.new(block_count)

fn empty_volume() -> FileSystem {
  filesystem.format(inode_count)
  filesystem.mount()
}

fn numbers(first: Int, end: Int) -> List<u32> { List.filled_by(end - first, at => u32(first + at)) }

test "a stray bit is found for each block, and blamed on that block" {
  var volume = empty_volume()
  blocks = numbers(volume.draft.layout.data_start, block_count)
  for block in blocks { volume.draft.set_bit(:block_bitmap, block, true) }
  expect volume.check().violations == blocks.map(block => Violation.block(block, :never_referenced))
}

test "a stray owner is found for each block, and blamed on that block" {
  var volume = empty_volume()
  blocks = numbers(volume.draft.layout.data_start, block_count)
  owner = Owner.in_inode(7, :file, 0)
  for block in blocks { volume.draft.set_owner(block, owner) }
  expect volume.check().violations
    == blocks.map(block => Violation.block(block, :wrong_owner(owner, none)))
}

test "a stray bit is found for each inode, and blamed on that inode" {
  var volume = empty_volume()
  inodes = numbers(2, inode_count + 1)
  for inode in inodes { volume.draft.set_bit(:inode_bitmap, inode, true) }
  expect volume.check().violations == inodes.map(inode => Violation.inode(inode, :marked_allocated))
}

test "a stray record is found for each inode, and blamed on that inode" {
  var volume = empty_volume()
  inodes = numbers(2, inode_count + 1)
  for inode in inodes {
    volume.draft.set_inode(inode, Inode { kind: :file, links: 1 })
  }

  expect volume.check().violations == inodes.map(inode => Violation.inode(inode, :marked_free))
}

test "the entries on either side of the usable ones mustn't change" {
  var volume = empty_volume()
  block: u32 = each(0, volume.draft.layout.data_start - 1, block_count, 16_511)
  inode: u32 = each(0, inode_count + 1, 8415)
  volume.draft.set_bit(:inode_bitmap, inode, true)
  volume.draft.set_bit(:block_bitmap, block, true)
  volume.draft.set_owner(block, Owner.in_inode(7, :file, 0))
  volume.draft.set_inode(inode, Inode { kind: :file, links: 1 })
  expect volume.check().violations == [
    :inode(inode, :reserved),
    :block(block, :reserved),
    :block(block, :reserved),
    :inode(inode, :reserved),
  ]
}

test "a used block's owner can't be cleared, though it's the last entry in its table block" {
  var volume = empty_volume()
  volume.create_file("/file")
  volume.write("/file", 0, List.filled(6000 * block_size, u8(1)))
  volume.commit()
  volume.draft.set_owner(6527, none)
  expect volume.commit() fails Refused { violations: [:block(6527, :wrong_owner(none, some(_)))] }
}

test "a transaction may create every inode, and another may remove them all" {
  set_time_limit(120s)
  var volume = empty_volume()
  for number in 2..=inode_count { volume.create_file("/{number}") }
  volume.commit()
  expect volume.stat("/{inode_count}").0 == inode_count
  check_whole_volume(block_count, inode_count)

  for number in 2..=inode_count { volume.remove("/{number}") }
  volume.commit()
  check_whole_volume(block_count, inode_count)
}
