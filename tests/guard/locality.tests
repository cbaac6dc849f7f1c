// What a check reads depends on the transaction, and not on how much is on the volume.

import ../../commitguard { Guard }
import ../../device { Device, MemoryDisk, block_size, zero_block }
import ../../filesystem { FileSystem }
import ../../fs/contents
import ../../inodes { Owner }
import ../helpers/sample { set_pointer }
import ../helpers/volumes { volume_with }

with Device = MemoryDisk.new(100_000)

fn empty_volume() -> FileSystem {
  filesystem.format(5000)
  filesystem.mount()
}

// Counts the guard's own reads after the first, which is always of the superblock.
fn reads_to_check(volume: FileSystem) -> Int {
  guard = Guard.open()
  first = Device.read.calls.size
  _ = guard.check(volume.draft.pending, volume.draft.since)
  expect Device.read.calls[first].args.number == 0
  Device.read.calls.size - first - 1
}

test "opening a volume reads only its superblock" {
  filesystem.format(5000)
  before = Device.read.calls.size
  _ = filesystem.mount()
  expect Device.read.calls[before..].map(call => call.args.number) == [0]
}

test "a small write takes the same reads, however full the volume and large the file" {
  var volume = empty_volume()
  volume.create_file("/log")
  volume.write("/log", 0, List.filled(each(300, 3000) * block_size, u8(1)))
  volume.commit()
  volume.write("/log", volume.stat("/log").1.size, "one more line")

  // Two bitmaps, the inode, two indirect blocks, and the owners of the lower one and the new block.
  expect reads_to_check(volume) == 7
}

test "a new name is checked without reading its whole directory" {
  set_time_limit(120s)
  var volume = empty_volume()
  volume.create_file("/file")
  for number in 0..600 { volume.link("/file", "{number}".pad_start(240, 'n')) }
  volume.commit()
  volume.create_file("/new")
  expect contents.all_blocks(edit volume.draft, 1, volume.draft.inode(1)).size > 200
  expect reads_to_check(volume) <= 12
}

test "only a directory that moves has its ancestors read" {
  var volume = empty_volume(), path = ""
  for _ in 0..160 {
    path += "/d"
    volume.make_directory(path)
  }

  volume.make_directory("/other")
  volume.commit()
  volume.make_directory("{path}/new")
  expect reads_to_check(volume) <= 5

  volume.commit()
  volume.rename("/other", "{path}/other")

  // The ancestors fill 11 blocks of inodes. Then there are two bitmaps, the root's bucket, and the
  // owners of that bucket and the new one.
  expect reads_to_check(volume) == 11 + 5
}

// Inode 2 has 199 indirect blocks under its double indirect one.
fn volume_with_large_tree() -> FileSystem {
  var volume = empty_volume()
  volume.create_file("/sparse")
  for index in 1..200 {
    volume.write("/sparse", (265 + 256 * index) * block_size, "x")
  }

  volume.commit()
  volume
}

test "a bug that drops a large file's tree doesn't have the guard walk it" {
  var volume = volume_with_large_tree()
  set_pointer(edit volume, 2, 10, 0)
  expect not volume.check().violations.is_empty()

  // The inode, the top indirect block, and the records of the blocks that it points to.
  expect reads_to_check(volume) <= 8
}

test "a bug that points at a large file's tree doesn't have the guard walk it" {
  var volume = volume_with_large_tree()
  volume.create_file("/thief")
  volume.commit()
  top = volume.stat("/sparse").1.pointers[10]
  set_pointer(edit volume, 3, 10, top)
  expect volume.check().violations
    == [:block(top, :stolen(Owner.in_inode(3, :file, 10), Owner.in_inode(2, :file, 10)))]

  // The inode and its bit, and the top indirect block's owner and bit.
  expect reads_to_check(volume) == 4
}

test "a bug that zeroes two blocks of the tables doesn't have the guard read every inode" {
  set_time_limit(120s)
  (files, owner_blocks) = each((500, 1), (2500, 2), (4900, 2))
  var volume = empty_volume()
  for number in 0..files { volume.create_file("/file{number}") }
  volume.commit()
  layout = volume.draft.layout
  volume.draft.set_block(layout.spot(:inodes, 1).block, zero_block)
  volume.draft.set_block(layout.spot(:block_bitmap, layout.data_start).block, zero_block)
  expect not volume.check().violations.is_empty()

  // Two bitmaps, two of the root's buckets, the inodes that those name, and the freed blocks'
  // owners.
  expect reads_to_check(volume) == 2 + 2 + 25 + owner_blocks
}

test "a commit adds one read and one block to its check, however much it overwrites" {
  var volume = empty_volume()
  bytes = List.filled(each(1, 3000) * block_size, u8(1))
  volume.create_file("/file")
  volume.write("/file", 0, bytes)
  volume.commit()
  volume.write("/file", 0, bytes)

  start = Device.read.calls.size
  _ = volume.check()
  before = Device.read.calls.size
  (checking, written) = (before - start, volume.draft.pending.blocks.size)
  volume.commit()
  expect Device.read.calls.size - before == checking + 1
  expect Device.commit.calls.last()?.args.transaction.blocks.size == written + 1
}

test "overwriting 100 KiB and committing it each take a bounded number of reads"
    with Device = MemoryDisk.new(1000) {
  (wipes, most_to_commit) = each((false, 106), (true, 111))
  var volume = volume_with("/a", "a".repeat(100 * block_size), wipes)
  start = Device.read.calls.size
  volume.write("/a", 0, "b".repeat(100 * block_size))
  written = Device.read.calls.size
  volume.commit()
  expect written - start <= 196
  expect Device.read.calls.size - written <= most_to_commit
}
