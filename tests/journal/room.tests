// What takes room in a journal, and what happens to a commit that doesn't fit.

import ../../commitguard { Guard, Refused }
import ../../device { Device, DiskError, Transaction, block_size, read_block }
import ../../filesystem { FileSystem }
import ../../journal
import ../../plain_disk { PlainDisk }
import ../../simulated_disk { SimulatedDisk }
import ../helpers/full_check { check_whole_volume }
import ../helpers/journaled { disk_size, formatted_disk, inode_count, journal_size, room }
import ../helpers/volumes { add_file, mount_with }

with PlainDisk = formatted_disk()

fn kibibytes(count: Size, byte: u8) -> List<u8> { List.filled(count * block_size, byte) }

fn volume_with_big() -> FileSystem { mount_with("/big", kibibytes(100, 'a')) }

test "a commit that just fits succeeds, and one block more changes nothing"
    with Device = journal.open() {
  var volume = volume_with_big()
  volume.write("/big", 0, kibibytes(14, 'b'))
  flushes = PlainDisk.flushes
  volume.commit()
  expect PlainDisk.flushes == flushes + 4

  var other = filesystem.mount()
  other.create_file("/other")
  steps = PlainDisk.steps()
  volume.write("/big", 0, kibibytes(15, 'c'))
  expect volume.check().violations.is_empty()
  expect volume.commit() fails DiskError(problem)
    and "{problem}" == "the transaction needs room for 17 blocks, and the journal has 16"
  expect volume.draft.pending.blocks.is_empty()

  volume.write("/big", 0, kibibytes(15, 'c'))
  volume.draft.free_block(volume.stat("/big").1.pointers[0])
  expect volume.commit() fails Refused(_)

  expect PlainDisk.steps() == steps and volume.read("/big", 0, 1) == "b".bytes
  expect other.commit() succeeds
  check_whole_volume(disk_size - journal_size, inode_count)
}

test "being out of date comes before being too large" with Device = journal.open() {
  var volume = volume_with_big(), other = filesystem.mount()
  volume.write("/big", 0, kibibytes(15, 'c'))
  other.create_file("/other")
  other.commit()

  steps = PlainDisk.steps()
  expect volume.commit() fails DiskError.out_of_date
  expect PlainDisk.steps() == steps
}

test "a new file's blocks are written once, and only if the commit fits"
    with Device = journal.open() {
  var volume = volume_with_big()
  add_file(edit volume, "/new", kibibytes(200, 'n'))
  volume.write("/big", 0, kibibytes(15, 'c'))
  steps = PlainDisk.steps()
  expect volume.commit() fails DiskError.no_room(_, 16)
  expect PlainDisk.steps() == steps

  add_file(edit volume, "/new", kibibytes(200, 'n'))
  volume.commit()
  expect PlainDisk.write.calls.count(call => call.args.contents[..].count(b => b == 'n') > 500)
    == 200
}

test "blocks that one transaction frees and uses again take room" with Device = journal.open() {
  var volume = volume_with_big()
  volume.remove("/big")
  add_file(edit volume, "/new", kibibytes(100, 'n'))

  // The 101 blocks of the file, the root's bucket, a block of each table and the superblock.
  expect volume.commit() fails DiskError.no_room(107, 16)
}

test "a transaction of free blocks alone needs no room, and lasts" {
  var transaction = Transaction {}
  for number in 100..200 { transaction.write(u32(number), [7; block_size]) }
  with Device = journal.open() {
    var guard = Guard.open()
    guard.commit(transaction)
  }

  PlainDisk.restart(_ => :lost)
  with Device = journal.open() { expect read_block(199) == [7; block_size] }
}

test "with no volume on the device, every block takes room" {
  journal.prepare(room)
  var transaction = Transaction {}
  for number in 100..117 { transaction.write(u32(number), [7; block_size]) }
  with Device = journal.open() { expect Device.commit(transaction) == :no_room(17, 16) }
}

test "a volume whose tables are far larger than the room formats, over any other"
    with PlainDisk = SimulatedDisk.new(40_000) {
  journal.prepare(room)
  with Device = journal.open() {
    for inodes in [100, 20_000, 100] {
      filesystem.format(u32(inodes))
      _ = volume_with_big()
      expect check_whole_volume(40_000 - journal_size, inodes) succeeds
    }
  }
}

// As README.md gives it.
fn remove_large_file(edit volume: FileSystem, path: Str) {
  var size = volume.stat(path).1.size, piece = size
  while size > 0 {
    volume.resize(path, size - piece)
    volume.commit() catch DiskError.no_room(_, _) {
      piece /= 2
      continue
    }

    size -= piece
    piece = min(2 * piece, size)
  }

  volume.remove(path)
  volume.commit()
}

test "a scattered file that's too large to remove at once can be shrunk first"
    with PlainDisk = SimulatedDisk.new(70_000) {
  journal.prepare(room)
  with Device = journal.open() {
    filesystem.format(inode_count)
    var volume = filesystem.mount()
    volume.create_file("/big")
    stride = each(block_size, 100_000_001)
    for piece in 0..60 {
      volume.draft.next_block = piece * 8321 % 69_000
      volume.write("/big", piece * stride, "x")
      volume.commit()
    }

    volume.remove("/big")
    expect volume.commit() fails DiskError.no_room(_, 16)
    remove_large_file(edit volume, "/big")
    expect volume.list("/").is_empty()
    check_whole_volume(70_000 - journal_size, inode_count)
  }
}
