import system { FakeDisk }

import ./device { Device, DiskError }
import ./filesystem
import ./journal
import ./journal_error { JournalError }
import ./tests/helpers/journaled { disk_size, inode_count, recovered_files, room }
import ./tests/helpers/stopping { expect_old_or_new, replacing }
import ./tests/helpers/volumes { mount_with }
import ./tests/helpers/workload { perform }

with Fs, Disk, FileInfo, FileControl = FakeDisk.new()

fn image_of_zeros(bytes: Size = disk_size * block_size) -> ImageFile {
  io.save("disk.img", List.filled(bytes, u8(0)))
  reopened()
}

fn reopened() -> ImageFile { ImageFile.new(io.open_to_write("disk.img", create: false)) }

fn save_image_with(path: Str, contents: Str) {
  with PlainDisk = image_of_zeros() {
    journal.prepare(room)
    with Device = journal.open() {
      filesystem.format(inode_count)
      _ = mount_with(path, contents)
    }
  }
}

fn files_in_image() -> Text {
  with PlainDisk = reopened() { recovered_files() }
}

test "a commit to an image is still there after a power cut" {
  save_image_with("/todo", "buy milk")
  Disk.restart(each(0..9))
  expect files_in_image() == "todo=buy milk"
}

test "an image of zeros has no journal, and a bad room leaves it all zeros"
    with PlainDisk = image_of_zeros() {
  expect journal.open() fails problem and "{problem}" == "the disk has no journal"
  expect journal.prepare(15) fails JournalError.room_too_small
  expect journal.prepare(1100) fails JournalError.room_too_large
  expect io.read("disk.img") == List.filled(disk_size * block_size, u8(0))
}

test "the disk is the file's whole blocks, and never grows"
    with PlainDisk = image_of_zeros(3 * block_size - 1) {
  expect PlainDisk.block_count() == 2
  expect PlainDisk.read(2) == :failed and PlainDisk.write(2, zero_block) == :failed
  expect io.read("disk.img").size == 3 * block_size - 1
}

test "a block that has been cut off the file can't be read" with PlainDisk = image_of_zeros() {
  io.open_to_write("disk.img").resize(block_size + 1)
  expect PlainDisk.read(0) == :ok(zero_block) and PlainDisk.read(1) == :failed
}

// On a real file, the writes of a sync that failed still read back, but no later sync saves them.
fn fail_a_commits_sync() {
  save_image_with("/old", "old")
  with PlainDisk = reopened(), Device = journal.open() {
    var volume = filesystem.mount()
    for operation in replacing() { _ = perform(edit volume, operation) }
    Disk.syncs_before_failure = each(0..4)
    expect volume.commit() fails DiskError.commit_failed
  }

  Disk.syncs_before_failure = none
}

test "what an opening shows after a failed sync is still there after a power cut" {
  fail_a_commits_sync()
  files = files_in_image()
  expect_old_or_new(files, 0)
  Disk.restart(each(0..9))
  expect files_in_image() == files
}

// Fails the write that has this many others before it, and has the earlier ones reach the disk.
type Stopping { writes_before: Int }

Stopping is PlainDisk {
  forward block_count, read, flush

  fn write(edit self, number: BlockNumber, contents: Block) -> PlainDisk.write {
    @writes_before -= 1
    if @writes_before >= 0 { return PlainDisk.write(number, contents) }
    _ = PlainDisk.flush()
    :failed
  }
}

test "a recovery after a failed sync may be cut" {
  fail_a_commits_sync()
  with PlainDisk = reopened(), PlainDisk = Stopping { writes_before: each(0..10) } {
    _ = journal.open() catch JournalError.disk_write_failed(_) {}
  }

  Disk.restart(0)
  expect_old_or_new(files_in_image(), 0)
}
