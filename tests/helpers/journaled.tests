// A formatted disk with a journal, for tests to cut the power to.

import random { Rng }

import ../../device { Device, DiskError, block_size }
import ../../filesystem { FileSystem }
import ../../journal
import ../../journal_error { JournalError }
import ../../plain_disk { PlainDisk }
import ../../simulated_disk { Fate, SimulatedDisk }
import ./full_check { check_whole_volume }
import ./volumes { mount_with, stored_files }

pub const disk_size = 1100
pub const room = 16
pub const inode_count = 100

// A label, two records, and 17 blocks of log.
pub const journal_size = 20

pub fn formatted_disk() -> SimulatedDisk {
  var disk = SimulatedDisk.new(disk_size)
  with PlainDisk = edit disk {
    journal.prepare(room)
    with Device = journal.open() { filesystem.format(inode_count) }
  }

  disk
}

// The same, with one file committed.
pub fn disk_with(path: Str, contents: Str) -> SimulatedDisk {
  var disk = formatted_disk()
  with PlainDisk = edit disk, Device = journal.open() { _ = mount_with(path, contents) }
  disk
}

// Opens the disk that's provided, expects a consistent volume, and returns its files in one line.
pub fn recovered_files() -> Text {
  with Device = journal.open() {
    check_whole_volume(disk_size - journal_size, inode_count)
    stored_files().join(" ")
  }
}

pub fn reopened_files(edit disk: SimulatedDisk) -> Text {
  with PlainDisk = edit disk { recovered_files() }
}

pub fn random_fate(edit rng: Rng) -> Fate {
  match rng.below(7) {
    0 | 1 => :kept
    2 | 3 => :lost
    4 => :torn(rng.below(32))  // What matters in a record or a superblock is at its start.
    5 => :torn(rng.below(block_size))
    else => :garbled
  }
}

// Cuts the power. Round 0 keeps every unflushed write, round 1 loses them all, and later rounds
// choose at random.
pub fn cut(edit disk: SimulatedDisk, round: Int) {
  var rng = random.stream(round, disk.steps())
  disk.restart(_ => match round {
    0 => :kept
    1 => :lost
    else => random_fate(edit rng)
  })
}

// Commits, and returns whether that was confirmed.
pub fn is_confirmed(edit volume: FileSystem) -> Bool {
  volume.commit() catch DiskError.commit_failed { return false }
  true
}

// Opens the disk, and returns whether that finished. Only a write or a flush may stop it.
pub fn try_to_open() -> Bool {
  _ = journal.open() catch JournalError.disk_write_failed(_) | JournalError.disk_flush_failed {
    return false
  }

  true
}
