// A plain disk that fails under a journal, with the power on.

import sim
import tasks

import ../../device { Block, BlockNumber, Device, DiskError, Transaction }
import ../../filesystem
import ../../journal
import ../../plain_disk { PlainDisk }
import ../../simulated_disk { Fault }
import ../helpers/journaled { disk_with, reopened_files }
import ../helpers/stopping { commit_each, expect_old_or_new, replacing }
import ../helpers/workload { perform }

// Eight blocks of log, seven of the device, two records twice, and four flushes.
const commit_steps = 23

test "a write or a flush that fails halts the journal, until the disk is opened again" {
  var disk = disk_with("/old", "old")
  with PlainDisk = edit disk {
    var opened = journal.open()
    with Device = edit opened {
      var volume = filesystem.mount(), other = filesystem.mount()
      other.create_file("/other")
      for operation in replacing() { _ = perform(edit volume, operation) }
      failing = each(0..commit_steps)
      end = PlainDisk.steps() + failing + 1
      PlainDisk.fail_step(failing, each(Fault.failure, Fault.late_failure))
      expect volume.commit() fails problem and "{problem}" == "the device didn't confirm the commit"
      expect volume.list("/") fails DiskError.read_failed(_)
      expect other.commit() fails DiskError.read_failed(_)
      expect Device.commit(Transaction {}) == :failed
      expect filesystem.format(1) fails DiskError.read_failed(_)
      expect PlainDisk.steps() == end
    }

    with Device = edit opened { expect Device.read(0) == :failed }
  }

  files = reopened_files(edit disk)
  expect_old_or_new(files, 0)
  expect commit_each(edit disk, [[:create_file("/z")]]) == 1
  expect reopened_files(edit disk) == "{files} z="
}

test "the commit has no step past those" with PlainDisk = disk_with("/old", "old") {
  with Device = journal.open() {
    var volume = filesystem.mount()
    for operation in replacing() { _ = perform(edit volume, operation) }
    PlainDisk.fail_step(commit_steps, :failure)
    expect volume.commit() succeeds
  }
}

test "a read that fails only fails its own commit, which writes nothing"
    with PlainDisk = disk_with("/old", "old") {
  with Device = journal.open() {
    var volume = filesystem.mount()
    steps = PlainDisk.steps()
    for reads_before in 0..1000 {
      for operation in replacing() { expect perform(edit volume, operation) is none }
      reads = PlainDisk.reads
      PlainDisk.fail_read(reads_before)
      volume.commit() catch DiskError.read_failed(_) | DiskError.commit_failed {
        expect PlainDisk.steps() == steps
        continue
      }

      // It only succeeds once it has no read left to fail.
      expect PlainDisk.reads == reads + reads_before
      break
    }

    expect PlainDisk.steps() == steps + commit_steps
  }
}

test "a write or a flush that gets no answer is one that failed"
    with PlainDisk = disk_with("/old", "old"), Device = journal.open() {
  var volume = filesystem.mount()
  volume.create_file("/c")
  if each(true, false) {
    PlainDisk.write.answer_next(each(:canceled, :malformed))
  } else {
    PlainDisk.flush.answer_next(each(:canceled, :malformed))
  }

  expect volume.commit() fails DiskError.commit_failed
  expect volume.list("/") fails DiskError.read_failed(_)
}

// Panics at the write of the superblock, when the rest of a commit is on the device.
type Buggy {}

Buggy is PlainDisk {
  forward block_count, read, flush

  fn write(self, number: BlockNumber, contents: Block) -> PlainDisk.write {
    if number == journaled.journal_size { panic("a bug in the disk") }
    PlainDisk.write(number, contents)
  }
}

test "a panic in the middle of a commit halts the journal too"
    with PlainDisk = disk_with("/old", "old") {
  sim.allow_panics(1)
  with PlainDisk = Buggy {}, Device = journal.open() {
    expect tasks.isolated(() => {
      var volume = filesystem.mount()
      volume.create_file("/c")
      volume.commit()
    }) fails tasks.StopReport(_)

    expect filesystem.mount() fails DiskError.read_failed(_)
  }
}
