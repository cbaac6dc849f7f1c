// Damage to the journal that no power cut could have done.

import ../../device { Block, BlockNumber, Transaction, block_size }
import ../../journal
import ../../journal/area { Log, encode_label, label_block, log_start, record_blocks }
import ../../journal_error { JournalError }
import ../../plain_disk { PlainDisk }
import ../../simulated_disk { SimulatedDisk }
import ../helpers/journaled { cut, disk_size, formatted_disk, journal_size, reopened_files, room }
import ../helpers/stopping { expect_old_or_new, stop_replacing }

fn overwrite(number: BlockNumber, contents: Block) {
  plain_disk.write(number, contents)
  plain_disk.flush()
}

test "a changed byte in the journal either makes no difference, or stops the opening" {
  set_time_limit(120s)
  number = u32(each(0..journal_size))
  var problems = Set<JournalError>()
  for run in stop_replacing(:power_cut) {
    for round, at in [0, 9, 700, block_size - 1] {
      var sound = copy run.disk
      cut(edit sound, round)
      var disk = copy sound
      with PlainDisk = edit disk {
        var contents = plain_disk.read(number)
        contents[at] ^= 0x40
        overwrite(number, contents)
      }

      steps = disk.steps()
      files = reopened_files(edit disk) catch JournalError(problem) {
        expect disk.steps() == steps
        problems.add(problem)
        continue
      }

      // A commit that had only one of its records on the disk may be forgotten, but not in part.
      expect_old_or_new(files, run.confirmed)
      if files == reopened_files(edit sound) {
        expect blocks_of(edit disk) == blocks_of(edit sound)
      }
    }
  }

  // The commit has seven entries.
  expected: List<JournalError> = if number == label_block {
    [:no_journal]
  } else if log_start <= number < log_start + 8 {
    [:damaged_journal]
  } else {
    []
  }

  expect problems.keys() == expected
}

// The device's first blocks, which are all that the commit writes.
fn blocks_of(edit disk: SimulatedDisk) -> List<Block> {
  with PlainDisk = edit disk {
    List.filled_by(30, n => plain_disk.read(u32(journal_size + n)))
  }
}

test "a log that doesn't fit the room or the device is damaged, whatever its checksum says"
    with PlainDisk = formatted_disk() {
  (count, first) = each((room + 1, 0), (2, disk_size - journal_size - 1), (1, 0xffff_ffff))
  var transaction = Transaction {}
  for number in first..first + count { transaction.write(u32(number), [1; block_size]) }
  log = Log.of(transaction.blocks.keys(), transaction)
  for index in 0..count + 1 { overwrite(u32(log_start + index), log.block(index)) }
  overwrite(record_blocks[0], log.record().encode())

  steps = PlainDisk.steps()
  expect journal.open() fails problem and "{problem}" == "the journal is damaged"
  expect PlainDisk.steps() == steps
}

test "a disk that has shrunk to its journal is damaged"
    with PlainDisk = SimulatedDisk.new(journal_size) {
  overwrite(label_block, encode_label(room))
  expect journal.open() fails JournalError.damaged_journal
}

test "a read that fails stops the opening, and isn't taken for an empty journal" {
  for run in stop_replacing(:power_cut) {
    var start = copy run.disk
    cut(edit start, 0)
    var sound = copy start
    files = reopened_files(edit sound)
    for reads_before in 0..journal_size {
      var disk = copy start
      disk.fail_read(reads_before)
      with PlainDisk = edit disk { _ = journal.open() } catch JournalError.disk_read_failed(_) {
        expect disk.steps() == start.steps() and reopened_files(edit disk) == files
        continue
      }

      // It only succeeds once it has no read left to fail.
      expect disk.reads == start.reads + reads_before
      break
    }
  }
}
