// Damage to the journal that no power cut could have done, by itself and then with openings that
// fail or are cut.

import random { Rng }

import ../../device { Block, BlockNumber, Device, Transaction, block_size }
import ../../journal
import ../../journal/area { Log, encode_label, label_block, log_start, record_blocks }
import ../../journal_error { JournalError }
import ../../plain_disk { PlainDisk }
import ../../simulated_disk { Fate, Fault, SimulatedDisk }
import ../helpers/journaled {
  cut, disk_size, formatted_disk, journal_size, random_fate, reopened_files, room, try_to_open,
}
import ../helpers/stopping { disk_with_accounts, expect_old_or_new, stop_replacing, transfer }

fn overwrite(number: BlockNumber, contents: Block) {
  plain_disk.write(number, contents)
  plain_disk.flush()
}

test "a changed byte in the journal either makes no difference, or stops the opening" {
  set_time_limit(120s)
  number = u32(each(0..journal_size))
  var problems = Set<JournalError>()
  for run in stop_replacing(:power_cut) {
    for round, at in [0, 9, 700, block_size - 1] {
      var sound = copy run.disk
      cut(edit sound, round)
      var disk = copy sound
      with PlainDisk = edit disk {
        var contents = plain_disk.read(number)
        contents[at] ^= 0x40
        overwrite(number, contents)
      }

      steps = disk.steps()
      files = reopened_files(edit disk) catch JournalError(problem) {
        expect disk.steps() == steps
        problems.add(problem)
        continue
      }

      // A commit that had only one of its records on the disk may be forgotten, but not in part.
      expect_old_or_new(files, run.confirmed)
      if files == reopened_files(edit sound) {
        expect blocks_of(edit disk) == blocks_of(edit sound)
      }
    }
  }

  // The commit has seven entries.
  expected: List<JournalError> = if number == label_block {
    [:no_journal]
  } else if log_start <= number < log_start + 8 {
    [:damaged_journal]
  } else {
    []
  }

  expect problems.keys() == expected
}

// The device's first blocks, which are all that the commit writes.
fn blocks_of(edit disk: SimulatedDisk) -> List<Block> {
  with PlainDisk = edit disk {
    List.filled_by(30, n => plain_disk.read(u32(journal_size + n)))
  }
}

test "a log that doesn't fit the room or the device is damaged, whatever its checksum says"
    with PlainDisk = formatted_disk() {
  (count, first) = each((room + 1, 0), (2, disk_size - journal_size - 1), (1, 0xffff_ffff))
  var transaction = Transaction {}
  for number in first..first + count { transaction.write(u32(number), [1; block_size]) }
  log = Log.of(transaction.blocks.keys(), transaction)
  for index in 0..count + 1 { overwrite(u32(log_start + index), log.block(index)) }
  overwrite(record_blocks[0], log.record().encode())

  steps = PlainDisk.steps()
  expect journal.open() fails problem and "{problem}" == "the journal is damaged"
  expect PlainDisk.steps() == steps
}

test "a disk that has shrunk to its journal is damaged"
    with PlainDisk = SimulatedDisk.new(journal_size) {
  overwrite(label_block, encode_label(room))
  expect journal.open() fails JournalError.damaged_journal
}

test "a read that fails stops the opening, and isn't taken for an empty journal" {
  for run in stop_replacing(:power_cut) {
    var start = copy run.disk
    cut(edit start, 0)
    var sound = copy start
    files = reopened_files(edit sound)
    for reads_before in 0..journal_size {
      var disk = copy start
      disk.fail_read(reads_before)
      with PlainDisk = edit disk { _ = journal.open() } catch JournalError.disk_read_failed(_) {
        expect disk.steps() == start.steps() and reopened_files(edit disk) == files
        continue
      }

      // It only succeeds once it has no read left to fail.
      expect disk.reads == start.reads + reads_before
      break
    }
  }
}

fn damage(number: BlockNumber) {
  var contents = plain_disk.read(number)
  contents[9] ^= 1
  overwrite(number, contents)
}

// An opening that recovers the transfer has no more writes and flushes than this.
const opening_steps = 12

test "an opening that fails and then one that's cut don't lose a commit with one damaged record" {
  set_time_limit(120s)
  var start = disk_with_accounts()
  with PlainDisk = edit start, Device = journal.open() {
    PlainDisk.fail_step(10, :power_cut)
    expect not transfer()
  }

  start.restart(_ => :kept)
  with PlainDisk = edit start { damage(record_blocks[each(0, 1)]) }
  start.fail_step(each(0..opening_steps), each(Fault.failure, Fault.late_failure))
  with PlainDisk = edit start { _ = try_to_open() }

  fates: [Fate; 3] = [:kept, :lost, :garbled]
  for steps_before in 0..opening_steps {
    var stopped = copy start
    stopped.fail_step(steps_before, :power_cut)
    with PlainDisk = edit stopped { _ = try_to_open() }

    // Each record's writes have their own fate, and so do the volume's.
    for choice in 0..27 {
      var disk = copy stopped
      disk.restart(write => fates[choice / 3.pow(min(write.number, 3) - 1) % 3])
      expect reopened_files(edit disk) == "a=050 b=050"
    }
  }
}

// If it `forgets`, it's like a real file: the writes of a flush that failed still read back, but no
// later flush saves them.
type Cached { disk: SimulatedDisk, forgets: Bool, cache: Map<BlockNumber, Block> = Map() }

Cached is PlainDisk {
  fn block_count(self) -> u32 { disk_size }

  fn read(edit self, number: BlockNumber) -> PlainDisk.read {
    if @cache.get(number) is some(contents) { return :ok(contents) }
    with PlainDisk = edit @disk { PlainDisk.read(number) }
  }

  fn write(edit self, number: BlockNumber, contents: Block) -> PlainDisk.write {
    earlier = @disk.unflushed.size
    answer = with PlainDisk = edit @disk { PlainDisk.write(number, contents) }
    if @disk.unflushed.size > earlier { @cache[number] = contents }
    answer
  }

  fn flush(edit self) -> PlainDisk.flush {
    answer = with PlainDisk = edit @disk { PlainDisk.flush() }
    if answer == :failed and @forgets and @disk.has_power { @disk.restart(_ => :lost) }
    answer
  }
}

// Brings the power back if it's off, and sometimes cuts it first.
fn Cached.settle(edit self, edit rng: Rng) {
  if @disk.has_power and rng.chance(0.85) { return }
  @disk.restart(_ => random_fate(edit rng))
  @cache.clear()
}

test "with one record damaged, any run of failed and cut openings leaves all or none of a commit" (
  seed: u32,
) {
  set_time_limit(120s)
  var rng = random.new(seed)
  start = disk_with_accounts()
  for _ in 0..100 {
    var cached = Cached { disk: copy start, forgets: rng.chance(0.5) }
    confirmed = with PlainDisk = edit cached {
      opened = journal.open()
      PlainDisk.disk.fail_step(rng.between(5, 18), Fault.all[rng.below(3)])
      with Device = take opened { transfer() }
    }

    cached.settle(edit rng)
    if not confirmed and rng.chance(0.7) {
      with PlainDisk = edit cached { damage(record_blocks[rng.below(2)]) }
    }

    // The first few steps are the ones that write the records.
    for _ in 0..rng.below(7) {
      steps_before = rng.below(if rng.chance(0.6) { 4 } else { opening_steps })
      cached.disk.fail_step(steps_before, Fault.all[rng.below(3)])
      with PlainDisk = edit cached { _ = try_to_open() }
      cached.settle(edit rng)
    }

    cached.disk.restart(_ => random_fate(edit rng))
    files = reopened_files(edit cached.disk)
    expect files == "a=050 b=050" or (files == "a=100 b=000" and not confirmed)
  }
}
