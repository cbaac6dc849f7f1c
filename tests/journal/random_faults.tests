// Random operations on a journal, with random faults, against what a walk of the volume finds.

import random { Rng }

import ../../device { Block, BlockNumber, Device, DiskError, read_block }
import ../../filesystem
import ../../journal
import ../../journal_error { JournalError }
import ../../layout { Layout, read_commit_count }
import ../../plain_disk { PlainDisk }
import ../../simulated_disk { Fault, SimulatedDisk }
import ../helpers/devices { Preview }
import ../helpers/full_check { walk_whole_volume }
import ../helpers/journaled { journal_size, random_fate, room }
import ../helpers/workload { Shape, perform_random }

// The test provides one of the right size. This line gives the helpers its type.
with PlainDisk = SimulatedDisk.new(0)

// Every block that's in use, files' bytes included.
type Contents = Map<BlockNumber, Block>

fn contents(shape: Shape) -> Contents {
  var numbers = walk_whole_volume(shape.block_count, shape.inode_count).pointers.values()
  for number in 0..Layout.load().data_start { numbers.push(number) }
  Map.of(numbers, number => (u32(number), read_block(u32(number))))
}

// Tries to commit some operations, and returns what the volume may hold afterward.
fn attempt_commit(edit rng: Rng, shape: Shape) -> List<Contents> {
  before = contents(shape)
  var volume = filesystem.mount()
  perform_random(edit volume, edit rng, 1 + rng.below(20))
  var transaction = copy volume.draft.pending
  if transaction.blocks.is_empty() { return [before] }
  transaction.write(0, volume.draft.layout.superblock(read_commit_count() + 1))
  needed = transaction.blocks.count((number, _) => before.has(number))
  after = with Device = Preview { transaction } { contents(shape) }

  (steps, flushes) = (PlainDisk.steps(), PlainDisk.flushes)
  if needed > room {
    expect volume.commit() fails DiskError.no_room(reported, 16) and reported == needed
    expect PlainDisk.steps() == steps
    return [before]
  }

  failing = if rng.chance(0.3) { 1000 } else { rng.below(50) }
  PlainDisk.fail_step(failing, Fault.all[rng.below(3)])
  volume.commit() catch DiskError.commit_failed {
    expect PlainDisk.steps() == steps + failing + 1
    return [before, after]
  }

  expect PlainDisk.steps() <= steps + failing and PlainDisk.flushes <= flushes + 4
  [after]
}

// Opens the disk, however many faults and power cuts that takes.
fn recover(edit rng: Rng) -> journal.Journal {
  loop {
    if not PlainDisk.has_power or rng.chance(0.5) { PlainDisk.restart(_ => random_fate(edit rng)) }
    if rng.chance(0.6) { PlainDisk.fail_step(rng.below(20), Fault.all[rng.below(3)]) }
    return journal.open() catch JournalError.disk_write_failed(_) | JournalError.disk_flush_failed {
      continue
    }
  }
}

test "whatever fails, the volume holds each commit that succeeded, and all or none of one that didn't" (
  seed: u32,
) {
  set_time_limit(120s)
  var rng = random.new(seed)
  shape = each(Shape.all)
  with PlainDisk = SimulatedDisk.new(shape.block_count + journal_size) {
    journal.prepare(room)
    with Device = journal.open() { filesystem.format(shape.inode_count) }
    for _ in 0..shape.rounds(20) {
      allowed = with Device = journal.open() { attempt_commit(edit rng, shape) }
      found = with Device = recover(edit rng) { contents(shape) }
      expect allowed.has(found)

      PlainDisk.restart(_ => random_fate(edit rng))
      with Device = journal.open() { expect contents(shape) == found }
    }
  }
}
