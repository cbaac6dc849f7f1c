// A wiping mount against an ordinary one, with walks of the volume to say which blocks are free.

import random { Rng }

import ../../device { Device, Transaction, read_block, zero_block }
import ../../filesystem
import ../../journal
import ../../plain_disk { PlainDisk }
import ../../simulated_disk { SimulatedDisk }
import ../helpers/bugs { find_targets, plant_bug }
import ../helpers/full_check { walk_whole_volume }
import ../helpers/journaled { journal_size, room }
import ../helpers/workload { Shape, perform_random }

fn blocks_in_use(shape: Shape) -> Set<Int> {
  Set.of(walk_whole_volume(shape.block_count, shape.inode_count).pointers.values())
}

// Some correct operations, and now and then a bug.
fn random_transaction(edit rng: Rng) -> Transaction {
  var volume = filesystem.mount()
  targets = find_targets(volume.draft)
  perform_random(edit volume, edit rng, [1, 2, 5, 20][rng.below(4)])
  if rng.chance(0.3) { plant_bug(edit volume.draft, edit rng, targets) }
  volume.draft.take_pending()
}

// The blocks that are free now, and that were in use before the transaction or that it wrote.
fn due_for_wiping(shape: Shape, before: Set<Int>, transaction: Transaction) -> List<u32> {
  data_start = filesystem.mount().draft.layout.data_start
  written = transaction.blocks.keys().filter(block => block >= data_start).map(block => Int(block))
  before.union(Set.of(written)).difference(blocks_in_use(shape)).keys().map(block => u32(block))
}

data Outcome { problem: Text?, writes: Int, flushes: Int }

fn commit_on(edit disk: SimulatedDisk, transaction: Transaction, wipes: Bool) -> Outcome {
  with PlainDisk = edit disk, Device = journal.open() {
    (writes, flushes) = (PlainDisk.writes, PlainDisk.flushes)
    var volume = filesystem.mount(wipes), problem: Text? = none
    volume.draft.pending = transaction
    volume.commit() catch failure { problem = "{failure}" }
    expect PlainDisk.unflushed.is_empty()
    Outcome { problem, writes: PlainDisk.writes - writes, flushes: PlainDisk.flushes - flushes }
  }
}

test "a wiping commit ends as an ordinary one does, and zeroes just what's due" (seed: u32) {
  set_time_limit(120s)
  shape = each(Shape.all)
  var rng = random.new(seed), disk = SimulatedDisk.new(shape.block_count + journal_size)
  with PlainDisk = edit disk {
    journal.prepare(room)
    with Device = journal.open() { filesystem.format(shape.inode_count) }
  }

  // Every block that any transaction has had.
  var touched = Set<u32>()
  for _ in 0..shape.rounds(24) {
    (before, transaction) = with PlainDisk = edit disk, Device = journal.open() {
      (blocks_in_use(shape), random_transaction(edit rng))
    }

    touched.extend(transaction.blocks.keys().filter(block => block < shape.block_count))
    var ordinary = copy disk
    usual = commit_on(edit ordinary, transaction, wipes: false)
    (due, expected) = with PlainDisk = edit ordinary, Device = journal.open() {
      blocks = if usual.problem is none { due_for_wiping(shape, before, transaction) } else { [] }
      (blocks, touched.map(block => if blocks.has(block) { zero_block } else { read_block(block) }))
    }

    outcome = commit_on(edit disk, transaction, wipes: true)
    expect if due.is_empty() { outcome == usual } else { outcome.problem is none }
    with PlainDisk = edit disk, Device = journal.open() {
      expect touched.map(block => read_block(block)) == expected
    }

    // Some commits stay ordinary, so that there are free blocks to leave alone.
    if rng.chance(0.3) { disk = ordinary }
  }
}
