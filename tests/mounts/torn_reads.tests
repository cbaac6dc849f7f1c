// Whatever part of another's commit a mount's edits saw, its own commit either is out of date, or
// stores just what the same edits would have if they'd waited for that one to end.

import random { Rng }

import ../../device { Block, BlockNumber, Device, DiskError, MemoryDisk, Transaction, read_block }
import ../../file_error { FileError }
import ../../filesystem { FileSystem }
import ../../inodes { Inode, Owner }
import ../../layout { read_commit_count }
import ../helpers/full_check { check_whole_volume }
import ../helpers/workload {
  Operation, Shape, all_paths, perform, perform_random, random_operation,
}

const shape = Shape.cramped

with Device = MemoryDisk.new(shape.block_count)

// A commit that's under way. Before a read, it may do some more of its writes.
type Landing { writes: Deque<(BlockNumber, Block)>, pace: F64, rng: Rng }

fn Landing.land_one(edit self) {
  (number, contents) = @writes.pop_front() else return
  var single = Transaction {}
  single.write(number, contents)
  _ = Device.commit(single)
}

Landing is Device {
  forward block_count, commit

  fn read(edit self, number: BlockNumber) -> Device.read {
    while @rng.chance(@pace) { @land_one() }
    Device.read(number)
  }
}

// Another mount's commit, in any order. Some fail at the end, and put the old blocks back.
fn rival_commit(edit rng: Rng) -> Landing {
  var rival = filesystem.mount()
  perform_random(edit rival, edit rng, rng.between(1, 4))
  var transaction = rival.draft.take_pending()
  transaction.write(0, rival.draft.layout.superblock(read_commit_count() + 1))

  var numbers = transaction.blocks.keys(), writes = Deque<(BlockNumber, Block)>()
  rng.shuffle(edit numbers)
  for number in numbers { writes.push_back((number, transaction.blocks[number])) }
  if rng.chance(0.2) {
    for number in numbers { writes.push_back((number, read_block(number))) }
  }

  Landing { writes, pace: [0.0, 0.1, 0.5][rng.below(3)], rng: random.new(rng.below(1 << 32)) }
}

type Edit = operation(Operation) | patch(BlockNumber) | mark(BlockNumber) | allocate

fn random_edit(edit rng: Rng) -> Edit {
  volume = filesystem.mount()
  block = u32(rng.below(shape.block_count))
  match rng.below(12) {
    0 => :patch(block)
    1 => :mark(block)
    2 => :allocate
    else => :operation(random_operation(edit rng, all_paths(volume)))
  }
}

fn apply(edit volume: FileSystem, change: Edit) -> Text {
  {
    match change {
      :operation(operation) => return perform(edit volume, operation)?.name else "done"
      :patch(block) => volume.draft.patch(block, 1023, [0])
      :mark(block) => volume.draft.set_bit(:block_bitmap, block, true)
      :allocate => _ = volume.draft.allocate_inode(Inode { kind: :file, links: 1 })
    }
  } catch problem {
    return "{problem}"
  }

  "done"
}

test "a commit is out of date, or is as if its edits had waited for the one that they overlapped" (
  seed: u32,
) {
  set_time_limit(120s)
  filesystem.format(shape.inode_count)
  var rng = random.new(seed)
  for _ in 0..60 {
    var landing = rival_commit(edit rng), volume = filesystem.mount(wipes: rng.chance(0.3))
    edits = List.filled_by(rng.between(1, 3), _ => random_edit(edit rng))
    for _ in 0..rng.below(landing.writes.size + 1) { landing.land_one() }
    is_overlapped = not landing.writes.is_empty()

    // An edit that leaves nothing pending is no part of the transaction, so it's forgotten.
    var kept = List<(Edit, Text)>()
    for change in edits {
      outcome = with Device = edit landing { apply(edit volume, change) }
      if volume.draft.pending.blocks.is_empty() {
        volume.draft.next_block = 0
        volume.draft.next_inode = 0
      } else {
        kept.push((change, outcome))
      }
    }

    while not landing.writes.is_empty() { landing.land_one() }
    stored = copy Device.blocks
    report = volume.check() catch DiskError.out_of_date {
      expect is_overlapped
      expect volume.commit() fails DiskError.out_of_date
      expect Device.blocks == stored
      continue
    }

    var patient = filesystem.mount()
    for (change, outcome) in kept { expect apply(edit patient, change) == outcome }
    expect volume.draft.pending == patient.draft.pending
    if report.violations.is_empty() { volume.commit() }
    check_whole_volume(shape.block_count, shape.inode_count)
  }
}
