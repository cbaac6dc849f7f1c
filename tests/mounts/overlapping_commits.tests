// One mount's commit lands in the middle of another's call. Here the device chooses the moment, so
// that every read can be tried. concurrent_tasks.tests has the same happen between real tasks.

import random { Rng }

import ../../device { Block, BlockNumber, Device, DiskError, MemoryDisk, Transaction, read_block }
import ../../filesystem { FileSystem }
import ../../inodes { Inode }
import ../../layout { read_commit_count }
import ../helpers/devices { Overtaking }
import ../helpers/full_check { check_whole_volume }
import ../helpers/sample { block_count, inode_count, sample_volume }
import ../helpers/workload {
  Operation, Shape, all_paths, perform, perform_random, random_operation,
}

with Device = MemoryDisk.new(block_count)

test "a commit that's overtaken at any read is out of date, and stores nothing" (seed: u32) {
  set_time_limit(120s)
  var rng = random.new(seed), volume = sample_volume()
  for reads_before in 0..30 {
    var overtaking = Overtaking { rival: filesystem.mount(), reads_before }
    perform_random(edit volume, edit rng, 4)
    perform_random(edit overtaking.rival, edit rng, 8)
    rivals = copy overtaking.rival.draft.pending.blocks
    if rivals.is_empty() or volume.draft.pending.blocks.is_empty() { continue }

    var expected = copy Device.blocks
    with Device = edit overtaking { volume.commit() } catch DiskError.out_of_date {
      for number, contents in rivals { expected[number] = contents }
      expect overtaking.has_committed()
      expect expected.all((number, contents) => number == 0 or Device.read(number) == :ok(contents))
      check_whole_volume(block_count, inode_count)
      continue
    }

    expect not overtaking.has_committed()
  }
}

test "a first edit that's overtaken at any read is out of date, or else sees the other commit" {
  var volume = sample_volume()
  var overtaking = Overtaking { rival: filesystem.mount(), reads_before: each(0..12) }
  overtaking.rival.write("/a", 0, "AA")
  is_raw = each(false, true)
  with Device = edit overtaking {
    if is_raw { volume.draft.patch(9, 2, "BB") } else { volume.write("/a", 2, "BB") }
  }

  if not overtaking.has_committed() { overtaking.rival.commit() }
  is_stored = {
    volume.commit()
    true
  } catch DiskError.out_of_date {
    false
  }

  expect volume.read("/a", 0, 5) == (if is_stored { "AABBt" } else { "AArst" }).bytes
}

const shape = Shape.cramped

// A commit that's under way. Before a read, it may do some more of its writes.
type Landing { writes: Deque<(BlockNumber, Block)>, pace: F64, rng: Rng }

fn Landing.land_one(edit self) {
  (number, contents) = @writes.pop_front() else return
  var single = Transaction {}
  single.write(number, contents)
  _ = Device.commit(single)
}

Landing is Device {
  forward block_count, commit

  fn read(edit self, number: BlockNumber) -> Device.read {
    while @rng.chance(@pace) { @land_one() }
    Device.read(number)
  }
}

// Another mount's commit, in any order. Some fail at the end, and put the old blocks back.
fn rival_commit(edit rng: Rng) -> Landing {
  var rival = filesystem.mount()
  perform_random(edit rival, edit rng, rng.between(1, 4))
  var transaction = rival.draft.take_pending()
  transaction.write(0, rival.draft.layout.superblock(read_commit_count() + 1))

  var numbers = transaction.blocks.keys(), writes = Deque<(BlockNumber, Block)>()
  rng.shuffle(edit numbers)
  for number in numbers { writes.push_back((number, transaction.blocks[number])) }
  if rng.chance(0.2) {
    for number in numbers { writes.push_back((number, read_block(number))) }
  }

  Landing { writes, pace: [0.0, 0.1, 0.5][rng.below(3)], rng: random.new(rng.below(1 << 32)) }
}

type Edit = operation(Operation) | patch(BlockNumber) | mark(BlockNumber) | allocate

fn random_edit(edit rng: Rng) -> Edit {
  volume = filesystem.mount()
  block = u32(rng.below(shape.block_count))
  match rng.below(12) {
    0 => :patch(block)
    1 => :mark(block)
    2 => :allocate
    else => :operation(random_operation(edit rng, all_paths(volume)))
  }
}

fn apply(edit volume: FileSystem, change: Edit) -> Text {
  {
    match change {
      :operation(operation) => return perform(edit volume, operation)?.name else "done"
      :patch(block) => volume.draft.patch(block, 1023, [0])
      :mark(block) => volume.draft.set_bit(:block_bitmap, block, true)
      :allocate => _ = volume.draft.allocate_inode(Inode { kind: :file, links: 1 })
    }
  } catch problem {
    return "{problem}"
  }

  "done"
}

// Whatever part of another's commit a mount's edits saw, its own commit either is out of date, or
// stores just what the same edits would have if they'd waited for that one to end.
test "a commit is out of date, or is as if its edits had waited for the one that they overlapped" (
  seed: u32,
) with Device = MemoryDisk.new(shape.block_count) {
  set_time_limit(120s)
  filesystem.format(shape.inode_count)
  var rng = random.new(seed)
  for _ in 0..60 {
    var landing = rival_commit(edit rng), volume = filesystem.mount(wipes: rng.chance(0.3))
    edits = List.filled_by(rng.between(1, 3), _ => random_edit(edit rng))
    for _ in 0..rng.below(landing.writes.size + 1) { landing.land_one() }
    is_overlapped = not landing.writes.is_empty()

    // An edit that leaves nothing pending is no part of the transaction, so it's forgotten.
    var kept = List<(Edit, Text)>()
    for change in edits {
      outcome = with Device = edit landing { apply(edit volume, change) }
      if volume.draft.pending.blocks.is_empty() {
        volume.draft.next_block = 0
        volume.draft.next_inode = 0
      } else {
        kept.push((change, outcome))
      }
    }

    while not landing.writes.is_empty() { landing.land_one() }
    stored = copy Device.blocks
    report = volume.check() catch DiskError.out_of_date {
      expect is_overlapped
      expect volume.commit() fails DiskError.out_of_date
      expect Device.blocks == stored
      continue
    }

    var patient = filesystem.mount()
    for (change, outcome) in kept { expect apply(edit patient, change) == outcome }
    expect volume.draft.pending == patient.draft.pending
    if report.violations.is_empty() { volume.commit() }
    check_whole_volume(shape.block_count, shape.inode_count)
  }
}
