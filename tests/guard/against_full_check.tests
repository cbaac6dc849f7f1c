// The guard has to give the same verdict as a walk of the whole volume.

import random { Rng }

import ../../changes { Changes, EntryChange }
import ../../commitguard { Guard, Refused }
import ../../device { Device, DiskError, MemoryDisk, Transaction, read_block }
import ../../filesystem { FileSystem }
import ../helpers/bugs { find_targets, plant_bug }
import ../helpers/devices { Preview }
import ../helpers/full_check {
  Broken, Name, Position, Structure, check_whole_volume, walk_whole_volume,
}
import ../helpers/workload { Shape, perform_random }

// What the whole-volume check would find wrong after this transaction.
fn harm(shape: Shape, transaction: Transaction) -> Text? {
  if transaction.blocks.any((number, _) => number >= shape.block_count) {
    return "a write is off the disk"
  }

  if transaction.blocks.get(0) is some(written) and written[16..24] != read_block(0)[16..24] {
    return "the count of commits is overwritten"
  }

  with Device = Preview { transaction } {
    check_whole_volume(shape.block_count, shape.inode_count) catch Broken(broken) {
      return broken.why
    }
  }

  none
}

fn shuffled(transaction: Transaction, edit rng: Rng) -> Transaction {
  var numbers = transaction.blocks.keys(), reordered = Transaction {}
  rng.shuffle(edit numbers)
  for number in numbers { reordered.write(number, transaction.blocks[number]) }
  reordered
}

fn used_volume(shape: Shape, edit rng: Rng) -> FileSystem {
  filesystem.format(shape.inode_count)
  var volume = filesystem.mount()
  perform_random(edit volume, edit rng, 5 + rng.below(40))
  volume.commit()
  volume
}

fn sorted_names(changes: [EntryChange]) -> List<Name> {
  changes
    .map(change => {
      entry = change.entry
      (Int(change.directory), Int(change.bucket), entry.name, Int(entry.inode), Int(entry.kind))
    })
    .sorted()
}

// The guard's proofs take the changed pointers and names as given. This checks that they're the
// whole difference between two walks, with none left out, made up or listed twice.
fn expect_difference(changes: Changes, before: Structure, after: Structure) {
  var differences = List<(Position, Int, Int)>()
  for position in Set.of(before.pointers.keys() + after.pointers.keys()) {
    (was, now) = (before.pointers.get(position) else 0, after.pointers.get(position) else 0)
    if was != now { differences.push((position, was, now)) }
  }

  listed = changes.pointers.map(change => {
    owner = change.owner
    position: Position = (owner.inode, owner.is_directory, owner.level, owner.index)
    (position, Int(change.before), Int(change.after))
  })

  expect listed.sorted() == differences.sorted()
  expect sorted_names(changes.added) == after.names.difference(before.names).keys().sorted()
  expect sorted_names(changes.removed) == before.names.difference(after.names).keys().sorted()
}

// Commits a sound transaction, and compares what the guard says it changes with what it did change.
fn commit_and_compare(edit guard: Guard, edit structure: Structure, transaction: Transaction) {
  report = guard.check(transaction)
  expect report.violations == []
  guard.commit(transaction)
  before =
    replace(edit structure, walk_whole_volume(guard.layout.block_count, guard.layout.inode_count))
  expect_difference(report.changes, before, structure)
}

test "correct operations pass, however they're grouped and their blocks arrive" (seed: u32) {
  set_time_limit(120s)
  shape = each(Shape.all)
  with Device = MemoryDisk.new(shape.block_count) {
    var rng = random.new(seed), volume = used_volume(shape, edit rng), guard = Guard.open()
    var structure = walk_whole_volume(shape.block_count, shape.inode_count)
    for _ in 0..shape.rounds(25) {
      perform_random(edit volume, edit rng, [1, 2, 5, 20][rng.below(4)])
      commit_and_compare(
        edit guard,
        edit structure,
        shuffled(volume.draft.take_pending(), edit rng),
      )
    }
  }
}

test "the guard refuses exactly the transactions that would break the volume" (seed: u32) {
  set_time_limit(120s)
  shape = each(Shape.all)
  with Device = MemoryDisk.new(shape.block_count) {
    var rng = random.new(seed), volume = used_volume(shape, edit rng), guard = Guard.open()
    var structure = walk_whole_volume(shape.block_count, shape.inode_count)
    for _ in 0..shape.rounds(120) {
      perform_random(edit volume, edit rng, rng.below(4))
      targets = find_targets(volume.draft)
      for _ in 0..[1, 1, 1, 2, 3][rng.below(5)] { plant_bug(edit volume.draft, edit rng, targets) }

      transaction = volume.draft.take_pending()
      report = guard.check(transaction)
      expect guard.check(shuffled(transaction, edit rng)) == report

      stored = copy Device.blocks
      if harm(shape, transaction) is none {
        commit_and_compare(edit guard, edit structure, transaction)
      } else {
        expect guard.commit(transaction) fails Refused { .. }
        expect Device.blocks == stored
      }
    }
  }
}

test "a transaction that overlooks another's commit can't break the volume" (seed: u32) {
  set_time_limit(120s)
  shape = each(Shape.all)
  with Device = MemoryDisk.new(shape.block_count) {
    var rng = random.new(seed), first = used_volume(shape, edit rng), second = filesystem.mount()
    var guard = Guard.open()
    for _ in 0..shape.rounds(10) {
      perform_random(edit first, edit rng, 2)
      perform_random(edit second, edit rng, 2)
      first.commit()
      transaction = second.draft.take_pending()
      is_harmless = harm(shape, transaction) is none
      expect guard.check(transaction).violations.is_empty() == is_harmless
      guard.commit(transaction) catch Refused(_) {}
      check_whole_volume(shape.block_count, shape.inode_count)
    }
  }
}

test "a check of a volume that's already damaged ends without a panic" (seed: u32) {
  set_time_limit(120s)
  shape = each(Shape.all)
  with Device = MemoryDisk.new(shape.block_count) {
    var rng = random.new(seed), volume = used_volume(shape, edit rng), guard = Guard.open()
    targets = find_targets(volume.draft)
    for _ in 0..shape.rounds(60) {
      for _ in 0..2 { plant_bug(edit volume.draft, edit rng, targets) }
      transaction = volume.draft.take_pending()
      _ = guard.check(transaction) catch DiskError(problem) { expect problem is :damaged(_) }
      _ = Device.commit(transaction)

      // A damaged superblock stops every check at once, so it's mended for the rounds to come.
      var mend = Transaction {}
      mend.write(0, guard.layout.superblock())
      if not guard.layout.has_superblock(read_block(0)) {
        expect guard.check(mend) fails DiskError.other_volume
        _ = Device.commit(mend)
      }
    }
  }
}
