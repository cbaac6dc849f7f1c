// Checkpoints on the pending transaction.

import random

import ../../commitguard { Refused }
import ../../device { Device, MemoryDisk, Transaction, block_size }
import ../../file_error { FileError }
import ../../filesystem
import ../helpers/volumes { volume_with }
import ../helpers/workload { Shape, all_paths, perform, random_operation }

with Device = MemoryDisk.new(1000)

test "rolling back undoes every operation since the checkpoint, or else since the commit" {
  var volume = volume_with("/a", "keep")
  if each(true, false) { volume.draft.checkpoint() }
  volume.write("/a", 0, "XX")
  volume.write("/a", 2, "YY")
  volume.draft.roll_back()
  volume.commit()
  expect volume.read("/a", 0, 9) == "keep".bytes
}

test "an operation that fails undoes only itself, and leaves the checkpoint where it was" {
  var volume = volume_with("/a", "keep")
  volume.write("/a", 0, "K")
  volume.draft.checkpoint()
  volume.create_file("/b")
  expect volume.create_file("/a") fails FileError.exists
  volume.write("/a", 2, "YY")
  expect volume.read("/a", 0, 9) == "KeYY".bytes and volume.stat("/b").1.kind == :file

  volume.draft.roll_back()
  volume.commit()
  expect volume.read("/a", 0, 9) == "Keep".bytes
  expect volume.stat("/b") fails FileError.not_found
}

test "a commit that's refused takes the checkpoint with it" {
  var volume = volume_with("/a", "keep")
  volume.write("/a", 0, "K")
  volume.draft.checkpoint()
  volume.draft.free_block(19)
  expect volume.commit() fails Refused { .. }

  volume.write("/a", 2, "YY")
  volume.draft.roll_back()
  expect volume.draft.pending.blocks.is_empty()
  volume.commit()
  expect volume.read("/a", 0, 9) == "keep".bytes
}

test "with no checkpoint, even a block that was put straight into the transaction is rolled back" {
  var volume = volume_with("/a", "keep")
  volume.draft.pending.write(volume.stat("/a").1.pointers[0], ['x'; block_size])
  volume.draft.roll_back()
  expect volume.draft.pending.blocks.is_empty()
}

// The volume is cramped, so that some operations fail partway.
test "a checkpoint is as good as a copy of the pending transaction" (seed: u32)
    with Device = MemoryDisk.new(Shape.cramped.block_count) {
  set_time_limit(120s)
  filesystem.format(Shape.cramped.inode_count)
  var rng = random.new(seed), volume = filesystem.mount(), marked = Transaction {}
  for _ in 0..200 {
    before = copy volume.draft.pending
    match rng.below(20) {
      0 => {
        if rng.chance(0.8) { volume.commit() } else { volume.abort() }
        marked = Transaction {}
      }
      1..=3 => {
        volume.draft.checkpoint()
        marked = before
      }
      4 | 5 => {
        volume.draft.roll_back()
        expect volume.draft.pending == marked
      }
      6 | 7 => {
        file = rng.choice(all_paths(volume).files) else continue
        block = volume.stat(file).1.pointers[0]
        if block != 0 { volume.draft.patch(block, 0, rng.bytes(1)) }
      }
      else => if perform(edit volume, random_operation(edit rng, all_paths(volume))) is not none {
        expect volume.draft.pending == before
      }
    }
  }
}
