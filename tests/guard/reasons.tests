// A refusal gives the true reason, and doesn't blame what's right. Above all, a transaction that's
// right but for one block's recorded owner gets just that reason.

import random { Rng }

import ../../commitguard { Guard, Refused }
import ../../device { Device, MemoryDisk, Transaction, block_size }
import ../../draft { Draft }
import ../../file_error { FileError }
import ../../filesystem { FileSystem }
import ../../inodes { Owner }
import ../helpers/bugs { find_targets, redirect }
import ../helpers/sample { set_pointer }
import ../helpers/volumes { volume_with }
import ../helpers/workload { Shape, perform_random }

// /a is file 2, and has handed all of its blocks to /b.
fn exchanging(blocks: Int) -> FileSystem {
  var volume = volume_with("/a", List.filled(blocks * block_size, u8(1)))
  volume.create_file("/b")
  volume.commit()
  volume.exchange("/a", "/b")
  volume
}

test "an indirect block that's handed over with its old owner is the only reason given"
    with Device = MemoryDisk.new(1000) {
  var volume = exchanging(100)
  volume.draft.set_owner(28, Owner.in_inode(2, :file, 9))
  expect volume.commit() fails Refused(refused)
    and refused.violations.size == 1
    and "{refused}"
      == "the transaction was refused: block 28 is recorded as belonging to file 2 (the indirect block for 9 to 264), but it belongs to file 3 (the indirect block for 9 to 264)"
}

test "so is any block of a deeper tree" with Device = MemoryDisk.new(20_000) {
  set_time_limit(120s)
  var volume = exchanging(1000)
  changes = volume.check().changes.owners
  expect changes.map(change => Int(change.block)) == List.filled_by(1005, n => 170 + n)

  volume.draft.checkpoint()
  for change in changes {
    volume.draft.set_owner(change.block, change.before)
    expect volume.check().violations
      == [:block(change.block, :wrong_owner(change.before, change.after))]
    volume.draft.roll_back()
  }
}

test "several indirect blocks that keep their old owners get one reason each"
    with Device = MemoryDisk.new(20_000) {
  var volume = exchanging(1000)
  blocks: [u32; 4] = [179, 437, 694, 951]
  for change in volume.check().changes.owners {
    if blocks.has(change.block) { volume.draft.set_owner(change.block, change.before) }
  }

  reasons = volume.check().violations.map(violation => "{violation}")
  expect reasons.size == 4
  for at, block in blocks {
    expect reasons[at].starts_with("block {block} is recorded as belonging to file 2")
  }
}

test "a pointer to a free indirect block isn't blamed for what that block used to point to"
    with Device = MemoryDisk.new(1000) {
  var volume = volume_with("/a", "a".repeat(12 * block_size))
  volume.create_file("/b")
  volume.commit()
  expect volume.stat("/a").1.pointers[9] == 28
  volume.remove("/a")
  volume.commit()

  set_pointer(edit volume, 3, 9, 28)
  expect volume.commit() fails Refused(refused)
    and "{refused}"
      == "the transaction was refused: block 28 is given to file 3 (the indirect block for 9 to 264), but it's marked as free"
}

// Moves some block to another place, which may be one that the transaction has freed.
fn relocate(edit draft: Draft, edit rng: Rng) {
  targets = find_targets(draft)
  (owner, block) = rng.choice(targets.blocks) else return
  moved = draft.allocate_block(owner) catch FileError.no_blocks { return }
  draft.set_block(moved, draft.block(block))
  redirect(edit draft, targets, owner, block, moved)
  draft.free_block(block)
}

// A block needn't be written if the disk has its contents already. So this stores some early, where
// that harms no bookkeeping, and leaves them out of the transaction.
fn store_early(edit draft: Draft, edit rng: Rng) {
  on_disk = find_targets(Draft.new(draft.layout)).blocks
  var early = Transaction {}
  for block in draft.pending.blocks.keys() {
    is_bookkeeping = on_disk.any(((owner, held)) => held == block and owner.is_bookkeeping())
    if draft.layout.is_data(block) and not is_bookkeeping and rng.chance(0.7) {
      early.write(block, draft.block(block))
      draft.pending.blocks.swap_remove(block)
    }
  }

  expect Device.commit(early) == :done
}

test "whatever a right transaction does, one wrong owner is the only reason given" (seed: u32)
    with Device = MemoryDisk.new(Shape.cramped.block_count) {
  set_time_limit(120s)
  filesystem.format(Shape.cramped.inode_count)
  var rng = random.new(seed), volume = filesystem.mount(), guard = Guard.open()
  for _ in 0..12 {
    perform_random(edit volume, edit rng, rng.below(8))
    for _ in 0..rng.below(3) { relocate(edit volume.draft, edit rng) }
    if rng.chance(0.5) { store_early(edit volume.draft, edit rng) }

    // Each block whose owner changes keeps its old one, or gets none, or gets some other.
    report = guard.check(volume.draft.pending)
    expect report.violations == []
    volume.draft.checkpoint()
    for change in report.changes.owners {
      for wrong in [change.before, none, rng.choice(report.changes.pointers)?.owner] {
        if wrong == change.after { continue }
        volume.draft.set_owner(change.block, wrong)
        expect guard.check(volume.draft.pending).violations
          == [:block(change.block, :wrong_owner(wrong, change.after))]
        volume.draft.roll_back()
      }
    }

    guard.commit(volume.draft.take_pending())
  }
}
