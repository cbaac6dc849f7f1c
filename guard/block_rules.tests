import ../device { Device, MemoryDisk, block_size }
import ../tests/helpers/sample { block_count, refusal, sample_volume, set_pointer }

with Device = MemoryDisk.new(block_count)

fn file_block(inode: u32, index: Size) -> Owner {
  Owner { inode, is_directory: false, level: 0, index }
}

test "a new block has to be marked as allocated" {
  var volume = sample_volume()
  volume.write("/docs/b", block_size, "more")
  volume.draft.set_bit(:block_bitmap, 13, false)
  expect refusal(edit volume) == ["block 13 is given to file 5 (block 1), but it's marked as free"]
}

test "a block can't be taken from an owner that keeps it" {
  var volume = sample_volume()
  set_pointer(edit volume, 4, 1, 12)
  volume.draft.set_owner(12, file_block(4, 1))
  expect refusal(edit volume)
    == ["block 12 is given to file 4 (block 1), but file 5 (block 0) still points to it"]
}

test "a block can be handed over by its owner" {
  var volume = sample_volume()
  set_pointer(edit volume, 5, 0, no_block)
  set_pointer(edit volume, 4, 1, 12)
  volume.draft.set_owner(12, file_block(4, 1))
  expect refusal(edit volume).is_empty()
}

test "an indirect block can be copied elsewhere, and keep what it points to" {
  var volume = sample_volume()
  moved = volume.draft.allocate_block(Owner.in_inode(4, :file, 9))
  volume.draft.set_block(moved, volume.draft.block(10))
  volume.draft.set_block(10, [0xff; block_size])
  volume.draft.free_block(10)
  set_pointer(edit volume, 4, 9, moved)
  expect refusal(edit volume).is_empty()
}

test "a block can't be handed to two owners" {
  var volume = sample_volume()
  set_pointer(edit volume, 5, 0, no_block)
  set_pointer(edit volume, 4, 1, 12)
  set_pointer(edit volume, 4, 2, 12)
  volume.draft.set_owner(12, file_block(4, 1))
  expect refusal(edit volume) == ["block 12 is given to both file 4 (block 1) and file 4 (block 2)"]
}

test "a handover has to be recorded" {
  var volume = sample_volume()
  set_pointer(edit volume, 5, 0, no_block)
  set_pointer(edit volume, 4, 1, 12)
  expect refusal(edit volume)
    == ["block 12 is recorded as belonging to file 5 (block 0), but it belongs to file 4 (block 1)"]
}

test "a block that's in use can't be freed" {
  var volume = sample_volume()
  volume.draft.free_block(11)
  expect refusal(edit volume) == ["block 11 is freed, but file 4 (block 9) still points to it"]
}

test "each leaked block is explained" {
  var volume = sample_volume()
  _ = volume.draft.allocate_block(file_block(5, 1))
  set_pointer(edit volume, 4, 9, no_block)
  expect refusal(edit volume) == [
    "block 13 is allocated, but nothing points to it",
    "block 10 is dropped by file 4 (the indirect block for 9 to 264), but it's neither freed nor handed over",
    "block 11 is dropped by file 4 (block 9), but it's neither freed nor handed over",
  ]
}

test "a pointer can't leave the data area" {
  var volume = sample_volume()
  block: u32 = each(1, 6, block_count, 0xffff_ffff)
  volume.draft.patch(10, 4, block.le_bytes())
  expect refusal(edit volume)
    == ["block {block} is given to file 4 (block 10), but it isn't in the data area"]
}
