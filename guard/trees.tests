import ../device { Device, MemoryDisk, block_size }
import ../filesystem { FileSystem }
import ../tests/helpers/sample { block_count, refusal, sample_volume, set_pointer }
import ./decode { Decoded }

with Device = MemoryDisk.new(block_count)

fn decode_pending(volume: FileSystem) -> Decoded {
  var versions = Versions.new(volume.draft.layout, volume.draft.pending)
  decode.decode(edit versions)
}

// The inode, level, index, old block and new block of each changed pointer.
fn pointers(volume: FileSystem) -> List<(Int, Int, Int, Int, Int)> {
  decode_pending(volume).changes.pointers.map(change => {
    owner = change.owner
    (Int(owner.inode), Int(owner.level), Int(owner.index), Int(change.before), Int(change.after))
  })
}

test "a write to an indirect block is found, though nothing above it changed" {
  var volume = sample_volume()
  volume.draft.patch(10, 4, [99])
  expect pointers(volume) == [(4, 0, 10, 0, 99)]
}

test "a file's bytes aren't mistaken for bookkeeping" {
  var volume = sample_volume()
  volume.write("/a", 0, volume.draft.block(10))
  volume.write("/docs/b", 0, volume.draft.block(7))
  expect decode_pending(volume).changes.lines() == ["inode 5's size: 1 -> 1024"]
}

test "a removed file loses the pointers on the disk, whatever its blocks are reused for" {
  var volume = sample_volume()
  volume.remove("/a")
  volume.write("/docs/b", block_size, [u8(7); 2 * block_size])
  expect pointers(volume)
    == [(4, 0, 0, 9, 0), (4, 1, 9, 10, 0), (4, 0, 9, 11, 0), (5, 0, 1, 0, 9), (5, 0, 2, 0, 10)]
}

test "an inode that's reused as a directory gets new pointers and a new entry" {
  var volume = sample_volume()
  volume.remove("/docs/b")
  volume.make_directory("/docs/b")
  volume.rename("/a", "/docs/b/a")
  expect decode_pending(volume).changes.lines().last_items(6) == [
    "pointer in file 5 (block 0): 12 -> none",
    "pointer in directory 5 (block 0): none -> 12",
    `directory 1 loses the name "a" for file 4`,
    `directory 2 loses the name "b" for file 5`,
    `directory 5 gains the name "a" for file 4`,
    `directory 2 gains the name "b" for directory 5`,
  ]
}

test "a dropped indirect block isn't compared in place, wherever the one above it is" {
  var volume = sample_volume()
  volume.write("/docs/b", 65_801 * block_size, "far")

  // Blocks 13 to 16 are now a chain from the triple indirect block down. Its top goes to 17.
  top = volume.draft.allocate_block(Owner.in_inode(5, :file, 11))
  volume.draft.set_block(top, volume.draft.block(13))
  volume.draft.free_block(13)
  set_pointer(edit volume, 5, 11, top)
  volume.commit()

  // The rest of the chain is dropped, and reused for bytes that would be wild as pointers.
  volume.draft.set_block(top, zero_block)
  for block in u32(14)..=16 { volume.draft.free_block(block) }
  volume.write("/a", block_size, [u8(0xff); 4 * block_size])
  expect refusal(edit volume).is_empty()
}

test "an indirect block that points to itself is read once" {
  var volume = sample_volume(), inode = volume.draft.inode(5)
  inode.pointers[11] = 50
  volume.draft.set_inode(5, inode)
  for slot in 0..pointers_per_block { volume.draft.patch(50, 4 * slot, [50]) }
  expect pointers(volume).size == 1 + pointers_per_block
}

test "a directory block full of nonsense is explained" {
  var volume = sample_volume()
  volume.draft.set_block(8, [0xff; block_size])
  expect decode_pending(volume).violations.map(violation => "{violation}")
    == ["block 8 belongs to directory 2 (block 0), but doesn't hold well-formed entries"]
}
