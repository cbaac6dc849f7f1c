import ../device { Device, MemoryDisk, zero_block }
import ../filesystem { FileSystem }
import ../tests/helpers/sample { block_count, sample_volume }

with Device = MemoryDisk.new(block_count)

fn decode_pending(volume: FileSystem) -> Decoded {
  var versions = Versions.new(volume.draft.layout, volume.draft.pending)
  decode(edit versions)
}

test "a new file with one block is decoded" {
  var volume = sample_volume()
  volume.create_file("/c")
  volume.write("/c", 0, "hello")
  expect decode_pending(volume).changes.lines() == [
    "inode 6 is allocated",
    "inode 6's kind: free -> file",
    "inode 6's links: 0 -> 1",
    "inode 6's size: 0 -> 5",
    "block 13 is allocated",
    "block 13's owner: nobody -> file 6 (block 0)",
    "pointer in file 6 (block 0): none -> 13",
    `directory 1 gains the name "c" for file 6`,
  ]
}

test "blocks that are written with what they already hold change nothing" {
  var volume = sample_volume()
  for number in 0..block_count {
    volume.draft.set_block(u32(number), volume.draft.block(u32(number)))
  }

  expect decode_pending(volume) == Decoded {}
}

test "each write that makes no sense is explained" {
  var volume = sample_volume()
  volume.draft.set_block(block_count, zero_block)
  volume.draft.patch(0, 100, [1])
  volume.draft.set_bit(:inode_bitmap, 0, true)
  volume.draft.set_bit(:block_bitmap, 6, true)
  volume.draft.set_owner(block_count, decode_owner(1))
  volume.draft.set_inode(4, Inode { ..volume.draft.inode(4), kind: :free })
  volume.draft.set_inode(21, Inode { kind: :file })
  expect decode_pending(volume).violations.map(violation => "{violation}") == [
    "block 0 is the superblock, which mustn't change",
    "inode 0 doesn't exist, so its bit and its record mustn't change",
    "block 6 isn't in the data area, so its bit and its owner mustn't change",
    "block 200 isn't in the data area, so its bit and its owner mustn't change",
    "inode 4 is free but wasn't cleared",
    "inode 21 doesn't exist, so its bit and its record mustn't change",
    "block 200 is written, but it's past the end of the volume",
  ]
}
