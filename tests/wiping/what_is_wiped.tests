// What a mount that wipes leaves on a device.

import ../../device { Device, MemoryDisk, block_size, read_block, zero_block }
import ../../filesystem { FileSystem }
import ../helpers/full_check { check_whole_volume }
import ../helpers/sample
import ../helpers/volumes { add_file, volume_with }

with Device = MemoryDisk.new(1000)

fn fresh_volume(wipes: Bool = true) -> FileSystem {
  filesystem.format(100)
  filesystem.mount(wipes)
}

fn volume_with_secret() -> FileSystem {
  volume = volume_with("/secret", "hunter2", wipes: true)
  expect read_block(19).starts_with("hunter2")
  volume
}

fn is_wiped(block: Int) -> Bool { read_block(u32(block)) == zero_block }

test "a removed file's block is wiped" {
  var volume = volume_with_secret()
  volume.remove("/secret")
  volume.commit()
  expect is_wiped(19)
  check_whole_volume(1000, 100)
}

test "what an ordinary mount removed stays, even after a wiping mount's commit" {
  filesystem.format(100)
  var ordinary = filesystem.mount(), wiping = filesystem.mount(wipes: true)
  add_file(edit ordinary, "/secret", "hunter2")
  ordinary.commit()
  ordinary.remove("/secret")
  ordinary.commit()
  expect read_block(19).starts_with("hunter2")

  wiping.create_file("/other")
  wiping.commit()
  expect read_block(19).starts_with("hunter2")
}

test "shrinking a file wipes the blocks that it loses, the indirect one too" {
  var volume = fresh_volume()
  add_file(edit volume, "/f", "a".repeat(12 * block_size))
  volume.commit()
  expect volume.stat("/f").1.pointers[9] == 28
  for block in 19..=31 { expect not is_wiped(block) }

  volume.resize("/f", 1500)
  volume.commit()
  for block in 21..=31 { expect is_wiped(block) }
  expect volume.read("/f", 0, 9999) == "a".repeat(1500).bytes
  expect read_block(20)[..].count(byte => byte != 0) == 1500 - block_size
}

test "a file that a rename replaces is wiped" {
  var volume = fresh_volume()
  add_file(edit volume, "/a", "one")
  add_file(edit volume, "/b", "two")
  volume.commit()
  expect read_block(20).starts_with("two")

  volume.rename("/a", "/b")
  volume.commit()
  expect is_wiped(20) and volume.read("/b", 0, 99) == "one".bytes
}

test "a block that a raw edit frees is wiped" {
  var volume = volume_with_secret()
  sample.set_pointer(edit volume, 2, 0, 0)
  volume.draft.free_block(19)
  volume.commit()
  expect is_wiped(19)
}

test "a block that's freed and used again in one commit keeps its new bytes" {
  var volume = volume_with_secret()
  volume.remove("/secret")
  add_file(edit volume, "/new", "new")
  volume.commit()
  expect volume.stat("/new").1.pointers[0] == 19 and volume.read("/new", 0, 99) == "new".bytes
}

fn is_on_device(text: Str) -> Bool { Device.blocks.any((_, contents) => contents.contains(text)) }

test "a file that's written and removed in one transaction leaves nothing" {
  wipes = each(true, false)
  var volume = fresh_volume(wipes)
  add_file(edit volume, "/tmp", "scratch")
  volume.remove("/tmp")
  volume.commit()
  expect is_on_device("scratch") == not wipes
}

test "a removed directory's blocks are wiped, and so are its names" {
  var volume = fresh_volume()
  volume.make_directory("/hidden")
  paths = List.filled_by(60, number => "/hidden/{"name".repeat(60)}{number}")
  for path in paths { volume.create_file(path) }
  volume.commit()
  expect volume.stat("/hidden").1.pointers[9] != 0

  for path in paths { volume.remove(path) }
  if each(true, false) { volume.commit() }
  volume.remove("/hidden")
  volume.commit()
  expect not is_on_device("hidden") and not is_on_device("name")
  for block in 18..1000 { expect is_wiped(block) }
}

test "a raw write to a free block becomes zeros, and the free block beside it is left alone" {
  var ordinary = fresh_volume(wipes: false), wiping = filesystem.mount(wipes: true)
  ordinary.draft.patch(998, 0, "earlier")
  ordinary.draft.patch(999, 0, "earlier")
  ordinary.commit()

  wiping.draft.patch(999, 7, "stray")
  wiping.commit()
  expect is_wiped(999) and read_block(998).starts_with("earlier")
}

test "a refusal gives an ordinary mount's reasons, though it frees a block that it wrote" {
  reasons = [false, true].map(wipes => {
    _ = sample.sample_volume()
    var volume = filesystem.mount(wipes)
    volume.write("/a", 10 * block_size, "eleventh")
    volume.draft.free_block(volume.stat("/a").1.pointers[9])
    sample.refusal(edit volume)
  })

  expect reasons[0].size == 1 and reasons[0] == reasons[1]
}

test "a write to a file isn't wiped because its block's bit was damaged" {
  var volume = volume_with_secret()
  volume.draft.set_bit(:block_bitmap, 19, false)
  expect Device.commit(volume.draft.take_pending()) == :done

  volume.write("/secret", 6, "3")
  volume.commit()
  expect volume.read("/secret", 0, 99) == "hunter3".bytes
}
