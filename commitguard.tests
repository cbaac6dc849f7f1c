import ./device { MemoryDisk, zero_block }
import ./directories { Entry }
import ./filesystem
import ./fs/names
import ./tests/helpers/full_check { check_whole_volume }
import ./tests/helpers/sample { block_count, inode_count, refusal, sample_volume }

with Device = MemoryDisk.new(block_count)

test "a refusal leaves the disk as it was, and the file system carries on from there" {
  var volume = sample_volume()
  stored = copy Device.blocks
  volume.write("/a", 0, "changed")
  volume.draft.free_block(12)
  expect volume.commit() fails Refused { .. }
  expect Device.blocks == stored

  expect volume.read("/a", 0, 5) == "first".bytes
  volume.create_file("/c")
  expect volume.commit() succeeds
}

test "a refusal's text gives each of its reasons" {
  var volume = sample_volume()
  volume.draft.free_block(12)
  volume.draft.set_bit(:inode_bitmap, 9, true)
  expect volume.commit() fails Refused(refused)
    and "{refused}"
      == "the transaction was refused: block 12 is freed, but file 5 (block 0) still points to it; inode 9 is free, but it's marked as allocated"
}

test "a refusal's text gives ten reasons, and counts the rest" with Device = MemoryDisk.new(1000) {
  filesystem.format(100)
  var volume = filesystem.mount()
  for number in 0..=10 {
    volume.create_file("/f{number}")
    volume.write("/f{number}", 0, "x")
  }

  volume.commit()
  (freed, ending) = each((10, ""), (11, "; and 1 more"))
  for number in 0..freed {
    volume.draft.free_block(volume.stat("/f{number}").1.pointers[0])
  }

  reasons = List.filled_by(
    10,
    n => "block {19 + n} is freed, but file {2 + n} (block 0) still points to it",
  )
  expect volume.commit() fails Refused(refused)
    and refused.violations.size == freed
    and "{refused}" == "the transaction was refused: {reasons.join("; ")}{ending}"
}

test "zeros on a block of the bitmap give a short text, and every violation"
    with Device = MemoryDisk.new(20_000) {
  filesystem.format(100)
  var volume = filesystem.mount()
  volume.create_file("/large")
  volume.write("/large", 0, List.filled(18 << 20, u8(1)))
  volume.commit()

  volume.draft.set_block(volume.draft.layout.spot(:block_bitmap, 0).block + 1, zero_block)
  expect volume.check().violations.size == 8192
  expect volume.commit() fails Refused(refused)
    and refused.violations.size == 8192
    and "{refused}".count("; ") == 10
    and "{refused}".ends_with("; and 8182 more")
}

test "a transaction that couldn't be checked isn't stored" {
  var volume = sample_volume()
  volume.create_file("/c")
  commits = Device.commit.calls.size
  Device.read.answer_next(each(:failed, :canceled, :malformed))
  expect volume.commit() fails DiskError.read_failed(_)
  expect Device.commit.calls.size == commits
}

test "a commit that the device doesn't confirm is reported" {
  var volume = sample_volume()
  volume.create_file("/c")
  Device.commit.answer_next(each(:failed, :canceled, :malformed))
  expect volume.commit() fails DiskError.commit_failed
}

test "damage that's already on the disk isn't blamed on the transaction" {
  var volume = sample_volume()
  if each(true, false) {
    volume.draft.set_owner(12, none)
  } else {
    volume.draft.set_bit(:block_bitmap, 12, false)
  }

  expect Device.commit(volume.draft.take_pending()) == :done
  volume.remove("/docs/b")
  expect volume.commit() fails DiskError.damaged(12)
}

test "a file system that was mounted before a format can't break the new volume" {
  var volume = sample_volume()
  filesystem.format(10 * inode_count)

  // By the old layout, the root's first bucket would go in what's now the inode table.
  volume.create_file("/c")
  expect volume.commit() fails DiskError.other_volume
  check_whole_volume(block_count, 10 * inode_count)
}

test "a guard gives no verdict on a device with another layout, and still works on its own" {
  var volume = sample_volume()
  volume.create_file("/c")
  with Device = MemoryDisk.new(block_count + 1) {
    filesystem.format(inode_count)
    expect volume.check() fails DiskError.other_volume
  }

  expect volume.commit() succeeds
}

test "a name can't add a line to an explanation, or send commands to a terminal" {
  var volume = sample_volume()
  name = "x\ninode 4 is freed\u{1b}[2J"
  shown = `"x\u{a}inode 4 is freed\u{1b}[2J"`
  volume.link("/a", name)
  expect volume.check().changes.lines().last() == "directory 1 gains the name {shown} for file 4"

  names.insert(edit volume.draft, 2, Entry { name, inode: 99, kind: :file })
  expect refusal(edit volume) == ["{shown} in directory 2 names inode 99, which doesn't exist"]
}

test "the longest name is shown whole, though all of it is escaped" {
  var volume = sample_volume()
  volume.link("/a", "\u{7f}".repeat(255))
  expect volume.check().changes.lines().last()?.count(`\u{7f}`) == 255
}
