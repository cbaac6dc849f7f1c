import ./device { MemoryDisk, block_size }
import ./filesystem
import ./layout { LayoutError }
import ./simulated_disk { SimulatedDisk }
import ./tests/helpers/journaled {
  disk_size, disk_with, formatted_disk, inode_count, journal_size, reopened_files, room,
}

with PlainDisk = SimulatedDisk.new(disk_size)

test "a commit is still there after a power cut" {
  var disk = disk_with("/todo", "buy milk")
  disk.restart(_ => :lost)
  expect reopened_files(edit disk) == "todo=buy milk"
}

test "a room that's too small or too large is an error, and nothing is written" {
  expect prepare(each(15, 0, -1, Int.min_value())) fails JournalError.room_too_small
  expect prepare(each(1092, 1100, 1 << 32, Int.max_value())) fails JournalError.room_too_large
  expect PlainDisk.steps() == 0
}

test "the device is the blocks that the journal doesn't take" {
  (chosen, size) = each((room, u32(disk_size - journal_size)), (1091, u32(1)))
  prepare(chosen)
  with Device = open() {
    expect Device.block_count() == size and Device.read(size) == :failed
    var transaction = Transaction {}
    transaction.write(size - 1, [7; block_size])
    expect Device.commit(transaction) == :done
    expect PlainDisk.read(disk_size - 1) == :ok([7; block_size])

    steps = PlainDisk.steps()
    transaction.write(each(size, 0xffff_ffff), zero_block)
    expect Device.commit(transaction) == :failed and PlainDisk.steps() == steps
  }
}

test "a disk of zeros or of no blocks has no journal, and isn't written to" {
  with PlainDisk = SimulatedDisk.new(each(disk_size, 0)) {
    expect open() fails problem and "{problem}" == "the disk has no journal"
    expect PlainDisk.steps() == 0
  }
}

test "a bare volume has no journal, and isn't written to" with Device = MemoryDisk.new(disk_size) {
  filesystem.format(inode_count)
  for number in 0..20 {
    plain_disk.write(u32(number), device.read_block(u32(number)))
  }

  expect open() fails JournalError.no_journal
  expect PlainDisk.steps() == 20
}

test "preparing a disk destroys its volume" with PlainDisk = formatted_disk() {
  prepare(each(room, room + 1))
  with Device = open() { expect filesystem.mount() fails LayoutError.not_a_volume }
}

test "an empty commit makes no write and no flush" with PlainDisk = formatted_disk() {
  with Device = open() {
    var volume = filesystem.mount()
    steps = PlainDisk.steps()
    volume.commit()
    expect PlainDisk.steps() == steps
  }
}
