// A device that turns large transactions away.

import ../../device { Device, DiskError, MemoryDisk, Transaction }
import ../../filesystem
import ../helpers/devices { Small }
import ../helpers/full_check { check_whole_volume }
import ../helpers/sample { block_count, inode_count, sample_volume }

with Device = MemoryDisk.new(block_count)

test "a commit that has no room says so in plain digits, and drops its operations" {
  var volume = sample_volume()
  volume.create_file("/c")
  Device.commit.answer_next(:no_room(12_345, 1024))
  expect volume.commit() fails DiskError(problem)
    and "{problem}" == "the transaction needs room for 12345 blocks, and the journal has 1024"
  expect volume.draft.pending.blocks.is_empty()
}

test "a format clears all of the tables, whatever the room" with Device = MemoryDisk.new(40_000) {
  var junk = Transaction {}
  for number in 0..400 { junk.write(u32(number), [0xff; 1024]) }
  expect Device.commit(junk) == :done

  with Device = Small { room: each(3, 16, 17, 255, 256) } { filesystem.format(inode_count) }
  check_whole_volume(40_000, inode_count)
}

test "a format gives up if smaller transactions don't help" {
  if each(true, false) {
    Device.commit.answer_next(:no_room(300, 256))
    expect filesystem.format(inode_count) fails DiskError.no_room(300, 256)
  } else {
    with Device = Small { room: 0 } {
      expect filesystem.format(inode_count) fails DiskError.no_room(7, 0)
    }
  }
}
