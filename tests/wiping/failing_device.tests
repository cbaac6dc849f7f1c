// A mount that wipes, on devices that are small or that fail.

import ../../device { Device, DiskError, MemoryDisk, Transaction, block_size }
import ../../filesystem { FileSystem }
import ../helpers/devices { Failing, Small }
import ../helpers/full_check { check_whole_volume }
import ../helpers/volumes { volume_with }

with Device = MemoryDisk.new(1000)

fn removing_big() -> FileSystem {
  var volume = volume_with("/big", "a".repeat(100 * block_size), wipes: true)
  volume.remove("/big")
  volume
}

fn blocks_left() -> Int {
  Device.blocks.count((_, contents) => contents == ['a'; block_size])
}

fn is_removed() -> Bool {
  check_whole_volume(1000, 100)
  filesystem.mount().list("/").is_empty()
}

test "a device that has just enough room for an ordinary commit has enough to wipe" {
  var volume = removing_big()
  overhead = each(0, 1, 100)
  room = volume.draft.pending.blocks.size + 1 + overhead
  with Device = Small { room, overhead } { volume.commit() }
  expect is_removed() and blocks_left() == 0
}

// Has room for one commit.
type Filling { is_full: Bool = false }

Filling is Device {
  forward block_count, read

  fn commit(edit self, transaction: Transaction) -> Device.commit {
    if replace(edit @is_full, true) { :no_room(1, 0) } else { Device.commit(transaction) }
  }
}

test "a commit is unconfirmed if its wiping finds no room at all" {
  var volume = removing_big()
  with Device = Filling {} { expect volume.commit() fails DiskError.commit_failed }
  expect is_removed() and blocks_left() == 100 and volume.draft.pending.blocks.is_empty()
}

test "nothing is wiped unless the removal is stored, and a wipe that fails is unconfirmed" {
  var volume = removing_big()
  commits_before = each(0, 1)
  with Device = Failing { commits_before } { expect volume.commit() fails DiskError.commit_failed }
  expect is_removed() == (commits_before == 1) and blocks_left() == 100
}

test "a read that fails either stores nothing, or leaves the commit unconfirmed" {
  for reads_before in 0..1000 {
    var volume = removing_big(), failing = Failing { reads_before }
    stored = copy Device.blocks
    with Device = edit failing { volume.commit() } catch DiskError(problem) {
      if Device.blocks == stored {
        expect problem is :read_failed(_)
      } else {
        expect problem == :commit_failed and is_removed()
      }

      continue
    }

    // It only succeeds once it has no read left to fail.
    expect failing.reads_before == 0
    break
  }

  expect is_removed() and blocks_left() == 0
}
