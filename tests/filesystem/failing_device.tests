// A device that fails once, at each point of an operation, a check or a format in turn.

import ../../device { Device, DiskError, MemoryDisk, block_size }
import ../../filesystem
import ../../layout { LayoutError }
import ../helpers/devices { Failing }
import ../helpers/full_check { check_whole_volume }
import ../helpers/sample { block_count, inode_count, sample_volume }
import ../helpers/workload { Operation, perform }

with Device = MemoryDisk.new(block_count)

const operations: List<Operation> = [
  :create_file("/docs/inner/c"),
  :make_directory("/docs/inner/d"),
  :remove("/a"),
  :link("/a", "/docs/inner/c"),
  :rename("/docs/b", "/a"),
  :rename("/docs/inner", "/inner"),
  :exchange("/a", "/docs/b"),
  :write("/a", 265 * block_size - 1, [1, 2]),
  :resize("/a", 9 * block_size + 1),
]

test "an operation whose read fails leaves the pending transaction as it was" {
  var volume = sample_volume()
  operation = operations[each(0..operations.size)]
  volume.write("/docs/b", 0, "earlier")
  pending = copy volume.draft.pending
  for reads_before in 0..1000 {
    var failing = Failing { reads_before }
    with Device = edit failing {
      problem = perform(edit volume, operation) catch DiskError.read_failed(_) {
        expect volume.draft.pending == pending
        continue
      }

      expect problem is none
    }

    // It only succeeds once it has no read left to fail.
    expect failing.reads_before == 0
    break
  }

  expect volume.draft.pending != pending
  volume.commit()
  check_whole_volume(block_count, inode_count)
}

test "a commit stores nothing, whichever of its check's reads fails" {
  var volume = sample_volume()
  operation = operations[each(0..operations.size)]
  stored = copy Device.blocks
  for reads_before in 0..1000 {
    expect perform(edit volume, operation) is none
    var failing = Failing { reads_before }
    with Device = edit failing { volume.commit() } catch DiskError.read_failed(_) {
      expect Device.blocks == stored
      continue
    }

    expect failing.reads_before == 0
    break
  }

  expect Device.blocks != stored
  check_whole_volume(block_count, inode_count)
}

test "a format that fails partway leaves the old volume or none"
    with Device = MemoryDisk.new(70_000) {
  filesystem.format(inode_count)

  // Three transactions clear the tables, and a fourth makes the volume.
  commits_before = each(0..4)
  with Device = Failing { commits_before } {
    expect filesystem.format(2 * inode_count) fails DiskError.commit_failed
  }

  if commits_before == 0 {
    check_whole_volume(70_000, inode_count)
  } else {
    expect filesystem.mount() fails LayoutError.not_a_volume
  }

  with Device = Failing { commits_before: 4 } { filesystem.format(2 * inode_count) }
  check_whole_volume(70_000, 2 * inode_count)
}
