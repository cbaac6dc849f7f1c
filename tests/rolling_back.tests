// Checkpoints on the pending transaction.

import ../device { Device, MemoryDisk }
import ../file_error { FileError }
import ../filesystem { FileSystem }
import ./journaled { add_file }

with Device = MemoryDisk.new(1000)

fn volume_with_keep() -> FileSystem {
  filesystem.format(100)
  var volume = filesystem.mount()
  add_file(edit volume, "/a", "keep")
  volume.commit()
  volume
}

test "rolling back undoes every operation since the checkpoint, or else since the commit" {
  var volume = volume_with_keep()
  if each(true, false) { volume.draft.checkpoint() }
  volume.write("/a", 0, "XX")
  volume.write("/a", 2, "YY")
  volume.draft.roll_back()
  volume.commit()
  expect volume.read("/a", 0, 9) == "keep".bytes
}

test "an operation that fails undoes only itself, and leaves the checkpoint where it was" {
  var volume = volume_with_keep()
  volume.write("/a", 0, "K")
  volume.draft.checkpoint()
  volume.create_file("/b")
  expect volume.create_file("/a") fails FileError.exists
  volume.write("/a", 2, "YY")
  expect volume.read("/a", 0, 9) == "KeYY".bytes and volume.stat("/b").1.kind == :file

  volume.draft.roll_back()
  volume.commit()
  expect volume.read("/a", 0, 9) == "Keep".bytes
  expect volume.stat("/b") fails FileError.not_found
}
