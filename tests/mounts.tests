// Several mounts of one device.

import ../commitguard { Refused }
import ../device { Device, MemoryDisk }
import ../file_error { FileError }
import ../filesystem { FileSystem }

with Device = MemoryDisk.new(1000)

pub const out_of_date = "the volume has changed since these operations began"

fn two_mounts() -> (FileSystem, FileSystem) {
  filesystem.format(100)
  (filesystem.mount(), filesystem.mount())
}

fn add_file(edit volume: FileSystem, path: Str, contents: Str) {
  volume.create_file(path)
  volume.write(path, 0, contents)
}

// What a new mount finds in the root, as "name=contents".
fn stored_files() -> List<Text> {
  volume = filesystem.mount()
  volume.list("/").map(entry => "{entry.name}={volume.read(entry.name, 0, 99).utf8_lossy()}")
}

// A check fails and keeps the transaction. Then a commit fails, drops it, and stores nothing.
fn expect_out_of_date(edit volume: FileSystem) {
  (pending, stored) = (copy volume.draft.pending, copy Device.blocks)
  expect volume.check() fails problem and "{problem}" == out_of_date
  expect volume.draft.pending == pending
  expect volume.commit() fails problem and "{problem}" == out_of_date
  expect volume.draft.pending.blocks.is_empty() and Device.blocks == stored
}

test "a file that one mount committed doesn't vanish when another commits" {
  var (a, b) = two_mounts()
  add_file(edit a, "/a", "one")
  add_file(edit b, "/b", "two")
  a.commit()
  expect_out_of_date(edit b)
  expect stored_files() == ["a=one"]

  add_file(edit b, "/b", "two")
  b.commit()
  expect stored_files() == ["a=one", "b=two"]
}

test "bytes for a file that another mount removed don't turn up in its new file" {
  var (a, b) = two_mounts()
  add_file(edit a, "/notes", "old")
  a.commit()

  ledger = each("100", "old")
  b.write("/notes", 0, "new")
  a.remove("/notes")
  add_file(edit a, "/ledger", ledger)
  a.commit()
  expect_out_of_date(edit b)
  expect stored_files() == ["ledger={ledger}"]
}

test "a committed write isn't undone by another mount's write to the same block" {
  var (a, b) = two_mounts()
  add_file(edit a, "/log", "....")
  a.commit()

  a.write("/log", 0, "AA")
  b.write("/log", 2, "BB")
  a.commit()
  expect_out_of_date(edit b)
  expect stored_files() == ["log=AA.."]

  b.write("/log", 2, "BB")
  b.commit()
  expect stored_files() == ["log=AABB"]
}

test "mounts can take turns, whatever they've read or failed to do" {
  var (a, b) = two_mounts()
  expect b.list("/").is_empty()
  expect b.remove("/none") fails FileError.not_found
  a.create_file("/a")
  a.commit()
  b.create_file("/b")
  b.commit()
  a.create_file("/c")
  a.commit()
  expect stored_files() == ["a=", "b=", "c="]
}

test "a refused commit, or a commit of nothing, puts nobody out of date" {
  var (a, b) = two_mounts()
  add_file(edit a, "/a", "one")
  a.commit()

  b.create_file("/b")
  a.draft.free_block(a.stat("/a").1.pointers[0])
  expect a.commit() fails Refused { .. }
  a.commit()
  b.commit()
  expect stored_files() == ["a=one", "b="]
}
