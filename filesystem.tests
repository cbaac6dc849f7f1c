import ./device { MemoryDisk, block_size }
import ./tests/helpers/volumes { stored_files, volume_with }

with Device = MemoryDisk.new(40)

// Has the directory /docs, and the file /docs/a with "alpha" in it.
fn small_volume() -> FileSystem {
  format(4)
  var volume = mount()
  volume.make_directory("/docs")
  volume.create_file("/docs/a")
  volume.write("/docs/a", 0, "alpha")
  volume.commit()
  volume
}

fn names_in(volume: FileSystem, path: Str) -> List<Text> {
  volume.list(path).map(entry => entry.name)
}

test "only what was committed is there after the next mount" {
  var volume = small_volume()
  volume.create_file("/b")
  expect names_in(volume, "/") == ["b", "docs"]

  again = mount()
  expect names_in(again, "/") == ["docs"] and again.read("/docs/a", 0, 99) == "alpha".bytes

  volume.abort()
  expect names_in(volume, "/") == ["docs"]
}

test "formatting leaves nothing of the volume that was there" {
  _ = small_volume()
  format(4)
  var volume = mount()
  expect names_in(volume, "/").is_empty()
  for name in ["a", "b", "c"] { volume.create_file(name) }
  expect volume.create_file("d") fails FileError.no_inodes
}

test "a file lasts until its last name goes" {
  var volume = small_volume()
  volume.link("/docs/a", "/b")
  (number, inode) = volume.stat("/b")
  expect inode.links == 2

  volume.remove("/docs/a")
  expect volume.read("/b", 0, 99) == "alpha".bytes
  volume.remove("/b")
  expect volume.draft.inode(number).kind == :free
}

test "a file can't have more names than its link count holds" {
  var volume = small_volume()
  (number, inode) = volume.stat("/docs/a")
  volume.draft.set_inode(number, Inode { ..inode, links: 65_535 })
  expect volume.link("/docs/a", "/b") fails FileError.too_many_links
}

test "a rename replaces a file, and takes a directory's contents along" {
  var volume = small_volume()
  volume.create_file("/b")
  volume.rename("/docs/a", "/b")
  expect volume.read("/b", 0, 99) == "alpha".bytes

  volume.make_directory("/old")
  volume.rename("/b", "/docs/c")
  volume.rename("/docs", "/old/docs")
  expect volume.read("/old/docs/c", 0, 99) == "alpha".bytes
}

test "two names of one file can be exchanged, and one renamed to the other"
    with Device = MemoryDisk.new(1000) {
  var volume = volume_with("/a", "one")
  volume.link("/a", "/b")
  volume.commit()

  volume.exchange("/a", "/b")
  volume.commit()
  expect stored_files() == ["a=one", "b=one"] and volume.stat("/a").1.links == 2

  volume.rename("/a", "/b")
  volume.commit()
  expect stored_files() == ["b=one"] and volume.stat("/b").1.links == 1
}

test "an operation that fails leaves the pending transaction as it was" {
  var volume = small_volume()
  volume.create_file("/b")
  pending = copy volume.draft.pending
  expect volume.write("/b", 0, List.filled(40 * block_size, u8(1))) fails FileError.no_blocks
  expect volume.remove("/docs") fails FileError.not_empty
  expect volume.rename("/docs", "/docs/inner") fails FileError.into_itself
  expect volume.rename("/b", "/docs") fails FileError.exists
  expect volume.make_directory("/b") fails FileError.exists
  expect volume.link("/docs", "/c") fails FileError.is_a_directory
  expect volume.create_file("/b/c") fails FileError.not_a_directory
  expect volume.rename("/docs", "/b/docs") fails FileError.not_a_directory
  expect volume.rename("/missing", "/c") fails FileError.not_found
  expect volume.draft.pending == pending
}

test "writing no bytes doesn't grow a file" {
  var volume = small_volume()
  volume.write("/docs/a", 5000, "")
  expect volume.stat("/docs/a").1.size == 5
}
