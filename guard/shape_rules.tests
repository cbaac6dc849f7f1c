import ../device { Device, MemoryDisk, block_size }
import ../directories { Entry, with_entry }
import ../filesystem { FileSystem }
import ../fs/contents
import ../fs/names
import ../tests/sample { block_count, refusal, sample_volume, set_pointer }

with Device = MemoryDisk.new(block_count)

// A rename that gets everything right but the test for a loop.
fn move_carelessly(edit volume: FileSystem, path: Str, into: Str) {
  (from, name) = names.locate(volume.draft, path)
  to = volume.stat(into).0
  entry = names.remove(edit volume.draft, from, name)
  names.insert(edit volume.draft, to, entry)
  volume.draft.set_inode(entry.inode, Inode { ..volume.draft.inode(entry.inode), parent: to })
}

// Gives inode 5 another name in the root, in the bucket that the caller chooses.
fn link_in_bucket(edit volume: FileSystem, name: Str, index: Int) {
  var directory = volume.draft.inode(root)
  block = contents.ensure_block(edit volume.draft, root, edit directory, index)
  volume.draft.set_inode(root, directory)
  bucket = with_entry(volume.draft.block(block), Entry { name, inode: 5, kind: :file })
  volume.draft.set_block(block, bucket else panic("there's room"))
  volume.draft.set_inode(5, Inode { ..volume.draft.inode(5), links: 2 })
}

test "a directory can't move into itself, or under itself" {
  var volume = sample_volume()
  volume.make_directory("/docs/inner/new")
  move_carelessly(edit volume, "/docs", each("/docs", "/docs/inner", "/docs/inner/new"))
  expect refusal(edit volume) == ["inode 2 is its own ancestor, so it's cut off from the root"]
}

test "new directories can't form a loop of their own" {
  var volume = sample_volume()
  volume.make_directory("/x")
  volume.make_directory("/x/y")
  move_carelessly(edit volume, "/x", "/x/y")
  expect refusal(edit volume) == ["inode 6 is its own ancestor, so it's cut off from the root"]
}

test "a parent and its child can trade places" {
  var volume = sample_volume()
  volume.rename("/docs/inner", "/inner")
  volume.rename("/docs", "/inner/docs")
  expect refusal(edit volume).is_empty()
}

test "a name can't be in a directory twice, in whichever of its buckets" {
  var volume = sample_volume()
  link_in_bucket(edit volume, "a", buckets_for("a")[each(0, 1, 3, 11)])
  expect refusal(edit volume) == [`"a" in directory 1 is there more than once`]
}

test "a name has to be in one of its own buckets" {
  var volume = sample_volume()
  index = buckets_for("c")[2]
  link_in_bucket(edit volume, "c", index + 1)
  expect refusal(edit volume)
    == ["\"c\" in directory 1 is in bucket {index + 1}, where a lookup won't find it"]

  link_in_bucket(edit volume, "c", index)
  expect refusal(edit volume).is_empty()
}

test "a file that shrinks has to give up its blocks" {
  var volume = sample_volume()
  volume.write("/a", 10 * block_size, "eleventh")
  volume.commit()
  (size, stray) = each((0, 9), (9 * block_size, 10), (10 * block_size, 13))
  volume.draft.set_inode(4, Inode { ..volume.draft.inode(4), size })
  expect refusal(edit volume)
    == ["inode 4 has a size of {size}, but it holds block {stray} past that"]
}

test "a file can't gain a block past its end" {
  var volume = sample_volume()
  set_pointer(edit volume, 5, 1, volume.draft.allocate_block(Owner.in_inode(5, :file, 1)))
  expect refusal(edit volume) == ["inode 5 has a size of 1, but it holds block 13 past that"]
}

test "a wild pointer that was already on the disk is reported as damage" {
  var volume = sample_volume()
  set_pointer(edit volume, 4, 9, 5000)
  expect Device.commit(volume.draft.take_pending()) == :done
  volume.draft.set_inode(4, Inode { ..volume.draft.inode(4), size: 9 * block_size + 1 })
  expect volume.commit() fails DiskError.damaged(5000)
}
