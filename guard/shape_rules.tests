import ../device { Device, MemoryDisk, block_size }
import ../directories { Entry, bucket_rows, with_entry }
import ../filesystem { FileSystem }
import ../fs/contents
import ../fs/names
import ../inodes { Kind, max_file_blocks }
import ../tests/helpers/sample { block_count, inode_count, refusal, sample_volume, set_pointer }

with Device = MemoryDisk.new(block_count)

// A rename that gets everything right but the test for a loop.
fn move_carelessly(edit volume: FileSystem, path: Str, into: Str) {
  (from, name) = names.locate(edit volume.draft, path)
  to = volume.stat(into).0
  entry = names.remove(edit volume.draft, from, name)
  names.insert(edit volume.draft, to, entry)
  volume.draft.set_inode(entry.inode, Inode { ..volume.draft.inode(entry.inode), parent: to })
}

// Gives inode 5 another name in the root, in the bucket that the caller chooses.
fn link_in_bucket(edit volume: FileSystem, name: Str, index: Int) {
  var directory = volume.draft.inode(root)
  block = contents.ensure_block(edit volume.draft, root, edit directory, index)
  volume.draft.set_inode(root, directory)
  bucket = with_entry(volume.draft.block(block), Entry { name, inode: 5, kind: :file })
  volume.draft.set_block(block, bucket else panic("there's room"))
  file = volume.draft.inode(5)
  volume.draft.set_inode(5, Inode { ..file, links: file.links + 1 })
}

test "a directory can't move into itself, or under itself" {
  var volume = sample_volume()
  volume.make_directory("/docs/inner/new")
  move_carelessly(edit volume, "/docs", each("/docs", "/docs/inner", "/docs/inner/new"))
  expect refusal(edit volume) == ["inode 2 is its own ancestor, so it's cut off from the root"]
}

test "new directories can't form a loop of their own" {
  var volume = sample_volume()
  volume.make_directory("/x")
  volume.make_directory("/x/y")
  move_carelessly(edit volume, "/x", "/x/y")
  expect refusal(edit volume) == ["inode 6 is its own ancestor, so it's cut off from the root"]
}

test "a parent and its child can trade places" {
  var volume = sample_volume()
  volume.rename("/docs/inner", "/inner")
  volume.rename("/docs", "/inner/docs")
  expect refusal(edit volume).is_empty()
}

// Makes directories of inodes 2 to 5, with these parents, whatever they are now.
fn rearrange(edit volume: FileSystem, parents: [InodeNumber]) {
  for directory in u32(1)..=5 {
    for entry in names.entries(edit volume.draft, directory) {
      _ = names.remove(edit volume.draft, directory, entry.name)
    }
  }

  for at, parent in parents {
    number = u32(at + 2)
    pointers = volume.draft.inode(number).pointers
    volume.draft.set_bit(:inode_bitmap, number, true)
    volume.draft.set_inode(number, Inode { kind: :directory, links: 1, parent, pointers })
  }

  for at, parent in parents {
    names.insert(edit volume.draft, parent, Entry {
      name: "{at}",
      inode: u32(at + 2),
      kind: :directory,
    })
  }
}

fn all_reach_root(parents: [InodeNumber]) -> Bool {
  var ancestors = copy parents
  for _ in parents {
    ancestors =
      ancestors.map(ancestor => if ancestor == root { root } else { parents[ancestor - 2] })
  }

  ancestors.all(ancestor => ancestor == root)
}

test "of all the ways to arrange four directories, just those with a loop are refused" {
  set_time_limit(120s)
  filesystem.format(inode_count)
  var volume = filesystem.mount()

  // Each of the four was a directory, a file (if its name is "f") or free.
  paths: List<Text> = each(
    [],
    ["/a", "/b", "/c", "/d"],
    ["/a", "/a/b", "/a/b/c", "/a/b/c/d"],
    ["/a", "/a/b", "/f"],
    ["/f", "/a", "/a/f", "/a/b"],
  )

  for path in paths {
    if path.ends_with("f") { volume.create_file(path) } else { volume.make_directory(path) }
  }

  volume.commit()
  for choice in 0..5.pow(4) {
    parents = List.filled_by(4, at => u32(1 + choice / 5.pow(at) % 5))
    rearrange(edit volume, parents)
    violations = volume.check().violations
    expect violations.is_empty() == all_reach_root(parents)
    expect violations.all(violation => violation is :inode(_, :own_ancestor))
    volume.abort()
  }
}

test "a name can't be in a directory twice, in whichever of its buckets" {
  var volume = sample_volume()
  link_in_bucket(edit volume, "a", buckets_for("a")[each(0..bucket_rows)])
  expect refusal(edit volume) == [`"a" in directory 1 is there more than once`]
}

test "a new name is compared with an old one in any row, and with two more of itself" {
  var volume = sample_volume()
  link_in_bucket(edit volume, "c", buckets_for("c")[each(0..bucket_rows)])
  expect refusal(edit volume).is_empty()

  copies = each(1, 2)
  for _ in 0..copies { link_in_bucket(edit volume, "c", 0) }
  expect refusal(edit volume) == List.filled(copies, `"c" in directory 1 is there more than once`)
}

test "a name has to be in one of its own buckets" {
  var volume = sample_volume()
  index = buckets_for("c")[each(0..bucket_rows)]
  link_in_bucket(edit volume, "c", index + 1)
  expect refusal(edit volume)
    == ["\"c\" in directory 1 is in bucket {index + 1}, where a lookup won't find it"]

  link_in_bucket(edit volume, "c", index)
  expect refusal(edit volume).is_empty()
}

test "a file that shrinks has to give up its blocks" {
  var volume = sample_volume()
  volume.write("/a", 10 * block_size, "eleventh")
  volume.commit()
  (size, stray) = each((0, 9), (9 * block_size, 10), (10 * block_size, 13))
  volume.draft.set_inode(4, Inode { ..volume.draft.inode(4), size })
  expect refusal(edit volume)
    == ["inode 4 has a size of {size}, but it holds block {stray} past that"]
}

// The first and last blocks under each level of pointers, and some between them.
const edges = [
  0,
  1,
  8,
  9,
  10,
  130,
  264,
  265,
  266,
  520,
  521,
  30_000,
  65_545,
  65_800,
  65_801,
  66_056,
  66_057,
  131_336,
  131_337,
  max_file_blocks - 65_536,
  max_file_blocks - 1,
]

test "a file may shrink to any size that still reaches into its last block, and to no other" {
  var volume = sample_volume()
  start = edges[each(0..edges.size)] * block_size
  volume.write("/docs/b", start, "z")
  volume.resize("/docs/b", start + each(1, block_size))
  volume.commit()

  inode = volume.draft.inode(5)
  for index in edges {
    for size in [index * block_size, index * block_size + 1] {
      volume.draft.set_inode(5, Inode { ..inode, size })
      violations = volume.check().violations
      if size > start {
        expect violations == []
      } else {
        expect violations is [:inode(5, :block_past_end(_, _))]
      }
    }
  }
}

test "a file can't gain a block past its end" {
  var volume = sample_volume()
  set_pointer(edit volume, 5, 1, volume.draft.allocate_block(Owner.in_inode(5, :file, 1)))
  expect refusal(edit volume) == ["inode 5 has a size of 1, but it holds block 13 past that"]
}

test "a wild pointer that was already on the disk is reported as damage" {
  var volume = sample_volume()
  set_pointer(edit volume, 4, 9, 5000)
  expect Device.commit(volume.draft.take_pending()) == :done
  volume.draft.set_inode(4, Inode { ..volume.draft.inode(4), size: 9 * block_size + 1 })
  expect volume.commit() fails DiskError.damaged(5000)
}
