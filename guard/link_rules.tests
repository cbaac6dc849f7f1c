import ../device { Device, MemoryDisk }
import ../directories { Entry }
import ../filesystem { FileSystem }
import ../fs/names
import ../inodes { Kind }
import ../tests/helpers/sample { block_count, refusal, sample_volume }

with Device = MemoryDisk.new(block_count)

fn add_to_root(edit volume: FileSystem, inode: InodeNumber, kind: Kind) {
  names.insert(edit volume.draft, root, Entry { name: "new", inode, kind })
}

fn change_inode(edit volume: FileSystem, number: InodeNumber, change: fn(edit Inode)) {
  var inode = volume.draft.inode(number)
  change(edit inode)
  volume.draft.set_inode(number, inode)
}

test "a new name has to be counted" {
  var volume = sample_volume()
  add_to_root(edit volume, 4, :file)
  expect refusal(edit volume) == ["inode 4 has a link count of 1, but 2 names"]
}

test "a link count can't change by itself" {
  var volume = sample_volume()
  links: u16 = each(0, 2)
  change_inode(edit volume, 4, (edit inode) => inode.links = links)
  expect refusal(edit volume) == ["inode 4 has a link count of {links}, but 1 name"]
}

test "a file has to be freed with its last name" {
  var volume = sample_volume()
  _ = names.remove(edit volume.draft, root, "a")
  change_inode(edit volume, 4, (edit inode) => inode.links = 0)
  expect refusal(edit volume) == ["inode 4 is in use, but it has no name"]
}

test "a directory can't be freed with its contents still in it" {
  var volume = sample_volume()
  _ = names.remove(edit volume.draft, root, "docs")
  volume.draft.free_block(8)
  volume.draft.free_inode(2)
  expect refusal(edit volume).sorted()
    == ["inode 3 is in use, but it has no name", "inode 5 is in use, but it has no name"]
}

test "no name may lead to a free inode" {
  var volume = sample_volume()
  volume.draft.free_inode(3)
  add_to_root(edit volume, 9, :file)
  expect refusal(edit volume)
    == ["inode 3 is free, but it has 1 name", "inode 9 is free, but it has 1 name"]
}

test "a name has to lead to an inode of its own kind" {
  var volume = sample_volume()
  add_to_root(edit volume, 21, :file)
  expect refusal(edit volume) == [`"new" in directory 1 names inode 21, which doesn't exist`]

  add_to_root(edit volume, 4, :directory)
  change_inode(edit volume, 4, (edit inode) => inode.links = 2)
  expect refusal(edit volume)
    == [`"new" in directory 1 has the wrong kind, since inode 4 is a file`]

  volume.draft.set_inode(3, Inode { kind: :file, links: 1 })
  expect refusal(edit volume) == ["inode 3 changes its kind, but it keeps 1 old name"]
}

test "an inode's bit has to say whether it's in use" {
  var volume = sample_volume()
  volume.draft.set_bit(:inode_bitmap, 4, false)
  volume.draft.set_bit(:inode_bitmap, 9, true)
  expect refusal(edit volume) == [
    "inode 4 is in use, but it's marked as free",
    "inode 9 is free, but it's marked as allocated",
  ]
}

test "a directory can't have a second name" {
  var volume = sample_volume()
  number: InodeNumber = each(root, 3)
  add_to_root(edit volume, number, :directory)
  change_inode(edit volume, number, (edit inode) => inode.links = 2)
  expect refusal(edit volume) == ["inode {number} is a directory, but it has 2 names"]
}

test "a directory's parent has to follow its name" {
  var volume = sample_volume()
  change_inode(edit volume, 3, (edit inode) => inode.parent = root)
  expect refusal(edit volume) == ["inode 3 has 1 as its parent, but its name is in 2"]

  volume.rename("/docs/inner", "/inner")
  change_inode(edit volume, 3, (edit inode) => inode.parent = 2)
  expect refusal(edit volume) == ["inode 3 has 2 as its parent, but its name is in 1"]
}

test "the root can't be freed, even when it's empty" {
  filesystem.format(20)
  var volume = filesystem.mount()
  volume.draft.free_inode(root)
  expect refusal(edit volume)
    == ["inode 1 is the root, which has to stay a directory that's its own parent"]
}

test "bugs of different kinds are explained together" {
  var volume = sample_volume()
  volume.draft.free_block(12)
  add_to_root(edit volume, 4, :file)
  expect refusal(edit volume) == [
    "block 12 is freed, but file 5 (block 0) still points to it",
    "inode 4 has a link count of 1, but 2 names",
  ]
}
