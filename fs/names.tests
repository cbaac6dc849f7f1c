import ../device { Device, MemoryDisk }
import ../inodes { Inode }
import ../layout { Layout }

with Device = MemoryDisk.new(300)

fn empty_root() -> Draft {
  var draft = Draft.new(Layout.new(300, 2))
  _ = draft.allocate_inode(Inode { kind: :directory, links: 1, parent: root })
  draft
}

fn long_name(number: Int) -> Text { "{number}".pad_start(240, 'n') }

test "names spill into further rows of buckets, and are all found again" {
  var draft = empty_root()
  for number in 0..100 {
    insert(edit draft, root, Entry { name: long_name(number), inode: u32(number + 2), kind: :file })
  }

  expect entries(edit draft, root).size == 100
  for number in 0..100 {
    expect remove(edit draft, root, long_name(number)).inode == number + 2
    expect find(edit draft, root, long_name(number)) is none
  }

  expect entries(edit draft, root).is_empty()
}

test "a name is turned away once all twelve of its buckets are full" {
  var draft = empty_root()
  entry = Entry { name: long_name(0), inode: 2, kind: :file }
  for _ in 0..48 { insert(edit draft, root, entry) }
  expect insert(edit draft, root, entry) fails FileError.buckets_full
}

test "a path is followed one name at a time" {
  var draft = empty_root()
  insert(edit draft, root, Entry { name: "a", inode: 2, kind: :file })
  expect file_at(edit draft, "//a") == 2
  expect file_at(edit draft, "/") fails FileError.is_a_directory
  expect file_at(edit draft, "/b") fails FileError.not_found
  expect file_at(edit draft, "/a/b") fails FileError.not_a_directory
  expect file_at(edit draft, "/../a") fails FileError.invalid_path
  expect locate(edit draft, "/") fails FileError.invalid_path
}
