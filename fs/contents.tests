import ../device { Device, MemoryDisk }
import ../layout { Layout }

with Device = MemoryDisk.new(100)

// Inodes 1 and 2 are empty files.
fn two_files() -> Draft {
  var draft = Draft.new(Layout.new(100, 2))
  for _ in 0..2 { _ = draft.allocate_inode(Inode { kind: :file, links: 1 }) }
  draft
}

fn block_count(draft: Draft, number: InodeNumber) -> Int {
  var source = draft.unkept()
  all_blocks(edit source, number, draft.inode(number)).size
}

test "bytes that straddle two blocks read back, at each depth of the tree" {
  (index, blocks) = each((1, 2), (9, 3), (265, 5), (521, 5), (65_801, 7))
  offset = index * block_size - 2
  var draft = two_files()
  write(edit draft, 1, offset, "abcd")
  expect read(edit draft, 1, offset - 1, 99) == concat([[u8(0)], "abcd"])
  expect block_count(draft, 1) == blocks

  resize(edit draft, 1, offset + 1)
  resize(edit draft, 1, offset + 4)
  expect read(edit draft, 1, offset, 99) == ['a', 0, 0, 0]

  resize(edit draft, 1, 0)
  expect draft.inode(1) == Inode { kind: :file, links: 1 }
  expect draft.block(draft.layout.spot(:block_bitmap, 0).block) == zero_block
  expect draft.block(draft.layout.spot(:owners, 0).block) == zero_block
}

test "a file can reach its largest size, and no further" {
  var draft = two_files()
  write(edit draft, 1, max_file_size - 1, "z")
  expect read(edit draft, 1, max_file_size - 1, 9) == "z".bytes
  expect write(edit draft, 1, max_file_size - 1, "zz") fails FileError.too_large
  expect resize(edit draft, 1, max_file_size + 1) fails FileError.too_large
}

test "two files exchange their contents" {
  var draft = two_files()
  write(edit draft, 1, 20_000, "far")
  write(edit draft, 2, 0, "near")
  exchange(edit draft, 1, 2)
  expect read(edit draft, 1, 0, 99) == "near".bytes
    and read(edit draft, 2, 20_000, 99) == "far".bytes
}
