import ./device { MemoryDisk }

with Device = MemoryDisk.new(9000)

const some_owner = Owner { inode: 1, is_directory: false, level: 0, index: 0 }

test "each free block is handed out once, across bitmap blocks" {
  var draft = Draft.new(Layout.new(8300, 1))
  draft.patch(draft.layout.spot(:block_bitmap, 0).block, 0, [u8(0xff); 1023])
  for expected in 8184..8300 { expect draft.allocate_block(some_owner) == expected }
  expect draft.allocate_block(some_owner) fails FileError.no_blocks

  draft.free_block(8190)
  expect draft.allocate_block(some_owner) == 8190
}

test "an inode that a roll back gave up is found again" {
  var draft = Draft.new(Layout.new(100, 2))
  file = Inode { kind: :file, links: 1 }
  expect draft.allocate_inode(file) == 1

  draft.checkpoint()
  kept = copy draft.pending
  expect draft.allocate_inode(file) == 2
  expect draft.allocate_inode(file) fails FileError.no_inodes
  _ = draft.allocate_block(some_owner)

  draft.roll_back()
  expect draft.pending == kept
  expect draft.allocate_inode(file) == 2 and draft.inode(2) == file
}
