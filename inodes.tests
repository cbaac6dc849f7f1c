test "an inode reads back" (links: u16, parent: u32, size: u32, pointers: [u32; inode_pointers]) {
  inode = each(
    Inode {},
    Inode { kind: :file, links, size, pointers },
    Inode { kind: :file, links, size: max_file_size, pointers },
    Inode { kind: :directory, links, parent, pointers },
  )

  expect Inode.decode(inode.encode()) == inode
}

test "an inode with a flaw isn't decoded" {
  expect Inode.decode([u8(3); inode_size]) fails :unknown_kind
  expect Inode.decode(Inode { kind: :file, size: max_file_size + 1 }.encode()) fails :too_large
  expect Inode.decode(Inode { links: 1 }.encode()) fails :not_cleared
  expect Inode.decode(Inode { kind: :file, parent: 1 }.encode()) fails :file_with_parent
  expect Inode.decode(Inode { kind: :directory, size: 1 }.encode()) fails :directory_with_size
}

test "no two entries of the owner table mean the same" (entry: u64) {
  expect encode_owner(decode_owner(entry)) == entry
}

test "the pointers lead to each block of a file" {
  index = each(0, 8, 9, 264, 265, 520, 521, 65_800, 65_801, 1_000_000, max_file_blocks - 1)
  var owner = Owner.in_inode(7, :file, inode_slot(index))
  while owner.level > 0 {
    expect decode_owner(encode_owner(owner)) == owner
    owner = owner.child(owner.slot_toward(index))
  }

  expect owner == Owner { inode: 7, is_directory: false, level: 0, index }
}
