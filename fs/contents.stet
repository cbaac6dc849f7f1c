// The tree of blocks under an inode, and a file's bytes in it.

import ../device { BlockNumber, DiskError, block_size, zero_block }
import ../draft { Draft, Source }
import ../file_error { FileError }
import ../inodes {
  Inode, Owner, inode_pointers, inode_slot, max_file_blocks, max_file_size, no_block,
  pointers_per_block,
}
import ../layout { InodeNumber, Layout }

// Returns the block that's at this index of an inode, or none for a hole.
pub fn find_block(
  edit source: any Source,
  number: InodeNumber,
  inode: Inode,
  index: Int,
) -> BlockNumber? {
  slot = inode_slot(index)
  var owner = Owner.in_inode(number, inode.kind, slot)
  var block = try follow(source.layout(), inode.pointers[slot])
  while owner.level > 0 {
    decreases owner.level

    child = owner.slot_toward(index)
    pointer = source.fetch_block(block).load_le32(4 * child)
    block = try follow(source.layout(), pointer)
    owner = owner.child(child)
  }

  block
}

// The same, but it fills a hole with a block of zeros. The caller saves the inode.
pub fn ensure_block(
  edit draft: Draft,
  number: InodeNumber,
  edit inode: Inode,
  index: Int,
) -> BlockNumber {
  slot = inode_slot(index)
  var owner = Owner.in_inode(number, inode.kind, slot)
  var block = follow(draft.layout, inode.pointers[slot]) else draft.allocate_block(owner)
  inode.pointers[slot] = block
  while owner.level > 0 {
    decreases owner.level

    child = owner.slot_toward(index)
    owner = owner.child(child)
    pointer = draft.kept_block(block).load_le32(4 * child)
    block = follow(draft.layout, pointer) else {
      fresh = draft.allocate_block(owner)
      draft.patch(block, 4 * child, fresh.le_bytes())
      fresh
    }
  }

  block
}

fn follow(layout: Layout, pointer: BlockNumber) -> BlockNumber? {
  if pointer == no_block { return none }
  if not layout.is_data(pointer) { fail DiskError.damaged(pointer) }
  pointer
}

// Lists every block of an inode, indirect ones too, with its position.
pub fn all_blocks(
  edit source: any Source,
  number: InodeNumber,
  inode: Inode,
) -> List<(Owner, BlockNumber)> {
  var found = List<(Owner, BlockNumber)>()
  for slot, pointer in inode.pointers {
    collect(edit source, Owner.in_inode(number, inode.kind, slot), pointer, edit found)
  }

  found
}

fn collect(
  edit source: any Source,
  owner: Owner,
  pointer: BlockNumber,
  edit found: List<(Owner, BlockNumber)>,
) {
  decreases owner.level
  proved require owner.end() <= max_file_blocks
  claim if (old found).all(held => held.0.index < max_file_blocks) {
    found.all(held => held.0.index < max_file_blocks)
  }

  block = follow(source.layout(), pointer) else return
  found.push((owner, block))
  if owner.level == 0 { return }
  pointers = source.fetch_block(block)
  for slot in 0..pointers_per_block {
    collect(edit source, owner.child(slot), pointers.load_le32(4 * slot), edit found)
  }
}

// Frees an inode's blocks from this index on. The caller saves the inode.
pub fn free_from(edit draft: Draft, number: InodeNumber, edit inode: Inode, index: Int) {
  for slot in 0..inode_pointers {
    owner = Owner.in_inode(number, inode.kind, slot)
    inode.pointers[slot] = prune(edit draft, owner, inode.pointers[slot], index)
  }
}

// Returns what the pointer should become.
fn prune(edit draft: Draft, owner: Owner, pointer: BlockNumber, index: Int) -> BlockNumber {
  decreases owner.level
  proved require owner.end() <= max_file_blocks

  if owner.end() <= index { return pointer }
  block = follow(draft.layout, pointer) else return no_block
  is_kept = owner.index < index
  if owner.level > 0 {
    var pointers = draft.kept_block(block)
    for slot in 0..pointers_per_block {
      child = prune(edit draft, owner.child(slot), pointers.load_le32(4 * slot), index)
      pointers.store_le32(4 * slot, child)
    }

    if is_kept { draft.set_block(block, pointers) }
  }

  if is_kept { return block }
  draft.free_block(block)
  no_block
}

pub fn read(edit source: any Source, number: InodeNumber, offset: Size, count: Size) -> List<u8> {
  inode = source.fetch_inode(number)
  end = min(offset + count, inode.size)
  var bytes = List<u8>(), position = offset
  while position < end {
    decreases end - position

    at = position % block_size
    size = min(block_size - at, end - position)
    found = find_block(edit source, number, inode, position / block_size)
    contents = if found is some(block) { source.fetch_block(block) } else { zero_block }
    bytes.extend(contents[at..at + size])
    position += size
  }

  bytes
}

pub fn write(edit draft: Draft, number: InodeNumber, offset: Size, bytes: [u8]) {
  if bytes.is_empty() { return }
  if offset + bytes.size > max_file_size { fail FileError.too_large }

  var inode = draft.kept_inode(number), done = 0
  while done < bytes.size {
    decreases bytes.size - done

    at = (offset + done) % block_size
    size = min(block_size - at, bytes.size - done)
    block = ensure_block(edit draft, number, edit inode, (offset + done) / block_size)
    draft.patch(block, at, bytes[done..done + size])
    done += size
  }

  inode.size = max(inode.size, offset + bytes.size)
  draft.set_inode(number, inode)
}

pub fn resize(edit draft: Draft, number: InodeNumber, size: Size) {
  if size > max_file_size { fail FileError.too_large }

  var inode = draft.kept_inode(number)
  is_shrinking = size < inode.size
  inode.size = size
  if is_shrinking {
    free_from(edit draft, number, edit inode, inode.block_count())

    // The rest of the last block has to read as zeros if the file grows again.
    if find_block(edit draft, number, inode, size / block_size) is some(block) {
      draft.patch(block, size % block_size, zero_block[size % block_size..])
    }
  }

  draft.set_inode(number, inode)
}

// Exchanges two files' contents by handing their blocks over, without copying any.
pub fn exchange(edit draft: Draft, first: InodeNumber, second: InodeNumber) {
  (was_first, was_second) = (draft.kept_inode(first), draft.kept_inode(second))
  adopt(edit draft, first, Inode { ..was_second, links: was_first.links })
  adopt(edit draft, second, Inode { ..was_first, links: was_second.links })
}

fn adopt(edit draft: Draft, number: InodeNumber, inode: Inode) {
  for (owner, block) in all_blocks(edit draft, number, inode) { draft.set_owner(block, owner) }
  draft.set_inode(number, inode)
}
