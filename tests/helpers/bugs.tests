// Random file system bugs. Some scribble on a block. Others make a real change and may skip any of
// its steps, which gives transactions that are right in all but one way, or right by luck.

import random { Rng }

import ../../device { block_size, zero_block }
import ../../directories { Entry, buckets_for, with_entry }
import ../../draft { Draft }
import ../../fs/contents
import ../../fs/names
import ../../inodes { Inode, Kind, Owner }
import ../../layout { Table }
import ./workload { near_an_edge, random_name }

// What's on the volume before any bug, for the bugs to choose from.
pub data Targets {
  inodes: List<u32> = [1],
  directories: List<u32> = [],
  entries: List<(u32, Entry)> = [],
  blocks: List<(Owner, u32)> = [],
}

pub fn find_targets(draft: Draft) -> Targets {
  var targets = Targets {}
  var next = 0, source = draft.unkept()
  while targets.inodes.get(next) is some(number) {
    next += 1
    inode = draft.inode(number)
    targets.blocks.append(contents.all_blocks(edit source, number, inode))
    if inode.kind != :directory { continue }
    targets.directories.push(number)
    for entry in names.entries(edit source, number) {
      targets.entries.push((number, entry))
      targets.inodes.push_unique(entry.inode)
    }
  }

  targets
}

// A bug may also stop halfway, as when it finds the volume full or trips over an earlier bug.
pub fn plant_bug(edit draft: Draft, edit rng: Rng, targets: Targets) {
  {
    match rng.below(12) {
      0 => lose_or_misplace_write(edit draft, edit rng, targets)
      1 | 2 => scribble(edit draft, edit rng, targets)
      3 => change_field(edit draft, edit rng, targets)
      4 => change_entry(edit draft, edit rng, targets)
      5..=7 => move_block(edit draft, edit rng, targets)
      8 => wipe_table_block(edit draft, edit rng, targets)
      else => move_name(edit draft, edit rng, targets)
    }
  } catch _ {}
}

fn usually(edit rng: Rng) -> Bool { rng.chance(0.85) }

// Most of a wide volume is free, so these favor what's in use.
fn any_inode(draft: Draft, edit rng: Rng, targets: Targets) -> u32 {
  other = max(1, near_an_edge(edit rng, draft.layout.inode_count + 1))
  if rng.chance(0.5) { other } else { rng.choice(targets.inodes) else other }
}

fn any_block(draft: Draft, edit rng: Rng, targets: Targets) -> u32 {
  other = near_an_edge(edit rng, draft.layout.block_count + 2)
  if rng.chance(0.6) { other } else { rng.choice(targets.blocks)?.1 else other }
}

fn lose_or_misplace_write(edit draft: Draft, edit rng: Rng, targets: Targets) {
  number = rng.choice(draft.pending.blocks.keys()) else return
  lost = draft.block(number)
  if usually(edit rng) { draft.pending.blocks.swap_remove(number) }
  if rng.chance(0.4) { draft.set_block(any_block(draft, edit rng, targets), lost) }
}

fn scribble(edit draft: Draft, edit rng: Rng, targets: Targets) {
  in_tables = u32(rng.below(draft.layout.data_start))
  number = if rng.chance(0.5) { in_tables } else { rng.choice(targets.blocks)?.1 else in_tables }
  at = rng.below([4, 12, 256, block_size][rng.below(4)])
  flipped = draft.block(number)[at] ^ u8(1 << rng.below(8))
  draft.patch(number, at, [
    if rng.chance(0.5) { flipped } else { u8.wrap(any_block(draft, edit rng, targets)) },
  ])
}

// Clears or sets every bit in one block of a table, which changes up to 8,192 entries at once.
fn wipe_table_block(edit draft: Draft, edit rng: Rng, targets: Targets) {
  table = Table.all[rng.below(4)]
  entry = match table {
    :inode_bitmap | :inodes => any_inode(draft, edit rng, targets)
    :block_bitmap | :owners => any_block(draft, edit rng, targets)
  }

  contents = if usually(edit rng) { zero_block } else { [u8(0xff); block_size] }
  draft.set_block(draft.layout.spot(table, entry).block, contents)
}

fn change_field(edit draft: Draft, edit rng: Rng, targets: Targets) {
  number = any_inode(draft, edit rng, targets)
  var inode = draft.inode(number)
  match rng.below(6) {
    0 => inode.links = u16(rng.below(3))
    1 => inode.parent = any_inode(draft, edit rng, targets)
    2 => inode.size = [0, 1, 9, 10, 265, 266, 521, 65_802][rng.below(8)] * block_size + rng.below(2)
    3 => inode.pointers[rng.below(12)] = any_block(draft, edit rng, targets)
    4 => inode = Inode { ..inode, kind: :file, parent: 0 }
    else => inode = Inode {
      ..inode,
      kind: :directory,
      parent: any_inode(draft, edit rng, targets),
      size: 0,
    }
  }

  draft.set_inode(number, inode)
}

// Changes one bit or one owner, and nothing else.
fn change_entry(edit draft: Draft, edit rng: Rng, targets: Targets) {
  block = any_block(draft, edit rng, targets)
  match rng.below(4) {
    0 => draft.set_bit(:inode_bitmap, any_inode(draft, edit rng, targets), rng.chance(0.5))
    1 => draft.set_bit(:block_bitmap, block, rng.chance(0.5))
    2 => draft.set_owner(block, none)
    else => draft.set_owner(block, rng.choice(targets.blocks)?.0)
  }
}

// Drops a block, copies it elsewhere, or hands it to one inode or two.
fn move_block(edit draft: Draft, edit rng: Rng, targets: Targets) {
  (owner, block) = rng.choice(targets.blocks) else return
  if rng.chance(0.25) {
    moved = draft.allocate_block(owner)
    if usually(edit rng) { draft.set_block(moved, draft.block(block)) }
    if usually(edit rng) { redirect(edit draft, targets, owner, block, moved) }
    if usually(edit rng) { draft.free_block(block) }
    return
  }

  if usually(edit rng) { redirect(edit draft, targets, owner, block, 0) }
  takers = [0, 1, 1, 1, 2][rng.below(5)]
  if (takers == 0) == usually(edit rng) { draft.free_block(block) }
  for _ in 0..takers {
    number = rng.choice(targets.entries)?.1.inode else 1
    var inode = draft.inode(number)
    slot = if owner.level > 0 and usually(edit rng) { 8 + owner.level } else { rng.below(10) }
    inode.pointers[slot] = block
    if inode.kind == :file and usually(edit rng) {
      inode.size = max(inode.size, Owner.in_inode(number, :file, slot).end() * block_size)
    }

    draft.set_inode(number, inode)
    for (position, held) in contents.all_blocks(edit draft, number, inode)
        .first_items(draft.layout.block_count) {
      if rng.chance(0.97) { draft.set_owner(held, position) }
    }
  }
}

// Changes the pointer at this position, whether it's in an inode or an indirect block.
pub fn redirect(edit draft: Draft, targets: Targets, owner: Owner, from: u32, to: u32) {
  var inode = draft.inode(owner.inode)
  if inode.pointers.find(from) is some(slot) {
    inode.pointers[slot] = to
    draft.set_inode(owner.inode, inode)
  }

  for (above, block) in targets.blocks {
    if above.inode == owner.inode
        and above.level == owner.level + 1
        and above.index <= owner.index < above.end() {
      draft.patch(block, 4 * above.slot_toward(owner.index), to.le_bytes())
    }
  }
}

// Removes, adds or moves a name, with no test for a loop or for a name that's taken.
fn move_name(edit draft: Draft, edit rng: Rng, targets: Targets) {
  (from, entry) = rng.choice(targets.entries) else return
  var inode = draft.inode(entry.inode)
  if rng.chance(0.7) {
    _ = names.remove(edit draft, from, entry.name)
    if usually(edit rng) { inode.links -%= 1 }
  }

  to = rng.choice(targets.directories) else 1
  is_added = rng.chance(0.75)
  if is_added and usually(edit rng) { inode.links +%= 1 }
  if is_added and inode.kind == :directory and usually(edit rng) { inode.parent = to }
  draft.set_inode(entry.inode, inode)
  if inode.links == 0 and usually(edit rng) {
    if usually(edit rng) { contents.free_from(edit draft, entry.inode, edit inode, 0) }
    draft.free_inode(entry.inode)
  }

  if not is_added { return }
  name = random_name(edit rng)
  index = if usually(edit rng) {
    buckets_for(name)[[0, 0, 1, 2, 5][rng.below(5)]]
  } else {
    rng.below(5)
  }

  kind = if rng.chance(0.95) { entry.kind } else { Kind.all[rng.below(3)] }
  var directory = draft.inode(to)
  block = contents.ensure_block(edit draft, to, edit directory, index)
  draft.set_inode(to, directory)
  bucket = with_entry(draft.block(block), Entry { name, inode: entry.inode, kind })
  draft.set_block(block, bucket else return)
}
