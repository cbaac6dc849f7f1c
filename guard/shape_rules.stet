// The rules that need a look around the volume as the transaction would leave it. They follow
// pointers and parents, so they run only once the other rules have vouched for those.

import ../changes { Changes, EntryChange }
import ../device { BlockNumber, DiskError }
import ../directories { buckets_for, count_named }
import ../inodes { Inode, Owner, inode_slot, no_block, pointers_per_block }
import ../layout { InodeNumber, root }
import ../violation { EntryFault, Violation }
import ./versions { Versions }

pub fn check_shape(edit versions: Versions, changes: Changes, edit violations: List<Violation>) {
  check_sizes(edit versions, changes, edit violations)
  check_ancestry(edit versions, changes, edit violations)
  for change in changes.added {
    if name_fault(edit versions, change) is some(fault) {
      violations.push(:entry(change.directory, change.entry.name, fault))
    }
  }
}

// A file has no blocks past its end. Only a file that shrinks or gains a pointer can break that.
fn check_sizes(edit versions: Versions, changes: Changes, edit violations: List<Violation>) {
  var files = Set<InodeNumber>()
  for change in changes.inodes {
    if change.after.kind == :file and change.after.size < change.before.size {
      files.add(change.number)
    }
  }

  for change in changes.pointers {
    if change.after != no_block and not change.owner.is_directory { files.add(change.owner.inode) }
  }

  for number in files {
    inode = versions.inode(:after, number)
    for slot, block in inode.pointers {
      owner = Owner.in_inode(number, :file, slot)
      if first_past(edit versions, owner, block, inode.block_count()) is some(stray) {
        violations.push(:inode(number, :block_past_end(inode.size, stray)))
        break
      }
    }
  }
}

// Finds a block at or under this position that's wholly past the end. It reads only the indirect
// blocks that straddle the end, which is at most one for each level.
fn first_past(edit versions: Versions, owner: Owner, block: BlockNumber, end: Int) -> BlockNumber? {
  decreases owner.level

  if block == no_block or owner.end() <= end { return none }
  if owner.index >= end { return block }
  pointers = versions.block(:after, follow(versions, block))
  for slot in owner.slot_toward(end)..pointers_per_block {
    child = pointers.load_le32(4 * slot)
    if child != no_block
        and first_past(edit versions, owner.child(slot), child, end) is some(stray) {
      return stray
    }
  }

  none
}

// Directories that form a loop have all the right counts, but can't be reached from the root.
//
// A loop with an old directory in it has one that moved, so those are followed up to the root. Any
// other loop is all new directories, so those are followed only as far as an old one.
fn check_ancestry(edit versions: Versions, changes: Changes, edit violations: List<Violation>) {
  var moved = List<InodeNumber>(), made = List<InodeNumber>()
  for change in changes.inodes {
    if change.after.kind != :directory { continue }
    if change.before.kind != :directory {
      made.push(change.number)
    } else if change.after.parent != change.before.parent {
      moved.push(change.number)
    }
  }

  // Holds the directory whose walk first got to each one, so that none is followed twice.
  var reached_by = Map<InodeNumber, InodeNumber>()
  for position, start in moved + made {
    is_new = position >= moved.size
    var current = start
    while current != root {
      decreases Int(versions.layout.inode_count) - reached_by.size

      if reached_by.get(current) is some(walker) {
        if walker == start { violations.push(:inode(current, :own_ancestor)) }
        break
      }

      if is_new and versions.inode(:before, current).kind == :directory { break }
      reached_by[current] = start
      current = versions.inode(:after, current).parent
    }
  }
}

// A new name has to be where a lookup will find it, and nowhere else that a lookup goes.
fn name_fault(edit versions: Versions, change: EntryChange) -> EntryFault? {
  name = change.entry.name[..]
  buckets = buckets_for(name)
  if not buckets.has(change.bucket) { return :wrong_bucket(change.bucket) }

  directory = versions.inode(:after, change.directory)
  var count = 0
  for index in buckets {
    block = find_bucket(edit versions, change.directory, directory, index) else continue
    count += versions.inspect(:after, follow(versions, block), bucket => {
      count_named(bucket, name) catch _ { fail DiskError.damaged(block) }
    })
  }

  if count > 1 { :duplicate } else { none }
}

fn find_bucket(
  edit versions: Versions,
  number: InodeNumber,
  directory: Inode,
  index: Int,
) -> BlockNumber? {
  slot = inode_slot(index)
  var owner = Owner.in_inode(number, :directory, slot), block = directory.pointers[slot]
  while block != no_block and owner.level > 0 {
    decreases owner.level

    child = owner.slot_toward(index)
    block =
      versions.inspect(:after, follow(versions, block), pointers => pointers.load_le32(4 * child))
    owner = owner.child(child)
  }

  if block == no_block { none } else { block }
}

// The transaction's own pointers have been checked, so a bad one was on the disk already.
fn follow(versions: Versions, pointer: BlockNumber) -> BlockNumber {
  if not versions.layout.is_data(pointer) { fail DiskError.damaged(pointer) }
  pointer
}
