// Finds the pointers and directory entries that a transaction changes.
//
// It compares the old and new trees from each changed pointer down. Indirect and directory blocks
// can also be rewritten where they are, with no change above them. The owner table on the disk says
// which of the written blocks those are.

import ../changes { EntryChange, InodeChange, PointerChange }
import ../device { Block, BlockNumber, DiskError, zero_block }
import ../directories { decode_bucket }
import ../inodes { Owner, inode_pointers, no_block, pointers_per_block }
import ./decode { Decoded }
import ./model { Model }
import ./versions { Versions }

type Comparison {
  decoded: Decoded = Decoded {},
  // The bookkeeping blocks that have lost a pointer, and those that have gained one.
  released: Set<BlockNumber> = Set(),
  adopted: Set<BlockNumber> = Set(),
  // The leaked blocks that have been looked into. See `released_contents`.
  leaked: Set<BlockNumber> = Set(),
  // The blocks that gained a pointer and weren't looked into, and those that are to be even so.
  // See `adopted_contents`.
  skipped: List<BlockNumber> = [],
  trusted: Set<BlockNumber> = Set(),
}

// Adds to what was decoded from the tables. `written` is the transaction's blocks in the data area.
pub fn compare_trees(
  edit versions: Versions,
  written: [BlockNumber],
  take tables: Decoded,
) -> Decoded {
  claim if succeeds { result.extends(old tables, versions.layout) }
  claim every model: Model {
    if succeeds and (old versions).shows(model) { versions.shows(model) }
  }

  // Whether a block was handed over is only known once every dropped pointer has been found.
  var comparison = Comparison {}
  comparison.run(edit versions, tables.changes.inodes, written)
  trusted = comparison.rightly_taken(edit versions)
  if not trusted.is_empty() {
    comparison = Comparison { leaked: comparison.leaked, trusted }
    comparison.run(edit versions, tables.changes.inodes, written)
  }

  Decoded { changes, violations } = take comparison.decoded
  tables.changes.pointers = changes.pointers
  tables.changes.added = changes.added
  tables.changes.removed = changes.removed
  tables.violations.append(violations)
  tables
}

fn Comparison.run(
  edit self,
  edit versions: Versions,
  inodes: [InodeChange],
  written: [BlockNumber],
) {
  claim every model: Model {
    if succeeds and (old versions).shows(model) { versions.shows(model) }
  }

  for change in inodes {
    for slot in 0..inode_pointers {
      (before, after) = (change.before.pointers[slot], change.after.pointers[slot])
      was = Owner.in_inode(change.number, change.before.kind, slot)
      now = Owner.in_inode(change.number, change.after.kind, slot)
      if was == now {
        @pointer(edit versions, now, before, after)
      } else {
        // A file became a directory or the reverse, so even a block that stays means something new.
        @pointer(edit versions, was, before, no_block)
        @pointer(edit versions, now, no_block, after)
      }
    }
  }

  var rewritten = List<(Owner, BlockNumber)>()
  for block in written {
    if versions.owner(:before, block) is some(owner) and owner.is_bookkeeping() {
      rewritten.push((owner, block))
    }
  }

  // Higher levels go first, since they decide whether a lower block is still where it was.
  rewritten.sort_by(((owner, _)) => -owner.level)
  for (owner, block) in rewritten {
    if @released.has(block) { continue }
    (before, after) = (versions.block(:before, block), versions.block(:after, block))
    unmoved = PointerChange { owner, before: block, after: block }
    @contents(edit versions, unmoved, before, after)
  }
}

// The skipped blocks that were newly allocated or handed over, so that only their owners are wrong.
// Unless they're looked into, whatever is under them is blamed too. It lists at most one for each
// block that's written, since one bad write to the bitmap can allocate 8,192.
fn Comparison.rightly_taken(self, edit versions: Versions) -> Set<BlockNumber> {
  claim every model: Model {
    if succeeds and (old versions).shows(model) { versions.shows(model) }
  }

  var taken = Set<BlockNumber>()
  if @skipped.is_empty() { return taken }
  dropped = Set.of(@decoded.changes.pointers.map(change => change.before))
  for block in @skipped {
    if taken.size == versions.transaction.blocks.size { break }
    was_available = dropped.has(block) or not versions.is_set(:before, :block_bitmap, block)
    if was_available and versions.is_set(:after, :block_bitmap, block) { taken.add(block) }
  }

  taken
}

fn Comparison.pointer(
  edit self,
  edit versions: Versions,
  owner: Owner,
  before: BlockNumber,
  after: BlockNumber,
) {
  decreases 2 * owner.level + 1
  claim every model: Model {
    if succeeds and (old versions).shows(model) { versions.shows(model) }
  }

  if before == after { return }
  change = PointerChange { owner, before, after }
  @decoded.changes.pointers.push(change)
  if not owner.is_bookkeeping() { return }
  was = @released_contents(edit versions, owner, before)
  now = @adopted_contents(edit versions, after)
  @contents(edit versions, change, was, now)
}

// Compares what was in the block that a pointer led to with what's in the one that it leads to now.
fn Comparison.contents(
  edit self,
  edit versions: Versions,
  above: PointerChange,
  before: Block,
  after: Block,
) {
  decreases 2 * above.owner.level
  claim every model: Model {
    if succeeds and (old versions).shows(model) { versions.shows(model) }
  }

  if above.owner.level == 0 { return compare_entries(edit @decoded, above, before, after) }
  for slot in 0..pointers_per_block {
    (was, now) = (before.load_le32(4 * slot), after.load_le32(4 * slot))
    if was != now { @pointer(edit versions, above.owner.child(slot), was, now) }
  }
}

// A transaction that drops a pointer and leaves the block's owner alone will be refused for that.
// Looking into the block only makes the explanation better, so there's a limit on it. Otherwise one
// small transaction could have the guard walk a huge file.
fn Comparison.released_contents(
  edit self,
  edit versions: Versions,
  owner: Owner,
  block: BlockNumber,
) -> Block {
  if block == no_block { return zero_block }
  if not versions.layout.is_data(block) or versions.owner(:before, block) != owner {
    fail DiskError.damaged(block)
  }

  @released.add(block)
  if not has_new_owner(edit versions, block)
      and not @trusted.has(block)
      and not @leaked.has(block) {
    if @leaked.size == versions.transaction.blocks.size { return zero_block }
    @leaked.add(block)
  }

  versions.block(:before, block)
}

// A pointer will be refused if it leads out of the data area, to a block that's neither written nor
// given a new owner, or to one that has another new pointer. What it leads to could be anything,
// such as a block that points to itself, so that's left unread, unless it's `trusted`.
fn Comparison.adopted_contents(edit self, edit versions: Versions, block: BlockNumber) -> Block {
  if not versions.layout.is_data(block) { return zero_block }
  is_mentioned = versions.transaction.blocks.has(block) or has_new_owner(edit versions, block)
  if not is_mentioned and not @trusted.has(block) {
    @skipped.push(block)
    return zero_block
  }

  if @adopted.add(block) { versions.block(:after, block) } else { zero_block }
}

// Every block that's rightly dropped or taken on has a new owner. A changed bit isn't enough of a
// reason to look into a block, since one bad write to the bitmap can change 8,192 of them.
fn has_new_owner(edit versions: Versions, block: BlockNumber) -> Bool {
  versions.owner(:before, block) != versions.owner(:after, block)
}

fn compare_entries(edit decoded: Decoded, above: PointerChange, before: Block, after: Block) {
  var removed = decode_bucket(before) catch _ { fail DiskError.damaged(above.before) }
  present = decode_bucket(after) catch _ {
    decoded.violations.push(:block(above.after, :malformed_bucket(above.owner)))
    return
  }

  // Entries usually keep their order, so from the back each is found at once and is cheap to
  // remove.
  (directory, bucket) = (above.owner.inode, above.owner.index)
  for stored in reverse present {
    kept = removed.find_last_where(other => {
      other.inode == stored.inode and other.kind == stored.kind and other.name == stored.name
    })

    if kept is some(position) {
      _ = removed.remove(position)
    } else {
      decoded.changes.added.push(EntryChange { directory, bucket, entry: stored.entry() })
    }
  }

  for stored in removed {
    decoded.changes.removed.push(EntryChange { directory, bucket, entry: stored.entry() })
  }
}
