// Finds the pointers and directory entries that a transaction changes.
//
// It compares the old and new trees from each changed pointer down. Indirect and directory blocks
// can also be rewritten where they are, with no change above them. The owner table on the disk says
// which of the written blocks those are.
//
// A transaction that passes is compared once. One that will be refused may get a second run, for
// the sake of its reasons. The first run skips a block that gains a pointer but is neither written
// nor given a new owner. If that block turns out to be newly allocated or handed over, only its
// owner is wrong, and whatever is under it would be blamed too. That's only known once every
// dropped pointer has been found, so the comparison starts again, and this time trusts the block.

import ../changes { EntryChange, InodeChange, PointerChange }
import ../device { Block, BlockNumber, DiskError, zero_block }
import ../directories { decode_bucket }
import ../inodes { Owner, inode_pointers, no_block, pointers_per_block }
import ../violation { Violation }
import ./model { Model }
import ./versions { Versions }

// The violations are for directory blocks that couldn't be decoded.
pub data TreeChanges {
  pointers: List<PointerChange> = [],
  added: List<EntryChange> = [],
  removed: List<EntryChange> = [],
  violations: List<Violation> = [],
}

// The blocks that keep their old owners, and are looked into only to explain a refusal. Each set
// has at most one for each block that's written. That limits the reads of the whole check, so both
// runs share these. With an empty `leaked`, the second could read as many other blocks again.
type ExtraReads {
  // Blocks that lose a pointer. Either run adds those that it meets, up to the limit.
  leaked: Set<BlockNumber> = Set(),
  // Blocks that rightly gain a pointer. They're chosen between the runs, so the first has none.
  trusted: Set<BlockNumber> = Set(),
}

// One run. The second meets the same pointers again, so it begins with only the first's `extra`.
type Comparison {
  extra: ExtraReads = ExtraReads {},
  found: TreeChanges = TreeChanges {},
  // The bookkeeping blocks that have lost a pointer, which mustn't be compared in place too.
  released: Set<BlockNumber> = Set(),
  // Those that have gained one, and were looked into, so that none is looked into twice.
  adopted: Set<BlockNumber> = Set(),
  // Those that have gained one, and weren't looked into.
  skipped: List<BlockNumber> = [],
}

// `written` is the transaction's blocks in the data area.
pub fn compare_trees(
  edit versions: Versions,
  inodes: [InodeChange],
  written: [BlockNumber],
) -> TreeChanges {
  claim every model: Model {
    if succeeds and (old versions).shows(model) { versions.shows(model) }
  }

  var first = Comparison {}
  first.run(edit versions, inodes, written)
  trusted = first.rightly_taken(edit versions)
  if trusted.is_empty() { return first.found }

  var second = Comparison { extra: ExtraReads { ..first.extra, trusted } }
  second.run(edit versions, inodes, written)
  second.found
}

fn Comparison.run(
  edit self,
  edit versions: Versions,
  inodes: [InodeChange],
  written: [BlockNumber],
) {
  claim every model: Model {
    if succeeds and (old versions).shows(model) { versions.shows(model) }
  }

  for change in inodes {
    for slot in 0..inode_pointers {
      (before, after) = (change.before.pointers[slot], change.after.pointers[slot])
      was = Owner.in_inode(change.number, change.before.kind, slot)
      now = Owner.in_inode(change.number, change.after.kind, slot)
      if was == now {
        @pointer(edit versions, now, before, after)
      } else {
        // A file became a directory or the reverse, so even a block that stays means something new.
        @pointer(edit versions, was, before, no_block)
        @pointer(edit versions, now, no_block, after)
      }
    }
  }

  var rewritten = List<(Owner, BlockNumber)>()
  for block in written {
    if versions.owner(:before, block) is some(owner) and owner.is_bookkeeping() {
      rewritten.push((owner, block))
    }
  }

  // Higher levels go first, since they decide whether a lower block is still where it was.
  rewritten.sort_by(((owner, _)) => -owner.level)
  for (owner, block) in rewritten {
    if @released.has(block) { continue }
    (before, after) = (versions.block(:before, block), versions.block(:after, block))
    unmoved = PointerChange { owner, before: block, after: block }
    @contents(edit versions, unmoved, before, after)
  }
}

// The skipped blocks that were newly allocated or handed over, so that only their owners are wrong.
// It lists at most one for each block that's written, since one bad write to the bitmap can
// allocate 8,192.
fn Comparison.rightly_taken(self, edit versions: Versions) -> Set<BlockNumber> {
  claim every model: Model {
    if succeeds and (old versions).shows(model) { versions.shows(model) }
  }

  var taken = Set<BlockNumber>()
  if @skipped.is_empty() { return taken }
  dropped = Set.of(@found.pointers.map(change => change.before))
  for block in @skipped {
    if taken.size == versions.transaction.blocks.size { break }
    was_available = dropped.has(block) or not versions.is_set(:before, :block_bitmap, block)
    if was_available and versions.is_set(:after, :block_bitmap, block) { taken.add(block) }
  }

  taken
}

fn Comparison.pointer(
  edit self,
  edit versions: Versions,
  owner: Owner,
  before: BlockNumber,
  after: BlockNumber,
) {
  decreases 2 * owner.level + 1
  claim every model: Model {
    if succeeds and (old versions).shows(model) { versions.shows(model) }
  }

  if before == after { return }
  change = PointerChange { owner, before, after }
  @found.pointers.push(change)
  if not owner.is_bookkeeping() { return }
  was = @released_contents(edit versions, owner, before)
  now = @adopted_contents(edit versions, after)
  @contents(edit versions, change, was, now)
}

// Compares what was in the block that a pointer led to with what's in the one that it leads to now.
fn Comparison.contents(
  edit self,
  edit versions: Versions,
  above: PointerChange,
  before: Block,
  after: Block,
) {
  decreases 2 * above.owner.level
  claim every model: Model {
    if succeeds and (old versions).shows(model) { versions.shows(model) }
  }

  if above.owner.level == 0 { return @found.compare_entries(above, before, after) }
  for slot in 0..pointers_per_block {
    (was, now) = (before.load_le32(4 * slot), after.load_le32(4 * slot))
    if was != now { @pointer(edit versions, above.owner.child(slot), was, now) }
  }
}

// A transaction that drops a pointer and leaves the block's owner alone will be refused for that.
// Looking into the block only makes the explanation better, so there's a limit on it. Otherwise one
// small transaction could have the guard walk a huge file.
//
// In the second run, a trusted block that loses a pointer is being handed over, and isn't leaked.
// It's looked into whatever the limit, as it is for its new pointer. Otherwise the blocks under it
// would seem to be taken from a file that still has them.
fn Comparison.released_contents(
  edit self,
  edit versions: Versions,
  owner: Owner,
  block: BlockNumber,
) -> Block {
  if block == no_block { return zero_block }
  if not versions.layout.is_data(block) or versions.owner(:before, block) != owner {
    fail DiskError.damaged(block)
  }

  @released.add(block)
  is_leaked = not has_new_owner(edit versions, block) and not @extra.trusted.has(block)
  if is_leaked and not @extra.leaked.has(block) {
    if @extra.leaked.size == versions.transaction.blocks.size { return zero_block }
    @extra.leaked.add(block)
  }

  versions.block(:before, block)
}

// A pointer will be refused if it leads out of the data area, to a block that's neither written nor
// given a new owner, or to one that has another new pointer. What it leads to could be anything,
// such as a block that points to itself, so that's left unread, unless the second run trusts it.
fn Comparison.adopted_contents(edit self, edit versions: Versions, block: BlockNumber) -> Block {
  if not versions.layout.is_data(block) { return zero_block }
  is_mentioned = versions.transaction.blocks.has(block) or has_new_owner(edit versions, block)
  if not is_mentioned and not @extra.trusted.has(block) {
    @skipped.push(block)
    return zero_block
  }

  if @adopted.add(block) { versions.block(:after, block) } else { zero_block }
}

// Every block that's rightly dropped or taken on has a new owner. A changed bit isn't enough of a
// reason to look into a block, since one bad write to the bitmap can change 8,192 of them.
fn has_new_owner(edit versions: Versions, block: BlockNumber) -> Bool {
  versions.owner(:before, block) != versions.owner(:after, block)
}

fn TreeChanges.compare_entries(edit self, above: PointerChange, before: Block, after: Block) {
  var removed = decode_bucket(before) catch _ { fail DiskError.damaged(above.before) }
  present = decode_bucket(after) catch _ {
    @violations.push(:block(above.after, :malformed_bucket(above.owner)))
    return
  }

  // Entries usually keep their order, so from the back each is found at once and is cheap to
  // remove.
  (directory, bucket) = (above.owner.inode, above.owner.index)
  for stored in reverse present {
    kept = removed.find_last_where(other => {
      other.inode == stored.inode and other.kind == stored.kind and other.name == stored.name
    })

    if kept is some(position) {
      _ = removed.remove(position)
    } else {
      @added.push(EntryChange { directory, bucket, entry: stored.entry() })
    }
  }

  for stored in removed {
    @removed.push(EntryChange { directory, bucket, entry: stored.entry() })
  }
}
