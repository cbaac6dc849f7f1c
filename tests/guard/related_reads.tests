// Whatever a transaction does, right or wrong, each block that its check reads is related to it.

import random

import ../../changes { Changes }
import ../../commitguard { Guard, Refused }
import ../../device { BlockNumber, Device, MemoryDisk, block_size, read_block, zero_block }
import ../../directories { buckets_for }
import ../../draft { Draft }
import ../../filesystem { FileSystem }
import ../../inodes { Owner, decode_owner }
import ../../layout { InodeNumber, Table, owner_size }
import ../helpers/bugs { find_targets, plant_bug }
import ../helpers/workload { Shape, all_paths, perform, perform_random, random_operation, scatter }

// Lists the reads that pass through it. `Device.read.calls` would keep every block, which is slow.
type Recorder { reads: List<BlockNumber> = [] }

Recorder is Device {
  forward block_count, commit

  fn read(edit self, number: BlockNumber) -> Device.read {
    @reads.push(number)
    Device.read(number)
  }
}

// The inodes whose entries a check may read. Those include a moved directory's new ancestors.
fn involved_inodes(draft: Draft, changes: Changes) -> Set<InodeNumber> {
  var inodes = Set<InodeNumber>()
  for change in changes.inodes {
    (was, now) = (change.before, change.after)
    if was.kind == :directory and now.kind == :directory and was.parent != now.parent {
      var ancestor = now.parent
      while inodes.add(ancestor) {
        ancestor = draft.inode(ancestor).parent catch _ { break }
      }
    }
  }

  for change in changes.inodes { inodes.add(change.number) }
  for change in changes.inode_bits { inodes.add(change.number) }
  for change in changes.pointers { inodes.add(change.owner.inode) }
  for change in changes.added { inodes.extend([change.directory, change.entry.inode]) }
  for change in changes.removed { inodes.add(change.entry.inode) }
  inodes
}

// The superblock, and the blocks of the tables that are written or hold an entry that's involved.
fn related_tables(draft: Draft, changes: Changes) -> Set<BlockNumber> {
  written = draft.pending.blocks.keys()
  var blocks = copy written, related = Set.of(written)
  related.add(0)
  for change in changes.block_bits { blocks.push(change.number) }
  for change in changes.owners { blocks.push(change.block) }
  for change in changes.pointers { blocks.extend([change.before, change.after]) }

  layout = draft.layout
  for block in blocks.filter(block => layout.is_data(block)) {
    related.extend([layout.spot(:block_bitmap, block).block, layout.spot(:owners, block).block])
  }

  for inode in involved_inodes(draft, changes).filter(inode => layout.has_inode(inode)) {
    related.extend([layout.spot(:inode_bitmap, inode).block, layout.spot(:inodes, inode).block])
  }

  related
}

fn owner_on_disk(draft: Draft, block: BlockNumber) -> Owner? {
  spot = draft.layout.spot(:owners, block)
  decode_owner(read_block(spot.block).load_le64(spot.at))
}

// Whether a check has a reason to read this block of the data area, other than to explain a leak.
fn is_related(draft: Draft, changes: Changes, block: BlockNumber) -> Bool {
  changes_hands = changes.pointers.any(change => {
    change.owner.is_bookkeeping() and (change.before == block or change.after == block)
  })

  if changes_hands and changes.owners.any(change => change.block == block) { return true }
  owner = owner_on_disk(draft, block) else return false
  if not owner.is_bookkeeping() { return false }
  if draft.pending.blocks.has(block) { return true }

  // What's left are the ways down to a new name's buckets, and to the end of a changed file.
  if owner.is_directory {
    return changes.added.any(change => {
      change.directory == owner.inode
        and buckets_for(change.entry.name).any(bucket => owner.index <= bucket < owner.end())
    })
  }

  is_changed = changes.pointers.any(change => change.owner.inode == owner.inode)
    or changes.inodes.any(change => change.number == owner.inode)
  file = draft.inode(owner.inode) catch _ { return false }
  is_changed and owner.index < file.block_count() < owner.end()
}

fn is_dropped(changes: Changes, block: BlockNumber) -> Bool {
  changes.pointers.any(change => change.before == block and change.owner.is_bookkeeping())
}

// Whether the block becomes bookkeeping, and was newly allocated or handed over.
fn is_taken_on(draft: Draft, changes: Changes, block: BlockNumber) -> Bool {
  changes.pointers.any(change => change.after == block and change.owner.is_bookkeeping())
    and (owner_on_disk(draft, block) is none
      or changes.pointers.any(change => change.before == block))
}

// `edits` has what was read to make the transaction.
fn expect_related_reads(volume: FileSystem, edits: Recorder) {
  var recorder = Recorder {}, mounts = Recorder {}
  guard = Guard.open()
  report = with Device = edit recorder { guard.check(volume.draft.pending) }
  reads = recorder.reads
  expect Set.of(reads).size == reads.size

  // A mount's check only adds the blocks that its edits read.
  with Device = edit mounts { expect volume.check() == report }
  expect Set.of(mounts.reads).size == mounts.reads.size
  expect Set.of(reads + edits.reads).has_all(Set.of(mounts.reads))

  (draft, changes) = (volume.draft, report.changes)
  tables = related_tables(draft, changes)
  expect reads.filter(block => not draft.layout.is_data(block) and not tables.has(block)) == []

  // To explain a leak, a check may look into one dropped block for each block that's written.
  // It may also look into as many that are rightly taken on, but for their owners. One that's
  // handed over could be either.
  others =
    reads.filter(block => draft.layout.is_data(block) and not is_related(draft, changes, block))
  allowance = if report.violations.is_empty() { 0 } else { draft.pending.blocks.size }
  expect others.all(block => is_dropped(changes, block) or is_taken_on(draft, changes, block))
  expect others.count(block => not is_taken_on(draft, changes, block)) <= allowance
  expect others.count(block => not is_dropped(changes, block)) <= allowance
  expect others.size <= 2 * allowance
}

// Gives a careless check something to walk: a wide tree, a directory of many buckets and a long
// path.
fn add_large_things(edit volume: FileSystem) {
  volume.create_file("/sparse")
  for index in 0..8 {
    volume.write("/sparse", (265 + 256 * index) * block_size, "x")
  }

  for number in 0..24 { volume.link("/sparse", "{number}".pad_start(240, 'n')) }
  for depth in 1..=4 {
    volume.draft.next_inode = 100 * depth
    volume.make_directory("/deep".repeat(depth))
  }
}

test "a check reads only blocks that are related to its transaction, and none twice" (seed: u32)
    with Device = MemoryDisk.new(Shape.wide.block_count) {
  set_time_limit(120s)
  filesystem.format(Shape.wide.inode_count)
  var rng = random.new(seed), volume = filesystem.mount()
  add_large_things(edit volume)
  perform_random(edit volume, edit rng, 20)
  volume.commit()
  for _ in 0..30 {
    var edits = Recorder {}
    for _ in 0..rng.below(3) {
      if rng.chance(0.3) { scatter(edit volume.draft, edit rng) }
      operation = random_operation(edit rng, all_paths(volume))
      with Device = edit edits { _ = perform(edit volume, operation) }
    }

    targets = find_targets(volume.draft)
    with Device = edit edits {
      for _ in 0..rng.below(3) { plant_bug(edit volume.draft, edit rng, targets) }
    }

    expect_related_reads(volume, edits)
    volume.commit() catch Refused(_) {}
  }
}

// A sound transaction rewrites the owner of each block that it drops or takes on. So for each block
// that it writes, it can bring in that block and as many others as one block of owners describes.
const most_reached_by_a_write = 1 + block_size / owner_size

test "a bad transaction has no more trees read than a sound one of its size could" (seed: u32)
    with Device = MemoryDisk.new(5000) {
  set_time_limit(120s)
  filesystem.format(40)
  var rng = random.new(seed), volume = filesystem.mount()

  // One large tree is in use. The other is left in free blocks, where an old pointer would find it.
  for path in ["/kept", "/removed"] {
    volume.create_file(path)
    for index in 0..700 { volume.write(path, (65_801 + 256 * index) * block_size, "x") }
  }

  volume.commit()
  layout = volume.draft.layout
  earlier = List.filled_by(layout.data_start, number => read_block(u32(number)))
  volume.remove("/removed")
  volume.commit()

  // Each of a few blocks of the tables is cleared, filled, or put back as it was before the
  // removal.
  for _ in 0..40 {
    for _ in 0..rng.between(1, 3) {
      table = Table.all[rng.below(4)]
      entry = if table == :owners { layout.data_start + u32(rng.below(2800)) } else { 1 }
      number = layout.spot(table, entry).block
      choices = [zero_block, [u8(0xff); block_size], earlier[number]]
      volume.draft.set_block(number, choices[rng.below(3)])
    }

    var recorder = Recorder {}
    with Device = edit recorder { _ = volume.check() }
    written = volume.draft.take_pending().blocks.size
    expect recorder.reads.count(block => layout.is_data(block)) <= most_reached_by_a_write * written
  }
}
