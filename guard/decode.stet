// Compares the old and new versions of a transaction's blocks, and says what changed in them.

part proofs/decode

import ../changes { BitChange, Changes, InodeChange, OwnerChange }
import ../device { Block, BlockNumber, block_size }
import ../inodes { Inode, decode_owner }
import ../layout { Layout, Table, inode_size, owner_size }
import ../violation { Violation }
import ./model { Model }
import ./trees { TreeChanges, compare_trees }
import ./versions { Versions }

// If there are violations, some of the transaction made no sense, and the changes leave that out.
pub data Decoded { changes: Changes = Changes {}, violations: List<Violation> = [] }

// Whether the changes mention this entry of a table.
pub spec fn is_listed(changes: Changes, table: Table, number: Int) -> Bool {
  match table {
    :inode_bitmap => changes.inode_bits.any(change => change.number == number)
    :block_bitmap => changes.block_bits.any(change => change.number == number)
    :owners => changes.owners.any(change => change.block == number)
    :inodes => changes.inodes.any(change => change.number == number)
  }
}

pub spec fn lists_every_entry(model: Model, changes: Changes) -> Bool {
  every table: Table {
    every number: u32 {
      if model.changes_entry(table, number) { is_listed(changes, table, number) }
    }
  }
}

pub spec fn lists_only_data_blocks(layout: Layout, changes: Changes) -> Bool {
  changes.owners.all(change => layout.is_data(change.block))
    and changes.block_bits.all(change => layout.is_data(change.number))
}

pub fn decode(edit versions: Versions) -> Decoded {
  claim if succeeds { lists_only_data_blocks(versions.layout, result.changes) }

  // Unless the transaction is refused here, each bit, owner and inode that it changes is listed.
  claim every model: Model {
    if succeeds and (old versions).shows(model) {
      versions.shows(model)
        and (not result.violations.is_empty() or lists_every_entry(model, result.changes))
    }
  }

  // Sorting is what makes the order of arrival irrelevant, to the explanations too.
  var numbers = versions.transaction.blocks.keys()
  numbers.sort()

  var decoded = Decoded {}, in_data_area = List<BlockNumber>()
  for done, number in numbers {
    invariant every model: Model {
      if (old versions).shows(model) {
        versions.shows(model)
          and every block in numbers[..done] { decoded.covers_block(model, block) }
      }
    }

    match versions.layout.region(number) {
      :outside => decoded.violations.push(:block(number, :outside_volume))
      :superblock => if versions.block(:before, number) != versions.transaction.blocks[number] {
        decoded.violations.push(:block(number, :superblock_changed))
      }
      :table(table, first) => decoded.compare_table(edit versions, number, table, first)
      :data_area => in_data_area.push(number)
    }
  }

  prove every model: Model {
    if (old versions).shows(model) and decoded.violations.is_empty() {
      lists_every_entry(model, decoded.changes)
    }
  } by {
    blocks_cover_entries(model, decoded, numbers)
  }

  trees = compare_trees(edit versions, decoded.changes.inodes, in_data_area)
  decoded.add_trees(trees)
  decoded
}

fn Decoded.add_trees(edit self, take trees: TreeChanges) {
  claim every layout: Layout { @extends(old self, layout) }

  TreeChanges { pointers, added, removed, violations } = take trees
  @changes = Changes { ..@changes, pointers, added, removed }
  @violations.append(violations)
}

fn Decoded.compare_table(
  edit self,
  edit versions: Versions,
  number: BlockNumber,
  table: Table,
  first: Int,
) {
  claim @extends(old self, versions.layout)
  claim every model: Model {
    if succeeds and (old versions).shows(model) {
      versions.shows(model) and every entry: Int {
        if entry_differs(table, model.block(:before, number), model.block(:after, number), entry) {
          @covers(table, first + entry)
        }
      }
    }
  }

  before = versions.block(:before, number)
  after = versions.transaction.blocks[number]
  match table {
    :inode_bitmap | :block_bitmap => @compare_bits(versions.layout, table, first, before, after)
    :owners => @compare_owners(versions.layout, first, before, after)
    :inodes => @compare_inodes(edit versions, first, before, after)
  }
}

fn Decoded.compare_bits(
  edit self,
  layout: Layout,
  bitmap: Table,
  first: Int,
  before: Block,
  after: Block,
) {
  proved require bitmap.entry_bits == 1
  claim @extends(old self, layout)
  claim every entry: Int {
    if entry_differs(bitmap, before, after, entry) { @covers(bitmap, first + entry) }
  }

  for index in 0..block_size / 8 {
    invariant every entry in 0..index * 64 {
      if entry_differs(bitmap, before, after, entry) { @covers(bitmap, first + entry) }
    }

    at = index * 8
    word = after.load_le64(at)
    var flipped = before.load_le64(at) ^ word
    while flipped != 0 {
      decreases flipped
      invariant every entry in 0..index * 64 + 64 {
        if entry_differs(bitmap, before, after, entry) {
          @covers(bitmap, first + entry) or has_bit(flipped, entry - index * 64)
        }
      }

      proof clears_lowest_bit(flipped)
      bit = flipped.trailing_zeros()
      flipped &= flipped - 1
      change = BitChange { number: u32(first + at * 8 + bit), is_set: ((word >> bit) & 1) == 1 }
      if bitmap == :block_bitmap {
        if layout.is_data(change.number) {
          @changes.block_bits.push(change)
        } else {
          @violations.push(:block(change.number, :reserved))
        }
      } else if layout.has_inode(change.number) {
        @changes.inode_bits.push(change)
      } else {
        @violations.push(:inode(change.number, :reserved))
      }
    }
  }
}

fn Decoded.compare_owners(edit self, layout: Layout, first: Int, before: Block, after: Block) {
  claim @extends(old self, layout)
  claim every entry: Int {
    if entry_differs(:owners, before, after, entry) { @covers(:owners, first + entry) }
  }

  for index in 0..block_size / owner_size {
    at = index * owner_size
    (was, now) = (before.load_le64(at), after.load_le64(at))
    if was == now { continue }
    block = u32(first + index)
    if layout.is_data(block) {
      @changes.owners.push(OwnerChange {
        block,
        before: decode_owner(was),
        after: decode_owner(now),
      })
    } else {
      @violations.push(:block(block, :reserved))
    }
  }
}

fn Decoded.compare_inodes(
  edit self,
  edit versions: Versions,
  first: Int,
  before: Block,
  after: Block,
) {
  claim @extends(old self, versions.layout)
  claim every model: Model {
    if succeeds and (old versions).shows(model) { versions.shows(model) }
  }

  claim every entry: Int {
    if succeeds and entry_differs(:inodes, before, after, entry) { @covers(:inodes, first + entry) }
  }

  for index in 0..block_size / inode_size {
    at = index * inode_size
    record = after[at..at + inode_size]
    if record == before[at..at + inode_size] { continue }
    number = u32(first + index)
    if not versions.layout.has_inode(number) {
      @violations.push(:inode(number, :reserved))
      continue
    }

    inode = Inode.decode(record) catch flaw {
      @violations.push(:inode(number, :malformed(flaw)))
      continue
    }

    @changes.inodes.push(InodeChange {
      number,
      before: versions.inode(:before, number),
      after: inode,
    })
  }
}
