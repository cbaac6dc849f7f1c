// The words and lemmas for proving that decoding misses no change to a table.

part of decode

// A change to this entry won't go unnoticed, since it's listed or the transaction is refused.
spec fn Decoded.covers(self, table: Table, number: Int) -> Bool {
  not @violations.is_empty() or is_listed(@changes, table, number)
}

// Nothing that was found earlier is lost, and no block outside the data area has been listed since.
spec fn Decoded.extends(self, earlier: Decoded, layout: Layout) -> Bool {
  earlier.violations.size <= @violations.size
    and earlier.changes.inode_bits.is_prefix_of(@changes.inode_bits)
    and earlier.changes.block_bits.is_prefix_of(@changes.block_bits)
    and earlier.changes.owners.is_prefix_of(@changes.owners)
    and earlier.changes.inodes.is_prefix_of(@changes.inodes)
    and (lists_only_data_blocks(layout, @changes)
      or not lists_only_data_blocks(layout, earlier.changes))
}

spec fn entry_differs(table: Table, before: Block, after: Block, entry: Int) -> Bool {
  opaque
  0 <= entry < table.entries_per_block() and match table {
    :inode_bitmap | :block_bitmap =>
      has_bit(before.load_le64(entry / 64 * 8) ^ after.load_le64(entry / 64 * 8), entry % 64)
    :owners => before.load_le64(entry * owner_size) != after.load_le64(entry * owner_size)
    :inodes => before[entry * inode_size..(entry + 1) * inode_size]
      != after[entry * inode_size..(entry + 1) * inode_size]
  }
}

proof fn clears_lowest_bit(word: u64) {
  require word != 0
  claim every bit in 0..64 {
    has_bit(word & (word - 1), bit) == (has_bit(word, bit) and bit != word.trailing_zeros())
  } by bits
}

proof fn bit_of_word(block: Block, entry: Int) {
  require 0 <= entry < 8192
  claim has_bit(block.load_le64(entry / 64 * 8), entry % 64)
    == ((block[entry / 8] & u8(1 << (entry % 8))) != 0)

  at = entry / 64 * 8
  loaded_word_has_bytes(block, at)
}

// A changed entry is in a written block, where the comparison of that block comes across it.
proof fn change_is_in_block(model: Model, table: Table, number: u32) {
  require model.changes_entry(table, number)

  spec block = model.layout.spot(table, number).block
  spec entry = number % table.entries_per_block()
  claim model.written.has(block)
  claim model.layout.region(block) is :table(found, first)
    and found == table
    and first + entry == number
  claim entry_differs(table, model.block(:before, block), model.block(:after, block), entry)

  (before, after) = (model.block(:before, block), model.block(:after, block))
  if table.entry_bits == 1 {
    bit_of_word(before, entry)
    bit_of_word(after, entry)
  }
}

// If this is a table's block, each entry that differs in it is covered.
spec fn Decoded.covers_block(self, model: Model, block: BlockNumber) -> Bool {
  if model.layout.region(block) is :table(table, first) {
    every entry: Int {
      if entry_differs(table, model.block(:before, block), model.block(:after, block), entry) {
        @covers(table, first + entry)
      }
    }
  } else {
    true
  }
}

proof fn blocks_cover_entries(model: Model, decoded: Decoded, blocks: [BlockNumber]) {
  require every block, _ in model.written { blocks.has(block) }
  require every block in blocks { decoded.covers_block(model, block) }
  require decoded.violations.is_empty()
  claim lists_every_entry(model, decoded.changes)

  prove every table: Table {
    every number: u32 {
      if model.changes_entry(table, number) { is_listed(decoded.changes, table, number) }
    }
  } by {
    change_is_in_block(model, table, number)
  }
}
