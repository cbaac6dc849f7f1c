// The raw edits that write a block, or one entry of a table. They all end in `set_block`.

part of draft

pub fn Draft.set_block(edit self, number: BlockNumber, contents: Block) fails DiskError
    uses Device.read {
  @editing((edit draft) => {
    draft.note_for_undo(number)
    draft.pending.write(number, contents)
  })
}

// Overwrites part of a block.
pub fn Draft.patch(edit self, number: BlockNumber, at: Size, bytes: [u8]) fails DiskError
    uses Device.read {
  require at + bytes.size <= block_size

  @editing((edit draft) => {
    var contents = draft.kept_block(number)
    contents[at..at + bytes.size].copy_from(bytes)
    draft.set_block(number, contents)
  })
}

pub fn Draft.set_inode(edit self, number: InodeNumber, inode: Inode) fails DiskError
    uses Device.read {
  spot = @layout.spot(:inodes, number)
  @patch(spot.block, spot.at, inode.encode())
}

pub fn Draft.set_owner(edit self, block: BlockNumber, owner: Owner?) fails DiskError
    uses Device.read {
  spot = @layout.spot(:owners, block)
  @patch(spot.block, spot.at, encode_owner(owner).le_bytes())
}

pub fn Draft.set_bit(edit self, bitmap: Table, number: u32, is_set: Bool) fails DiskError
    uses Device.read {
  require bitmap.entry_bits == 1

  spot = @layout.spot(bitmap, number)
  @editing((edit draft) => {
    byte = draft.kept_block(spot.block)[spot.at]
    draft.patch(spot.block, spot.at, [if is_set { byte | spot.mask } else { byte & ~spot.mask }])
  })
}
