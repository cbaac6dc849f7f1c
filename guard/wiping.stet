// The commit of a mount that wipes.
//
// The blocks that it frees without writing them are zeroed afterward, in transactions of their own.
// By then they're free on the disk, so they take no room in a journal, and a power cut can't bring
// back a file that has lost its bytes.

part of commitguard

// How many blocks are zeroed in one transaction, so that its memory stays small.
const wipe_batch = 4096

// Does what `commit` does, and zeroes each free block that the transaction freed or wrote.
internal fn Guard.commit_and_wipe(edit self, take transaction: Transaction, since: CommitCount)
    fails Refused | DiskError uses Device.read, Device.commit {
  var freed = List<BlockNumber>()
  for block in @blocks_to_wipe(transaction, since) {
    // Zeros take the same room as the bytes would, and keep them out of a journal's log.
    if transaction.blocks.has(block) {
      transaction.write(block, zero_block)
    } else {
      freed.push(block)
    }
  }

  @commit(transaction, since)

  // The operations are stored by now, and any other failure would say that they aren't.
  wipe(freed) catch _ { fail DiskError.commit_failed }
}

// Checks the transaction before any of it is zeroed, which would change a refusal's reasons.
fn Guard.blocks_to_wipe(self, transaction: Transaction, since: CommitCount) -> List<BlockNumber> {
  changes = @approve(transaction, since)
  var blocks = Set.of(changes.block_bits.filter(bit => not bit.is_set).map(bit => bit.number))
  var versions = Versions.new(@layout, transaction)
  for block, _ in transaction.blocks {
    // With the bit alone, damage to the bitmap would have a write to a file turned into zeros.
    if @layout.is_data(block)
        and not versions.is_set(:after, :block_bitmap, block)
        and versions.owner(:after, block) is none {
      blocks.add(block)
    }
  }

  blocks.keys()
}

fn wipe(blocks: [BlockNumber]) {
  for batch in blocks.chunks(wipe_batch) {
    store(Transaction { blocks: Map.of(batch, block => (block, zero_block)) })
  }
}
