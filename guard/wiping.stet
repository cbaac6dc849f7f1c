// The commit of a mount that wipes.
//
// The blocks that it frees are zeroed afterward, in transactions of their own. By then they're free
// on the disk, so they take no room in a journal, and a power cut can't bring back a file that has
// lost its bytes.

part of commitguard

// How many blocks are zeroed in one transaction, so that its memory stays small.
const wipe_batch = 4096

// Does what `commit` does, and then zeroes the blocks that the transaction freed.
internal fn Guard.commit_and_wipe(edit self, take transaction: Transaction, since: CommitCount)
    fails Refused | DiskError uses Device.read, Device.commit {
  changes = @approve(transaction, since)
  freed = changes.block_bits.filter(bit => not bit.is_set).map(bit => bit.number)
  @commit(transaction, since)

  // The operations are stored by now, and any other failure would say that they aren't.
  wipe(freed) catch _ { fail DiskError.commit_failed }
}

fn wipe(blocks: [BlockNumber]) {
  for batch in blocks.chunks(wipe_batch) {
    store(Transaction { blocks: Map.of(batch, block => (block, zero_block)) })
  }
}
