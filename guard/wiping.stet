// The commit of a mount that wipes.
//
// The blocks that it frees without writing them are zeroed afterward, in transactions of their own.
// By then they're free on the disk, so they take no room in a journal, and a power cut can't bring
// back a file that has lost its bytes.

part of commitguard

// How many blocks are zeroed in one transaction, so that its memory stays small. It's fewer if the
// device has no room for that many.
const wipe_batch = 4096

// Does what `commit` does, and zeroes each free block that the transaction freed or wrote.
internal fn Guard.commit_and_wipe(edit self, take transaction: Transaction, since: CommitCount)
    fails Refused | DiskError uses Device.read, Device.commit {
  var freed = List<BlockNumber>()
  for block in @blocks_to_wipe(transaction, since) {
    // Zeros take the same room as the bytes would, and keep them out of a journal's log.
    if transaction.blocks.has(block) {
      transaction.write(block, zero_block)
    } else {
      freed.push(block)
    }
  }

  @commit(transaction, since)

  // The operations are stored by now, and any other failure would say that they aren't.
  wipe(freed, since +% 1) catch _ { fail DiskError.commit_failed }
}

// Checks the transaction before any of it is zeroed, which would change a refusal's reasons.
fn Guard.blocks_to_wipe(self, transaction: Transaction, since: CommitCount) -> List<BlockNumber> {
  changes = @approve(transaction, since)
  var blocks = Set.of(changes.block_bits.filter(bit => not bit.is_set).map(bit => bit.number))
  var versions = Versions.new(@layout, transaction)
  for block, _ in transaction.blocks {
    // With the bit alone, damage to the bitmap would have a write to a file turned into zeros.
    if @layout.is_data(block)
        and not versions.is_set(:after, :block_bitmap, block)
        and versions.owner(:after, block) is none {
      blocks.add(block)
    }
  }

  blocks.keys()
}

// The blocks are only known to be free while the count of commits is still `count`. Wiping doesn't
// add to the count, so it puts no mount out of date.
fn wipe(blocks: [BlockNumber], count: CommitCount) {
  var done = 0, batch_size = wipe_batch
  while done < blocks.size {
    decreases blocks.size - done + batch_size

    batch = blocks[done..].first_items(batch_size)
    zeros = Transaction { blocks: Map.of(batch, block => (block, zero_block)) }
    confirm_count(count)
    store(zeros) catch DiskError.no_room(needed, room) {
      if batch.size == 1 { fail DiskError.no_room(needed, room) }

      // A device may take room for more than the blocks, so `room` needn't be a size that fits.
      batch_size = batch.size / 2
      continue
    }

    done += batch.size
  }
}
