// The commit of a mount that wipes.
//
// The blocks that it frees without writing them are zeroed afterward, in transactions of their own.
// By then they're free on the disk, so they take no room in a journal, and a power cut can't bring
// back a file that has lost its bytes.

part of commitguard

// How many blocks are zeroed in one transaction, so that its memory stays small. It's fewer if the
// device has no room for that many.
const wipe_batch = 4096

// The block ends up free, and either it was in use or the transaction writes it.
spec fn is_due(model: Model, block: BlockNumber) -> Bool {
  is_freed = model.is_set(:before, :block_bitmap, block)
  is_written_in_vain = model.written.has(block) and model.owner(:after, block) is none
  model.layout.is_data(block)
    and not model.is_set(:after, :block_bitmap, block)
    and (is_freed or is_written_in_vain)
}

spec fn has_stored_zeros(block: BlockNumber) -> Bool {
  any Device.commit(stored) returned :done { stored.blocks.get(block) == zero_block }
}

// Does what `commit` does, and zeroes each free block that the transaction freed or wrote.
internal fn Guard.commit_and_wipe(
  edit self,
  take transaction: Transaction,
  since: CommitCount,
  reads: Reads,
) fails Refused | DiskError uses Device.read, Device.commit {
  claim never uses Device.commit except [Guard.commit, wipe]

  // It succeeds only if the device has confirmed zeros for every block that's due.
  claim if succeeds {
    last Guard.blocks_to_wipe(_, asked, _, confirmed) returned due
      and identical((asked, confirmed), (transaction, reads))
      and due.all(block => has_stored_zeros(block))
  }

  // The guard gets the same blocks, and only those that are due are changed.
  claim before Guard.commit(_, given, count, _) {
    count == since and last Guard.blocks_to_wipe returned due and every block: BlockNumber {
      given.blocks.get(block)
        == if due.has(block) and transaction.blocks.has(block) {
          zero_block
        } else {
          transaction.blocks.get(block)
        }
    }
  }

  // Nothing else is zeroed, and nothing until that commit is confirmed.
  claim before wipe(blocks, count) {
    Guard.commit returned _
      and count == since +% 1
      and last Guard.blocks_to_wipe returned due
      and blocks.all(block => due.has(block))
  }

  claim if Guard.commit returned _ { succeeds or fails DiskError.commit_failed }
  claim if last Guard.blocks_to_wipe returned due and due.is_empty() {
    Device.commit.calls.size <= 1
  }

  var freed = List<BlockNumber>()
  blocks = @blocks_to_wipe(transaction, since, reads)
  for done, block in blocks {
    invariant every number in blocks[..done] {
      freed.has(number) or transaction.blocks.get(number) == zero_block
    }

    // Zeros take the same room as the bytes would, and keep them out of a journal's log.
    if transaction.blocks.has(block) {
      transaction.write(block, zero_block)
    } else {
      freed.push(block)
    }
  }

  // The reads have just been confirmed, and needn't be made again.
  @commit(transaction, since)
  prove blocks.all(block => freed.has(block) or has_stored_zeros(block))

  // The operations are stored by now, and any other failure would say that they aren't.
  wipe(freed, since +% 1) catch _ { fail DiskError.commit_failed }
}

// Checks the transaction before any of it is zeroed, which would change a refusal's reasons. A
// block that it both writes and frees is listed twice.
fn Guard.blocks_to_wipe(
  self,
  transaction: Transaction,
  since: CommitCount,
  reads: Reads,
) -> List<BlockNumber> {
  claim every model: Model {
    if succeeds and model.describes(@layout, transaction) {
      every block: BlockNumber { result.has(block) == is_due(model, block) }
    }
  }

  // Neither the tables nor anything that has an owner is ever wiped.
  claim if succeeds { result.all(block => @layout.is_data(block)) }
  claim every model: Model {
    if succeeds and model.describes(@layout, transaction) {
      result.all(block => model.owner(:after, block) is none)
    }
  }

  changed = @approve(transaction, since, reads).block_bits.map(bit => bit.number)
  var versions = Versions.new(@layout, transaction), blocks = List<BlockNumber>()
  candidates = transaction.blocks.keys() + changed
  for done, block in candidates {
    invariant every model: Model {
      if model.describes(@layout, transaction) {
        versions.shows(model) and every number: BlockNumber {
          blocks.has(number) == (candidates[..done].has(number) and is_due(model, number))
        }
      }
    }

    if needs_wiping(edit versions, block) { blocks.push(block) }
  }

  blocks
}

fn needs_wiping(edit versions: Versions, block: BlockNumber) -> Bool {
  claim every model: Model {
    if succeeds and (old versions).shows(model) {
      versions.shows(model) and result == is_due(model, block)
    }
  }

  if not versions.layout.is_data(block) or versions.is_set(:after, :block_bitmap, block) {
    return false
  }

  // Without a look at the owner, damage to the bitmap would turn a write to a file into zeros.
  versions.is_set(:before, :block_bitmap, block)
    or (versions.transaction.blocks.has(block) and versions.owner(:after, block) is none)
}

// The blocks are only known to be free while the count of commits is still `count`. Wiping doesn't
// add to the count, so it puts no mount out of date.
fn wipe(blocks: [BlockNumber], count: CommitCount) {
  claim if succeeds { blocks.all(block => has_stored_zeros(block)) }
  claim if blocks.is_empty() { Device.commit never called }
  claim before Device.commit(stored) {
    has_just_read_count(count)
      and every block, contents in stored.blocks { blocks.has(block) and contents == zero_block }
  }

  var done = 0, batch_size = wipe_batch
  while done < blocks.size {
    decreases blocks.size - done + batch_size

    batch = blocks[done..].first_items(batch_size)
    zeros = Transaction { blocks: Map.of(batch, block => (block, zero_block)) }
    confirm_count(count)
    store(zeros) catch DiskError.no_room(needed, room) {
      if batch.size == 1 { fail DiskError.no_room(needed, room) }

      // A device may take room for more than the blocks, so `room` needn't be a size that fits.
      batch_size = batch.size / 2
      continue
    }

    done += batch.size
  }
}
