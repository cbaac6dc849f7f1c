// Which of a transaction's blocks have to go through the log.

import ../device { Block, BlockNumber, Transaction, zero_block }
import ../layout { Layout }
import ../plain_disk { PlainDisk }
import ./area { Area }

// Nothing on the volume leads to a `free` block until the commit has happened, so it can be written
// in place ahead of that. The `logged` ones take room, and are in the order to write them.
pub data Placement { free: List<BlockNumber> = [], logged: List<BlockNumber> = [] }

// A plain disk's blocks, for claims to talk about.
data DiskModel { blocks: Map<BlockNumber, Block> }

spec fn DiskModel.block(self, number: Int) -> Block {
  if u32.of(number) is some(key) { @blocks.get(key) else zero_block } else { zero_block }
}

spec fn DiskModel.matches_reads(self) -> Bool {
  every PlainDisk.read(number) returned answer {
    if answer is :ok(contents) { contents == @block(number) }
  }
}

spec fn DiskModel.is_marked(self, area: Area, layout: Layout, number: BlockNumber) -> Bool {
  spot = layout.spot(:block_bitmap, number)
  (@block(area.device_start + spot.block)[spot.at] & spot.mask) != 0
}

spec fn DiskModel.is_free(self, area: Area, number: BlockNumber) -> Bool {
  Layout.decode(@block(area.device_start), area.device_size) is some(layout)
    and layout.is_data(number)
    and not @is_marked(area, layout, number)
}

// Goes by the bitmap as it is before the commit. A block that the transaction frees and uses again
// still holds what the old volume needs.
pub fn place(area: Area, transaction: Transaction) -> Placement {
  claim if succeeds {
    result.free.size + result.logged.size == transaction.blocks.size
      and every number, _ in transaction.blocks {
        result.free.has(number) or result.logged.has(number)
      }
  }

  claim every disk: DiskModel {
    if succeeds and disk.matches_reads() {
      result.free.all(number => disk.is_free(area, number))
        and result.logged.all(number => not disk.is_free(area, number))
    }
  }

  // The superblock goes last, so whoever reads the new count of commits finds the rest of that
  // commit too. On a journal, a transaction's `since` is then enough, even without its reads.
  var numbers = transaction.blocks.keys()
  numbers.sort_by(number => (number == 0, number))

  // A device that holds no volume has no data area.
  superblock = plain_disk.read(area.device_start)
  layout = Layout.decode(superblock, area.device_size) else return Placement { logged: numbers }

  var placement = Placement {}, bitmap = Map<BlockNumber, Block>()
  for number in numbers {
    invariant every disk: DiskModel {
      if disk.matches_reads() {
        (every block, bits in bitmap { bits == disk.block(area.device_start + block) })
          and placement.free.all(free => disk.is_free(area, free))
          and placement.logged.all(logged => not disk.is_free(area, logged))
      }
    }

    if layout.is_data(number) and not is_allocated(area, layout, edit bitmap, number) {
      placement.free.push(number)
    } else {
      placement.logged.push(number)
    }
  }

  placement
}

// `bitmap` keeps the blocks of the bitmap that have been read.
fn is_allocated(
  area: Area,
  layout: Layout,
  edit bitmap: Map<BlockNumber, Block>,
  number: BlockNumber,
) -> Bool {
  spot = layout.spot(:block_bitmap, number)
  bits = bitmap.get_or_insert_by(spot.block, () => plain_disk.read(area.device_start + spot.block))
  (bits[spot.at] & spot.mask) != 0
}
