// Which of a transaction's blocks have to go through the log.

import ../device { Block, BlockNumber, Transaction }
import ../layout { Layout }
import ../plain_disk
import ./area { Area }

// Nothing on the volume leads to a `free` block until the commit has happened, so it can be written
// in place ahead of that. The `logged` ones take room, and are in the order to write them.
pub data Placement { free: List<BlockNumber> = [], logged: List<BlockNumber> = [] }

// Goes by the bitmap as it is before the commit. A block that the transaction frees and uses again
// still holds what the old volume needs.
pub fn place(area: Area, transaction: Transaction) -> Placement {
  // The superblock goes last. A mount that reads the new count of commits has to find the rest of
  // that commit too, or it could build on old blocks and never be called out of date.
  var numbers = transaction.blocks.keys()
  numbers.sort_by(number => (number == 0, number))

  // A device that holds no volume has no data area.
  superblock = plain_disk.read(area.device_start)
  layout = Layout.decode(superblock, area.device_size) else return Placement { logged: numbers }

  var placement = Placement {}, bitmap = Map<BlockNumber, Block>()
  for number in numbers {
    if layout.is_data(number) and not is_allocated(area, layout, edit bitmap, number) {
      placement.free.push(number)
    } else {
      placement.logged.push(number)
    }
  }

  placement
}

// `bitmap` keeps the blocks of the bitmap that have been read.
fn is_allocated(
  area: Area,
  layout: Layout,
  edit bitmap: Map<BlockNumber, Block>,
  number: BlockNumber,
) -> Bool {
  spot = layout.spot(:block_bitmap, number)
  bits = bitmap.get_or_insert_by(spot.block, () => plain_disk.read(area.device_start + spot.block))
  (bits[spot.at] & spot.mask) != 0
}
