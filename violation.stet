// The ways in which a transaction can break a volume, and the words that explain each.

pub module

import ./device { BlockNumber }
import ./inodes { InodeFlaw, Owner }
import ./layout { InodeNumber }

pub type Violation = block(BlockNumber, BlockFault) | inode(InodeNumber, InodeFault)

pub type BlockFault = outside_volume | superblock_changed | reserved | malformed_bucket(Owner)

pub type InodeFault = malformed(InodeFlaw) | reserved

pub Violation is Shown {
  fn text(self) -> Text {
    match self {
      :block(number, fault) => "block {number} {fault.explanation()}"
      :inode(number, fault) => "inode {number} {fault.explanation()}"
    }
  }
}

fn BlockFault.explanation(self) -> Text {
  match self {
    :outside_volume => "is written, but it's past the end of the volume"
    :superblock_changed => "is the superblock, which mustn't change"
    :reserved => "isn't in the data area, so its bit and its owner mustn't change"
    :malformed_bucket(owner) => "belongs to {owner}, but doesn't hold well-formed entries"
  }
}

fn InodeFault.explanation(self) -> Text {
  match self {
    :malformed(flaw) => flaw.description
    :reserved => "doesn't exist, so its bit and its record mustn't change"
  }
}
