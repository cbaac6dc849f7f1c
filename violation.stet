// The ways in which a transaction can break a volume, and the words that explain each.

pub module

import ./changes { owner_text }
import ./device { BlockNumber }
import ./inodes { InodeFlaw, Owner }
import ./layout { InodeNumber }

pub type Violation = block(BlockNumber, BlockFault) | inode(InodeNumber, InodeFault)

pub type BlockFault =
  | outside_volume
  | superblock_changed
  | reserved
  | malformed_bucket(Owner)
  | bad_pointer(Owner)
  | claimed_twice(Owner, Owner)
  | stolen(Owner, Owner)
  | not_allocated(Owner)
  | freed_in_use(Owner)
  | not_freed(Owner)
  | never_referenced
  | wrong_owner(Owner?, Owner?)

pub type InodeFault = malformed(InodeFlaw) | reserved

pub Violation is Shown {
  fn text(self) -> Text {
    match self {
      :block(number, fault) => "block {number} {fault.explanation()}"
      :inode(number, fault) => "inode {number} {fault.explanation()}"
    }
  }
}

fn BlockFault.explanation(self) -> Text {
  match self {
    :outside_volume => "is written, but it's past the end of the volume"
    :superblock_changed => "is the superblock, which mustn't change"
    :reserved => "isn't in the data area, so its bit and its owner mustn't change"
    :malformed_bucket(owner) => "belongs to {owner}, but doesn't hold well-formed entries"
    :bad_pointer(owner) => "is given to {owner}, but it isn't in the data area"
    :claimed_twice(first, second) => "is given to both {first} and {second}"
    :stolen(thief, owner) => "is given to {thief}, but {owner} still points to it"
    :not_allocated(owner) => "is given to {owner}, but it's marked as free"
    :freed_in_use(owner) => "is freed, but {owner} still points to it"
    :not_freed(owner) => "is dropped by {owner}, but it's neither freed nor handed over"
    :never_referenced => "is allocated, but nothing points to it"
    :wrong_owner(recorded, actual) => {
      "is recorded as belonging to {owner_text(recorded)}, but it belongs to {owner_text(actual)}"
    }
  }
}

fn InodeFault.explanation(self) -> Text {
  match self {
    :malformed(flaw) => flaw.description
    :reserved => "doesn't exist, so its bit and its record mustn't change"
  }
}
