// The ways in which a transaction can break a volume, and the words that explain each.

pub module

import ./changes { name_text, owner_text }
import ./device { BlockNumber }
import ./inodes { InodeFlaw, Kind, Owner }
import ./layout { InodeNumber }

// An entry is known by its directory and its name.
pub type Violation =
  | block(BlockNumber, BlockFault)
  | inode(InodeNumber, InodeFault)
  | entry(InodeNumber, Text, EntryFault)

// Where a fault holds two owners, the new or recorded one comes first.
pub type BlockFault =
  | outside_volume
  | superblock_changed
  | reserved
  | malformed_bucket(Owner)
  | bad_pointer(Owner)
  | claimed_twice(Owner, Owner)
  | stolen(Owner, Owner)
  | not_allocated(Owner)
  | freed_in_use(Owner)
  | not_freed(Owner)
  | never_referenced
  | wrong_owner(Owner?, Owner?)

// An Int is a number of names. Where a fault holds two numbers, the recorded one comes first.
pub type InodeFault =
  | malformed(InodeFlaw)
  | reserved
  | root_changed
  | marked_allocated
  | marked_free
  | free_but_named(Int)
  | kind_changed(Int)
  | orphaned
  | wrong_link_count(u16, Int)
  | linked_directory(Int)
  | wrong_parent(InodeNumber, InodeNumber)
  | own_ancestor
  | block_past_end(Size, BlockNumber)

pub type EntryFault =
  | no_such_inode(InodeNumber)
  | wrong_kind(InodeNumber, Kind)
  | wrong_bucket(Size)
  | duplicate

pub Violation is Shown {
  fn text(self) -> Text {
    match self {
      :block(number, fault) => "block {number} {fault.explanation()}"
      :inode(number, fault) => "inode {number} {fault.explanation()}"
      :entry(directory, name, fault) =>
        "{name_text(name)} in directory {directory} {fault.explanation()}"
    }
  }
}

fn BlockFault.explanation(self) -> Text {
  match self {
    :outside_volume => "is written, but it's past the end of the volume"
    :superblock_changed => "is the superblock, which mustn't change"
    :reserved => "isn't in the data area, so its bit and its owner mustn't change"
    :malformed_bucket(owner) => "belongs to {owner}, but doesn't hold well-formed entries"
    :bad_pointer(owner) => "is given to {owner}, but it isn't in the data area"
    :claimed_twice(first, second) => "is given to both {first} and {second}"
    :stolen(thief, owner) => "is given to {thief}, but {owner} still points to it"
    :not_allocated(owner) => "is given to {owner}, but it's marked as free"
    :freed_in_use(owner) => "is freed, but {owner} still points to it"
    :not_freed(owner) => "is dropped by {owner}, but it's neither freed nor handed over"
    :never_referenced => "is allocated, but nothing points to it"
    :wrong_owner(recorded, actual) => {
      "is recorded as belonging to {owner_text(recorded)}, but it belongs to {owner_text(actual)}"
    }
  }
}

fn InodeFault.explanation(self) -> Text {
  match self {
    :malformed(flaw) => flaw.description
    :reserved => "doesn't exist, so its bit and its record mustn't change"
    :root_changed => "is the root, which has to stay a directory that's its own parent"
    :marked_allocated => "is free, but it's marked as allocated"
    :marked_free => "is in use, but it's marked as free"
    :free_but_named(names) => "is free, but it has {names.with_noun("name", "names")}"
    :kind_changed(names) =>
      "changes its kind, but it keeps {names.with_noun("old name", "old names")}"
    :orphaned => "is in use, but it has no name"
    :wrong_link_count(links, names) =>
      "has a link count of {links}, but {names.with_noun("name", "names")}"
    :linked_directory(names) => "is a directory, but it has {names} names"
    :wrong_parent(recorded, actual) => "has {recorded} as its parent, but its name is in {actual}"
    :own_ancestor => "is its own ancestor, so it's cut off from the root"
    :block_past_end(size, block) => "has a size of {size}, but it holds block {block} past that"
  }
}

fn EntryFault.explanation(self) -> Text {
  match self {
    :no_such_inode(number) => "names inode {number}, which doesn't exist"
    :wrong_kind(number, kind) => "has the wrong kind, since inode {number} is a {kind.name}"
    :wrong_bucket(bucket) => "is in bucket {bucket}, where a lookup won't find it"
    :duplicate => "is there more than once"
  }
}
