// What a transaction does to a volume's structure, as opposed to its bytes.

pub module

import ./device { BlockNumber }
import ./inodes { Inode, Owner }
import ./layout { InodeNumber }

// For the same transaction, each list has the same order, however the blocks arrived.
pub data Changes {
  block_bits: List<BitChange> = [],
  owners: List<OwnerChange> = [],
  inode_bits: List<BitChange> = [],
  inodes: List<InodeChange> = [],
}

pub data BitChange { number: u32, is_set: Bool }
pub data OwnerChange { block: BlockNumber, before: Owner?, after: Owner? }
pub data InodeChange { number: InodeNumber, before: Inode, after: Inode }

// Describes the changes, one to a line.
pub fn Changes.lines(self) -> List<Text> {
  var lines = List<Text>()
  for bit in @inode_bits { lines.push("inode {bit.number} is {bit.state()}") }
  for change in @inodes { change.describe(edit lines) }
  for bit in @block_bits { lines.push("block {bit.number} is {bit.state()}") }
  for change in @owners {
    lines.push(
      "block {change.block}'s owner: {owner_text(change.before)} -> {owner_text(change.after)}"
    )
  }

  lines
}

fn BitChange.state(self) -> Str {
  if @is_set { "allocated" } else { "freed" }
}

fn InodeChange.describe(self, edit lines: List<Text>) {
  (was, now) = (@before, @after)
  if was.kind != now.kind {
    lines.push("inode {@number}'s kind: {was.kind.name} -> {now.kind.name}")
  }

  if was.links != now.links {
    lines.push("inode {@number}'s links: {was.links} -> {now.links}")
  }

  if was.parent != now.parent {
    lines.push("inode {@number}'s parent: {was.parent} -> {now.parent}")
  }

  if was.size != now.size {
    lines.push("inode {@number}'s size: {was.size} -> {now.size}")
  }
}

internal fn owner_text(owner: Owner?) -> Text {
  if owner is some(held) { "{held}" } else { "nobody" }
}
