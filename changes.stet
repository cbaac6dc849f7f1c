// What a transaction does to a volume's structure, as opposed to its bytes.

pub module

import error

import ./device { BlockNumber }
import ./directories { Entry, max_name_size }
import ./inodes { Inode, Owner, no_block }
import ./layout { InodeNumber }

// For the same transaction, each list has the same order, however the blocks arrived.
pub data Changes {
  block_bits: List<BitChange> = [],
  owners: List<OwnerChange> = [],
  inode_bits: List<BitChange> = [],
  inodes: List<InodeChange> = [],
  pointers: List<PointerChange> = [],
  added: List<EntryChange> = [],
  removed: List<EntryChange> = [],
}

pub data BitChange { number: u32, is_set: Bool }
pub data OwnerChange { block: BlockNumber, before: Owner?, after: Owner? }
pub data InodeChange { number: InodeNumber, before: Inode, after: Inode }

// Either side may be `no_block`. When a whole tree comes or goes, each pointer in it is listed.
pub data PointerChange { owner: Owner, before: BlockNumber, after: BlockNumber }

pub data EntryChange { directory: InodeNumber, bucket: Size, entry: Entry }

// Describes the changes, one to a line.
pub fn Changes.lines(self) -> List<Text> {
  var lines = List<Text>()
  for bit in @inode_bits { lines.push("inode {bit.number} is {bit.state()}") }
  for change in @inodes { change.describe(edit lines) }
  for bit in @block_bits { lines.push("block {bit.number} is {bit.state()}") }
  for change in @owners {
    lines.push(
      "block {change.block}'s owner: {owner_text(change.before)} -> {owner_text(change.after)}"
    )
  }

  for change in @pointers {
    lines.push(
      "pointer in {change.owner}: {pointer_text(change.before)} -> {pointer_text(change.after)}"
    )
  }

  for change in @removed { lines.push(change.description("loses")) }
  for change in @added { lines.push(change.description("gains")) }
  lines
}

fn pointer_text(block: BlockNumber) -> Text {
  if block == no_block { "none" } else { "{block}" }
}

fn EntryChange.description(self, verb: Str) -> Text {
  "directory {@directory} {verb} the name {name_text(@entry.name)} for {@entry.kind.name} {@entry.inode}"
}

fn BitChange.state(self) -> Str {
  if @is_set { "allocated" } else { "freed" }
}

fn InodeChange.describe(self, edit lines: List<Text>) {
  (was, now) = (@before, @after)
  if was.kind != now.kind {
    lines.push("inode {@number}'s kind: {was.kind.name} -> {now.kind.name}")
  }

  if was.links != now.links {
    lines.push("inode {@number}'s links: {was.links} -> {now.links}")
  }

  if was.parent != now.parent {
    lines.push("inode {@number}'s parent: {was.parent} -> {now.parent}")
  }

  if was.size != now.size {
    lines.push("inode {@number}'s size: {was.size} -> {now.size}")
  }
}

// A name may hold a line break or a terminal's commands. Escaping a byte takes at most six.
internal fn name_text(name: Str) -> Text { "\"{error.printable(name, 6 * max_name_size)}\"" }

internal fn owner_text(owner: Owner?) -> Text {
  if owner is some(held) { "{held}" } else { "nobody" }
}
