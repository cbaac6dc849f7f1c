// Checks that the changes to names, link counts and inodes' bits justify one another.

import ../changes { Changes }
import ../device { DiskError }
import ../inodes { Inode }
import ../layout { InodeNumber, root }
import ../violation { InodeFault, Violation }
import ./versions { Versions }

// The names that a transaction gives one inode and takes from it, and where the last new one is.
data Tally { added: Size = 0, removed: Size = 0, added_in: InodeNumber? = none }

data InodeFacts { tally: Tally, before: Inode, after: Inode, is_allocated: Bool, is_root: Bool }

pub fn check_links(edit versions: Versions, changes: Changes, edit violations: List<Violation>) {
  var tallies = Map<InodeNumber, Tally>()
  for change in changes.inodes { tallies[change.number] = Tally {} }
  for change in changes.inode_bits { tallies[change.number] = Tally {} }
  for change in changes.removed {
    tallies.get_or_insert(change.entry.inode, Tally {}).removed += 1
  }

  for change in changes.added {
    entry = change.entry
    if not versions.layout.has_inode(entry.inode) {
      violations.push(:entry(change.directory, entry.name, :no_such_inode(entry.inode)))
      continue
    }

    // A name for a free inode is explained below, with that inode.
    kind = versions.inode(:after, entry.inode).kind
    if kind != entry.kind and kind != :free {
      violations.push(:entry(change.directory, entry.name, :wrong_kind(entry.inode, kind)))
    }

    edit tally = tallies.get_or_insert(entry.inode, Tally {})
    tally.added += 1
    tally.added_in = change.directory
  }

  for number, tally in tallies {
    (before, after) = (versions.inode(:before, number), versions.inode(:after, number))
    if tally.removed > before.links {
      fail DiskError.damaged(versions.layout.spot(:inodes, number).block)
    }

    is_allocated = versions.is_set(:after, :inode_bitmap, number)
    facts = InodeFacts { tally, before, after, is_allocated, is_root: number == root }
    if inode_fault(facts) is some(fault) { violations.push(:inode(number, fault)) }
  }
}

spec fn is_sound(facts: InodeFacts) -> Bool {
  (before, after) = (facts.before, facts.after)
  old_names = before.links - facts.tally.removed
  names = old_names + facts.tally.added
  if facts.is_root and not (after.kind == :directory and after.parent == root) { return false }
  if after.kind == :free { return names == 0 and not facts.is_allocated }

  // A name records its inode's kind, so an old one would be wrong after a change of kind.
  facts.is_allocated
    and after.links == names
    and (after.kind == before.kind or old_names == 0)
    and if after.kind == :file {
      names > 0
    } else {
      names == 1 and after.parent == (facts.tally.added_in else before.parent)
    }
}

fn inode_fault(facts: InodeFacts) -> InodeFault? {
  spec name_count = facts.before.links + facts.tally.added - facts.tally.removed
  spec is_in_use = facts.after.kind != :free

  // An inode is in use, and marked so, exactly when it has a name, and then it counts its names.
  claim if result is none {
    is_in_use == (name_count != 0) and is_in_use == facts.is_allocated
  }

  claim if result is none and is_in_use { facts.after.links == name_count }

  // A directory has one name, and the root is never lost.
  claim if result is none and facts.after.kind == :directory { name_count == 1 }
  claim if result is none and facts.is_root { facts.after.kind == :directory }

  // These rules and the rest are all that's asked of an inode.
  claim (result is none) == is_sound(facts)

  (before, after) = (facts.before, facts.after)
  kept = Int(before.links) - facts.tally.removed
  names = kept + facts.tally.added
  if facts.is_root and (after.kind != :directory or after.parent != root) { return :root_changed }
  if after.kind == :free {
    if names != 0 { return :free_but_named(names) }
    return if facts.is_allocated { :marked_allocated } else { none }
  }

  if not facts.is_allocated { return :marked_free }
  if after.kind != before.kind and kept != 0 { return :kind_changed(kept) }
  if names == 0 { return :orphaned }
  if after.links != names { return :wrong_link_count(after.links, names) }
  if after.kind == :file { return none }
  if names > 1 { return :linked_directory(names) }

  // The directory's one name is either new or still where it was.
  parent = facts.tally.added_in else before.parent
  if after.parent == parent { none } else { :wrong_parent(after.parent, parent) }
}
