// Checks that the changes to names, link counts and inodes' bits justify one another.

import ../changes { Changes, EntryChange }
import ../device { DiskError }
import ../directories { Entry }
import ../inodes { Inode }
import ../layout { InodeNumber, Layout, root }
import ../violation { InodeFault, Violation }
import ./model { Model }
import ./versions { Versions }

// The names that a transaction gives one inode and takes from it, and where the last new one is.
data Tally { added: Size = 0, removed: Size = 0, added_in: InodeNumber? = none }

data InodeFacts { tally: Tally, before: Inode, after: Inode, is_allocated: Bool, is_root: Bool }

// Whether the inode's bit or record changes, or it gains or loses a name.
pub spec fn is_touched(layout: Layout, changes: Changes, number: InodeNumber) -> Bool {
  changes.inodes.any(change => change.number == number)
    or changes.inode_bits.any(change => change.number == number)
    or changes.removed.any(change => change.entry.inode == number)
    or (layout.has_inode(number) and changes.added.any(change => change.entry.inode == number))
}

// The inode's record and bit agree with the names that it ends up with.
pub spec fn is_accounted_for(model: Model, changes: Changes, number: InodeNumber) -> Bool {
  opaque
  (before, after) = (model.inode(:before, number), model.inode(:after, number))
  old_names = before.links - changes.removed.count(change => change.entry.inode == number)
  new_names = changes.added.count(change => change.entry.inode == number)
  names = old_names + new_names
  is_allocated = model.is_set(:after, :inode_bitmap, number)
  if number == root and not (after.kind == :directory and after.parent == root) { return false }
  if after.kind == :free { return names == 0 and not is_allocated }

  has_right_parent = if new_names == 0 {
    after.parent == before.parent
  } else {
    changes.added.any(change => change.entry.inode == number and change.directory == after.parent)
  }

  is_allocated
    and after.links == names
    and (after.kind == before.kind or old_names == 0)
    and if after.kind == :file { names > 0 } else { names == 1 and has_right_parent }
}

// A name for a free inode is left to `is_accounted_for`.
pub spec fn fits_its_inode(model: Model, entry: Entry) -> Bool {
  kind = model.inode(:after, entry.inode).kind
  model.layout.has_inode(entry.inode) and (kind == entry.kind or kind == :free)
}

pub spec fn links_are_sound(model: Model, changes: Changes) -> Bool {
  changes.added.all(change => fits_its_inode(model, change.entry)) and every number: InodeNumber {
    if is_touched(model.layout, changes, number) { is_accounted_for(model, changes, number) }
  }
}

pub fn check_links(edit versions: Versions, changes: Changes, edit violations: List<Violation>) {
  claim violations.size >= old violations.size

  // It adds a violation exactly when the changes, taken together, leave some name or inode wrong.
  claim every model: Model {
    if succeeds and (old versions).shows(model) {
      versions.shows(model)
        and (violations.size == old violations.size) == links_are_sound(model, changes)
    }
  }

  check_new_names(edit versions, changes.added, edit violations)
  tallies = tally_inodes(versions.layout, changes)
  spec start = violations.size
  for number, tally in tallies {
    invariant every model: Model {
      if (old versions).shows(model) {
        versions.shows(model)
          and (violations.size == start) == every done, _ in tallies {
            _rest.has(done) or is_accounted_for(model, changes, done)
          }
      }
    }

    (before, after) = (versions.inode(:before, number), versions.inode(:after, number))
    if tally.removed > before.links {
      fail DiskError.damaged(versions.layout.spot(:inodes, number).block)
    }

    is_allocated = versions.is_set(:after, :inode_bitmap, number)
    facts = InodeFacts { tally, before, after, is_allocated, is_root: number == root }
    prove every model: Model {
      if (old versions).shows(model) { is_sound(facts) == is_accounted_for(model, changes, number) }
    } by {
      facts_decide(model, changes, number, facts)
    }

    if inode_fault(facts) is some(fault) { violations.push(:inode(number, fault)) }
  }
}

fn check_new_names(
  edit versions: Versions,
  added: [EntryChange],
  edit violations: List<Violation>,
) {
  claim violations.size >= old violations.size
  claim every model: Model {
    if succeeds and (old versions).shows(model) {
      versions.shows(model)
        and (violations.size == old violations.size)
          == added.all(change => fits_its_inode(model, change.entry))
    }
  }

  for change in added {
    entry = change.entry
    if not versions.layout.has_inode(entry.inode) {
      violations.push(:entry(change.directory, entry.name, :no_such_inode(entry.inode)))
      continue
    }

    // A name for a free inode is explained later, with that inode.
    kind = versions.inode(:after, entry.inode).kind
    if kind != entry.kind and kind != :free {
      violations.push(:entry(change.directory, entry.name, :wrong_kind(entry.inode, kind)))
    }
  }
}

spec fn Tally.counts(
  self,
  added: [EntryChange],
  removed: [EntryChange],
  number: InodeNumber,
) -> Bool {
  @added == added.count(change => change.entry.inode == number)
    and @removed == removed.count(change => change.entry.inode == number)
    and (@added_in is none) == (@added == 0)
    and (@added != 1 or every change in added {
      if change.entry.inode == number { @added_in == change.directory }
    })
}

fn tally_inodes(layout: Layout, changes: Changes) -> Map<InodeNumber, Tally> {
  // Each inode that the changes touch has a tally, which counts every name that it gains or loses.
  claim every number: InodeNumber { result.has(number) == is_touched(layout, changes, number) }
  claim every number, tally in result {
    if layout.has_inode(number) { tally.counts(changes.added, changes.removed, number) }
  }

  var tallies = Map<InodeNumber, Tally>()
  for change in changes.inodes { tallies[change.number] = Tally {} }
  prove every number: InodeNumber {
    tallies.has(number) == changes.inodes.any(change => change.number == number)
  }

  for change in changes.inode_bits { tallies[change.number] = Tally {} }
  prove every number: InodeNumber {
    tallies.has(number)
      == (changes.inodes.any(change => change.number == number)
        or changes.inode_bits.any(change => change.number == number))
  }

  for done, change in changes.removed {
    invariant every number: InodeNumber {
      (tallies.get(number) else Tally {}).counts([], changes.removed[..done], number)
    }

    tallies.get_or_insert(change.entry.inode, Tally {}).removed += 1
  }

  prove every number: InodeNumber {
    tallies.has(number)
      == (changes.inodes.any(change => change.number == number)
        or changes.inode_bits.any(change => change.number == number)
        or changes.removed.any(change => change.entry.inode == number))
  }

  for done, change in changes.added {
    invariant every number: InodeNumber {
      if layout.has_inode(number) {
        (tallies.get(number) else Tally {}).counts(changes.added[..done], changes.removed, number)
      }
    }

    if not layout.has_inode(change.entry.inode) { continue }
    edit tally = tallies.get_or_insert(change.entry.inode, Tally {})
    tally.added += 1
    tally.added_in = change.directory
  }

  tallies
}

spec fn is_sound(facts: InodeFacts) -> Bool {
  (before, after) = (facts.before, facts.after)
  old_names = before.links - facts.tally.removed
  names = old_names + facts.tally.added
  if facts.is_root and not (after.kind == :directory and after.parent == root) { return false }
  if after.kind == :free { return names == 0 and not facts.is_allocated }

  // A name records its inode's kind, so an old one would be wrong after a change of kind.
  facts.is_allocated
    and after.links == names
    and (after.kind == before.kind or old_names == 0)
    and if after.kind == :file {
      names > 0
    } else {
      names == 1 and after.parent == (facts.tally.added_in else before.parent)
    }
}

proof fn facts_decide(model: Model, changes: Changes, number: InodeNumber, facts: InodeFacts) {
  require facts.tally.removed <= facts.before.links
  require facts.tally.counts(changes.added, changes.removed, number)
  require facts.before == model.inode(:before, number), facts.after == model.inode(:after, number)
  require facts.is_allocated == model.is_set(:after, :inode_bitmap, number),
    facts.is_root == (number == root)
  claim is_sound(facts) == is_accounted_for(model, changes, number)
}

fn inode_fault(facts: InodeFacts) -> InodeFault? {
  spec name_count = facts.before.links + facts.tally.added - facts.tally.removed
  spec is_in_use = facts.after.kind != :free

  // An inode is in use, and marked so, exactly when it has a name, and then it counts its names.
  claim if result is none {
    is_in_use == (name_count != 0) and is_in_use == facts.is_allocated
  }

  claim if result is none and is_in_use { facts.after.links == name_count }

  // A directory has one name, and the root is never lost.
  claim if result is none and facts.after.kind == :directory { name_count == 1 }
  claim if result is none and facts.is_root { facts.after.kind == :directory }

  // These rules and the rest are all that's asked of an inode.
  claim (result is none) == is_sound(facts)

  (before, after) = (facts.before, facts.after)
  kept = Int(before.links) - facts.tally.removed
  names = kept + facts.tally.added
  if facts.is_root and (after.kind != :directory or after.parent != root) { return :root_changed }
  if after.kind == :free {
    if names != 0 { return :free_but_named(names) }
    return if facts.is_allocated { :marked_allocated } else { none }
  }

  if not facts.is_allocated { return :marked_free }
  if after.kind != before.kind and kept != 0 { return :kind_changed(kept) }
  if names == 0 { return :orphaned }
  if after.links != names { return :wrong_link_count(after.links, names) }
  if after.kind == :file { return none }
  if names > 1 { return :linked_directory(names) }

  // The directory's one name is either new or still where it was.
  parent = facts.tally.added_in else before.parent
  if after.parent == parent { none } else { :wrong_parent(after.parent, parent) }
}
