// Checks that the changes to pointers, allocation bits and owners justify one another.

import ../changes { Changes }
import ../device { BlockNumber, DiskError }
import ../inodes { Owner, no_block }
import ../violation { BlockFault, Violation }
import ./versions { Versions }

// The pointers to one block that a transaction adds and removes. Two new ones are already too many.
data Tally { is_released: Bool = false, gained: Owner? = none, gained_again: Owner? = none }

// The tally, and what the tables say of the block. On a consistent disk, a block is allocated
// exactly when it has an owner.
data BlockFacts { tally: Tally, old_owner: Owner?, new_owner: Owner?, is_allocated: Bool }

pub fn check_blocks(edit versions: Versions, changes: Changes, edit violations: List<Violation>) {
  var tallies = Map<BlockNumber, Tally>()
  tallies.reserve(changes.owners.size)
  for change in changes.owners { tallies[change.block] = Tally {} }
  for change in changes.block_bits { tallies[change.number] = Tally {} }
  for change in changes.pointers {
    if change.before != no_block {
      if not versions.layout.is_data(change.before)
          or versions.owner(:before, change.before) != change.owner {
        fail DiskError.damaged(change.before)
      }

      tallies.get_or_insert(change.before, Tally {}).is_released = true
    }

    if versions.layout.is_data(change.after) {
      edit tally = tallies.get_or_insert(change.after, Tally {})
      if tally.gained is none {
        tally.gained = change.owner
      } else {
        tally.gained_again = change.owner
      }
    } else if change.after != no_block {
      violations.push(:block(change.after, :bad_pointer(change.owner)))
    }
  }

  for block, tally in tallies {
    old_owner = versions.owner(:before, block)
    if versions.is_set(:before, :block_bitmap, block) != (old_owner is not none) {
      fail DiskError.damaged(block)
    }

    new_owner = versions.owner(:after, block)
    is_allocated = versions.is_set(:after, :block_bitmap, block)
    if block_fault(BlockFacts { tally, old_owner, new_owner, is_allocated }) is some(fault) {
      violations.push(:block(block, fault))
    }
  }
}

fn block_fault(facts: BlockFacts) -> BlockFault? {
  require facts.old_owner is not none or not facts.tally.is_released
  require facts.tally.gained is not none or facts.tally.gained_again is none

  spec was_allocated = facts.old_owner is not none
  spec gained = Int(facts.tally.gained is not none) + Int(facts.tally.gained_again is not none)
  spec pointers = Int(was_allocated) - Int(facts.tally.is_released) + gained

  // A newly referenced block is newly allocated, or is handed over by the one owner that it had.
  claim if result is none and gained > 0 {
    gained == 1 and facts.is_allocated and (not was_allocated or facts.tally.is_released)
  }

  // No block is left shared, leaked, or free while it's in use.
  claim if result is none { pointers == Int(facts.is_allocated) }

  // And nothing else is refused, as long as the owner table names the pointer that's left.
  claim (result is none)
    == (pointers == Int(facts.is_allocated)
      and facts.new_owner
        == if pointers == 0 { none } else { facts.tally.gained else facts.old_owner })

  tally = facts.tally
  staying = if tally.is_released { none } else { facts.old_owner }
  if tally.gained is some(gainer) {
    if tally.gained_again is some(rival) { return :claimed_twice(gainer, rival) }
    if staying is some(owner) { return :stolen(gainer, owner) }
    if not facts.is_allocated { return :not_allocated(gainer) }
  } else if staying is some(owner) {
    if not facts.is_allocated { return :freed_in_use(owner) }
  } else if facts.is_allocated {
    return if facts.old_owner is some(owner) { :not_freed(owner) } else { :never_referenced }
  }

  actual = tally.gained else staying
  if facts.new_owner == actual { none } else { :wrong_owner(facts.new_owner, actual) }
}
