// Checks that the changes to pointers, allocation bits and owners justify one another.

import ../changes { Changes, PointerChange }
import ../device { BlockNumber, DiskError }
import ../inodes { Owner, no_block }
import ../layout { Layout }
import ../violation { BlockFault, Violation }
import ./decode { lists_only_data_blocks }
import ./model { Model }
import ./versions { Versions }

// The pointers to one block that a transaction adds and removes. Two new ones are already too many.
data Tally { is_released: Bool = false, gained: Owner? = none, gained_again: Owner? = none }

// The tally, and what the tables say of the block. On a consistent disk, a block is allocated
// exactly when it has an owner.
data BlockFacts { tally: Tally, old_owner: Owner?, new_owner: Owner?, is_allocated: Bool }

// Whether the block's bit or owner changes, or it gains or loses a pointer.
pub spec fn is_touched(layout: Layout, changes: Changes, block: BlockNumber) -> Bool {
  changes.owners.any(change => change.block == block)
    or changes.block_bits.any(change => change.number == block)
    or (layout.is_data(block)
      and changes.pointers.any(change => change.before == block or change.after == block))
}

// The block ends up allocated with one pointer or free with none, and the owner table agrees.
pub spec fn is_accounted_for(model: Model, pointers: [PointerChange], block: BlockNumber) -> Bool {
  is_kept = model.is_set(:before, :block_bitmap, block)
    and not pointers.any(change => change.before == block)
  gained = pointers.count(change => change.after == block)
  Int(is_kept) + gained == Int(model.is_set(:after, :block_bitmap, block))
    and if gained == 0 {
      model.owner(:after, block) == if is_kept { model.owner(:before, block) } else { none }
    } else {
      pointers.any(change => change.after == block and model.owner(:after, block) == change.owner)
    }
}

// Each pointer that's dropped was its block's one recorded owner.
pub spec fn drops_are_owned(model: Model, pointers: [PointerChange]) -> Bool {
  pointers.all(
    change => change.before == no_block or model.owner(:before, change.before) == change.owner
  )
}

pub spec fn blocks_are_sound(model: Model, changes: Changes) -> Bool {
  changes.pointers.all(change => change.after == no_block or model.layout.is_data(change.after))
    and every block: BlockNumber {
      if is_touched(model.layout, changes, block) {
        is_accounted_for(model, changes.pointers, block)
      }
    }
}

pub fn check_blocks(edit versions: Versions, changes: Changes, edit violations: List<Violation>) {
  proved require lists_only_data_blocks(versions.layout, changes)
  claim violations.size >= old violations.size

  // It adds a violation exactly when the changes, taken together, leave some block wrong.
  claim every model: Model {
    if succeeds and (old versions).shows(model) {
      versions.shows(model)
        and drops_are_owned(model, changes.pointers)
        and (violations.size == old violations.size) == blocks_are_sound(model, changes)
    }
  }

  check_pointers(edit versions, changes.pointers, edit violations)
  tallies = tally_blocks(versions.layout, changes)
  spec start = violations.size
  for block, tally in tallies {
    invariant violations.size >= start
    invariant every model: Model {
      if (old versions).shows(model) {
        versions.shows(model)
          and (violations.size == start) == every done, _ in tallies {
            _rest.has(done) or is_accounted_for(model, changes.pointers, done)
          }
      }
    }

    old_owner = versions.owner(:before, block)
    if versions.is_set(:before, :block_bitmap, block) != (old_owner is not none) {
      fail DiskError.damaged(block)
    }

    new_owner = versions.owner(:after, block)
    is_allocated = versions.is_set(:after, :block_bitmap, block)
    if block_fault(BlockFacts { tally, old_owner, new_owner, is_allocated }) is some(fault) {
      violations.push(:block(block, fault))
    }
  }
}

// A new pointer has to lead into the data area, and a dropped one has to match the owner table.
fn check_pointers(
  edit versions: Versions,
  pointers: [PointerChange],
  edit violations: List<Violation>,
) {
  claim violations.size >= old violations.size
  claim if succeeds {
    (violations.size == old violations.size)
      == pointers.all(change => change.after == no_block or versions.layout.is_data(change.after))
  }

  claim every model: Model {
    if succeeds and (old versions).shows(model) {
      versions.shows(model) and drops_are_owned(model, pointers)
    }
  }

  for change in pointers {
    if change.before != no_block {
      if not versions.layout.is_data(change.before)
          or versions.owner(:before, change.before) != change.owner {
        fail DiskError.damaged(change.before)
      }
    }

    if change.after != no_block and not versions.layout.is_data(change.after) {
      violations.push(:block(change.after, :bad_pointer(change.owner)))
    }
  }
}

spec fn Tally.counts(self, pointers: [PointerChange], block: BlockNumber) -> Bool {
  gained = pointers.count(change => change.after == block)
  @is_released == pointers.any(change => change.before == block)
    and (@gained is not none) == (gained >= 1)
    and (@gained_again is not none) == (gained >= 2)
    and (gained != 1 or every change in pointers {
      if change.after == block { @gained == change.owner }
    })
}

fn tally_blocks(layout: Layout, changes: Changes) -> Map<BlockNumber, Tally> {
  // Each block that the changes touch has a tally, which counts every changed pointer to it.
  claim every block: BlockNumber { result.has(block) == is_touched(layout, changes, block) }
  claim every block, tally in result {
    if layout.is_data(block) { tally.counts(changes.pointers, block) }
  }

  var tallies = Map<BlockNumber, Tally>()
  tallies.reserve(changes.owners.size)
  for change in changes.owners { tallies[change.block] = Tally {} }
  for change in changes.block_bits { tallies[change.number] = Tally {} }
  for done, change in changes.pointers {
    invariant every block: BlockNumber {
      if layout.is_data(block) {
        (tallies.get(block) else Tally {}).counts(changes.pointers[..done], block)
      }
    }

    if layout.is_data(change.before) {
      tallies.get_or_insert(change.before, Tally {}).is_released = true
    }

    if layout.is_data(change.after) {
      edit tally = tallies.get_or_insert(change.after, Tally {})
      if tally.gained is none {
        tally.gained = change.owner
      } else {
        tally.gained_again = change.owner
      }
    }
  }

  tallies
}

fn block_fault(facts: BlockFacts) -> BlockFault? {
  require facts.old_owner is not none or not facts.tally.is_released
  require facts.tally.gained is not none or facts.tally.gained_again is none

  spec was_allocated = facts.old_owner is not none
  spec gained = Int(facts.tally.gained is not none) + Int(facts.tally.gained_again is not none)
  spec pointers = Int(was_allocated) - Int(facts.tally.is_released) + gained

  // A newly referenced block is newly allocated, or is handed over by the one owner that it had.
  claim if result is none and gained > 0 {
    gained == 1 and facts.is_allocated and (not was_allocated or facts.tally.is_released)
  }

  // No block is left shared, leaked, or free while it's in use.
  claim if result is none { pointers == Int(facts.is_allocated) }

  // And nothing else is refused, as long as the owner table names the pointer that's left.
  claim (result is none)
    == (pointers == Int(facts.is_allocated)
      and facts.new_owner
        == if pointers == 0 { none } else { facts.tally.gained else facts.old_owner })

  tally = facts.tally
  staying = if tally.is_released { none } else { facts.old_owner }
  if tally.gained is some(gainer) {
    if tally.gained_again is some(rival) { return :claimed_twice(gainer, rival) }
    if staying is some(owner) { return :stolen(gainer, owner) }
    if not facts.is_allocated { return :not_allocated(gainer) }
  } else if staying is some(owner) {
    if not facts.is_allocated { return :freed_in_use(owner) }
  } else if facts.is_allocated {
    return if facts.old_owner is some(owner) { :not_freed(owner) } else { :never_referenced }
  }

  actual = tally.gained else staying
  if facts.new_owner == actual { none } else { :wrong_owner(facts.new_owner, actual) }
}
