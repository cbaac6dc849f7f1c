// A layer beneath a file system, which refuses any transaction that would break its volume.
//
// The guard takes it that the volume is consistent now, and checks that a transaction keeps it so.
// That's why it only has to look at what changes.

pub module

part guard/wiping

import ./changes { Changes }
import ./device { BlockNumber, Device, DiskError, Transaction, store, zero_block }
import ./guard/block_rules { check_blocks }
import ./guard/decode { decode }
import ./guard/link_rules { check_links }
import ./guard/model { Model }
import ./guard/shape_rules { check_shape }
import ./guard/versions { Versions }
import ./inodes { no_block }
import ./layout { CommitCount, InodeNumber, Layout, LayoutError, commit_count, read_commit_count }
import ./reads { Reads }
import ./violation { Violation }

// A verdict only holds until the disk next changes, so every write to a device has to go through
// a guard. A guard can't be copied, and does one commit at a time.
pub unique type Guard { pub readonly layout: Layout }

// The transaction is sound if there are no violations.
pub data Report { changes: Changes, violations: List<Violation> }

pub data Refused { violations: List<Violation> }

// So that a refusal's text fits in a log.
const most_reasons_shown = 10

pub Refused is Shown {
  fn text(self) -> Text {
    var reasons = @violations.first_items(most_reasons_shown).map(violation => "{violation}")
    left_out = @violations.size - reasons.size
    if left_out > 0 { reasons.push("and {left_out} more") }
    "the transaction was refused: {reasons.join("; ")}"
  }
}

// Reads the superblock, and nothing else.
pub fn Guard.open() -> Guard fails LayoutError | DiskError uses Device.read, Device.block_count {
  Guard { layout: Layout.load() }
}

// Says what a transaction would change and what's wrong with it, without storing it. `since` and
// `reads` are as for `commit`.
pub fn Guard.check(
  self,
  transaction: Transaction,
  since: CommitCount? = none,
  reads: Reads = Reads.new(),
) -> Report fails DiskError uses Device.read {
  // A verdict is about the volume that's on the device, and not one that used to be, and is only
  // given on a transaction that isn't out of date.
  claim every model: Model {
    if succeeds and model.describes(@layout, transaction) {
      superblock = model.block(:before, 0)
      @layout.has_superblock(superblock)
        and (since is none or transaction.blocks.is_empty() or since == commit_count(superblock))
    }
  }

  // Each block that the transaction was made from is still as every read of it found it.
  claim every model: Model {
    if succeeds and model.describes(@layout, transaction) and not transaction.blocks.is_empty() {
      every number, contents in reads.blocks { contents == model.block(:before, number) }
    }
  }

  // The rest are about a transaction that passes. They take the report's pointers and names as
  // given, and read everything else from the disk and the transaction.
  //
  // Each newly referenced block is newly allocated, or is handed over by its one previous owner.
  claim every model: Model {
    if succeeds and result.violations.is_empty() and model.describes(@layout, transaction) {
      pointers = result.changes.pointers
      every block: BlockNumber {
        if block != no_block and pointers.any(change => change.after == block) {
          @layout.is_data(block)
            and pointers.count(change => change.after == block) == 1
            and model.is_set(:after, :block_bitmap, block)
            and (not model.is_set(:before, :block_bitmap, block)
              or pointers.any(
                change => change.before == block and model.owner(:before, block) == change.owner
              ))
        }
      }
    }
  }

  // No block is left shared, leaked, free while it's in use, or under the wrong owner.
  claim every model: Model {
    if succeeds and result.violations.is_empty() and model.describes(@layout, transaction) {
      every block: BlockNumber {
        if @layout.is_data(block)
            and (model.changes_entry(:block_bitmap, block)
              or model.changes_entry(:owners, block)
              or result.changes.pointers.any(
                change => change.before == block or change.after == block
              )) {
          block_rules.is_accounted_for(model, result.changes.pointers, block)
        }
      }
    }
  }

  // No block's bit changes without being listed.
  claim every model: Model {
    if succeeds and result.violations.is_empty() and model.describes(@layout, transaction) {
      every block: BlockNumber {
        if model.changes_entry(:block_bitmap, block) {
          result.changes.block_bits.any(change => change.number == block)
        }
      }
    }
  }

  // Each inode that's changed or named ends up with a record and a bit that agree with its names.
  claim every model: Model {
    if succeeds and result.violations.is_empty() and model.describes(@layout, transaction) {
      (added, removed) = (result.changes.added, result.changes.removed)
      added.all(change => link_rules.fits_its_inode(model, change.entry))
        and every number: InodeNumber {
          if model.changes_entry(:inode_bitmap, number)
              or model.changes_entry(:inodes, number)
              or added.any(change => change.entry.inode == number)
              or removed.any(change => change.entry.inode == number) {
            link_rules.is_accounted_for(model, result.changes, number)
          }
        }
    }
  }

  // The layout is all that a guard remembers, and a format or another device would make it wrong.
  var versions = Versions.new(@layout, transaction)
  superblock = versions.block(:before, 0)
  if not @layout.has_superblock(superblock) { fail DiskError.other_volume }
  if counted(transaction, since) is some(count) and count != commit_count(superblock) {
    fail DiskError.out_of_date
  }

  if not transaction.blocks.is_empty() { confirm_reads(edit versions, reads) }
  decoded = decode(edit versions)
  var report = Report { changes: decoded.changes, violations: decoded.violations }

  // With some of the changes missing, the rules would blame the ones that are there.
  if not report.violations.is_empty() { return report }
  check_blocks(edit versions, report.changes, edit report.violations)
  check_links(edit versions, report.changes, edit report.violations)
  if report.violations.is_empty() {
    check_shape(edit versions, report.changes, edit report.violations)
  }

  report
}

// Stores a transaction, unless it would break the volume.
//
// `since` is what `read_commit_count` gave before anything was read to make the transaction. If the
// count has moved on, the commit fails with `out_of_date`, and otherwise it adds one to it. A
// commit with no `since` does neither. It's also out of date if a block in `reads` has changed.
pub fn Guard.commit(
  edit self,
  take transaction: Transaction,
  since: CommitCount? = none,
  reads: Reads = Reads.new(),
) fails Refused | DiskError uses Device.read, Device.commit {
  // The device gets nothing unless the transaction was checked, and nothing was wrong with it.
  claim before Device.commit(_) {
    last Guard.check(_, checked, _, confirmed) returned verdict
      and identical((checked, confirmed), (transaction, reads))
      and verdict.violations.is_empty()
  }

  // It gets just that transaction. One with blocks and a `since` also takes the count a step on,
  // and the last thing that was read has to be a superblock whose count is still `since`.
  claim before Device.commit(stored) {
    if since is some(count) and not transaction.blocks.is_empty() {
      has_just_read_count(count)
        and stored.blocks.get(0) is some(next)
        and (old self).layout.has_superblock(next)
        and commit_count(next) == count +% 1
        and every block: BlockNumber {
          block == 0 or stored.blocks.get(block) == transaction.blocks.get(block)
        }
    } else {
      identical(stored, transaction)
    }
  }

  claim if fails DiskError.out_of_date { Device.commit never called }

  // A refusal gives a reason and changes nothing, and a sound transaction is always passed on,
  // unless its count can't be confirmed.
  claim if fails Refused(refused) {
    not refused.violations.is_empty() and Device.commit never called
  }

  claim after Guard.check returned verdict {
    not verdict.violations.is_empty()
      or Device.commit called
      or (since is some(count)
        and not (old transaction).blocks.is_empty()
        and not has_just_read_count(count))
  }

  claim succeeds == (Device.commit returned :done)

  _ = @approve(transaction, since, reads)
  if counted(transaction, since) is some(count) {
    transaction.write(0, @layout.superblock(count +% 1))
  }

  store(transaction)
}

// Returns what a transaction changes, or fails if it may not be stored.
fn Guard.approve(self, transaction: Transaction, since: CommitCount?, reads: Reads) -> Changes {
  // A commit that lands during the check spoils its verdict, whatever that is.
  began = counted(transaction, since)
  report = @check(transaction, since, reads) catch DiskError.damaged(block) {
    confirm_count(began)
    fail DiskError.damaged(block)
  }

  confirm_count(began)
  if not report.violations.is_empty() { fail Refused { violations: report.violations } }
  report.changes
}

spec fn has_just_read_count(count: CommitCount) -> Bool {
  last Device.read(number) returned answer
    and number == 0
    and answer is :ok(superblock)
    and commit_count(superblock) == count
}

fn confirm_count(began: CommitCount?) {
  if began is some(count) and read_commit_count() != count { fail DiskError.out_of_date }
}

fn confirm_reads(edit versions: Versions, reads: Reads) {
  claim every model: Model {
    if succeeds and (old versions).shows(model) {
      versions.shows(model)
        and every number, contents in reads.blocks { contents == model.block(:before, number) }
    }
  }

  for number, contents in reads.blocks {
    if contents != versions.block(:before, number) { fail DiskError.out_of_date }
  }
}

// An empty transaction is never out of date, and puts no other out of date.
fn counted(transaction: Transaction, since: CommitCount?) -> CommitCount? {
  if transaction.blocks.is_empty() { none } else { since }
}
