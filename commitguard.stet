// A layer beneath a file system, which refuses any transaction that would break its volume.
//
// The guard takes it that the volume is consistent now, and checks that a transaction keeps it so.
// That's why it only has to look at what changes.

pub module

import ./changes { Changes }
import ./device { Device, DiskError, Transaction }
import ./guard/block_rules { check_blocks }
import ./guard/decode { decode }
import ./guard/link_rules { check_links }
import ./guard/shape_rules { check_shape }
import ./guard/versions { Versions }
import ./layout { Layout, LayoutError }
import ./violation { Violation }

// A verdict only holds until the disk next changes, so every write to a device has to go through
// one guard. A guard can't be copied, and does one commit at a time.
pub unique type Guard { pub readonly layout: Layout }

// The transaction is sound if there are no violations.
pub data Report { changes: Changes, violations: List<Violation> }

pub data Refused { violations: List<Violation> }

pub Refused is Shown {
  fn text(self) -> Text {
    "the transaction was refused: {@violations.map(violation => "{violation}").join("; ")}"
  }
}

// Reads the superblock, and nothing else.
pub fn Guard.open() -> Guard fails LayoutError | DiskError uses Device.read, Device.block_count {
  Guard { layout: Layout.load() }
}

// Says what a transaction would change and what's wrong with it, without storing it.
pub fn Guard.check(self, transaction: Transaction) -> Report fails DiskError uses Device.read {
  var versions = Versions.new(@layout, transaction)
  decoded = decode(edit versions)
  var report = Report { changes: decoded.changes, violations: decoded.violations }

  // With some of the changes missing, the rules would blame the ones that are there.
  if not report.violations.is_empty() { return report }
  check_blocks(edit versions, report.changes, edit report.violations)
  check_links(edit versions, report.changes, edit report.violations)
  if report.violations.is_empty() {
    check_shape(edit versions, report.changes, edit report.violations)
  }

  report
}

// Stores a transaction, unless it would break the volume.
pub fn Guard.commit(edit self, transaction: Transaction) fails Refused | DiskError
    uses Device.read, Device.commit {
  // The device gets only the transaction that was checked, and only if nothing was wrong with it.
  claim before Device.commit(stored) {
    identical(stored, transaction)
      and last Guard.check(_, checked) returned verdict
      and identical(checked, transaction)
      and verdict.violations.is_empty()
  }

  // A refusal gives a reason and changes nothing, and a sound transaction is always passed on.
  claim if fails Refused(refused) {
    not refused.violations.is_empty() and Device.commit never called
  }

  claim after Guard.check returned verdict {
    not verdict.violations.is_empty() or Device.commit called
  }

  claim succeeds == (Device.commit returned :done)

  report = @check(transaction)
  if not report.violations.is_empty() { fail Refused { violations: report.violations } }
  if Device.commit(transaction) is not :done { fail DiskError.commit_failed }
}
