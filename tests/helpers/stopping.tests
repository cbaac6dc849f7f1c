// Stopping a journal's work at each of its writes and flushes, and two commits to try that on.

import ../../device { Device }
import ../../filesystem
import ../../journal
import ../../journal_error { JournalError }
import ../../plain_disk { PlainDisk }
import ../../simulated_disk { Fault, SimulatedDisk }
import ./journaled { disk_with, formatted_disk, is_confirmed }
import ./volumes { add_file }
import ./workload { Operation, new_file, perform }

// A disk after some work that was stopped, and how many of the work's commits were confirmed.
pub data Stopped { disk: SimulatedDisk, confirmed: Int }

// Runs the work once with the fault at each of its steps, and then once with none.
pub fn stop_everywhere<E>(
  start: SimulatedDisk,
  fault: Fault,
  work: fn(edit SimulatedDisk) -> Int fails E,
) -> List<Stopped> {
  var finished = copy start, runs = List<Stopped>()
  all_confirmed = work(edit finished)
  for steps_before in 0..finished.steps() - start.steps() {
    var disk = copy start
    disk.fail_step(steps_before, fault)
    confirmed = work(edit disk)
    runs.push(Stopped { disk, confirmed })
  }

  runs.push(Stopped { disk: finished, confirmed: all_confirmed })
  runs
}

// Opening a disk takes steps too, so a fault may strike there first.
pub fn commit_each(edit disk: SimulatedDisk, transactions: [List<Operation>]) -> Int {
  with PlainDisk = edit disk {
    opened = journal.open() catch JournalError(_) { return 0 }
    with Device = take opened {
      var volume = filesystem.mount()
      for confirmed, operations in transactions {
        for operation in operations { expect perform(edit volume, operation) is none }
        if not is_confirmed(edit volume) { return confirmed }
      }
    }
  }

  transactions.size
}

// Removes /old, and gives its block to /new.
pub fn replacing() -> List<Operation> { [Operation.remove("/old")] + new_file("/new", "new") }

pub fn stop_replacing(fault: Fault) -> List<Stopped> {
  stop_everywhere(disk_with("/old", "old"), fault, (edit disk) => commit_each(edit disk, [
    replacing(),
  ]))
}

pub fn expect_old_or_new(files: Str, confirmed: Int) {
  expect files == "new=new" or (files == "old=old" and confirmed == 0)
}

pub fn disk_with_accounts() -> SimulatedDisk {
  var disk = formatted_disk()
  with PlainDisk = edit disk, Device = journal.open() {
    var volume = filesystem.mount()
    add_file(edit volume, "/a", "100")
    add_file(edit volume, "/b", "000")
    volume.commit()
  }

  disk
}

// Moves 50 from /a to /b, and returns whether the commit was confirmed.
pub fn transfer() -> Bool {
  var volume = filesystem.mount()
  volume.write("/a", 0, "050")
  volume.write("/b", 0, "050")
  is_confirmed(edit volume)
}
