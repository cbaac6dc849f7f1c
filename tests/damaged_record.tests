// Openings that fail or are cut, one after another, when one of the two records is damaged.

import ../device { BlockNumber, Device }
import ../filesystem
import ../journal
import ../journal/area { record_blocks }
import ../journal_error { JournalError }
import ../plain_disk { PlainDisk }
import ../simulated_disk { Fate, Fault, SimulatedDisk }
import ./journaled { add_file, formatted_disk, is_confirmed, reopened_files }

fn disk_with_accounts() -> SimulatedDisk {
  var disk = formatted_disk()
  with PlainDisk = edit disk, Device = journal.open() {
    var volume = filesystem.mount()
    add_file(edit volume, "/a", "100")
    add_file(edit volume, "/b", "000")
    volume.commit()
  }

  disk
}

// Returns whether the commit was confirmed.
fn transfer() -> Bool {
  var volume = filesystem.mount()
  volume.write("/a", 0, "050")
  volume.write("/b", 0, "050")
  is_confirmed(edit volume)
}

fn damage(number: BlockNumber) {
  var contents = plain_disk.read(number)
  contents[9] ^= 1
  plain_disk.write(number, contents)
  plain_disk.flush()
}

fn try_to_open() {
  _ = journal.open() catch JournalError.disk_write_failed(_) | JournalError.disk_flush_failed {}
}

// An opening that recovers the transfer has no more writes and flushes than this.
const opening_steps = 12

test "an opening that fails and then one that's cut don't lose a commit with one damaged record" {
  set_time_limit(120s)
  var start = disk_with_accounts()
  with PlainDisk = edit start, Device = journal.open() {
    PlainDisk.fail_step(10, :power_cut)
    expect not transfer()
  }

  start.restart(_ => :kept)
  with PlainDisk = edit start { damage(record_blocks[each(0, 1)]) }
  start.fail_step(each(0..opening_steps), each(Fault.failure, Fault.late_failure))
  with PlainDisk = edit start { try_to_open() }

  fates: [Fate; 3] = [:kept, :lost, :garbled]
  for steps_before in 0..opening_steps {
    var stopped = copy start
    stopped.fail_step(steps_before, :power_cut)
    with PlainDisk = edit stopped { try_to_open() }

    // Each record's writes have their own fate, and so do the volume's.
    for choice in 0..27 {
      var disk = copy stopped
      disk.restart(write => fates[choice / 3.pow(min(write.number, 3) - 1) % 3])
      expect reopened_files(edit disk) == "a=050 b=050"
    }
  }
}
