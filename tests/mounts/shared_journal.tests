// Tasks that each have a mount share one open journal.

import semaphore
import tasks

import ../../device { Device, DiskError }
import ../../filesystem
import ../../journal
import ../../plain_disk { PlainDisk }
import ../helpers/concurrency { Committing, SlowDisk, mark }
import ../helpers/journaled { disk_with }

with PlainDisk = disk_with("/log", "............")

test "tasks lose none of their writes, at whatever point of a commit the others begin"
    with Committing = semaphore.Semaphore.new(1) {
  delay = 500us + 1ms * each(0..20)
  with PlainDisk = SlowDisk { waits_on: :writes }, Device = journal.open() {
    _ = tasks.map_index(3, task => {
      var volume = filesystem.mount()
      for offset in task..12 by 3 {
        _ = tasks.sleep(delay * task)
        mark(edit volume, offset)
      }
    })
  }

  PlainDisk.restart(_ => :lost)
  with Device = journal.open() {
    expect filesystem.mount().read("/log", 0, 99) == "x".repeat(12).bytes
  }
}

test "one task's unconfirmed commit halts the journal for the others"
    with Committing = semaphore.Semaphore.new(1) {
  with PlainDisk = SlowDisk { waits_on: :writes }, Device = journal.open() {
    PlainDisk.flush.answer_next(:failed)
    problems = tasks.map_index(3, task => {
      var volume = filesystem.mount()
      mark(edit volume, task) catch DiskError(problem) { return "{problem}" }
      "committed"
    })

    expect problems.sorted() == [
      "the device couldn't read block 0",
      "the device couldn't read block 0",
      "the device didn't confirm the commit",
    ]
  }
}
