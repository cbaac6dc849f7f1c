// Two workers try to claim one job, on a journal whose reads take time.

import semaphore
import tasks

import ../../device { Device }
import ../../file_error { FileError }
import ../../filesystem
import ../../journal
import ../../plain_disk { PlainDisk }
import ../helpers/concurrency { Committing, SlowDisk, commit_in_turn }
import ../helpers/journaled { disk_with }

// Returns whether this worker got the job.
fn claim_job(worker: Int, delay: Duration, renames: Bool) -> Bool {
  var volume = filesystem.mount()
  _ = tasks.sleep(delay * worker)
  {
    if renames { volume.rename("/job", "/mine{worker}") } else { volume.remove("/job") }
  } catch FileError.not_found {
    return false
  }

  commit_in_turn(edit volume)
}

test "one of two workers gets a job, and the other carries on"
    with PlainDisk = disk_with("/job", ""), Committing = semaphore.Semaphore.new(1) {
  (delay, renames) = (1ms * each(0..=21), each(false, true))
  with PlainDisk = SlowDisk { waits_on: :reads }, Device = journal.open() {
    claimed = tasks.map_index(2, worker => claim_job(worker, delay, renames))
    expect claimed.count(has_job => has_job) == 1

    names = filesystem.mount().list("/").map(entry => entry.name)
    expect names == if renames { ["mine{Int(claimed[1])}"] } else { [] }
  }
}
