// Tasks that each have a mount of one device, and hold a lock only around their commits. They share
// a device in memory first, then one that stores blocks one by one, and then a journal.

import semaphore
import sim
import tasks

import ../../device { Device, DiskError, Transaction }
import ../../file_error { FileError }
import ../../filesystem
import ../../journal
import ../../plain_disk { PlainDisk }
import ../helpers/concurrency { Committing, SlowDevice, SlowDisk, commit_in_turn, mark }
import ../helpers/devices { SharedDisk }
import ../helpers/full_check { check_whole_volume }
import ../helpers/journaled { disk_with }
import ../helpers/sample { block_count, sample_volume }
import ../helpers/volumes { volume_with }

with Device = SharedDisk { size: 1000 }, Committing = semaphore.Semaphore.new(1)

test "tasks that each have a mount lose none of their writes" (delays: [u8; 3])
    with Device = SharedDisk { size: block_count } {
  var volume = sample_volume()
  volume.create_file("/log")
  volume.write("/log", 0, ".".repeat(12))
  volume.commit()
  _ = tasks.map_index(3, task => {
    with Device = SlowDevice { delay: 1ms * (1 + Int(delays[task]) % 4) } {
      var own = filesystem.mount()
      for offset in task..12 by 3 { mark(edit own, offset) }
    }
  })

  expect volume.read("/log", 0, 99) == "x".repeat(12).bytes
}

// Stores a commit's blocks one by one, so that an operation can see part of it. The superblock goes
// first, and so does the count of commits.
type Ascending {}

Ascending is Device {
  forward block_count, read

  fn commit(self, transaction: Transaction) -> Device.commit {
    for number in transaction.blocks.keys().sorted() {
      _ = tasks.sleep(10ms)
      store_one(transaction, number)
    }

    :done
  }
}

fn store_one(transaction: Transaction, number: u32) {
  var single = Transaction {}
  single.write(number, transaction.blocks[number])
  _ = Device.commit(single)
}

test "a write that begins during another's commit doesn't undo it" {
  sim.set_max_delay(0ms)
  volume = volume_with("/f", "....")
  delay = 1ms * each(5..=75)
  stored = with Device = Ascending {} {
    tasks.map_index(2, task => {
      var own = filesystem.mount()
      _ = tasks.sleep(delay * task)
      own.write("/f", 2 * task, ["AA", "BB"][task])
      commit_in_turn(edit own)
    })
  }

  expect stored[0] and (stored[1] or delay < 75ms)
  expect volume.read("/f", 0, 9) == (if stored[1] { "AABB" } else { "AA.." }).bytes
}

test "a file that's created during another's commit doesn't take its place, and isn't refused" {
  sim.set_max_delay(0ms)
  volume = volume_with("/f", "....")
  delay = 1ms * each(5..=75)
  stored = with Device = Ascending {} {
    tasks.map_index(2, task => {
      var own = filesystem.mount()
      _ = tasks.sleep(delay * task)
      own.create_file("/n{task}")
      commit_in_turn(edit own)
    })
  }

  expect stored[0] and (stored[1] or delay < 75ms)
  expect volume.list("/").map(entry => entry.name).join(" ")
    == if stored[1] { "f n0 n1" } else { "f n0" }
  check_whole_volume(1000, 100)
}

test "a write that begins during a format is out of date, and isn't refused" {
  sim.set_max_delay(0ms)
  volume = volume_with("/f", "....")
  delay = 5ms + 10ms * each(0..10)
  with Device = Ascending {} {
    stored = tasks.map_index(2, task => {
      if task == 0 {
        semaphore.with_permit(Committing, () => filesystem.format(100))
        return false
      }

      var own = filesystem.mount()
      _ = tasks.sleep(delay)
      own.write("/f", 0, "x")
      commit_in_turn(edit own)
    })

    expect not stored[1]
  }

  expect volume.list("/").is_empty()
}

test "tasks lose none of their writes, at whatever point of a commit the others begin"
    with PlainDisk = disk_with("/log", "............") {
  delay = 500us + 1ms * each(0..20)
  with PlainDisk = SlowDisk { waits_on: :writes }, Device = journal.open() {
    _ = tasks.map_index(3, task => {
      var volume = filesystem.mount()
      for offset in task..12 by 3 {
        _ = tasks.sleep(delay * task)
        mark(edit volume, offset)
      }
    })
  }

  PlainDisk.restart(_ => :lost)
  with Device = journal.open() {
    expect filesystem.mount().read("/log", 0, 99) == "x".repeat(12).bytes
  }
}

test "one task's unconfirmed commit halts the journal for the others"
    with PlainDisk = disk_with("/log", "............") {
  with PlainDisk = SlowDisk { waits_on: :writes }, Device = journal.open() {
    PlainDisk.flush.answer_next(:failed)
    problems = tasks.map_index(3, task => {
      var volume = filesystem.mount()
      mark(edit volume, task) catch DiskError(problem) { return "{problem}" }
      "committed"
    })

    expect problems.sorted() == [
      "the device couldn't read block 0",
      "the device couldn't read block 0",
      "the device didn't confirm the commit",
    ]
  }
}

// Returns whether this worker got the job.
fn claim_job(worker: Int, delay: Duration, renames: Bool) -> Bool {
  var volume = filesystem.mount()
  _ = tasks.sleep(delay * worker)
  {
    if renames { volume.rename("/job", "/mine{worker}") } else { volume.remove("/job") }
  } catch FileError.not_found {
    return false
  }

  commit_in_turn(edit volume)
}

test "one of two workers gets a job, and the other carries on"
    with PlainDisk = disk_with("/job", "") {
  (delay, renames) = (1ms * each(0..=21), each(false, true))
  with PlainDisk = SlowDisk { waits_on: :reads }, Device = journal.open() {
    claimed = tasks.map_index(2, worker => claim_job(worker, delay, renames))
    expect claimed.count(has_job => has_job) == 1

    names = filesystem.mount().list("/").map(entry => entry.name)
    expect names == if renames { ["mine{Int(claimed[1])}"] } else { [] }
  }
}
