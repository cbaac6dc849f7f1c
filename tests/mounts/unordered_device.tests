// A device that stores a commit's blocks one by one, so that an operation can see part of it.

import semaphore
import sim
import tasks

import ../../device { Device, Transaction }
import ../../filesystem
import ../helpers/concurrency { Committing, commit_in_turn }
import ../helpers/devices { SharedDisk }
import ../helpers/full_check { check_whole_volume }
import ../helpers/volumes { volume_with }

with Device = SharedDisk { size: 1000 }, Committing = semaphore.Semaphore.new(1)

// Stores the superblock first, and so the count of commits.
type Ascending {}

Ascending is Device {
  forward block_count, read

  fn commit(self, transaction: Transaction) -> Device.commit {
    for number in transaction.blocks.keys().sorted() {
      _ = tasks.sleep(10ms)
      store_one(transaction, number)
    }

    :done
  }
}

fn store_one(transaction: Transaction, number: u32) {
  var single = Transaction {}
  single.write(number, transaction.blocks[number])
  _ = Device.commit(single)
}

test "a write that begins during another's commit doesn't undo it" {
  sim.set_max_delay(0ms)
  volume = volume_with("/f", "....")
  delay = 1ms * each(5..=75)
  stored = with Device = Ascending {} {
    tasks.map_index(2, task => {
      var own = filesystem.mount()
      _ = tasks.sleep(delay * task)
      own.write("/f", 2 * task, ["AA", "BB"][task])
      commit_in_turn(edit own)
    })
  }

  expect stored[0] and (stored[1] or delay < 75ms)
  expect volume.read("/f", 0, 9) == (if stored[1] { "AABB" } else { "AA.." }).bytes
}

test "a file that's created during another's commit doesn't take its place, and isn't refused" {
  sim.set_max_delay(0ms)
  volume = volume_with("/f", "....")
  delay = 1ms * each(5..=75)
  stored = with Device = Ascending {} {
    tasks.map_index(2, task => {
      var own = filesystem.mount()
      _ = tasks.sleep(delay * task)
      own.create_file("/n{task}")
      commit_in_turn(edit own)
    })
  }

  expect stored[0] and (stored[1] or delay < 75ms)
  expect volume.list("/").map(entry => entry.name).join(" ")
    == if stored[1] { "f n0 n1" } else { "f n0" }
  check_whole_volume(1000, 100)
}

test "a write that begins during a format is out of date, and isn't refused" {
  sim.set_max_delay(0ms)
  volume = volume_with("/f", "....")
  delay = 5ms + 10ms * each(0..10)
  with Device = Ascending {} {
    stored = tasks.map_index(2, task => {
      if task == 0 {
        semaphore.with_permit(Committing, () => filesystem.format(100))
        return false
      }

      var own = filesystem.mount()
      _ = tasks.sleep(delay)
      own.write("/f", 0, "x")
      commit_in_turn(edit own)
    })

    expect not stored[1]
  }

  expect volume.list("/").is_empty()
}
