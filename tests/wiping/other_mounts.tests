// A mount that wipes, beside others that use the blocks that it frees.

import semaphore
import tasks

import ../../device {
  Device, DiskError, MemoryDisk, Transaction, block_size, read_block, zero_block,
}
import ../../filesystem
import ../../journal
import ../../layout { read_commit_count }
import ../../plain_disk { PlainDisk }
import ../helpers/concurrency { Committing, SlowDisk, commit_in_turn }
import ../helpers/devices { Overtaking }
import ../helpers/journaled { disk_with }
import ../helpers/volumes { add_file, volume_with }
import ../helpers/workload { new_file }

test "a wiping commit that's overtaken at any read never wipes the other's file" {
  var outcomes = Set<(Text, Text)>()
  for reads_before in 0..40 {
    with Device = MemoryDisk.new(1000) {
      var volume = volume_with("/old", "old", wipes: true)
      volume.remove("/old")
      operations = new_file("/rival", "rival")
      var overtaking = Overtaking { rival: filesystem.mount(), reads_before, operations }
      with Device = edit overtaking { volume.commit() } catch DiskError(problem) {
        expect volume.read("/rival", 0, 9) == "rival".bytes
        outcomes.add(("{problem}", volume.list("/").map(entry => entry.name).join(" ")))
        continue
      }

      expect volume.list("/").is_empty() and read_block(19) == zero_block
    }
  }

  expect outcomes.keys() == [
    ("the volume has changed since these operations began", "old rival"),
    ("the device didn't confirm the commit", "rival"),
  ]
}

test "a wiping commit takes the count from its largest value round to 0"
    with Device = MemoryDisk.new(1000) {
  var other = volume_with("/a", "one"), wiping = filesystem.mount(wipes: true)
  var last = Transaction {}
  last.write(0, other.draft.layout.superblock(u64.max_value()))
  expect Device.commit(last) == :done

  other.create_file("/b")
  wiping.remove("/a")
  wiping.commit()
  expect read_commit_count() == 0 and read_block(19) == zero_block
  expect other.commit() fails DiskError.out_of_date
}

test "tasks that lock around their commits keep their last files, and wipe the others"
    with PlainDisk = disk_with("/log", ""), Committing = semaphore.Semaphore.new(1) {
  delay = 500us + 3ms * each(0..20)
  with PlainDisk = SlowDisk { waits_on: :writes }, Device = journal.open() {
    start = read_commit_count()
    _ = tasks.map_index(3, task => {
      var volume = filesystem.mount(wipes: true), round = 0
      while round < 4 {
        _ = tasks.sleep(delay * task)
        add_file(edit volume, "/new{task}", "{round}".repeat(2 * block_size))
        volume.rename("/new{task}", "/file{task}")
        if commit_in_turn(edit volume) { round += 1 }
      }
    })

    expect read_commit_count() == start + 12
  }

  PlainDisk.restart(_ => :lost)
  with Device = journal.open() {
    volume = filesystem.mount()
    for task in 0..3 {
      expect volume.read("/file{task}", 0, 9999) == "3".repeat(2 * block_size).bytes
    }

    // Only those three files and the root's bucket are left in the data area.
    var kept = 0
    for block in volume.draft.layout.data_start..Device.block_count() {
      kept += Int(read_block(block) != zero_block)
    }

    expect kept == 7
  }
}
