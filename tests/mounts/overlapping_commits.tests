// One mount commits while another is in the middle of a call, as tasks or processes can.

import random
import semaphore
import tasks

import ../../device { Device, DiskError, MemoryDisk }
import ../../filesystem
import ../helpers/concurrency { Committing, SlowDevice, mark }
import ../helpers/devices { Overtaking, SharedDisk }
import ../helpers/full_check { check_whole_volume }
import ../helpers/sample { block_count, inode_count, sample_volume }
import ../helpers/workload { perform_random }

with Device = MemoryDisk.new(block_count)

test "a commit that's overtaken at any read is out of date, and stores nothing" (seed: u32) {
  set_time_limit(120s)
  var rng = random.new(seed), volume = sample_volume()
  for reads_before in 0..30 {
    var overtaking = Overtaking { rival: filesystem.mount(), reads_before }
    perform_random(edit volume, edit rng, 4)
    perform_random(edit overtaking.rival, edit rng, 8)
    rivals = copy overtaking.rival.draft.pending.blocks
    if rivals.is_empty() or volume.draft.pending.blocks.is_empty() { continue }

    var expected = copy Device.blocks
    with Device = edit overtaking { volume.commit() } catch DiskError.out_of_date {
      for number, contents in rivals { expected[number] = contents }
      expect overtaking.has_committed()
      expect expected.all((number, contents) => number == 0 or Device.read(number) == :ok(contents))
      check_whole_volume(block_count, inode_count)
      continue
    }

    expect not overtaking.has_committed()
  }
}

test "a first edit that's overtaken at any read is out of date, or else sees the other commit" {
  var volume = sample_volume()
  var overtaking = Overtaking { rival: filesystem.mount(), reads_before: each(0..12) }
  overtaking.rival.write("/a", 0, "AA")
  is_raw = each(false, true)
  with Device = edit overtaking {
    if is_raw { volume.draft.patch(9, 2, "BB") } else { volume.write("/a", 2, "BB") }
  }

  if not overtaking.has_committed() { overtaking.rival.commit() }
  is_stored = {
    volume.commit()
    true
  } catch DiskError.out_of_date {
    false
  }

  expect volume.read("/a", 0, 5) == (if is_stored { "AABBt" } else { "AArst" }).bytes
}

test "tasks that each have a mount lose none of their writes" (delays: [u8; 3])
    with Device = SharedDisk { size: block_count }, Committing = semaphore.Semaphore.new(1) {
  var volume = sample_volume()
  volume.create_file("/log")
  volume.write("/log", 0, ".".repeat(12))
  volume.commit()
  _ = tasks.map_index(3, task => {
    with Device = SlowDevice { delay: 1ms * (1 + Int(delays[task]) % 4) } {
      var own = filesystem.mount()
      for offset in task..12 by 3 { mark(edit own, offset) }
    }
  })

  expect volume.read("/log", 0, 99) == "x".repeat(12).bytes
}
