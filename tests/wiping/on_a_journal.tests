// A mount that wipes, on a journal.

import ../../device { Block, Device, DiskError, block_size }
import ../../filesystem { FileSystem }
import ../../journal
import ../../plain_disk { PlainDisk }
import ../../simulated_disk { Fault }
import ../helpers/journaled { cut, disk_size, formatted_disk, is_confirmed, reopened_files }
import ../helpers/volumes { add_file, mount_with }

with PlainDisk = formatted_disk()

// The whole plain disk, with its journal.
fn image() -> List<Block> {
  List.filled_by(disk_size, number => plain_disk.read(u32(number)))
}

fn blocks_of(byte: u8) -> Int { image().count(block => block == [byte; block_size]) }

fn volume_with_big() -> FileSystem {
  volume = mount_with("/big", "a".repeat(100 * block_size), wipes: true)
  expect blocks_of('a') == 100
  volume
}

test "a file that's far larger than the room is wiped, with no write left unflushed"
    with Device = journal.open() {
  var volume = volume_with_big()
  volume.remove("/big")
  volume.commit()
  expect PlainDisk.unflushed.is_empty() and blocks_of('a') == 0
}

test "a commit with nothing to wipe makes the same writes and flushes as an ordinary one" {
  traces = [false, true].map(wipes => {
    with PlainDisk = formatted_disk(), Device = journal.open() {
      var volume = filesystem.mount(wipes)
      (writes, flushes) = (PlainDisk.writes, PlainDisk.flushes)
      add_file(edit volume, "/todo", "buy milk")
      volume.commit()
      expect PlainDisk.writes == writes + 17 and PlainDisk.flushes == flushes + 4
      PlainDisk.write.calls.last_items(17).map(call => (call.args.number, call.args.contents))
    }
  })

  expect traces[0].size == 17 and traces[0] == traces[1]
}

test "a commit that fills the room still wipes, and one block more changes nothing"
    with Device = journal.open() {
  var volume = volume_with_big()

  // The rest of the room goes to the superblock, three blocks of tables and the indirect block.
  volume.write("/big", 0, "b".repeat(12 * block_size))
  volume.resize("/big", 20 * block_size)
  steps = PlainDisk.steps()
  expect volume.commit() fails DiskError.no_room(17, 16)
  expect PlainDisk.steps() == steps

  volume.write("/big", 0, "b".repeat(11 * block_size))
  volume.resize("/big", 20 * block_size)
  volume.commit()
  expect blocks_of('a') == 9
}

test "a block that's overwritten and then freed in one commit stays out of the log"
    with Device = journal.open() {
  var volume = volume_with_big()
  volume.write("/big", 0, "scratch")
  volume.remove("/big")
  volume.commit()
  expect not image().any(block => block.contains("scratch") or block.contains("aaaa"))
}

test "wherever a wiping commit is stopped, the file is whole or gone, and wiped if it's confirmed" {
  start = journaled.disk_with("/f", "a".repeat(3 * block_size))
  fault = each(Fault.all)
  for steps_before in 0..100 {
    var stopped = copy start
    is_done = with PlainDisk = edit stopped, Device = journal.open() {
      var volume = filesystem.mount(wipes: true)
      volume.remove("/f")
      PlainDisk.fail_step(steps_before, fault)
      is_confirmed(edit volume)
    }

    // The removal takes 21 steps, and the wiping takes 11.
    expect is_done == (steps_before == 32)
    for round in 0..4 {
      var disk = copy stopped
      cut(edit disk, round)
      is_gone = reopened_files(edit disk).is_empty()
      left = with PlainDisk = edit disk { blocks_of('a') }
      expect if is_done { is_gone and left == 0 } else { is_gone or left == 3 }
    }

    if is_done { break }
  }
}
