// Removes a file of 64 MiB through a journal, on a mount that wipes.

import ../device { Device, block_size }
import ../filesystem
import ../journal
import ../plain_disk { PlainDisk }
import ../simulated_disk { SimulatedDisk }

const disk_size: u32 = 200_000

fn blocks_of_the_file() -> Int {
  var count = 0
  for number in 0..disk_size { count += Int(plain_disk.read(number) == ['a'; block_size]) }
  count
}

fn main() -> u8 {
  var disk = SimulatedDisk.new(disk_size)
  saved = with PlainDisk = edit disk {
    journal.prepare(1024)
    with Device = journal.open() {
      filesystem.format(100)
      var volume = filesystem.mount(wipes: true)
      volume.create_file("/large")
      volume.write("/large", 0, "a".repeat(64 << 20))
      volume.commit()
    }

    blocks_of_the_file()
  }

  start = disk.writes
  with PlainDisk = edit disk, Device = journal.open() {
    var volume = filesystem.mount(wipes: true)
    volume.remove("/large")
    volume.commit()
  }

  disk.restart(_ => :lost)
  (left, writes) = (with PlainDisk = edit disk { blocks_of_the_file() }, disk.writes - start)
  if saved == 65_536 and left == 0 and writes < 70_000 { return 0 }
  Log.line("{left} of {saved} blocks are left, after {writes} writes")
  1
}
