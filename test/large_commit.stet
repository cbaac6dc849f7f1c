// Commits a file of 64 MiB through a journal, and cuts the power at each of its flushes.

import random

import ../device { Device, DiskError, block_size }
import ../filesystem
import ../journal
import ../plain_disk { PlainDisk }
import ../simulated_disk { Fate, SimulatedDisk }

data Unmet { what: Text }

fn demand(holds: Bool, what: Str) {
  if not holds { fail Unmet { what } }
}

// Loses the flush that has this many others before it, and all that follows.
type Cutting { flushes_before: Int }

Cutting is PlainDisk {
  forward block_count, read, write

  fn flush(edit self) -> PlainDisk.flush {
    @flushes_before -= 1
    if @flushes_before < 0 { :failed } else { PlainDisk.flush() }
  }
}

fn formatted_disk(room: Int) -> SimulatedDisk {
  var disk = SimulatedDisk.new(200_000)
  with PlainDisk = edit disk {
    journal.prepare(room)
    with Device = journal.open() { filesystem.format(100) }
  }

  disk
}

// Returns why the commit failed, or none.
fn commit_file(edit disk: SimulatedDisk, bytes: [u8], flushes_before: Int) -> DiskError? {
  with PlainDisk = edit disk {
    opened = journal.open()
    with PlainDisk = Cutting { flushes_before }, Device = take opened {
      var volume = filesystem.mount()
      volume.create_file("/large")
      volume.write("/large", 0, bytes)
      volume.commit() catch DiskError(problem) { return problem }
    }
  }

  none
}

// Returns whether the file is there.
fn reopen(edit disk: SimulatedDisk, bytes: [u8]) -> Bool {
  start = disk.reads + disk.writes
  opened = with PlainDisk = edit disk { journal.open() }
  demand(disk.reads + disk.writes - start < 5000, "an opening takes under 5,000 reads and writes")
  with PlainDisk = edit disk, Device = take opened {
    volume = filesystem.mount()
    if volume.list("/").is_empty() { return false }
    demand(volume.read("/large", 0, bytes.size + 1) == bytes, "the file is whole or absent")
  }

  true
}

fn main() {
  var rng = random.new(1)
  bytes = rng.bytes(64 << 20)
  fates: [Fate; 3] = [:kept, :lost, :torn(block_size / 2)]
  for flushes_before in 0..=4 {
    var stopped = formatted_disk(1024)
    start = stopped.writes
    problem = commit_file(edit stopped, bytes, flushes_before)
    demand(stopped.writes - start < 68_000, "the commit takes under 68,000 writes")
    demand(
      if flushes_before < 4 { problem == :commit_failed } else { problem is none },
      "the commit takes four flushes",
    )

    // All are kept, then all are lost, and then it's left to chance.
    for round in 0..3 {
      var disk = copy stopped
      disk.restart(_ => fates[if round < 2 { round } else { rng.below(3) }])
      is_there = reopen(edit disk, bytes)
      demand(is_there or problem is not none, "a commit that succeeded is kept")
    }
  }

  var cramped = formatted_disk(16)
  demand(commit_file(edit cramped, bytes, 0) is some(:no_room(_, 16)), "a room of 16 is too small")
  demand(cramped.unflushed.is_empty(), "a commit that's too large writes nothing")
}
