// Times the guard and counts its reads, on a volume of 4 GiB as it fills with half a million files.
// It fails if a check of one small operation reads more than a few blocks.

import ../commitguard { Guard }
import ../device { BlockNumber, Device, MemoryDisk, block_size }
import ../filesystem { FileSystem }

const max_reads_for_small_operation = 24

data TooManyReads { reads: Int }

// Counts the reads that pass through to the device.
type Counter { reads: Int = 0 }

Counter is Device {
  forward block_count, commit

  fn read(edit self, number: BlockNumber) -> Device.read {
    @reads += 1
    Device.read(number)
  }
}

data Totals {
  checks: Int = 0,
  blocks: Int = 0,
  reads: Int = 0,
  most_reads: Int = 0,
  time: Duration = 0s,
}

fn Totals.check_and_commit(edit self, edit volume: FileSystem) {
  var counter = Counter {}
  guard = Guard.open()
  start = Clock.monotonic()
  with Device = edit counter { _ = guard.check(volume.draft.pending) }
  @time += Clock.monotonic() - start
  @checks += 1
  @blocks += volume.draft.pending.blocks.size
  @reads += counter.reads
  @most_reads = max(@most_reads, counter.reads)
  volume.commit()
}

fn Totals.print(self, title: Str) {
  Console.print(
    "{title.pad_end(36)} {@blocks / @checks} blocks, {@reads / @checks} reads (at most {@most_reads}), {@time / @checks} a check"
  )
}

fn time_small<E>(edit volume: FileSystem, title: Str, operation: fn(edit FileSystem, Int) fails E) {
  var totals = Totals {}
  for number in 0..2000 {
    operation(edit volume, number)
    totals.check_and_commit(edit volume)
  }

  totals.print(title)
  if totals.most_reads > max_reads_for_small_operation {
    fail TooManyReads { reads: totals.most_reads }
  }
}

fn time_small_operations(edit volume: FileSystem) {
  time_small(edit volume, "  create a file", (edit target, n) => target.create_file("/new{n}"))
  time_small(
    edit volume,
    "  write 4 KiB",
    (edit target, n) => target.write("/new{n}", 0, [u8(1); 4096]),
  )
  time_small(edit volume, "  rename", (edit target, n) => target.rename("/new{n}", "/old{n}"))
  time_small(edit volume, "  remove", (edit target, n) => target.remove("/old{n}"))
}

fn time_pending(edit volume: FileSystem, title: Str) {
  var totals = Totals {}
  totals.check_and_commit(edit volume)
  totals.print(title)
}

fn main() {
  with Device = MemoryDisk.new(4 << 20) {
    filesystem.format(1 << 20)
    var volume = filesystem.mount()
    Console.print("On an empty volume")
    time_small_operations(edit volume)

    for number in 0..500_000 {
      volume.create_file("/file{number}")
      if number % 10 == 0 { volume.write("/file{number}", 0, "contents") }
      if number % 10_000 == 9999 and number < 490_000 { volume.commit() }
    }

    time_pending(edit volume, "Create 10,000 files at once")
    Console.print("With 500,000 files in the directory")
    time_small_operations(edit volume)

    volume.write("/file1", 0, List.filled((128 << 10) * block_size, u8(1)))
    time_pending(edit volume, "Write 128 MiB at once")
    volume.exchange("/file1", "/file2")
    time_pending(edit volume, "Hand it over to another file")
    volume.remove("/file2")
    time_pending(edit volume, "Remove it")
  }
}
