// Openings that fail or are cut, one after another, when one of the two records is damaged.

import random { Rng }

import ../../device { Block, BlockNumber, Device }
import ../../filesystem
import ../../journal
import ../../journal/area { record_blocks }
import ../../plain_disk { PlainDisk }
import ../../simulated_disk { Fate, Fault, SimulatedDisk }
import ../helpers/journaled {
  disk_size, formatted_disk, is_confirmed, random_fate, reopened_files, try_to_open,
}
import ../helpers/volumes { add_file }

fn disk_with_accounts() -> SimulatedDisk {
  var disk = formatted_disk()
  with PlainDisk = edit disk, Device = journal.open() {
    var volume = filesystem.mount()
    add_file(edit volume, "/a", "100")
    add_file(edit volume, "/b", "000")
    volume.commit()
  }

  disk
}

// Returns whether the commit was confirmed.
fn transfer() -> Bool {
  var volume = filesystem.mount()
  volume.write("/a", 0, "050")
  volume.write("/b", 0, "050")
  is_confirmed(edit volume)
}

fn damage(number: BlockNumber) {
  var contents = plain_disk.read(number)
  contents[9] ^= 1
  plain_disk.write(number, contents)
  plain_disk.flush()
}

// An opening that recovers the transfer has no more writes and flushes than this.
const opening_steps = 12

test "an opening that fails and then one that's cut don't lose a commit with one damaged record" {
  set_time_limit(120s)
  var start = disk_with_accounts()
  with PlainDisk = edit start, Device = journal.open() {
    PlainDisk.fail_step(10, :power_cut)
    expect not transfer()
  }

  start.restart(_ => :kept)
  with PlainDisk = edit start { damage(record_blocks[each(0, 1)]) }
  start.fail_step(each(0..opening_steps), each(Fault.failure, Fault.late_failure))
  with PlainDisk = edit start { _ = try_to_open() }

  fates: [Fate; 3] = [:kept, :lost, :garbled]
  for steps_before in 0..opening_steps {
    var stopped = copy start
    stopped.fail_step(steps_before, :power_cut)
    with PlainDisk = edit stopped { _ = try_to_open() }

    // Each record's writes have their own fate, and so do the volume's.
    for choice in 0..27 {
      var disk = copy stopped
      disk.restart(write => fates[choice / 3.pow(min(write.number, 3) - 1) % 3])
      expect reopened_files(edit disk) == "a=050 b=050"
    }
  }
}

// If it `forgets`, it's like a real file: the writes of a flush that failed still read back, but no
// later flush saves them.
type Cached { disk: SimulatedDisk, forgets: Bool, cache: Map<BlockNumber, Block> = Map() }

Cached is PlainDisk {
  fn block_count(self) -> u32 { disk_size }

  fn read(edit self, number: BlockNumber) -> PlainDisk.read {
    if @cache.get(number) is some(contents) { return :ok(contents) }
    with PlainDisk = edit @disk { PlainDisk.read(number) }
  }

  fn write(edit self, number: BlockNumber, contents: Block) -> PlainDisk.write {
    earlier = @disk.unflushed.size
    answer = with PlainDisk = edit @disk { PlainDisk.write(number, contents) }
    if @disk.unflushed.size > earlier { @cache[number] = contents }
    answer
  }

  fn flush(edit self) -> PlainDisk.flush {
    answer = with PlainDisk = edit @disk { PlainDisk.flush() }
    if answer == :failed and @forgets and @disk.has_power { @disk.restart(_ => :lost) }
    answer
  }
}

// Brings the power back if it's off, and sometimes cuts it first.
fn Cached.settle(edit self, edit rng: Rng) {
  if @disk.has_power and rng.chance(0.85) { return }
  @disk.restart(_ => random_fate(edit rng))
  @cache.clear()
}

test "with one record damaged, any run of failed and cut openings leaves all or none of a commit" (
  seed: u32,
) {
  set_time_limit(120s)
  var rng = random.new(seed)
  start = disk_with_accounts()
  for _ in 0..100 {
    var cached = Cached { disk: copy start, forgets: rng.chance(0.5) }
    confirmed = with PlainDisk = edit cached {
      opened = journal.open()
      PlainDisk.disk.fail_step(rng.between(5, 18), Fault.all[rng.below(3)])
      with Device = take opened { transfer() }
    }

    cached.settle(edit rng)
    if not confirmed and rng.chance(0.7) {
      with PlainDisk = edit cached { damage(record_blocks[rng.below(2)]) }
    }

    // The first few steps are the ones that write the records.
    for _ in 0..rng.below(7) {
      steps_before = rng.below(if rng.chance(0.6) { 4 } else { opening_steps })
      cached.disk.fail_step(steps_before, Fault.all[rng.below(3)])
      with PlainDisk = edit cached { _ = try_to_open() }
      cached.settle(edit rng)
    }

    cached.disk.restart(_ => random_fate(edit rng))
    files = reopened_files(edit cached.disk)
    expect files == "a=050 b=050" or (files == "a=100 b=000" and not confirmed)
  }
}
