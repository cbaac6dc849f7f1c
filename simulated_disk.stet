// A plain disk in memory, for tests. It can be told where to fail or lose power, and what becomes
// of each write that wasn't flushed.

pub module

import ./device { Block, BlockNumber, block_size, zero_block }
import ./plain_disk { PlainDisk }

// Each of these makes a write or a flush report a failure.
pub type Fault =
  | failure       // It does nothing.
  | late_failure  // It does its work all the same.
  | power_cut     // A write is left unflushed. Every later call fails, until `restart`.

// What a power cut does to a write.
pub type Fate =
  | kept
  | lost
  | torn(Tear)  // This many bytes at the block's start are new, and the rest are old.
  | garbled     // No byte is left as it was written.

pub type Tear = Int where 0 <= it <= block_size

pub data Write { number: BlockNumber, contents: Block }

// Blocks of zeros take no space once they're flushed, so a large disk is cheap until it's filled.
pub shared type SimulatedDisk {
  size: u32,
  flushed: Map<BlockNumber, Block> = Map(),
  // Oldest first.
  pub readonly unflushed: List<Write> = [],
  // Where each block's latest write is in `unflushed`.
  latest: Map<BlockNumber, Size> = Map(),
  // How many of each call there have been, whether or not they succeeded.
  pub readonly reads: Int = 0,
  pub readonly writes: Int = 0,
  pub readonly flushes: Int = 0,
  pub readonly has_power: Bool = true,
  faults: Map<Int, Fault> = Map(),
  failing_reads: Set<Int> = Set(),
}

pub fn SimulatedDisk.new(block_count: u32) -> SimulatedDisk { SimulatedDisk { size: block_count } }

// A step is a write or a flush.
pub fn SimulatedDisk.steps(self) -> Int { @writes + @flushes }

// Has the fault strike the step that comes after this many more.
pub fn SimulatedDisk.fail_step(edit self, steps_before: Size, fault: Fault) {
  @faults[@steps() + steps_before] = fault
}

pub fn SimulatedDisk.fail_read(edit self, reads_before: Size) {
  @failing_reads.add(@reads + reads_before)
}

// Cuts the power, if it's still on, and brings it back with no faults planned. `fate_of` is asked
// about each unflushed write, oldest first.
pub fn SimulatedDisk.restart(edit self, fate_of: fn(Write) -> Fate) {
  for write in replace(edit @unflushed, []) {
    var contents = copy write.contents
    match fate_of(write) {
      :kept => {}
      :lost => continue
      :torn(at) => contents[at..].copy_from((@flushed.get(write.number) else zero_block)[at..])
      :garbled => for edit byte in contents { byte ^= 0xa5 }
    }

    @make_durable(write.number, contents)
  }

  @latest = Map()
  @faults = Map()
  @failing_reads = Set()
  @has_power = true
}

fn SimulatedDisk.make_durable(edit self, number: BlockNumber, contents: Block) {
  if contents == zero_block { @flushed.swap_remove(number) } else { @flushed[number] = contents }
}

// Returns the fault of the step that's beginning.
fn SimulatedDisk.strike(edit self) -> Fault? {
  if not @has_power { return :failure }
  fault = @faults.swap_remove(@steps())
  if fault == :power_cut { @has_power = false }
  fault
}

pub SimulatedDisk is PlainDisk {
  fn block_count(self) -> u32 { @size }

  fn read(edit self, number: BlockNumber) -> PlainDisk.read {
    is_failing = @failing_reads.has(@reads)
    @reads += 1
    if is_failing or not @has_power or number >= @size { return :failed }
    if @latest.get(number) is some(at) { return :ok(@unflushed[at].contents) }
    :ok(@flushed.get(number) else zero_block)
  }

  fn write(edit self, number: BlockNumber, contents: Block) -> PlainDisk.write {
    fault = @strike()
    @writes += 1
    if fault == :failure or number >= @size { return :failed }
    @latest[number] = @unflushed.size
    @unflushed.push(Write { number, contents })
    if fault is none { :done } else { :failed }
  }

  fn flush(edit self) -> PlainDisk.flush {
    fault = @strike()
    @flushes += 1
    if fault == :failure or fault == :power_cut { return :failed }
    for write in replace(edit @unflushed, []) { @make_durable(write.number, write.contents) }
    @latest = Map()
    if fault is none { :done } else { :failed }
  }
}
