with PlainDisk = SimulatedDisk.new(4)

fn filled(byte: u8) -> Block { [byte; block_size] }

test "a read sees the latest write, and a flushed write survives a power cut" {
  expect PlainDisk.write(3, filled(1)) == :done and PlainDisk.write(3, filled(2)) == :done
  expect PlainDisk.read(3) == :ok(filled(2)) and PlainDisk.read(2) == :ok(zero_block)
  expect PlainDisk.flush() == :done

  PlainDisk.restart(_ => :lost)
  expect PlainDisk.read(3) == :ok(filled(2))
  expect (PlainDisk.reads, PlainDisk.writes, PlainDisk.flushes) == (3, 2, 1)
}

test "there's nothing past the end of the disk" {
  expect PlainDisk.block_count() == 4
  expect PlainDisk.read(4) == :failed and PlainDisk.write(4, filled(1)) == :failed
}

test "each unflushed write meets its own fate" {
  for number in 0..4 { _ = PlainDisk.write(u32(number), filled(1)) }
  _ = PlainDisk.flush()
  for number in 0..4 { _ = PlainDisk.write(u32(number), filled(2)) }

  fates: [Fate; 4] = [:kept, :lost, :torn(10), :garbled]
  PlainDisk.restart(write => fates[write.number])
  var torn = filled(1)
  torn[..10].copy_from(filled(2)[..10])
  expect PlainDisk.read(0) == :ok(filled(2)) and PlainDisk.read(1) == :ok(filled(1))
  expect PlainDisk.read(2) == :ok(torn) and PlainDisk.read(3) == :ok(filled(0xa7))
}

test "a block's earlier write may be kept while its later one is lost" {
  _ = PlainDisk.write(0, filled(1))
  _ = PlainDisk.write(0, filled(2))
  PlainDisk.restart(write => if write.contents == filled(1) { :kept } else { :lost })
  expect PlainDisk.read(0) == :ok(filled(1))
}

test "a write that fails does its work only if it fails late" {
  (fault, left) = each((Fault.failure, zero_block), (Fault.late_failure, filled(1)))
  PlainDisk.fail_step(1, fault)
  expect PlainDisk.flush() == :done
  expect PlainDisk.write(0, filled(1)) == :failed
  expect PlainDisk.read(0) == :ok(left) and PlainDisk.flush() == :done
}

test "a flush that fails does its work only if it fails late" {
  fault = each(Fault.all)
  PlainDisk.fail_step(1, fault)
  expect PlainDisk.write(0, filled(1)) == :done and PlainDisk.flush() == :failed
  PlainDisk.restart(_ => :lost)
  expect PlainDisk.read(0) == :ok(if fault == :late_failure { filled(1) } else { zero_block })
}

test "after a power cut nothing works until a restart, which forgets the faults to come" {
  PlainDisk.fail_step(0, :power_cut)
  PlainDisk.fail_step(3, :failure)
  PlainDisk.fail_read(1)
  expect PlainDisk.write(0, filled(1)) == :failed and not PlainDisk.has_power
  expect PlainDisk.write(1, filled(1)) == :failed and PlainDisk.flush() == :failed
  expect PlainDisk.read(0) == :failed

  PlainDisk.restart(_ => :kept)
  expect PlainDisk.read(0) == :ok(filled(1)) and PlainDisk.read(1) == :ok(zero_block)
  expect PlainDisk.flush() == :done
}

test "a read fails where it's told to" {
  PlainDisk.fail_read(1)
  expect List.filled_by(3, _ => PlainDisk.read(0) == :failed) == [false, true, false]
}
