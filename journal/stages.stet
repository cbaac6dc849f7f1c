// The order of a commit's writes. It has four stages, and each ends with a flush:
//
//   1. The blocks that were free are written in place, and the others to the log.
//   2. The records are written. Once either is on the disk, the commit has happened.
//   3. The log is copied to the device.
//   4. The records are cleared, so that no old record can describe the next commit's log.

import ../device { Block, BlockNumber, Transaction, zero_block }
import ../journal_error { JournalError }
import ../plain_disk { PlainDisk }
import ./area { Area, Log, Record, log_blocks, log_start, record_blocks }
import ./placement { Placement }

pub spec fn nothing_has_failed() -> Bool {
  (every PlainDisk.write(_, _) returned answer { answer == :done })
    and every PlainDisk.flush() returned answer { answer == :done }
}

pub fn write_commit(area: Area, transaction: Transaction, placement: Placement) {
  proved require placement.logged.size <= area.room
  claim succeeds == nothing_has_failed()
  claim PlainDisk.flush.calls.size <= 4 and (fails or PlainDisk.flush.calls.size == 4)

  // Each write waits until the stages before its own are safely on the disk.
  claim before PlainDisk.write(number, contents) {
    block = Int(number) - area.device_start
    nothing_has_failed() and match PlainDisk.flush.calls.size {
      0 => log_start <= number < area.device_start or placement.free.any(free => free == block)
      1 => number == 1 or number == 2
      2 => placement.logged.any(
        logged => logged == block and transaction.blocks.get(logged) == contents
      )
      3 => (number == 1 or number == 2) and contents == zero_block
      else => false
    }
  }

  for number in placement.free {
    plain_disk.write(area.device_start + number, transaction.blocks[number])
  }

  log = Log.of(placement.logged, transaction)
  for index in 0..log_blocks(log.entries) {
    plain_disk.write(u32(log_start + index), log.block(index))
  }

  plain_disk.flush()
  set_records(log.record().encode())
  copy_to_device(area, log)
  set_records(zero_block)
}

// Takes up a commit again at stage 2 if either record is whole, and otherwise at stage 4.
//
// If the last program stopped with the power on, what's read here may never have been flushed. So
// whatever the later stages rely on is written and flushed again, even where it reads as it should.
// A flush alone wouldn't do, since a real file never saves the writes of one that failed.
pub fn recover(area: Area) {
  // The device only gets the entries of a log that matched its record, once both records are
  // flushed.
  claim before PlainDisk.write(number, contents) {
    number == 1
      or number == 2
      or (nothing_has_failed()
        and PlainDisk.flush.calls.size == 2
        and last read_log returned log
        and any entry in 0..log.entries {
          number == area.device_start + log.target(entry) and contents == log.contents(entry)
        })
  }

  claim PlainDisk.read.calls.size <= 2 + log_blocks(area.room)
  claim PlainDisk.write.calls.size <= 4 + area.room

  (first, second) = (read_record(record_blocks[0]), read_record(record_blocks[1]))
  if choose_record(first, second) is some(trusted) {
    log = read_log(area, trusted.record)
    rewrite_records(trusted)
    copy_to_device(area, log)
  }

  set_records(zero_block)
}

// The record that recovery goes by, the block that holds it, and the other record's block.
type Trusted { record: Record, block: BlockNumber, other_block: BlockNumber }

fn Trusted.first(record: Record) -> Trusted {
  Trusted { record, block: record_blocks[0], other_block: record_blocks[1] }
}

fn Trusted.second(record: Record) -> Trusted {
  Trusted { record, block: record_blocks[1], other_block: record_blocks[0] }
}

// Once any of the log has been copied, the record that this chooses is safely on the disk. The
// other may not be, even if it reads as whole.
fn choose_record(first: Record?, second: Record?) -> Trusted? {
  match (first, second) {
    // No commit was under way, or it hadn't happened yet.
    (none, none) => none

    // The other is cleared, torn or damaged, so this one is all that there is.
    (some(only), none) => Trusted.first(only)
    (none, some(only)) => Trusted.second(only)

    // An earlier recovery wrote the newer one, and may have stopped before that was flushed.
    (some(newer), some(older)) if newer == older.next() => Trusted.second(older)
    (some(older), some(newer)) if newer == older.next() => Trusted.first(older)

    // A commit writes two that are equal, and flushes both before it copies, so either will do.
    // Any other pair is treated the same.
    (some(either), some(_)) => Trusted.first(either)
  }
}

// A cut can tear what's being written, so the trusted record is left alone until the other is safe.
// Each write is one version on from the record that's safe by then, so that if this is stopped, the
// next recovery can tell which was written last.
fn rewrite_records(trusted: Trusted) {
  replacement = trusted.record.next()
  plain_disk.write(trusted.other_block, replacement.encode())
  plain_disk.flush()
  plain_disk.write(trusted.block, replacement.next().encode())
  plain_disk.flush()
}

fn read_record(number: BlockNumber) -> Record? { Record.decode(plain_disk.read(number)) }

// The log was flushed before its record was written, so if they disagree, no power cut did that.
fn read_log(area: Area, record: Record) -> Log {
  claim if succeeds {
    result.entries == record.entries and result.record().checksum == record.checksum
  }

  if record.entries > area.room { fail JournalError.damaged_journal }
  var log = Log { entries: record.entries, bytes: [] }
  for index in 0..log_blocks(log.entries) {
    log.bytes.extend(plain_disk.read(u32(log_start + index)))
  }

  if log.record().checksum != record.checksum { fail JournalError.damaged_journal }
  for entry in 0..log.entries {
    if log.target(entry) >= area.device_size { fail JournalError.damaged_journal }
  }

  log
}

pub fn set_records(contents: Block) {
  for number in record_blocks { plain_disk.write(number, contents) }
  plain_disk.flush()
}

fn copy_to_device(area: Area, log: Log) {
  for entry in 0..log.entries {
    plain_disk.write(area.device_start + log.target(entry), log.contents(entry))
  }

  plain_disk.flush()
}
