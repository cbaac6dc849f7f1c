// The order of a commit's writes. It has four stages, and each ends with a flush:
//
//   1. The blocks that were free are written in place, and the others to the log.
//   2. The records are written. Once either is on the disk, the commit has happened.
//   3. The log is copied to the device.
//   4. The records are cleared, so that no old record can describe the next commit's log.

import ../device { Block, BlockNumber, Transaction, zero_block }
import ../journal_error { JournalError }
import ../plain_disk { PlainDisk }
import ./area { Area, Log, Record, log_blocks, log_start, record_blocks }
import ./placement { Placement }

pub spec fn nothing_has_failed() -> Bool {
  (every PlainDisk.write(_, _) returned answer { answer == :done })
    and every PlainDisk.flush() returned answer { answer == :done }
}

pub fn write_commit(area: Area, transaction: Transaction, placement: Placement) {
  proved require placement.logged.size <= area.room
  claim succeeds == nothing_has_failed()
  claim PlainDisk.flush.calls.size <= 4 and (fails or PlainDisk.flush.calls.size == 4)

  // Each write waits until the stages before its own are safely on the disk.
  claim before PlainDisk.write(number, contents) {
    block = Int(number) - area.device_start
    nothing_has_failed() and match PlainDisk.flush.calls.size {
      0 => log_start <= number < area.device_start or placement.free.any(free => free == block)
      1 => number == 1 or number == 2
      2 => placement.logged.any(
        logged => logged == block and transaction.blocks.get(logged) == contents
      )
      3 => (number == 1 or number == 2) and contents == zero_block
      else => false
    }
  }

  for number in placement.free {
    plain_disk.write(area.device_start + number, transaction.blocks[number])
  }

  log = Log.of(placement.logged, transaction)
  for index in 0..log_blocks(log.entries) {
    plain_disk.write(u32(log_start + index), log.block(index))
  }

  plain_disk.flush()
  set_records(log.record().encode())
  copy_to_device(area, log)
  set_records(zero_block)
}

// Takes up a commit again at stage 2 if either record is whole, and otherwise at stage 4.
//
// If the last program stopped with the power on, what's read here may never have been flushed. So
// whatever the later stages rely on is written and flushed again, even where it reads as it should.
// A flush alone wouldn't do, since a real file never saves the writes of one that failed.
pub fn recover(area: Area) {
  // The device only gets the entries of a log that matched its record, once both records are
  // flushed.
  claim before PlainDisk.write(number, contents) {
    number == 1
      or number == 2
      or (nothing_has_failed()
        and PlainDisk.flush.calls.size == 2
        and last read_log returned log
        and any entry in 0..log.entries {
          number == area.device_start + log.target(entry) and contents == log.contents(entry)
        })
  }

  claim PlainDisk.read.calls.size <= 2 + log_blocks(area.room)
  claim PlainDisk.write.calls.size <= 4 + area.room

  records = [read_record(record_blocks[0]), read_record(record_blocks[1])]
  older = if records[0] is none or records[0] == records[1]?.next() { 1 } else { 0 }
  if records[older] is some(record) {
    log = read_log(area, record)

    // Once any of the log has been copied, the older record is safely on the disk, and the newer
    // may not be. A cut can tear what's being written, so the older waits until the other is safe.
    plain_disk.write(record_blocks[1 - older], record.next().encode())
    plain_disk.flush()
    plain_disk.write(record_blocks[older], record.next().next().encode())
    plain_disk.flush()
    copy_to_device(area, log)
  }

  set_records(zero_block)
}

fn read_record(number: BlockNumber) -> Record? { Record.decode(plain_disk.read(number)) }

// The log was flushed before its record was written, so if they disagree, no power cut did that.
fn read_log(area: Area, record: Record) -> Log {
  claim if succeeds {
    result.entries == record.entries and result.record().checksum == record.checksum
  }

  if record.entries > area.room { fail JournalError.damaged_journal }
  var log = Log { entries: record.entries, bytes: [] }
  for index in 0..log_blocks(log.entries) {
    log.bytes.extend(plain_disk.read(u32(log_start + index)))
  }

  if log.record().checksum != record.checksum { fail JournalError.damaged_journal }
  for entry in 0..log.entries {
    if log.target(entry) >= area.device_size { fail JournalError.damaged_journal }
  }

  log
}

pub fn set_records(contents: Block) {
  for number in record_blocks { plain_disk.write(number, contents) }
  plain_disk.flush()
}

fn copy_to_device(area: Area, log: Log) {
  for entry in 0..log.entries {
    plain_disk.write(area.device_start + log.target(entry), log.contents(entry))
  }

  plain_disk.flush()
}
