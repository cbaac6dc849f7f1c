// Makes a plain disk into a device, whose commits are whole or absent after a power cut.

pub module

import ./device { BlockNumber, Device, Transaction, zero_block }
import ./journal/area { Area, decode_label, encode_label, label_block, least_room }
import ./journal/stages { recover, set_records, write_commit }
import ./journal_error { JournalError }
import ./plain_disk { PlainDisk }

// Gives the disk an empty journal, and destroys whatever it held. `room` is how many blocks one
// commit may overwrite.
pub fn prepare(room: Int) fails JournalError
    uses PlainDisk.block_count, PlainDisk.write, PlainDisk.flush {
  if room < least_room { fail JournalError.room_too_small }
  blocks = u32.of(room) else fail JournalError.room_too_large
  area = Area.fit(blocks, PlainDisk.block_count()) else fail JournalError.room_too_large

  // The label is cleared first and written last, so half a journal can't be opened.
  plain_disk.write(label_block, zero_block)
  plain_disk.flush()
  plain_disk.write(area.device_start, zero_block)
  set_records(zero_block)
  plain_disk.write(label_block, encode_label(area.room))
  plain_disk.flush()
}

// Finishes or forgets a commit that was cut short, and returns the device that's made of the blocks
// that the journal doesn't take. A disk may be open only once at a time.
pub fn open() -> Journal fails JournalError uses PlainDisk {
  disk_size = PlainDisk.block_count()
  if disk_size == 0 { fail JournalError.no_journal }
  room = decode_label(plain_disk.read(label_block)) else fail JournalError.no_journal
  area = Area.fit(room, disk_size) else fail JournalError.damaged_journal
  recover(area)
  Journal { area }
}

// Provide it inside the `with` of the disk that it was opened on.
pub unique type Journal { area: Area }

pub Journal is Device {
  fn block_count(self) -> u32 { @area.device_size }

  fn read(self, number: BlockNumber) -> Device.read uses plain_disk.PlainDisk {
    if number >= @area.device_size { return :failed }
    match PlainDisk.read(@area.device_start + number) {
      :ok(contents) => :ok(contents)
      :failed | :malformed => :failed
      :timed_out | :canceled => :canceled
    }
  }

  fn commit(self, transaction: Transaction) -> Device.commit uses plain_disk.PlainDisk {
    if transaction.blocks.any((number, _) => number >= @area.device_size) { return :failed }
    if transaction.blocks.is_empty() { return :done }
    if transaction.blocks.size > @area.room { return :no_room(transaction.blocks.size, @area.room) }
    write_commit(@area, transaction) catch _ { return :failed }
    :done
  }
}
