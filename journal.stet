// Makes a plain disk into a device, whose commits are whole or absent after a power cut.

pub module

import ./device { BlockNumber, Device, Transaction, zero_block }
import ./journal/area { Area, decode_label, encode_label, label_block, least_room }
import ./journal/placement { place }
import ./journal/stages { nothing_has_failed, recover, set_records, write_commit }
import ./journal_error { JournalError }
import ./plain_disk { PlainDisk }

// Gives the disk an empty journal, and destroys whatever it held. `room` is how many blocks one
// commit may overwrite.
pub fn prepare(room: Int) fails JournalError
    uses PlainDisk.block_count, PlainDisk.write, PlainDisk.flush {
  claim (fails JournalError.room_too_small) == (room < 16)
  claim if fails JournalError.room_too_small | JournalError.room_too_large { leaves_disk_alone() }

  if room < least_room { fail JournalError.room_too_small }
  blocks = u32.of(room) else fail JournalError.room_too_large
  area = Area.fit(blocks, PlainDisk.block_count()) else fail JournalError.room_too_large

  // The label is cleared first and written last, so half a journal can't be opened.
  plain_disk.write(label_block, zero_block)
  plain_disk.flush()
  plain_disk.write(area.device_start, zero_block)
  set_records(zero_block)
  plain_disk.write(label_block, encode_label(area.room))
  plain_disk.flush()
}

// Finishes or forgets a commit that was cut short, and returns the device that's made of the blocks
// that the journal doesn't take. A disk may be open only once at a time.
pub fn open() -> Journal fails JournalError uses PlainDisk {
  claim if fails JournalError.no_journal | JournalError.damaged_journal { leaves_disk_alone() }

  disk_size = PlainDisk.block_count()
  if disk_size == 0 { fail JournalError.no_journal }
  room = decode_label(plain_disk.read(label_block)) else fail JournalError.no_journal
  area = Area.fit(room, disk_size) else fail JournalError.damaged_journal
  recover(area)
  Journal { area, state: State {} }
}

spec fn leaves_disk_alone() -> Bool {
  PlainDisk.write never called and PlainDisk.flush never called
}

// Provide it inside the `with` of the disk that it was opened on.
pub unique type Journal { area: Area, pub state: State }

// Tasks can only share a provider that changes if it never waits. So a journal comes in two parts:
// the state, which changes, and the store, which waits for the disk.
pub Journal is Device {
  with Status = edit @state
  with Device = Store { area: @area }
}

// Once a commit has stopped partway, only recovery can say what the device holds.
port Status {
  is_halted() readonly -> Bool
  halt()
}

pub locked type State { is_halted: Bool = false }

State is Status {
  fn is_halted(self) -> Bool { @is_halted }
  fn halt(edit self) { @is_halted = true }
}

// Halts the journal however the commit is stopped, even by a panic in the disk's code.
unique type Unfinished {} cleanup Status.halt()

type Store { area: Area }

Store is Device {
  fn block_count(self) -> u32 { @area.device_size }

  fn read(self, number: BlockNumber) -> Device.read {
    if Status.is_halted() or number >= @area.device_size { return :failed }
    match PlainDisk.read(@area.device_start + number) {
      :ok(contents) => :ok(contents)
      :failed | :malformed => :failed
      :timed_out | :canceled => :canceled
    }
  }

  fn commit(self, transaction: Transaction) -> Device.commit {
    claim if result is :no_room(_, _) or transaction.blocks.is_empty() { leaves_disk_alone() }
    claim (result is :no_room(_, _))
      == (last place returned placed and placed.logged.size > @area.room)
    claim if result is :no_room(needed, room) {
      room == @area.room and last place returned placed and needed == placed.logged.size
    }

    claim before write_commit(area, written, chosen) {
      last place(_, asked) returned placed
        and identical((area, written, asked, chosen), (@area, transaction, transaction, placed))
    }

    claim PlainDisk.flush.calls.size <= 4

    // It's confirmed only if it went through every stage, and any failure on the way halts it.
    claim if result == :done and not transaction.blocks.is_empty() {
      PlainDisk.flush.calls.size == 4 and nothing_has_failed()
    }

    claim nothing_has_failed() or (result == :failed and Status.halt called)
    claim if Status.is_halted returned true { result == :failed and leaves_disk_alone() }

    if Status.is_halted() { return :failed }
    if transaction.blocks.any((number, _) => number >= @area.device_size) { return :failed }
    if transaction.blocks.is_empty() { return :done }
    placement = place(@area, transaction) catch _ { return :failed }
    if placement.logged.size > @area.room { return :no_room(placement.logged.size, @area.room) }

    unfinished = Unfinished {}
    write_commit(@area, transaction, placement) catch _ { return :failed }
    unfinished.cancel_cleanup()
    :done
  }
}
