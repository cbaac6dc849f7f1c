// Why a disk couldn't be prepared or opened.

pub module

import ./device { BlockNumber }
import ./journal/area { least_room }

// The block numbers are the plain disk's, and not the device's.
pub type JournalError =
  | room_too_small
  | room_too_large
  | no_journal
  | damaged_journal
  | disk_read_failed(BlockNumber)
  | disk_write_failed(BlockNumber)
  | disk_flush_failed

pub JournalError is Shown {
  fn text(self) -> Text {
    match self {
      :room_too_small => "a journal needs room for at least {least_room} blocks"
      :room_too_large => "the disk is too small for a journal with that much room"
      :no_journal => "the disk has no journal"
      :damaged_journal => "the journal is damaged"
      :disk_read_failed(number) => "the disk couldn't read block {number}"
      :disk_write_failed(number) => "the disk couldn't write block {number}"
      :disk_flush_failed => "the disk couldn't flush its writes"
    }
  }
}
