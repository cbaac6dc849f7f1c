// For tests whose tasks share a device: the lock that they commit under, and waits that let one
// task run in the middle of another's call.

import semaphore
import tasks

import ../../device { Block, BlockNumber, Device, DiskError, Transaction }
import ../../filesystem { FileSystem }
import ../../plain_disk { PlainDisk }

// The device can't store on a condition, so commits take turns. Operations needn't.
pub shared port Committing = semaphore.Semaphore

// Returns whether the commit succeeded. It may only fail as out of date.
pub fn commit_in_turn(edit volume: FileSystem) -> Bool {
  semaphore.with_permit(Committing, () => volume.commit()) catch DiskError.out_of_date {
    return false
  }

  true
}

// Sets one byte of /log, and tries again for as long as other commits get in first.
pub fn mark(edit volume: FileSystem, offset: Size) {
  loop {
    volume.write("/log", offset, "x")
    if commit_in_turn(edit volume) { return }
  }
}

// Lets other tasks run before each read and commit.
pub data SlowDevice { delay: Duration }

pub SlowDevice is Device {
  forward block_count

  fn read(self, number: BlockNumber) -> Device.read {
    _ = tasks.sleep(@delay)
    Device.read(number)
  }

  fn commit(self, transaction: Transaction) -> Device.commit {
    _ = tasks.sleep(@delay)
    Device.commit(transaction)
  }
}

// Lets other tasks run before each read, or before each write and flush.
pub data SlowDisk { waits_on: Access }

pub type Access = reads | writes

pub SlowDisk is PlainDisk {
  forward block_count

  fn read(self, number: BlockNumber) -> PlainDisk.read {
    if @waits_on == :reads { _ = tasks.sleep(1ms) }
    PlainDisk.read(number)
  }

  fn write(self, number: BlockNumber, contents: Block) -> PlainDisk.write {
    if @waits_on == :writes { _ = tasks.sleep(1ms) }
    PlainDisk.write(number, contents)
  }

  fn flush(self) -> PlainDisk.flush {
    if @waits_on == :writes { _ = tasks.sleep(1ms) }
    PlainDisk.flush()
  }
}
