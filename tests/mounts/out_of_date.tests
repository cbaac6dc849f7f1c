// When one mount's commit puts another's transaction out of date, and when it doesn't.

import ../../commitguard { Guard, Refused }
import ../../device {
  Device, DiskError, MemoryDisk, Transaction, block_size, read_block, zero_block,
}
import ../../file_error { FileError }
import ../../filesystem { FileSystem }
import ../../inodes { Inode, Owner }
import ../../layout { read_commit_count }
import ../../reads { Reads }
import ../helpers/devices { Failing }
import ../helpers/volumes { add_file, out_of_date, stored_files, volume_with }

with Device = MemoryDisk.new(1000)

fn two_mounts() -> (FileSystem, FileSystem) {
  filesystem.format(100)
  (filesystem.mount(), filesystem.mount())
}

// A check fails and keeps the transaction. Then a commit fails, drops it, and stores nothing.
fn expect_out_of_date(edit volume: FileSystem) {
  (pending, stored) = (copy volume.draft.pending, copy Device.blocks)
  expect volume.check() fails problem and "{problem}" == out_of_date
  expect volume.draft.pending == pending
  expect volume.commit() fails problem and "{problem}" == out_of_date
  expect volume.draft.pending.blocks.is_empty() and Device.blocks == stored
}

test "a file that one mount committed doesn't vanish when another commits" {
  var (a, b) = two_mounts()
  add_file(edit a, "/a", "one")
  add_file(edit b, "/b", "two")
  a.commit()
  expect_out_of_date(edit b)
  expect stored_files() == ["a=one"]

  add_file(edit b, "/b", "two")
  b.commit()
  expect stored_files() == ["a=one", "b=two"]
}

test "bytes for a file that another mount removed don't turn up in its new file" {
  var (a, b) = two_mounts()
  add_file(edit a, "/notes", "old")
  a.commit()

  ledger = each("100", "old")
  b.write("/notes", 0, "new")
  a.remove("/notes")
  add_file(edit a, "/ledger", ledger)
  a.commit()
  expect_out_of_date(edit b)
  expect stored_files() == ["ledger={ledger}"]
}

test "a committed write isn't undone by another mount's write to the same block" {
  var (a, b) = two_mounts()
  add_file(edit a, "/log", "....")
  a.commit()

  a.write("/log", 0, "AA")
  b.write("/log", 2, "BB")
  a.commit()
  expect_out_of_date(edit b)
  expect stored_files() == ["log=AA.."]

  b.write("/log", 2, "BB")
  b.commit()
  expect stored_files() == ["log=AABB"]
}

test "mounts can take turns, whatever they've read or failed to do" {
  var (a, b) = two_mounts()
  expect b.list("/").is_empty()
  expect b.remove("/none") fails FileError.not_found
  a.create_file("/a")
  a.commit()
  b.create_file("/b")
  b.commit()
  a.create_file("/c")
  a.commit()
  expect stored_files() == ["a=", "b=", "c="]
}

test "a refused commit, or a commit of nothing, puts nobody out of date" {
  var (a, b) = two_mounts()
  add_file(edit a, "/a", "one")
  a.commit()

  b.create_file("/b")
  a.draft.free_block(a.stat("/a").1.pointers[0])
  expect a.commit() fails Refused { .. }
  a.commit()
  b.commit()
  expect stored_files() == ["a=one", "b="]
}

test "a transaction is out of date if what it only read has changed, or has changed back" {
  var (a, b) = two_mounts()
  add_file(edit a, "/rate", "1")
  a.commit()

  b.create_file("/copy")
  a.write("/rate", 0, "2")
  a.commit()
  b.write("/copy", 0, b.read("/rate", 0, 1))
  if each(false, true) {
    a.write("/rate", 0, "1")
    a.commit()
  }

  expect_out_of_date(edit b)
}

test "a raw edit begins a transaction too" {
  var (a, b) = two_mounts()
  add_file(edit a, "/a", "one")
  a.commit()

  (number, inode) = b.stat("/a")
  block = inode.pointers[0]
  match each(0..9) {
    0 => b.draft.set_block(block, zero_block)
    1 => b.draft.patch(block, 0, "two")
    2 => b.draft.set_inode(number, Inode { ..inode, size: 2 })
    3 => b.draft.set_owner(block, none)
    4 => b.draft.set_bit(:block_bitmap, block, false)
    5 => _ = b.draft.allocate_block(Owner.in_inode(number, :file, 1))
    6 => b.draft.free_block(block)
    7 => _ = b.draft.allocate_inode(inode)
    else => b.draft.free_inode(number)
  }

  a.remove("/a")
  a.commit()
  expect_out_of_date(edit b)
}

test "a mount that's left with nothing pending is never out of date" {
  var (a, b) = two_mounts()
  match each(0..4) {
    0 => {
      b.create_file("/dropped")
      b.abort()
    }
    1 => {
      b.create_file("/dropped")
      b.draft.roll_back()
    }
    2 => expect b.draft.patch(1000, 0, "off the disk") fails DiskError.read_failed(1000)
    else => {
      add_file(edit b, "/full", "")
      b.commit()
      expect b.write("/full", 0, List.filled(1000 * block_size, u8(1))) fails FileError.no_blocks
    }
  }

  a.create_file("/a")
  a.commit()
  expect b.check().violations.is_empty()
  if each(false, true) { b.commit() }
  b.create_file("/b")
  b.commit()
  expect stored_files()[..2] == ["a=", "b="]
}

test "a commit of blocks that were put straight into the transaction counts too" {
  var (a, b) = two_mounts()
  add_file(edit a, "/a", "one")
  a.commit()

  b.write("/a", 0, "two")
  a.draft.pending.write(a.stat("/a").1.pointers[0], ['x'; block_size])
  a.commit()
  expect_out_of_date(edit b)
  expect stored_files() == ["a=xxx"]
}

test "a lone mount carries on after a commit that wasn't confirmed, stored or not" {
  var (volume, _) = two_mounts()
  volume.create_file("/a")
  is_stored = each(false, true)
  Device.commit.answer_next(:failed)
  expect volume.commit() fails DiskError.commit_failed
  if is_stored {
    unconfirmed = Device.commit.calls.last()?.args.transaction else panic("it was just called")
    expect Device.commit(unconfirmed) == :done
  }

  volume.create_file("/b")
  volume.commit()
  expect stored_files() == if is_stored { ["a=", "b="] } else { ["b="] }
}

test "a bug that overwrites the count of commits is refused" {
  var (volume, _) = two_mounts()
  volume.create_file("/a")
  volume.commit()
  volume.draft.set_block(0, volume.draft.layout.superblock(each(0, 2, 99)))
  expect volume.commit() fails Refused(refused)
    and refused.violations == [:block(0, :superblock_changed)]
}

test "a volume with zeros where the count of commits is, as older ones have, mounts" {
  var (a, _) = two_mounts()
  add_file(edit a, "/a", "one")
  a.commit()

  var older = Transaction {}, superblock = zero_block
  superblock[..16].copy_from(concat(["CGUARD01", u32(1000).le_bytes(), u32(100).le_bytes()]))
  older.write(0, superblock)
  expect Device.commit(older) == :done

  var b = filesystem.mount()
  add_file(edit b, "/b", "two")
  b.commit()
  expect stored_files() == ["a=one", "b=two"]
}

test "a caller of the guard takes part by saying when its transaction began" {
  var (a, b) = two_mounts(), guard = Guard.open()
  since = read_commit_count()
  a.create_file("/a")
  b.create_file("/b")
  transaction = a.draft.take_pending()
  guard.commit(transaction, since)
  expect_out_of_date(edit b)
  expect guard.commit(transaction, since) fails DiskError.out_of_date

  // Without that, the device gets just what the caller gave.
  guard.commit(transaction)
  expect Device.commit.calls.last()?.args.transaction == transaction
}

test "a format doesn't let a transaction from before it undo a commit after it" {
  var (a, b) = two_mounts()
  for number in 0..each(0..4) {
    a.create_file("/before{number}")
    a.commit()
  }

  add_file(edit b, "/b", "two")
  if each(false, true) {
    with Device = Failing { commits_before: 1 } {
      expect filesystem.format(100) fails DiskError.commit_failed
    }
  }

  filesystem.format(100)
  for number in 0..each(0..4) {
    a.create_file("/after{number}")
    a.commit()
  }

  expect_out_of_date(edit b)
}

test "a caller of the guard can give it the blocks that it read, too" {
  var (a, _) = two_mounts(), guard = Guard.open(), reads = Reads.new()
  add_file(edit a, "/a", "one")
  a.commit()

  block = a.stat("/a").1.pointers[0]
  var longer = Transaction {}, contents = reads.read(block)
  contents[3] = '!'
  longer.write(block, contents)
  expect guard.check(longer, reads: reads).violations.is_empty()

  // This doesn't move the count of commits.
  a.write("/a", 0, "two")
  guard.commit(a.draft.take_pending())
  expect guard.commit(longer, read_commit_count(), reads) fails DiskError.out_of_date
  expect stored_files() == ["a=two"]
}

test "a block that has changed back is up to date, unless it was also read in between" {
  var volume = volume_with("/a", "one"), guard = Guard.open(), reads = Reads.new()
  var longer = Transaction {}, contents = reads.read(19)
  contents[3] = '!'
  longer.write(19, contents)

  // Neither of these commits moves the count.
  reads_between = each(false, true)
  volume.write("/a", 0, "two")
  guard.commit(volume.draft.take_pending())
  if reads_between { expect reads.read(19).starts_with("two") }
  volume.write("/a", 0, "one")
  guard.commit(volume.draft.take_pending())

  if reads_between {
    expect guard.commit(longer, read_commit_count(), reads) fails DiskError.out_of_date
  } else {
    guard.commit(longer, read_commit_count(), reads)
  }

  expect read_block(19).starts_with(if reads_between { "one\u{0}" } else { "one!" })
  expect guard.commit(Transaction {}, read_commit_count(), reads) succeeds
}
