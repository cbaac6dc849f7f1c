// A small file system. Its operations gather in one pending transaction, which `commit` passes
// to the guard. These are the calls that a user makes, and the modules in fs/ do their work.
//
// An operation that fails leaves the pending transaction as it was.

pub module

import ./commitguard { Guard, Refused, Report }
import ./device { Device, DiskError }
import ./directories { Entry }
import ./draft { Draft, Finished }
import ./file_error { FileError }
import ./fs/contents
import ./fs/formatting
import ./fs/names
import ./fs/namespace
import ./inodes { Inode }
import ./layout { InodeNumber, Layout, LayoutError, read_commit_count }

// A device may have several mounts. A commit puts the others' pending operations out of date.
pub unique type FileSystem {
  // The pending transaction, and raw edits to it.
  pub draft: Draft,
  guard: Guard,
  wipes: Bool,
}

// Makes an empty volume that fills the device, and destroys whatever was there. It doesn't go
// through the guard, which would have no consistent volume to start from.
pub fn format(inode_count: u32) fails LayoutError | FileError | DiskError uses Device {
  formatting.write_empty_volume(Layout.new(Device.block_count(), inode_count))
}

// With `wipes`, each commit also zeroes the blocks that it frees, and the free ones that it writes.
pub fn mount(wipes: Bool = false) -> FileSystem fails LayoutError | DiskError
    uses Device.read, Device.block_count {
  guard = Guard.open()
  FileSystem { draft: Draft.new(guard.layout), guard, wipes }
}

// Passes the pending transaction to the guard. Whatever happens, a new one begins, so after a
// refusal the file system carries on from what's on the disk.
pub fn FileSystem.commit(edit self) fails Refused | DiskError uses Device.read, Device.commit {
  claim never uses Device.commit except [Guard.commit, Guard.commit_and_wipe]
  claim if not @wipes { Guard.commit_and_wipe never called }
  claim if @wipes and succeeds { Guard.commit_and_wipe returned _ }
  claim @draft.pending.blocks.is_empty()

  // This comes before anything that can fail, so that no failure leaves operations pending.
  Finished { transaction, since: began, reads } = @draft.finish()

  // Blocks that were put straight into `pending` have no `since`, but their commit still counts.
  since = began else read_commit_count()
  if @wipes {
    @guard.commit_and_wipe(transaction, since, reads)
  } else {
    @guard.commit(transaction, since, reads)
  }
}

// Asks the guard about the pending transaction, without committing it.
pub fn FileSystem.check(self) -> Report fails DiskError uses Device.read {
  @guard.check(@draft.pending, @draft.since, @draft.reads)
}

// Forgets every operation since the last commit.
pub fn FileSystem.abort(edit self) { _ = @draft.take_pending() }

pub fn FileSystem.create_file(edit self, path: Str) fails FileError | DiskError uses Device.read {
  @draft.all_or_nothing((edit draft) => namespace.create(edit draft, path, :file))
}

pub fn FileSystem.make_directory(edit self, path: Str) fails FileError | DiskError
    uses Device.read {
  @draft.all_or_nothing((edit draft) => namespace.create(edit draft, path, :directory))
}

// Gives a file another name.
pub fn FileSystem.link(edit self, path: Str, new_path: Str) fails FileError | DiskError
    uses Device.read {
  @draft.all_or_nothing((edit draft) => namespace.link(edit draft, path, new_path))
}

// Removes a file's name, or an empty directory. A file is freed along with its last name.
pub fn FileSystem.remove(edit self, path: Str) fails FileError | DiskError uses Device.read {
  @draft.all_or_nothing((edit draft) => namespace.remove(edit draft, path))
}

// Moves a file or a directory. A file may take the place of another file.
pub fn FileSystem.rename(edit self, path: Str, new_path: Str) fails FileError | DiskError
    uses Device.read {
  @draft.all_or_nothing((edit draft) => namespace.rename(edit draft, path, new_path))
}

// Writes bytes into a file. Writing past its end leaves a hole, which takes no blocks.
pub fn FileSystem.write(edit self, path: Str, offset: Size, bytes: [u8]) fails FileError | DiskError
    uses Device.read {
  @draft.all_or_nothing((edit draft) => {
    file = names.file_at(edit draft, path)
    contents.write(edit draft, file, offset, bytes)
  })
}

pub fn FileSystem.resize(edit self, path: Str, size: Size) fails FileError | DiskError
    uses Device.read {
  @draft.all_or_nothing((edit draft) => {
    file = names.file_at(edit draft, path)
    contents.resize(edit draft, file, size)
  })
}

// Exchanges two files' contents. Their blocks change hands, and none is copied.
pub fn FileSystem.exchange(edit self, path: Str, other_path: Str) fails FileError | DiskError
    uses Device.read {
  @draft.all_or_nothing((edit draft) => {
    file = names.file_at(edit draft, path)
    other_file = names.file_at(edit draft, other_path)
    contents.exchange(edit draft, file, other_file)
  })
}

// Returns fewer bytes than `count` only if the file ends first.
pub fn FileSystem.read(self, path: Str, offset: Size, count: Size) -> List<u8>
    fails FileError | DiskError uses Device.read {
  var source = @draft.unkept()
  file = names.file_at(edit source, path)
  contents.read(edit source, file, offset, count)
}

// Returns a directory's entries, sorted by name.
pub fn FileSystem.list(self, path: Str) -> List<Entry> fails FileError | DiskError
    uses Device.read {
  var source = @draft.unkept()
  directory = names.directory_at(edit source, names.split_path(path))
  var found = names.entries(edit source, directory)
  found.sort_by(entry => entry.name[..])
  found
}

pub fn FileSystem.stat(self, path: Str) -> (InodeNumber, Inode) fails FileError | DiskError
    uses Device.read {
  var source = @draft.unkept()
  number = names.resolve(edit source, names.split_path(path)).inode
  (number, @draft.inode(number))
}
