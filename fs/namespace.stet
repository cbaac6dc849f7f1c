// The operations on names. Each keeps a directory's entries and its inodes' link counts in step.

import ../directories { Entry }
import ../draft { Draft }
import ../file_error { FileError }
import ../inodes { Inode, Kind }
import ../layout { InodeNumber }
import ./contents
import ./names

pub fn create(edit draft: Draft, path: Str, kind: Kind) {
  (directory, name) = vacancy(edit draft, path)
  parent = if kind == :directory { directory } else { 0 }
  number = draft.allocate_inode(Inode { kind, links: 1, parent })
  names.insert(edit draft, directory, Entry { name, inode: number, kind })
}

pub fn remove(edit draft: Draft, path: Str) {
  (directory, name) = names.locate(edit draft, path)
  unlink(edit draft, directory, name)
}

pub fn link(edit draft: Draft, path: Str, new_path: Str) {
  number = names.file_at(edit draft, path)
  (directory, name) = vacancy(edit draft, new_path)
  var inode = draft.kept_inode(number)
  inode.links = inode.links.checked_add(1) else fail FileError.too_many_links
  draft.set_inode(number, inode)
  names.insert(edit draft, directory, Entry { name, inode: number, kind: :file })
}

pub fn rename(edit draft: Draft, path: Str, new_path: Str) {
  (from, name) = names.locate(edit draft, path)
  entry = names.find(edit draft, from, name) else fail FileError.not_found
  (to, new_name) = names.locate(edit draft, new_path)
  if from == to and name == new_name { return }
  if names.split_path(new_path).starts_with(names.split_path(path)) { fail FileError.into_itself }
  if names.find(edit draft, to, new_name) is some(replaced) {
    if entry.kind != :file or replaced.kind != :file { fail FileError.exists }
    unlink(edit draft, to, new_name)
  }

  _ = names.remove(edit draft, from, name)
  names.insert(edit draft, to, Entry { ..entry, name: new_name })
  if entry.kind == :directory {
    draft.set_inode(entry.inode, Inode { ..draft.kept_inode(entry.inode), parent: to })
  }
}

// Locates a path that isn't taken yet.
fn vacancy(edit draft: Draft, path: Str) -> (InodeNumber, Text) {
  (directory, name) = names.locate(edit draft, path)
  if names.find(edit draft, directory, name) is not none { fail FileError.exists }
  (directory, name)
}

// Takes a name away, and frees its inode if that was the last one.
fn unlink(edit draft: Draft, directory: InodeNumber, name: Str) {
  entry = names.remove(edit draft, directory, name)
  if entry.kind == :directory and not names.entries(edit draft, entry.inode).is_empty() {
    fail FileError.not_empty
  }

  var inode = draft.kept_inode(entry.inode)
  if inode.links > 1 {
    draft.set_inode(entry.inode, Inode { ..inode, links: inode.links - 1 })
  } else {
    contents.free_from(edit draft, entry.inode, edit inode, 0)
    draft.free_inode(entry.inode)
  }
}
