// The names in directories, and the paths that are made of them.

import ../device { BlockNumber, DiskError }
import ../directories {
  Entry, buckets_for, count_named, decode_bucket, is_valid_name, max_name_size, with_entry,
  without_entry,
}
import ../draft { Draft, Source }
import ../file_error { FileError }
import ../layout { InodeNumber, root }
import ./contents { all_blocks, ensure_block, find_block }

// Every path starts at the root, and extra slashes mean nothing.
pub fn split_path(path: Str) -> List<Str> {
  names = path.split('/').filter(name => not name.is_empty())
  if not names.all(is_valid_name) { fail FileError.invalid_path }
  names
}

// Returns the entry that these names lead to. The root's has an empty name.
pub fn resolve(edit source: any Source, names: [Str]) -> Entry {
  var entry = Entry { name: "", inode: root, kind: :directory }
  for name in names {
    if entry.kind != :directory { fail FileError.not_a_directory }
    entry = find(edit source, entry.inode, name) else fail FileError.not_found
  }

  entry
}

pub fn directory_at(edit source: any Source, names: [Str]) -> InodeNumber {
  entry = resolve(edit source, names)
  if entry.kind != :directory { fail FileError.not_a_directory }
  entry.inode
}

pub fn file_at(edit source: any Source, path: Str) -> InodeNumber {
  entry = resolve(edit source, split_path(path))
  if entry.kind != :file { fail FileError.is_a_directory }
  entry.inode
}

// Returns the directory that a path's last name belongs in, and that name.
pub fn locate(edit draft: Draft, path: Str) -> (InodeNumber, Text) {
  claim if succeeds { result.1.size <= max_name_size }

  names = split_path(path)
  name = names.last() else fail FileError.invalid_path
  (directory_at(edit draft, names[..names.size - 1]), name)
}

pub fn find(edit source: any Source, directory: InodeNumber, name: Str) -> Entry? {
  (try search(edit source, directory, name)).1
}

fn search(edit source: any Source, directory: InodeNumber, name: Str) -> (BlockNumber, Entry)? {
  inode = source.fetch_inode(directory)
  for index in buckets_for(name) {
    block = find_block(edit source, directory, inode, index) else continue
    bucket = source.fetch_block(block)
    count = count_named(bucket, name) catch _ { fail DiskError.damaged(block) }
    if count == 0 { continue }
    stored = decode_bucket(bucket) catch _ { fail DiskError.damaged(block) }
    if stored.first_where(entry => entry.name == name) is some(found) {
      return (block, found.entry())
    }
  }

  none
}

pub fn entries(edit source: any Source, directory: InodeNumber) -> List<Entry> {
  inode = source.fetch_inode(directory)
  var found = List<Entry>()
  for (owner, block) in all_blocks(edit source, directory, inode) {
    if owner.level > 0 { continue }
    bucket = source.fetch_block(block)
    stored = decode_bucket(bucket) catch _ { fail DiskError.damaged(block) }
    for entry in stored { found.push(entry.entry()) }
  }

  found
}

// Puts an entry in the first of its buckets that has room. Link counts are left to the caller.
pub fn insert(edit draft: Draft, directory: InodeNumber, entry: Entry) {
  var inode = draft.kept_inode(directory)
  pointers = inode.pointers
  for index in buckets_for(entry.name) {
    block = ensure_block(edit draft, directory, edit inode, index)
    bucket = draft.kept_block(block)
    longer = with_entry(bucket, entry) catch _ { fail DiskError.damaged(block) }
    draft.set_block(block, longer else continue)
    if inode.pointers != pointers { draft.set_inode(directory, inode) }
    return
  }

  fail FileError.buckets_full
}

// Takes an entry out. Link counts are left to the caller, and the directory keeps an empty bucket.
pub fn remove(edit draft: Draft, directory: InodeNumber, name: Str) -> Entry {
  (block, entry) = search(edit draft, directory, name) else fail FileError.not_found
  bucket = draft.kept_block(block)
  shorter = without_entry(bucket, name) catch _ { fail DiskError.damaged(block) }

  // Another mount's commit may have taken the name since the search.
  draft.set_block(block, shorter else fail FileError.not_found)
  entry
}
