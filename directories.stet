// Directory blocks.
//
// A directory is a sparse file of buckets, one to a block. They come in rows of 1, 4, 16 and so on,
// and a name's hash picks one bucket in each row. A name may only be in those, so finding it, or
// showing that it isn't there twice, takes a few blocks however large the directory is.

pub module

import ./device { Block, block_size, zero_block }
import ./inodes { Kind, max_file_blocks }
import ./layout { InodeNumber }

pub const max_name_size = 255

// One more row wouldn't fit in the largest file.
pub const bucket_rows = 12

const header_size = 6

// On disk: inode (4 bytes), kind (1), the name's size (1) and the name. A bucket's entries are
// packed at its start, and zeros fill the rest.
//
// The kind repeats the inode's. So an inode that changes its kind has to change all of its entries,
// which brings them into the transaction, where the guard sees them.
pub data Entry { name: Text, inode: InodeNumber, kind: Kind }

pub data MalformedBucket {}

pub fn is_valid_name(name: Str) -> Bool {
  1 <= name.size <= max_name_size
    and name != "."
    and name != ".."
    and not name.has('/')
    and not name.has(0)
}

// The blocks of a directory that may hold this name.
pub fn buckets_for(name: Str) -> [Int; bucket_rows] {
  claim result.all(index => 0 <= index < max_file_blocks)

  hash = hash_name(name)
  var buckets = [0; bucket_rows]
  for row in 0..bucket_rows {
    width = 1 << (2 * row)
    buckets[row] = (width - 1) / 3 + (hash & (width - 1))
  }

  buckets
}

// FNV-1a, with its high bits folded into the low ones that pick the buckets.
fn hash_name(name: Str) -> Int {
  var hash: u32 = 0x811c_9dc5
  for byte in name.bytes { hash = (hash ^ u32(byte)) *% 0x0100_0193 }
  hash ^ (hash >> 16)
}

// An entry that borrows its name from the bucket, and is at `start..end` in it.
pub data StoredEntry { name: Str, inode: InodeNumber, kind: Kind, start: Size, end: Size }

pub fn StoredEntry.entry(self) -> Entry { Entry { name: @name, inode: @inode, kind: @kind } }

pub fn decode_bucket(bucket: [u8]) -> List<StoredEntry> fails MalformedBucket {
  require bucket.size == block_size
  claim if succeeds { result.all(entry => entry.start <= entry.end <= block_size) }

  var entries = List<StoredEntry>(), at = 0
  while at <= block_size - header_size and bucket.load_le32(at) != 0 {
    decreases block_size - at

    kind = Kind.all.get(bucket[at + 4]) else fail MalformedBucket {}
    end = at + header_size + bucket[at + 5]
    name = bucket.slice(at + header_size, end)?.utf8() else fail MalformedBucket {}
    if kind == :free or not is_valid_name(name) { fail MalformedBucket {} }
    entries.push(StoredEntry { name, inode: bucket.load_le32(at), kind, start: at, end })
    at = end
  }

  if bucket[at..] != zero_block[at..] { fail MalformedBucket {} }
  entries
}

// Counts the entries that have this name. It's for buckets that are known to be well formed, and is
// several times as fast as decoding one, since it looks at little more than the names' sizes.
pub fn count_named(bucket: [u8], name: Str) -> Int fails MalformedBucket {
  require bucket.size == block_size

  var count = 0, at = 0
  while at <= block_size - header_size and bucket.load_le32(at) != 0 {
    decreases block_size - at

    end = at + header_size + bucket[at + 5]
    if end > block_size { fail MalformedBucket {} }
    if bucket[at + header_size..end] == name.bytes { count += 1 }
    at = end
  }

  count
}

// Returns the bucket with one more entry, or none if there's no room for it.
pub fn with_entry(bucket: Block, entry: Entry) -> Block? fails MalformedBucket {
  require entry.name.size <= max_name_size

  at = decode_bucket(bucket).last()?.end else 0
  end = at + header_size + entry.name.size
  if end > block_size { return none }

  var longer = bucket
  longer.store_le32(at, entry.inode)
  longer[at + 4] = u8(Int(entry.kind))
  longer[at + 5] = u8(entry.name.size)
  longer[at + header_size..end].copy_from(entry.name.bytes)
  longer
}

// Returns the bucket without the first entry that has this name, or none if there's no such entry.
pub fn without_entry(bucket: Block, name: Str) -> Block? fails MalformedBucket {
  found = try decode_bucket(bucket).first_where(entry => entry.name == name)
  var shorter = zero_block
  shorter[..found.start].copy_from(bucket[..found.start])
  shorter[found.start..block_size - (found.end - found.start)].copy_from(bucket[found.end..])
  shorter
}
