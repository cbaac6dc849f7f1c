import ./inodes { max_file_blocks }

fn file(name: Str) -> Entry { Entry { name, inode: 7, kind: :file } }

fn bucket_of(entries: [Entry]) -> Block {
  var bucket = zero_block
  for entry in entries {
    bucket = with_entry(bucket, entry) else panic("the entries fit")
  }

  bucket
}

test "entries read back, and one can be taken from among them" {
  entries = [file("a"), Entry { name: "café", inode: 2, kind: :directory }, file("z".repeat(255))]
  bucket = bucket_of(entries)
  expect decode_bucket(bucket).map(stored => stored.entry()) == entries
  expect without_entry(bucket, "café") == bucket_of([entries[0], entries[2]])
  expect without_entry(bucket, "caf") is none
  expect count_named(bucket, "café") == 1 and count_named(bucket, "caf") == 0
}

test "a bucket can be filled to its last byte" {
  entries = ["a", "b", "c", "d"].map(letter => file(letter.repeat(250)))
  expect decode_bucket(bucket_of(entries)).size == 4
  expect with_entry(bucket_of(entries), file("e")) is none
  expect with_entry(bucket_of(entries[..3]), file("e".repeat(251))) is none
}

test "the smallest entry is found in a bucket's last bytes, whatever its inode" {
  inode: u32 = each(1, 0x100, 0x1_0000, 0x100_0000)
  last = Entry { name: "z", inode, kind: :file }
  bucket = bucket_of([250, 250, 250, 243].map(size => file("a".repeat(size))) + [last])
  expect decode_bucket(bucket).last() is some(stored)
    and stored.entry() == last
    and stored.end == block_size
  expect count_named(bucket, "z") == 1
}

test "a damaged bucket isn't decoded" {
  var bucket = bucket_of([file("ab")])
  (at, byte) = each((0, 0), (4, 0), (4, 3), (5, 0), (5, 3), (6, 47), (6, 255), (1023, 1))
  bucket[at] = u8(byte)
  expect decode_bucket(bucket) fails MalformedBucket {}
}

test "a name can't run off the end of its bucket" {
  var bucket = bucket_of(["a", "b", "c", "d"].map(letter => file(letter.repeat(250))))
  bucket[3 * 256 + 5] = 251
  expect count_named(bucket, "a") fails MalformedBucket {}
  expect decode_bucket(bucket) fails MalformedBucket {}
}

test "a name has one bucket in each row" (name: Text) {
  var first = 0, width = 1
  for bucket in buckets_for(name) {
    expect first <= bucket < first + width and bucket < max_file_blocks
    first += width
    width *= 4
  }
}

test is_valid_name {
  "..."           => true
  ""              => false
  "."             => false
  ".."            => false
  "a/b"           => false
  "a".repeat(256) => false
}
