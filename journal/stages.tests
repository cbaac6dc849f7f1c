import ../simulated_disk { SimulatedDisk }

with PlainDisk = SimulatedDisk.new(100)

// Recovers a disk whose records have these versions, where none is a record that isn't whole.
// Returns the block and the version of each record that the recovery writes, in order.
fn rewrites(first: u64?, second: u64?) -> List<(BlockNumber, u64)> {
  record = Log.of([], Transaction {}).record()
  for at, found in [first, second] {
    contents = found.map(version => Record { ..record, version }.encode()) else zero_block
    plain_disk.write(record_blocks[at], contents)
  }

  earlier = PlainDisk.write.calls.size
  recover(Area.fit(16, 100) else panic("the disk has room for that"))
  PlainDisk.write.calls[earlier..].filter_map(
    call => (call.args.number, (try Record.decode(call.args.contents)).version)
  )
}

test "recovery rewrites the only whole record last, or else the older, or else the first" {
  expect rewrites(none, none) == []
  expect rewrites(5, none) == [(2, 6), (1, 7)]
  expect rewrites(none, 5) == [(1, 6), (2, 7)]
  expect rewrites(5, 6) == [(2, 6), (1, 7)]
  expect rewrites(6, 5) == [(1, 6), (2, 7)]
  expect rewrites(0, u64.max_value()) == [(1, 0), (2, 1)]
  expect rewrites(0, 0) == [(2, 1), (1, 2)]
  expect rewrites(7, 5) == [(2, 8), (1, 9)]
}
