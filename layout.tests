import ./device { MemoryDisk, Transaction }

test "the regions follow one another" {
  layout = Layout.new(200, 20)
  expect [0, 1, 2, 3, 4, 5, 6, 7, 199, 200].map(block => layout.region(u32(block))) == [
    :superblock,
    :table(:inode_bitmap, 0),
    :table(:block_bitmap, 0),
    :table(:owners, 0),
    :table(:owners, 128),
    :table(:inodes, 0),
    :table(:inodes, 16),
    :data_area,
    :data_area,
    :outside,
  ]
}

test "the largest volume's last entries are inside their tables" {
  last: u32 = 0xffff_ffff
  layout = Layout.new(last, last)
  table = each(Table.all)
  spot = layout.spot(table, last)
  expect layout.region(spot.block) is :table(found, first)
    and found == table
    and first + (spot.at * 8 + spot.mask.trailing_zeros()) / table.entry_bits == last
}

test "a volume needs an inode and a data block" {
  expect Layout.new(100, 0) fails :too_small
  expect Layout.new(5, 1) fails :too_small
  expect Layout.new(6, 1).data_start == 5
}

test "a superblock reads back, if its volume fits the device" with Device = MemoryDisk.new(100) {
  expect Layout.load() fails LayoutError.not_a_volume

  var transaction = Transaction {}
  transaction.write(0, Layout.new(100, 9).superblock())
  expect Device.commit(transaction) == :done
  expect Layout.load() == Layout.new(100, 9)

  transaction.write(0, Layout.new(101, 9).superblock())
  expect Device.commit(transaction) == :done
  expect Layout.load() fails LayoutError.not_a_volume
}

test "a superblock reads back after any number of commits" (commits: u64)
    with Device = MemoryDisk.new(100) {
  var transaction = Transaction {}
  transaction.write(0, Layout.new(100, 9).superblock(commits))
  expect Device.commit(transaction) == :done
  expect Layout.load() == Layout.new(100, 9) and read_commit_count() == commits
}

test "a superblock with a wrong byte isn't a volume's" with Device = MemoryDisk.new(100) {
  var block = Layout.new(100, 9).superblock(), transaction = Transaction {}
  block[each(0, 7, 24, block_size - 1)] ^= 1
  transaction.write(0, block)
  expect Device.commit(transaction) == :done
  expect Layout.load() fails LayoutError.not_a_volume
}
