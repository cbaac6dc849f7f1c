fn filled(byte: u8) -> Block { [byte; block_size] }

test "a memory disk holds the last write of a block" with Device = MemoryDisk.new(4) {
  var transaction = Transaction {}
  transaction.write(3, filled(1))
  transaction.write(3, filled(2))
  expect Device.commit(transaction) == :done
  expect read_block(3) == filled(2) and read_block(2) == zero_block

  transaction.write(3, zero_block)
  expect Device.commit(transaction) == :done
  expect read_block(3) == zero_block and Device.blocks.is_empty()
}

test "a commit that runs off the disk stores nothing" with Device = MemoryDisk.new(4) {
  var transaction = Transaction {}
  transaction.write(1, filled(1))
  transaction.write(4, filled(1))
  expect Device.commit(transaction) == :failed
  expect read_block(1) == zero_block
  expect read_block(4) fails :read_failed(4)
}
