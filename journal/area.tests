import codec

test "a label and a record read back, and neither passes for the other" (
  room: u32,
  record: Record,
) {
  expect decode_label(encode_label(room)) == room and Record.decode(record.encode()) == record
  expect decode_label(record.encode()) is none and Record.decode(encode_label(room)) is none
}

test "a label or a record with a changed byte is no longer one" {
  at = each(0..block_size)
  var label = encode_label(16), record = Record { entries: 7, checksum: 99 }.encode()
  label[at] ^= 1
  record[at] ^= 1
  expect decode_label(label) is none and Record.decode(record) is none
}

test "a label and a record from before there were versions read as they did" {
  var label = zero_block, record = zero_block
  label[..28].copy_from(bytes_of("43474a4f55524e311000000000000000000000008bd7be3214c9ec14"))
  record[..28].copy_from(bytes_of("4347434f4d4d4954070000006300000000000000a443e88f9799c4ec"))
  expect decode_label(label) == 16 and Record.decode(record) == Record { entries: 7, checksum: 99 }
}

fn bytes_of(hex: Str) -> List<u8> { codec.from_hex(hex) else panic("that isn't hex") }

expect decode_label(zero_block) is none and Record.decode(zero_block) is none

test "a log gives back its entries in order, and fits the area that has room for them" {
  count = each(0, 1, 16, 255, 256, 257)
  var transaction = Transaction {}
  numbers = List.filled_by(count, n => u32(0xffff_fffe - 3 * n))
  for number in numbers { transaction.write(number, [u8.wrap(number); block_size]) }

  log = Log.of(numbers, transaction)
  for entry, number in numbers {
    expect log.target(entry) == number and log.contents(entry) == transaction.blocks[number]
  }

  expect Area.fit(u32(count), 1000)?.device_start == log_start + log.bytes.size / block_size
}

test "the journal leaves the device at least one block" {
  expect Area.fit(16, 20) is none and Area.fit(16, 21)?.device_size == 1
  expect Area.fit(0xffff_ffff, 0xffff_ffff) is none
}
