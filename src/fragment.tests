const pulse = Reading { channel: 1, charge: 2, time: 3 }

test "the format, worked by hand" {
  expect Fragment.encode(5, 0x0102, :little, [pulse])
    == [0x7a, 0xda, 5, 0, 2, 1, 0, 0, 1, 0, 0, 0, 1, 0, 2, 0, 3, 0, 0, 0]
  expect Fragment.encode(5, 0x0102, :big, [pulse])
    == [0xda, 0x7a, 0, 5, 0, 0, 1, 2, 0, 0, 0, 1, 0, 1, 0, 2, 0, 0, 0, 3]
}

test "the stamped format, worked by hand" {
  little = Fragment.encode(5, 0x0102, :little, [pulse], stamp: 0x0102_0304_0506_0708)
  expect little[..12] == [0x7b, 0xda, 5, 0, 2, 1, 0, 0, 1, 0, 0, 0]
  expect little[12..] == [8, 7, 6, 5, 4, 3, 2, 1, 1, 0, 2, 0, 3, 0, 0, 0]

  big = Fragment.encode(5, 0x0102, :big, [pulse], stamp: 0x0102_0304_0506_0708)
  expect big[..12] == [0xda, 0x7b, 0, 5, 0, 0, 1, 2, 0, 0, 0, 1]
  expect big[12..] == [1, 2, 3, 4, 5, 6, 7, 8, 0, 1, 0, 2, 0, 0, 0, 3]
}

test "parsing undoes encoding" (
  board: u16,
  counter: u32,
  order: ByteOrder,
  sent: List<Reading>,
  stamp: u64?,
) {
  bytes = Fragment.encode(board, counter, order, sent, stamp)
  fragment = Fragment.parse(bytes)
  expect fragment.board == board and fragment.counter == counter and fragment.stamp == stamp
  expect fragment.readings.order == order and fragment.readings.list() == sent
}

test "a fragment of the wrong length is rejected" {
  stamp: u64? = each(none, 7)
  bytes = Fragment.encode(5, 9, each(ByteOrder.all), [pulse, pulse], stamp)
  for size in 0..bytes.size { expect Fragment.parse(bytes[..size]) fails :truncated }
  for extra in [1, 8] {
    expect Fragment.parse(bytes + List.filled(extra, u8(0))) fails :trailing_bytes
  }
}

test "a huge count doesn't overflow" {
  expect Fragment.parse([0xda, 0x7a, 0, 0, 0, 0, 0, 0, 255, 255, 255, 255]) fails :truncated
}

test "a byte order is never assumed" {
  expect Fragment.parse([u8(0); 12]) fails :no_byte_order_mark
}

test "a damaged mark can't turn a reading into a stamp, or a stamp into a reading" {
  var lit = Fragment.encode(5, 9, :big, [pulse]), dark = Fragment.encode(5, 9, :big, [], stamp: 7)
  swap(edit lit[1], edit dark[1])
  expect Fragment.parse(lit) fails :truncated
  expect Fragment.parse(dark) fails :trailing_bytes
}
