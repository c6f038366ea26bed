const pulse = Reading { channel: 1, charge: 2, time: 3 }

test "the format, worked by hand" {
  expect Fragment.encode(5, 0x0102, :little, [pulse])
    == [0x7a, 0xda, 5, 0, 2, 1, 0, 0, 1, 0, 0, 0, 1, 0, 2, 0, 3, 0, 0, 0]
  expect Fragment.encode(5, 0x0102, :big, [pulse])
    == [0xda, 0x7a, 0, 5, 0, 0, 1, 2, 0, 0, 0, 1, 0, 1, 0, 2, 0, 0, 0, 3]
}

test "parsing undoes encoding" (board: u16, counter: u32, order: ByteOrder, sent: List<Reading>) {
  bytes = Fragment.encode(board, counter, order, sent)
  fragment = Fragment.parse(bytes)
  expect fragment.board == board and fragment.counter == counter
  expect fragment.readings.order == order and fragment.readings.list() == sent
}

test "a fragment of the wrong length is rejected" {
  bytes = Fragment.encode(5, 9, each(ByteOrder.all), [pulse, pulse])
  for size in 0..bytes.size { expect Fragment.parse(bytes[..size]) fails :truncated }
  for extra in [1, 8] {
    expect Fragment.parse(bytes + List.filled(extra, u8(0))) fails :trailing_bytes
  }
}

test "a huge count doesn't overflow" {
  expect Fragment.parse([0xda, 0x7a, 0, 0, 0, 0, 0, 0, 255, 255, 255, 255]) fails :truncated
}

test "a byte order is never assumed" {
  expect Fragment.parse([u8(0); 12]) fails :no_byte_order_mark
}
