// What one board sends for one trigger. Every number is in the board's own byte order:
//
//    0  u16  0xda7a, which shows the byte order
//    2  u16  the board's number
//    4  u32  its trigger counter
//    8  u32  how many readings follow, which is 0 if it saw no light
//   12       the readings

must not panic

import ./readings { ByteOrder, Reading, Readings, put_reading, reading_at, reading_size }
import ./rejection { Rejection }

const byte_order_mark: u16 = 0xda7a
const header_size = 12

// The readings borrow the bytes that were received, so nothing has been copied yet.
pub data Fragment { board: u16, counter: u32, readings: Readings }

// Reads exactly one fragment.
pub fn Fragment.parse(bytes: [u8]) -> Fragment fails Rejection {
  // A fragment that lost its readings on the way can't pass for one that had none.
  claim succeeds == (announced_count(bytes) is some(count) and bytes.size == 12 + 8 * count)
  claim if succeeds { result.readings.payload == bytes[12..] }
  claim if succeeds { (result.readings.order is :big) == (bytes[0] == 0xda) }

  // These two decide where it lands.
  claim if succeeds {
    if bytes[0] == 0xda {
      result.board == bytes.be16(2) and result.counter == bytes.be32(4)
    } else {
      result.board == bytes.le16(2) and result.counter == bytes.le32(4)
    }
  }

  claim if fails reason {
    match announced_count(bytes) {
      some(count) => reason
        == if bytes.size < 12 + 8 * count { :truncated } else { :trailing_bytes }
      none => reason == if bytes.size < 12 { :truncated } else { :no_byte_order_mark }
    }
  }

  if bytes.size < header_size { fail :truncated }
  order: ByteOrder = if bytes.load_le16(0) == byte_order_mark { :little } else { :big }
  if order.load16(bytes, 0) != byte_order_mark { fail :no_byte_order_mark }

  size = header_size + Int(order.load32(bytes, 8)) * reading_size
  if bytes.size < size { fail :truncated }
  if bytes.size > size { fail :trailing_bytes }

  Fragment {
    board: order.load16(bytes, 2),
    counter: order.load32(bytes, 4),
    readings: Readings.from_payload(bytes[header_size..], order) else never,
  }
}

spec fn announced_count(bytes: [u8]) -> u32? {
  match bytes {
    [0x7a, 0xda, ..] => bytes.le32(8)
    [0xda, 0x7a, ..] => bytes.be32(8)
    else => none
  }
}

// Returns the bytes that a board would send, for use in simulating one.
pub fn Fragment.encode(
  board: u16,
  counter: u32,
  order: ByteOrder,
  readings: [Reading],
) -> List<u8> {
  require readings.size <= u32.max_value()

  claim Fragment.parse(result) returns fragment
    and fragment.board == board
    and fragment.counter == counter
    and fragment.readings.order == order
    and fragment.readings.count() == readings.size
    and every index, reading in readings { fragment.readings.get(index) == reading }

  var bytes = List<u8>()
  order.put16(edit bytes, byte_order_mark)
  order.put16(edit bytes, board)
  order.put32(edit bytes, counter)
  order.put32(edit bytes, u32(readings.size))

  spec header = bytes
  for index, reading in readings {
    invariant bytes.size == 12 + 8 * index and bytes[..12] == header
    invariant every done in 0..index { reading_at(bytes, order, 12 + 8 * done) == readings[done] }

    put_reading(edit bytes, reading, order)
  }

  bytes
}
