// What one board sends for one trigger. Every number is in the board's own byte order:
//
//    0  u16  0xda7a, or 0xda7b if it's stamped. This also shows the byte order
//    2  u16  the board's number
//    4  u32  its trigger counter
//    8  u32  how many readings follow, which is 0 if it saw no light
//   12  u64  its stamp, only if it's stamped
//
// The readings follow, at 12 or at 20.

must not panic

import ./readings { ByteOrder, Reading, Readings, put_reading, reading_at, reading_size }
import ./rejection { Rejection }

const plain_mark: u16 = 0xda7a
const stamped_mark: u16 = 0xda7b
const header_size = 12
const stamp_size = 8

// The readings borrow the bytes that were received, so nothing has been copied yet.
pub data Fragment { board: u16, counter: u32, readings: Readings, stamp: u64? = none }

// Reads exactly one fragment.
pub fn Fragment.parse(bytes: [u8]) -> Fragment fails Rejection {
  spec start = if is_marked_stamped(bytes) { 20 } else { 12 }

  // A fragment that lost its readings on the way can't pass for one that had none.
  claim succeeds == (announced_count(bytes) is some(count) and bytes.size == start + 8 * count)
  claim if succeeds { result.readings.payload == bytes[start..] }
  claim if succeeds { (result.readings.order is :big) == (bytes[0] == 0xda) }

  // These decide where it lands.
  claim if succeeds {
    if bytes[0] == 0xda {
      result.board == bytes.be16(2) and result.counter == bytes.be32(4)
    } else {
      result.board == bytes.le16(2) and result.counter == bytes.le32(4)
    }
  }

  claim if succeeds { (result.stamp is not none) == is_marked_stamped(bytes) }
  claim if succeeds and result.stamp is not none {
    result.stamp == if bytes[0] == 0xda { bytes.be64(12) } else { bytes.le64(12) }
  }

  claim if fails reason {
    match announced_count(bytes) {
      some(count) => reason
        == if bytes.size < start + 8 * count { :truncated } else { :trailing_bytes }
      none => reason == if bytes.size < 12 { :truncated } else { :no_byte_order_mark }
    }
  }

  if bytes.size < header_size { fail :truncated }
  order: ByteOrder = if bytes[0] == plain_mark >> 8 { :big } else { :little }
  mark = order.load16(bytes, 0)
  if mark != plain_mark and mark != stamped_mark { fail :no_byte_order_mark }

  payload_start = if mark == stamped_mark { header_size + stamp_size } else { header_size }
  size = payload_start + Int(order.load32(bytes, 8)) * reading_size
  if bytes.size < size { fail :truncated }
  if bytes.size > size { fail :trailing_bytes }

  Fragment {
    board: order.load16(bytes, 2),
    counter: order.load32(bytes, 4),
    readings: Readings.from_payload(bytes[payload_start..], order) else never,
    stamp: if mark == stamped_mark { order.load64(bytes, header_size) } else { none },
  }
}

spec fn is_marked_stamped(bytes: [u8]) -> Bool { bytes is [0x7b, 0xda, ..] | [0xda, 0x7b, ..] }

spec fn announced_count(bytes: [u8]) -> u32? {
  match bytes {
    [0x7a | 0x7b, 0xda, ..] => bytes.le32(8)
    [0xda, 0x7a | 0x7b, ..] => bytes.be32(8)
    else => none
  }
}

// Returns the bytes that a board would send, for use in simulating one.
pub fn Fragment.encode(
  board: u16,
  counter: u32,
  order: ByteOrder,
  readings: [Reading],
  stamp: u64? = none,
) -> List<u8> {
  require readings.size <= u32.max_value()

  claim Fragment.parse(result) returns fragment
    and fragment.board == board
    and fragment.counter == counter
    and fragment.stamp == stamp
    and fragment.readings.order == order
    and fragment.readings.count() == readings.size
    and every index, reading in readings { fragment.readings.get(index) == reading }

  var bytes = List<u8>()
  order.put16(edit bytes, if stamp is none { plain_mark } else { stamped_mark })
  order.put16(edit bytes, board)
  order.put32(edit bytes, counter)
  order.put32(edit bytes, u32(readings.size))
  if stamp is some(ticks) { order.put64(edit bytes, ticks) }

  spec header = bytes
  for index, reading in readings {
    invariant bytes.size == header.size + 8 * index and bytes[..header.size] == header
    invariant every done in 0..index {
      reading_at(bytes, order, header.size + 8 * done) == readings[done]
    }

    put_reading(edit bytes, reading, order)
  }

  bytes
}
