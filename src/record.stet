// An event's record, which is one block of bytes. Each of its sections, like each payload, is
// padded with zeros to a multiple of 16 bytes. Only the payloads can be big-endian.
//
//   header      0  "EVR1", or "EVT2" if the event has a time, or "EVS3" if it has stamps too
//               4  u32  how many boards there are
//               8  u64  the event's number
//              16  u64  the size of the whole record
//              24  u64  the event's time, or 0 in "EVR1"
//   bitmap         a u64 for each 64 boards. Bit b % 64 of word b / 64 is set if board b is missing
//   directory      16 bytes for each board, in the order of their numbers:
//               0  u64  its payload's offset from the start of the record, or 0 if it was silent
//               8  u32  how many readings it sent
//              12  u32  0 if it was silent, 1 if it's little-endian and 2 if it's big-endian
//   stamps         only in "EVS3", 16 bytes for each board, in the order of their numbers:
//               0  u64  its stamp, or 0 if it has none
//               8  u64  1 if it has a stamp, and otherwise 0. A silent board has none
//   payloads       as the boards sent them, in the order that they arrived

part blocks, draft, format, loading, room, proofs/loading

must not panic

import ./readings { ByteOrder, Readings, reading_size }

// These differ in two bytes, so that one damaged byte can't turn one kind into another.
const untimed_magic = "EVR1"
const timed_magic = "EVT2"
const stamped_magic = "EVS3"

const alignment = 16
const header_size = 32
const entry_size = 16
const stamp_slot_size = 16

// A fragment has 16 bits for its board's number.
pub const max_boards = 1 << 16

pub type BoardCount = Int where 1 <= it <= max_boards

// A finished record, whose bytes are ready to be saved or sent.
pub type Record {
  pub readonly bytes: List<u8>,
  board_count: BoardCount,
  // Its block's capacity. The two aren't kept as a Block here, since `bytes` is a public field.
  // A copy has memory for just its bytes, and only reserves this much if it's recycled and used.
  capacity: Size,
}
  claim is_record(@bytes, @board_count)

// Reads a record where it lies.
pub type RecordView { pub readonly bytes: [u8], pub readonly board_count: BoardCount }
  claim is_record(@bytes, @board_count)

// A board is silent if no fragment of its landed in the event, and dark if it reported that it saw
// no light. One that's lit has at least one reading.
pub type Readout = silent | dark | lit(Readings)

pub fn Record.view(self) -> RecordView { RecordView { bytes: @bytes, board_count: @board_count } }

pub fn RecordView.event(self) -> u64 {
  // A slip that this shared with the writer would otherwise change the format unnoticed.
  claim result == @bytes.le64(8)

  @bytes.load_le64(8)
}

// Returns the time that the event was opened with, if it had one.
pub fn RecordView.time(self) -> u64? {
  claim result == if appears_at(@bytes, "EVR1", 0) { none } else { @bytes.le64(24) }

  if has_time(@bytes) { @bytes.load_le64(24) } else { none }
}

// Returns the stamp of the fragment that landed, or none if the board is silent or has no clock.
pub fn RecordView.stamp(self, board: Int) -> u64? {
  require 0 <= board < @board_count

  spec at = directory_end(@board_count) + 16 * board

  claim result
    == if appears_at(@bytes, "EVS3", 0) and @bytes.le64(at + 8) == 1 {
      @bytes.le64(at)
    } else {
      none
    }

  claim if result is not none { @time() is not none and @readout(board) is not :silent }

  if has_stamps(@bytes) { load_stamp(@bytes, @board_count, board) } else { none }
}

pub fn RecordView.readout(self, board: Int) -> Readout {
  require 0 <= board < @board_count

  // These don't use load_entry, so a slip that it shared with the writer would show here.
  spec at = directory_start(@board_count) + 16 * board
  spec offset = @bytes.load_le64(at)
  spec count = @bytes.load_le32(at + 8)
  spec state = @bytes.load_le32(at + 12)

  claim match result {
    :silent => state == 0
    :dark => state != 0 and count == 0
    :lit(readings) => count > 0
      and state == (if readings.order is :big { 2 } else { 1 })
      and readings.payload == @bytes[Int(offset)..Int(offset) + 8 * count]
  }

  entry = load_entry(@bytes, @board_count, board)
  prove entry == directory_of(@bytes, @board_count)[board] and entry.fits(@bytes.size)
  if entry.is_silent() { return :silent }
  if entry.count == 0 { return :dark }

  payload = @bytes[Int(entry.offset)..][..entry.payload_size()]
  order: ByteOrder = if entry.state == big_endian { :big } else { :little }
  :lit(Readings.from_payload(payload, order) else never)
}

// Returns the bitmap of silent boards. Board b has bit b % 64 of word b / 64.
pub fn RecordView.missing_bitmap(self) -> List<u64> {
  claim result.size == (@board_count + 63) / 64
  claim every board in 0..@board_count {
    has_bit(result[board / 64], board % 64) == is_marked_missing(@bytes, board)
  }

  claim every board in 0..64 * result.size {
    has_bit(result[board / 64], board % 64) == (board < @board_count and @readout(board) is :silent)
  }

  List.filled_by(bitmap_words(@board_count), word => @bytes.load_le64(header_size + 8 * word))
}

// Returns the numbers of the silent boards, in order.
pub fn RecordView.missing_boards(self) -> List<Int> {
  claim every board: Int {
    result.has(board) == (0 <= board < @board_count and @readout(board) is :silent)
  }

  claim every at in 1..result.size { result[at - 1] < result[at] }

  var missing = List<Int>()
  for board in 0..@board_count {
    if @readout(board) is :silent { missing.push(board) }
  }

  missing
}

fn has_time(bytes: [u8]) -> Bool { bytes.starts_with(timed_magic) or has_stamps(bytes) }

fn has_stamps(bytes: [u8]) -> Bool { bytes.starts_with(stamped_magic) }

// A board's line in the directory.
type Entry { offset: u64, count: u32, state: u32 }

const silent_entry = Entry { offset: 0, count: 0, state: 0 }
const little_endian: u32 = 1
const big_endian: u32 = 2

fn Entry.is_silent(self) -> Bool { @state == silent_entry.state }

fn Entry.payload_size(self) -> Size { Int(@count) * reading_size }

fn load_entry(bytes: [u8], board_count: BoardCount, board: Size) -> Entry {
  require board < board_count, directory_end(board_count) <= bytes.size

  at = directory_start(board_count) + board * entry_size
  Entry {
    offset: bytes.load_le64(at),
    count: bytes.load_le32(at + 8),
    state: bytes.load_le32(at + 12),
  }
}

fn store_entry(edit bytes: [u8], board_count: BoardCount, board: Size, entry: Entry) {
  require board < board_count, directory_end(board_count) <= bytes.size

  spec directory = directory_start(board_count)
  spec end = directory_end(board_count)

  claim load_entry(bytes, board_count, board) == entry
  claim every other in 0..board {
    load_entry(bytes, board_count, other) == load_entry(old bytes, board_count, other)
  }

  claim bytes[..directory] == (old bytes)[..directory] and bytes[end..] == (old bytes)[end..]

  at = directory_start(board_count) + board * entry_size
  bytes.store_le64(at, entry.offset)
  bytes.store_le32(at + 8, entry.count)
  bytes.store_le32(at + 12, entry.state)
}

fn load_stamp(bytes: [u8], board_count: BoardCount, board: Size) -> u64? {
  require board < board_count, payloads_start(board_count, true) <= bytes.size

  at = stamp_slot(board_count, board)
  if bytes.load_le64(at + 8) == 1 { bytes.load_le64(at) } else { none }
}

fn store_stamp(edit bytes: [u8], board_count: BoardCount, board: Size, stamp: u64) {
  require board < board_count, payloads_start(board_count, true) <= bytes.size

  at = stamp_slot(board_count, board)
  bytes.store_le64(at, stamp)
  bytes.store_le64(at + 8, 1)
}

// Returns the word of the bitmap for up to 64 boards.
fn missing_word(entries: [Entry]) -> u64 {
  require entries.size <= 64

  claim every bit, entry in entries { has_bit(result, bit) == entry.is_silent() }
  claim every bit in entries.size..64 { not has_bit(result, bit) }

  var word = u64(0)
  for bit, entry in entries {
    if entry.is_silent() { word |= u64(1) << bit }
  }

  word
}

spec fn has_bit(word: u64, bit: Int) -> Bool { 0 <= bit < 64 and (word >> bit) & 1 == 1 }

spec fn is_marked_missing(bytes: [u8], board: Int) -> Bool {
  bytes.le64(32 + 8 * (board / 64)) is some(word) and has_bit(word, board % 64)
}

fn bitmap_words(board_count: BoardCount) -> Size { board_count.ceil_div(64) }

fn directory_start(board_count: BoardCount) -> Size {
  claim result == 32 + 16 * ((board_count + 127) / 128)

  header_size + (8 * bitmap_words(board_count)).round_up(alignment)
}

fn directory_end(board_count: BoardCount) -> Size {
  claim result == directory_start(board_count) + 16 * board_count

  directory_start(board_count) + board_count * entry_size
}

fn stamp_slot(board_count: BoardCount, board: Size) -> Size {
  require board < board_count

  directory_end(board_count) + board * stamp_slot_size
}

fn payloads_start(board_count: BoardCount, with_stamps: Bool) -> Size {
  claim result == directory_end(board_count) + (if with_stamps { 16 * board_count } else { 0 })

  directory_end(board_count) + (if with_stamps { board_count * stamp_slot_size } else { 0 })
}
