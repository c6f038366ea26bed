// Writes a record. Each payload goes straight to its final place in the block, after a gap that the
// header, the bitmap and the directory fill at the end.

part of record

pub type Draft {
  pub readonly event: u64,
  block: List<u8>,
  entries: List<Entry>,
  pub readonly missing_count: Size,
} where 1 <= entries.size <= max_boards

// Returns the size of a record in which each board has sent as many readings as it can.
pub fn largest_record(max_readings: [u32]) -> Size {
  require 1 <= max_readings.size <= max_boards

  var size = payloads_start(max_readings.size)
  for count in max_readings { size += (Int(count) * reading_size).round_up(alignment) }
  size
}

// All of the capacity is reserved now, since a block that grew would copy its payloads again. If
// there's a spare record, its memory is used.
pub fn Draft.new(
  event: u64,
  board_count: BoardCount,
  capacity: Size,
  take spare: Record? = none,
) -> Draft {
  var block = match take spare {
    some(record) => record.bytes
    none => List<u8>()
  }

  block.clear()
  block.reserve_exact(capacity)
  block.grow_to(payloads_start(board_count), 0)
  Draft {
    event,
    block,
    entries: List.filled(board_count, silent_entry),
    missing_count: board_count,
  }
}

pub fn Draft.board_count(self) -> BoardCount { @entries.size }

pub fn Draft.is_missing(self, board: u16) -> Bool {
  require board < @board_count()

  @entries[board].is_silent()
}

pub fn Draft.add(edit self, board: u16, readings: Readings) {
  require board < @board_count(), @is_missing(board), readings.count() <= u32.max_value()

  state = if readings.order is :big { big_endian } else { little_endian }
  @entries[board] = Entry { offset: u64(@block.size), count: u32(readings.count()), state }
  @missing_count -= 1
  @block.extend(readings.payload)
  @block.grow_to(@block.size.round_up(alignment), 0)
}

pub fn Draft.finish(take self) -> Record {
  board_count = @board_count()
  var bytes = take @block
  bytes[..4].copy_from(magic)
  bytes.store_le32(4, u32(board_count))
  bytes.store_le64(8, @event)
  bytes.store_le64(16, u64(bytes.size))
  for word, group in @entries.chunks(64) {
    bytes.store_le64(header_size + 8 * word, missing_word(group))
  }

  for board, entry in @entries { store_entry(edit bytes, board_count, board, entry) }
  Record { bytes, board_count }
}
