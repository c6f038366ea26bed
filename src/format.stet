// The format at the top of record.stet, as rules for claims to use.

part of record

spec fn begins_with_record(bytes: [u8]) -> Bool {
  board_count = bytes.le32(4) else return false
  size = bytes.le64(16) else return false
  1 <= board_count <= 65_536 and size <= bytes.size and is_record(bytes[..Int(size)], board_count)
}

// Whether the directory is all there, and doesn't describe a record of the size in the header.
spec fn has_wrong_directory(bytes: [u8]) -> Bool {
  board_count = bytes.le32(4) else return false
  size = bytes.le64(16) else return false
  if not (1 <= board_count <= 65_536 and directory_end(board_count) <= bytes.size <= 1 << 48) {
    return false
  }

  start = payloads_start(board_count, appears_at(bytes, "EVS3", 0))
  not is_laid_out(directory_of(bytes, board_count), start, size)
}

spec fn is_record(bytes: [u8], board_count: BoardCount) -> Bool {
  start = payloads_start(board_count, appears_at(bytes, "EVS3", 0))
  if not start <= bytes.size <= 1 << 48 { return false }
  entries = directory_of(bytes, board_count)
  has_header(bytes, board_count)
    and has_bitmap(bytes, entries)
    and (not appears_at(bytes, "EVS3", 0) or has_stamp_slots(bytes, entries))
    and is_laid_out(entries, start, bytes.size)
    and has_payload_padding(bytes, entries)
}

spec fn has_header(bytes: [u8], board_count: Int) -> Bool {
  is_untimed = appears_at(bytes, "EVR1", 0) and bytes.le64(24) == 0
  (is_untimed or appears_at(bytes, "EVT2", 0) or appears_at(bytes, "EVS3", 0))
    and bytes.le32(4) is some(count)
    and count == board_count
    and bytes.le64(16) is some(size)
    and size == bytes.size
}

// Whether just the silent boards' bits are set.
spec fn has_bitmap(bytes: [u8], entries: [Entry]) -> Bool {
  words = (entries.size + 63) / 64
  (words % 2 == 0 or bytes.le64(32 + 8 * words) == 0) and every board in 0..64 * words {
    is_marked_missing(bytes, board) == (board < entries.size and entries[board].state == 0)
  }
}

// Whether each board's slot is all zeros, or else has the stamp of a board that reported.
spec fn has_stamp_slots(bytes: [u8], entries: [Entry]) -> Bool {
  1 <= entries.size <= max_boards and every board, entry in entries {
    at = directory_end(entries.size) + 16 * board
    (bytes.le64(at) == 0 and bytes.le64(at + 8) == 0)
      or (bytes.le64(at + 8) == 1 and entry.state != 0)
  }
}

spec fn has_payload_padding(bytes: [u8], entries: [Entry]) -> Bool {
  every entry in entries { entry.count % 2 == 0 or bytes.le64(entry.end() - 8) == 0 }
}

spec fn directory_of(bytes: [u8], board_count: BoardCount) -> [Entry] {
  require directory_end(board_count) <= bytes.size <= 1 << 48

  range_list(0, board_count).map(board => load_entry(bytes, board_count, board))
}

// The size of a payload, with its padding.
spec fn room_for(count: u32) -> Int { 8 * (count + count % 2) }

spec fn total_room(entries: [Entry]) -> Int { entries.sum(entry => room_for(entry.count)) }

spec fn Entry.end(self) -> Int { @offset + room_for(@count) }

spec fn Entry.is_valid(self, start: Int, end: Int) -> Bool {
  if @state == 0 { return @offset == 0 and @count == 0 }
  @state <= 2 and @offset % 16 == 0 and start <= @offset and @end() <= end
}

spec fn are_apart(a: Entry, b: Entry) -> Bool { a.end() <= b.offset or b.end() <= a.offset }

// Whether the payloads are aligned, and fill the space from start to end with no gap or overlap.
spec fn is_laid_out(entries: [Entry], start: Int, end: Int) -> Bool {
  start + total_room(entries) == end
    and (every entry in entries { entry.is_valid(start, end) })
    and every later in 0..entries.size {
      every earlier in 0..later { are_apart(entries[earlier], entries[later]) }
    }
}
