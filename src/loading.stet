// Checks a record that has come from a file or a network, so that a view can trust its directory.
// There's no checksum, so damage that gives another possible record isn't noticed.

part of record

pub type Damage = not_a_record | truncated | bad_header | bad_directory | bad_bitmap | bad_stamps

Damage is Shown {
  fn text(self) -> Text {
    match self {
      :not_a_record =>
        "the bytes don't begin with {untimed_magic}, {timed_magic} or {stamped_magic}"
      :truncated => "the record is cut short"
      :bad_header => "the record's header has an impossible size, number of boards or padding"
      :bad_directory => "the record's directory doesn't describe its payloads"
      :bad_bitmap => "the record's bitmap and directory disagree about which boards are missing"
      :bad_stamps => "the record has a malformed stamp, or one for a silent board"
    }
  }
}

// Returns a view of the record that the bytes begin with, and the bytes that come after it.
pub fn RecordView.parse(bytes: [u8]) -> (RecordView, [u8]) fails Damage {
  claim succeeds == begins_with_record(bytes)
  claim if succeeds { result.0.bytes + result.1 == bytes }
  claim if fails :truncated { bytes.size < 32 or bytes.size < bytes.load_le64(16) }
  claim if has_wrong_directory(bytes) {
    fails reason and reason is :not_a_record | :bad_header | :bad_directory
  }

  if bytes.size < header_size { fail :truncated }
  if not bytes.starts_with(untimed_magic) and not has_time(bytes) { fail :not_a_record }

  board_count = BoardCount.of(bytes.load_le32(4)) else fail :bad_header
  size = Size.of(bytes.load_le64(16)) else fail :bad_header
  start = payloads_start(board_count, has_stamps(bytes))
  if size < start { fail :bad_header }
  if not has_time(bytes) and not is_zero_padded(bytes, 24) { fail :bad_header }
  if directory_end(board_count) > bytes.size { fail :truncated }

  // The directory comes first, or a damaged size would look like a record that's cut short.
  entries = List.filled_by(board_count, board => load_entry(bytes, board_count, board))
  prove entries == directory_of(bytes, board_count)
  if not entries.all(entry => entry.fits(size)) { fail :bad_directory }
  if not are_end_to_end(entries, start, size) { fail :bad_directory }
  if size > bytes.size { fail :truncated }

  block = bytes[..size]
  prove entries == directory_of(block, board_count)

  // A count that's one too low would otherwise hide a reading in the padding.
  if not entries.all(entry => is_zero_padded(block, Int(entry.offset) + entry.payload_size())) {
    fail :bad_directory
  }

  if not bitmap_matches(block, entries) { fail :bad_bitmap }
  if has_stamps(block) and not stamps_match(block, entries) { fail :bad_stamps }
  (RecordView { bytes: block, board_count }, bytes[size..])
}

// A record that's saved is always read back as it was, whatever comes after it.
pub proof fn saved_record_reads_back(record: Record, saved: [u8]) {
  require saved.starts_with(record.bytes)

  claim RecordView.parse(saved) returns (view, rest)
    and identical(view, record.view())
    and rest == saved[record.bytes.size..]
}

// A reader that has only part of a good record is told to wait for more, and not to throw it away.
pub proof fn partial_record_is_truncated(record: Record, size: Size) {
  require size < record.bytes.size

  claim RecordView.parse(record.bytes[..size]) fails :truncated
}

// A reader that has a record's directory is never told to wait for more because of a damaged size.
pub proof fn damaged_size_is_not_truncated(record: Record, saved: [u8]) {
  spec end = directory_end(record.board_count)

  require end <= saved.size, saved.le64(16) != record.bytes.le64(16)
  require saved[..16] == record.bytes[..16], saved[24..end] == record.bytes[24..end]

  claim RecordView.parse(saved) fails reason and reason is :bad_header | :bad_directory
}

fn bitmap_matches(bytes: [u8], entries: [Entry]) -> Bool {
  require 1 <= entries.size <= max_boards, directory_end(entries.size) <= bytes.size

  claim result == has_bitmap(bytes, entries)

  words = bitmap_words(entries.size)
  for word in 0..words {
    invariant every board in 0..64 * word {
      is_marked_missing(bytes, board) == (board < entries.size and entries[board].state == 0)
    }

    stored = bytes.load_le64(header_size + 8 * word)
    expected = missing_word(entries[64 * word..min(64 * word + 64, entries.size)])
    prove every bit in 0..64 {
      has_bit(stored, bit) == is_marked_missing(bytes, 64 * word + bit)
    }

    proof same_bits(stored, expected)
    if stored != expected { return false }
  }

  is_zero_padded(bytes, header_size + 8 * words)
}

fn stamps_match(bytes: [u8], entries: [Entry]) -> Bool {
  require 1 <= entries.size <= max_boards, payloads_start(entries.size, true) <= bytes.size

  claim result == has_stamp_slots(bytes, entries)

  for board, entry in entries {
    at = stamp_slot(entries.size, board)
    is_valid = match bytes.load_le64(at + 8) {
      0 => bytes.load_le64(at) == 0
      1 => not entry.is_silent()
      else => false
    }

    if not is_valid { return false }
  }

  true
}

// Every part of a record ends at a multiple of 8 bytes, so its padding is one word or nothing.
fn is_zero_padded(bytes: [u8], end: Size) -> Bool { end % alignment == 0 or bytes.le64(end) == 0 }

fn Entry.fits(self, record_size: Size) -> Bool {
  if @is_silent() { return self == silent_entry }
  @state <= big_endian and i128(@offset) + @payload_size() <= record_size
}

// Whether the padded payloads fill the space from start to end, with no gap or overlap. Otherwise
// a damaged offset could show one board's readings as another's.
fn are_end_to_end(entries: [Entry], start: Size, end: Size) -> Bool {
  proved require start % 16 == 0 and every entry in entries { entry.fits(end) }

  claim result == is_laid_out(entries, start, end)

  var arrivals = entries.filter(entry => not entry.is_silent())
  prove is_laid_out(arrivals, start, end) == is_laid_out(entries, start, end)
  arrivals.sort_by(entry => (entry.offset, entry.count))
  prove is_laid_out(arrivals, start, end) == is_laid_out(entries, start, end)
  proof chain_is_laid_out(arrivals, start, end)
  prove if is_laid_out(arrivals, start, end) { is_chain(arrivals, start, end) } by {
    full_space_is_chain(arrivals, start, end)
  }

  var at = Int(start)
  for index, entry in arrivals {
    invariant is_chain(arrivals[..index], start, at)

    if at > end or entry.offset != at { return false }
    at += entry.payload_size().round_up(alignment)
  }

  at == end
}
