// Checks a record that has come from a file or a network, so that a view can trust its directory.
// There's no checksum, so damage that gives another possible record isn't noticed.

part of record

pub type Damage = not_a_record | truncated | bad_header | bad_directory | bad_bitmap

Damage is Shown {
  fn text(self) -> Text {
    match self {
      :not_a_record => "the bytes don't begin with {magic}"
      :truncated => "the record is cut short"
      :bad_header => "the record's header has an impossible size, number of boards or padding"
      :bad_directory => "the record's directory doesn't describe its payloads"
      :bad_bitmap => "the record's bitmap and directory disagree about which boards are missing"
    }
  }
}

// Returns a view of the record that the bytes begin with, and the bytes that come after it.
pub fn RecordView.parse(bytes: [u8]) -> (RecordView, [u8]) fails Damage {
  if bytes.size < header_size { fail :truncated }
  if not bytes.starts_with(magic) { fail :not_a_record }

  board_count = BoardCount.of(bytes.load_le32(4)) else fail :bad_header
  size = Size.of(bytes.load_le64(16)) else fail :bad_header
  if size < payloads_start(board_count) or not is_zero_padded(bytes, 24) { fail :bad_header }
  if size > bytes.size { fail :truncated }

  block = bytes[..size]
  entries = List.filled_by(board_count, board => load_entry(block, board_count, board))
  if not entries.all(entry => entry.fits(size)) { fail :bad_directory }
  if not are_end_to_end(entries, payloads_start(board_count), size) { fail :bad_directory }

  // A count that's one too low would otherwise hide a reading in the padding.
  if not entries.all(entry => is_zero_padded(block, Int(entry.offset) + entry.payload_size())) {
    fail :bad_directory
  }

  view = RecordView { bytes: block, board_count }
  if view.missing_bitmap() != entries.chunks(64).map(group => missing_word(group)) {
    fail :bad_bitmap
  }

  if not is_zero_padded(block, header_size + 8 * bitmap_words(board_count)) { fail :bad_bitmap }

  (view, bytes[size..])
}

// Every part of a record ends at a multiple of 8 bytes, so its padding is one word or nothing.
fn is_zero_padded(bytes: [u8], end: Size) -> Bool { end % alignment == 0 or bytes.le64(end) == 0 }

fn Entry.fits(self, record_size: Size) -> Bool {
  if @is_silent() { return self == silent_entry }
  @state <= big_endian and i128(@offset) + @payload_size() <= record_size
}

// Whether the padded payloads fill the space from start to end, with no gap or overlap. Otherwise
// a damaged offset could show one board's readings as another's.
fn are_end_to_end(entries: [Entry], start: Size, end: Size) -> Bool {
  var arrivals = entries.filter(entry => not entry.is_silent())
  arrivals.sort_by(entry => (entry.offset, entry.count))

  var at = Int(start)
  for entry in arrivals {
    if at > end or entry.offset != at { return false }
    at += entry.payload_size().round_up(alignment)
  }

  at == end
}
