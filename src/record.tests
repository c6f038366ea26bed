import ./readings { Reading }

fn readings_of(payload: [u8], order: ByteOrder) -> Readings {
  Readings.from_payload(payload, order) else panic("a test's payload has whole readings")
}

fn draft_of(event: u64, limits: [u32], time: u64? = none, with_stamps: Bool = false) -> Draft {
  var pool = BlockPool.new()
  Draft.new(event, time, Frozen.of(Room.new(limits, with_stamps)), edit pool)
}

fn limits_for(board_count: Size) -> List<u32> { List.filled(board_count, u32(2)) }

// Board 3 arrives first, and then 1 and 0. Board 1 is dark, and board 2 is silent.
fn sample_record() -> Record {
  var draft = draft_of(0x0102, limits_for(4))
  draft.add(3, readings_of([0, 1, 0, 2, 0, 0, 0, 3], :big))
  draft.add(1, readings_of([], :big))
  draft.add(0, readings_of([4, 0, 5, 0, 6, 0, 0, 0], :little))
  draft.finish()
}

test "the format, worked by hand" {
  rows: List<List<u8>> = [
    ['E', 'V', 'R', '1', 4, 0, 0, 0, 2, 1, 0, 0, 0, 0, 0, 0],  // The header
    [144, 0, 0, 0, 0, 0, 0, 0, 0, 0, 0, 0, 0, 0, 0, 0],
    [0b0100, 0, 0, 0, 0, 0, 0, 0, 0, 0, 0, 0, 0, 0, 0, 0],  // The bitmap
    [128, 0, 0, 0, 0, 0, 0, 0, 1, 0, 0, 0, 1, 0, 0, 0],     // The directory
    [128, 0, 0, 0, 0, 0, 0, 0, 0, 0, 0, 0, 2, 0, 0, 0],
    [0, 0, 0, 0, 0, 0, 0, 0, 0, 0, 0, 0, 0, 0, 0, 0],
    [112, 0, 0, 0, 0, 0, 0, 0, 1, 0, 0, 0, 2, 0, 0, 0],
    [0, 1, 0, 2, 0, 0, 0, 3, 0, 0, 0, 0, 0, 0, 0, 0],  // The payloads
    [4, 0, 5, 0, 6, 0, 0, 0, 0, 0, 0, 0, 0, 0, 0, 0],
  ]

  expect sample_record().bytes == rows.flatten()
}

test "a time only changes the header" {
  var expected = draft_of(9, limits_for(4)).finish().bytes
  expected[..4].copy_from("EVT2")
  expected[24..32].copy_from([8, 7, 6, 5, 4, 3, 2, 1])
  expect draft_of(9, limits_for(4), time: 0x0102_0304_0506_0708).finish().bytes == expected
}

// Board 0 is lit and stamped, 1 is dark with the stamp 0, 2 is silent and 3 is dark with no stamp.
fn stamped_record() -> Record {
  var draft = draft_of(0x0102, limits_for(4), time: 0x0304, with_stamps: true)
  draft.add(0, readings_of([0, 1, 0, 2, 0, 0, 0, 3], :big), stamp: 0x0506)
  draft.add(1, readings_of([], :little), stamp: 0)
  draft.add(3, readings_of([], :big))
  draft.finish()
}

test "the format with stamps, worked by hand" {
  rows: List<List<u8>> = [
    ['E', 'V', 'S', '3', 4, 0, 0, 0, 2, 1, 0, 0, 0, 0, 0, 0],  // The header
    [192, 0, 0, 0, 0, 0, 0, 0, 4, 3, 0, 0, 0, 0, 0, 0],
    [0b0100, 0, 0, 0, 0, 0, 0, 0, 0, 0, 0, 0, 0, 0, 0, 0],  // The bitmap
    [176, 0, 0, 0, 0, 0, 0, 0, 1, 0, 0, 0, 2, 0, 0, 0],     // The directory
    [192, 0, 0, 0, 0, 0, 0, 0, 0, 0, 0, 0, 1, 0, 0, 0],
    [0, 0, 0, 0, 0, 0, 0, 0, 0, 0, 0, 0, 0, 0, 0, 0],
    [192, 0, 0, 0, 0, 0, 0, 0, 0, 0, 0, 0, 2, 0, 0, 0],
    [6, 5, 0, 0, 0, 0, 0, 0, 1, 0, 0, 0, 0, 0, 0, 0],  // The stamps
    [0, 0, 0, 0, 0, 0, 0, 0, 1, 0, 0, 0, 0, 0, 0, 0],
    [0, 0, 0, 0, 0, 0, 0, 0, 0, 0, 0, 0, 0, 0, 0, 0],
    [0, 0, 0, 0, 0, 0, 0, 0, 0, 0, 0, 0, 0, 0, 0, 0],
    [0, 1, 0, 2, 0, 0, 0, 3, 0, 0, 0, 0, 0, 0, 0, 0],  // The payload
  ]

  expect stamped_record().bytes == rows.flatten()
}

test "a record gives just the stamps that landed, fresh or saved" {
  record = stamped_record()
  for view in [record.view(), RecordView.parse(record.bytes).0] {
    expect view.time() == 0x0304 and view.stamp(0) == 0x0506 and view.stamp(1) == 0
    expect view.stamp(2) is none and view.stamp(3) is none
  }
}

test "a stamp that breaks the format is refused" {
  // These give a stamp without its flag, an unknown flag, and a silent board with a stamp.
  (at, byte) = each((120, 0), (120, 2), (152, 1))
  var bytes = stamped_record().bytes
  bytes[at] = u8(byte)
  expect RecordView.parse(bytes) fails :bad_stamps
}

test "silent, dark and lit boards all read differently" {
  record = sample_record()
  view = record.view()
  expect view.event() == 0x0102 and view.board_count == 4
  expect view.readout(0) is :lit(first)
    and first.list() == [Reading { channel: 4, charge: 5, time: 6 }]
  expect view.readout(1) is :dark
  expect view.readout(2) is :silent
  expect view.readout(3) is :lit(last)
    and last.list() == [Reading { channel: 1, charge: 2, time: 3 }]
  expect view.missing_bitmap() == [0b0100] and view.missing_boards() == [2]
}

test "the bitmap at the edges of its words" {
  board_count = each(1, 63, 64, 65, 128, 129, max_boards)
  silent = each(0, board_count / 2, board_count - 1)
  var draft = draft_of(0, limits_for(board_count))
  for board in 0..board_count {
    if board != silent { draft.add(u16(board), readings_of([], :little)) }
  }

  var expected = List.filled((board_count + 63) / 64, u64(0))
  expected[silent / 64] = u64(1) << (silent % 64)
  record = draft.finish()
  expect record.view().missing_bitmap() == expected
  expect record.view().missing_boards() == [silent]
  expect record.bytes.size % 16 == 0
}

test "the fullest record exactly fills the room that's reserved" (
  first: u8,
  others: List<u8>,
  with_stamps: Bool,
) {
  counts = [u32(first)] + others.map(count => u32(count))
  time: u64? = if with_stamps { 5 } else { none }
  var draft = draft_of(0, counts, time, with_stamps)
  for board, count in counts {
    draft.add(u16(board), readings_of(List.filled(8 * Int(count), u8(7)), :big))
  }

  expect draft.finish().bytes.size == largest_record(counts, with_stamps)
}

test "records that were saved one after another are read back in turn" {
  first = sample_record().bytes
  second = draft_of(9, limits_for(70)).finish().bytes
  saved = first + second

  (view, rest) = RecordView.parse(saved)
  expect view.bytes == first and view.readout(1) is :dark and view.readout(2) is :silent
  (next, left_over) = RecordView.parse(rest)
  expect next.event() == 9 and next.missing_bitmap() == [u64.max_value(), 0b11_1111]
  expect left_over.is_empty()
}

test "a record that's cut short anywhere is refused" {
  bytes = each(sample_record(), stamped_record()).bytes
  for size in 0..bytes.size { expect RecordView.parse(bytes[..size]) fails :truncated }
}

fn damage_from_setting(at: Size, byte: u8) -> Damage? {
  var bytes = sample_record().bytes.list()
  bytes[at] = byte
  _ = RecordView.parse(bytes) catch damage { return damage }
  none
}

test damage_from_setting {
  3, '2'  => :not_a_record
  4, 0    => :bad_header  // There are no boards.
  4, 200  => :bad_header  // The directory wouldn't fit.
  7, 1    => :bad_header
  23, 255 => :bad_header
  24, 1   => :bad_header  // Its padding isn't zeros.
  16, 160 => :bad_directory
  16, 128 => :bad_directory
  48, 112 => :bad_directory  // Board 0 has board 3's payload.
  48, 136 => :bad_directory  // It isn't aligned.
  48, 0   => :bad_directory  // It's in the header.
  55, 255 => :bad_directory
  56, 0   => :bad_directory  // A lit board would be dark.
  60, 3   => :bad_directory
  76, 0   => :bad_directory  // A dark board would be silent.
  92, 1   => :bad_directory  // A silent board would be dark.
  143, 1  => :bad_directory  // A payload's padding isn't zeros.
  32, 0   => :bad_bitmap
  32, 6   => :bad_bitmap
  32, 20  => :bad_bitmap  // It names a board that doesn't exist.
}
