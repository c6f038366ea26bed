// Files of several records, which are damaged or cut short.

import eventrecords { Board, BoardClock, Fragment, RecordView }
import random { Rng }
import ./helpers { clocked, damage_in, plain, pulse, record_of }

// Two boards each send 4 readings. The directory ends at byte 80, and the record at 144.
fn record_for(event: u8) -> List<u8> {
  fragments = [u16(0), 1].map(board => Fragment.encode(board, event, :little, [pulse; 4]))
  record_of([plain, plain], event, fragments)
}

fn three_records() -> List<u8> { record_for(1) + record_for(2) + record_for(3) }

// Flips one bit of the first record's size.
fn with_flipped_size(bit: Size) -> List<u8> {
  var bytes = three_records()
  bytes[16 + bit / 8] ^= u8(1) << (bit % 8)
  bytes
}

test "a damaged size is a bad directory as soon as the directory is all there" {
  bytes = with_flipped_size(16)
  expect bytes.size == 432 and damage_in(bytes[..79]) == :truncated
  expect damage_in(bytes[..each(80, 144, 432)]) == :bad_directory
}

test "no flipped bit in a size makes a whole record look cut short" {
  reasons = List.filled_by(64, bit => damage_in(with_flipped_size(bit)))
  expect reasons.count(reason => reason == :bad_header) == 9
  expect reasons.count(reason => reason == :bad_directory) == 55
}

test "any beginning of a good record is cut short" {
  bytes = three_records()
  for size in 0..144 { expect damage_in(bytes[..size]) == :truncated }
}

test "a record's kind can change unnoticed to one with a time, but not to one with stamps" {
  var bytes = record_for(1)
  expect bytes.size == 144
  bytes[..4].copy_from("EVT2")
  (view, _) = RecordView.parse(bytes)
  expect view.time() == 0
  for board in 0..2 {
    expect view.readout(board) is :lit(readings) and readings.list() == [pulse; 4]
  }

  bytes[..4].copy_from("EVS3")
  expect damage_in(bytes) == :bad_directory
}

test "a damaged bitmap is only named once the record is all there" {
  var bytes = record_for(1)
  bytes[32] = 1
  expect damage_in(bytes) == :bad_bitmap and damage_in(bytes[..143]) == :truncated
}

test "a damaged offset is named as soon as the directory is all there" {
  var bytes = record_for(1)
  bytes[48] = 96
  expect damage_in(bytes[..79]) == :truncated and damage_in(bytes[..80]) == :bad_directory
}

// The directory ends at byte 80, and the stamps at 112.
test "a damaged size is named without waiting for the stamps" {
  fragments = [
    Fragment.encode(0, 1, :little, [pulse; 4], stamp: 1010),
    Fragment.encode(1, 1, :little, [pulse; 4]),
  ]

  var bytes = record_of([clocked, plain], 1, fragments, time: 1000)
  expect bytes.size == 176 and damage_in(bytes[..each(80, 111)]) == :truncated
  bytes[18] ^= 1
  expect damage_in(bytes[..79]) == :truncated
  expect damage_in(bytes[..each(80, 111, 176)]) == :bad_directory
}

test "a torn record reads as good if another is saved straight after it" {
  saved = record_for(1)[..112].list() + record_for(2)
  (view, rest) = RecordView.parse(saved)
  expect view.readout(1) is :lit(readings) and readings.payload == record_for(2)[..32]
  expect damage_in(rest) == :not_a_record
}

// This is README.md's recipe for a writer that restarts.
fn end_of_whole_records(saved: [u8]) -> Size {
  var rest = saved
  loop {
    (_, after) = RecordView.parse(rest) catch :truncated { return saved.size - rest.size }
    rest = after
  }
}

test "a writer that restarts appends after its last whole record" {
  var saved = record_for(1) + record_for(2)[..112]
  expect end_of_whole_records(saved) == 144
  saved.truncate(144)
  saved.extend(record_for(3))

  (first, rest) = RecordView.parse(saved)
  (second, left_over) = RecordView.parse(rest)
  expect first.event() == 1 and second.event() == 3 and left_over.is_empty()
}

test "a writer that restarts stops at a damaged size" {
  expect end_of_whole_records(with_flipped_size(16)) fails :bad_directory
}

// It's in any of the three formats, and its boards are silent, dark or lit.
fn any_record(edit rng: Rng) -> List<u8> {
  time: u64? = if rng.chance(0.7) { 1000 } else { none }
  stamp = if rng.chance(0.5) { time } else { none }
  clock = stamp.map(_ => BoardClock { delay: 0, tolerance: 0 })
  boards = List.filled(rng.between(1, 5), Board { ..plain, clock })
  var fragments = List<List<u8>>()
  for board in 0..boards.size {
    readings = List.filled(rng.below(4), pulse)
    if rng.chance(0.8) {
      fragments.push(Fragment.encode(u16(board), 7, :big, readings, stamp))
    }
  }

  record_of(boards, 7, fragments, time)
}

test "wherever a writer crashes, it keeps just its whole records" (seed: u64) {
  var rng = random.new(seed), whole = List<u8>()
  for _ in 0..3 {
    next = any_record(edit rng)
    for size in 0..next.size {
      expect end_of_whole_records(whole + next[..size]) == whole.size
    }

    whole.extend(next)
  }

  expect end_of_whole_records(whole) == whole.size
}

test "no flipped bit makes a writer that restarts drop a record" (seed: u64) {
  var rng = random.new(seed)
  var saved = any_record(edit rng) + any_record(edit rng)
  for at in 0..saved.size {
    bit = u8(1) << rng.below(8)
    saved[at] ^= bit
    kept = end_of_whole_records(saved) catch _ { saved.size }
    expect kept == saved.size
    saved[at] ^= bit
  }
}
