// Files of several records, which are damaged or cut short.

import eventrecords { Board, Builder, Damage, Fragment, Reading, RecordView }

const pulse = Reading { channel: 1, charge: 2, time: 3 }

// Two boards each send 4 readings. The directory ends at byte 80, and the record at 144.
fn record_for(event: u32) -> List<u8> {
  var builder = Builder.new(List.filled(2, Board { counter_bits: 32, max_readings: 4 }))
  builder.open(event)
  for board in u16(0)..2 {
    _ = builder.add(Fragment.encode(board, event, :little, [pulse; 4]))
  }

  record = builder.finish(event) else panic("the event is open")
  record.bytes
}

fn three_records() -> List<u8> { record_for(1) + record_for(2) + record_for(3) }

// Flips one bit of the first record's size.
fn with_flipped_size(bit: Size) -> List<u8> {
  var bytes = three_records()
  bytes[16 + bit / 8] ^= u8(1) << (bit % 8)
  bytes
}

fn damage_in(bytes: [u8]) -> Damage? {
  _ = RecordView.parse(bytes) catch damage { return damage }
  none
}

test "a damaged size is a bad directory as soon as the directory is all there" {
  bytes = with_flipped_size(16)
  expect bytes.size == 432 and damage_in(bytes[..79]) == :truncated
  expect damage_in(bytes[..each(80, 144, 432)]) == :bad_directory
}

test "no flipped bit in a size makes a whole record look cut short" {
  reasons = List.filled_by(64, bit => damage_in(with_flipped_size(bit)))
  expect reasons.count(reason => reason == :bad_header) == 9
  expect reasons.count(reason => reason == :bad_directory) == 55
}

test "any beginning of a good record is cut short" {
  bytes = three_records()
  for size in 0..144 { expect damage_in(bytes[..size]) == :truncated }
}
