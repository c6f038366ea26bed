// Pins down which damage to a saved record goes unnoticed. README.md has to name all of it.

import eventrecords { Board, BoardClock, Fragment, Reading, RecordView }
import random
import ./helpers { damage_in, plain, pulse, record_of }

// Tries every other value of every byte.
fn expect_unnoticed_only(original: [u8], is_unnoticed: fn(Int, u8) -> Bool) {
  for at in 0..original.size {
    for byte in u8(0)..=255 {
      if byte == original[at] { continue }
      var bytes = copy original
      bytes[at] = byte
      expect (at, byte, damage_in(bytes) is none) == (at, byte, is_unnoticed(at, byte))
    }
  }
}

// The entries are at 48, 64, 80 and 96. Board 0's two readings are at 112, board 1 is dark, board 2
// is silent, and board 3's one reading is at 128. The record ends at 144.
fn sample(second: Reading = pulse) -> List<u8> {
  record_of([plain; 4], 7, [
    Fragment.encode(0, 7, :little, [pulse, second]),
    Fragment.encode(1, 7, :little, []),
    Fragment.encode(3, 7, :big, [pulse]),
  ])
}

table goes_unnoticed(at: Int, byte: u8) -> Bool {
  8..=15          | _          => true  // The event's number
  112..=135       | _          => true  // A reading
  60 or 76 or 108 | 1 or 2     => true  // The byte order of a board that reported
  104             | 2          => true  // An odd count takes in its padding.
  64              | 112 or 144 => true  // A dark board's offset is at another payload's edge.
  _               | _          => false
}

test "any change to one byte is refused, unless it gives another possible record" {
  expect_unnoticed_only(sample(), goes_unnoticed)
}

// Board 0 is lit with the stamp 1010, 1 is dark with the stamp 0, 2 is silent and 3 has no clock.
// The entries are as in `sample`, the stamps are at 112, 128, 144 and 160, and the readings at 176.
fn stamped_sample() -> List<u8> {
  clocked = Board { ..plain, clock: BoardClock { delay: 0, tolerance: 1000 } }
  fragments = [
    Fragment.encode(0, 7, :little, [pulse, pulse], stamp: 1010),
    Fragment.encode(1, 7, :little, [], stamp: 0),
    Fragment.encode(3, 7, :big, [pulse]),
  ]

  record_of([clocked, clocked, clocked, plain], 7, fragments, time: 1000)
}

table goes_unnoticed_with_stamps(at: Int, byte: u8) -> Bool {
  8..=15 or 24..=31      | _          => true  // The event's number or time
  112..=119 or 128..=135 | _          => true  // A stamp
  176..=199              | _          => true  // A reading
  60 or 76 or 108        | 1 or 2     => true  // The byte order of a board that reported
  104                    | 2          => true  // An odd count takes in its padding.
  64                     | 176 or 208 => true  // A dark board's offset is at an edge.
  136                    | 0          => true  // A stamp of 0 is lost.
  168                    | 1          => true  // A board without a clock gains a stamp of 0.
  _                      | _          => false
}

test "any change to one byte of a record with stamps is refused, unless it gives another record" {
  expect_unnoticed_only(stamped_sample(), goes_unnoticed_with_stamps)
}

test "one damaged byte can't lose a time of 0" {
  original = record_of([plain], 7, [], time: 0)
  for at in 0..original.size {
    for byte in u8(0)..=255 {
      var bytes = copy original
      bytes[at] = byte
      (view, _) = RecordView.parse(bytes) catch _ { continue }
      expect view.time() is not none
    }
  }
}

test "a reading can't vanish into the padding, unless it's all zeros" {
  var bytes = sample()
  bytes[56] = 1
  expect damage_in(bytes) == :bad_directory

  bytes = sample(second: Reading { channel: 0, charge: 0, time: 0 })
  bytes[56] = 1
  expect damage_in(bytes) is none
}

test "two entries that trade places are only noticed if one board is silent" {
  other = each(1, 2, 3)
  var bytes = sample()
  for at in 48..64 { bytes.swap(at, at + 16 * other) }
  expect damage_in(bytes) == if other == 2 { :bad_bitmap } else { none }
}

test "a wrong number of boards is noticed in an ordinary record" (seed: u64) {
  var rng = random.new(seed), fragments = List<List<u8>>()
  board_count = 1 + rng.below(128)
  for board in 0..board_count {
    readings = List.filled(rng.below(3), pulse)
    if rng.chance(0.8) {
      fragments.push(Fragment.encode(u16(board), 7, :big, readings))
    }
  }

  rng.shuffle(edit fragments)
  var bytes = record_of(List.filled(board_count, plain), 7, fragments)
  for count in u32(0)..=256 {
    bytes.store_le32(4, count)
    expect (damage_in(bytes) is none) == (count == board_count)
  }
}

// With 128 boards the directory would start 16 bytes sooner, in the second half of the bitmap. The
// silent boards' bits there spell an entry: offset 2,096, 256 readings and little-endian.
test "a wrong number of boards goes unnoticed if what's then the directory happens to fit" {
  var fragments = [Fragment.encode(0, 7, :big, [pulse])].list()
  for board in u16(1)..255 {
    if board is 132 | 133 | 139 | 200 | 224 { continue }
    fragments.push(Fragment.encode(board, 7, :big, []))
  }

  var bytes = record_of([plain; 255], 7, fragments)
  bytes[4] = 128
  (view, _) = RecordView.parse(bytes)
  expect view.readout(1) is :lit(readings) and readings.list() == [pulse]
}

test "a flipped bit is noticed anywhere in the bitmap" {
  board_count = each(48, 64, 65, 128, 130)
  var fragments = List<List<u8>>()
  for board in 0..board_count by 3 { fragments.push(Fragment.encode(u16(board), 7, :big, [])) }

  original = record_of(List.filled(board_count, plain), 7, fragments)
  expect damage_in(original) is none
  for bit in 0..board_count.round_up(128) {
    var bytes = copy original
    bytes[32 + bit / 8] ^= u8(1) << (bit % 8)
    expect damage_in(bytes) == :bad_bitmap
  }
}
