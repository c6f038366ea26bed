// Worked cases for changing a limit. Unless a test says otherwise, board 0 has a clock and board 1
// has none, and each starts with a limit of 4 readings. An event's time is 1,000 times its number.

import eventrecords { Builder, Fragment, Placed, Reading, Record }
import random
import ./helpers { any_readings, builder_with, outcome_of, plain }

fn pulses(board: u16, count: Size) -> List<Reading> {
  List.filled_by(count, index => Reading { channel: board, charge: 120, time: u32(index) })
}

fn trigger(edit builder: Builder, event: u64) { builder.open(event, time: 1000 * event) }

fn send(
  edit builder: Builder,
  board: u16,
  event: u64,
  count: Size,
  counter: u32? = none,
) -> Placed {
  stamp: u64? = if board == 0 { 1000 * event + 10 } else { none }
  builder.add(Fragment.encode(board, counter else u32(event), :big, pulses(board, count), stamp))
}

fn has_limits(builder: Builder, first: u32, second: u32) -> Bool {
  builder.max_readings(0) == first and builder.max_readings(1) == second
}

fn has_pulses(record: Record, board: u16, count: Size) -> Bool {
  record.view().readout(board) is :lit(readings) and readings.list() == pulses(board, count)
}

test "a higher limit lets larger fragments in, for just that board" {
  var builder = builder_with([])
  expect builder.block_size == 176
  builder.set_max_readings(0, 7)
  expect builder.block_size == 208 and has_limits(builder, 7, 4)

  trigger(edit builder, 1)
  expect send(edit builder, 0, 1, count: 8) fails :too_many_readings
  expect send(edit builder, 1, 1, count: 5) fails :too_many_readings
  expect send(edit builder, 0, 1, count: 7) == Placed { event: 1, is_complete: false }
  expect send(edit builder, 1, 1, count: 4) == Placed { event: 1, is_complete: true }
  record = try builder.finish(1)
  expect record.bytes.size == 208 and has_pulses(record, 0, 7) and has_pulses(record, 1, 4)
}

test "a lower limit holds at once, and what has landed stays" {
  var builder = builder_with([(1, 1000), (2, 2000)])
  expect send(edit builder, 1, 1, count: 4).event == 1
  builder.set_max_readings(1, 2)
  expect builder.block_size == 160
  expect send(edit builder, 1, 2, count: 3) fails :too_many_readings
  expect send(edit builder, 1, 2, count: 2).event == 2
  expect send(edit builder, 1, 1, count: 4) fails :too_many_readings
  expect has_pulses(try builder.finish(1), 1, 4)
}

test "a board with a limit of 0 can still be dark" {
  var builder = builder_with([])
  builder.set_max_readings(1, 0)
  expect builder.block_size == 144
  for event in u64(1)..=2 { trigger(edit builder, event) }
  expect send(edit builder, 1, 1, count: 1) fails :too_many_readings
  expect send(edit builder, 1, 2, count: 0).event == 2
  expect send(edit builder, 1, 1, count: 1, counter: 256) fails :counter_too_wide

  (first, second) = (try builder.finish(1), try builder.finish(2))
  expect first.view().readout(1) is :silent and second.view().readout(1) is :dark
}

test "an unknown board is refused, and the same limit is allowed" {
  var builder = builder_with([(1, 1000)])
  expect builder.set_max_readings(2, 9) fails :unknown_board
  expect has_limits(builder, 4, 4) and builder.block_size == 176 and builder.open_events == [1]
  expect builder.max_readings(2) is none

  builder.set_max_readings(0, 4)
  expect has_limits(builder, 4, 4) and builder.block_size == 176 and builder.open_events == [1]
  expect send(edit builder, 0, 1, count: 4).event == 1
}

test "a resync stands, and a smaller block can be recycled" {
  var builder = builder_with([(1, 1000)])
  builder.resync(0, 100, 1)
  builder.set_max_readings(0, 6)
  expect send(edit builder, 0, 1, count: 2, counter: 100).event == 1
  builder.recycle(try builder.finish(1))

  trigger(edit builder, 2)
  expect send(edit builder, 0, 2, count: 6, counter: 101).event == 2
  record = try builder.finish(2)
  expect record.bytes.size == 160 and record.view().stamp(0) == 2010
}

test "the highest limit can be set and taken back" {
  var builder = builder_with([])
  builder.set_max_readings(1, u32.max_value())
  expect builder.block_size == 34_359_738_512
  builder.set_max_readings(1, 3)
  expect builder.block_size == 176

  trigger(edit builder, 1)
  expect send(edit builder, 1, 1, count: 4) fails :too_many_readings
  expect send(edit builder, 1, 1, count: 3).event == 1
}

test "an event that has readings has no room for more than it reserved" {
  var builder = builder_with([(1, 1000)])
  _ = send(edit builder, 1, 1, count: each(1, 4))
  builder.set_max_readings(0, 7)
  expect send(edit builder, 0, 1, count: 8) fails :too_many_readings
  expect send(edit builder, 0, 1, count: each(5, 7)) fails :no_room(1)
  expect send(edit builder, 0, 1, count: 4).is_complete
  expect send(edit builder, 0, 1, count: 7) fails :duplicate(1)
}

test "a higher limit reaches an open event that has no readings, whichever board is first" {
  var builder = builder_with([(1, 1000)])
  builder.set_max_readings(0, 7)
  for board in each([u16(0), 1], [u16(1), 0]) {
    expect send(edit builder, board, 1, count: if board == 0 { 7 } else { 4 }).event == 1
  }

  record = try builder.finish(1)
  expect record.bytes.size == 208 and has_pulses(record, 0, 7) and has_pulses(record, 1, 4)
}

test "a dark board doesn't stop an event from growing, and keeps its stamp" {
  var builder = builder_with([(1, 1000)])
  _ = send(edit builder, 0, 1, count: 0)
  builder.set_max_readings(1, 1000)
  expect send(edit builder, 1, 1, count: 1000).is_complete
  record = try builder.finish(1)
  expect has_pulses(record, 1, 1000) and record.view().stamp(0) == 1010
}

test "setting a limit reserves nothing, so the highest can be set with events open" {
  var builder = builder_with([(1, 1000), (2, 2000)])
  _ = send(edit builder, 0, 1, count: 4)
  builder.set_max_readings(1, u32.max_value())
  expect send(edit builder, 1, 1, count: 4).is_complete
  builder.set_max_readings(1, 3)
  expect send(edit builder, 1, 2, count: 3).event == 2
}

test "an event keeps its room while a limit is lowered and restored" {
  var builder = builder_with([(1, 1000)])
  builder.set_max_readings(0, 0)
  builder.set_max_readings(1, each(4, 6))
  _ = send(edit builder, 1, 1, count: 4)
  builder.set_max_readings(0, 4)
  expect send(edit builder, 0, 1, count: 4).is_complete
}

test "an odd limit's padding is room for one more reading" {
  var builder = builder_with([])
  builder.set_max_readings(0, 3)
  trigger(edit builder, 1)
  _ = send(edit builder, 1, 1, count: 4)
  builder.set_max_readings(0, 5)
  expect send(edit builder, 0, 1, count: 5) fails :no_room(1)
  expect send(edit builder, 0, 1, count: 4).is_complete
}

// In the rest of these, neither board has a clock, and the events have no times.
fn send_unstamped(edit builder: Builder, board: u16, event: u8, count: Size) -> Placed {
  builder.add(Fragment.encode(board, event, :big, pulses(board, count)))
}

test "a raised limit treats event 0 as it does any other" {
  var builder = Builder.new([plain, plain])
  builder.open(0)
  builder.set_max_readings(0, 7)
  expect send_unstamped(edit builder, 0, 0, count: 7) == Placed { event: 0, is_complete: false }

  builder.set_max_readings(1, 6)
  expect send_unstamped(edit builder, 1, 0, count: 6) fails reason
    and "{reason}" == "event 0 only has room for the board's earlier max_readings"
  expect send_unstamped(edit builder, 1, 0, count: 4).is_complete
  expect (try builder.finish(0)).bytes.size == 176
}

test "each event has its own room after a limit is raised twice" {
  var builder = Builder.new([plain, plain])
  builder.open(1)
  builder.set_max_readings(0, 6)
  for event in u64(2)..=3 { builder.open(event) }
  expect send_unstamped(edit builder, 1, 2, count: 1).event == 2

  builder.set_max_readings(0, 10)
  expect send_unstamped(edit builder, 0, 1, count: 10).event == 1
  expect send_unstamped(edit builder, 0, 3, count: 10).event == 3
  expect send_unstamped(edit builder, 0, 2, count: 7) fails :no_room(2)
  expect send_unstamped(edit builder, 0, 2, count: 6) == Placed { event: 2, is_complete: true }
  for (event, size) in [(u64(1), 160), (2, 144), (3, 160)] {
    expect (try builder.finish(event)).bytes.size == size
  }
}

test "another board's reading stops an event from growing" {
  var builder = Builder.new([plain, plain])
  builder.open(1)
  expect send_unstamped(edit builder, 1, 1, count: 1).event == 1
  builder.set_max_readings(0, 7)
  expect send_unstamped(edit builder, 0, 1, count: 7) fails :no_room(1)
  record = try builder.finish(1)
  expect record.bytes.size == 96 and record.view().missing_boards() == [0]
}

test "a reading that's rejected doesn't stop an event from growing" {
  var builder = Builder.new([plain, plain])
  builder.open(1)
  builder.set_max_readings(1, 0)
  expect send_unstamped(edit builder, 1, 1, count: 1) fails :too_many_readings
  builder.set_max_readings(0, 7)
  expect send_unstamped(edit builder, 0, 1, count: 7).event == 1
  record = try builder.finish(1)
  expect record.bytes.size == 144 and record.view().missing_boards() == [1]
}

// This doesn't use the rule for room. Only one of two builders has board 0's limit changed, and
// board 0 keeps within both, so nothing at all should tell them apart.
test "one board's limit changes nothing for the others, even as theirs change" (seed: u64) {
  var rng = random.new(seed)
  boards = [plain; 3]
  var changed = Builder.new(boards), unchanged = Builder.new(boards)
  for event in u64(1)..30 {
    changed.open(event)
    unchanged.open(event)
    for _ in 0..8 {
      (board, limit) = (u16(rng.below(3)), u32(rng.below(9)))
      if rng.chance(0.5) {
        changed.set_max_readings(board, if board == 0 { 2 + limit } else { limit })
        if board != 0 { unchanged.set_max_readings(board, limit) }
      } else {
        readings = any_readings(edit rng, if board == 0 { 2 } else { 8 })
        bytes = Fragment.encode(board, u32(event - u64(rng.below(2))), :big, readings)
        expect outcome_of(edit changed, bytes) == outcome_of(edit unchanged, bytes)
      }
    }
  }

  for event in u64(1)..30 {
    expect (try changed.finish(event)).bytes == (try unchanged.finish(event)).bytes
  }
}
