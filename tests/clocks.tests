// Worked cases for clocks. Unless a test says otherwise, board 0 has one and board 1 has none.

import codec
import eventrecords {
  BadTime, Board, BoardClock, Builder, Fragment, OutOfOrder, Placed, Readings, Record, RecordView,
}
import ./helpers { builder_with, clocked, plain, pulse }

const last_tick = u64.max_value()

fn stamped(counter: u32, stamp: u64, count: Size = 1) -> List<u8> {
  Fragment.encode(0, counter, :little, List.filled(count, pulse), stamp)
}

fn unstamped(counter: u32) -> List<u8> { Fragment.encode(1, counter, :big, [pulse]) }

fn from_hex(parts: [Str]) -> List<u8> { codec.from_hex(parts.join("")) else panic("it's hex") }

test "a stamp has to be within its board's tolerance" {
  var builder = builder_with([(3, 1000)])
  expect builder.add(stamped(3, 1004)) fails :mistimed
  expect builder.add(stamped(3, 1016)) fails :mistimed

  bytes = from_hex(["da7b", "0000", "00000003", "00000001", "00000000000003ed", "0005007800002328"])
  expect builder.add(bytes) == Placed { event: 3, is_complete: false }
  expect builder.add(bytes[..19]) fails :truncated
  expect builder.add(stamped(3, 1015)) fails :duplicate(3)
}

test "a missing or unexpected stamp is the next reason after an unknown board" {
  var builder = builder_with([(3, 1000)])
  expect builder.add(Fragment.encode(2, 256, :big, [], stamp: 1010)) fails :unknown_board
  expect builder.add(Fragment.encode(0, 256, :big, [])) fails :missing_stamp
  expect builder.add(Fragment.encode(1, 256, :big, [], stamp: 1010)) fails :unexpected_stamp
  expect builder.add(stamped(256, 0, count: 5)) fails :counter_too_wide
  expect builder.add(stamped(3, 0, count: 5)) fails :too_many_readings
}

test "a stamped fragment can be placed without its header" {
  var builder = builder_with([(3, 1000)])
  readings = try Readings.from_payload([], :big)
  expect builder.place(Fragment { board: 0, counter: 3, readings, stamp: 1012 }).event == 3
  record = try builder.finish(3)
  expect record.view().stamp(0) == 1012
}

test "a fragment that's a lap late can't make a lit board dark" {
  var builder = builder_with([(3, 1000)])
  _ = builder.finish(3)
  builder.open(259, time: 9000)
  expect builder.add(stamped(3, 1010, count: 0)) fails :mistimed
  expect builder.add(stamped(3, 9010)).event == 259
  record = try builder.finish(259)
  expect record.view().readout(0) is :lit(_)
}

test "a stamp tells events a lap apart, unless it fits both" {
  var builder = builder_with([(3, 1000), (259, 1008)])
  expect builder.add(stamped(3, 1014)) fails :ambiguous(3, 259)
  expect builder.add(stamped(3, 1012)).event == 3
  expect builder.add(stamped(3, 1014)) fails :ambiguous(3, 259)
  expect builder.add(stamped(3, 1016)).event == 259
  expect builder.add(stamped(7, 1014)) fails :out_of_step(0, 7, none)
  expect builder.add(unstamped(3)) fails :ambiguous(3, 259)
}

const four_events: [(u64, u64)] = [(10, 1000), (11, 2000), (12, 3000), (13, 4000)]

test "a board that missed a trigger is out of step until it's resynced" {
  var builder = builder_with(four_events)
  for _ in 0..2 {
    expect builder.add(stamped(11, 3010)) fails :out_of_step(0, 11, some(12))
  }

  builder.resync(board: 0, counter: 11, event: 12)
  expect builder.add(stamped(11, 3010)).event == 12
  expect builder.add(stamped(12, 4010)).event == 13
  expect builder.add(stamped(10, 1010)).event == 10
  expect builder.add(unstamped(12)) == Placed { event: 12, is_complete: true }
  for (event, _) in four_events {
    record = try builder.finish(event)
    expect (record.view().readout(0) is :silent) == (event == 11)
  }

  builder.open(257, time: 9000)
  expect builder.add(stamped(0, 9010)).event == 257
}

test "a resync overrides those for later events, and moves no fragment" {
  var builder = builder_with(four_events)
  expect builder.add(stamped(13, 4010)).event == 13
  builder.resync(board: 0, counter: 100, event: 12)
  builder.resync(board: 0, counter: 255, event: 11)

  expect builder.resync(board: 2, counter: 5, event: 12) fails :unknown_board
  expect builder.resync(board: 1, counter: 5, event: 12) fails :no_clock
  expect builder.resync(board: 0, counter: 256, event: 12) fails :counter_too_wide
  expect builder.resync(board: 0, counter: 5, event: 14) fails :event_not_open

  expect builder.add(stamped(100, 3010)) fails :out_of_step(0, 100, some(12))
  expect builder.add(stamped(0, 3010)).event == 12
  expect builder.add(stamped(1, 4011, count: 0)) fails :duplicate(13)
  record = try builder.finish(13)
  expect record.view().readout(0) is :lit(_) and record.view().stamp(0) == 4010
}

test "a resync with several faults is refused for the first" {
  var builder = builder_with(four_events)
  expect builder.resync(board: 2, counter: 256, event: 14) fails :unknown_board
  expect builder.resync(board: 1, counter: 256, event: 14) fails :no_clock
  expect builder.resync(board: 0, counter: 256, event: 14) fails :counter_too_wide
}

test "a resync can give two events within a stamp's reach the same counter" {
  var builder = builder_with([(11, 1000), (12, 1004)])
  builder.resync(board: 0, counter: 11, event: 12)
  expect builder.add(stamped(11, 1014)) fails :ambiguous(11, 12)
}

// README.md warns of this.
test "a healthy board looks out of step if its stamp fits two triggers, and its own isn't open" {
  var builder = builder_with([(11, 1000)])
  expect builder.add(stamped(12, 1014)) fails :out_of_step(0, 12, some(11))
  builder.open(12, time: 1004)
  expect builder.add(stamped(12, 1014)).event == 12
}

// README.md warns of this.
test "a board that missed a trigger lands one event early if its stamp fits both" {
  var builder = builder_with([(1, 1000), (2, 1004)], [clocked])
  expect builder.add(stamped(1, 1016)) fails reason
    and "{reason}" == "board 0 is out of step: it shows 1 for event 2"
  expect builder.add(stamped(1, 1014)).event == 1
}

test "a time that's far too high shuts out later events, but not those that are open" {
  var builder = builder_with([(1, 1000), (2, 2000 + (1 << 40))], [clocked])
  expect builder.finish(2) is not none
  expect builder.open(3, time: 3000) fails BadTime(refusal)
    and "{refusal}" == "a new event's time has to be later than 1099511629776"
  expect builder.add(stamped(3, 3010)) fails reason and "{reason}" == "the stamp fits no open event"
  expect builder.add(stamped(1, 1010)) == Placed { event: 1, is_complete: true }
}

test "an event needs a time that rises, and its number is checked first" {
  var builder = builder_with([(5, 1000)])
  expect builder.open(6) fails :missing
  expect builder.open(6, time: 1000) fails :not_after(1000)
  expect builder.open(5, time: 900) fails OutOfOrder { last_opened: 5 }
  expect builder.open(5) fails OutOfOrder { last_opened: 5 }
  builder.open(6, time: last_tick)
  expect builder.add(stamped(6, 9)) fails :mistimed
  expect builder.add(stamped(6, last_tick)) fails :mistimed
}

test "the search for a counter stops at the highest event number" {
  highest = u64.max_value()
  var builder = builder_with([(highest - 1, 1000), (highest, 1001)])
  expect builder.add(stamped(0, 1010)) fails :out_of_step(0, 0, none)
  expect builder.add(stamped(255, 1010)).event == highest
}

// The event's time plus board 0's delay is below zero.
fn early_record() -> Record {
  early = Board { ..plain, clock: BoardClock { delay: -10, tolerance: 5 } }
  var builder = builder_with([(0, 5)], [early, plain])
  expect builder.add(stamped(0, last_tick - 4)) fails :mistimed
  expect builder.add(stamped(0, 0, count: 0)).event == 0
  expect builder.add(unstamped(0)).is_complete
  builder.finish(0) else panic("the event is open")
}

fn expect_early(view: RecordView) {
  expect view.event() == 0 and view.time() == 5
  expect view.readout(0) is :dark and view.stamp(0) == 0
  expect view.readout(1) is :lit(readings) and readings.list() == [pulse] and view.stamp(1) is none
}

test "a dark board keeps its stamp, even if that's 0" { expect_early(early_record().view()) }

// This was saved before records had times. Board 0 is lit in event 2, and board 1 is silent.
fn old_record() -> List<u8> {
  from_hex([
    "45565231020000000200000000000000",
    "60000000000000000000000000000000",
    "02000000000000000000000000000000",
    "50000000000000000100000002000000",
    "00000000000000000000000000000000",
    "00050078000023280000000000000000",
  ])
}

test "an event without a time is saved as it always was" {
  var builder = Builder.new([plain, plain])
  builder.open(1, time: last_tick)
  builder.recycle(try builder.finish(1))
  builder.open(2)
  _ = builder.add(Fragment.encode(0, 2, :big, [pulse]))
  expect (try builder.finish(2)).bytes == old_record()
}

test "records with and without times are read back in turn" {
  var builder = builder_with([(1, 0)])
  saved = (try builder.finish(1)).bytes + old_record() + early_record().bytes

  (first, after_first) = RecordView.parse(saved)
  expect first.time() == 0 and first.missing_boards() == [0, 1]
  expect first.stamp(0) is none and first.stamp(1) is none

  (second, after_second) = RecordView.parse(after_first)
  expect second.time() is none and second.stamp(0) is none and second.stamp(1) is none
  expect second.readout(0) is :lit(readings) and readings.list() == [pulse]

  (third, rest) = RecordView.parse(after_second)
  expect_early(third)
  expect rest.is_empty()
  for size in 0..third.bytes.size {
    expect RecordView.parse(third.bytes[..size]) fails :truncated
  }
}

test "a board without a clock is matched by its own counter, beside a shorter one with a clock" {
  var builder = Builder.new([
    Board { counter_bits: 1, max_readings: 0, clock: BoardClock { delay: 10, tolerance: 5 } },
    Board { counter_bits: 8, max_readings: 0 },
  ])

  for index, event in [u64(1), 2, 3, 257] { builder.open(event, time: 1000 * u64(index + 1)) }
  expect builder.add(Fragment.encode(1, 3, :big, [])) == Placed { event: 3, is_complete: false }
  expect builder.add(Fragment.encode(1, 1, :big, [])) fails :ambiguous(1, 257)
  expect builder.add(Fragment.encode(1, 5, :big, [])) fails :no_open_event
  expect builder.add(Fragment.encode(0, 1, :big, [], stamp: 3010))
    == Placed { event: 3, is_complete: true }
}

test "each board is matched by its own counter as events finish, with a clock or without" {
  clock = BoardClock { delay: 0, tolerance: 5000 }
  var builder = builder_with(
    [(1, 1000), (2, 2000), (3, 3000), (17, 4000)],
    [
      Board { ..plain, counter_bits: 1, clock },
      Board { ..plain, counter_bits: 8, clock },
      Board { ..plain, counter_bits: 4 },
    ],
  )

  from_first = Fragment.encode(0, 1, :big, [], stamp: 2000)
  from_second = Fragment.encode(1, 3, :big, [], stamp: 2000)
  from_third = Fragment.encode(2, 1, :big, [])
  expect builder.add(from_first) fails reason
    and "{reason}" == "the counter could mean event 1 or event 3"
  expect builder.add(from_second).event == 3
  expect builder.add(from_third) fails :ambiguous(1, 17)

  _ = builder.finish(1)
  expect builder.add(from_first) fails :ambiguous(3, 17)

  _ = builder.finish(3)
  expect builder.add(from_first).event == 17
  expect builder.add(Fragment.encode(1, 17, :big, [], stamp: 2000)).event == 17
  expect builder.add(from_third) == Placed { event: 17, is_complete: true }
  expect builder.add(from_second) fails fault
    and "{fault}" == "board 1 is out of step: it shows 3 for one of several events"
}
