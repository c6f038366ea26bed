import ./readings { Reading }
import ./record { RecordView }

const narrow: u16 = 0
const wide: u16 = 1
const pulse = Reading { channel: 1, charge: 2, time: 3 }

fn builder_with(events: [u64]) -> Builder {
  var builder = Builder.new([
    Board { counter_bits: 4, max_readings: 2 },
    Board { counter_bits: 32, max_readings: 2 },
  ])

  for event in events { builder.open(event) }
  builder
}

fn Builder.send(edit self, board: u16, counter: u32, count: Size = 1) -> Placed {
  @add(Fragment.encode(board, counter, :big, List.filled(count, pulse)))
}

fn Builder.missing_at_finish(edit self, event: u64) -> List<Int>? {
  record = try @finish(event)
  record.view().missing_boards()
}

test "fragments find their events on both sides of a wrap" {
  var builder = builder_with([15, 16])
  expect builder.send(narrow, 0) == Placed { event: 16, is_complete: false }
  expect builder.send(wide, 15) == Placed { event: 15, is_complete: false }
  expect builder.send(wide, 16) == Placed { event: 16, is_complete: true }
  expect builder.send(narrow, 15) == Placed { event: 15, is_complete: true }
}

test "an event is complete at its last board, and no sooner" {
  board_count = each(1, 32, 33, 48, 64, 65, 257, max_boards)
  var builder = Builder.new(List.filled(board_count, Board { counter_bits: 8, max_readings: 1 }))
  builder.open(7)
  for board in reverse 0..board_count {
    expect builder.send(u16(board), 7, count: board % 2).is_complete == (board == 0)
  }

  expect builder.missing_at_finish(7) == []
}

test "a counter that could mean two open events goes into neither" {
  var builder = builder_with([3, 19, 35])
  expect builder.send(narrow, 3) fails :ambiguous(3, 19)
  expect builder.send(wide, 19).event == 19
  expect builder.missing_at_finish(3) == [0, 1]
  expect builder.send(narrow, 3) fails :ambiguous(19, 35)
  expect builder.missing_at_finish(19) == [0]
}

test "a repeat isn't taken for the same board's fragment of a lap later" {
  var builder = builder_with([3])
  expect builder.send(narrow, 3).event == 3
  builder.open(19)
  expect builder.send(narrow, 3) fails :ambiguous(3, 19)
}

test "a duplicate doesn't replace the first fragment" {
  var builder = builder_with([3])
  _ = builder.send(narrow, 3, count: 0)
  expect builder.send(narrow, 3) fails :duplicate(3)
  record = try builder.finish(3)
  expect record.view().readout(narrow) is :dark
}

test "a fragment that's early or late has no event" {
  var builder = builder_with([3, 4])
  _ = builder.finish(3)
  expect builder.send(narrow, each(3, 5)) fails :no_open_event
}

test "a fragment has to suit its board" {
  var builder = builder_with([16])
  expect builder.send(2, 0) fails :unknown_board
  expect builder.send(narrow, 16) fails :counter_too_wide
  expect builder.send(narrow, 0, count: 3) fails :too_many_readings
  expect builder.add(Fragment.encode(narrow, 0, :big, [], stamp: 0)) fails :unexpected_stamp
  expect builder.add([]) fails :truncated
  expect builder.send(narrow, 0, count: 2).event == 16
}

test "an event is opened once and finished once" {
  var builder = builder_with([0, 3, 4])
  expect builder.finish(4) is not none and builder.finish(4) is none
  expect builder.open(each(2, 3, 4)) fails OutOfOrder { last_opened: 4 }
  expect builder.open_events == [0, 3]
}

test "the widest counter wraps too, at the highest event numbers" {
  last = u64.max_value()
  var builder = builder_with([last - (1 << 32), last - 1, last])
  expect builder.send(wide, 0xffff_ffff) fails :ambiguous(_, _)
  expect builder.send(wide, 0xffff_fffe).event == last - 1
  record = try builder.finish(last)
  expect record.view().event() == last
}

test "a recycled record leaves nothing of its event behind" {
  var builder = builder_with([3]), fresh = builder_with([4])
  for board in [narrow, wide] { _ = builder.send(board, 3, count: 2) }
  record = try builder.finish(3)
  builder.recycle(record)
  builder.open(4)
  expect builder.pool.spares.is_empty()

  expect builder.send(wide, 4) == fresh.send(wide, 4)
  expect (try builder.finish(4)).bytes == (try fresh.finish(4)).bytes
}

test "a record gives its event's time, fresh or saved" {
  time: u64? = each(none, 0, 1000, u64.max_value())
  var builder = builder_with([])
  builder.open(3, time)
  record = try builder.finish(3)
  expect record.view().time() == time and RecordView.parse(record.bytes).0.time() == time
}

test "times have to rise, even past events that are finished or have no time" {
  var builder = builder_with([])
  builder.open(3, time: 1000)
  _ = builder.finish(3)
  builder.open(4)
  expect builder.open(5, time: each(999, 1000)) fails :not_after(1000)
  expect builder.open(4, time: each(999, 2000)) fails OutOfOrder { last_opened: 4 }
  builder.open(5, time: 1001)
  expect builder.open_events == [4, 5]
}
