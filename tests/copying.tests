// Checks that each payload is copied once. A second copy would need memory, whether for a buffer on
// the way or for a block that has to grow, so these count what's asked of the heap.

import eventrecords { Board, BoardClock, Builder, ByteOrder, Fragment, Record }
import sim
import ./helpers { pulse }

const trigger_time: u64 = 1000

// The limits are both odd and even, so some payloads need padding.
fn detector(board_count: Size) -> List<Board> {
  List.filled_by(board_count, number => Board { counter_bits: 8, max_readings: u32(300 - number) })
}

// Returns the record of an open event, in which every board has sent all that it can.
fn fill_without_allocating(
  edit builder: Builder,
  boards: [Board],
  event: u8,
  first_board: Size = 0,
) -> Record {
  for number in first_board..boards.size {
    board = boards[number]
    readings = List.filled(board.max_readings, pulse)
    stamp = board.clock.map(_ => trigger_time)
    bytes = Fragment.encode(u16(number), event, ByteOrder.all[number % 2], readings, stamp)
    expect sim.bytes_allocated(() => { _ = builder.add(bytes) }) == 0
  }

  var finished: Record? = none
  expect sim.bytes_allocated(() => { finished = builder.finish(event) }) == 0
  record = finished else panic("the event is open")
  expect record.bytes.size == builder.block_size
  record
}

test "once an event is open, filling and finishing it allocates nothing" {
  boards = detector(each(1, 48, 130))
  var builder = Builder.new(boards)
  expect sim.bytes_allocated(() => builder.open(1)) >= builder.block_size
  _ = fill_without_allocating(edit builder, boards, 1)
}

test "a time and stamps fit in the room that's reserved" {
  var boards = detector(48)
  for edit board in boards[..each(0, 1, 48)] { board.clock = BoardClock { delay: 0, tolerance: 0 } }
  var builder = Builder.new(boards)
  builder.open(1, trigger_time)
  _ = fill_without_allocating(edit builder, boards, 1)
}

test "a recycled block is used again" {
  boards = detector(48)
  var builder = Builder.new(boards)
  builder.open(1)
  record = builder.finish(1) else panic("the event is open")
  builder.recycle(record)

  // Only the directory is new, and it has 16 bytes for each board.
  expect sim.bytes_allocated(() => builder.open(2)) < 2 * 16 * boards.size
  _ = fill_without_allocating(edit builder, boards, 2)
}

test "a recycled block is still used again after a limit is lowered and restored" {
  boards = detector(48)
  var builder = Builder.new(boards)
  for event, limit in [300, 0, 300] {
    builder.set_max_readings(0, u32(limit))
    allocated = sim.bytes_allocated(() => builder.open(u64(event)))
    expect event == 0 or allocated < 2 * 16 * boards.size
    builder.recycle(try builder.finish(u64(event)))
  }
}

test "a recycled copy gets its capacity back before any payload is in it" {
  boards = detector(48)
  var builder = Builder.new(boards)
  builder.open(1)
  record = try builder.finish(1)
  builder.recycle(copy record)
  builder.open(2)
  _ = fill_without_allocating(edit builder, boards, 2)
}

test "a block from a smaller detector is replaced before any payload is in it" {
  boards = detector(48)
  var builder = Builder.new(boards), smaller = Builder.new(detector(1))
  smaller.open(1)
  builder.recycle(smaller.finish(1) else panic("the event is open"))
  builder.open(1)
  _ = fill_without_allocating(edit builder, boards, 1)
}

test "an event that's open when limits rise gets a larger block before any payload is in it" {
  var builder = Builder.new(List.filled(48, Board { counter_bits: 8, max_readings: 2 }))
  builder.open(1)
  (boards, reserved) = (detector(48), builder.block_size)
  for number, board in boards { builder.set_max_readings(u16(number), board.max_readings) }

  first = Fragment.encode(0, 1, :big, List.filled(boards[0].max_readings, pulse))
  expect sim.bytes_allocated(() => { _ = builder.add(first) }) >= builder.block_size - reserved
  _ = fill_without_allocating(edit builder, boards, 1, first_board: 1)
}

test "an event that needs a larger block takes a recycled one that's large enough" {
  var builder = Builder.new(List.filled(48, Board { counter_bits: 8, max_readings: 2 }))
  builder.open(1)
  boards = detector(48)
  for number, board in boards { builder.set_max_readings(u16(number), board.max_readings) }
  builder.open(2)
  builder.recycle(try builder.finish(2))

  // Only the event's list of limits is new.
  first = Fragment.encode(0, 1, :big, List.filled(boards[0].max_readings, pulse))
  expect sim.bytes_allocated(() => { _ = builder.add(first) }) < 2 * 4 * boards.size
  _ = fill_without_allocating(edit builder, boards, 1, first_board: 1)
}

test "a block with a payload in it never grows, whatever happens to the limits" {
  boards = detector(48)
  var builder = Builder.new(boards)
  builder.open(1)
  _ = builder.add(Fragment.encode(0, 1, :big, List.filled(boards[0].max_readings, pulse)))

  // The builder's list of limits is all that's copied.
  expect sim.bytes_allocated(() => builder.set_max_readings(1, 5000)) < 2 * 4 * boards.size
  expect builder.add(Fragment.encode(1, 1, :big, List.filled(5000, pulse))) fails :no_room(1)
  builder.set_max_readings(1, boards[1].max_readings)
  _ = fill_without_allocating(edit builder, boards, 1, first_board: 1)
}

test "a limit that ends up lower doesn't make another board's fragment allocate" {
  var builder = Builder.new(detector(48))
  builder.open(1)
  builder.set_max_readings(1, each(0, 1000))
  builder.set_max_readings(1, 1)
  bytes = Fragment.encode(0, 1, :big, [pulse])
  expect sim.bytes_allocated(() => { _ = builder.add(bytes) }) == 0
}

test "a copy of a small record leaves its block's spare capacity behind" {
  var builder = Builder.new(detector(48)), kept = List<Record>()
  builder.open(1)
  record = builder.finish(1) else panic("the event is open")
  expect sim.bytes_allocated(() => kept.push(copy record)) < 2 * record.bytes.size
  expect kept[0].bytes == record.bytes
}
