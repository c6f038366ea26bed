// Compares the package with a plain model, which searches every event and keeps each fragment as
// it was sent.

import eventrecords {
  Board, BoardClock, Builder, ByteOrder, Fragment, Placed, Reading, Record, RecordView,
}
import random { Rng }
import ./helpers { Outcome, any_readings, outcome_of }

data Sent {
  board: u16,
  counter: u32,
  order: ByteOrder,
  readings: List<Reading>,
  stamp: u64? = none,
}

// An event's boards are noted as they were when it was opened, and when its first readings landed.
data ModelEvent {
  number: u64,
  time: u64? = none,
  fragments: List<Sent> = [],
  at_open: List<Board>,
  at_first_light: List<Board>? = none,
}

data Resync { board: u16, counter: u32, event: u64 }

data Model {
  boards: List<Board>,
  events: List<ModelEvent> = [],
  resyncs: List<Resync> = [],
  has_set_limit: Bool = false,
}

// Every resync is kept, and the latest one that reaches the event decides.
fn Model.counter_for(self, board: u16, event: u64) -> u32 {
  lap = u64(2).pow(@boards[board].counter_bits)
  match @resyncs.last_where(resync => resync.board == board and resync.event <= event) {
    some(resync) => u32((i128(resync.counter) + (event - resync.event)) % lap)
    none => u32(event % lap)
  }
}

fn is_in_time(clock: BoardClock, stamp: u64, event: ModelEvent) -> Bool {
  time = event.time else panic("an event has a time if a board has a clock")
  error = i128(stamp) - (i128(time) + clock.delay)
  max(error, -error) <= clock.tolerance
}

fn ModelEvent.room_for(self, board: Size) -> Int {
  later = @at_first_light else @at_open
  Int(max(@at_open[board].max_readings, later[board].max_readings)).round_up(2)
}

// The size of the event's record if every board filled its room.
fn ModelEvent.largest_size(self) -> Size {
  boards = List.filled_by(@at_open.size, number => {
    Board { ..@at_open[number], max_readings: u32(@room_for(number)) }
  })

  Builder.new(boards).block_size
}

fn Model.add(edit self, sent: Sent) -> Outcome {
  board = @boards.get(sent.board) else return :rejected(:unknown_board)
  if (board.clock is none) != (sent.stamp is none) {
    return :rejected(if sent.stamp is none { :missing_stamp } else { :unexpected_stamp })
  }

  lap = u64(2).pow(board.counter_bits)
  if sent.counter >= lap { return :rejected(:counter_too_wide) }
  if sent.readings.size > board.max_readings { return :rejected(:too_many_readings) }

  var numbers = @events.map(event => event.number)
  if board.clock is some(clock) and sent.stamp is some(stamp) {
    numbers = @events.filter(event => is_in_time(clock, stamp, event)).map(event => event.number)
    if numbers.is_empty() { return :rejected(:mistimed) }
  }

  meanings = numbers.filter(number => @counter_for(sent.board, number) == sent.counter)
  if meanings.is_empty() {
    if sent.stamp is none { return :rejected(:no_open_event) }
    named: u64? = if numbers.size == 1 { numbers[0] } else { none }
    return :rejected(:out_of_step(sent.board, sent.counter, named))
  }

  if meanings.size > 1 { return :rejected(:ambiguous(meanings[0], meanings[1])) }

  edit meant = @events.first_where(event => event.number == meanings[0]) else never
  if meant.fragments.any(other => other.board == sent.board) {
    return :rejected(:duplicate(meant.number))
  }

  if meant.at_first_light is not none and sent.readings.size > meant.room_for(sent.board) {
    return :rejected(:no_room(meant.number))
  }

  if meant.at_first_light is none and not sent.readings.is_empty() {
    meant.at_first_light = @boards
  }

  meant.fragments.push(sent)
  :placed(Placed { event: meant.number, is_complete: meant.fragments.size == @boards.size })
}

fn Sent.bytes(self) -> List<u8> { Fragment.encode(@board, @counter, @order, @readings, @stamp) }

fn add_to_both(edit builder: Builder, edit model: Model, sent: Sent) {
  expect outcome_of(edit builder, sent.bytes()) == model.add(sent)
}

// Finishes the open event at a position, and returns its record once that's been checked.
fn finish_in_both(edit builder: Builder, edit model: Model, at: Size) -> Record {
  event = model.events.remove(at)
  record = builder.finish(event.number) else panic("the event is open")
  expect_same(record, event, model.boards.size)
  expect model.has_set_limit or record.bytes.size <= builder.block_size
  record
}

fn finish_all_in_both(edit builder: Builder, edit model: Model) {
  while not model.events.is_empty() { _ = finish_in_both(edit builder, edit model, 0) }
}

fn change_any_limit(edit rng: Rng, edit builder: Builder, edit model: Model) {
  (board, limit) = (u16(rng.below(model.boards.size + 1)), u32(rng.below(9)))
  if board < model.boards.size {
    builder.set_max_readings(board, limit)
    model.boards[board].max_readings = limit
    model.has_set_limit = true
  } else {
    expect builder.set_max_readings(board, limit) fails :unknown_board
  }

  expect builder.block_size == Builder.new(model.boards).block_size
  for number, each_board in model.boards {
    expect builder.max_readings(u16(number)) == each_board.max_readings
  }
}

fn expect_same(record: Record, event: ModelEvent, board_count: Size) {
  (parsed, rest) = RecordView.parse(record.bytes)
  expect rest.is_empty() and record.bytes.size % 16 == 0
  expect record.bytes.size <= event.largest_size()
  for view in [record.view(), parsed] {
    expect view.event() == event.number and view.board_count == board_count
    expect view.time() == event.time
    (bitmap, missing) = (view.missing_bitmap(), view.missing_boards())
    expect missing.size == board_count - event.fragments.size
    expect bitmap.sum(word => word.count_ones()) == missing.size
    for board in 0..board_count {
      fragment = event.fragments.first_where(sent => sent.board == board)
      expect ((bitmap[board / 64] >> (board % 64)) & 1 == 1) == (fragment is none)
      expect missing.has(board) == (fragment is none)
      expect view.stamp(board) == fragment?.stamp
      expect match view.readout(board) {
        :silent => fragment is none
        :dark => fragment is some(sent) and sent.readings.is_empty()
        :lit(readings) => fragment is some(sent)
          and not sent.readings.is_empty()
          and readings.list() == sent.readings
          and readings.order == sent.order
          and readings.payload == sent.bytes()[(if sent.stamp is none { 12 } else { 20 })..]
      }
    }
  }
}

fn good_fragment(edit rng: Rng, boards: [Board], number: Size, event: u64) -> Sent {
  Sent {
    board: u16(number),
    counter: u32(event % u64(2).pow(boards[number].counter_bits)),
    order: if rng.chance(0.5) { :big } else { :little },
    readings: any_readings(edit rng, boards[number].max_readings),
  }
}

// Most fragments are for a recent event, and suit their board.
fn any_fragment(edit rng: Rng, boards: [Board], newest: u64) -> Sent {
  number = rng.below(boards.size)
  lap = u64(2).pow(if rng.chance(0.05) { 32 } else { boards[number].counter_bits })
  Sent {
    board: u16(if rng.chance(0.05) { boards.size } else { number }),
    counter: u32((newest - u64(rng.below(4))) % lap),
    order: if rng.chance(0.5) { :big } else { :little },
    readings: any_readings(edit rng, 3),
  }
}

// Every board reports, in any order, and up to two fragments are lost. Stray fragments alone would
// never complete an event that has dozens of boards.
fn flash(edit rng: Rng, boards: [Board], event: u64) -> List<Sent> {
  var traffic =
    List.filled_by(boards.size, number => good_fragment(edit rng, boards, number, event))
  rng.shuffle(edit traffic)
  for _ in 0..rng.below(3) { traffic.pop() }
  traffic
}

// The long jumps put events a lap apart for the wide counters too.
const widths = [1, 2, 3, 8, 12, 13, 32]
const jumps: [u64] = [1, 1, 1, 1, 1, 2, 3, 255, 256, 4096, 8192, 1 << 32]

test "the builder agrees with the model" (seed: u64) {
  var rng = random.new(seed)
  board_count = 1 + rng.below(4)
  compare_with_model(edit rng, board_count, widths)
}

test "the builder agrees with the model for dozens of boards" (seed: u64) {
  var rng = random.new(seed)
  for board_count in [5 + rng.below(59), 64, 65 + rng.below(70)] {
    // Among so many boards, one would nearly always have the narrowest counter that's allowed.
    narrowest = rng.below(widths.size)
    compare_with_model(edit rng, board_count, widths[narrowest..])
  }
}

test "the builder agrees with the model while limits change" (seed: u64) {
  var rng = random.new(seed)
  board_count = 1 + rng.below(8)
  compare_with_model(edit rng, board_count, widths[3..], limits_change: true)
}

fn compare_with_model(
  edit rng: Rng,
  board_count: Size,
  counter_widths: [Int],
  limits_change: Bool = false,
) {
  boards = List.filled_by(board_count, _ => Board {
    counter_bits: counter_widths[rng.below(counter_widths.size)],
    max_readings: u32(rng.below(6)),
  })

  var builder = Builder.new(boards), model = Model { boards }, newest = u64(10)
  for _ in 0..200 {
    if limits_change and rng.chance(0.3) { change_any_limit(edit rng, edit builder, edit model) }
    match rng.below(8) {
      0 => {
        newest += jumps[rng.below(jumps.size)]
        builder.open(newest)
        model.events.push(ModelEvent { number: newest, at_open: model.boards })
      }
      1 if not model.events.is_empty() => {
        record = finish_in_both(edit builder, edit model, rng.below(model.events.size))
        if rng.chance(0.5) { builder.recycle(record) }
      }
      2 if rng.chance(0.5) => for sent in flash(edit rng, model.boards, newest) {
        add_to_both(edit builder, edit model, sent)
      }
      else => add_to_both(edit builder, edit model, any_fragment(edit rng, boards, newest))
    }

    expect builder.open_events == model.events.map(event => event.number)
  }

  finish_all_in_both(edit builder, edit model)
}

// The tolerances reach from a single tick to every open event.
fn any_board(edit rng: Rng) -> Board {
  tolerances: [u32] = [0, 2, 10, 60, u32.max_value()]
  clock = BoardClock {
    delay: i32(rng.below(41) - 20),
    tolerance: tolerances[rng.below(tolerances.size)],
  }

  Board {
    counter_bits: widths[rng.below(widths.size)],
    max_readings: u32(rng.below(4)),
    clock: if rng.chance(0.7) { clock } else { none },
  }
}

// Returns a fragment that's about right for an event, though its counter or its stamp may be off.
fn Model.fragment_near(self, edit rng: Rng, board: u16, event: ModelEvent) -> Sent {
  var sent = good_fragment(edit rng, @boards, board, event.number)
  if rng.chance(0.8) { sent.counter = @counter_for(board, event.number) }
  if rng.chance(0.1) { sent.counter = sent.counter +% 1 }
  if (@boards[board].clock is not none) == rng.chance(0.95) {
    delay = @boards[board].clock?.delay else 0
    sent.stamp = event.time.map(time => time +% u64.wrap(rng.below(9) - 4 + delay))
  }

  sent
}

test "the builder agrees with the model when boards have clocks and are resynced" (seed: u64) {
  compare_with_clocks(seed, limits_change: false)
}

test "the builder agrees with the model when limits change among resyncs" (seed: u64) {
  compare_with_clocks(seed, limits_change: true)
}

fn compare_with_clocks(seed: u64, limits_change: Bool) {
  var rng = random.new(seed)
  boards =
    List.filled_by(1 + rng.below(if rng.chance(0.1) { 134 } else { 3 }), _ => any_board(edit rng))
  var builder = Builder.new(boards), model = Model { boards }
  var newest = if rng.chance(0.5) { u64(0) } else { u64.max_value() - (1 << 42) }
  var time = if rng.chance(0.5) { u64(0) } else { u64.max_value() - 4000 }
  most_open = 1 + rng.below(20)
  for _ in 0..400 {
    if limits_change and rng.chance(0.2) { change_any_limit(edit rng, edit builder, edit model) }
    if model.events.is_empty() or rng.chance(0.2) {
      newest += jumps[rng.below(jumps.size)]
      time += u64(1 + rng.below(10))
      builder.open(newest, time)
      model.events.push(ModelEvent { number: newest, time, at_open: model.boards })
    }

    (board, at) = (u16(rng.below(boards.size)), rng.below(model.events.size))
    if model.events.size > most_open {
      builder.recycle(finish_in_both(edit builder, edit model, at))
    } else if boards[board].clock is not none and rng.chance(0.3) {
      event = model.events[at].number
      counter = boards[board].counter_for(event -% u64(rng.below(5)))
      builder.resync(board, counter, event)
      model.resyncs.push(Resync { board, counter, event })
    } else {
      sent = model.fragment_near(edit rng, board, model.events[at])
      add_to_both(edit builder, edit model, sent)
    }
  }

  finish_all_in_both(edit builder, edit model)
}
