// Checks that a short counter on a board with a clock doesn't slow adding from the boards without
// one. It's a script because a test's clock is simulated.

import eventrecords { Board, BoardClock, Builder, CounterBits, Fragment, Reading }

const event_count = 65_536
const clock = BoardClock { delay: 10, tolerance: 5 }
const pulse = Reading { channel: 1, charge: 2, time: 3 }

// Board 0 has the clock, and the other 47 have none. The events' numbers are a step apart.
data Load { counter_bits: CounterBits, step: u64, other_counter_bits: CounterBits = 32 }

const loads: List<Load> = [
  Load { counter_bits: 1, step: 1 },
  Load { counter_bits: 8, step: 64 },
  // These span thousands of laps of the other counters, though no two events look the same to them.
  Load { counter_bits: 1, step: 4097, other_counter_bits: 16 },
]

// Gives up once the adds have taken longer than the limit.
fn Load.time_to_add(self, limit: Duration) -> Duration? {
  var boards = List.filled(48, Board { counter_bits: @other_counter_bits, max_readings: 1 })
  boards[0] = Board { counter_bits: @counter_bits, max_readings: 1, clock }
  var builder = Builder.new(boards)
  for index in u64(1)..=event_count { builder.open(index * @step, time: index * 1000) }

  start = Clock.monotonic()
  for index in u64(1)..=event_count {
    event = index * @step
    for number, board in boards {
      stamp = board.clock.map(_ => index * 1000 + 10)
      bytes = Fragment.encode(u16(number), board.counter_for(event), :big, [pulse], stamp)
      if builder.add(bytes).event != event { panic("the fragment landed in another event") }
    }

    if Clock.monotonic() - start > limit { return none }
  }

  Clock.monotonic() - start
}

// A busy machine can slow any one run, so each load has several tries.
fn main() -> u8 {
  for load in loads {
    wide = Load { ..load, counter_bits: 32 }.time_to_add(forever) else panic("it has no limit")
    var time: Duration? = none
    for _ in 0..5 { time = time else load.time_to_add(wide * 3) }
    if time is some(short) {
      Console.print("{load} took {short}, against {wide} with 32 bits")
    } else {
      Console.print("{load} took over three times the {wide} that 32 bits did")
      return 1
    }
  }

  0
}
