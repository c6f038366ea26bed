// Checks that a short counter on a board with a clock doesn't slow adding from the boards without
// one, with 65,536 events open.

import eventrecords { Board, BoardClock, CounterBits, Reading }
import ./timing { Load }

const clock = BoardClock { delay: 10, tolerance: 5 }
const pulse = Reading { channel: 1, charge: 2, time: 3 }

// Board 0 has the clock, and the other 47 have none. The events' numbers are a step apart.
data Case { counter_bits: CounterBits, step: u64, other_counter_bits: CounterBits = 32 }

const cases: List<Case> = [
  Case { counter_bits: 1, step: 1 },
  Case { counter_bits: 8, step: 64 },
  // These span thousands of laps of the other counters, though no two events look the same to them.
  Case { counter_bits: 1, step: 4097, other_counter_bits: 16 },
]

fn Case.load(self) -> Load {
  var boards = List.filled(48, Board { counter_bits: @other_counter_bits, max_readings: 1 })
  boards[0] = Board { counter_bits: @counter_bits, max_readings: 1, clock }
  Load { boards, senders: 48, readings: [pulse], first_index: 1, step: @step, ticks_apart: 1000 }
}

fn main() -> u8 {
  for case in cases {
    wide = Case { ..case, counter_bits: 32 }.load().time()
    if not case.load().is_quick("{case}", wide, multiple: 3) { return 1 }
  }

  0
}
