// Checks that stamped fragments stay quick with 65,536 events open, however many of those fit the
// stamp alone or the counter alone.

import eventrecords { Board, BoardClock, CounterBits }
import ./timing { Load }

const fits_all = u32.max_value()

// Board 0 sends every fragment. Board 1 only matters for the width of its counter.
data Case {
  name: Text,
  counter_bits: CounterBits = 32,
  other_counter_bits: CounterBits = 32,
  tolerance: u32? = 5,
  step: u64 = 1,
  resyncs_always: Bool = false,
}

const cases: List<Case> = [
  Case { name: "a 1-bit counter", counter_bits: 1 },
  Case { name: "an 8-bit counter", counter_bits: 8 },
  Case { name: "a resync for each fragment", counter_bits: 8, resyncs_always: true },
  Case { name: "a stamp that fits every event", tolerance: fits_all },
  Case { name: "that, with numbers that skip", tolerance: fits_all, counter_bits: 16, step: 4097 },
  Case { name: "that, beside a 1-bit board", tolerance: fits_all, other_counter_bits: 1 },
]

fn Case.load(self) -> Load {
  clock = @tolerance.map(tolerance => BoardClock { delay: 0, tolerance })
  boards = [
    Board { counter_bits: @counter_bits, max_readings: 0, clock },
    Board { counter_bits: @other_counter_bits, max_readings: 0 },
  ]

  Load { boards, senders: 1, step: @step, ticks_apart: 100, resyncs_always: @resyncs_always }
}

// These take 3 to 10 times as long as with no clock. A walk over the events would take hundreds.
fn main() -> u8 {
  unstamped = Case { name: "no clock", tolerance: none }.load().best_time()
  for case in cases {
    if not case.load().is_quick(case.name, unstamped, multiple: 50) { return 1 }
  }

  0
}
