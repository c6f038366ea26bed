// A readout board, and what its counter shows.

part of builder

pub type CounterBits = Int where 1 <= it <= 32

// A board's counter is the lowest counter_bits of the event's number. Every event reserves room for
// each board's max_readings, so a noisy board can't crowd out another. A board stamps its fragments
// if it has a clock.
pub data Board { counter_bits: CounterBits, max_readings: u32, clock: BoardClock? = none }

// Returns what this board's counter shows for an event, if it has never been resynced.
pub fn Board.counter_for(self, event: u64) -> u32 {
  claim result == event % (u64(1) << @counter_bits)

  @wiring().counter_for(event)
}

// What never changes about a board, which is how its fragments name their event. A builder keeps
// the board's limit apart from this, in its Room.
data Wiring { counter_bits: CounterBits, clock: BoardClock? }

fn Board.wiring(self) -> Wiring { Wiring { counter_bits: @counter_bits, clock: @clock } }

fn Wiring.counter_for(self, event: u64) -> u32 {
  claim could_mean(self, result, event)

  u32(low_bits(event, @counter_bits))
}

spec fn could_mean(board: Wiring, counter: u32, event: u64) -> Bool {
  event % (u64(1) << board.counter_bits) == counter
}

spec fn Wiring.confuses(self, event: u64, other: u64) -> Bool {
  low_bits(event, @counter_bits) == low_bits(other, @counter_bits)
}

fn low_bits(number: u64, bits: CounterBits) -> u64 {
  claim result == number % (u64(1) << bits)

  number & ((u64(1) << bits) - 1)
}

// Whether this is the narrowest counter of the boards with clocks, or of those without. If there
// are no such boards, it's the widest that a counter can be.
spec fn is_narrowest(bits: CounterBits, boards: [Wiring], with_clock: Bool) -> Bool {
  (every board in boards {
    if (board.clock is not none) == with_clock { bits <= board.counter_bits }
  })
    and (bits == 32 or any board in boards {
      (board.clock is not none) == with_clock and bits == board.counter_bits
    })
}

fn narrowest_counter(boards: [Wiring], with_clock: Bool) -> CounterBits {
  claim is_narrowest(result, boards, with_clock)

  var narrowest: CounterBits = 32
  for board in boards {
    if (board.clock is not none) == with_clock { narrowest = min(narrowest, board.counter_bits) }
  }

  narrowest
}
