// Checks that stamped fragments stay quick with 65,536 events open, however many of those fit the
// stamp alone or the counter alone. It's a script because a test's clock is simulated.

import eventrecords { Board, BoardClock, Builder, CounterBits, Fragment }

const event_count = 65_536
const ticks_apart = 100
const fits_all = u32.max_value()

// Board 0 sends every fragment. Board 1 only matters for the width of its counter.
data Load {
  name: Text,
  counter_bits: CounterBits = 32,
  other_counter_bits: CounterBits = 32,
  tolerance: u32? = 5,
  step: u64 = 1,
  resyncs_always: Bool = false,
}

const loads: List<Load> = [
  Load { name: "a 1-bit counter", counter_bits: 1 },
  Load { name: "an 8-bit counter", counter_bits: 8 },
  Load { name: "a resync for each fragment", counter_bits: 8, resyncs_always: true },
  Load { name: "a stamp that fits every event", tolerance: fits_all },
  Load { name: "that, with numbers that skip", tolerance: fits_all, counter_bits: 16, step: 4097 },
  Load { name: "that, beside a 1-bit board", tolerance: fits_all, other_counter_bits: 1 },
]

fn Load.time_to_add(self) -> Duration {
  clock = @tolerance.map(tolerance => BoardClock { delay: 0, tolerance })
  board = Board { counter_bits: @counter_bits, max_readings: 0, clock }
  var builder = Builder.new([board, Board { counter_bits: @other_counter_bits, max_readings: 0 }])
  for index in u64(0)..event_count { builder.open(index * @step, time: index * ticks_apart) }

  start = Clock.monotonic()
  for index in u64(0)..event_count {
    event = index * @step
    counter = if @resyncs_always { 0 } else { board.counter_for(event) }
    if @resyncs_always { builder.resync(0, counter, event) }
    placed = builder.add(Fragment.encode(0, counter, :big, [], clock.map(_ => index * ticks_apart)))
    if placed.event != event { panic("the fragment landed in another event") }
  }

  Clock.monotonic() - start
}

// A busy machine can slow any one run, so this takes the best of several.
fn Load.best_time(self) -> Duration {
  var best = @time_to_add()
  for _ in 0..4 { best = min(best, @time_to_add()) }
  best
}

// These take 3 to 10 times as long as with no clock. A walk over the events would take hundreds.
fn main() -> u8 {
  unstamped = Load { name: "no clock", tolerance: none }.best_time()
  Console.print("no clock: {unstamped}")
  for load in loads {
    time = load.best_time()
    Console.print("{load.name}: {time}")
    if time > unstamped * 50 { return 1 }
  }

  0
}
