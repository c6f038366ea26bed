// Checks that assembling isn't slow when event numbers skip, as they do if they're a clock's ticks.
// It's a script because a test's clock is simulated.

import eventrecords { Board, Builder, Fragment }

const board = Board { counter_bits: 32, max_readings: 1 }
const board_count: u16 = 4
const event_count = 16_384

// All of the events are open at once, and they're within one lap of the counter.
fn time_to_assemble(step: u64) -> Duration {
  events = List.filled_by(event_count, index => u64(index) * step)
  var builder = Builder.new(List.filled(board_count, board))
  start = Clock.monotonic()
  for event in events { builder.open(event) }
  for event in events {
    for number in 0..board_count {
      _ = builder.add(Fragment.encode(number, board.counter_for(event), :big, []))
    }

    _ = builder.finish(event)
  }

  Clock.monotonic() - start
}

// A busy machine can slow any one run, so this takes the best of several.
fn best_time(step: u64) -> Duration {
  var best = time_to_assemble(step)
  for _ in 0..4 { best = min(best, time_to_assemble(step)) }
  best
}

fn main() -> u8 {
  (consecutive, skipping) = (best_time(1), best_time(4096))
  Console.print("consecutive numbers took {consecutive}, and every 4096th took {skipping}")
  if skipping < consecutive * 10 { 0 } else { 1 }
}
