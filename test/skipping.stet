// Checks that assembling isn't slow when event numbers skip, as they do if they're a clock's ticks.

import eventrecords { Board }
import ./timing { Load }

// All of the events are open at once, and they're within one lap of the counter.
fn load_with(step: u64) -> Load {
  boards = List.filled(4, Board { counter_bits: 32, max_readings: 1 })
  Load { boards, senders: 4, event_count: 16_384, step, is_whole_life: true }
}

fn main() -> u8 {
  consecutive = load_with(step: 1).best_time()
  if load_with(step: 4096).is_quick("every 4096th number", consecutive, multiple: 10) {
    0
  } else {
    1
  }
}
