// Follows README.md's recipe for a board that misses triggers. This doesn't use the matching rule:
// each fragment carries its true event in its reading's time.

import eventrecords { Board, BoardClock, Builder, Fragment, Placed, Reading }
import random

fn add_in_step(edit builder: Builder, bytes: [u8]) -> Placed {
  builder.add(bytes) catch :out_of_step(board, counter, some(event)) {
    builder.resync(board, counter, event)
    builder.add(bytes)
  }
}

fn pulse_for(event: u32) -> Reading { Reading { channel: 1, charge: 2, time: event } }

test "no event gets another's light, whichever triggers its boards miss" (seed: u64) {
  var rng = random.new(seed)
  clock = BoardClock { delay: 10, tolerance: 5 }
  boards = [2, 8].map(counter_bits => Board { counter_bits, max_readings: 1, clock })
  events = List.filled_by(300, index => u32(index))
  var builder = Builder.new(boards), traffic = List<List<u8>>(), missed = Set<(Int, u32)>()
  for event in events { builder.open(event, time: 100 * event) }

  for number, board in boards {
    var counted = u64(0)
    for event in events {
      if rng.chance(0.02) {
        missed.add((number, event))
        continue
      }

      stamp = 100 * u64(event) + u64(5 + rng.below(11))
      traffic.push(
        Fragment.encode(u16(number), board.counter_for(counted), :big, [pulse_for(event)], stamp)
      )
      counted += 1
    }
  }

  if rng.chance(0.5) { rng.shuffle(edit traffic) }
  for bytes in traffic { _ = add_in_step(edit builder, bytes) }

  for event in events {
    record = try builder.finish(event)
    for number in 0..boards.size {
      expect match record.view().readout(number) {
        :lit(readings) => readings.list() == [pulse_for(event)]
        :silent => missed.has((number, event))
        :dark => false
      }
    }
  }
}
