// Checks where fragments land without using the matching rule or the model. Each fragment carries
// its true event in its reading's time.

import eventrecords { Board, Builder, ByteOrder, Fragment, Reading }
import random
import ./helpers { outcome_of }

fn pulse_from(board: Size, event: u64) -> Reading {
  Reading { channel: u16(board), charge: 1, time: u32(event) }
}

test "no event gets another's light, however its fragments are shuffled and repeated" (seed: u64) {
  var rng = random.new(seed)
  boards = [3, 4, 5, 8].map(counter_bits => Board { counter_bits, max_readings: 1 })
  events = List.filled_by(1 + rng.below(40), index => u64(250 + index))
  var builder = Builder.new(boards), traffic = List<List<u8>>()
  for event in events {
    builder.open(event)
    for number, board in boards {
      (counter, order) = (board.counter_for(event), ByteOrder.all[number % 2])
      bytes = Fragment.encode(u16(number), counter, order, [pulse_from(number, event)])
      traffic.grow_by(1 + rng.below(2), bytes)
    }
  }

  rng.shuffle(edit traffic)
  for bytes in traffic { _ = outcome_of(edit builder, bytes) }

  for event in events {
    record = try builder.finish(event)
    for number, board in boards {
      expect match record.view().readout(number) {
        :lit(readings) => readings.list() == [pulse_from(number, event)]
        :silent => events.size > 1 << board.counter_bits
        :dark => false
      }
    }
  }
}
