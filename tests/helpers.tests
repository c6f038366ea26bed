// The boards, builders and records that several files of tests use.

import eventrecords { Board, BoardClock, Builder, Damage, Placed, Reading, RecordView, Rejection }
import random { Rng }

pub const pulse = Reading { channel: 5, charge: 120, time: 9000 }

pub const plain = Board { counter_bits: 8, max_readings: 4 }
pub const clocked = Board { ..plain, clock: BoardClock { delay: 10, tolerance: 5 } }

// Each event is given as its number and its time. Unless other boards are given, board 0 has a
// clock and board 1 has none.
pub fn builder_with(events: [(u64, u64)], boards: [Board] = [clocked, plain]) -> Builder {
  var builder = Builder.new(boards)
  for (event, time) in events { builder.open(event, time) }
  builder
}

pub fn any_readings(edit rng: Rng, most: Size) -> List<Reading> {
  List.filled_by(rng.below(most + 1), _ => Reading {
    channel: u16.wrap(rng.next()),
    charge: u16.wrap(rng.next()),
    time: u32.wrap(rng.next()),
  })
}

pub type Outcome = placed(Placed) | rejected(Rejection)

pub fn outcome_of(edit builder: Builder, bytes: [u8]) -> Outcome {
  :placed(builder.add(bytes) catch reason { return :rejected(reason) })
}

// Returns the saved bytes of an event in which these fragments landed, in this order.
pub fn record_of(
  boards: [Board],
  event: u64,
  fragments: [List<u8>],
  time: u64? = none,
) -> List<u8> {
  var builder = Builder.new(boards)
  builder.open(event, time)
  for bytes in fragments { _ = builder.add(bytes) }
  record = builder.finish(event) else panic("the event is open")
  record.bytes
}

pub fn damage_in(bytes: [u8]) -> Damage? {
  _ = RecordView.parse(bytes) catch damage { return damage }
  none
}
