// Times the builder on shuffled fragments, beside a loop that only copies the same bytes.

import eventrecords {
  Board, Builder, ByteOrder, CounterBits, Fragment, Reading, Record, RecordView,
}
import random

// Events are opened in batches, and each batch's fragments arrive in a random order.
data Load {
  name: Text,
  boards: Size = 48,
  counter_bits: CounterBits = 8,
  batch: Size = 16,
  mean_readings: Size = 32,
  max_readings: u32 = 64,
  laps: Size,
}

const loads: List<Load> = [
  Load { name: "small fragments", laps: 1000 },
  Load { name: "large fragments", mean_readings: 512, max_readings: 1024, laps: 100 },
  Load { name: "generous limits", max_readings: 65_536, laps: 200 },
  Load { name: "65,536 boards", boards: 65_536, counter_bits: 4, mean_readings: 4, laps: 5 },
  Load {
    name: "65,536 open",
    counter_bits: 16,
    batch: 65_536,
    mean_readings: 4,
    max_readings: 8,
    laps: 2,
  },
]

// Returns the fragments for one lap of the counter, which suit every later lap as well.
fn Load.batches(self) -> List<List<List<u8>>> {
  var rng = random.new(1)
  pulses = List.filled(2 * @mean_readings, Reading { channel: 1, charge: 2, time: 3 })
  List.filled_by((1 << @counter_bits) / @batch, batch => {
    var arrivals = List.filled_by(@batch * @boards, index => index)
    rng.shuffle(edit arrivals)
    arrivals.map(index => {
      (board, counter) = (index % @boards, batch * @batch + index / @boards)
      readings = pulses[..rng.below(pulses.size + 1)]
      Fragment.encode(u16(board), u32(counter), ByteOrder.all[board % 2], readings)
    })
  })
}

fn Load.assemble<E>(self, batches: [List<List<u8>>], consume: fn(Record) -> Int fails E) -> Int {
  board = Board { counter_bits: @counter_bits, max_readings: @max_readings }
  var builder = Builder.new(List.filled(@boards, board)), next_event = u64(0), total = 0
  for _ in 0..@laps {
    for fragments in batches {
      for _ in 0..@batch {
        builder.open(next_event)
        next_event += 1
      }

      for bytes in fragments {
        placed = builder.add(bytes)
        if placed.is_complete and builder.finish(placed.event) is some(record) {
          total += consume(record)
          builder.recycle(record)
        }
      }
    }
  }

  total
}

fn Load.only_copy(self, batches: [List<List<u8>>]) -> Int {
  var buffer = List<u8>(), total = 0
  for _ in 0..@laps {
    for fragments in batches {
      buffer.clear()
      for bytes in fragments { buffer.extend(bytes) }
      total += buffer.size
    }
  }

  total
}

fn total_charge(view: RecordView) -> Int {
  var total = 0
  for board in 0..view.board_count {
    :lit(readings) = view.readout(board) else continue
    for reading in readings.iter() { total += reading.charge }
  }

  total
}

fn Load.time<E>(self, job: Str, run: fn() -> Int fails E) {
  start = Clock.monotonic()
  checksum = run()
  seconds = (Clock.monotonic() - start).float_seconds()
  events = F64(@laps << @counter_bits)
  each = (1e9 * seconds / events / F64(@boards)).to_fixed(0).pad_start(5)
  rate = (events / seconds).to_fixed(0).pad_start(8)
  Console.print("  {job.pad_end(24)}{each} ns a fragment {rate} events a second  ({checksum})")
}

fn main() {
  for load in loads {
    Console.print(load.name)
    batches = load.batches()
    load.time("only copy", () => load.only_copy(batches))
    load.time("assemble", () => load.assemble(batches, record => record.bytes.size))
    load.time("assemble, read", () => load.assemble(batches, record => total_charge(record.view())))
    load.time("assemble, parse, read", () => {
      load.assemble(batches, record => total_charge(RecordView.parse(record.bytes).0))
    })
  }
}
