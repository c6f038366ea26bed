// Assembles two flashes from a network that shuffles, loses and repeats fragments, and draws each
// one from its record.

import eventrecords { Builder, RecordView }
import random
import ./tank

fn main() {
  var rng = random.new(7), builder = Builder.new(tank.boards), traffic = List<List<u8>>()

  // The 8-bit counters wrap between these two events.
  for event in [u64(255), 256] {
    builder.open(event)
    traffic.append(tank.flash(event, edit rng))
  }

  // One fragment is lost, one is cut short, and one comes twice.
  traffic.remove(61)
  traffic[47].truncate(5)
  traffic.push(traffic[50])
  rng.shuffle(edit traffic)

  for bytes in traffic {
    placed = builder.add(bytes) catch reason {
      Console.print("Rejected: {reason}")
      continue
    }

    if placed.is_complete and builder.finish(placed.event) is some(record) { draw(record.view()) }
  }

  // Nothing more is coming, so stop waiting for the boards that are missing.
  while builder.open_events.first() is some(event) and builder.finish(event) is some(record) {
    draw(record.view())
  }

  Console.print("\n@ bright   o dim   . no light   ? silent board")
}

fn draw(view: RecordView) {
  Console.print("\nEvent {view.event()}: {view.bytes.size} bytes, missing {view.missing_boards()}")
  for row in 0..tank.rows {
    Console.print(List.filled_by(tank.columns, column => symbol(view, column, row)).join(" "))
  }
}

fn symbol(view: RecordView, column: Size, row: Size) -> Text {
  (board, channel) = tank.wiring(column, row)
  match view.readout(board) {
    :silent => "?"
    :dark => "."
    :lit(readings) => {
      reading = readings.iter().first_where(each => each.channel == channel) else return "."
      if reading.charge >= 60 { "@" } else { "o" }
    }
  }
}
