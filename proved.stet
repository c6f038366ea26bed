// This file is only here for its proofs, and the package's users can't import it.
//
// A function's claims and its `must not panic` only cover the calls that meet its `require` lines.
// These pass on whatever a board, a trigger or a file could send, so they can't be proved if a
// `require` is added that such input could break.

must not panic

import ./eventrecords { Builder, ByteOrder, Fragment, Readings, RecordView }

pub fn assemble_anything(
  edit builder: Builder,
  opened: u64,
  time: u64?,
  bytes: [u8],
  finished: u64,
) {
  builder.open(opened, time) catch _ {}
  _ = builder.add(bytes) catch _ {}
  if builder.finish(finished) is some(record) {
    read_everything(record.view())
    builder.recycle(record)
  }
}

pub fn place_anything(
  edit builder: Builder,
  board: u16,
  counter: u32,
  payload: [u8],
  order: ByteOrder,
  stamp: u64?,
) {
  readings = Readings.from_payload(payload, order) else return
  _ = builder.place(Fragment { board, counter, readings, stamp })
}

pub fn resync_anything(edit builder: Builder, board: u16, counter: u32, event: u64) {
  builder.resync(board, counter, event)
}

pub fn set_any_limit(edit builder: Builder, board: u16, max_readings: u32) {
  _ = builder.max_readings(board)
  builder.set_max_readings(board, max_readings)
}

pub fn load_anything(bytes: [u8]) { read_everything(RecordView.parse(bytes).0) }

fn read_everything(view: RecordView) {
  _ = (view.event(), view.time(), view.missing_bitmap(), view.missing_boards())
  for board in 0..view.board_count {
    _ = view.stamp(board)
    :lit(readings) = view.readout(board) else continue
    _ = readings.list()
    for _ in readings.iter() {}
  }
}
