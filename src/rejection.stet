// Every reason for which a fragment can be turned away.

pub type Rejection =
  | no_byte_order_mark
  | truncated
  | trailing_bytes
  | unknown_board
  | missing_stamp
  | unexpected_stamp
  | counter_too_wide
  | too_many_readings
  | no_open_event  // A stamped fragment gets one of the next two instead.
  | mistimed
  | out_of_step(u16, u32, u64?)  // Its board and counter, and the event if its stamp fits just one.
  | ambiguous(u64, u64)          // These are the two oldest open events that it could belong to.
  | duplicate(u64)
  | no_room(u64)  // Its board's limit was raised after this event's first readings had landed.

Rejection is Shown {
  fn text(self) -> Text {
    match self {
      :no_byte_order_mark => "the fragment doesn't begin with a byte order mark"
      :truncated => "the fragment is cut short"
      :trailing_bytes => "the fragment is longer than its header says"
      :unknown_board => "the detector has no such board"
      :missing_stamp => "the fragment has no stamp, but its board has a clock"
      :unexpected_stamp => "the fragment has a stamp, but its board has no clock"
      :counter_too_wide => "the counter doesn't fit in the board's counter_bits"
      :too_many_readings => "the fragment has more than the board's max_readings"
      :no_open_event => "no open event has that counter"
      :mistimed => "the stamp fits no open event"
      :out_of_step(board, counter, some(event)) =>
        "board {board} is out of step: it shows {counter} for event {event}"
      :out_of_step(board, counter, none) =>
        "board {board} is out of step: it shows {counter} for one of several events"
      :ambiguous(first, second) => "the counter could mean event {first} or event {second}"
      :duplicate(event) => "the board has already reported for event {event}"
      :no_room(event) => "event {event} only has room for the board's earlier max_readings"
    }
  }
}
