// Why a builder refuses a new event, a resync or a limit. rejection.stet has a fragment's reasons.

pub data OutOfOrder { last_opened: u64 }

OutOfOrder is Shown {
  fn text(self) -> Text { "a new event's number has to be higher than {@last_opened}" }
}

// Why an event's time was refused. `not_after` has the last time that was given.
pub type BadTime = missing | not_after(u64)

BadTime is Shown {
  fn text(self) -> Text {
    match self {
      :missing => "a new event needs a time, since a board has a clock"
      :not_after(last) => "a new event's time has to be later than {last}"
    }
  }
}

pub type BadResync = unknown_board | no_clock | counter_too_wide | event_not_open

BadResync is Shown {
  fn text(self) -> Text {
    match self {
      :unknown_board => "the detector has no such board"
      :no_clock => "only a board with a clock can be resynced"
      :counter_too_wide => "the counter doesn't fit in the board's counter_bits"
      :event_not_open => "the event isn't open"
    }
  }
}

pub type BadLimit = unknown_board

BadLimit is Shown {
  fn text(self) -> Text { "the detector has no such board" }
}
