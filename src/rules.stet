// What a builder holds and where a fragment belongs, as rules for claims to use.

part of builder

// The boards, with their current limits.
spec fn Builder.detector(self) -> [Board] {
  range_list(0, @boards.size).map(number => Board {
    counter_bits: @boards[number].counter_bits,
    max_readings: @room.limits[number],
    clock: @boards[number].clock,
  })
}

spec fn may_share_group(boards: [Wiring], event: u64, other: u64) -> Bool {
  any board in boards {
    board.confuses(event, other)
      and (board.clock is none or every peer in boards { peer.clock is not none })
  }
}

// Whether an event has been finished, or its number was skipped.
spec fn Builder.is_closed(self, event: u64) -> Bool {
  @last_opened is some(last) and event <= last and not @open_events.has(event)
}

// The payload that an open event has from a board, its byte order and its stamp.
spec fn Builder.sent(self, event: u64, board: Int) -> ([u8], ByteOrder, u64?)? {
  (try @draft(event)).sent(board)
}

// Whether every event that was open still is, with every fragment that it had.
spec fn Builder.has_kept_fragments(self, before: Builder) -> Bool {
  every event in before.open_events {
    @open_events.has(event) and every board in 0..@boards.size {
      before.sent(event, board) is none or @sent(event, board) == before.sent(event, board)
    }
  }
}

// The limit that an open event has room for, for a board.
spec fn Builder.room_in(self, event: u64, board: Int) -> Int {
  draft = @draft(event) else return 0
  draft.room.limits.get(board) else 0
}

// The counter that a board should show for an event.
spec fn Builder.expected(self, board: u16, event: u64) -> Int {
  require board < @boards.size

  (event + @resyncs[board].shift_for(event)) % (1 << @boards[board].counter_bits)
}

spec fn Builder.time_of(self, event: u64) -> u64? { (try @draft(event)).time }

spec fn Builder.draft(self, event: u64) -> Draft? { @unclocked_groups.find(event) }

// Whether a fragment suits its board, and has an empty place in an event. It's never a guess: that
// event is the only open one that it could mean.
spec fn Builder.belongs_in(self, event: u64, fragment: Fragment) -> Bool {
  board = @boards.get(fragment.board) else return false
  (fragment.stamp is none) == (board.clock is none)
    and fragment.readings.payload.size <= 8 * @room.limits[fragment.board]
    and @is_only_match(fragment, event)
    and @sent(event, fragment.board) is none
    and @has_room(event, fragment)
}

spec fn Builder.has_room(self, event: u64, fragment: Fragment) -> Bool {
  room = @room_in(event, fragment.board)
  not @has_readings(event) or fragment.readings.payload.size <= 8 * (room + room % 2)
}

spec fn Builder.has_readings(self, event: u64) -> Bool {
  @draft(event) is some(draft) and draft.has_readings()
}

spec fn Builder.is_only_match(self, fragment: Fragment, event: u64) -> Bool {
  @open_events.has(event)
    and every other in @open_events { @matches(fragment, other) == (other == event) }
}

// Whether a fragment's counter fits an open event, and so does any stamp that it has.
spec fn Builder.matches(self, fragment: Fragment, event: u64) -> Bool {
  board = @boards.get(fragment.board) else return false
  if board.clock is none { return could_mean(board, fragment.counter, event) }
  @expected(fragment.board, event) == fragment.counter and @stamp_fits(fragment, event)
}

spec fn Builder.stamp_fits(self, fragment: Fragment, event: u64) -> Bool {
  @boards.get(fragment.board) is some(board)
    and board.clock is some(clock)
    and fragment.stamp is some(stamp)
    and @time_of(event) is some(time)
    and clock.fits(stamp, time)
}

// Whether a fragment is in its board's place in an event, and every other place is as it was.
spec fn Builder.has_gained_only(self, before: Builder, event: u64, fragment: Fragment) -> Bool {
  @sent(event, fragment.board)
      == (fragment.readings.payload, fragment.readings.order, fragment.stamp)
    and every other in @open_events {
      every board in 0..@boards.size {
        (other == event and board == fragment.board)
          or @sent(other, board) == before.sent(other, board)
      }
    }
}

// Whether every board's room is as it was, except that an event's first readings have raised it to
// the board's limit.
spec fn Builder.has_grown_only(self, before: Builder, event: u64) -> Bool {
  is_first = @has_readings(event) and not before.has_readings(event)
  every other in @open_events {
    every number, limit in @room.limits {
      room = before.room_in(other, number)
      @room_in(other, number) == if other == event and is_first { max(room, limit) } else { room }
    }
  }
}

spec fn Builder.has_every_board(self, event: u64) -> Bool {
  every board in 0..@boards.size { @sent(event, board) is not none }
}

spec fn Builder.is_first_fault(self, reason: Rejection, fragment: Fragment) -> Bool {
  board = @boards.get(fragment.board) else return reason is :unknown_board
  if board.clock is not none and fragment.stamp is none { return reason is :missing_stamp }
  if board.clock is none and fragment.stamp is not none { return reason is :unexpected_stamp }
  if fragment.counter >= 1 << board.counter_bits { return reason is :counter_too_wide }
  if fragment.readings.payload.size > 8 * @room.limits[fragment.board] {
    return reason is :too_many_readings
  }

  match reason {
    :duplicate(only) => @is_only_match(fragment, only) and @sent(only, fragment.board) is not none
    :no_room(only) => @is_only_match(fragment, only)
      and @sent(only, fragment.board) is none
      and not @has_room(only, fragment)
    else => @explains_no_match(reason, fragment)
  }
}

// Whether a reason is the right one for a fragment that matches no open event, or several.
spec fn Builder.explains_no_match(self, reason: Rejection, fragment: Fragment) -> Bool {
  match reason {
    :no_open_event => fragment.stamp is none
      and every event in @open_events { not @matches(fragment, event) }
    :mistimed => fragment.stamp is not none
      and every event in @open_events { not @stamp_fits(fragment, event) }
    :out_of_step(board, counter, named) => board == fragment.board
      and counter == fragment.counter
      and (every event in @open_events { not @matches(fragment, event) })
      and match named {
        some(only) => @open_events.has(only)
          and every event in @open_events { @stamp_fits(fragment, event) == (event == only) }
        none => any first in @open_events {
          any second in @open_events {
            first < second and @stamp_fits(fragment, first) and @stamp_fits(fragment, second)
          }
        }
      }
    :ambiguous(first, second) => first < second
      and @open_events.has(first)
      and @open_events.has(second)
      and every event in @open_events {
        event > second or @matches(fragment, event) == (event == first or event == second)
      }
    else => false
  }
}
