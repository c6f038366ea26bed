// Changes what's expected of a board during a run: its counter, or its limit on readings.

part of builder

// Says that a board shows this counter for an open event, and counts on from there for every later
// one. That overrides the board's resyncs from this event on, and leaves earlier events alone.
pub fn Builder.resync(edit self, board: u16, counter: u32, event: u64) fails BadResync {
  claim if board >= @boards.size {
    fails :unknown_board
  } else if @boards[board].clock is none {
    fails :no_clock
  } else if counter >= 1 << @boards[board].counter_bits {
    fails :counter_too_wide
  } else if not @open_events.has(event) {
    fails :event_not_open
  } else {
    succeeds
  }

  claim if fails { identical(self, old self) }
  claim if succeeds {
    every later: u64 {
      if later >= event {
        @expected(board, later) == (counter + later - event) % (1 << @boards[board].counter_bits)
      }
    }
  }

  // It harms no accepted fragment, nor one that's on its way from another board or an earlier
  // event.
  claim identical(self, Builder { ..old self, resyncs: @resyncs })
  claim every other in 0..@boards.size {
    other == board or identical(@resyncs[other], (old @resyncs)[other])
  }

  claim if succeeds {
    every earlier in @open_events {
      if earlier < event {
        @expected(board, earlier) == (old self).expected(board, earlier)
      }
    }
  }

  // However long the run has been, resyncs haven't piled up.
  claim if succeeds { @resyncs[board].size() <= 2 * @open_events.size + 1 }

  sender = @boards.get(board) else fail :unknown_board
  if sender.clock is none { fail :no_clock }
  if sender.counter_for(counter) != counter { fail :counter_too_wide }
  if @open_events.get(count_before(@open_events, event)) != event { fail :event_not_open }

  @resyncs[board].add(event, sender.counter_for(u64(counter) -% event), @open_events)
  prove every later: u64 {
    if later >= event {
      @expected(board, later) == (counter + later - event) % (1 << sender.counter_bits)
    }
  } by {
    shift_counts_on(event, later, counter, sender.counter_bits)
  }
}

// Returns a board's current limit on readings, or none if the detector has no such board.
pub fn Builder.max_readings(self, board: u16) -> u32? {
  claim result == if board < @boards.size { @detector()[board].max_readings } else { none }

  @room.limits.get(board)
}

// Sets a board's limit for the fragments that come from now on. Those that have landed stay.
// An event that already has readings can't grow, so it may have `:no_room` for a higher limit.
pub fn Builder.set_max_readings(edit self, board: u16, max_readings: u32) fails BadLimit {
  claim fails == (board >= @boards.size)
  claim if fails or (old self).max_readings(board) == max_readings { identical(self, old self) }
  claim if succeeds { @max_readings(board) == max_readings }
  claim every number, before in (old self).detector() {
    @detector()[number] == if number == board { Board { ..before, max_readings } } else { before }
  }

  claim @block_size == Builder.new(@detector()).block_size

  // Events, what has landed in them and resyncs all stay as they were.
  claim identical(self, Builder {
    ..old self,
    room: @room,
    block_size: @block_size,
    newest_at_raise: @newest_at_raise,
    pool: @pool,
  })

  claim identical(@pool.spares, (old @pool).spares)

  // Another board's fragment would land where it would have, or be rejected for the same reason.
  claim every fragment: Fragment {
    if fragment.board != board {
      (every event: u64 {
        @belongs_in(event, fragment) == (old self).belongs_in(event, fragment)
      })
        and every reason: Rejection {
          @is_first_fault(reason, fragment) == (old self).is_first_fault(reason, fragment)
        }
    }
  }

  previous = @room.limits.get(board) else fail :unknown_board

  // A raise before the first event outgrows nothing.
  if max_readings > previous and @last_opened is not none {
    @newest_at_raise = @last_opened
    @pool.start_adding_headroom()
  }

  @room.edit_value(room => room.set_limit(board, max_readings))
  @block_size = @room.size
}
