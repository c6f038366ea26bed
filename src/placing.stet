// Takes one fragment to its event. It's checked against its board, its event is found by
// stamped.stet or unstamped.stet, and then it lands in that event's draft.

part of builder

// An event is complete once every board has reported.
pub data Placed { event: u64, is_complete: Bool }

// Adds a fragment as it came from its board.
pub fn Builder.add(edit self, bytes: [u8]) -> Placed fails Rejection {
  claim if fails { identical(self, old self) }
  claim @open_events == old @open_events
  claim if Fragment.parse(bytes) fails fault { fails reason and reason == fault }
  claim if Fragment.parse(bytes) returns fragment {
    succeeds == any event in @open_events { (old self).belongs_in(event, fragment) }
  }

  claim if succeeds {
    Fragment.parse(bytes) returns fragment
      and (old self).belongs_in(result.event, fragment)
      and @has_gained_only(old self, result.event, fragment)
  }

  claim if succeeds { @has_grown_only(old self, result.event) }
  claim if succeeds { result.is_complete == @has_every_board(result.event) }
  claim if fails reason and Fragment.parse(bytes) returns fragment {
    @is_first_fault(reason, fragment)
  }

  @place(Fragment.parse(bytes))
}

// Adds a fragment whose header has already been read. It's inline because `add` is slower
// otherwise.
pub inline fn Builder.place(edit self, fragment: Fragment) -> Placed fails Rejection {
  claim if fails { identical(self, old self) }
  claim @open_events == old @open_events
  claim if succeeds { (old self).belongs_in(result.event, fragment) }
  claim if succeeds { @has_gained_only(old self, result.event, fragment) }
  claim if succeeds { @has_grown_only(old self, result.event) }
  claim if succeeds { result.is_complete == @has_every_board(result.event) }
  claim if fails reason { (old self).is_first_fault(reason, fragment) }

  // Whatever room its event has, a fragment can't get past the limit that the builder reports.
  claim if succeeds {
    @max_readings(fragment.board) is some(limit) and fragment.readings.count() <= limit
  }

  // A good fragment is never turned away.
  claim every event in @open_events {
    if (old self).belongs_in(event, fragment) { succeeds }
  }

  prove every event in @open_events {
    if @boards.get(fragment.board) is some(sender)
        and sender.clock is none
        and could_mean(sender, fragment.counter, event) {
      low_bits(event, @unclocked_groups.bits) == low_bits(fragment.counter, @unclocked_groups.bits)
    }
  } by {
    fewer_bits_agree(event, @unclocked_groups.bits, @boards[fragment.board].counter_bits)
  }

  board = @boards.get(fragment.board) else fail :unknown_board
  if board.clock is not none and fragment.stamp is none { fail :missing_stamp }
  if board.clock is none and fragment.stamp is not none { fail :unexpected_stamp }
  if board.counter_for(fragment.counter) != fragment.counter { fail :counter_too_wide }
  if fragment.readings.count() > @room.limits[fragment.board] { fail :too_many_readings }

  var stamped_event: u64? = none
  if board.clock is some(clock) and fragment.stamp is some(stamp) {
    stamped_event = @find_stamped(fragment, clock, stamp)
  }

  // Only the last bits of the event's number are needed to find its group, and an unstamped
  // fragment's counter has those. A stamped one's may not, since it can be narrower or resynced.
  // Both kinds share one lookup because `add` is slower with two.
  ending = stamped_event else fragment.counter
  edit group = @unclocked_groups.ending_like(ending) else fail :no_open_event
  at = match stamped_event {
    some(event) => count_before(group, event)
    none => find_only_match(group, board, fragment.counter)
  }

  edit draft = group[at]
  if not draft.is_missing(fragment.board) { fail :duplicate(draft.event) }

  // `add` is slower if these two share one call of `land`.
  placed = if @newest_at_raise is some(newest) and draft.event <= newest {
    land_after_raise(edit draft, fragment, @room.limits, edit @pool)
  } else {
    land(edit draft, fragment)
  }

  proof fits_its_room(draft)
  placed
}

inline fn land(edit draft: Draft, fragment: Fragment) -> Placed {
  draft.add(fragment.board, fragment.readings, fragment.stamp)
  Placed { event: draft.event, is_complete: draft.missing_count == 0 }
}

// An event's first readings are its last chance to grow for limits that have been raised. After
// that, a board only has its own room, so that no answer depends on another board's limit.
inline fn land_after_raise(
  edit draft: Draft,
  fragment: Fragment,
  limits: [u32],
  edit pool: BlockPool,
) -> Placed fails Rejection {
  count = fragment.readings.count()
  if draft.has_readings() {
    if not draft.room.fits(fragment.board, count) { fail :no_room(draft.event) }
  } else if count > 0 {
    draft.make_room(limits, edit pool)
  }

  land(edit draft, fragment)
}
