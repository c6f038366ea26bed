// Keeps the open events, from `open` to `finish`. placing.stet takes a fragment to its event,
// adjusting.stet has resyncs and limits, and rules.stet defines the terms that claims use.

part adjusting, board, groups, placing, rules, stamped, unstamped, proofs/counters

must not panic

import ./clock { BoardClock, is_rising }
import ./fragment { Fragment }
import ./readings { ByteOrder }
import ./record { BlockPool, Draft, Record, Room, fits_its_room, max_boards }
import ./refusals { BadLimit, BadResync, BadTime, OutOfOrder }
import ./rejection { Rejection }
import ./resyncs { Resyncs }

// It's unique because a copy could put a fragment in a second record.
pub unique type Builder {
  boards: List<Wiring>,
  room: Frozen<Room>,  // Each board's current limit, which new drafts share
  has_clocks: Bool,
  resyncs: List<Resyncs>,  // By board
  // How many bytes of room an event needs if it's opened now.
  pub readonly block_size: Size,
  // The numbers of the open events, oldest first.
  pub readonly open_events: List<u64> = [],
  // Their times, if any board has a clock. Otherwise nothing is matched by time, and it's empty.
  open_times: List<u64> = [],
  last_opened: u64? = none,
  last_time: u64? = none,
  // What last_opened was when a limit last rose. Only the events up to it can lack room for the
  // current limits.
  newest_at_raise: u64? = none,
  // The open events' drafts, grouped by the narrowest counter of the boards without clocks. An
  // unstamped fragment walks through its group, so its event is usually alone there.
  unclocked_groups: Groups<Draft>,
  // Their numbers again, grouped by the narrowest counter of the boards with clocks, which mustn't
  // crowd the groups above. It's empty if no board has a clock.
  clocked_groups: Groups<u64>,
  pool: BlockPool = BlockPool.new(),
} where room.limits.size == boards.size
  // The boards never change, and their limits and resyncs only do when the caller says so.
  claim 1 <= @boards.size <= max_boards and @resyncs.size == @boards.size
  claim @has_clocks == @boards.any(board => board.clock is not none)
  claim @room.with_stamps == @has_clocks and @block_size == @room.size
  claim every method { @boards == old @boards }
  claim every method except [set_max_readings] { identical(@room, old @room) }
  claim every method except [resync] { identical(@resyncs, old @resyncs) }

  // Numbers and times rise.
  claim is_rising(@open_events) and is_rising(@open_times)
  claim every event in @open_events { @last_opened is some(last) and event <= last }
  claim every time in @open_times { @last_time is some(last) and time <= last }
  claim @open_times.size == if @has_clocks { @open_events.size } else { 0 }
  claim every at, time in @open_times { @time_of(@open_events[at]) == time }
  claim every method except [open] {
    @last_opened == old @last_opened and @last_time == old @last_time
  }

  // The groups have just the open events, so each of those has exactly one draft.
  claim is_narrowest(@unclocked_groups.bits, @boards, with_clock: false)
  claim is_narrowest(@clocked_groups.bits, @boards, with_clock: true)
  claim every event: u64 { @unclocked_groups.has(event) == @open_events.has(event) }
  claim every event: u64 {
    @clocked_groups.has(event) == (@has_clocks and @open_events.has(event))
  }

  // Finding an event never means searching others, unless some board can't tell them apart. A board
  // with a clock never makes one without a clock search.
  claim every _, group in @unclocked_groups.by_ending {
    every draft in group {
      every other in group { may_share_group(@boards, draft.event, other.event) }
    }
  }

  // No draft outgrows its room, which would copy its payloads again.
  claim every _, group in @unclocked_groups.by_ending {
    every draft in group {
      draft.board_count() == @boards.size
        and draft.room.with_stamps == @has_clocks
        and draft.is_within_limits()
        and draft.size() <= draft.room.size
        and ((@newest_at_raise is some(newest) and draft.event <= newest)
          or every number, limit in @room.limits { limit <= draft.room.limits[number] })
    }
  }

  // An event keeps its time and its accepted fragments until `finish` returns their record.
  claim every method except [finish] { @has_kept_fragments(old self) }
  claim every method {
    every event in old @open_events {
      if @open_events.has(event) { @time_of(event) == (old self).time_of(event) }
    }
  }

  // No event gets a second record.
  claim every method {
    every event: u64 {
      if (old self).is_closed(event) { @is_closed(event) }
    }
  }

// A board's number is its position in the list.
pub fn Builder.new(boards: [Board]) -> Builder {
  require 1 <= boards.size <= max_boards

  claim result.open_events.is_empty() and result.detector() == boards
  claim result.last_opened is none and result.last_time is none
  claim every number, board in boards {
    every event: u64 {
      result.expected(u16(number), event) == event % (1 << board.counter_bits)
    }
  }

  wirings = boards.map(board => board.wiring())
  has_clocks = boards.any(board => board.clock is not none)
  room = Room.new(boards.map(board => board.max_readings), with_stamps: has_clocks)
  block_size = room.size
  Builder {
    boards: wirings,
    room: Frozen.of(room),
    has_clocks,
    resyncs: List.filled(boards.size, Resyncs.new()),
    block_size,
    unclocked_groups: Groups { bits: narrowest_counter(wirings, with_clock: false) },
    clocked_groups: Groups { bits: narrowest_counter(wirings, with_clock: true) },
  }
}

// Numbers may be skipped, but they have to rise, so that no event gets two records. The time is
// its trigger's, in ticks, and is needed if any board has a clock. Times have to rise too.
pub fn Builder.open(edit self, event: u64, time: u64? = none) fails OutOfOrder | BadTime {
  claim if old @last_opened is some(last) and event <= last {
    fails OutOfOrder(refusal) and refusal.last_opened == last
  } else if time is none and @has_clocks {
    fails BadTime(refusal) and refusal == :missing
  } else if time is some(ticks) and old @last_time is some(last) and ticks <= last {
    fails BadTime(refusal) and refusal == :not_after(last)
  } else {
    succeeds
  }

  claim if succeeds {
    @time_of(event) == time and @last_time == (time else old @last_time)
  }

  claim if succeeds {
    @open_events == old @open_events + [event] and @last_opened == event
  } else {
    identical(self, old self)
  }

  claim if succeeds {
    every number, limit in @room.limits {
      @sent(event, number) is none and @room_in(event, number) == limit
    }
  }

  claim every other in old @open_events { identical(@draft(other), (old self).draft(other)) }

  if @last_opened is some(last_opened) and event <= last_opened { fail OutOfOrder { last_opened } }
  if time is none and @has_clocks { fail BadTime.missing }
  if time is some(ticks) and @last_time is some(last) and ticks <= last {
    fail BadTime.not_after(last)
  }

  draft = Draft.new(event, time, @room, edit @pool)
  proof fits_its_room(draft)
  proof narrowest_confuses(@boards, @unclocked_groups.bits)
  @unclocked_groups.push(draft)
  prove every other in @open_events {
    identical(@unclocked_groups.find(other), (old self).draft(other))
  }

  @open_events.push(event)
  if @has_clocks and time is some(ticks) {
    @open_times.push(ticks)
    @clocked_groups.push(event)
  }

  @last_opened = event
  @last_time = time else @last_time
}

// Closes an event and returns its record, in which any board that hasn't reported is silent.
// Returns none if the event isn't open.
pub fn Builder.finish(edit self, event: u64) -> Record? {
  claim (result is not none) == (old @open_events).has(event)
  claim result is none or @is_closed(event)
  claim every other: u64 {
    @open_events.has(other) == ((old @open_events).has(other) and other != event)
  }

  claim if result is some(record) {
    record.view().event() == event
      and record.view().time() == (old self).time_of(event)
      and record.view().board_count == @boards.size
      and (old self).draft(event) is some(finished)
      and record.bytes.size <= finished.room.size
      and every board in 0..@boards.size { record.shows(board, (old self).sent(event, board)) }
  }

  claim every other in @open_events { identical(@draft(other), (old self).draft(other)) }

  draft = try @unclocked_groups.remove(event)
  position = count_before(@open_events, event)
  prove @open_events.get(position) == event  // The list is sorted, and it has the event.
  @open_events.remove(position)
  if @has_clocks {
    @open_times.remove(position)
    _ = @clocked_groups.remove(event)
  }

  draft.finish()
}

// Lets a later event use a record's memory. That's optional, but a large block is slow to get from
// the operating system.
pub fn Builder.recycle(edit self, take record: Record) {
  claim identical(self, Builder { ..old self, pool: @pool })

  @pool.recycle(record)
}
