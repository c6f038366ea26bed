// Decides which event each fragment belongs to.

part board, endings, stamped, proofs/counters

must not panic

import ./clock { BoardClock, is_rising }
import ./fragment { Fragment }
import ./readings { ByteOrder }
import ./record { Draft, Record, fits_largest_record, largest_record, max_boards, size_with }
import ./refusals { BadLimit, BadResync, BadTime, OutOfOrder }
import ./rejection { Rejection }
import ./resyncs { Resyncs }

// An event is complete once every board has reported.
pub data Placed { event: u64, is_complete: Bool }

// It's unique because a copy could put a fragment in a second record.
pub unique type Builder {
  boards: List<Board>,
  limits: Frozen<List<u32>>,  // Each board's max_readings, for drafts to share
  has_clocks: Bool,
  resyncs: List<Resyncs>,  // By board
  // How many bytes of room an event needs if it's opened now.
  pub readonly block_size: Size,
  // The numbers of the open events, oldest first.
  pub readonly open_events: List<u64> = [],
  // Their times, if any board has a clock. Otherwise nothing is matched by time, and it's empty.
  open_times: List<u64> = [],
  last_opened: u64? = none,
  last_time: u64? = none,
  // Events after this one were opened since any limit rose, and so have room for the current ones.
  newest_at_raise: u64 = 0,
  // The open events, by what the narrowest counter without a clock shows for them. Every event that
  // an unstamped fragment could mean is in one bucket, and is usually alone there.
  buckets: Map<u64, List<Draft>> = Map(),
  bucket_bits: CounterBits,
  // Their numbers, by what the narrowest counter with a clock shows. It's empty if there's none.
  endings: Endings,
  spares: List<Record> = [],
}
  claim 1 <= @boards.size <= max_boards
  claim every method except [set_max_readings] { @boards == old @boards }
  claim is_narrowest(@bucket_bits, @boards, with_clock: false)
  claim is_narrowest(@endings.bits, @boards, with_clock: true)
  claim every event: u64 {
    @endings.has(event) == (@has_clocks and @open_events.has(event))
  }

  claim every event in @open_events { @last_opened is some(last) and event <= last }
  claim every i, event in @open_events {
    every earlier in @open_events[..i] { earlier < event }
  }

  claim @has_clocks == @boards.any(board => board.clock is not none)
  claim @open_times.size == if @has_clocks { @open_events.size } else { 0 }
  claim is_rising(@open_times)
  claim every time in @open_times { @last_time is some(last) and time <= last }
  claim every at, time in @open_times { @time_of(@open_events[at]) == time }

  // The builder never resyncs by itself.
  claim @resyncs.size == @boards.size
  claim every method except [resync] { identical(@resyncs, old @resyncs) }

  // No event gets a second record.
  claim every method {
    every event: u64 {
      if (old self).is_closed(event) { @is_closed(event) }
    }
  }

  claim every method except [open] {
    @last_opened == old @last_opened and @last_time == old @last_time
  }

  // An event and its accepted fragments only leave by `finish`, which returns their record.
  claim every method except [finish] {
    every event in old @open_events {
      @open_events.has(event) and every board in 0..@boards.size {
        (old self).sent(event, board) is none
          or @sent(event, board) == (old self).sent(event, board)
      }
    }
  }

  claim every method {
    every event in old @open_events {
      if @open_events.has(event) { @time_of(event) == (old self).time_of(event) }
    }
  }

  // Each open event has exactly one draft, which is in its own bucket.
  claim every event in @open_events {
    @buckets.get(low_bits(event, @bucket_bits)) is some(bucket)
      and any draft in bucket { draft.event == event }
  }

  claim every key, bucket in @buckets {
    every at, draft in bucket {
      low_bits(draft.event, @bucket_bits) == key
        and @open_events.has(draft.event)
        and draft.board_count() == @boards.size
        and draft.with_stamps == @has_clocks
        and every earlier in 0..at { bucket[earlier].event < draft.event }
    }
  }

  // A finished event leaves no bucket behind, or a long run would fill memory with them.
  claim every _, bucket in @buckets { not bucket.is_empty() }

  // Finding an event never means searching others, unless some board can't tell them apart. A board
  // with a clock never makes one without a clock search.
  claim every _, bucket in @buckets {
    every draft in bucket {
      every other in bucket { may_share_bucket(@boards, draft.event, other.event) }
    }
  }

  claim every _, bucket in @buckets {
    every draft in bucket {
      draft.event <= @newest_at_raise
        or every number, board in @boards { board.max_readings <= draft.limits.value[number] }
    }
  }

  // No block outgrows the room that's reserved for it, which would copy its payloads again.
  claim @limits.value == limits_of(@boards)
  claim @block_size == size_with(limits_of(@boards), @has_clocks)
  claim every _, bucket in @buckets {
    every draft in bucket {
      draft.is_within_limits() and draft.size() <= draft.capacity()
    }
  }

spec fn limits_of(boards: [Board]) -> [u32] { boards.map(board => board.max_readings) }

spec fn may_share_bucket(boards: [Board], event: u64, other: u64) -> Bool {
  any board in boards {
    board.confuses(event, other)
      and (board.clock is none or every peer in boards { peer.clock is not none })
  }
}

// Whether an event has been finished, or its number was skipped.
spec fn Builder.is_closed(self, event: u64) -> Bool {
  @last_opened is some(last) and event <= last and not @open_events.has(event)
}

// The payload that an open event has from a board, its byte order and its stamp.
spec fn Builder.sent(self, event: u64, board: Int) -> ([u8], ByteOrder, u64?)? {
  (try @draft(event)).sent(board)
}

// The limit that an open event has room for, for a board.
spec fn Builder.room(self, event: u64, board: Int) -> Int {
  draft = @draft(event) else return 0
  draft.limits.value.get(board) else 0
}

// The counter that a board should show for an event.
spec fn Builder.expected(self, board: u16, event: u64) -> Int {
  require board < @boards.size

  (event + @resyncs[board].shift_for(event)) % (1 << @boards[board].counter_bits)
}

spec fn Builder.time_of(self, event: u64) -> u64? { (try @draft(event)).time }

spec fn Builder.draft(self, event: u64) -> Draft? { find_draft(@buckets, @bucket_bits, event) }

spec fn find_draft(buckets: Map<u64, List<Draft>>, bits: CounterBits, event: u64) -> Draft? {
  (try buckets.get(low_bits(event, bits))).first_where(draft => draft.event == event)
}

// A board's number is its position in the list.
pub fn Builder.new(boards: [Board]) -> Builder {
  require 1 <= boards.size <= max_boards

  claim result.open_events.is_empty() and result.boards == boards
  claim result.last_opened is none and result.last_time is none
  claim every number, board in boards {
    every event: u64 {
      result.expected(u16(number), event) == event % (1 << board.counter_bits)
    }
  }

  has_clocks = boards.any(board => board.clock is not none)
  limits = Frozen.of(boards.map(board => board.max_readings))
  Builder {
    boards,
    limits,
    has_clocks,
    resyncs: List.filled(boards.size, Resyncs.new()),
    block_size: largest_record(limits.value, has_clocks),
    bucket_bits: narrowest_counter(boards, with_clock: false),
    endings: Endings { bits: narrowest_counter(boards, with_clock: true) },
  }
}

// Numbers may be skipped, but they have to rise, so that no event gets two records. The time is
// its trigger's, in ticks, and is needed if any board has a clock. Times have to rise too.
pub fn Builder.open(edit self, event: u64, time: u64? = none) fails OutOfOrder | BadTime {
  claim if old @last_opened is some(last) and event <= last {
    fails OutOfOrder(refusal) and refusal.last_opened == last
  } else if time is none and @has_clocks {
    fails BadTime(refusal) and refusal == :missing
  } else if time is some(ticks) and old @last_time is some(last) and ticks <= last {
    fails BadTime(refusal) and refusal == :not_after(last)
  } else {
    succeeds
  }

  claim if succeeds {
    @time_of(event) == time and @last_time == (time else old @last_time)
  }

  claim if succeeds {
    @open_events == old @open_events + [event] and @last_opened == event
  } else {
    identical(self, old self)
  }

  claim if succeeds {
    every number, board in @boards {
      @sent(event, number) is none and @room(event, number) == board.max_readings
    }
  }

  claim every other in old @open_events { identical(@draft(other), (old self).draft(other)) }

  if @last_opened is some(last_opened) and event <= last_opened { fail OutOfOrder { last_opened } }
  if time is none and @has_clocks { fail BadTime.missing }
  if time is some(ticks) and @last_time is some(last) and ticks <= last {
    fail BadTime.not_after(last)
  }

  after_raise = @newest_at_raise > 0
  draft = Draft.new(event, @limits, @block_size, @spares.pop(), time, @has_clocks, after_raise)
  proof fits_largest_record(draft)
  proof narrowest_confuses(@boards, @bucket_bits)
  @buckets.get_or_insert(@bucket_of(event), []).push(draft)
  prove find_draft(@buckets, @bucket_bits, event) is some(found) and found.time == time
  prove every other in @open_events {
    identical(find_draft(@buckets, @bucket_bits, other), (old self).draft(other))
  }

  @open_events.push(event)
  if @has_clocks and time is some(ticks) {
    @open_times.push(ticks)
    @endings.push(event)
  }

  @last_opened = event
  @last_time = time else @last_time
}

// Adds a fragment as it came from its board.
pub fn Builder.add(edit self, bytes: [u8]) -> Placed fails Rejection {
  claim if fails { identical(self, old self) }
  claim @open_events == old @open_events
  claim if Fragment.parse(bytes) fails fault { fails reason and reason == fault }
  claim if Fragment.parse(bytes) returns fragment {
    succeeds == any event in @open_events { (old self).belongs_in(event, fragment) }
  }

  claim if succeeds {
    Fragment.parse(bytes) returns fragment
      and (old self).belongs_in(result.event, fragment)
      and @has_gained_only(old self, result.event, fragment)
  }

  claim if succeeds { @has_grown_only(old self, result.event) }
  claim if succeeds { result.is_complete == @has_every_board(result.event) }
  claim if fails reason and Fragment.parse(bytes) returns fragment {
    @is_first_fault(reason, fragment)
  }

  @place(Fragment.parse(bytes))
}

// Adds a fragment whose header has already been read. It's inline because `add` is slower
// otherwise.
pub inline fn Builder.place(edit self, fragment: Fragment) -> Placed fails Rejection {
  claim if fails { identical(self, old self) }
  claim @open_events == old @open_events
  claim if succeeds { (old self).belongs_in(result.event, fragment) }
  claim if succeeds { @has_gained_only(old self, result.event, fragment) }
  claim if succeeds { @has_grown_only(old self, result.event) }
  claim if succeeds { result.is_complete == @has_every_board(result.event) }
  claim if fails reason { (old self).is_first_fault(reason, fragment) }

  // Whatever room its event has, a fragment can't get past the limit that the builder reports.
  claim if succeeds {
    @max_readings(fragment.board) is some(limit) and fragment.readings.count() <= limit
  }

  // A good fragment is never turned away.
  claim every event in @open_events {
    if (old self).belongs_in(event, fragment) { succeeds }
  }

  prove every event in @open_events {
    if @boards.get(fragment.board) is some(sender)
        and sender.clock is none
        and could_mean(sender, fragment.counter, event) {
      @bucket_of(event) == @bucket_of(fragment.counter)
    }
  } by {
    fewer_bits_agree(event, @bucket_bits, @boards[fragment.board].counter_bits)
  }

  board = @boards.get(fragment.board) else fail :unknown_board
  if board.clock is not none and fragment.stamp is none { fail :missing_stamp }
  if board.clock is none and fragment.stamp is not none { fail :unexpected_stamp }
  if board.counter_for(fragment.counter) != fragment.counter { fail :counter_too_wide }
  if fragment.readings.count() > board.max_readings { fail :too_many_readings }

  var stamped_event: u64? = none
  if board.clock is some(clock) and fragment.stamp is some(stamp) {
    stamped_event = @find_stamped(fragment, clock, stamp)
  }

  edit bucket =
    @buckets.get(@bucket_of(stamped_event else fragment.counter)) else fail :no_open_event
  at = match stamped_event {
    some(event) => count_before(bucket, event)
    none => find_only_match(bucket, board, fragment.counter)
  }

  edit draft = bucket[at]
  if not draft.is_missing(fragment.board) { fail :duplicate(draft.event) }

  // `add` is slower if these two share one call of `land`.
  placed = if draft.event <= @newest_at_raise {
    land_after_raise(edit draft, fragment, @limits.value, edit @spares)
  } else {
    land(edit draft, fragment)
  }

  proof fits_largest_record(draft)
  placed
}

inline fn land(edit draft: Draft, fragment: Fragment) -> Placed {
  draft.add(fragment.board, fragment.readings, fragment.stamp)
  Placed { event: draft.event, is_complete: draft.missing_count == 0 }
}

// An event's first readings are its last chance to grow for limits that have been raised. After
// that, a board only has its own room, so that no answer depends on another board's limit.
inline fn land_after_raise(
  edit draft: Draft,
  fragment: Fragment,
  limits: [u32],
  edit spares: List<Record>,
) -> Placed fails Rejection {
  count = fragment.readings.count()
  if draft.has_readings() {
    if not draft.has_room(fragment.board, count) { fail :no_room(draft.event) }
  } else if count > 0 {
    draft.make_room(limits, edit spares)
  }

  land(edit draft, fragment)
}

// Whether a fragment suits its board, and has an empty place in an event. It's never a guess: that
// event is the only open one that it could mean.
spec fn Builder.belongs_in(self, event: u64, fragment: Fragment) -> Bool {
  board = @boards.get(fragment.board) else return false
  (fragment.stamp is none) == (board.clock is none)
    and fragment.readings.payload.size <= 8 * board.max_readings
    and @is_only_match(fragment, event)
    and @sent(event, fragment.board) is none
    and @has_room(event, fragment)
}

spec fn Builder.has_room(self, event: u64, fragment: Fragment) -> Bool {
  room = @room(event, fragment.board)
  not @has_readings(event) or fragment.readings.payload.size <= 8 * (room + room % 2)
}

spec fn Builder.has_readings(self, event: u64) -> Bool {
  @draft(event) is some(draft) and draft.has_readings()
}

spec fn Builder.is_only_match(self, fragment: Fragment, event: u64) -> Bool {
  @open_events.has(event)
    and every other in @open_events { @matches(fragment, other) == (other == event) }
}

// Whether a fragment's counter fits an open event, and so does any stamp that it has.
spec fn Builder.matches(self, fragment: Fragment, event: u64) -> Bool {
  board = @boards.get(fragment.board) else return false
  if board.clock is none { return could_mean(board, fragment.counter, event) }
  @expected(fragment.board, event) == fragment.counter and @stamp_fits(fragment, event)
}

spec fn Builder.stamp_fits(self, fragment: Fragment, event: u64) -> Bool {
  @boards.get(fragment.board) is some(board)
    and board.clock is some(clock)
    and fragment.stamp is some(stamp)
    and @time_of(event) is some(time)
    and clock.fits(stamp, time)
}

// Whether a fragment is in its board's place in an event, and every other place is as it was.
spec fn Builder.has_gained_only(self, before: Builder, event: u64, fragment: Fragment) -> Bool {
  @sent(event, fragment.board)
      == (fragment.readings.payload, fragment.readings.order, fragment.stamp)
    and every other in @open_events {
      every board in 0..@boards.size {
        (other == event and board == fragment.board)
          or @sent(other, board) == before.sent(other, board)
      }
    }
}

// Whether every board's room is as it was, except that an event's first readings have raised it to
// the board's limit.
spec fn Builder.has_grown_only(self, before: Builder, event: u64) -> Bool {
  is_first = @has_readings(event) and not before.has_readings(event)
  every other in @open_events {
    every number, board in @boards {
      room = before.room(other, number)
      @room(other, number)
        == if other == event and is_first { max(room, board.max_readings) } else { room }
    }
  }
}

spec fn Builder.has_every_board(self, event: u64) -> Bool {
  every board in 0..@boards.size { @sent(event, board) is not none }
}

spec fn Builder.is_first_fault(self, reason: Rejection, fragment: Fragment) -> Bool {
  board = @boards.get(fragment.board) else return reason is :unknown_board
  if board.clock is not none and fragment.stamp is none { return reason is :missing_stamp }
  if board.clock is none and fragment.stamp is not none { return reason is :unexpected_stamp }
  if fragment.counter >= 1 << board.counter_bits { return reason is :counter_too_wide }
  if fragment.readings.payload.size > 8 * board.max_readings { return reason is :too_many_readings }

  match reason {
    :duplicate(only) => @is_only_match(fragment, only) and @sent(only, fragment.board) is not none
    :no_room(only) => @is_only_match(fragment, only)
      and @sent(only, fragment.board) is none
      and not @has_room(only, fragment)
    else => @explains_no_match(reason, fragment)
  }
}

// Whether a reason is the right one for a fragment that matches no open event, or several.
spec fn Builder.explains_no_match(self, reason: Rejection, fragment: Fragment) -> Bool {
  match reason {
    :no_open_event => fragment.stamp is none
      and every event in @open_events { not @matches(fragment, event) }
    :mistimed => fragment.stamp is not none
      and every event in @open_events { not @stamp_fits(fragment, event) }
    :out_of_step(board, counter, named) => board == fragment.board
      and counter == fragment.counter
      and (every event in @open_events { not @matches(fragment, event) })
      and match named {
        some(only) => @open_events.has(only)
          and every event in @open_events { @stamp_fits(fragment, event) == (event == only) }
        none => any first in @open_events {
          any second in @open_events {
            first < second and @stamp_fits(fragment, first) and @stamp_fits(fragment, second)
          }
        }
      }
    :ambiguous(first, second) => first < second
      and @open_events.has(first)
      and @open_events.has(second)
      and every event in @open_events {
        event > second or @matches(fragment, event) == (event == first or event == second)
      }
    else => false
  }
}

// An event counts even if the board has already reported for it, since this fragment could be a
// repeat of that one.
fn find_only_match(drafts: [Draft], board: Board, counter: u32) -> Size fails Rejection {
  claim if succeeds {
    result < drafts.size
      and every at, draft in drafts { could_mean(board, counter, draft.event) == (at == result) }
  }

  claim every only in 0..drafts.size {
    if (every at, draft in drafts { could_mean(board, counter, draft.event) == (at == only) }) {
      succeeds
    }
  }

  claim if fails reason {
    match reason {
      :no_open_event => every draft in drafts { not could_mean(board, counter, draft.event) }
      :ambiguous(first, second) => any later in 0..drafts.size {
        any earlier in 0..later {
          drafts[earlier].event == first
            and drafts[later].event == second
            and every at in 0..=later {
              could_mean(board, counter, drafts[at].event) == (at == earlier or at == later)
            }
        }
      }
      else => false
    }
  }

  var found: Size? = none
  for at, draft in drafts {
    invariant if found is some(earlier) { earlier < at }
    invariant every done in 0..at {
      could_mean(board, counter, drafts[done].event) == (found == done)
    }

    if board.counter_for(draft.event) != counter { continue }
    if found is some(earlier) { fail :ambiguous(drafts[earlier].event, draft.event) }
    found = at
  }

  found else fail :no_open_event
}

// Says that a board shows this counter for an open event, and counts on from there for every later
// one. That overrides the board's resyncs from this event on, and leaves earlier events alone.
pub fn Builder.resync(edit self, board: u16, counter: u32, event: u64) fails BadResync {
  claim if board >= @boards.size {
    fails :unknown_board
  } else if @boards[board].clock is none {
    fails :no_clock
  } else if counter >= 1 << @boards[board].counter_bits {
    fails :counter_too_wide
  } else if not @open_events.has(event) {
    fails :event_not_open
  } else {
    succeeds
  }

  claim if fails { identical(self, old self) }
  claim if succeeds {
    every later: u64 {
      if later >= event {
        @expected(board, later) == (counter + later - event) % (1 << @boards[board].counter_bits)
      }
    }
  }

  // It harms no accepted fragment, nor one that's on its way from another board or an earlier
  // event.
  claim identical(self, Builder { ..old self, resyncs: @resyncs })
  claim every other in 0..@boards.size {
    other == board or identical(@resyncs[other], (old @resyncs)[other])
  }

  claim if succeeds {
    every earlier in @open_events {
      if earlier < event {
        @expected(board, earlier) == (old self).expected(board, earlier)
      }
    }
  }

  // However long the run has been, resyncs haven't piled up.
  claim if succeeds { @resyncs[board].size() <= 2 * @open_events.size + 1 }

  sender = @boards.get(board) else fail :unknown_board
  if sender.clock is none { fail :no_clock }
  if sender.counter_for(counter) != counter { fail :counter_too_wide }
  if @open_events.get(@open_events.partition_point(other => other < event)) != event {
    fail :event_not_open
  }

  @resyncs[board].add(event, sender.counter_for(u64(counter) -% event), @open_events)
  prove every later: u64 {
    if later >= event {
      @expected(board, later) == (counter + later - event) % (1 << sender.counter_bits)
    }
  } by {
    shift_counts_on(event, later, counter, sender.counter_bits)
  }
}

// Returns a board's current limit on readings, or none if the detector has no such board.
pub fn Builder.max_readings(self, board: u16) -> u32? {
  claim result == if board < @boards.size { limits_of(@boards)[board] } else { none }

  @boards.get(board)?.max_readings
}

// Sets a board's limit for the fragments that come from now on. Those that have landed stay.
// An event that already has readings can't grow, so it may have `:no_room` for a higher limit.
pub fn Builder.set_max_readings(edit self, board: u16, max_readings: u32) fails BadLimit {
  claim fails == (board >= @boards.size)
  claim if fails or (old self).max_readings(board) == max_readings { identical(self, old self) }
  claim if succeeds { @max_readings(board) == max_readings }
  claim @boards.size == (old @boards).size and every number, before in old @boards {
    @boards[number] == if number == board { Board { ..before, max_readings } } else { before }
  }

  claim @block_size == Builder.new(@boards).block_size

  // Events, what has landed in them and resyncs all stay as they were.
  claim identical(self, Builder {
    ..old self,
    boards: @boards,
    limits: @limits,
    block_size: @block_size,
    newest_at_raise: @newest_at_raise,
  })

  // Another board's fragment would land where it would have, or be rejected for the same reason.
  claim every fragment: Fragment {
    if fragment.board != board {
      (every event: u64 {
        @belongs_in(event, fragment) == (old self).belongs_in(event, fragment)
      })
        and every reason: Rejection {
          @is_first_fault(reason, fragment) == (old self).is_first_fault(reason, fragment)
        }
    }
  }

  edit changed = @boards.get(board) else fail :unknown_board
  if max_readings > changed.max_readings { @newest_at_raise = @last_opened else 0 }
  changed.max_readings = max_readings
  @limits.edit_value(limits => { limits[board] = max_readings })
  @block_size = largest_record(@limits.value, @has_clocks)
}

// Closes an event and returns its record, in which any board that hasn't reported is silent.
// Returns none if the event isn't open.
pub fn Builder.finish(edit self, event: u64) -> Record? {
  claim (result is not none) == (old @open_events).has(event)
  claim result is none or @is_closed(event)
  claim every other: u64 {
    @open_events.has(other) == ((old @open_events).has(other) and other != event)
  }

  claim if result is some(record) {
    record.view().event() == event
      and record.view().time() == (old self).time_of(event)
      and record.view().board_count == @boards.size
      and (old self).draft(event) is some(finished)
      and record.bytes.size <= finished.capacity()
      and every board in 0..@boards.size { record.shows(board, (old self).sent(event, board)) }
  }

  claim every other in @open_events { identical(@draft(other), (old self).draft(other)) }

  key = @bucket_of(event)
  edit bucket = @buckets.get(key) else return none
  draft = bucket.remove(try bucket.find_where(each => each.event == event))
  if bucket.is_empty() { @buckets.swap_remove(key) }

  position = @open_events.partition_point(other => other < event)
  prove @open_events.get(position) == event  // The list is sorted, and it has the event.
  @open_events.remove(position)
  if @has_clocks {
    @open_times.remove(position)
    @endings.remove(event)
  }

  draft.finish()
}

// Lets a later event use a record's memory. That's optional, but a large block is slow to get from
// the operating system.
pub fn Builder.recycle(edit self, take record: Record) {
  claim identical(self, Builder { ..old self, spares: @spares })

  @spares.push(record)
}

fn Builder.bucket_of(self, number: u64) -> u64 { low_bits(number, @bucket_bits) }
