// Times a backlog of events for the scripts beside it. They're scripts because a test's clock is
// simulated.

import eventrecords { Board, Builder, Fragment, Reading }

// A busy machine can slow any one run, so a load gets this many.
const tries = 5

// Every event is opened, and then the senders each add a fragment for each event in turn.
pub data Load {
  boards: List<Board>,
  senders: Size,  // How many boards send anything, starting from board 0
  readings: List<Reading> = [],
  // The events are counted by an index. Their numbers are `step` times that, and their times, if
  // they have any, are `ticks_apart` times it.
  first_index: u64 = 0,
  event_count: u64 = 65_536,
  step: u64 = 1,
  ticks_apart: u64? = none,
  resyncs_always: Bool = false,
  // Whether opening the events and finishing each is timed too, and not just adding.
  is_whole_life: Bool = false,
}

// Gives up soon after the limit has passed, since a load that's too slow can take minutes.
fn Load.time_within(self, limit: Duration) -> Duration? {
  var builder = Builder.new(@boards), start = Clock.monotonic()
  end = @first_index + @event_count
  for index in @first_index..end { builder.open(index * @step, @time_of(index)) }
  if not @is_whole_life { start = Clock.monotonic() }

  for index in @first_index..end {
    @send(edit builder, index)
    if @is_whole_life { _ = builder.finish(index * @step) }

    // Reading the clock at every event would add to the quickest loads' times.
    if index % 256 == 0 and Clock.monotonic() - start >= limit { return none }
  }

  time = Clock.monotonic() - start
  if time < limit { time } else { none }
}

fn Load.time_of(self, index: u64) -> u64? { @ticks_apart.map(ticks => index * ticks) }

// It's inline because a call would add a third to the quickest baseline, and so loosen its bound.
inline fn Load.send(self, edit builder: Builder, index: u64) {
  (event, time) = (index * @step, @time_of(index))
  for number, board in @boards[..@senders] {
    counter = if @resyncs_always { 0 } else { board.counter_for(event) }
    if @resyncs_always { builder.resync(u16(number), counter, event) }
    stamp =
      board.clock.map(clock => u64(i128(time else panic("a clock needs times")) + clock.delay))
    placed = builder.add(Fragment.encode(u16(number), counter, :big, @readings, stamp))
    if placed.event != event { panic("the fragment landed in another event") }
  }
}

pub fn Load.time(self) -> Duration { @time_within(forever) else panic("it has no limit") }

pub fn Load.best_time(self) -> Duration {
  var best = @time()
  for _ in 1..tries { best = min(best, @time()) }
  best
}

// Returns whether any try takes less than a multiple of the baseline, and prints what happened.
pub fn Load.is_quick(self, name: Str, baseline: Duration, multiple: Int) -> Bool {
  for _ in 0..tries {
    time = @time_within(baseline * multiple) else continue
    Console.print("{name} took {time}, against {baseline}")
    return true
  }

  Console.print("{name} took over {multiple} times {baseline}")
  false
}
