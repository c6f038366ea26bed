// Keeps one board's resyncs. Each sets the board's shift from some event on, which is how far its
// counter is ahead of the event's number.

must not panic

import ./clock { is_rising }

type Resync { event: u64, shift: u32 }

pub type Resyncs { history: List<Resync> }
  claim every later in 0..@history.size {
    every earlier in 0..later { @history[earlier].event < @history[later].event }
  }

pub spec fn Resyncs.size(self) -> Int { @history.size }

pub fn Resyncs.new() -> Resyncs {
  claim every event: u64 { result.shift_for(event) == 0 }

  Resyncs { history: [] }
}

pub fn Resyncs.shift_for(self, event: u64) -> u32 {
  count = @count_up_to(event)
  if count == 0 { 0 } else { @history[count - 1].shift }
}

// Returns the last event number before the resync that follows an event.
pub fn Resyncs.end_of_stretch(self, event: u64) -> u64 {
  claim result >= event
  claim every other: u64 {
    if event <= other <= result { @shift_for(other) == @shift_for(event) }
  }

  next = @history.get(@count_up_to(event)) else return u64.max_value()
  next.event - 1
}

// Sets the shift for an event and all later ones. The shifts of closed events may be forgotten.
pub fn Resyncs.add(edit self, event: u64, shift: u32, open_events: [u64]) {
  proved require is_rising(open_events)

  claim every later: u64 {
    if later >= event { @shift_for(later) == shift }
  }

  claim every earlier in open_events {
    if earlier < event { @shift_for(earlier) == (old self).shift_for(earlier) }
  }

  claim @size() <= 2 * open_events.size + 1

  // Dropping just those before the oldest open event wouldn't do, since one event can stay open for
  // a whole run. Waiting until half are stale spreads the cost of this over many resyncs.
  if @history.size > 2 * open_events.size { self = @only_for(open_events) }
  @set_from(event, shift)
}

// Returns the shortest history that gives these events the same shifts.
fn Resyncs.only_for(self, events: [u64]) -> Resyncs {
  proved require is_rising(events)

  claim result.size() <= events.size
  claim every event in events { result.shift_for(event) == @shift_for(event) }

  var kept = Resyncs.new()
  for event in events { kept.set_from(event, @shift_for(event)) }

  kept
}

fn Resyncs.set_from(edit self, event: u64, shift: u32) {
  claim @size() <= (old self).size() + 1
  claim every other: u64 {
    @shift_for(other) == if other >= event { shift } else { (old self).shift_for(other) }
  }

  @history.truncate(@history.partition_point(resync => resync.event < event))
  if @shift_for(event) != shift { @history.push(Resync { event, shift }) }
}

fn Resyncs.count_up_to(self, event: u64) -> Size {
  claim result <= @history.size
  claim every at, resync in @history { (resync.event <= event) == (at < result) }

  @history.partition_point(resync => resync.event <= event)
}
