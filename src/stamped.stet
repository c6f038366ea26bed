// Finds a stamped fragment's event. Its stamp may fit thousands of open events, and so may its
// counter, so neither set is searched one event at a time.

part of builder

// Returns the only open event that both a fragment's stamp and its counter fit.
fn Builder.find_stamped(self, fragment: Fragment, clock: BoardClock, stamp: u64) -> u64
    fails Rejection {
  require fragment.board < @boards.size
  proved require @boards[fragment.board].clock == clock and fragment.stamp == stamp
  proved require fragment.counter < 1 << @boards[fragment.board].counter_bits

  claim if succeeds { @is_only_match(fragment, result) }
  claim if fails reason { @explains_no_match(reason, fragment) }

  (start, end) = clock.window(stamp, @open_times)
  if start == end { fail :mistimed }

  (board, counter) = (fragment.board, fragment.counter)
  (oldest, newest) = (@open_events[start], @open_events[end - 1])

  // Most stamps fit just one event, and searching would cost them cache misses in a backlog.
  if oldest == newest {
    if @shown_for(board, oldest) != counter { fail :out_of_step(board, counter, oldest) }
    return oldest
  }

  event =
    @first_showing(board, counter, oldest, newest) else fail :out_of_step(board, counter, none)
  if event < newest and @first_showing(board, counter, event + 1, newest) is some(second) {
    fail :ambiguous(event, second)
  }

  event
}

fn Builder.shown_for(self, board: u16, event: u64) -> u32 {
  require board < @boards.size

  claim result == @expected(board, event)

  @boards[board].counter_for(event +% u64(@resyncs[board].shift_for(event)))
}

// Returns the oldest open event in first..=last for which a board should show a counter. Between
// two resyncs, the numbers of all such events end in the same bits.
fn Builder.first_showing(self, number: u16, counter: u32, first: u64, last: u64) -> u64? {
  require number < @boards.size
  proved require @boards[number].clock is not none and counter < 1 << @boards[number].counter_bits

  claim if result is some(found) {
    @open_events.has(found) and first <= found <= last and @expected(number, found) == counter
  }

  claim every event in @open_events {
    if first <= event <= last and @expected(number, event) == counter {
      result is some(found) and found <= event
    }
  }

  board = @boards[number]
  resyncs = @resyncs[number]
  var start = first
  loop {
    decreases u64.max_value() - start

    end = min(resyncs.end_of_stretch(start), last)
    ending = board.counter_for(u64(counter) -% u64(resyncs.shift_for(start)))
    prove every event: u64 {
      if start <= event <= end {
        (@expected(number, event) == counter) == could_mean(board, ending, event)
      }
    } by {
      shift_moves_ending(event, resyncs.shift_for(start), counter, board.counter_bits)
    }

    if first_ending_in(@clocked_groups, board, ending, start, end) is some(event) { return event }
    if end == last { return none }
    start = end + 1
  }
}

// Returns the oldest event in first..=last whose number ends in a counter's bits.
fn first_ending_in(groups: Groups<u64>, board: Wiring, ending: u32, first: u64, last: u64) -> u64? {
  proved require groups.bits <= board.counter_bits and ending < 1 << board.counter_bits

  claim if result is some(found) {
    groups.has(found) and first <= found <= last and could_mean(board, ending, found)
  }

  claim every event: u64 {
    if groups.has(event) and first <= event <= last and could_mean(board, ending, event) {
      result is some(found) and found <= event
    }
  }

  prove every event: u64 {
    if could_mean(board, ending, event) {
      low_bits(event, groups.bits) == low_bits(ending, groups.bits)
    }
  } by {
    fewer_bits_agree(event, groups.bits, board.counter_bits)
  }

  group = try groups.ending_like(ending)
  var at = count_before(group, first)
  while at < group.size and group[at] <= last {
    invariant every later in at..group.size { group[later] >= first }
    invariant every done in 0..at {
      group[done] < first or not could_mean(board, ending, group[done])
    }

    decreases group.size - at

    // No number before event + gap has this ending.
    event = group[at]
    gap = board.counter_for(u64(ending) -% event)
    proof gap_skips_no_ending(event, event, ending, board.counter_bits)
    prove every later: u64 {
      if later >= event and could_mean(board, ending, later) { later >= event + gap }
    } by {
      gap_skips_no_ending(event, later, ending, board.counter_bits)
    }

    if gap == 0 { return event }
    at = count_before(group, try event.checked_add(gap))
  }

  none
}
