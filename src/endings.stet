// Keeps events' numbers by their low bits, to find those that a counter could mean.

part of builder

type Endings { bits: CounterBits, groups: Map<u64, List<u64>> = Map() }
  // An empty group isn't kept, or a long run would fill memory with them.
  claim every key, group in @groups {
    not group.is_empty()
      and is_rising(group)
      and every event in group { low_bits(event, @bits) == key }
  }

spec fn Endings.has(self, event: u64) -> Bool {
  @groups.get(low_bits(event, @bits)) is some(group) and group.has(event)
}

fn Endings.push(edit self, event: u64) {
  proved require every other: u64 {
    if @has(other) { other < event }
  }

  claim @bits == old @bits
  claim every other: u64 { @has(other) == ((old self).has(other) or other == event) }

  @groups.get_or_insert(low_bits(event, @bits), []).push(event)
}

fn Endings.remove(edit self, event: u64) {
  proved require @has(event)

  claim @bits == old @bits
  claim every other: u64 { @has(other) == ((old self).has(other) and other != event) }

  key = low_bits(event, @bits)
  edit group = @groups[key]
  group.remove(count_below(group, event))
  if group.is_empty() { @groups.swap_remove(key) }
}

// Returns the oldest event in first..=last whose number ends in a counter's bits.
fn Endings.first_ending_in(self, board: Board, ending: u32, first: u64, last: u64) -> u64? {
  proved require @bits <= board.counter_bits and ending < 1 << board.counter_bits

  claim if result is some(found) {
    @has(found) and first <= found <= last and could_mean(board, ending, found)
  }

  claim every event: u64 {
    if @has(event) and first <= event <= last and could_mean(board, ending, event) {
      result is some(found) and found <= event
    }
  }

  prove every event: u64 {
    if could_mean(board, ending, event) { low_bits(event, @bits) == low_bits(ending, @bits) }
  } by {
    fewer_bits_agree(event, @bits, board.counter_bits)
  }

  group = try @groups.get(low_bits(ending, @bits))
  var at = count_below(group, first)
  while at < group.size and group[at] <= last {
    invariant every later in at..group.size { group[later] >= first }
    invariant every done in 0..at {
      group[done] < first or not could_mean(board, ending, group[done])
    }

    decreases group.size - at

    // No number before event + gap has this ending.
    event = group[at]
    gap = board.counter_for(u64(ending) -% event)
    proof gap_skips_no_ending(event, event, ending, board.counter_bits)
    prove every later: u64 {
      if later >= event and could_mean(board, ending, later) { later >= event + gap }
    } by {
      gap_skips_no_ending(event, later, ending, board.counter_bits)
    }

    if gap == 0 { return event }
    at = count_below(group, try event.checked_add(gap))
  }

  none
}

fn count_below(events: [u64], limit: u64) -> Size {
  proved require is_rising(events)

  claim result <= events.size
  claim every at, event in events { (event < limit) == (at < result) }

  events.partition_point(event => event < limit)
}
