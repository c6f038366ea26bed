// Pins down what happens to a fragment whose own event isn't open, while one that's a lap of its
// counter away is. The board has no clock, and README.md warns of each case.

import eventrecords { Board, Builder, Fragment, Reading }

const board = Board { counter_bits: 8, max_readings: 1 }

// A fragment carries its true event in its reading's time.
fn fragment_for(event: u32) -> List<u8> {
  pulse = Reading { channel: 1, charge: 2, time: event }
  Fragment.encode(0, board.counter_for(event), :big, [pulse])
}

test "a fragment or its repeat that's a lap late takes the place of the one that's on time" {
  is_repeat = each(false, true)
  var builder = Builder.new([board])
  builder.open(3)
  if is_repeat { expect builder.add(fragment_for(3)).is_complete }
  _ = builder.finish(3)
  builder.open(259)
  expect builder.add(fragment_for(3)).event == 259
  expect builder.add(fragment_for(259)) fails :duplicate(259)
}

test "a fragment that comes before its trigger fills a gap in the event of a lap before" {
  var builder = Builder.new([board])
  builder.open(3)
  expect builder.add(fragment_for(259)).event == 3
}

test "an ambiguous fragment that's added again lands in whichever event is left" {
  var builder = Builder.new([board])
  for event in [u64(3), 259] { builder.open(event) }
  expect builder.add(fragment_for(3)) fails :ambiguous(3, 259)
  _ = builder.finish(3)
  expect builder.add(fragment_for(3)).event == 259
}
