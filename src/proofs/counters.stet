// Lemmas about counters that wrap.

part of builder

proof fn fewer_bits_agree(number: u64, fewer: CounterBits, more: CounterBits) {
  require fewer <= more

  claim low_bits(low_bits(number, more), fewer) == low_bits(number, fewer) by bits
}

// A shifted counter shows a value for just the numbers that end in the value minus the shift.
proof fn shift_moves_ending(event: u64, shift: u32, counter: u32, bits: CounterBits) {
  require counter < 1 << bits

  claim ((event + shift) % (1 << bits) == counter)
    == (low_bits(event, bits) == low_bits(u64(counter) -% u64(shift), bits))
}

// The shift that makes one event show a counter has each later one count on from it.
proof fn shift_counts_on(event: u64, later: u64, counter: u32, bits: CounterBits) {
  require later >= event

  claim (later + low_bits(u64(counter) -% event, bits)) % (1 << bits)
    == (counter + later - event) % (1 << bits)
}

proof fn gap_skips_no_ending(event: u64, later: u64, ending: u32, bits: CounterBits) {
  require ending < 1 << bits

  spec gap = low_bits(u64(ending) -% event, bits)

  claim (gap == 0) == (low_bits(event, bits) == ending) by bits
  claim if later >= event and low_bits(later, bits) == ending { later >= event + gap } by bits
}

// Events whose numbers end in the same bits look the same to a board that sets those bits.
proof fn narrowest_confuses(boards: [Wiring], bits: CounterBits) {
  require boards.size > 0, is_narrowest(bits, boards, with_clock: false)

  claim every event: u64 {
    every other: u64 {
      if low_bits(event, bits) == low_bits(other, bits) { may_share_group(boards, event, other) }
    }
  } by {
    fewer_bits_agree(event, boards[0].counter_bits, 32)
    fewer_bits_agree(other, boards[0].counter_bits, 32)
  }
}
