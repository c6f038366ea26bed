// Lemmas that show that the checks in loading.stet are the rules in format.stet.

part of record

proof fn same_bits(a: u64, b: u64) {
  claim if (every bit in 0..64 { has_bit(a, bit) == has_bit(b, bit) }) { a == b } by bits
}

// Whether each payload begins where those before it end.
spec fn is_chain(entries: [Entry], start: Int, end: Int) -> Bool {
  start + total_room(entries) == end
    and every index, entry in entries { entry.offset == start + total_room(entries[..index]) }
}

proof fn chain_is_laid_out(entries: [Entry], start: Int, end: Int) {
  require start % 16 == 0, every entry in entries { 1 <= entry.state <= 2 }

  claim if is_chain(entries, start, end) { is_laid_out(entries, start, end) }
}

// Payloads that lie in order, and whose sizes add up to their space, have no room for a gap.
proof fn full_space_is_chain(entries: [Entry], start: Int, end: Int) {
  require start <= end, every entry in entries { start <= entry.offset and entry.end() <= end }
  require every later in 0..entries.size {
    every earlier in 0..later { entries[earlier].end() <= entries[later].offset }
  }

  claim start + total_room(entries) < end or is_chain(entries, start, end)

  if entries.last() is some(last) {
    full_space_is_chain(entries[..entries.size - 1], start, last.offset)
  }
}
