// The format at the top of record.stet, as rules for claims to use.

part of record

spec fn directory_of(bytes: [u8], board_count: BoardCount) -> [Entry] {
  require payloads_start(board_count) <= bytes.size <= 1 << 48

  range_list(0, board_count).map(board => load_entry(bytes, board_count, board))
}

// The size of a payload, with its padding.
spec fn room_for(count: u32) -> Int { 8 * (count + count % 2) }

spec fn Entry.end(self) -> Int { @offset + room_for(@count) }

spec fn Entry.is_valid(self, start: Int, end: Int) -> Bool {
  if @state == 0 { return @offset == 0 and @count == 0 }
  @state <= 2 and @offset % 16 == 0 and start <= @offset and @end() <= end
}

spec fn are_apart(a: Entry, b: Entry) -> Bool { a.end() <= b.offset or b.end() <= a.offset }

// Whether the payloads are aligned, and fill the space from start to end with no gap or overlap.
spec fn is_laid_out(entries: [Entry], start: Int, end: Int) -> Bool {
  start + entries.sum(entry => room_for(entry.count)) == end
    and (every entry in entries { entry.is_valid(start, end) })
    and every later in 0..entries.size {
      every earlier in 0..later { are_apart(entries[earlier], entries[later]) }
    }
}
