// Writes a record. Each payload goes straight to its final place in the block, after a gap that the
// header, the bitmap and the directory fill at the end.

part of record

pub type Draft {
  pub readonly event: u64,
  pub readonly time: u64?,
  pub readonly room: Frozen<Room>,  // Most drafts share their builder's.
  block: Block,
  entries: List<Entry>,
  pub readonly missing_count: Int,  // As a Size, its range would be tested at every fragment.
} where 1 <= entries.size <= max_boards and room.limits.size == entries.size
  claim @missing_count == @entries.count(entry => entry.is_silent())
  claim @block.bytes.size >= payloads_start(@entries.size, @room.with_stamps)
    and @block.bytes.size % 16 == 0
  claim is_laid_out(@entries, payloads_start(@entries.size, @room.with_stamps), @block.bytes.size)
  claim has_payload_padding(@block.bytes, @entries)
  claim every at in 0..directory_end(@entries.size) { @block.bytes[at] == 0 }
  claim if @room.with_stamps {
    @time is not none and has_stamp_slots(@block.bytes, @entries)
  }

// The payload that a board sent, its byte order and its stamp.
pub spec fn Draft.sent(self, board: Int) -> ([u8], ByteOrder, u64?)? {
  entry = try @entries.get(board)
  if entry.state == 0 { return none }
  order: ByteOrder = if entry.state == 2 { :big } else { :little }
  stamp: u64? = if @room.with_stamps {
    load_stamp(@block.bytes, @entries.size, board)
  } else {
    none
  }

  (@block.bytes[Int(entry.offset)..Int(entry.offset) + 8 * entry.count], order, stamp)
}

pub spec fn Draft.size(self) -> Int { @block.bytes.size }

pub spec fn Draft.is_within_limits(self) -> Bool {
  every board, entry in @entries { room_for(entry.count) <= room_for(@room.limits[board]) }
}

pub proof fn fits_its_room(draft: Draft) {
  require draft.is_within_limits()

  claim draft.size() <= draft.room.size
}

// All of the room is reserved before any payload, since a block that grew would copy them again.
pub fn Draft.new(event: u64, time: u64?, take room: Frozen<Room>, edit pool: BlockPool) -> Draft {
  require time is not none or not room.with_stamps

  claim result.event == event and result.time == time and identical(result.room, old room)
  claim every board in 0..result.board_count() { result.sent(board) is none }

  board_count = room.limits.size
  var block = pool.empty_block(room.size)
  block.bytes.grow_to(payloads_start(board_count, room.with_stamps), 0)
  entries = List.filled(board_count, silent_entry)
  Draft { event, time, room, block, entries, missing_count: board_count }
}

pub fn Draft.board_count(self) -> BoardCount { @entries.size }

pub fn Draft.is_missing(self, board: u16) -> Bool {
  require board < @board_count()

  @entries[board].is_silent()
}

pub fn Draft.has_readings(self) -> Bool {
  claim result
    == any board in 0..@board_count() { @sent(board) is some((payload, _, _)) and payload.size > 0 }

  @block.bytes.size > payloads_start(@entries.size, @room.with_stamps)
}

// Widens the draft's room to any of these limits that's higher than its own. That may move the
// block, so it can't be done once there's a payload to copy.
pub fn Draft.make_room(edit self, limits: [u32], edit pool: BlockPool) {
  require limits.size == @board_count()
  proved require not @has_readings()

  claim identical(self, Draft { ..old self, room: @room, block: @block })
  claim @block.bytes == (old @block).bytes and @room.with_stamps == (old @room).with_stamps
  claim every board, limit in limits {
    @room.limits[board] == max(limit, (old @room).limits[board])
  }

  if @room.covers(limits) { return }
  @room = Frozen.of(@room.widened_to(limits))
  if @room.size <= @block.capacity { return }

  var larger = pool.empty_block(@room.size)
  larger.bytes.extend(@block.bytes)
  @block = larger
}

pub inline fn Draft.add(edit self, board: u16, readings: Readings, stamp: u64? = none) {
  require board < @board_count(), @is_missing(board), readings.count() <= u32.max_value()
  require stamp is none or @room.with_stamps

  claim @event == old @event and @time == old @time and @board_count() == (old self).board_count()
  claim identical(@room, old @room)
  claim @sent(board) == (readings.payload, readings.order, stamp)
  claim every other in 0..@board_count() {
    other == board or @sent(other) == (old self).sent(other)
  }

  claim (@missing_count == 0) == every other in 0..@board_count() { @sent(other) is not none }

  state = if readings.order is :big { big_endian } else { little_endian }
  @entries[board] = Entry { offset: u64(@block.bytes.size), count: u32(readings.count()), state }
  @missing_count -= 1
  if stamp is some(ticks) { store_stamp(edit @block.bytes, @entries.size, board, ticks) }
  @block.bytes.extend(readings.payload)

  // Padding is one word or nothing.
  if @block.bytes.size % alignment != 0 { @block.bytes.put_le64(0) }
}

pub fn Draft.finish(take self) -> Record {
  claim result.view().event() == @event and result.view().board_count == @board_count()
  claim result.view().time() == @time
  claim result.bytes.size == @size()
  claim every board in 0..@board_count() { result.shows(board, @sent(board)) }

  board_count = @board_count()
  Draft { event, time, room, block, entries, .. } = take self
  spec unfinished = block.bytes
  var bytes = take block.bytes
  magic = if room.with_stamps {
    stamped_magic
  } else if time is none {
    untimed_magic
  } else {
    timed_magic
  }

  bytes[..4].copy_from(magic)
  bytes.store_le32(4, u32(board_count))
  bytes.store_le64(8, event)
  bytes.store_le64(16, u64(bytes.size))
  if time is some(ticks) { bytes.store_le64(24, ticks) }
  prove has_header(bytes, board_count)
  store_bitmap(edit bytes, entries)
  prove has_header(bytes, board_count)

  spec before = bytes
  for board, entry in entries {
    invariant bytes[..directory_start(board_count)] == before[..directory_start(board_count)]
    invariant every done in 0..board { load_entry(bytes, board_count, done) == entries[done] }

    store_entry(edit bytes, board_count, board, entry)
  }

  prove bytes[directory_end(board_count)..] == unfinished[directory_end(board_count)..]
  prove directory_of(bytes, board_count) == entries
  prove has_bitmap(bytes, entries)
  prove has_payload_padding(bytes, entries)
  Record { bytes, board_count, capacity: block.capacity }
}

// Whether a record shows just what a board sent, at an aligned offset, or else shows it as missing.
pub spec fn Record.shows(self, board: Int, sent: ([u8], ByteOrder, u64?)?) -> Bool {
  0 <= board < @board_count
    and @bytes.size % 16 == 0
    and load_entry(@bytes, @board_count, board).offset % 16 == 0
    and is_marked_missing(@bytes, board) == (sent is none)
    and match @view().readout(board) {
      :silent => sent is none and @view().stamp(board) is none
      :dark =>
        sent is some((payload, _, stamp)) and payload.size == 0 and stamp == @view().stamp(board)
      :lit(readings) =>
        readings.count() > 0 and sent == (readings.payload, readings.order, @view().stamp(board))
    }
}

fn store_bitmap(edit bytes: [u8], entries: [Entry]) {
  require 1 <= entries.size <= max_boards, directory_end(entries.size) <= bytes.size
  proved require every at in header_size..directory_start(entries.size) { bytes[at] == 0 }

  spec end = directory_end(entries.size)

  claim has_bitmap(bytes, entries)
  claim bytes[..header_size] == (old bytes)[..header_size]
  claim bytes[end..] == (old bytes)[end..]

  for word in 0..bitmap_words(entries.size) {
    invariant every board in 0..64 * word {
      is_marked_missing(bytes, board) == (board < entries.size and entries[board].state == 0)
    }

    group = entries[64 * word..min(64 * word + 64, entries.size)]
    bytes.store_le64(header_size + 8 * word, missing_word(group))
  }
}
