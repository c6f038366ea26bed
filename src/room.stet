// What the boards' limits allow an event's record to hold. blocks.stet has the memory for it.

part of record

pub type Room {
  pub readonly limits: List<u32>,  // By board
  pub readonly with_stamps: Bool,
  pub readonly size: Size,  // The record's, if every board sends all that it may
} where 1 <= limits.size <= max_boards
  claim @size == size_with(@limits, @with_stamps)

// The size of a record whose boards sent these numbers of readings.
spec fn size_with(counts: [u32], with_stamps: Bool) -> Int {
  require 1 <= counts.size <= max_boards

  payloads_start(counts.size, with_stamps) + counts.sum(room_for)
}

pub fn Room.new(take limits: List<u32>, with_stamps: Bool) -> Room {
  require 1 <= limits.size <= max_boards

  size = largest_record(limits, with_stamps)
  Room { limits, with_stamps, size }
}

pub fn Room.set_limit(edit self, board: u16, limit: u32) {
  require board < @limits.size

  @size += padded_size(limit) - padded_size(@limits[board])
  @limits[board] = limit
}

// Whether this many readings fit in a board's own share of the room, counting its padding.
pub fn Room.fits(self, board: u16, count: Size) -> Bool {
  require board < @limits.size

  claim result == (8 * count <= room_for(@limits[board]))

  count <= Int(@limits[board]).round_up(alignment / reading_size)
}

// Whether none of these limits is higher than the room's.
fn Room.covers(self, limits: [u32]) -> Bool {
  require limits.size == @limits.size

  claim result == every board in 0..limits.size { limits[board] <= @limits[board] }

  for board, limit in limits {
    if limit > @limits[board] { return false }
  }

  true
}

fn Room.widened_to(self, limits: [u32]) -> Room {
  require limits.size == @limits.size

  Room.new(List.filled_by(limits.size, board => max(limits[board], @limits[board])), @with_stamps)
}

// Returns the size of a record in which each board has sent as many readings as it can.
fn largest_record(limits: [u32], with_stamps: Bool) -> Size {
  require 1 <= limits.size <= max_boards

  claim result == size_with(limits, with_stamps)

  start = payloads_start(limits.size, with_stamps)
  var size = start
  for board, count in limits {
    invariant size == start + limits[..board].sum(room_for)

    size += padded_size(count)
  }

  size
}

fn padded_size(count: u32) -> Size { (Int(count) * reading_size).round_up(alignment) }
