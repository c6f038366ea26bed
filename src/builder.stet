// Decides which event each fragment belongs to.

import ./fragment { Fragment }
import ./record { Draft, Record, largest_record, max_boards }
import ./rejection { Rejection }

// More open events than buckets only make the buckets longer.
const max_bucket_bits = 12

pub type CounterBits = Int where 1 <= it <= 32

// A board's counter is the lowest counter_bits of the event's number. Every event reserves room for
// each board's max_readings, so a noisy board can't crowd out another.
pub data Board { counter_bits: CounterBits, max_readings: u32 }

// Returns what this board's counter shows for an event.
pub fn Board.counter_for(self, event: u64) -> u32 { u32(event & ((u64(1) << @counter_bits) - 1)) }

// An event is complete once every board has reported.
pub data Placed { event: u64, is_complete: Bool }

pub data OutOfOrder { last_opened: u64 }

OutOfOrder is Shown {
  fn text(self) -> Text { "a new event's number has to be higher than {@last_opened}" }
}

// It's unique because a copy could put a fragment in a second record.
pub unique type Builder {
  boards: List<Board>,
  // How many bytes are reserved for each open event.
  pub readonly block_size: Size,
  // The numbers of the open events, oldest first.
  pub readonly open_events: List<u64> = [],
  last_opened: u64? = none,
  // The open events, by the low bits of their numbers. Even the narrowest counter has all of those
  // bits, so every event that a fragment could mean is in one bucket, and is usually alone there.
  buckets: List<List<Draft>>,
  spares: List<Record> = [],
}

// A board's number is its position in the list.
pub fn Builder.new(boards: [Board]) -> Builder {
  require 1 <= boards.size <= max_boards

  var bucket_bits = max_bucket_bits
  for board in boards { bucket_bits = min(bucket_bits, board.counter_bits) }

  Builder {
    boards,
    block_size: largest_record(boards.map(board => board.max_readings)),
    buckets: List.filled_by(1 << bucket_bits, _ => List<Draft>()),
  }
}

// Numbers may be skipped, but they have to rise, so that no event gets two records.
pub fn Builder.open(edit self, event: u64) fails OutOfOrder {
  if @last_opened is some(last_opened) and event <= last_opened { fail OutOfOrder { last_opened } }
  @last_opened = event
  @open_events.push(event)
  draft = Draft.new(event, @boards.size, @block_size, @spares.pop())
  @buckets[@bucket_of(event)].push(draft)
}

// Adds a fragment as it came from its board.
pub fn Builder.add(edit self, bytes: [u8]) -> Placed fails Rejection {
  @place(Fragment.parse(bytes))
}

// Adds a fragment whose header has already been read.
pub fn Builder.place(edit self, fragment: Fragment) -> Placed fails Rejection {
  board = @boards.get(fragment.board) else fail :unknown_board
  if board.counter_for(fragment.counter) != fragment.counter { fail :counter_too_wide }
  if fragment.readings.count() > board.max_readings { fail :too_many_readings }

  edit bucket = @buckets[@bucket_of(fragment.counter)]
  edit draft = bucket[find_only_match(bucket, board, fragment.counter)]
  if not draft.is_missing(fragment.board) { fail :duplicate(draft.event) }

  draft.add(fragment.board, fragment.readings)
  Placed { event: draft.event, is_complete: draft.missing_count == 0 }
}

// An event counts even if the board has already reported for it, since this fragment could be a
// repeat of that one.
fn find_only_match(drafts: [Draft], board: Board, counter: u32) -> Size fails Rejection {
  var found: Size? = none
  for at, draft in drafts {
    if board.counter_for(draft.event) != counter { continue }
    if found is some(earlier) { fail :ambiguous(drafts[earlier].event, draft.event) }
    found = at
  }

  found else fail :no_open_event
}

// Closes an event and returns its record, in which any board that hasn't reported is silent.
// Returns none if the event isn't open.
pub fn Builder.finish(edit self, event: u64) -> Record? {
  edit bucket = @buckets[@bucket_of(event)]
  draft = bucket.remove(try bucket.find_where(each => each.event == event))
  @open_events.remove(@open_events.partition_point(other => other < event))
  draft.finish()
}

// Lets a later event use a record's memory. That's optional, but a large block is slow to get from
// the operating system.
pub fn Builder.recycle(edit self, take record: Record) { @spares.push(record) }

fn Builder.bucket_of(self, number: u64) -> Size { Int(number & u64(@buckets.size - 1)) }
