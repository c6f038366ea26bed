// The memory that records are written in. A block's capacity is what it can hold without moving.
// That's at least the room that its event's limits allow, and may be more.

part of record

// A list doesn't tell its own capacity, so that's kept beside it.
pub type Block { bytes: List<u8>, capacity: Size }

// Hands out blocks, and keeps those of recycled records to hand out again.
pub type BlockPool { pub readonly spares: List<Block>, adds_headroom: Bool }

pub fn BlockPool.new() -> BlockPool { BlockPool { spares: [], adds_headroom: false } }

pub fn BlockPool.recycle(edit self, take record: Record) {
  claim @adds_headroom == old @adds_headroom

  @spares.push(Block { bytes: take record.bytes, capacity: record.capacity })
}

// Gives every new block from now on more capacity than is asked for.
pub fn BlockPool.start_adding_headroom(edit self) { @adds_headroom = true }

// Returns an empty block that can hold this many bytes, which is the newest spare if that's large
// enough. One that's too small is freed and never grown, since growing a list copies its unused
// capacity too, which makes all of that resident.
fn BlockPool.empty_block(edit self, size: Size) -> Block {
  claim result.bytes.is_empty() and result.capacity >= size

  var block = match @spares.pop() {
    some(spare) if spare.capacity >= size => spare
    else => Block { bytes: [], capacity: if @adds_headroom { with_headroom(size) } else { size } }
  }

  block.bytes.clear()
  block.bytes.reserve_exact(block.capacity)  // A spare needs this if it came from a record's copy.
  block
}

// Rounds a capacity up, so that a small raise seldom needs blocks of a new size. The pages that a
// freed block used stay resident, and a block of another size has them in its unused part.
fn with_headroom(capacity: Size) -> Size {
  claim capacity <= result <= capacity + min(capacity / 4, 1 << 24)

  capacity.round_up(1 << (u64(capacity).bit_width() - 3).clamp(0, 24))
}
