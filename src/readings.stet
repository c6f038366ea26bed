// Typed views of a board's payload, which stays in the board's own byte order.
//
// A payload is a series of readings, each of 8 bytes:
//
//   0  u16  channel
//   2  u16  charge
//   4  u32  time

must not panic

pub const reading_size = 8

pub type ByteOrder = little | big

// One pulse of light in one photomultiplier. Charge and time are in the board's own units.
pub data Reading { channel: u16, charge: u16, time: u32 }

// Borrows a payload, and decodes each reading as it's asked for.
pub type Readings { pub readonly payload: [u8], pub readonly order: ByteOrder }
  where payload.size % reading_size == 0

// Returns none if the payload ends partway through a reading.
pub fn Readings.from_payload(payload: [u8], order: ByteOrder) -> Readings? {
  claim (result is not none) == (payload.size % 8 == 0)
  claim if result is some(readings) { readings.payload == payload and readings.order == order }

  if payload.size % reading_size == 0 { Readings { payload, order } } else { none }
}

pub fn Readings.count(self) -> Size {
  claim 8 * result == @payload.size

  @payload.size / reading_size
}

// The reading that starts at a byte, by the format above.
pub spec fn reading_at(payload: [u8], order: ByteOrder, at: Int) -> Reading? {
  if not 0 <= at <= payload.size - 8 { return none }
  match order {
    :little => Reading {
      channel: try payload.le16(at),
      charge: try payload.le16(at + 2),
      time: try payload.le32(at + 4),
    }
    :big => Reading {
      channel: try payload.be16(at),
      charge: try payload.be16(at + 2),
      time: try payload.be32(at + 4),
    }
  }
}

pub fn Readings.get(self, index: Int) -> Reading? {
  claim result == reading_at(@payload, @order, 8 * index)

  if not 0 <= index < @count() { return none }
  load_reading(@payload[index * reading_size..], @order)
}

pub fn Readings.list(self) -> List<Reading> {
  claim result.size == @count()
  claim every index, reading in result { reading == @get(index) }

  List.filled_by(@count(), index => @get(index) else never)
}

pub fn Readings.iter(self) -> ReadingIter {
  claim result.rest == @payload and result.order == @order

  ReadingIter { rest: @payload, order: @order }
}

pub type ReadingIter { rest: [u8], order: ByteOrder }

pub ReadingIter is Iterator {
  fn next(edit self) -> Reading? {
    claim result == reading_at(old @rest, @order, 0) and @order == old @order
    claim @rest == if result is none { old @rest } else { (old @rest)[8..] }

    if @rest.size < reading_size { return none }
    reading = load_reading(@rest, @order)
    @rest = @rest[reading_size..]
    reading
  }
}

fn load_reading(bytes: [u8], order: ByteOrder) -> Reading {
  require bytes.size >= reading_size

  Reading {
    channel: order.load16(bytes, 0),
    charge: order.load16(bytes, 2),
    time: order.load32(bytes, 4),
  }
}

pub fn put_reading(edit bytes: List<u8>, reading: Reading, order: ByteOrder) {
  claim bytes.size == (old bytes).size + 8 and bytes[..(old bytes).size] == old bytes
  claim reading_at(bytes, order, (old bytes).size) == reading

  order.put16(edit bytes, reading.channel)
  order.put16(edit bytes, reading.charge)
  order.put32(edit bytes, reading.time)
}

internal fn ByteOrder.load16(self, bytes: [u8], at: Size) -> u16 {
  require at + 2 <= bytes.size

  match self {
    :little => bytes.load_le16(at)
    :big => bytes.load_be16(at)
  }
}

internal fn ByteOrder.load32(self, bytes: [u8], at: Size) -> u32 {
  require at + 4 <= bytes.size

  match self {
    :little => bytes.load_le32(at)
    :big => bytes.load_be32(at)
  }
}

internal fn ByteOrder.load64(self, bytes: [u8], at: Size) -> u64 {
  require at + 8 <= bytes.size

  match self {
    :little => bytes.load_le64(at)
    :big => bytes.load_be64(at)
  }
}

internal fn ByteOrder.put16(self, edit bytes: List<u8>, number: u16) {
  match self {
    :little => bytes.put_le16(number)
    :big => bytes.put_be16(number)
  }
}

internal fn ByteOrder.put32(self, edit bytes: List<u8>, number: u32) {
  match self {
    :little => bytes.put_le32(number)
    :big => bytes.put_be32(number)
  }
}

internal fn ByteOrder.put64(self, edit bytes: List<u8>, number: u64) {
  match self {
    :little => bytes.put_le64(number)
    :big => bytes.put_be64(number)
  }
}
