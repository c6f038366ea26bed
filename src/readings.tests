const sample: [u8] = [1, 2, 3, 4, 5, 6, 7, 8]

test "the same bytes mean different readings in each byte order" {
  little = try Readings.from_payload(sample, :little)
  big = try Readings.from_payload(sample, :big)
  expect little.list() == [Reading { channel: 0x0201, charge: 0x0403, time: 0x0807_0605 }]
  expect big.list() == [Reading { channel: 0x0102, charge: 0x0304, time: 0x0506_0708 }]
}

test "a payload can't end partway through a reading" {
  expect Readings.from_payload(sample[..each(1..8)], :little) is none
}

test "a view gives the readings that were written" (sent: List<Reading>, order: ByteOrder) {
  var payload = List<u8>()
  for reading in sent { put_reading(edit payload, reading, order) }

  view = try Readings.from_payload(payload, order)
  expect view.count() == sent.size and view.list() == sent and view.iter().list() == sent
  for index, reading in sent { expect view.get(index) == reading }
  for index in [-1, sent.size, Int.max_value()] { expect view.get(index) is none }
}
