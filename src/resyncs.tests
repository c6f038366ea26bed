test "resyncs don't pile up, even behind an event that stays open" {
  var resyncs = Resyncs.new()
  resyncs.add(1, 77, [1])
  resyncs.add(2, 2, [1, 2])
  for event in u32(3)..1000 {
    resyncs.add(event, event, [1, event - 1, event])
    expect resyncs.history.size <= 7
    expect resyncs.shift_for(1) == 77 and resyncs.shift_for(event - 1) == event - 1
    expect resyncs.shift_for(event + 5) == event
  }
}
