const last = u64.max_value()

fn is_fit(delay: i32, tolerance: u32, time: u64, stamp: u64) -> Bool {
  BoardClock { delay, tolerance }.window(stamp, [time]) == (0, 1)
}

test is_fit {
  10, 5, 1000, 1004                                => false
  10, 5, 1000, 1005                                => true
  10, 5, 1000, 1015                                => true
  10, 5, 1000, 1016                                => false
  0, 0, last, last                                 => true
  10, 10, last, last                               => true
  10, 9, last, last                                => false  // The sum isn't clamped.
  -10, 9, 0, 0                                     => false
  10, 10, last, 9                                  => false  // Nor does it wrap.
  -10, 10, 0, last - 9                             => false
  i32.min_value(), u32.max_value(), 0, 0x7fff_ffff => true
  i32.min_value(), u32.max_value(), 0, 0x8000_0000 => false
  i32.max_value(), u32.max_value(), last, last - 0x8000_0000 => true
  i32.max_value(), u32.max_value(), last, last - 0x8000_0001 => false
}
