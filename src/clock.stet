// Decides which triggers a board's stamp fits.

must not panic

// A board that shares the trigger's clock stamps each fragment `delay` ticks after its trigger,
// give or take `tolerance`.
pub data BoardClock { delay: i32, tolerance: u32 }

pub spec fn BoardClock.fits(self, stamp: u64, time: u64) -> Bool {
  time + @delay - @tolerance <= stamp <= time + @delay + @tolerance
}

// Returns the start and the end of the run of times that a stamp fits.
internal fn BoardClock.window(self, stamp: u64, times: [u64]) -> (Size, Size) {
  proved require is_rising(times)

  claim result.0 <= result.1 <= times.size
  claim every at, time in times { @fits(stamp, time) == (result.0 <= at < result.1) }

  ideal = i128(stamp) - @delay
  (earliest, latest) = (ideal - @tolerance, ideal + @tolerance)
  (times.partition_point(time => time < earliest), times.partition_point(time => time <= latest))
}

pub spec fn is_rising(numbers: [u64]) -> Bool {
  every later in 0..numbers.size {
    every earlier in 0..later { numbers[earlier] < numbers[later] }
  }
}
