// Simulates a tank's wall and the boards that read it. Each flash is a ring of light.

import eventrecords { Board, ByteOrder, Fragment, Reading }
import random { Rng }

// The wall is a grid of photomultipliers, and each board reads a square patch of it.
pub const columns = 32
pub const rows = 20
const patch = 4

pub const boards = List.filled_by(columns * rows / (patch * patch), number => Board {
  counter_bits: if number % 2 == 0 { 8 } else { 12 },
  max_readings: patch * patch,
})

// Returns the board and the channel that a photomultiplier is wired to.
pub fn wiring(column: Size, row: Size) -> (Size, u16) {
  (row / patch * (columns / patch) + column / patch, u16(row % patch * patch + column % patch))
}

// Returns each board's fragment for one flash.
pub fn flash(event: u64, edit rng: Rng) -> List<List<u8>> {
  (center_column, center_row) = (10 + rng.below(12), 8 + rng.below(4))
  radius = 5.0 + 3.0 * rng.float()
  var seen = List.filled(boards.size, List<Reading>())
  for row in 0..rows {
    for column in 0..columns {
      distance = F64((column - center_column).pow(2) + (row - center_row).pow(2)).sqrt()
      charge = (100.0 - 70.0 * (distance - radius).abs()).to_int_clamped(0, 100)
      if charge == 0 { continue }
      (board, channel) = wiring(column, row)
      seen[board].push(Reading { channel, charge: u16(charge), time: u32(900 + rng.below(20)) })
    }
  }

  List.filled_by(boards.size, number => {
    order: ByteOrder = if number % 3 == 0 { :big } else { :little }
    Fragment.encode(u16(number), boards[number].counter_for(event), order, seen[number])
  })
}
