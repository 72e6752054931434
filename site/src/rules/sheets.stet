// Divides the full-size guide among sheets of paper. Lengths are millimeters.
import ./cake { Side }

// This much fits on both A4 and Letter, with room for the printer's margins and a heading.
pub const sheet_width = 186
pub const sheet_height = 236

// Neighboring sheets share a band this wide, by which they're lined up.
pub const overlap = 12

// Where each sheet of a row or a column begins, from the middle of the cake.
pub fn sheet_starts(side: Side, sheet: Int) -> List<Int> {
  require 100 <= sheet <= 1000

  // The sheets reach past the cake at both ends, and each overlaps the one before it.
  claim not result.is_empty()
  claim 2 * result[0] < -side and 2 * (result[result.size - 1] + sheet) > side
  claim every i in 1..result.size { result[i - 1] + sheet - result[i] == overlap }

  step = sheet - overlap
  count = (side + 4 - overlap).ceil_div(step)
  first = -((count * step + overlap) / 2)
  List.filled_by(count, i => first + i * step)
}

test "a cake takes no more sheets than it needs" {
  expect sheet_starts(182, sheet_width) == [-93]
  expect sheet_starts(183, sheet_width) == [-180, -6]
  expect sheet_starts(800, sheet_height).size == 4
}
