// Goes between the two measures of length. The searches and the pictures work in millimeters, and
// the check that a cut misses a solid works in whole tenths of one, so that it's exact.
import ./clearance { Coordinate, Cut, Spot }
import ./geometry { Point }

pub fn in_millimeters(tenths: Int) -> F64 { F64(tenths) / 10.0 }

pub fn point_of(spot: Spot) -> Point {
  Point { x: in_millimeters(spot.x), y: in_millimeters(spot.y) }
}

// Returns none for a point that's far off any cake.
pub fn cut_between(from: Point, to: Point) -> Cut? {
  claim never panics

  Cut { from: try spot_of(from), to: try spot_of(to) }
}

fn spot_of(point: Point) -> Spot? {
  Spot { x: try in_tenths(point.x), y: try in_tenths(point.y) }
}

fn in_tenths(millimeters: F64) -> Coordinate? {
  Coordinate.of(try (millimeters * 10.0).round().to_int())
}
