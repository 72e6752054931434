// The ground that a decoration covers, as the searches and the pictures see it. The checks have the
// same shape in whole tenths, as a `Footprint`, and do their own measuring.
import ./clearance { Footprint }
import ./geometry { Point, pi }
import ./tenths { in_millimeters, point_of }

// All that lies within `radius` of a rectangle, its core, in millimeters. A disc's core is a point.
pub data Patch { center: Point, half_width: F64 = 0.0, half_depth: F64 = 0.0, radius: F64 }

// A footprint, with `room` all round it. That's in tenths, as the knife's room is.
pub fn Patch.of(footprint: Footprint, room: Int = 0) -> Patch {
  Patch {
    center: point_of(footprint.center),
    half_width: in_millimeters(footprint.half_width),
    half_depth: in_millimeters(footprint.half_depth),
    radius: in_millimeters(footprint.radius + room),
  }
}

pub fn Patch.area(self) -> F64 {
  (width, depth) = (2.0 * @half_width, 2.0 * @half_depth)
  width * depth + 2.0 * (width + depth) * @radius + pi * @radius * @radius
}

// How far from the center a line with this normal has to pass.
pub fn Patch.reach(self, normal: Point) -> F64 {
  @half_width * normal.x.abs() + @half_depth * normal.y.abs() + @radius
}

// The distance to another patch, which is negative if they overlap.
pub fn Patch.gap_to(self, other: Patch) -> F64 {
  across = apart(@center.x - other.center.x, @half_width, other.half_width)
  down = apart(@center.y - other.center.y, @half_depth, other.half_depth)
  across.hypot(down) - @radius - other.radius
}

// The same for a point. It's asked far more often, so it takes a plain square root, which is
// quicker than `hypot` but can differ in its last digit.
pub fn Patch.distance_to(self, point: Point) -> F64 {
  across = apart(@center.x - point.x, @half_width, 0.0)
  down = apart(@center.y - point.y, @half_depth, 0.0)
  (across * across + down * down).sqrt() - @radius
}

// The space between two cores in one direction, given how far apart their centers are that way.
fn apart(offset: F64, half: F64, other_half: F64) -> F64 {
  space = offset.abs() - half - other_half
  if space < 0.0 { 0.0 } else { space }
}

// The gap between two footprints, in millimeters. It's measured at ten times the size, where every
// length is whole, so that rounding can't make one of two equal gaps the wider.
pub fn gap_between(a: Footprint, b: Footprint) -> F64 { tenfold(a).gap_to(tenfold(b)) / 10.0 }

fn tenfold(footprint: Footprint) -> Patch {
  Patch {
    center: Point { x: F64(footprint.center.x), y: F64(footprint.center.y) },
    half_width: F64(footprint.half_width),
    half_depth: F64(footprint.half_depth),
    radius: F64(footprint.radius),
  }
}
