// The ground that a decoration covers, as the searches and the pictures see it. The checks have the
// same shape in whole tenths, as a `Footprint`, and do their own measuring.
import ./clearance { Footprint }
import ./geometry { Point, pi }
import ./tenths { in_millimeters, point_of }

// All that lies within `radius` of a rectangle, its core, in millimeters. A disc's core is a point.
pub data Patch { center: Point, half_width: F64 = 0.0, half_depth: F64 = 0.0, radius: F64 }

// A footprint, with `room` all round it. That's in tenths, as the knife's room is.
pub fn Patch.of(footprint: Footprint, room: Int = 0) -> Patch {
  Patch {
    center: point_of(footprint.center),
    half_width: in_millimeters(footprint.half_width),
    half_depth: in_millimeters(footprint.half_depth),
    radius: in_millimeters(footprint.radius + room),
  }
}

pub fn Patch.area(self) -> F64 {
  (width, depth) = (2.0 * @half_width, 2.0 * @half_depth)
  width * depth + 2.0 * (width + depth) * @radius + pi * @radius * @radius
}

// How far from the center a line with this normal has to pass.
pub fn Patch.reach(self, normal: Point) -> F64 {
  @half_width * normal.x.abs() + @half_depth * normal.y.abs() + @radius
}

// The distance to another patch, which is negative if they overlap.
pub fn Patch.gap_to(self, other: Patch) -> F64 {
  way = @way_to(other)
  way.x.hypot(way.y) - @radius - other.radius
}

// How far it is across and down from this one's core to the other's.
fn Patch.way_to(self, other: Patch) -> Point {
  Point {
    x: max(0.0, (@center.x - other.center.x).abs() - @half_width - other.half_width),
    y: max(0.0, (@center.y - other.center.y).abs() - @half_depth - other.half_depth),
  }
}

// The gap between two footprints, in millimeters. It's measured at ten times the size, where every
// length is whole, so that rounding can't make one of two equal gaps the wider.
pub fn gap_between(a: Footprint, b: Footprint) -> F64 { tenfold(a).gap_to(tenfold(b)) / 10.0 }

fn tenfold(footprint: Footprint) -> Patch {
  Patch {
    center: Point { x: F64(footprint.center.x), y: F64(footprint.center.y) },
    half_width: F64(footprint.half_width),
    half_depth: F64(footprint.half_depth),
    radius: F64(footprint.radius),
  }
}
