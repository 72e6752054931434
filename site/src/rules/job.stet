// All that the planner needs to know about a cake. Colors, names and soft icing are left out.
import ./cake { Cake }
import ./clearance { Coordinate, Cut, Footprint, Spot, knife_room }
import ./geometry { Point, pi }
import ./order { Helping, Order }

pub table Style | label: Str {
  rows          | "Rows"
  wedges        | "Wedges"
  freehand      | "Any angle"
}

// A decoration that the knife must miss. If it's promised to a guest, it wants a portion of that
// size, with no other guest's decoration on it.
pub data Solid { id: Int, footprint: Footprint, promised: Helping? = none }

pub data Job { cake: Cake, order: Order, style: Style = :rows, solids: List<Solid> = [] }

// Whether the same cuts suit both. Removing something soft changes only the ids of later solids.
pub fn Job.cuts_like(self, other: Job) -> Bool { without_ids(self) == without_ids(other) }

fn without_ids(job: Job) -> Job {
  Job { ..job, solids: job.solids.map(it => Solid { ..it, id: 0 }) }
}

// How much more a decoration and the knife's room cover than the largest portion may, if at all.
pub fn Job.surplus_of(self, solid: Solid) -> F64 {
  (width, depth) = (F64(solid.footprint.half_width) / 5.0, F64(solid.footprint.half_depth) / 5.0)
  radius = F64(solid.footprint.radius + knife_room) / 10.0
  covered = width * depth + 2.0 * (width + depth) * radius + pi * radius * radius
  largest = @order.intended_area(if @order.large > 0 { :large } else { :small }, @cake.area())
  max(0.0, covered - largest * (1.0 + F64(@order.margin) / 100.0))
}

pub fn Job.is_oversized(self, solid: Solid) -> Bool { @surplus_of(solid) > 0.0 }

pub fn point_of(spot: Spot) -> Point { Point { x: F64(spot.x) / 10.0, y: F64(spot.y) / 10.0 } }

// Returns none for a point that's far off any cake.
pub fn cut_between(from: Point, to: Point) -> Cut? {
  claim never panics

  Cut { from: try spot_of(from), to: try spot_of(to) }
}

fn spot_of(point: Point) -> Spot? { Spot { x: try tenths(point.x), y: try tenths(point.y) } }

fn tenths(millimeters: F64) -> Coordinate? {
  Coordinate.of(try (millimeters * 10.0).round().to_int())
}

// The distance between two footprints in millimeters, which is negative if they overlap.
pub fn gap_between(a: Footprint, b: Footprint) -> F64 {
  across = max(0, (a.center.x - b.center.x).abs() - a.half_width - b.half_width)
  down = max(0, (a.center.y - b.center.y).abs() - a.half_depth - b.half_depth)
  (F64(across).hypot(F64(down)) - F64(a.radius + b.radius)) / 10.0
}
