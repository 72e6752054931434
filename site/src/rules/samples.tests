// Helpers for the tests of the rules. Their lengths are in millimeters.
import ./clearance { Footprint, Spot }
import ./job { Solid }
import ./order { Helping }

pub fn flower(id: Int, x: Int, y: Int, radius: Int = 15, promised: Helping? = none) -> Solid {
  center = Spot { x: x * 10, y: y * 10 }
  Solid { id, footprint: Footprint { center, radius: radius * 10 }, promised }
}

// How far apart two round solids are. It shares nothing with the gaps that the page works out.
pub fn gap_between_flowers(a: Solid, b: Solid) -> F64 {
  (one, other) = (a.footprint, b.footprint)
  centers = F64(one.center.x - other.center.x).hypot(F64(one.center.y - other.center.y))
  (centers - F64(one.radius + other.radius)) / 10.0
}
