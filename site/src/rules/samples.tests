// Helpers for the tests of the rules. Their lengths are in millimeters.
import ./clearance { Footprint, Spot }
import ./job { Solid }
import ./order { Helping }

pub fn flower(id: Int, x: Int, y: Int, radius: Int = 15, promised: Helping? = none) -> Solid {
  center = Spot { x: x * 10, y: y * 10 }
  Solid { id, footprint: Footprint { center, radius: radius * 10 }, promised }
}
