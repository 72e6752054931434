// Whether a cut misses a solid decoration. Lengths here are whole tenths of a millimeter from the
// middle of the cake, so that the answer is exact.
part proofs/clearance

// The knife stays more than 2 mm from anything solid. A tight figure on the card keeps more than 1,
// and a topping that the page places gets more than 4.
pub const knife_room = 20
pub const tight_room = 10
pub const guest_room = 40

pub type Room = Int where tight_room <= it <= guest_room

pub type Coordinate = Int where -5000 <= it <= 5000
pub type Extent = Int where 0 <= it <= 10_000

pub data Spot { x: Coordinate, y: Coordinate }
pub data Cut { from: Spot, to: Spot }

// All that lies within `radius` of a rectangle, its core. A flower's core is a single point.
pub data Footprint { center: Spot, half_width: Extent = 0, half_depth: Extent = 0, radius: Extent }

// Whether one point of a cut leaves room around one point of a footprint's core. So that points
// between the tenths count too, every length is magnified by `scale`. The first point is
// `along / scale` of the way along the cut, and the second is (x, y) from the footprint's center.
spec fn leaves_room(
  cut: Cut,
  solid: Footprint,
  room: Room,
  scale: Int,
  along: Int,
  x: Int,
  y: Int,
) -> Bool {
  dx = (cut.from.x - solid.center.x) * (scale - along) + (cut.to.x - solid.center.x) * along - x
  dy = (cut.from.y - solid.center.y) * (scale - along) + (cut.to.y - solid.center.y) * along - y
  reach = (solid.radius + room) * scale
  dx * dx + dy * dy > reach * reach
}

spec fn is_in_core(solid: Footprint, scale: Int, x: Int, y: Int) -> Bool {
  x.abs() <= solid.half_width * scale and y.abs() <= solid.half_depth * scale
}

// The rule itself: no point of the cut comes within `room` of any point of the solid.
pub spec fn misses(cut: Cut, solid: Footprint, room: Room) -> Bool {
  every scale: Int, along: Int, x: Int, y: Int {
    if scale > 0 and 0 <= along <= scale and is_in_core(solid, scale, x, y) {
      leaves_room(cut, solid, room, scale, along, x, y)
    }
  }
}

type Component = Int where -20_000 <= it <= 20_000
data Direction { x: Component, y: Component }

// Two convex shapes are apart if there's a direction in which one lies wholly beyond the other.
// For these two, it's square to the cut, or else it points from the core to an end of the cut.
pub fn Cut.is_clear_of(self, solid: Footprint, room: Room = knife_room) -> Bool {
  claim if result { misses(self, solid, room) }

  // A cut that's square to the cake is accepted if it passes with room to spare.
  spec reach = solid.radius + room
  claim if @from.x == @to.x
      and @from != @to
      and (@from.x - solid.center.x).abs() > solid.half_width + reach {
    result
  }

  claim if @from.y == @to.y
      and @from != @to
      and (@from.y - solid.center.y).abs() > solid.half_depth + reach {
    result
  }

  (dx, dy) = (@to.x - @from.x, @to.y - @from.y)
  proof square_cuts_pass(self, solid, room)
  lies_beyond(self, solid, room, Direction { x: -dy, y: dx })
    or lies_beyond(self, solid, room, Direction { x: dy, y: -dx })
    or lies_beyond(self, solid, room, from_core(solid, @from))
    or lies_beyond(self, solid, room, from_core(solid, @to))
}

fn from_core(solid: Footprint, spot: Spot) -> Direction {
  (x, y) = (spot.x - solid.center.x, spot.y - solid.center.y)
  Direction {
    x: x - x.clamp(-solid.half_width, solid.half_width),
    y: y - y.clamp(-solid.half_depth, solid.half_depth),
  }
}

fn lies_beyond(cut: Cut, solid: Footprint, room: Room, way: Direction) -> Bool {
  claim if result { misses(cut, solid, room) }

  gap = min(lead(cut.from, solid, way), lead(cut.to, solid, way))
  reach = solid.radius + room
  if gap <= 0 or gap * gap <= reach * reach * (way.x * way.x + way.y * way.y) { return false }

  prove every scale: Int, along: Int, x: Int, y: Int {
    if scale > 0 and 0 <= along <= scale and is_in_core(solid, scale, x, y) {
      leaves_room(cut, solid, room, scale, along, x, y)
    }
  } by {
    gap_leaves_room(cut, solid, room, way, gap, scale, along, x, y)
  }

  true
}

// How far a spot is beyond the core in a direction, times that direction's length.
fn lead(spot: Spot, solid: Footprint, way: Direction) -> Int {
  (spot.x - solid.center.x) * way.x
    + (spot.y - solid.center.y) * way.y
    - solid.half_width * way.x.abs()
    - solid.half_depth * way.y.abs()
}
