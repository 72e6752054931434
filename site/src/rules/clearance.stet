// Whether a cut misses a solid decoration. Lengths here are whole tenths of a millimeter from the
// middle of the cake, so that the answer is exact.

// The knife stays more than 2 mm from anything solid.
pub const knife_room = 20

pub type Coordinate = Int where -5000 <= it <= 5000
pub type Extent = Int where 0 <= it <= 10_000

pub data Spot { x: Coordinate, y: Coordinate }
pub data Cut { from: Spot, to: Spot }

// All that lies within `radius` of a rectangle, its core. A flower's core is a single point.
pub data Footprint { center: Spot, half_width: Extent = 0, half_depth: Extent = 0, radius: Extent }

// Whether one point of a cut leaves room around one point of a footprint's core. So that points
// between the tenths count too, every length is magnified by `scale`. The first point is
// `along / scale` of the way along the cut, and the second is (x, y) from the footprint's center.
spec fn leaves_room(cut: Cut, solid: Footprint, scale: Int, along: Int, x: Int, y: Int) -> Bool {
  dx = (cut.from.x - solid.center.x) * (scale - along) + (cut.to.x - solid.center.x) * along - x
  dy = (cut.from.y - solid.center.y) * (scale - along) + (cut.to.y - solid.center.y) * along - y
  room = (solid.radius + knife_room) * scale
  dx * dx + dy * dy > room * room
}

spec fn is_in_core(solid: Footprint, scale: Int, x: Int, y: Int) -> Bool {
  x.abs() <= solid.half_width * scale and y.abs() <= solid.half_depth * scale
}

// The rule itself: no point of the cut comes within the knife's room of any point of the solid.
pub spec fn misses(cut: Cut, solid: Footprint) -> Bool {
  every scale: Int, along: Int, x: Int, y: Int {
    if scale > 0 and 0 <= along <= scale and is_in_core(solid, scale, x, y) {
      leaves_room(cut, solid, scale, along, x, y)
    }
  }
}

type Component = Int where -20_000 <= it <= 20_000
data Direction { x: Component, y: Component }

// Two convex shapes are apart if there's a direction in which one lies wholly beyond the other.
// For these two, it's square to the cut, or else it points from the core to an end of the cut.
pub fn Cut.is_clear_of(self, solid: Footprint) -> Bool {
  claim if result { misses(self, solid) }

  // A cut that's square to the cake is accepted if it passes with room to spare.
  spec room = solid.radius + knife_room
  claim if @from.x == @to.x
      and @from != @to
      and (@from.x - solid.center.x).abs() > solid.half_width + room {
    result
  }

  claim if @from.y == @to.y
      and @from != @to
      and (@from.y - solid.center.y).abs() > solid.half_depth + room {
    result
  }

  (dx, dy) = (@to.x - @from.x, @to.y - @from.y)
  proof square_cuts_pass(self, solid)
  lies_beyond(self, solid, Direction { x: -dy, y: dx })
    or lies_beyond(self, solid, Direction { x: dy, y: -dx })
    or lies_beyond(self, solid, from_core(solid, @from))
    or lies_beyond(self, solid, from_core(solid, @to))
}

fn from_core(solid: Footprint, spot: Spot) -> Direction {
  (x, y) = (spot.x - solid.center.x, spot.y - solid.center.y)
  Direction {
    x: x - x.clamp(-solid.half_width, solid.half_width),
    y: y - y.clamp(-solid.half_depth, solid.half_depth),
  }
}

fn lies_beyond(cut: Cut, solid: Footprint, way: Direction) -> Bool {
  claim if result { misses(cut, solid) }

  gap = min(lead(cut.from, solid, way), lead(cut.to, solid, way))
  room = solid.radius + knife_room
  if gap <= 0 or gap * gap <= room * room * (way.x * way.x + way.y * way.y) { return false }

  prove every scale: Int, along: Int, x: Int, y: Int {
    if scale > 0 and 0 <= along <= scale and is_in_core(solid, scale, x, y) {
      leaves_room(cut, solid, scale, along, x, y)
    }
  } by {
    gap_leaves_room(cut, solid, way, gap, scale, along, x, y)
  }

  true
}

// How far a spot is beyond the core in a direction, times that direction's length.
fn lead(spot: Spot, solid: Footprint, way: Direction) -> Int {
  (spot.x - solid.center.x) * way.x
    + (spot.y - solid.center.y) * way.y
    - solid.half_width * way.x.abs()
    - solid.half_depth * way.y.abs()
}

proof fn square_cuts_pass(cut: Cut, solid: Footprint) {
  spec dx = cut.to.x - cut.from.x
  spec dy = cut.to.y - cut.from.y
  spec x = cut.from.x - solid.center.x
  spec y = cut.from.y - solid.center.y
  spec room = solid.radius + knife_room
  spec is_passed = lies_beyond(cut, solid, Direction { x: -dy, y: dx })
    or lies_beyond(cut, solid, Direction { x: dy, y: -dx })
  claim if dx == 0 and dy != 0 and x.abs() > solid.half_width + room { is_passed }
  claim if dy == 0 and dx != 0 and y.abs() > solid.half_depth + room { is_passed }

  if dx == 0 and dy != 0 and x.abs() > solid.half_width + room {
    square_cut_passes(
      cut,
      solid,
      Direction { x: if x > 0 { dy.abs() } else { -dy.abs() }, y: 0 },
      x.abs() - solid.half_width,
    )
  }

  if dy == 0 and dx != 0 and y.abs() > solid.half_depth + room {
    square_cut_passes(
      cut,
      solid,
      Direction { x: 0, y: if y > 0 { dx.abs() } else { -dx.abs() } },
      y.abs() - solid.half_depth,
    )
  }
}

// A cut lies beyond a solid in a direction that's square to the cake, if both its ends are further
// that way than the knife needs.
proof fn square_cut_passes(cut: Cut, solid: Footprint, way: Direction, distance: Int) {
  spec length = way.x.abs() + way.y.abs()

  require length > 0 and (way.x == 0 or way.y == 0) and distance > solid.radius + knife_room
  require lead(cut.from, solid, way) == distance * length
    and lead(cut.to, solid, way) == distance * length

  claim lies_beyond(cut, solid, way)

  prove way.x * way.x + way.y * way.y == length * length
  scaling_keeps_order(distance, solid.radius + knife_room, length)
}

proof fn scaling_keeps_order(far: Int, near: Int, factor: Int) {
  require far > near > 0 and factor > 0
  claim (far * factor) * (far * factor) > near * near * (factor * factor)
}

proof fn gap_leaves_room(
  cut: Cut,
  solid: Footprint,
  way: Direction,
  gap: Int,
  scale: Int,
  along: Int,
  x: Int,
  y: Int,
) {
  require scale > 0 and 0 <= along <= scale and is_in_core(solid, scale, x, y)
  require 0 < gap <= lead(cut.from, solid, way) and gap <= lead(cut.to, solid, way)
  require gap * gap
    > (solid.radius + knife_room) * (solid.radius + knife_room) * (way.x * way.x + way.y * way.y)
  claim leaves_room(cut, solid, scale, along, x, y)

  dx = (cut.from.x - solid.center.x) * (scale - along) + (cut.to.x - solid.center.x) * along - x
  dy = (cut.from.y - solid.center.y) * (scale - along) + (cut.to.y - solid.center.y) * along - y

  // Both ends of the cut lead the core by the gap, so every point between them does.
  prove lead(cut.from, solid, way) * (scale - along) + lead(cut.to, solid, way) * along
    >= gap * scale
  shadow_is_shorter(dx, dy, way.x, way.y, gap * scale, (solid.radius + knife_room) * scale)
}

// The Cauchy-Schwarz inequality: (dx, dy) is at least as long as its shadow on the line of (x, y).
proof fn shadow_is_shorter(dx: Int, dy: Int, x: Int, y: Int, shadow: Int, room: Int) {
  require 0 < shadow <= dx * x + dy * y
  require shadow * shadow > room * room * (x * x + y * y)
  claim dx * dx + dy * dy > room * room

  (dot, cross) = (dx * x + dy * y, dx * y - dy * x)

  // This is Lagrange's identity, and the rest follows because a square isn't negative.
  prove (dx * dx + dy * dy) * (x * x + y * y) == dot * dot + cross * cross
  prove dot * dot >= shadow * shadow
  prove cross * cross >= 0
}
