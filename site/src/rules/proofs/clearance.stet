// The lemmas about a cut and a solid.
part of clearance

// One of the two directions across a square cut points away from the solid.
proof fn square_cuts_pass(cut: Cut, solid: Footprint, room: Room) {
  spec dx = cut.to.x - cut.from.x
  spec dy = cut.to.y - cut.from.y
  spec x = cut.from.x - solid.center.x
  spec y = cut.from.y - solid.center.y
  spec reach = solid.radius + room
  spec is_passed = lies_beyond(cut, solid, room, Direction { x: -dy, y: dx })
    or lies_beyond(cut, solid, room, Direction { x: dy, y: -dx })
  claim if dx == 0 and dy != 0 and x.abs() > solid.half_width + reach { is_passed }
  claim if dy == 0 and dx != 0 and y.abs() > solid.half_depth + reach { is_passed }

  if dx == 0 and dy != 0 and x.abs() > solid.half_width + reach {
    square_cut_passes(
      cut,
      solid,
      room,
      Direction { x: if x > 0 { dy.abs() } else { -dy.abs() }, y: 0 },
      x.abs() - solid.half_width,
    )
  }

  if dy == 0 and dx != 0 and y.abs() > solid.half_depth + reach {
    square_cut_passes(
      cut,
      solid,
      room,
      Direction { x: 0, y: if y > 0 { dx.abs() } else { -dx.abs() } },
      y.abs() - solid.half_depth,
    )
  }
}

// A cut lies beyond a solid in a direction that's square to the cake, if both its ends are further
// that way than the knife needs.
proof fn square_cut_passes(cut: Cut, solid: Footprint, room: Room, way: Direction, distance: Int) {
  spec length = way.x.abs() + way.y.abs()

  require length > 0 and (way.x == 0 or way.y == 0) and distance > solid.radius + room
  require lead(cut.from, solid, way) == distance * length
    and lead(cut.to, solid, way) == distance * length

  claim lies_beyond(cut, solid, room, way)

  scaling_keeps_order(distance, solid.radius + room, length)
}

proof fn scaling_keeps_order(far: Int, near: Int, factor: Int) {
  require far > near > 0 and factor > 0
  claim (far * factor) * (far * factor) > near * near * (factor * factor)
}

proof fn gap_leaves_room(
  cut: Cut,
  solid: Footprint,
  room: Room,
  way: Direction,
  gap: Int,
  scale: Int,
  along: Int,
  x: Int,
  y: Int,
) {
  require scale > 0 and 0 <= along <= scale and is_in_core(solid, scale, x, y)
  require 0 < gap <= lead(cut.from, solid, way) and gap <= lead(cut.to, solid, way)
  require gap * gap
    > (solid.radius + room) * (solid.radius + room) * (way.x * way.x + way.y * way.y)
  claim leaves_room(cut, solid, room, scale, along, x, y)

  dx = (cut.from.x - solid.center.x) * (scale - along) + (cut.to.x - solid.center.x) * along - x
  dy = (cut.from.y - solid.center.y) * (scale - along) + (cut.to.y - solid.center.y) * along - y

  // Both ends of the cut lead the core by the gap, so every point between them does.
  prove lead(cut.from, solid, way) * (scale - along) + lead(cut.to, solid, way) * along
    >= gap * scale
  shadow_is_shorter(dx, dy, way.x, way.y, gap * scale, (solid.radius + room) * scale)
}

// The Cauchy-Schwarz inequality: (dx, dy) is at least as long as its shadow on the line of (x, y).
proof fn shadow_is_shorter(dx: Int, dy: Int, x: Int, y: Int, shadow: Int, room: Int) {
  require 0 < shadow <= dx * x + dy * y
  require shadow * shadow > room * room * (x * x + y * y)
  claim dx * dx + dy * dy > room * room

  (dot, cross) = (dx * x + dy * y, dx * y - dy * x)

  // This is Lagrange's identity, and the rest follows because a square isn't negative.
  prove (dx * dx + dy * dy) * (x * x + y * y) == dot * dot + cross * cross
  prove dot * dot >= shadow * shadow
  prove cross * cross >= 0
}
