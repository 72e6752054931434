// Whether some of a decoration lies beyond the cake's edge. A round cake is a true circle here.
import ./cake { Cake }
import ./clearance { Footprint }
import ./decoration { Decoration, Message }
import ./geometry { Point, heading, pi }

part proofs/overhang

// The indexes of those that overhang.
pub fn overhanging(decorations: [Decoration], cake: Cake) -> List<Int> {
  claim every id: Int {
    result.has(id) == (0 <= id < decorations.size and overhangs(decorations[id], cake))
  }

  var found = List<Int>()
  for id, decoration in decorations {
    if overhangs(decoration, cake) { found.push(id) }
  }

  found
}

fn overhangs(decoration: Decoration, cake: Cake) -> Bool {
  // A topping or a plaque counts by its outline.
  claim if not (decoration.item is :message(message) and message.mount == :piped) {
    result == not fits(decoration.footprint(), cake)
  }

  if decoration.item is :message(message) and message.mount == :piped {
    return band_overhangs(message, decoration.center(), cake)
  }

  sticks_out(decoration.footprint(), cake)
}

// Whether there's room on the cake for a footprint's radius all round each point of its core.
// Lengths are tenths of a millimeter, so that just touching the edge is told exactly.
pub spec fn fits(outline: Footprint, cake: Cake) -> Bool {
  every x: Int, y: Int {
    if (x - outline.center.x).abs() <= outline.half_width
        and (y - outline.center.y).abs() <= outline.half_depth {
      disc_fits(cake, x, y, outline.radius)
    }
  }
}

spec fn disc_fits(cake: Cake, x: Int, y: Int, radius: Int) -> Bool {
  match cake {
    :round(diameter) =>
      radius <= 5 * diameter and x * x + y * y <= (5 * diameter - radius) * (5 * diameter - radius)
    :rectangle(width, depth) => x.abs() + radius <= 5 * width and y.abs() + radius <= 5 * depth
  }
}

// Only the corner that's furthest from the middle has to be tried.
pub fn sticks_out(outline: Footprint, cake: Cake) -> Bool {
  claim result == not fits(outline, cake)

  proof corner_decides(outline, cake)
  right = outline.center.x.abs() + outline.half_width
  front = outline.center.y.abs() + outline.half_depth
  match cake {
    :round(diameter) => {
      room = 5 * diameter - outline.radius
      room < 0 or right * right + front * front > room * room
    }
    :rectangle(width, depth) =>
      right + outline.radius > 5 * width or front + outline.radius > 5 * depth
  }
}

// Piped lettering is a band along its curve, as deep as its letter size. That reaches furthest at
// an end, or where it runs parallel to the cake's edge. For a rectangle that's at the top of its
// curve, and for a round cake it's in line with the cake's middle and the curve's center.
fn band_overhangs(message: Message, center: Point, cake: Cake) -> Bool {
  if message.length() == 0 { return false }
  turn = F64(message.bend).to_radians()
  var places: List<F64> = [-0.5, 0.0, 0.5]
  if message.radius() is some(radius) {
    places.push(((-center.x / (center.y + radius)).atan() / turn).clamp(-0.5, 0.5))
  }

  places.any(along => {
    spine = center + message.point_at(along)
    across = heading(along * turn + pi / 2.0) * (F64(message.size) / 2.0)
    is_beyond(spine + across, cake) or is_beyond(spine - across, cake)
  })
}

// A point that's right on the edge may be worked out as a hair past it.
fn is_beyond(point: Point, cake: Cake) -> Bool {
  cake.nearest_within(point, 0.0).distance_to(point) > 1e-9
}
