// What the decorations cover, and where to write each portion's number so that it isn't hidden.
import ./decoration { Decoration }
import ./geometry { Point, Polygon, heading, pi }

pub data Disc { center: Point, radius: F64 }

// Discs that roughly cover the decorations. A message gets a string of them.
pub fn discs_over(decorations: [Decoration]) -> List<Disc> {
  decorations.flat_map(decoration => match decoration.item {
    :topping(topping) => [Disc { center: decoration.center(), radius: F64(topping.size) / 2.0 }]
    :message(message) => {
      count = 1 + 2 * message.length() / message.size
      radius = F64(message.size) * if message.mount == :piped { 0.45 } else { 0.75 }
      List.filled_by(count, i => {
        along = (F64(i) + 0.5) / F64(count) - 0.5
        Disc { center: decoration.center() + message.point_at(along), radius }
      })
    }
  })
}

// The discs over one decoration.
pub data Cover { discs: List<Disc> }

// The knife may go through these, but nothing is to be moved on top of them.
pub fn soft_covers(decorations: [Decoration]) -> List<Cover> {
  decorations.filter(it => not it.is_solid()).map(it => Cover { discs: discs_over([it]) })
}

// The point nearest the middle of a portion that has `room` around it, or else the roomiest.
pub fn label_spot(outline: Polygon, discs: [Disc], room: F64) -> Point {
  centroid = outline.centroid()
  var best = centroid, most_room = room_at(centroid, outline, discs)
  for step in 1..=36 {
    if most_room >= room { break }
    way = heading(F64(step) * pi / 6.0)
    reach = outline.span(way).1 - way.dot(centroid)
    spot = centroid + way * reach * [0.3, 0.5, 0.7][(step - 1) / 12]
    found = if outline.holds(spot) { room_at(spot, outline, discs) } else { continue }
    if found > most_room { (best, most_room) = (spot, found) }
  }

  best
}

fn room_at(spot: Point, outline: Polygon, discs: [Disc]) -> F64 {
  var room = outline.nearest_to(spot).distance_to(spot)
  for disc in discs {
    room = min(room, disc.center.distance_to(spot) - disc.radius)
  }

  room
}

test "a label is in the middle of a bare portion, and beside a flower" {
  corners = [(0.0, 0.0), (80.0, 0.0), (80.0, 40.0), (0.0, 40.0)].map(((x, y)) => Point { x, y })
  center = Point { x: 40.0, y: 20.0 }
  expect label_spot(Polygon { corners }, [], 6.0) == center
  spot = label_spot(Polygon { corners }, [Disc { center, radius: 15.0 }], 6.0)
  expect spot.distance_to(center) >= 21.0 and 6.0 <= spot.x <= 74.0 and 6.0 <= spot.y <= 34.0
}
