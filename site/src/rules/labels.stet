// Where to write each portion's number, so that no decoration hides it.
import ./geometry { Point, Polygon, heading, pi }
import ./patch { Patch }

// The point nearest the middle of a portion that has `room` around it, or else the roomiest.
pub fn label_spot(outline: Polygon, covered: [Patch], room: F64) -> Point {
  centroid = outline.centroid()
  var best = centroid, most_room = room_at(centroid, outline, covered)
  for step in 1..=36 {
    if most_room >= room { break }
    way = heading(F64(step) * pi / 6.0)
    reach = outline.span(way).1 - way.dot(centroid)
    spot = centroid + way * reach * [0.3, 0.5, 0.7][(step - 1) / 12]
    found = if outline.holds(spot) { room_at(spot, outline, covered) } else { continue }
    if found > most_room { (best, most_room) = (spot, found) }
  }

  best
}

fn room_at(spot: Point, outline: Polygon, covered: [Patch]) -> F64 {
  var room = outline.nearest_to(spot).distance_to(spot)
  for patch in covered {
    distance = patch.distance_to(spot)
    if distance < room { room = distance }
  }

  room
}

test "a label is in the middle of a bare portion, and beside a flower" {
  corners = [(0.0, 0.0), (80.0, 0.0), (80.0, 40.0), (0.0, 40.0)].map(((x, y)) => Point { x, y })
  center = Point { x: 40.0, y: 20.0 }
  expect label_spot(Polygon { corners }, [], 6.0) == center
  spot = label_spot(Polygon { corners }, [Patch { center, radius: 15.0 }], 6.0)
  expect spot.distance_to(center) >= 21.0 and 6.0 <= spot.x <= 74.0 and 6.0 <= spot.y <= 34.0
}
