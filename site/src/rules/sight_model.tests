// A slow model of a cake that has been cut, which knows nothing of polygons or layouts. The piece
// at a point is all that can be seen from there, with the cuts and the rim as walls.
import ./cake { Cake }
import ./decoration { Decoration }
import ./design { Design }
import ./geometry { Point, heading, pi }
import ./order { Helping }

pub data Slit { from: Point, to: Point }
pub data CutCake { cake: Cake, slits: List<Slit> = [] }

// How far it is to the first wall. Slits are stretched a little, so that rounding leaves no gap
// where two of them meet.
pub fn CutCake.reach(self, start: Point, way: Point) -> F64 {
  var nearest = to_rim(@cake, start, way)
  for slit in @slits {
    (run, offset) = (slit.to - slit.from, slit.from - start)
    distance = offset.cross(run) / way.cross(run)
    if not (0.0 < distance < nearest) { continue }
    along = offset.cross(way) / way.cross(run) * run.length()
    if -0.3 <= along <= run.length() + 0.3 { nearest = distance }
  }

  nearest
}

fn to_rim(cake: Cake, start: Point, way: Point) -> F64 {
  (right, front) = (F64(cake.width()) / 2.0, F64(cake.depth()) / 2.0)
  if cake is :round(_) {
    return (right * right - start.cross(way).powi(2)).sqrt() - start.dot(way)
  }

  min(
    (right - start.x * way.x.sign()) / way.x.abs(),
    (front - start.y * way.y.sign()) / way.y.abs(),
  )
}

pub fn CutCake.are_together(self, a: Point, b: Point) -> Bool {
  a == b or @reach(a, (b - a) / a.distance_to(b)) >= a.distance_to(b)
}

const rays = 2000

pub fn CutCake.area_at(self, point: Point) -> F64 {
  var area = 0.0
  for ray in 0..rays {
    area += pi * @reach(point, heading(2.0 * pi * (F64(ray) + 0.5) / F64(rays))).powi(2) / F64(rays)
  }

  area
}

pub fn whole_area(cake: Cake) -> F64 {
  F64(cake.width() * cake.depth()) * if cake is :round(_) { pi / 4.0 } else { 1.0 }
}

// How far an area is over (+) or under (-) what was ordered, in percent.
pub fn percent_over(design: Design, helping: Helping, area: F64) -> F64 {
  large = match design.order.ratio {
    :quarter_more => 1.25
    :half_more => 1.5
    :double => 2.0
  }

  small_area = whole_area(design.cake) / (F64(design.order.small) + large * F64(design.order.large))
  100.0 * area / (small_area * if helping == :large { large } else { 1.0 }) - 100.0
}

// How near the knife comes to anything solid.
pub fn least_room(slits: [Slit], decorations: [Decoration]) -> F64 {
  var least = F64.infinity()
  for decoration in decorations {
    for slit in slits {
      // Along a straight cut, the distance to a convex shape falls and then rises.
      var (from, to) = (slit.from, slit.to)
      for _ in 0..40 {
        (near, far) = (from + (to - from) / 3.0, to - (to - from) / 3.0)
        if room_at(near, decoration) < room_at(far, decoration) { to = far } else { from = near }
      }

      least = min(least, room_at(from, decoration))
    }
  }

  least
}

fn room_at(point: Point, decoration: Decoration) -> F64 {
  (x, y) = ((point.x - F64(decoration.x)).abs(), (point.y - F64(decoration.y)).abs())
  match decoration.item {
    :topping(topping) if topping.kind != :swirl => x.hypot(y) - F64(topping.size) / 2.0
    :message(message) if message.mount == :plaque => {
      (length, size) = (F64(message.length()), F64(message.size))
      max(0.0, x - length / 2.0).hypot(max(0.0, y - 0.3 * size)) - 0.4 * size
    }
    else => F64.infinity()
  }
}

test "the model finds the pieces of a cake that's cut by hand" {
  slits: List<Slit> = [
    Slit { from: Point { x: -50.0, y: -100.0 }, to: Point { x: -50.0, y: 100.0 } },
    Slit { from: Point { x: -50.0, y: 0.0 }, to: Point { x: 150.0, y: 0.0 } },
  ]
  cut = CutCake { cake: :rectangle(300, 200), slits }
  (left, right) = (Point { x: -90.0, y: 10.0 }, Point { x: 0.0, y: 10.0 })
  expect cut.area_at(left).is_near(20_000.0, 2.0) and cut.area_at(right).is_near(20_000.0, 20.0)
  expect cut.are_together(left, Point { x: -60.0, y: -90.0 }) and not cut.are_together(left, right)
  expect CutCake { cake: :round(200) }.area_at(right).is_near(31_416.0, 1.0)
}
