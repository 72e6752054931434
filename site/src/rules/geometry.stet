// Points, lines and convex polygons, in millimeters from the middle of the cake. As on a screen, x
// grows to the right and y grows toward the front.
pub const pi = 3.141592653589793

pub data Point { x: F64, y: F64 }
pub Point is vector

pub const middle = Point { x: 0.0, y: 0.0 }

// The point one unit from the middle, at an angle in radians clockwise from the right.
pub fn heading(angle: F64) -> Point { Point { x: angle.cos(), y: angle.sin() } }

pub fn Point.dot(self, other: Point) -> F64 { @x * other.x + @y * other.y }
pub fn Point.cross(self, other: Point) -> F64 { @x * other.y - @y * other.x }
pub fn Point.length(self) -> F64 { @dot(self).sqrt() }
pub fn Point.angle(self) -> F64 { @y.atan2(@x) }

pub fn Point.distance_to(self, other: Point) -> F64 {
  (dx, dy) = (other.x - @x, other.y - @y)
  (dx * dx + dy * dy).sqrt()
}

// The points whose shadow on `normal`, a unit vector, falls at `offset`.
pub data Line { normal: Point, offset: F64 }

// The distance of a point from the line, which is negative on the side that's called "before" it.
pub fn Line.height_of(self, point: Point) -> F64 { @normal.dot(point) - @offset }

// Its corners run clockwise.
pub data Polygon { corners: List<Point> }

pub fn Polygon.after(self, index: Int) -> read Point {
  @corners[if index + 1 == @corners.size { 0 } else { index + 1 }]
}

// The line along the side after a corner, with the polygon before it. It's none if that side is too
// short to have a direction.
pub fn Polygon.side(self, index: Int) -> Line? {
  run = @after(index) - @corners[index]
  if run.length() < 0.01 { return none }
  outward = Point { x: run.y, y: -run.x } / run.length()
  Line { normal: outward, offset: outward.dot(@corners[index]) }
}

pub fn Polygon.area(self) -> F64 {
  var doubled = 0.0
  for i, corner in @corners { doubled += corner.cross(@after(i)) }
  doubled / 2.0
}

pub fn Polygon.centroid(self) -> Point {
  var sum = middle
  for i, corner in @corners { sum += (corner + @after(i)) * corner.cross(@after(i)) }
  sum / (6.0 * @area())
}

pub fn Polygon.perimeter(self) -> F64 {
  var length = 0.0
  for i, corner in @corners { length += corner.distance_to(@after(i)) }
  length
}

// This is 1 for a square, and more for a shape that's long and thin.
pub fn Polygon.thinness(self) -> F64 { @perimeter().powi(2) / (16.0 * @area()) }

// The lowest and highest offsets at which a line with this normal touches the polygon.
pub fn Polygon.span(self, normal: Point) -> (F64, F64) {
  var low = F64.infinity(), high = -F64.infinity()
  for corner in @corners {
    offset = normal.dot(corner)
    if offset < low { low = offset }
    if offset > high { high = offset }
  }

  (low, high)
}

// The point of the polygon's edge that's nearest to `target`.
pub fn Polygon.nearest_to(self, target: Point) -> Point {
  var nearest = @corners[0]
  for i, corner in @corners {
    side = @after(i) - corner
    share = (target - corner).dot(side) / max(side.dot(side), 1e-12)
    point = corner + side * share.clamp(0.0, 1.0)
    if point.distance_to(target) < nearest.distance_to(target) { nearest = point }
  }

  nearest
}

pub fn Polygon.holds(self, point: Point) -> Bool {
  for i, corner in @corners {
    if (@after(i) - corner).cross(point - corner) < -1e-6 { return false }
  }

  true
}

// What a knife leaves: the parts before and after its line, and the two ends of its cut.
pub data Halves { before: Polygon, after: Polygon, from: Point, to: Point }

// Each corner goes to the half on its own side of the line. The halves have no other corners but
// the two ends of the cut, which they share.
pub spec fn divides(whole: Polygon, line: Line, halves: Halves) -> Bool {
  ends = [halves.from, halves.to]
  behind = whole.corners.filter(corner => line.height_of(corner) < 0.0)
  ahead = whole.corners.filter(corner => not (line.height_of(corner) < 0.0))
  is_permutation(halves.before.corners, behind + ends)
    and is_permutation(halves.after.corners, ahead + ends)
}

// Returns none if the line doesn't go through the polygon.
pub fn Polygon.split(self, line: Line) -> Halves? {
  claim never panics
  claim if result is some(halves) { divides(self, line, halves) }

  var before = List<Point>(), after = List<Point>(), ends = List<Point>()
  for i, corner in @corners {
    invariant is_permutation(before, @corners[..i].filter(it => line.height_of(it) < 0.0) + ends)
    invariant is_permutation(
      after,
      @corners[..i].filter(it => not (line.height_of(it) < 0.0)) + ends,
    )

    (here, there) = (line.height_of(corner), line.height_of(@after(i)))
    if here < 0.0 { before.push(corner) } else { after.push(corner) }
    if (here < 0.0) != (there < 0.0) {
      crossing = corner + (@after(i) - corner) * (here / (here - there))
      before.push(crossing)
      after.push(crossing)
      ends.push(crossing)
    }
  }

  [from, to] = ends else return none
  Halves { before: Polygon { corners: before }, after: Polygon { corners: after }, from, to }
}

// The area that lies before a line, and the length of the line's cut. The search asks this many
// times for each split that it makes, so it adds up trapezoids and builds no polygon.
pub fn Polygon.measure(self, line: Line) -> (F64, F64) {
  var area = 0.0, length = 0.0
  last = @corners[@corners.size - 1]
  var (last_height, last_place) = (line.height_of(last), line.normal.cross(last))
  for corner in @corners {
    (height, place) = (line.height_of(corner), line.normal.cross(corner))
    if height < 0.0 or last_height < 0.0 {
      // This is the part of the side that lies before the line.
      share = (min(height, 0.0) - min(last_height, 0.0)) / (height - last_height)
      run = (place - last_place) * if height < 0.0 and last_height < 0.0 { 1.0 } else { share }
      area += run * (min(height, 0.0) + min(last_height, 0.0)) / 2.0
      length -= run
    }

    (last_height, last_place) = (height, place)
  }

  (area, length)
}

// The line with this normal that has `wanted` of the polygon's `whole` area before it. Newton's
// method finds it, since that area grows by the cut's length as the line moves.
pub fn Polygon.line_for(self, normal: Point, wanted: F64, whole: F64) -> Line {
  var (low, high) = @span(normal)
  var offset = low + (high - low) * wanted / whole
  for _ in 0..20 {
    (area, length) = @measure(Line { normal, offset })
    if (area - wanted).abs() < 0.25 { break }
    if area < wanted { low = offset } else { high = offset }
    next = offset + (wanted - area) / max(length, 1e-9)
    offset = if low < next < high { next } else { (low + high) / 2.0 }
  }

  Line { normal, offset }
}
