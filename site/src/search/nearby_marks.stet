// The marks that come near to a cut, with the plainest and the nearest first.
import ../rules/geometry { Line, Point, Polygon, pi }
import ../rules/marks { Edge, Mark, Place, Ruler }

// The kind of mark that a cut is to have.
pub type Form = across(Edge) | spoke | between

// The back or left end comes first in a strip, and otherwise the one that's nearer the middle.
pub fn Form.in_order(self, from: Point, to: Point) -> (Point, Point) {
  is_reversed = match self {
    :across(:left) => to.y < from.y
    :across(:back) => to.x < from.x
    :spoke | :between => to.length() < from.length() - 0.1
  }

  if is_reversed { (to, from) } else { (from, to) }
}

// The forms to try for a cut with these ends, and whether as a tight figure. A cut that's square
// to its strip is tight before it's given a slant.
pub fn Form.tries(self, first: Point, second: Point) -> List<(Form, Bool)> {
  match self {
    :between => [(self, false), (self, true)]
    :across(edge) if is_square(edge, first, second) => [
      (self, false),
      (self, true),
      (:between, false),
      (:between, true),
    ]
    else => [(self, false), (:between, false), (self, true), (:between, true)]
  }
}

fn is_square(edge: Edge, first: Point, second: Point) -> Bool {
  (if edge == :left { first.x - second.x } else { first.y - second.y }).abs() < 0.05
}

// `count` is how many ticks or minutes to try for each number in the mark.
pub fn marks_near(ruler: Ruler, form: Form, first: Point, second: Point, count: Int) -> List<Mark> {
  match form {
    :across(edge) => {
      ends = figures_near(ruler, second, edge, count)
      figures_near(ruler, first, edge, count).flat_map(
        start => ends
          .filter(end => end == start or not is_square(edge, first, second))
          .map(end => Mark.across(edge, start, end))
      )
    }
    :spoke => places_near(ruler, second, count).map(end => Mark.spoke(end))
    :between => {
      ends = places_near(ruler, second, count)
      places_near(ruler, first, count).flat_map(start => ends.map(end => Mark.between(start, end)))
    }
  }
}

// The last resort, for a cut that meets a side of its piece at a narrow angle. Its end has to be
// very near that side, but can slide a long way along it without leaving the planned line.
pub fn marks_on_sides(
  ruler: Ruler,
  piece: Polygon,
  planned: Line,
  first: Point,
  second: Point,
) -> List<Mark> {
  ends = places_on_sides(ruler, piece, planned, second)
  places_on_sides(ruler, piece, planned, first)
    .flat_map(start => ends.map(end => Mark.between(start, end)))
}

fn places_on_sides(ruler: Ruler, piece: Polygon, planned: Line, end: Point) -> List<Place> {
  var close = List<(F64, Place)>()
  for place in places_near(ruler, end, 20) {
    point = ruler.point_at(place)
    if planned.height_of(point).abs() > 2.0 { continue }

    // Of places that are as near to the side, the one that slides least is best.
    close.push((piece.nearest_to(point).distance_to(point) + point.distance_to(end) / 50.0, place))
  }

  close.sorted_by(it => it.0)[..min(4, close.size)].map(it => it.1) + places_on_edge(ruler, end)
}

fn places_on_edge(ruler: Ruler, end: Point) -> List<Place> {
  match far_side(ruler, end) {
    some(:left) => figures_near(ruler, end, :back, 2).map(back => Place.on_right(back))
    some(:back) => figures_near(ruler, end, :left, 2).map(left => Place.on_front(left))
    none => []
  }
}

// If a point is on the right or the front of a rectangle, this is the edge that's opposite.
pub fn far_side(ruler: Ruler, point: Point) -> Edge? {
  :rectangle(width, depth) = ruler.cake else return none
  if point.x > F64(width) / 2.0 - 0.01 { return Edge.left }
  if point.y > F64(depth) / 2.0 - 0.01 { return Edge.back }
  none
}

// The time on the clock at a point, if that's on the rim of a round cake.
pub fn minutes_at(ruler: Ruler, point: Point) -> F64? {
  :round(diameter) = ruler.cake else return none
  if point.length() > F64(diameter) / 2.0 - 0.2 {
    (point.angle() + pi / 2.0) * 360.0 / pi
  } else {
    none
  }
}

fn places_near(ruler: Ruler, point: Point, count: Int) -> List<Place> {
  var places = List<Place>()
  if minutes_at(ruler, point) is some(time) {
    places = nearest_to(time, count).map(minutes => Place.clock(minutes.floor_mod(720)))
  }

  for left in figures_near(ruler, point, :left, count) {
    places += figures_near(ruler, point, :back, count).map(back => Place.point(left, back))
  }

  places
}

fn figures_near(ruler: Ruler, point: Point, edge: Edge, count: Int) -> List<Int> {
  nearest_to(ticks_to(ruler, point, edge), count).filter(ticks => ticks >= 0)
}

pub fn ticks_to(ruler: Ruler, point: Point, edge: Edge) -> F64 {
  distance = if edge == :left { point.x - ruler.corner().x } else { point.y - ruler.corner().y }
  distance / ruler.unit.length_of(1)
}

// The `count` whole numbers that are nearest to a value, the nearer first.
pub fn nearest_to(value: F64, count: Int) -> List<Int> {
  nearest = value.round().to_int_clamped()
  way = if value < F64(nearest) { -1 } else { 1 }
  List.filled_by(count, i => nearest + way * if i % 2 == 1 { (i + 1) / 2 } else { -i / 2 })
}
