// The marks that come near to a cut, with the plainest and the nearest first.
import ../rules/geometry { Point, pi }
import ../rules/marks { Edge, Mark, Place, Ruler }

// The kind of mark that a cut is to have.
pub type Form = across(Edge) | spoke | between

// The back or left end comes first in a strip, and otherwise the one that's nearer the middle.
pub fn Form.in_order(self, from: Point, to: Point) -> (Point, Point) {
  is_reversed = match self {
    :across(:left) => to.y < from.y
    :across(:back) => to.x < from.x
    :spoke | :between => to.length() < from.length() - 0.1
  }

  if is_reversed { (to, from) } else { (from, to) }
}

// `fineness` picks one of the unit's steps.
pub fn marks_near(
  ruler: Ruler,
  form: Form,
  first: Point,
  second: Point,
  fineness: Int,
) -> List<Mark> {
  match form {
    :across(edge) => {
      is_square = (distance(ruler, first, edge) - distance(ruler, second, edge)).abs() < 0.05
      ends = figures_near(ruler, second, edge, fineness)
      figures_near(ruler, first, edge, fineness).flat_map(
        start => ends
          .filter(end => end == start or not is_square)
          .map(end => Mark.across(edge, start, end))
      )
    }
    :spoke => places_near(ruler, second, fineness).map(end => Mark.spoke(end))
    :between => {
      ends = places_near(ruler, second, fineness)
      places_near(ruler, first, fineness)
        .flat_map(start => ends.map(end => Mark.between(start, end)))
    }
  }
}

fn places_near(ruler: Ruler, point: Point, fineness: Int) -> List<Place> {
  var places = List<Place>()
  if fineness == 0
      and ruler.cake is :round(diameter)
      and point.length() > F64(diameter) / 2.0 - 0.2 {
    places = either_side((point.angle() + pi / 2.0) * 360.0 / pi)
      .map(minutes => Place.clock(minutes.floor_mod(720)))
  }

  for left in figures_near(ruler, point, :left, fineness) {
    places += figures_near(ruler, point, :back, fineness).map(back => Place.point(left, back))
  }

  places
}

fn figures_near(ruler: Ruler, point: Point, edge: Edge, fineness: Int) -> List<Int> {
  step = ruler.unit.steps[fineness]
  either_side(distance(ruler, point, edge) / ruler.unit.length_of(step))
    .map(count => count * step)
    .filter(ticks => ticks >= 0)
}

fn distance(ruler: Ruler, point: Point, edge: Edge) -> F64 {
  if edge == :left { point.x - ruler.corner().x } else { point.y - ruler.corner().y }
}

// The whole numbers on either side of a value, the nearer first.
fn either_side(value: F64) -> List<Int> {
  nearest = value.round().to_int_clamped()
  [nearest, if value < F64(nearest) { nearest - 1 } else { nearest + 1 }]
}
