// The ways in which the card gives a cut, and where each of them puts the knife. Distances are in
// the ticks of a unit.
import ./cake { Cake }
import ./geometry { Line, Point, Polygon, heading, middle, pi }
import ./units { Unit }

pub type Edge = left | back

// A point on the rim of a round cake can be a time on a clock's face, with 12 at the back. The
// right and front edges of a rectangle may fall between two ticks, so a point on one can name it
// instead.
pub type Place =
  | clock(minutes: Int)
  | point(left: Int, back: Int)
  | on_right(back: Int)
  | on_front(left: Int)

// A cut across a strip has the distances of its ends from an edge, the back or left end first.
pub type Mark = across(edge: Edge, first: Int, second: Int) | spoke(Place) | between(Place, Place)

pub data Ruler { cake: Cake, unit: Unit }

pub fn Ruler.words(self, mark: Mark) -> Text {
  match mark {
    :across(_, first, second) if first == second => @unit.figure(first)
    :across(_, first, second) => "{@unit.figure(first)} → {@unit.figure(second)}"
    :spoke(place) => @name_of(place)
    :between(from, to) => "{@name_of(from)} → {@name_of(to)}"
  }
}

fn Ruler.name_of(self, place: Place) -> Text {
  match place {
    :clock(minutes) => "{(minutes / 60 + 11) % 12 + 1}:{(minutes % 60).zero_pad(2)}"
    :point(left, back) => "({@unit.figure(left)}, {@unit.figure(back)})"
    :on_right(back) => "(right edge, {@unit.figure(back)})"
    :on_front(left) => "({@unit.figure(left)}, front edge)"
  }
}

// The ends of the cut that a mark asks for. It's none if a distance misses the strip.
pub fn Ruler.ends(self, mark: Mark, strip: Polygon) -> (Point, Point)? {
  match mark {
    :across(edge, first, second) =>
      ((try @chord(strip, edge, first)).0, (try @chord(strip, edge, second)).1)
    :spoke(place) => (middle, @point_at(place))
    :between(from, to) => (@point_at(from), @point_at(to))
  }
}

// Where a strip's sides are at a distance from an edge, the back or left one first.
fn Ruler.chord(self, strip: Polygon, edge: Edge, ticks: Int) -> (Point, Point)? {
  normal = if edge == :left { Point { x: 1.0, y: 0.0 } } else { Point { x: 0.0, y: 1.0 } }
  halves = try strip.split(Line { normal, offset: normal.dot(@corner()) + @unit.length_of(ticks) })
  (from, to) = (halves.from, halves.to)
  if from.x + from.y < to.x + to.y { (from, to) } else { (to, from) }
}

pub fn Ruler.point_at(self, place: Place) -> Point {
  match place {
    :clock(minutes) => heading(F64(minutes) * pi / 360.0 - pi / 2.0) * (F64(@cake.width()) / 2.0)
    :point(left, back) => @corner() + Point { x: @unit.length_of(left), y: @unit.length_of(back) }
    :on_right(back) => @corner() + Point { x: F64(@cake.width()), y: @unit.length_of(back) }
    :on_front(left) => @corner() + Point { x: @unit.length_of(left), y: F64(@cake.depth()) }
  }
}

// Where the two rulers begin.
pub fn Ruler.corner(self) -> Point {
  Point { x: F64(@cake.width()), y: F64(@cake.depth()) } * -0.5
}
