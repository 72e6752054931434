// The top of a cake.
import ./geometry { Point, Polygon, heading, pi }
import ./order { Area }

pub const min_side = 100
pub const max_side = 800

// Decorations stay this far in from the edge, where the border is piped.
pub const border = 4

// A length in millimeters.
pub type Side = Int where min_side <= it <= max_side

pub type Cake = round(diameter: Side) | rectangle(width: Side, depth: Side)

pub fn Cake.width(self) -> Side {
  match self {
    :round(diameter) => diameter
    :rectangle(width, _) => width
  }
}

pub fn Cake.depth(self) -> Side {
  match self {
    :round(diameter) => diameter
    :rectangle(_, depth) => depth
  }
}

pub fn Cake.area(self) -> Area {
  claim result > 0
  claim if self is :rectangle(width, depth) { result == width * depth }

  // A round cake's area is within 1 mm² of the truth, since π is between these two figures.
  claim if self is :round(diameter) {
    4_000_000 * (result - 1) < 3_141_592 * diameter * diameter
      and 3_141_593 * diameter * diameter < 4_000_000 * (result + 1)
  }

  match self {
    // 355 / 113 is π to seven figures.
    :round(diameter) => (diameter * diameter * 355 + 226) / 452
    :rectangle(width, depth) => width * depth
  }
}

// The point nearest to `target` that's at least `inset` from the edge.
pub fn Cake.nearest_within(self, target: Point, inset: F64) -> Point {
  right = max(0.0, F64(@width()) / 2.0 - inset)
  front = max(0.0, F64(@depth()) / 2.0 - inset)
  match self {
    :round(_) => if target.length() > right { target * (right / target.length()) } else { target }
    :rectangle(_, _) => Point { x: target.x.clamp(-right, right), y: target.y.clamp(-front, front) }
  }
}

// These two change the shape, and keep the area to the nearest centimeter each way.
pub fn Cake.as_round(self) -> Cake {
  if self is :round(_) { self } else { :round(nearest_side((F64(@area()) * 4.0 / pi).sqrt())) }
}

pub fn Cake.as_rectangle(self) -> Cake {
  if self is not :round(_) { return self }
  depth = (F64(@area()) * 0.75).sqrt()
  :rectangle(nearest_side(depth / 0.75), nearest_side(depth))
}

fn nearest_side(length: F64) -> Side {
  ((length / 10.0).round() * 10.0).to_int_clamped(min_side, max_side)
}

// A round cake is a polygon of the same area. With 360 sides, that's within 0.01 mm of the circle.
pub fn Cake.outline(self, sides: Int = 360) -> Polygon {
  require 3 <= sides <= 360
  claim never panics

  (right, front) = (F64(@width()) / 2.0, F64(@depth()) / 2.0)
  if self is :round(_) {
    step = 2.0 * pi / F64(sides)
    reach = right * (step / step.sin()).sqrt()
    return Polygon { corners: List.filled_by(sides, i => heading(step * F64(i)) * reach) }
  }

  Polygon {
    corners: [
      Point { x: -right, y: -front },
      Point { x: right, y: -front },
      Point { x: right, y: front },
      Point { x: -right, y: front },
    ],
  }
}

// The searches split outlines so often that they make do with fewer sides than a plan has.
pub fn Cake.rough_outline(self) -> Polygon { @outline(sides: 64) }

test "a cake's outline has the cake's area" {
  expect Cake.round(200).area() == 31_416 and Cake.rectangle(300, 200).area() == 60_000
  expect Cake.round(200).outline().area().is_near(31_415.93, 0.01)
  expect Cake.rectangle(300, 200).outline().area() == 60_000.0
}
