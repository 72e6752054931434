const rose = Footprint { center: Spot { x: 0, y: 0 }, radius: 150 }
const plaque = Footprint { ..rose, half_width: 400, half_depth: 100, radius: 30 }

fn cut(x1: Coordinate, y1: Coordinate, x2: Coordinate, y2: Coordinate) -> Cut {
  Cut { from: Spot { x: x1, y: y1 }, to: Spot { x: x2, y: y2 } }
}

test "a cut has to pass more than 2 mm from a flower, on either side" {
  expect not cut(-900, 0, 900, 0).is_clear_of(rose)
  expect not cut(-900, 170, 900, 170).is_clear_of(rose)
  expect cut(-900, 171, 900, 171).is_clear_of(rose)
  expect cut(-900, -171, 900, -171).is_clear_of(rose)
}

test "a tight cut has to pass more than 1 mm from it" {
  expect not cut(-900, 160, 900, 160).is_clear_of(rose, room: tight_room)
  expect cut(-900, 161, 900, 161).is_clear_of(rose, room: tight_room)
}

test "a cut that points at a flower may stop short of it" {
  expect cut(900, 0, 171, 0).is_clear_of(rose)
  expect cut(171, 0, 900, 0).is_clear_of(rose)
  expect not cut(900, 0, 170, 0).is_clear_of(rose)
}

test "a plaque is kept whole along its length, and a cut may slant past its corner" {
  expect not cut(440, -900, 440, 900).is_clear_of(plaque)
  expect cut(451, -900, 451, 900).is_clear_of(plaque)
  expect not cut(0, 0, 10, 10).is_clear_of(plaque)
  expect not cut(570, 0, 0, 570).is_clear_of(plaque)
  expect cut(571, 0, 0, 571).is_clear_of(plaque)
}

type Near = Int where -600 <= it <= 600

// The claim would hold for a check that refused every cut, so this tests the other direction.
test "a cut that's plainly clear is accepted" (x1: Near, y1: Near, x2: Near, y2: Near) {
  var nearest = F64.infinity()
  for step in 0..=1000 {
    x = F64(x1) + F64((x2 - x1) * step) / 1000.0
    y = F64(y1) + F64((y2 - y1) * step) / 1000.0
    nearest = min(nearest, max(x.abs() - 400.0, 0.0).hypot(max(y.abs() - 100.0, 0.0)))
  }

  if nearest > 52.0 { expect cut(x1, y1, x2, y2).is_clear_of(plaque) }
}
