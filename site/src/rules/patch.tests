import ./clearance { Spot }

// It's 56 by 28 mm, with corners of radius 8.
const plaque = Footprint {
  center: Spot { x: 100, y: 0 },
  half_width: 200,
  half_depth: 60,
  radius: 80,
}

fn disc(x: F64, y: F64) -> Patch { Patch { center: Point { x, y }, radius: 10.0 } }

test "a patch has its footprint's size in millimeters, with any room that's asked for" {
  expect Patch.of(plaque, room: 20)
    == Patch { center: Point { x: 10.0, y: 0.0 }, half_width: 20.0, half_depth: 6.0, radius: 10.0 }
  expect Patch.of(plaque).area().is_near(56.0 * 28.0 - (4.0 - pi) * 64.0, 1e-9)
}

test "a gap is measured from a patch's side or its corner, and is negative for an overlap" {
  discs = [disc(0.0, 30.0), disc(-40.0, -46.0), disc(45.0, 0.0)]
  expect discs.map(it => Patch.of(plaque).gap_to(it)) == [6.0, 32.0, -3.0]
  expect discs.map(it => it.gap_to(Patch.of(plaque))) == [6.0, 32.0, -3.0]
}

test "a point's distance is from the nearest part of a patch, and is negative inside it" {
  points = [(0.0, 30.0), (-40.0, -46.0), (10.0, 0.0)].map(((x, y)) => Point { x, y })
  expect points.map(it => Patch.of(plaque).distance_to(it)) == [16.0, 42.0, -8.0]
}

// In millimeters, 39 - 2.7 - 6.3 - 3.6 - 8.4 comes out a hair under 18.
test "the gap between two footprints is exact, where it's a whole number of tenths" {
  back = Footprint { ..plaque, half_depth: 27, radius: 36 }
  front = Footprint { ..plaque, center: Spot { x: 0, y: 390 }, half_depth: 63, radius: 84 }
  expect gap_between(back, front) == 18.0 and Patch.of(back).gap_to(Patch.of(front)) < 18.0
}
