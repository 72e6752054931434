import ./cake { Cake }

fn at(x: F64, y: F64) -> Point { Point { x, y } }

const sheet = Cake.rectangle(300, 200).outline()

test "a split gives both parts and the ends of the cut" {
  halves = sheet.split(Line { normal: at(1.0, 0.0), offset: -50.0 }) else panic("it's inside")
  expect (halves.before.area(), halves.after.area()) == (20_000.0, 40_000.0)
  expect (halves.from, halves.to) == (at(-50.0, -100.0), at(-50.0, 100.0))
  expect halves.before.perimeter() == 600.0
  expect halves.before.holds(at(-60.0, 0.0)) and not halves.before.holds(at(-40.0, 0.0))
}

test "a line that misses doesn't split" {
  expect sheet.split(Line { normal: at(0.0, 1.0), offset: 101.0 }) is none
}

test "the nearest point of the edge may be on a side or at a corner" {
  expect sheet.nearest_to(at(0.0, 20.0)) == at(0.0, 100.0)
  expect sheet.nearest_to(at(400.0, -400.0)) == at(150.0, -100.0)
}

type Percent = Int where 1 <= it <= 99

test "the line for an area cuts off that area" (cake: Cake, degrees: u16, percent: Percent) {
  outline = cake.outline(sides: 48)
  wanted = outline.area() * F64(percent) / 100.0
  line = outline.line_for(heading(F64(degrees).to_radians()), wanted, outline.area())
  halves = outline.split(line) else panic("the line missed")
  expect halves.before.area().is_near(wanted, 0.25)
  expect outline.measure(line).1.is_near(halves.from.distance_to(halves.to), 1e-6)
}
