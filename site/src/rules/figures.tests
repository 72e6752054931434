import ./geometry { Line, Point }
import ./order { Helping, Order }
import ./samples { flower }

// The knife has to be more than 150 mm from the left.
const long_cake = Job {
  cake: :rectangle(300, 100),
  order: Order { small: 1, large: 1 },
  solids: [flower(0, -17, 0)],
}

fn cut_at(x: F64, left: Helping = :small, right: Helping = :large) -> Layout {
  line = Line { normal: Point { x: 1.0, y: 0.0 }, offset: x - 150.0 }
  Layout { pattern: :columns, steps: [:split(line, true), :serve(left), :serve(right)] }
}

fn is_accepted(millimeters: [Int], layout: Layout, is_tight: Bool = false) -> Bool {
  plan = Plan.check(long_cake, cut_at(150.3)) else panic("no plan")
  measures = millimeters.map(it => Measure {
    mark: :across(:left, it, it),
    strip: long_cake.cake.outline(),
    is_tight,
  })

  Figures.check(plan, :centimeters, measures, layout) is not none
}

test "figures are refused if they're too near a flower, or aren't those of the layout" {
  expect is_accepted([151], cut_at(151.0))
  expect not is_accepted([150], cut_at(151.0)) and not is_accepted([151], cut_at(150.0))
  expect not is_accepted([154], cut_at(151.0)) and not is_accepted([], cut_at(151.0))
  expect not is_accepted([151], cut_at(151.0, left: :large, right: :small))
}

test "a figure within 2 mm of a flower is accepted only as tight, and one within 1 mm never" {
  expect is_accepted([150], cut_at(150.0), is_tight: true) and not is_accepted([150], cut_at(150.0))
  expect not is_accepted([149], cut_at(150.0), is_tight: true)
  expect not is_accepted([150], cut_at(149.0), is_tight: true)
}

test "figures are refused if they'd leave a flower on another portion than the picture shows" {
  expect not is_accepted([110], cut_at(110.0))
}
