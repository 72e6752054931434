import ./geometry { Line, Point }
import ./order { Helping, Order }
import ./samples { flower }

// The knife has to be more than 150 mm from the left.
const loaf = Job {
  cake: :rectangle(300, 100),
  order: Order { small: 1, large: 1 },
  solids: [flower(0, -17, 0)],
}

fn cut_at(x: F64, left: Helping = :small, right: Helping = :large) -> Layout {
  line = Line { normal: Point { x: 1.0, y: 0.0 }, offset: x - 150.0 }
  Layout { pattern: :columns, steps: [:split(line, true), :serve(left), :serve(right)] }
}

fn is_accepted(tenths: [Int], layout: Layout) -> Bool {
  plan = Plan.check(loaf, cut_at(150.3)) else panic("no plan")
  measures = tenths.map(it => Measure { mark: :across(:left, it, it), strip: loaf.cake.outline() })
  Figures.check(plan, :centimeters, measures, layout) is not none
}

test "figures are refused if they're too near a flower, or aren't those of the layout" {
  expect is_accepted([1510], cut_at(151.0))
  expect not is_accepted([1500], cut_at(151.0)) and not is_accepted([1510], cut_at(150.0))
  expect not is_accepted([1540], cut_at(151.0)) and not is_accepted([], cut_at(151.0))
  expect not is_accepted([1510], cut_at(151.0, left: :large, right: :small))
}

test "figures are refused if they'd leave a flower on another portion than the picture shows" {
  expect not is_accepted([1100], cut_at(110.0))
}
