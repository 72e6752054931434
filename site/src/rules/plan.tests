import ./geometry { Line, Point }
import ./order { Order }
import ./samples { flower }

// The small portion is meant to be 100 mm wide, and the large one 200.
const long_cake = Job {
  cake: :rectangle(300, 100),
  order: Order { small: 1, large: 1, ratio: :double },
}

fn cut_at(job: Job, x: F64, left: Helping = :small) -> Plan? {
  line = Line { normal: Point { x: 1.0, y: 0.0 }, offset: x }
  Plan.check(job, Layout {
    pattern: :columns,
    steps: [:split(line, true), :serve(left), :serve(:large)],
  })
}

fn figures(plan: Plan?) -> List<(Int, Int, Bool)> {
  (plan else panic("no plan")).portions.map(it => (Int(it.area), it.percent_off, it.is_marked))
}

test "each portion is weighed, and marked only if it's past the margin" {
  expect figures(cut_at(long_cake, -50.0)) == [(10_000, 0, false), (20_000, 0, false)]
  expect figures(cut_at(long_cake, -40.0)) == [(11_000, 10, false), (19_000, -5, false)]
  expect figures(cut_at(long_cake, -36.0)) == [(11_400, 14, true), (18_600, -7, false)]
  expect figures(cut_at(long_cake, -80.0)) == [(7000, -30, true), (23_000, 15, true)]
}

test "a layout with the wrong portions is refused" {
  expect cut_at(long_cake, -50.0, left: :large) is none
  expect cut_at(Job { ..long_cake, order: Order { small: 2, large: 1 } }, -50.0) is none
}

test "a cut that misses the cake, or only shaves it, is refused" {
  expect cut_at(long_cake, -151.0) is none
  expect cut_at(long_cake, -117.0) is none
  expect cut_at(long_cake, -116.0) is not none
}

test "a cut through a decoration is refused" {
  job = Job { ..long_cake, solids: [flower(1, 100, 0), flower(2, -60, 20)] }
  expect cut_at(job, -50.0) is none
  expect cut_at(job, -42.0) is not none
}

fn broken_among(solids: List<Solid>) -> List<Int> {
  plan = cut_at(Job { ..long_cake, solids }, -50.0) else panic("no plan")
  plan.broken_promises().map(solid => solid.id)
}

test "a guest's flower wants a portion of the right size, with no other guest's" {
  ann = flower(1, -100, 20, promised: :small)
  expect broken_among([ann, flower(2, -100, -20), flower(3, 50, 0, promised: :large)]) == []
  expect broken_among([ann, flower(2, 50, 0, promised: :small)]) == [2]
  expect broken_among([ann, flower(2, -100, -20, promised: :small)]) == [1, 2]
}

test "a layout with too few steps or too many is refused" {
  one = Job { ..long_cake, order: Order { small: 1, large: 0 } }
  expect Plan.check(one, Layout { pattern: :rows, steps: [:serve(:small)] }) is not none
  expect Plan.check(one, Layout { pattern: :rows, steps: [] }) is none
  expect Plan.check(one, Layout { pattern: :rows, steps: [:serve(:small), :serve(:small)] }) is none
}

test "no layout makes the check panic" (job: Job, layout: Layout) { _ = Plan.check(job, layout) }
