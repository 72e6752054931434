import ../search/measuring { figures_for }
import ./cake { Cake }
import ./geometry { Line, heading }
import ./job { Job, Solid }
import ./layout { Layout, Pattern, Step }
import ./order { Order }
import ./plan { Plan }
import ./samples { flower }
import ./units { Unit }

const serve = Step.serve(:small)

fn split(degrees: F64, offset: F64, is_main: Bool = false) -> Step {
  :split(Line { normal: heading(degrees.to_radians()), offset }, is_main)
}

fn said(
  cake: Cake,
  pattern: Pattern,
  steps: List<Step>,
  unit: Unit = :centimeters,
  solids: List<Solid> = [],
) -> List<Text> {
  job = Job { cake, order: Order { small: steps.count(step => step == serve), large: 0 }, solids }
  plan = Plan.check(job, Layout { pattern, steps }) else panic("the layout breaks a rule")
  figures = figures_for(plan, unit) else panic("no figures")
  directions_for(figures).map(direction => "{direction.text} {direction.marks.join("; ")}")
}

test "strips that are cut alike share a step" {
  alike: List<Step> = [split(0.0, -10.0), serve, serve]
  steps = [split(90.0, -30.0, is_main: true)]
    + alike
    + [split(90.0, 40.0, is_main: true)]
    + alike
    + [split(0.0, -50.0), serve, split(0.0, 60.0), serve, serve]
  expect said(:rectangle(300, 200), :rows, steps) == [
    "Cut 3 strips from side to side. From the back: 7.0; 14.0",
    "Cut portions 1–4, strip by strip. From the left: 14.0",
    "Cut portions 5–7. From the left: 10.0; 21.0",
  ]
}

test "a slanting cut is measured at its back end first, and a whole strip needs no step" {
  steps: List<Step> = [split(45.0, 0.0, is_main: true), serve, split(90.0, 0.0), serve, serve]
  expect said(:rectangle(300, 100), :columns, steps) == [
    "Cut 2 strips from back to front. From the left: 20.0 → 10.0",
    "Cut portions 2–3. From the back: 5.0",
  ]
}

test "a slant that runs into a side or into another cut is given by its two points" {
  corner: List<Step> = [split(45.0, -14.14), serve, serve]
  expect said(:rectangle(100, 100), :rows, corner)
    == ["Cut portions 1–2. From the left: (8.0, 0.0) → (0.0, 8.0)"]
  against: List<Step> = [split(0.0, 0.0), serve, split(45.0, 21.21), serve, serve]
  expect said(:rectangle(200, 100), :rows, against)
    == ["Cut portions 1–3. From the left: 10.0; (18.0, 0.0) → (10.0, 8.0)"]
}

test "wedges are given by the clock, and a cut that's off center by its point" {
  steps: List<Step> = [
    split(180.0, 0.0, is_main: true),
    split(105.0, 0.0),
    serve,
    serve,
    split(90.0, -25.4),
    serve,
    serve,
  ]
  expect said(:round(254), :wedges, steps, unit: :inches) == [
    "Cut right across: 6:00 → 12:00",
    "From the middle, cut out to: 3:30",
    "Then cut, in this order: (5, 4) → 9:23",
  ]
}

// The flowers keep the knife more than 17 mm from their centers.
test "a figure is rounded away from a flower, and is tight between two of them" {
  steps: List<Step> = [split(0.0, 0.3), serve, serve]
  (left, right) = (flower(0, -17, 0), flower(1, 18, 0))
  expect said(:rectangle(300, 100), :rows, steps) == ["Cut portions 1–2. From the left: 15.0"]
  expect said(:rectangle(300, 100), :rows, steps, solids: [left])
    == ["Cut portions 1–2. From the left: 15.1"]
  expect said(:rectangle(300, 100), :rows, steps, solids: [left, right])
    == ["Cut portions 1–2. From the left: about 15.0"]
}

// The margin ends at 165 mm, and the nearest sixteenth is at 165.1.
test "a figure is no finer, and isn't tight, where rounding takes a portion past the margin" {
  expect said(:rectangle(300, 100), :rows, [split(0.0, 14.9), serve, serve], unit: :inches)
    == ["Cut portions 1–2. From the left: 6\u{a0}1/2"]
}

test "a strip with a tight cut has a step of its own" {
  alike: List<Step> = [split(0.0, 0.3), serve, serve]
  steps = [split(90.0, 0.0, is_main: true)] + alike + alike
  expect said(:rectangle(300, 200), :rows, steps, solids: [flower(0, -17, 50), flower(1, 18, 50)])
    == [
      "Cut 2 strips from side to side. From the back: 10.0",
      "Cut portions 1–2. From the left: 15.0",
      "Cut portions 3–4. From the left: about 15.0",
    ]
}

test "a slant is listed after the cut that it runs into" {
  steps: List<Step> = [split(0.0, 0.0), split(45.0, -21.21), serve, serve, serve]
  expect said(:rectangle(200, 100), :rows, steps)
    == ["Cut portions 1–3. From the left: 10.0; (10.0, 2.0) → (2.0, 10.0)"]
}

test "a layout that only says it's in strips is given from end to end" {
  steps: List<Step> = [split(0.0, 0.0), serve, split(90.0, 0.0, is_main: true), serve, serve]
  expect said(:rectangle(200, 100), :rows, steps) == [
    "Cut right across: (10.0, 0.0) → (10.0, 10.0)",
    "Then cut, in this order: (10.0, 5.0) → (20.0, 5.0)",
  ]
}

test "one portion needs no directions" {
  for pattern in Pattern.all { expect said(:round(100), pattern, [serve]) == [] }
}
