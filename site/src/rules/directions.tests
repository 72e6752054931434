import ../search/measuring { figures_for }
import ../search/rounding_off { round_off }
import ./cake { Cake }
import ./geometry { Line, heading }
import ./job { Job, Solid }
import ./layout { Layout, Pattern, Step }
import ./order { Order }
import ./plan { Plan }
import ./samples { flower }
import ./units { Unit }

const serve = Step.serve(:small)

fn split(degrees: F64, offset: F64, is_main: Bool = false) -> Step {
  :split(Line { normal: heading(degrees.to_radians()), offset }, is_main)
}

fn said(
  cake: Cake,
  pattern: Pattern,
  steps: List<Step>,
  unit: Unit = :centimeters,
  solids: List<Solid> = [],
  is_round: Bool = false,
) -> List<Text> {
  job = Job { cake, order: Order { small: steps.count(step => step == serve), large: 0 }, solids }
  plan = Plan.check(job, Layout { pattern, steps }) else panic("the layout breaks a rule")
  fine = figures_for(plan, unit) else panic("no figures")
  figures = if is_round { round_off(fine) } else { fine }
  directions_for(figures).map(direction => "{direction.text} {direction.marks.join("; ")}")
}

test "strips that are cut alike share a step" {
  alike: List<Step> = [split(0.0, -10.0), serve, serve]
  steps = [split(90.0, -30.0, is_main: true)]
    + alike
    + [split(90.0, 40.0, is_main: true)]
    + alike
    + [split(0.0, -50.0), serve, split(0.0, 60.0), serve, serve]
  expect said(:rectangle(300, 200), :rows, steps) == [
    "Cut 3 strips from side to side. From the back: 7.0; 14.0",
    "Cut portions 1–4, strip by strip. From the left: 14.0",
    "Cut portions 5–7. From the left: 10.0; 21.0",
  ]
}

test "a slanting cut is measured at its back end first, and a whole strip needs no step" {
  steps: List<Step> = [split(45.0, 0.0, is_main: true), serve, split(90.0, 0.0), serve, serve]
  expect said(:rectangle(300, 100), :columns, steps) == [
    "Cut 2 strips from back to front. From the left: 20.0 → 10.0",
    "Cut portions 2–3. From the back: 5.0",
  ]
}

test "a slant that runs into a side or into another cut is given by its two points" {
  corner: List<Step> = [split(45.0, -14.14), serve, serve]
  expect said(:rectangle(100, 100), :rows, corner)
    == ["Cut portions 1–2. From the left: (8.0, 0.0) → (0.0, 8.0)"]
  against: List<Step> = [split(0.0, 0.0), serve, split(45.0, 21.21), serve, serve]
  expect said(:rectangle(200, 100), :rows, against)
    == ["Cut portions 1–3. From the left: 10.0; (18.0, 0.0) → (10.0, 8.0)"]
}

test "wedges are given by the clock, and a cut that's off center by its point" {
  steps: List<Step> = [
    split(180.0, 0.0, is_main: true),
    split(105.0, 0.0),
    serve,
    serve,
    split(90.0, -25.4),
    serve,
    serve,
  ]
  expect said(:round(254), :wedges, steps, unit: :inches) == [
    "Cut right across: 6:00 → 12:00",
    "From the middle, cut out to: 3:30",
    "Then cut, in this order: (5, 4) → 9:23",
  ]
}

// The flowers keep the knife more than 17 mm from their centers.
test "a figure is rounded away from a flower, and is tight between two of them" {
  steps: List<Step> = [split(0.0, 0.3), serve, serve]
  (left, right) = (flower(0, -17, 0), flower(1, 18, 0))
  expect said(:rectangle(300, 100), :rows, steps) == ["Cut portions 1–2. From the left: 15.0"]
  expect said(:rectangle(300, 100), :rows, steps, solids: [left])
    == ["Cut portions 1–2. From the left: 15.1"]
  expect said(:rectangle(300, 100), :rows, steps, solids: [left, right])
    == ["Cut portions 1–2. From the left: about 15.0"]
}

// The margin ends at 165 mm, and the nearest sixteenth is at 165.1.
test "a figure is no finer, and isn't tight, where rounding takes a portion past the margin" {
  expect said(:rectangle(300, 100), :rows, [split(0.0, 14.9), serve, serve], unit: :inches)
    == ["Cut portions 1–2. From the left: 6\u{a0}1/2"]
}

test "a strip with a tight cut has a step of its own" {
  alike: List<Step> = [split(0.0, 0.3), serve, serve]
  steps = [split(90.0, 0.0, is_main: true)] + alike + alike
  expect said(:rectangle(300, 200), :rows, steps, solids: [flower(0, -17, 50), flower(1, 18, 50)])
    == [
      "Cut 2 strips from side to side. From the back: 10.0",
      "Cut portions 1–2. From the left: 15.0",
      "Cut portions 3–4. From the left: about 15.0",
    ]
}

test "a slant is listed after the cut that it runs into" {
  steps: List<Step> = [split(0.0, 0.0), split(45.0, -21.21), serve, serve, serve]
  expect said(:rectangle(200, 100), :rows, steps)
    == ["Cut portions 1–3. From the left: 10.0; (10.0, 2.0) → (2.0, 10.0)"]
}

test "a layout that only says it's in strips is given from end to end" {
  steps: List<Step> = [split(0.0, 0.0), serve, split(90.0, 0.0, is_main: true), serve, serve]
  expect said(:rectangle(200, 100), :rows, steps) == [
    "Cut right across: (10.0, 0.0) → (10.0, 10.0)",
    "Then cut, in this order: (10.0, 5.0) → (20.0, 5.0)",
  ]
}

test "one portion needs no directions" {
  for pattern in Pattern.all { expect said(:round(100), pattern, [serve]) == [] }
}

// The marks for one cut of a cake that's 300 mm long, with round figures.
fn rounded(step: Step, solids: List<Solid> = [], unit: Unit = :centimeters) -> Text {
  said(
    :rectangle(300, 100),
    :rows,
    [step, serve, serve],
    unit: unit,
    solids: solids,
    is_round: true,
  )[0].replace("Cut portions 1–2. From the left: ", "")
}

// At 148.5 mm, the fine figure is 5 7/8, which is halfway between two quarters.
test "a round figure is the nearest to the cut itself" {
  expect [2.4, 2.5, 2.6, -2.6].map(x => rounded(split(0.0, x))) == ["15.0", "15.5", "15.5", "14.5"]
  expect rounded(split(0.0, -1.5), unit: :inches) == "5\u{a0}3/4"
}

// The margin ends at 135 mm. At 85 and 136 mm, the nearest quarters are at 82.6 and 133.4.
test "a round figure is on the cut's other side, if the nearest would make a portion less fair" {
  expect rounded(split(0.0, -65.0), unit: :inches) == "3\u{a0}1/2"
  expect rounded(split(0.0, -14.0), unit: :inches) == "5\u{a0}1/2"
}

// The cut is at 152 mm. The first flower ends at 149, and the second begins at 156.
test "a round figure goes away from a flower, and stays fine in place of becoming tight" {
  (left, right) = (flower(0, -16, 0), flower(1, 21, 0))
  expect rounded(split(0.0, 2.0)) == "15.0"
  expect rounded(split(0.0, 2.0), solids: [left]) == "15.5"
  expect rounded(split(0.0, 2.0), solids: [left, right]) == "15.2"

  // Here both round figures would leave exactly 2 mm.
  expect rounded(split(0.0, 2.0), solids: [flower(0, -17, 0), flower(1, 22, 0)]) == "15.2"
}

// The gaps run from 148 to 153 mm, and from 149 to 154.
test "a tight figure is round if that keeps more than 1 mm" {
  expect rounded(split(0.0, 0.7), solids: [flower(0, -17, 0), flower(1, 18, 0)]) == "about 15.0"
  expect rounded(split(0.0, 1.3), solids: [flower(0, -16, 0), flower(1, 19, 0)]) == "about 15.1"
}

// The flowers are at the back, where they leave the knife only 151 to 153 mm.
test "each end of a slant is rounded off, even if the other can't be" {
  slant = split(10.0, -6.7)
  expect rounded(slant) == "15.0 → 13.5"
  expect rounded(slant, solids: [flower(0, -16, -50), flower(1, 21, -50)]) == "15.2 → 13.5"
}

test "a cut that can't be rounded off doesn't hold back the others" {
  steps: List<Step> = [split(0.0, -48.0), serve, split(0.0, 52.0), serve, serve]
  solids = [flower(0, -66, 0), flower(1, -29, 0)]
  expect said(:rectangle(300, 100), :rows, steps, solids: solids, is_round: true)
    == ["Cut portions 1–3. From the left: 10.2; 20.0"]
}

// The first portion is a third of its size at 51 mm.
test "a round figure never leaves less than a third of a portion" {
  steps: List<Step> = [split(0.0, -101.0), serve, serve]
  expect said(:rectangle(306, 100), :rows, steps, is_round: true)
    == ["Cut portions 1–2. From the left: 5.5"]
}

test "points in brackets are rounded off, and name an edge that isn't at a round figure" {
  steps: List<Step> = [split(90.0, 2.0), serve, serve]
  expect said(:rectangle(200, 100), :freehand, steps, is_round: true)
    == ["Cut right across: (20.0, 5.0) → (0.0, 5.0)"]
  expect said(:rectangle(203, 100), :freehand, steps, is_round: true)
    == ["Cut right across: (right edge, 5.0) → (0.0, 5.0)"]
  expect said(:rectangle(203, 100), :freehand, steps, unit: :inches, is_round: true)
    == ["Cut right across: (8, 2) → (0, 2)"]
  expect said(:rectangle(200, 103), :freehand, [split(0.0, 2.0), serve, serve], is_round: true)
    == ["Cut right across: (10.0, 0.0) → (10.0, front edge)"]
}

// The spoke is between 3:04 and 3:05. At 3:05 it would be too near the first flower, and at 3:00 it
// would pass on the other side of the second.
test "a round figure never jumps over a decoration" {
  steps: List<Step> = [
    split(180.0, 0.0, is_main: true),
    split(92.2, 0.0),
    serve,
    serve,
    split(90.0, 0.0),
    serve,
    serve,
  ]
  (ahead, behind) = (flower(0, 380, 23, radius: 5), flower(1, 392, 7, radius: 4))
  (count, time) = each((0, "3:05"), (1, "3:00"), (2, "3:04"))
  expect said(:round(800), :wedges, steps, solids: [ahead, behind][..count], is_round: true)[1]
    == "From the middle, cut out to: {time}; 9:00"
}
