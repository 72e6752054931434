import ../rules/drawn { party_cake }
import ../rules/geometry { Point }
import ../rules/job { Solid }

test "an answer that's for another cake isn't used" {
  design = party_cake(1)
  bare = Job { ..design.job(), solids: List<Solid>() }
  expect Project(design, known: Answer(bare, none)).outcome == Project(design).outcome
}

type Place = Int where -150 <= it <= 150

test "a cake like the brief's has a plan at every step of a drag" (
  seed: u32,
  path: [(Place, Place); 3],
) {
  set_time_limit(120s)
  var project = Project(party_cake(seed))
  for (x, y) in path {
    project.drag(1, Point { x: F64(x), y: F64(y) })
    expect project.outcome is :planned(_)
  }
}

test "a cake that the search can't cut at any angle is cut in rows" {
  design = party_cake(10_581)
  expect design.style == :freehand
  expect Project(design).outcome.plan()?.layout.pattern.style == :rows
}
