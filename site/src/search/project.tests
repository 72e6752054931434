import ../rules/drawn { party_cake }
import ../rules/job { Solid }

test "an answer that's for another cake isn't used" {
  design = party_cake(1)
  bare = Job { ..design.job(), solids: List<Solid>() }
  expect Project(design, known: Answer(bare, none)).outcome == Project(design).outcome
}
