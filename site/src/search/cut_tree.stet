// A plan's cuts as a tree, in which each piece knows the portions that it becomes.
import ../rules/geometry { Line }
import ../rules/layout { Step }
import ../rules/order { Helping }
import ../rules/plan { Plan }

// What's done with a piece. `first` and `last` are the indexes of its first and last portions.
pub data Branch { first: Int, last: Int, fate: Fate }

pub type Fate = serve(Helping) | split(Fork)

// A cut, and what's done with the halves before and after its line.
pub data Fork { line: Line, is_main: Bool, before: Branch, after: Branch }

// Its place among the plan's strokes and the card's measures, where cut i follows portion i.
pub fn Fork.index(self) -> Int { @before.last }

// The branch for the whole cake.
pub fn Branch.of(plan: Plan) -> Branch {
  var steps = plan.layout.steps.reversed()
  pop_branch(edit steps, 0)
}

fn pop_branch(edit steps: List<Step>, first: Int) -> Branch {
  step = steps.pop() else panic("a plan has a step for every piece")
  match step {
    :serve(helping) => Branch { first, last: first, fate: :serve(helping) }
    :split(line, is_main) => {
      before = pop_branch(edit steps, first)
      after = pop_branch(edit steps, before.last + 1)
      Branch { first, last: after.last, fate: :split(Fork { line, is_main, before, after }) }
    }
  }
}
