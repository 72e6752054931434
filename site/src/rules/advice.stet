// Small moves of decorations that are known to give a better plan.
import ./clearance { Coordinate, Footprint, Spot }
import ./job { Job, Solid }
import ./layout { Layout }
import ./plan { Plan }

// No decoration is moved by more than 2.5 cm.
pub const longest_move = 25

pub type Shift = Int where -longest_move <= it <= longest_move

// In millimeters.
pub data Move { id: Int, right: Shift, forward: Shift }
  where right * right + forward * forward <= longest_move * longest_move

// `plan` is for the job once the moves are made.
pub type Advice { pub readonly moves: List<Move>, pub readonly plan: Plan }

// `faults` is the count for the plan as it stands, or none if the cake can't be cut at all.
pub fn Advice.check(job: Job, faults: Int?, moves: List<Move>, layout: Layout) -> Advice? {
  claim if result is some(advice) {
    advice.moves == moves and advice.plan.job == after_moves(job, moves)
  }

  claim if result is some(advice) and faults is some(count) { advice.plan.fault_count() < count }

  plan = try Plan.check(try after_moves(job, moves), layout)
  if faults is some(count) and plan.fault_count() >= count { return none }
  Advice { moves, plan }
}

fn after_moves(job: Job, moves: [Move]) -> Job? {
  var solids = List<Solid>()
  for solid in job.solids {
    move = moves.first_where(it => it.id == solid.id)
      else Move { id: solid.id, right: 0, forward: 0 }
    x = try Coordinate.of(solid.footprint.center.x + 10 * move.right)
    y = try Coordinate.of(solid.footprint.center.y + 10 * move.forward)
    solids.push(Solid {
      ..solid,
      footprint: Footprint { ..solid.footprint, center: Spot { x, y } },
    })
  }

  Job { ..job, solids }
}
