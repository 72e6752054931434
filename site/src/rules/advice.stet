// Small moves of decorations that are known to give a better plan.
import ./cake { Cake, border }
import ./clearance { Coordinate, Footprint, Spot }
import ./job { Job, Solid }
import ./layout { Layout }
import ./plan { Plan }

// No decoration is moved by more than 2.5 cm.
pub const longest_move = 25

pub type Shift = Int where -longest_move <= it <= longest_move

// In millimeters.
pub data Move { id: Int, right: Shift, forward: Shift }
  where right * right + forward * forward <= longest_move * longest_move

// One that isn't listed stays where it is.
pub fn move_of(moves: [Move], id: Int) -> Move {
  moves.first_where(it => it.id == id) else Move { id, right: 0, forward: 0 }
}

// Whether a solid has gone just as far as its move says, and is otherwise the same.
pub spec fn has_moved(before: Solid, moves: [Move], after: Solid) -> Bool {
  move = move_of(moves, before.id)
  (from, to) = (before.footprint.center, after.footprint.center)
  to.x == from.x + 10 * move.right
    and to.y == from.y + 10 * move.forward
    and after == Solid { ..before, footprint: Footprint { ..before.footprint, center: to } }
}

// `job` is the one that it's advice for, and `plan` is for that job once the moves are made.
pub type Advice { pub readonly job: Job, pub readonly moves: List<Move>, pub readonly plan: Plan }
  claim @plan.job == Job { ..@job, solids: @plan.job.solids }
  claim @plan.job.solids.size == @job.solids.size
  claim every i, solid in @job.solids { has_moved(solid, @moves, @plan.job.solids[i]) }
  // Nothing is moved off the cake, or onto its border.
  claim every i, solid in @plan.job.solids {
    solid == @job.solids[i] or is_inside_border(@job.cake, solid.footprint)
  }
  // Every move that's listed is made, once.
  claim every move in @moves {
    @moves.count(it => it.id == move.id) == 1 and any solid in @job.solids { solid.id == move.id }
  }
  // The layout is all that's saved, and it gives this plan again.
  claim identical(Plan.check(@plan.job, @plan.layout), some(@plan))

// `faults` is the count for the plan as it stands, or none if the cake can't be cut at all.
pub fn Advice.check(job: Job, faults: Int?, moves: List<Move>, layout: Layout) -> Advice? {
  claim if result is some(advice) { advice.job == job and advice.moves == moves }
  claim if result is some(advice) and faults is some(count) { advice.plan.fault_count() < count }

  for move in moves {
    if moves.count(it => it.id == move.id) != 1 { return none }
    if not job.solids.any(solid => solid.id == move.id) { return none }
  }

  plan = try Plan.check(try after_moves(job, moves), layout)
  if faults is some(count) and plan.fault_count() >= count { return none }
  Advice { job, moves, plan }
}

pub fn Advice.moves_any_of(self, ids: [Int]) -> Bool { @moves.any(move => ids.has(move.id)) }

fn after_moves(job: Job, moves: [Move]) -> Job? {
  claim if result is some(moved) {
    moved == Job { ..job, solids: moved.solids } and moved.solids.size == job.solids.size
  }

  claim if result is some(moved) {
    every i, solid in job.solids { has_moved(solid, moves, moved.solids[i]) }
  }

  claim if result is some(moved) {
    every i, solid in moved.solids {
      solid == job.solids[i] or is_inside_border(job.cake, solid.footprint)
    }
  }

  var solids = List<Solid>()
  for solid in job.solids {
    move = move_of(moves, solid.id)
    x = try Coordinate.of(solid.footprint.center.x + 10 * move.right)
    y = try Coordinate.of(solid.footprint.center.y + 10 * move.forward)
    footprint = Footprint { ..solid.footprint, center: Spot { x, y } }
    if footprint != solid.footprint and not is_inside_border(job.cake, footprint) { return none }
    solids.push(Solid { ..solid, footprint })
  }

  Job { ..job, solids }
}

// It allows a millimeter, since a decoration's place is rounded.
fn is_inside_border(cake: Cake, solid: Footprint) -> Bool {
  right = solid.center.x.abs() + solid.half_width
  front = solid.center.y.abs() + solid.half_depth
  inset = solid.radius + 10 * (border - 1)
  match cake {
    :round(diameter) => {
      room = 5 * diameter - inset
      room >= 0 and right * right + front * front <= room * room
    }
    :rectangle(width, depth) => right + inset <= 5 * width and front + inset <= 5 * depth
  }
}
