// Looks for small moves that would mend a plan. It searches as if the cuts could clip the
// decorations, and then moves each one out of their way.
import ../rules/advice { Advice, Move }
import ../rules/cover { rough_cover }
import ../rules/decoration { Decoration }
import ../rules/job { Job }
import ../rules/plan { Plan }
import ./fitting { Cover, Surroundings, move_cost, moves_into }
import ./region { Leeway, Obstacle }
import ./search { find_layout }

// The knife may go through these, but nothing is to be moved on top of them.
pub fn soft_covers(decorations: [Decoration]) -> List<Cover> {
  decorations.filter(it => not it.is_solid()).map(it => Cover { patches: rough_cover(it) })
}

// `current` is the plan as it stands, or none if the cake can't be cut at all. `soft` has the
// decorations that the job leaves out, and `pinned` has the ids of the solids that have to stay.
pub fn advise(job: Job, current: read Plan?, soft: [Cover], pinned: [Int] = []) -> Advice? {
  claim if result is some(advice) { advice.job == job }
  claim if result is some(advice) and current is some(plan) {
    advice.plan.fault_count() < plan.fault_count()
  }

  var best: Advice? = none
  for leeway in leeways(job, current, soft, pinned) {
    advice = advise_with(job, current?.fault_count(), leeway) else continue
    if best is some(rival) and rank(rival) <= rank(advice) { continue }
    best = advice
  }

  best
}

// It's best if only the decorations that are in trouble have to move.
fn leeways(job: Job, current: read Plan?, soft: [Cover], pinned: [Int]) -> List<Leeway> {
  everything = job.solids.map(solid => solid.id).filter(id => not pinned.has(id))
  troubled =
    (if current is some(plan) { troubled_in(plan) } else { [] }).filter(id => not pinned.has(id))
  var found = [3.0, 7.0, 13.0, 22.0].map(slack => Leeway { slack, ids: everything, soft })
  if 0 < troubled.size < everything.size {
    found += [7.0, 22.0].map(slack => Leeway { slack, ids: troubled, soft })
  }

  found
}

fn troubled_in(plan: Plan) -> List<Int> {
  plan.job.solids
    .filter(
      solid => not plan.keeps_promise(solid)
        or (plan.portion_under(solid) is some(index) and plan.portions[index].is_marked)
    )
    .map(solid => solid.id)
}

// Fewer faults come first, and then less moving.
fn rank(advice: Advice) -> (Int, F64) {
  (advice.plan.fault_count(), advice.moves.sum(move => move_cost(move)))
}

fn advise_with(job: Job, faults: Int?, leeway: Leeway) -> Advice? {
  layout = try find_layout(job, job.style, :full, leeway: leeway)
  obstacles = Obstacle.all_of(job, leeway)
  var moves = List<Move>()
  around = Surroundings { rim: job.cake.outline(), soft: leeway.soft }
  for piece in (try layout.carve(around.rim)).pieces {
    carried = obstacles.filter(it => piece.outline.holds(it.patch.center))
    moves += try moves_into(piece.outline, carried, around)
  }

  Advice.check(job, faults, moves.sorted_by(move => move.id), layout)
}
