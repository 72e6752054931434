// Places the guests' toppings to suit plain cuts. Nothing here is trusted: what it finds becomes an
// arrangement only by passing `Arrangement.check`.
import ../rules/arrangement { Arrangement }
import ../rules/design { Design, keeps_pins }
import ../rules/job { Job }
import ./annealing { Proposal, propose }
import ./planner { refusal }
import ./project { Project }
import ./seating { Setting }

pub fn arrange(design: Design) -> Arrangement? {
  claim if result is some(found) { identical(found.before, design) and keeps_pins(design, found.after) }

  // Once it's saved and its plan is worked out again, that's the very plan that was checked.
  claim if result is some(found) { identical(Project(found.after).outcome, :planned(found.plan)) }

  whole = design.job()
  if refusal(whole) is not none or design.overpromised() is not none { return none }
  job = Job {
    ..whole,
    solids: whole.solids.filter(it => not design.decorations[it.id].is_movable()),
  }

  setting = Setting.of(design)
  checked(design, setting, try propose(job, setting))
}

fn checked(design: Design, setting: Setting, proposal: Proposal) -> Arrangement? {
  if proposal.placed.size != setting.guests.size { return none }
  var decorations = design.decorations
  for one in proposal.placed {
    edit decoration = decorations[one.guest.id]
    decoration.x = try one.at.x.to_int()
    decoration.y = try one.at.y.to_int()
  }

  Arrangement.check(design, decorations, proposal.layout)
}
