// Places the guests' toppings to suit plain cuts. Nothing here is trusted: what it finds becomes an
// arrangement only by passing `Arrangement.check`.
import ../rules/arrangement { Arrangement }
import ../rules/design { Design, keeps_pins }
import ../rules/job { Job }
import ../rules/layout { Layout, Piece }
import ./annealing { Proposal, propose }
import ./planner { refusal }
import ./project { Project }
import ./reseating { even_up, seat_on }
import ./search { find_layout }
import ./seating { Setting }

pub fn arrange(design: Design) -> Arrangement? {
  claim if result is some(found) {
    identical(found.before, design) and keeps_pins(design, found.after)
  }

  // Once it's saved and its plan is worked out again, that's the very plan that was checked.
  claim if result is some(found) {
    identical(Project(found.after).outcome, :planned(found.plan))
  }

  if refusal(design.job()) is not none or design.overpromised() is not none { return none }
  var best = annealed(design)
  if best?.plan.marked_count() == 0 { return best }

  // Only fewer marks count, so that the cuts from arranging once don't win the second time.
  for layout in spare_layouts(design) {
    found = reseated(design, layout) else continue
    if best is some(rival) and rival.plan.marked_count() <= found.plan.marked_count() { continue }
    best = found
  }

  best
}

// The job without the toppings that are to be placed.
fn fixed_job(design: Design) -> Job {
  job = design.job()
  Job { ..job, solids: job.solids.filter(it => not design.decorations[it.id].is_movable()) }
}

fn annealed(design: Design) -> Arrangement? {
  claim if result is some(found) { identical(found.before, design) }

  setting = Setting.of(design)
  checked(design, setting, try propose(fixed_job(design), setting))
}

// The planner is better at getting round awkward solids, and the cake's own cuts may be better yet.
fn spare_layouts(design: Design) -> List<Layout> {
  job = fixed_job(design)
  [find_layout(job, job.style, :full), design.layout].filter_map(it => it)
}

fn reseated(design: Design, layout: Layout) -> Arrangement? {
  claim if result is some(found) { identical(found.before, design) }

  setting = Setting.of(design)
  placed = try seat_on(try pieces_of(design, layout), setting)
  checked(design, setting, Proposal { layout, placed })
}

fn pieces_of(design: Design, layout: Layout) -> List<Piece>? {
  layout.carve(design.cake.outline(sides: 64))?.pieces
}

fn checked(design: Design, setting: Setting, proposal: Proposal) -> Arrangement? {
  claim if result is some(found) { identical(found.before, design) }

  if proposal.placed.size != setting.guests.size { return none }
  var placed = proposal.placed, decorations = design.decorations
  even_up(edit placed, try pieces_of(design, proposal.layout), setting)
  for one in placed {
    edit decoration = decorations[one.guest.id]
    decoration.x = try one.at.x.to_int()
    decoration.y = try one.at.y.to_int()
  }

  Arrangement.check(design, decorations, proposal.layout)
}
