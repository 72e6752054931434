// Places the guests' toppings to suit plain cuts. Nothing here is trusted: what it finds becomes an
// arrangement only by passing `Arrangement.check`.
import ../rules/arrangement { Arrangement }
import ../rules/decoration { Decoration, Diameter, min_diameter }
import ../rules/design { Design, keeps_pins }
import ../rules/job { Job }
import ../rules/layout { Layout, Piece }
import ./annealing { Goal, Proposal, propose }
import ./planner { refusal }
import ./project { Project }
import ./reseating { even_up, seat_on }
import ./search { find_layout }
import ./seating { Setting }

pub fn arrange(design: Design) -> Arrangement? {
  claim if result is some(found) {
    identical(found.before, design) and keeps_pins(design, found.after)
  }

  // Once it's saved and its plan is worked out again, that's the very plan that was checked.
  claim if result is some(found) {
    identical(Project(found.after).outcome, :planned(found.plan))
  }

  if not has_portions_for_all(design) { return none }
  var best = annealed(design, :best)
  if best?.plan.marked_count() == 0 { return best }

  // Only fewer marks count, so that the cuts from arranging once don't win the second time.
  for layout in spare_layouts(design) {
    found = reseated(design, layout) else continue
    if best is some(rival) and rival.plan.marked_count() <= found.plan.marked_count() { continue }
    best = found
  }

  best
}

pub type Attempt = arranged(Arrangement) | failed(size_that_works: Diameter?)

pub fn arrange_or_offer(design: Design) -> Attempt {
  claim if result is :arranged(found) { identical(arrange(design), some(found)) }

  :arranged(arrange(design) else return :failed(size_that_works(design)))
}

// The largest size that it finds the toppings can be shrunk to, for a design that has no
// arrangement. Glances narrow it down, and then it looks properly at the sizes just above.
fn size_that_works(design: Design) -> Diameter? {
  if not has_portions_for_all(design) { return none }
  spares = spare_layouts(design)
  too_large = try design.decorations.filter_map(it => size_if_movable(it)).max()
  var low: Int = min_diameter, high: Int = too_large
  if high == low or not works(design.shrunk_to(low), :first, spares) { return none }
  while high - low > 1 {
    size = (low + high) / 2
    if works(design.shrunk_to(size), :glance, spares) { low = size } else { high = size }
  }

  while low + 1 < too_large and works(design.shrunk_to(low + 1), :first, spares) { low += 1 }
  low
}

fn size_if_movable(decoration: Decoration) -> Diameter? {
  if decoration.is_movable() and decoration.item is :topping(topping) { topping.size } else { none }
}

fn works(design: Design, goal: Goal, spares: [Layout]) -> Bool {
  annealed(design, goal) is not none or spares.any(layout => reseated(design, layout) is not none)
}

fn has_portions_for_all(design: Design) -> Bool {
  refusal(design.job()) is none and design.overpromised() is none
}

// The job without the toppings that are to be placed.
fn fixed_job(design: Design) -> Job {
  job = design.job()
  Job { ..job, solids: job.solids.filter(it => not design.decorations[it.id].is_movable()) }
}

fn annealed(design: Design, goal: Goal) -> Arrangement? {
  claim if result is some(found) { identical(found.before, design) }

  setting = Setting.of(design)
  checked(design, setting, try propose(fixed_job(design), setting, goal))
}

// The planner is better at getting round awkward solids, and the cake's own cuts may be better yet.
fn spare_layouts(design: Design) -> List<Layout> {
  job = fixed_job(design)
  [find_layout(job, job.style, :full), design.layout].filter_map(it => it)
}

fn reseated(design: Design, layout: Layout) -> Arrangement? {
  claim if result is some(found) { identical(found.before, design) }

  setting = Setting.of(design)
  placed = try seat_on(try pieces_of(design, layout), setting)
  checked(design, setting, Proposal { layout, placed })
}

fn pieces_of(design: Design, layout: Layout) -> List<Piece>? {
  layout.carve(design.cake.rough_outline())?.pieces
}

fn checked(design: Design, setting: Setting, proposal: Proposal) -> Arrangement? {
  claim if result is some(found) { identical(found.before, design) }

  if proposal.placed.size != setting.guests.size { return none }
  var placed = proposal.placed, decorations = design.decorations
  even_up(edit placed, try pieces_of(design, proposal.layout), setting)
  for one in placed {
    edit decoration = decorations[one.guest.id]
    decoration.x = try one.at.x.to_int()
    decoration.y = try one.at.y.to_int()
  }

  Arrangement.check(design, decorations, proposal.layout)
}
