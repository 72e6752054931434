// Searches for a fair and tidy way to cut a cake. Nothing here is trusted: what it finds becomes a
// plan only by passing `Plan.check`.
import ../rules/geometry { pi }
import ../rules/job { Job, Style }
import ../rules/layout { Layout, Pattern }
import ../rules/plan { Plan }
import ./dodge { shortlist }
import ./guide { Guide, in_strips }
import ./region { Region, Targets }

// Anything under 5 cm² falls apart on the knife.
pub const least_portion_area = 500.0

pub type Outcome = planned(Plan) | nothing_ordered | too_small | blocked

// How many lines the search may try. It counts work and not time, so that a cake gets the same
// plan on every device.
pub table Effort | lines: Int {
  quick          | 8000
  full           | 60_000
}

pub fn plan_for(job: Job, effort: Effort = :full) -> Outcome {
  claim if result is :planned(plan) { plan.job == job }

  if job.order.total() == 0 { return :nothing_ordered }
  smallest =
    job.order.intended_area(if job.order.small > 0 { :small } else { :large }, job.cake.area())
  if smallest < least_portion_area { return :too_small }

  // Cuts at odd angles are better than no cuts.
  for style in Set.of([job.style, Style.freehand]) {
    (pattern, layout) = search(job, style, effort) else continue
    carving = layout.carve(job.cake.outline()) else continue
    if Plan.check(job, pattern, carving) is some(plan) { return :planned(plan) }
  }

  :blocked
}

data Draft { layout: Layout, cost: F64 }

// `breadth` is how many lines are followed up in each region.
data Search { targets: Targets, lines_left: Int, breadth: Int = 1 }

// Tries every opening, and then again with more breadth, for as long as the effort allows.
fn search(job: Job, style: Style, effort: Effort) -> (Pattern, Layout)? {
  var state = Search { targets: Targets.of(job), lines_left: effort.lines }
  var best: (Pattern, Layout)? = none, limit = F64.infinity()
  whole = Region.whole(job)
  for breadth in [1, 2, 3, 5, 8, 13] {
    state.breadth = breadth
    for opening in openings(job, style) {
      if state.lines_left <= 0 and (best is not none or breadth > 1) { return best }
      draft = state.divide(whole, opening.guide, limit - opening.cost) else continue
      best = (opening.pattern, draft.layout)
      limit = worth_having(draft.cost + opening.cost, whole)
    }
  }

  best
}

// Once there's a draft, only a clearly better one is worth looking for.
fn worth_having(cost: F64, region: Region) -> F64 { cost * 0.98 - 0.05 * F64(region.tally.total()) }

// The cheapest layout that it finds for a region, if that costs less than `limit`.
fn Search.divide(edit self, region: Region, guide: Guide, limit: F64) -> Draft? {
  if region.tally.total() == 1 { return @serve(region, guide, limit) }

  breadth = if region.obstacles.is_empty() { 1 } else { @breadth }
  list = shortlist(region, guide, @targets, breadth, limit)
  @lines_left -= list.work
  var best: Draft? = none, bound = limit
  for rank, option in list.options {
    if option.estimate() >= bound or (rank > 0 and @lines_left <= 0) { break }
    (first, second) = region.split(option.line, option.tally) else continue
    budget = bound - option.cost
    before = @divide(first, guide.within(first, true), budget - option.after) else continue
    after = @divide(second, guide.within(second, false), budget - before.cost) else continue
    cost = option.cost + before.cost + after.cost
    best = Draft { layout: :split(option.line, guide.is_main(), before.layout, after.layout), cost }
    bound = worth_having(cost, region)
  }

  best
}

// A region that's down to one portion. Unless it's a wedge, it costs more if it's long and thin.
fn Search.serve(self, region: Region, guide: Guide, limit: F64) -> Draft? {
  perimeter = region.outline.perimeter()
  thinness = perimeter * perimeter / (16.0 * region.area)  // This is 1 for a square.
  shape_cost = if guide is :fan(_) { 0.0 } else { max(0.0, thinness - 1.15) * 10.0 * thinness }
  cost = @targets.estimate(region.area, region.tally, region.guests()) + shape_cost
  if cost >= limit { return none }
  Draft { layout: :portion(if region.tally.small == 1 { :small } else { :large }), cost }
}

data Opening { pattern: Pattern, guide: Guide, cost: F64 = 0.0 }

fn openings(job: Job, style: Style) -> List<Opening> {
  match style {
    :wedges => [Opening { pattern: :wedges, guide: :wheel }]
    :freehand => [Opening { pattern: :freehand, guide: :anyhow }]
    :rows => (strip_openings(job, :rows) + strip_openings(job, :columns)).sorted_by(it => it.cost)
  }
}

// The numbers of strips that would make the portions about square.
fn strip_openings(job: Job, pattern: Pattern) -> List<Opening> {
  total = job.order.total()
  (length, angle) = if pattern == :rows {
    (job.cake.depth(), pi / 2.0)
  } else {
    (job.cake.width(), 0.0)
  }

  ideal = F64(length) / (F64(job.cake.area()) / F64(total)).sqrt()
  nearest = ideal.round().to_int_clamped(1, total)
  var found = List<Opening>()
  for count in max(1, nearest - 1)..=min(total, nearest + 1) {
    stretch = (F64(count) / ideal).ln()
    cost = F64(total) * stretch * stretch + if pattern == :rows { 0.0 } else { 0.3 }
    found.push(Opening { pattern, guide: in_strips(count, angle), cost })
  }

  found
}
