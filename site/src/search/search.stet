// Searches for a fair and tidy way to cut a cake, by branch and bound. Nothing here is trusted:
// what it finds becomes a plan only by passing `Plan.check`.
import ../rules/geometry { pi }
import ../rules/job { Job, Style }
import ../rules/layout { Layout, Pattern, Step }
import ./aiming { Division, in_strips }
import ./dodge { shortlist }
import ./fitting { Surroundings, move_cost, moves_into }
import ./region { Leeway, Region, Targets }

// How many lines the search may try. It counts work and not time, so that a cake gets the same
// plan on a slow device as on a fast one.
pub table Effort | lines: Int {
  quick          | 8000
  full           | 60_000
}

data Draft { steps: List<Step>, cost: F64 }

// `breadth` is how many lines are followed up in each region.
data Search { targets: Targets, around: Surroundings, lines_left: Int, breadth: Int = 1 }

// Tries every opening, and then again with more breadth, for as long as the effort allows.
pub fn find_layout(job: Job, style: Style, effort: Effort, leeway: Leeway = Leeway {}) -> Layout? {
  whole = Region.whole(job, leeway)
  around = Surroundings { rim: whole.outline, soft: leeway.soft }
  var state = Search { targets: Targets.of(job), around, lines_left: effort.lines }
  var best: Layout? = none, limit = F64.infinity()
  for breadth in [1, 2, 3, 5, 8, 13] {
    state.breadth = breadth
    for opening in openings(job, style) {
      if state.lines_left <= 0 and (best is not none or breadth > 1) { return best }
      draft = state.divide(whole, opening.division, limit - opening.cost) else continue
      best = Layout { pattern: opening.pattern, steps: draft.steps }
      limit = worth_having(draft.cost + opening.cost, whole)
    }
  }

  best
}

// Once there's a draft, only a clearly better one is worth looking for.
fn worth_having(cost: F64, region: Region) -> F64 { cost * 0.98 - 0.05 * F64(region.tally.total()) }

// The cheapest layout that it finds for a region, if that costs less than `limit`.
fn Search.divide(edit self, region: Region, division: Division, limit: F64) -> Draft? {
  if region.tally.total() == 1 { return @serve(region, division, limit) }

  breadth = if region.obstacles.is_empty() { 1 } else { @breadth }
  list = shortlist(region, division, @targets, breadth, limit)
  @lines_left -= list.work
  var best: Draft? = none, bound = limit
  for rank, option in list.options {
    if option.estimate() >= bound or (rank > 0 and @lines_left <= 0) { break }
    (first, second) = region.split(option.line, option.tally) else continue
    budget = bound - option.cost
    before = @divide(first, division.within(first, true), budget - option.after) else continue
    after = @divide(second, division.within(second, false), budget - before.cost) else continue
    cost = option.cost + before.cost + after.cost
    split: List<Step> = [:split(option.line, division.is_main())]
    best = Draft { steps: split + before.steps + after.steps, cost }
    bound = worth_having(cost, region)
  }

  best
}

// A region that's down to one portion. Unless it's a wedge, it costs more if it's long and thin.
fn Search.serve(self, region: Region, division: Division, limit: F64) -> Draft? {
  thinness = region.outline.thinness()
  shape_cost = if division is :fan(_) { 0.0 } else { max(0.0, thinness - 1.15) * 10.0 * thinness }
  var cost = @targets.estimate_for(region) + shape_cost
  if cost < limit and region.obstacles.any(it => it.slack > 0.0) {
    cost += (try moves_into(region.outline, region.obstacles, @around)).sum(move => move_cost(move))
  }

  if cost >= limit { return none }
  Draft { steps: [:serve(if region.tally.small == 1 { :small } else { :large })], cost }
}

data Opening { pattern: Pattern, division: Division, cost: F64 = 0.0 }

fn openings(job: Job, style: Style) -> List<Opening> {
  match style {
    :wedges => [Opening { pattern: :wedges, division: :wheel }]
    :freehand => [Opening { pattern: :freehand, division: :anyhow }]
    :rows => (strip_openings(job, :rows) + strip_openings(job, :columns)).sorted_by(it => it.cost)
  }
}

// The numbers of strips that would make the portions about square.
fn strip_openings(job: Job, pattern: Pattern) -> List<Opening> {
  total = job.order.total()
  (length, angle) = if pattern == :rows {
    (job.cake.depth(), pi / 2.0)
  } else {
    (job.cake.width(), 0.0)
  }

  ideal = F64(length) / (F64(job.cake.area()) / F64(total)).sqrt()
  nearest = ideal.round().to_int_clamped(1, total)
  var found = List<Opening>()
  for count in max(1, nearest - 1)..=min(total, nearest + 1) {
    stretch = (F64(count) / ideal).ln()
    cost = F64(total) * stretch * stretch + if pattern == :rows { 0.0 } else { 0.3 }
    found.push(Opening { pattern, division: in_strips(count, angle), cost })
  }

  found
}
