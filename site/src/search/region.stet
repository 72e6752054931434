// A part of the cake that has still to be divided, and a guess at how badly that will go.
import ../rules/clearance { knife_room }
import ../rules/decoration { inset_for }
import ../rules/geometry { Line, Polygon }
import ../rules/job { Job, Solid }
import ../rules/order { Helping }
import ../rules/patch { Patch }
import ./fitting { Cover }

// So many small and large portions.
pub data Tally { small: Int = 0, large: Int = 0 }

pub fn Tally.total(self) -> Int { @small + @large }

fn Tally.add(edit self, helping: Helping) {
  if helping == :small { @small += 1 } else { @large += 1 }
}

pub fn Tally.without(self, part: Tally) -> Tally {
  Tally { small: @small - part.small, large: @large - part.large }
}

// A solid decoration, whose patch includes the knife's room. A cut may go `slack` deep into it, if
// it's to be moved afterward. `surplus` is the area by which its portion is bound to be too large.
pub data Obstacle {
  id: Int,
  patch: Patch,
  inset: F64,
  promised: Helping?,
  slack: F64 = 0.0,
  surplus: F64 = 0.0,
}

// The slack that's given to the decorations with these ids, and what they mustn't be moved onto.
pub data Leeway { slack: F64 = 0.0, ids: List<Int> = [], soft: List<Cover> = [] }

// One that's larger than any portion gets no slack, since no move would make it fit.
pub fn Obstacle.all_of(job: Job, leeway: Leeway) -> List<Obstacle> {
  job.solids.map(solid => {
    may_move = leeway.ids.has(solid.id) and not job.is_oversized(solid)
    slack = if may_move { leeway.slack } else { 0.0 }
    Obstacle { ..Obstacle.of(solid), slack, surplus: job.surplus_of(solid) }
  })
}

fn Obstacle.of(solid: Solid) -> Obstacle {
  Obstacle {
    id: solid.id,
    // The extra tenth allows for rounding the ends of a cut.
    patch: Patch.of(solid.footprint, room: knife_room + 1),
    inset: inset_for(solid.footprint),
    promised: solid.promised,
  }
}

// `guests` and `surplus` are the totals for its obstacles, which every line that's tried asks for.
pub data Region {
  outline: Polygon,
  area: F64,
  obstacles: List<Obstacle>,
  tally: Tally,
  guests: Tally,
  surplus: F64,
}

fn Region.of(
  take outline: Polygon,
  area: F64,
  take obstacles: List<Obstacle>,
  tally: Tally,
) -> Region {
  var guests = Tally {}
  for obstacle in obstacles { guests.add(obstacle.promised else continue) }
  surplus = obstacles.sum(it => it.surplus)
  Region { outline, area, obstacles, tally, guests, surplus }
}

pub fn Region.whole(job: Job, leeway: Leeway) -> Region {
  outline = job.cake.rough_outline()
  tally = Tally { small: job.order.small, large: job.order.large }
  Region.of(outline, outline.area(), Obstacle.all_of(job, leeway), tally)
}

// The portions that are promised to the guests whose decorations lie before a line.
pub fn Region.guests_before(self, line: Line) -> Tally {
  var guests = Tally {}
  for obstacle in @obstacles {
    helping = obstacle.promised else continue
    if line.height_of(obstacle.patch.center) < 0.0 { guests.add(helping) }
  }

  guests
}

pub fn Region.surplus_before(self, line: Line) -> F64 {
  @obstacles.sum(it => if line.height_of(it.patch.center) < 0.0 { it.surplus } else { 0.0 })
}

// Splits the region along a line that misses its obstacles. `before` is the first part's tally.
pub fn Region.split(self, line: Line, before: Tally) -> (Region, Region)? {
  halves = try @outline.split(line)
  behind = @obstacles.filter(it => line.height_of(it.patch.center) < 0.0)
  ahead = @obstacles.filter(it => line.height_of(it.patch.center) >= 0.0)
  area = halves.before.area()
  (
    Region.of(take halves.before, area, behind, before),
    Region.of(take halves.after, @area - area, ahead, @tally.without(before)),
  )
}

// Costs are in units of one portion that's just inside the margin. A marked portion or a
// disappointed guest outweighs a good deal of untidiness.
const fault_cost = 40.0

// The intended areas, and the margin as a fraction.
pub data Targets { small: F64, large: F64, margin: F64 }

pub fn Targets.of(job: Job) -> Targets {
  Targets {
    small: job.order.intended_area(:small, job.cake.area()),
    large: job.order.intended_area(:large, job.cake.area()),
    // The search's outline is coarser than the plan's, so it aims a little inside the margin.
    margin: (F64(job.order.margin) - 0.3) / 100.0,
  }
}

pub fn Targets.area_of(self, helping: Helping) -> F64 {
  if helping == :small { @small } else { @large }
}

pub fn Targets.area_for(self, tally: Tally) -> F64 {
  F64(tally.small) * @small + F64(tally.large) * @large
}

// What a region would cost if nothing more got in the way, and its portions shared its error. A
// surplus isn't counted, since nothing can be done about it.
pub fn Targets.estimate(self, area: F64, surplus: F64, tally: Tally, guests: Tally) -> F64 {
  if area < 0.35 * @area_for(tally) { return F64.infinity() }  // These would be crumbs.

  error = max(area - surplus, min(area, @small)) / @area_for(tally) - 1.0
  margins = error.abs() / @margin
  each = if margins > 1.0 {
    fault_cost + margins * (1.0 + 10.0 * error.abs())
  } else {
    margins * margins
  }

  F64(tally.total()) * each + disappointment(tally, guests)
}

pub fn Targets.estimate_for(self, region: Region) -> F64 {
  @estimate(region.area, region.surplus, region.tally, region.guests)
}

fn disappointment(tally: Tally, guests: Tally) -> F64 {
  fault_cost * F64(max(0, guests.small - tally.small) + max(0, guests.large - tally.large))
}
