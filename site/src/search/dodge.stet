// Turns tidy aims into lines that miss the decorations. A line can slide, which changes the areas
// on its two sides, or it can lean, which keeps them and only looks less neat.
import ../rules/geometry { Line, Point, heading }
import ./aiming { Aim, Division, share_of }
import ./region { Region, Tally, Targets }

// How far one end of a cut moves past the other, in portions' widths.
const leans = [0.0, 0.12, -0.12, 0.25, -0.25, 0.4, -0.4, 0.6, -0.6, 0.85, -0.85, 1.15, -1.15]

// A line to split a region along. `cost` is that of the cut alone, and the other two are the
// estimates for the parts before and after it.
pub data Option { line: Line, tally: Tally, cost: F64, before: F64, after: F64, family: Family }

// Lines of one family tend to fail for the same reason, so only the best of each is followed up.
// They come from the same aim, lean alike and leave as many obstacles behind them.
pub data Family { aim: Int, lean: F64, obstacles: Int = 0 }

// A long shortlist has room for every lean. A short one tells left from right, except across a
// strip, where that seldom matters.
fn lean_group(division: Division, lean: F64, size: Int) -> F64 {
  if size > 5 { lean } else if division is :strip(_) { 0.0 } else { lean.sign() }
}

pub fn Option.estimate(self) -> F64 { @cost + @before + @after }

// The best few options so far, best first, and a count of the lines that were tried.
pub data Shortlist { size: Int, limit: F64, options: List<Option> = [], work: Int = 0 }

fn Shortlist.offer(edit self, option: Option) {
  if option.estimate() >= @limit { return }
  if @options.find_where(it => it.family == option.family) is some(twin) {
    if @options[twin].estimate() <= option.estimate() { return }
    _ = @options.remove(twin)
  }

  @options.insert(@options.partition_point(it => it.estimate() <= option.estimate()), option)
  @options.truncate(@size)
  if @options.size == @size { @limit = @options[@size - 1].estimate() }
}

// Finds up to `size` ways to split a region, whose estimates are under `limit`.
pub fn shortlist(
  region: Region,
  division: Division,
  targets: Targets,
  size: Int,
  limit: F64,
) -> Shortlist {
  var list = Shortlist { size, limit }
  floor = targets.estimate_for(region)
  portion_width = (region.area / F64(region.tally.total())).sqrt()
  aims = division.aims(region, targets)
  for lean in leans {
    lean_cost = (2.0 * lean.abs() + 4.0 * lean * lean) * if division.is_main() { 2.0 } else { 1.0 }
    for index, aim in aims {
      if floor + aim.cost + lean_cost >= list.limit { break }
      (low, high) = region.outline.span(heading(aim.angle))
      angle = aim.angle + (lean * portion_width * (high - low) / region.area).atan()
      family = Family { aim: index, lean: lean_group(division, lean, size) }
      list.try_aim(region, targets, Aim { ..aim, angle, cost: aim.cost + lean_cost }, family)
    }
  }

  list
}

// Tries the line that divides the area exactly. If that's blocked, or leaves a guest on the wrong
// side, it tries the nearest gaps on either hand.
fn Shortlist.try_aim(edit self, region: Region, targets: Targets, aim: Aim, family: Family) {
  @work += 1
  exact = exact_line(region, targets, aim)
  is_clear = slide(region, exact, 1.0) == exact
  if is_clear { @offer(option_for(region, targets, aim, family, exact)) }
  if is_clear and suits_guests(region, exact, aim.tally) { return }

  for way in [-1.0, 1.0] {
    start = if is_clear { next_guest(region, exact, way) else continue } else { exact }
    @offer(option_for(region, targets, aim, family, slide(region, start, way)))
  }
}

// An oversized decoration's side gets its surplus, so that the whole cake shares the loss and not
// just the portions next to it.
fn exact_line(region: Region, targets: Targets, aim: Aim) -> Line {
  share = share_of(region, targets, aim.tally) + aim.extra
  line = region.outline.line_for(heading(aim.angle), share, region.area)
  surplus = region.surplus
  if not (0.0 < surplus < region.area) { return line }
  allowed = share * (1.0 - surplus / region.area) + region.surplus_before(line)
  region.outline.line_for(line.normal, allowed, region.area)
}

fn option_for(region: Region, targets: Targets, aim: Aim, family: Family, line: Line) -> Option {
  (area, _) = region.outline.measure(line)
  guests = region.guests_before(line)
  rest = region.tally.without(aim.tally)
  surplus = region.surplus_before(line)
  before = targets.estimate(area, surplus, aim.tally, guests)
  after = targets.estimate(
    region.area - area,
    region.surplus - surplus,
    rest,
    region.guests.without(guests),
  )
  obstacles = region.obstacles.count(it => line.height_of(it.patch.center) < 0.0)
  Option {
    line,
    tally: aim.tally,
    cost: aim.cost,
    before,
    after,
    family: Family { ..family, obstacles },
  }
}

fn suits_guests(region: Region, line: Line, tally: Tally) -> Bool {
  guests = region.guests_before(line)
  spare = tally.without(guests)
  spare_after = region.tally.without(region.guests).without(spare)
  min(spare.small, spare.large) >= 0 and min(spare_after.small, spare_after.large) >= 0
}

// Moves a line backward (-1) or forward (1), just until it misses every obstacle.
fn slide(region: Region, line: Line, way: F64) -> Line {
  var offset = line.offset, has_moved = true
  while has_moved {
    has_moved = false
    for obstacle in region.obstacles {
      center = line.normal.dot(obstacle.patch.center)
      reach = max(obstacle.patch.reach(line.normal) - obstacle.slack, 0.5)
      if (offset - center).abs() < reach {
        offset = center + way * (reach + 1e-6)
        has_moved = true
      }
    }
  }

  Line { ..line, offset }
}

// The parallel line through the next guest's decoration, backward (-1) or forward (1).
fn next_guest(region: Region, line: Line, way: F64) -> Line? {
  distances = region.obstacles
    .filter(it => it.promised is not none)
    .map(it => way * line.height_of(it.patch.center))
    .filter(distance => distance > 0.0)
  Line { ..line, offset: line.offset + way * try distances.min() }
}
