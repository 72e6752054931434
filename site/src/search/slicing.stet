// Lays out the cuts for a scheme. Each divides the area exactly, unless a solid is in its way.
import ../rules/geometry { Line, Point, Polygon, heading, middle, pi }
import ../rules/layout { Step }
import ./aiming { Aim, share_of, spoke_angle }
import ./dodge { shortlist }
import ./region { Leeway, Region, Tally, Targets }
import ./scheme { Scheme, Seat, Skeleton }

// `crookedness` is the cost of the cuts that aren't square, or for wedges miss the middle.
pub data Slicing {
  steps: List<Step> = [],
  portions: List<(Polygon, Seat)> = [],
  crookedness: F64 = 0.0,
}

// `gift` is the part of its size that a guest's portion gains, and `levy` what each other one
// loses.
data Slicer {
  skeleton: Skeleton,
  targets: Targets,
  gift: F64,
  levy: F64,
  done: Slicing = Slicing {},
}

// `whole` is the cake, with the solids that stay put. Returns none if they block a cut.
pub fn slice(scheme: Scheme, whole: Region, targets: Targets) -> Slicing? {
  strips = scheme.strips()
  if scheme.skeleton.is_fanned and strips.size != scheme.skeleton.strip_count { return none }
  guests = targets.area_for(tally_of(joined(strips).filter(it => it.guest is not none)))
  others = targets.area_for(whole.tally) - guests
  given = 0.9 * scheme.generosity * targets.margin * min(guests, others)
  var slicer = Slicer {
    skeleton: scheme.skeleton,
    targets,
    gift: given / max(guests, 1.0),
    levy: given / max(others, 1.0),
  }

  _ = try slicer.cut_strips(whole, strips)
  slicer.done
}

fn joined(strips: [List<Seat>]) -> List<Seat> { strips.flat_map(strip => strip) }

fn tally_of(seats: [Seat]) -> Tally {
  small = seats.count(it => it.helping == :small)
  Tally { small, large: seats.size - small }
}

// These two return how many portions they cut.
fn Slicer.cut_strips(edit self, region: Region, strips: [List<Seat>]) -> Int? {
  if strips.size == 1 { return @cut_across(region, strips[0], middle) }
  half = strips.size / 2
  share = @share(region, joined(strips), joined(strips[..half]).size)
  (before, after) =
    try @cut(region, @skeleton.angle(), share, tally_of(joined(strips[..half])), true)
  if @skeleton.is_fanned {
    @done.crookedness += 60.0 * (before.area / region.area - 0.5).abs()
      * F64(region.tally.total()).sqrt()
  }

  (try @cut_strips(before, strips[..half])) + try @cut_strips(after, strips[half..])
}

fn Slicer.cut_across(edit self, region: Region, seats: [Seat], last_hub: Point) -> Int? {
  if seats is [seat] {
    @done.steps.push(:serve(seat.helping))
    @done.portions.push((region.outline, seat))
    return 1
  }

  half = seats.size / 2
  share = @share(region, seats, half)
  hub = if @skeleton.is_fanned { region.outline.nearest_to(last_hub) } else { last_hub }
  angle = if @skeleton.is_fanned {
    spoke_angle(region, hub, share)
  } else {
    pi / 2.0 - @skeleton.angle()
  }

  (before, after) = try @cut(region, angle, share, tally_of(seats[..half]), false)
  (try @cut_across(before, seats[..half], hub)) + try @cut_across(after, seats[half..], hub)
}

// The area that's due to the first `count` of a region's seats.
fn Slicer.share(self, region: Region, seats: [Seat], count: Int) -> F64 {
  region.area * seats[..count].sum(it => @due(it)) / seats.sum(it => @due(it))
}

fn Slicer.due(self, seat: Seat) -> F64 {
  @targets.area_of(seat.helping) * if seat.guest is none { 1.0 - @levy } else { 1.0 + @gift }
}

fn Slicer.cut(
  edit self,
  region: Region,
  angle: F64,
  share: F64,
  tally: Tally,
  is_main: Bool,
) -> (Region, Region)? {
  line = if region.obstacles.is_empty() {
    settled(region.outline.line_for(heading(angle), share, region.area))
  } else {
    aim = Aim { angle, tally, cost: 0.0, extra: share - share_of(region, @targets, tally) }
    list = shortlist(region, :given(aim, is_main), @targets, 1, F64.infinity())
    option = try list.options.first()
    if option.cost > 0.0 { @done.crookedness += 1.5 + 2.0 * option.cost }
    option.line
  }

  @done.steps.push(:split(line, is_main))
  region.split(line, tally)
}

// A cut's ends are rounded to tenths. If a square one were halfway between two, its ends could go
// different ways.
fn settled(line: Line) -> Line { Line { ..line, offset: (line.offset * 50.0).round() / 50.0 } }
