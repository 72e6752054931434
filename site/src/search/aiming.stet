// Where a tidy cut would go if there were no decorations in the way.
import ../rules/geometry { Line, Point, heading, middle, pi }
import ./region { Region, Tally, Targets }

// How a region is to be divided. An angle is that of the cuts' normal.
pub type Division =
  | strips(count: Int, angle: F64)
  | strip(angle: F64)
  | wheel
  | fan(hub: Point)
  | anyhow
  | given(aim: Aim, is_main: Bool)

// One way to make a region's first cut, with the portions to leave before it. They get `extra` area
// beyond their share.
pub data Aim { angle: F64, tally: Tally, cost: F64, extra: F64 = 0.0 }

pub fn Division.is_main(self) -> Bool { self is :strips(_, _) | :wheel | :given(_, true) }

// How a part of the region is to be divided, once the first cut has been made.
pub fn Division.within(self, part: Region, is_before: Bool) -> Division {
  match self {
    :strips(count, angle) => in_strips(if is_before { count / 2 } else { count - count / 2 }, angle)
    :wheel => :fan(part.outline.nearest_to(middle))
    :fan(hub) => :fan(part.outline.nearest_to(hub))
    else => self
  }
}

// Rows have the angle π/2 and columns 0, and each is cut across at the other.
pub fn in_strips(count: Int, angle: F64) -> Division {
  if count == 1 { :strip(pi / 2.0 - angle) } else { :strips(count, angle) }
}

// The aims that are worth trying, cheapest first. Every one halves the region, or nearly, which
// spreads any error over many portions.
pub fn Division.aims(self, region: Region, targets: Targets) -> List<Aim> {
  halves = tallies_of(region, region.tally.total() / 2)
  aims = match self {
    :strips(count, angle) => strip_aims(region, targets, count, angle)
    :strip(angle) => halves.map(tally => aim(region, angle, tally))
    :wheel => wheel_aims(region, targets)
    :fan(hub) => halves.map(tally => {
      aim(region, spoke_angle(region, hub, share_of(region, targets, tally)), tally)
    })
    :anyhow => free_aims(region)
    :given(only, _) => [only]
  }

  aims.sorted_by(it => it.cost)
}

pub fn share_of(region: Region, targets: Targets, tally: Tally) -> F64 {
  region.area * targets.area_for(tally) / targets.area_for(region.tally)
}

// Each way to choose so many of a region's portions.
fn tallies_of(region: Region, count: Int) -> List<Tally> {
  var tallies = List<Tally>()
  for large in max(0, count - region.tally.small)..=min(count, region.tally.large) {
    tallies.push(Tally { small: count - large, large })
  }

  tallies
}

// The tallies that fill about this much of a region.
fn tallies_near(region: Region, targets: Targets, area: F64) -> List<Tally> {
  wanted = area * targets.area_for(region.tally) / region.area
  var tallies = List<Tally>()
  for large in 0..=region.tally.large {
    nearest = ((wanted - F64(large) * targets.large) / targets.small).round().to_int_clamped()
    for small in max(0, nearest - 1)..=min(region.tally.small, nearest + 1) {
      if 0 < small + large < region.tally.total() { tallies.push(Tally { small, large }) }
    }
  }

  tallies
}

// Portions of a size are easier to cut side by side, so there's a small cost for each large one
// that's passed over. Where guests are on the wrong side, the aim is tried later.
fn aim(region: Region, angle: F64, tally: Tally, cost: F64 = 0.0) -> Aim {
  passed_over = min(tally.small, region.tally.large - tally.large)
  Aim { angle, tally, cost: cost + 0.02 * F64(passed_over) }
}

// The strips should be equally wide, and each needs at least one portion.
fn strip_aims(region: Region, targets: Targets, count: Int, angle: F64) -> List<Aim> {
  normal = heading(angle)
  (low, high) = region.outline.span(normal)
  width = (high - low) / F64(count)
  (area, length) = region.outline.measure(Line { normal, offset: low + width * F64(count / 2) })
  tallies_near(region, targets, area)
    .filter(it => count / 2 <= it.total() <= region.tally.total() - (count - count / 2))
    .map(tally => {
      drift = (share_of(region, targets, tally) - area) / (length * width)
      aim(region, angle, tally, cost: 20.0 * drift * drift)
    })
}

// The first cut should pass near the middle, and would rather run from back to front.
fn wheel_aims(region: Region, targets: Targets) -> List<Aim> {
  var aims = List<Aim>()
  for tally in tallies_near(region, targets, region.area / 2.0) {
    drift = share_of(region, targets, tally) / region.area - 0.5
    for step in 0..24 {
      cost = 300.0 * drift * drift + if step == 0 { 0.0 } else { 0.1 }
      aims.push(aim(region, pi + F64(step) * pi / 12.0, tally, cost: cost))
    }
  }

  aims
}

// The angle of the cut from a hub on the region's edge that leaves `area` behind it, going
// clockwise. It adds up the triangles that the hub makes with each side.
pub fn spoke_angle(region: Region, hub: Point, area: F64) -> F64 {
  corners = region.outline.corners
  start = corners.find_where(corner => corner == first_corner(region, hub)) else 0
  var left = area
  for step in 0..corners.size {
    index = (start + step) % corners.size
    (from, to) = (corners[index] - hub, region.outline.after(index) - hub)
    triangle = from.cross(to) / 2.0
    if triangle >= left {
      return (from + (to - from) * (left / triangle)).angle() + pi / 2.0
    }

    left -= triangle
  }

  panic("a part of a region is larger than the region")
}

// The corner that comes next after a point on the region's edge.
fn first_corner(region: Region, hub: Point) -> Point {
  var best = region.outline.corners[0], least_detour = F64.infinity()
  for i, corner in region.outline.corners {
    next = region.outline.after(i)
    detour = corner.distance_to(hub) + hub.distance_to(next) - corner.distance_to(next)
    if detour < least_detour { (best, least_detour) = (next, detour) }
  }

  best
}

// Cutting across the region's longest way keeps its portions compact. An uneven split is a last
// resort, for getting round a cluster of decorations.
fn free_aims(region: Region) -> List<Aim> {
  var aims = List<Aim>()
  total = region.tally.total()
  for count in Set.of([total / 2, max(1, total / 3), 1]) {
    for step in 0..12 {
      angle = F64(step) * pi / 6.0
      (low, high) = region.outline.span(heading(angle))
      cost = region.area / ((high - low) * (high - low)) + if count < total / 2 { 0.5 } else { 0.0 }
      for tally in tallies_of(region, count) { aims.push(aim(region, angle, tally, cost: cost)) }
    }
  }

  aims
}
