// Finds the place for a guest's topping within a portion, and judges how the places look together.
import ../rules/cake { Cake }
import ../rules/clearance { guest_room }
import ../rules/cover { full_cover }
import ../rules/decoration { Decoration }
import ../rules/design { Design }
import ../rules/geometry { Line, Point, Polygon, middle }
import ../rules/order { Helping }
import ../rules/patch { Patch }
import ../rules/tenths { in_millimeters }
import ./fitting { inside }

// The extra allows for rounding the ends of a cut.
pub const cut_room = in_millimeters(guest_room) + 0.08

// A topping would rather be this far from any other decoration.
const elbow_room = 4.0

// `id` is the decoration's index. Toppings that look the same have the same `look`. `pin` is
// where it has to stay, if it's pinned.
pub data Guest { id: Int, radius: F64, helping: Helping, look: Int, pin: Point? = none }

// A guest's topping, at its place.
pub data Placed { guest: Guest, at: Point }

// A design as the arranger sees it. It leaves out where the `guests` are now, so that arranging
// again gives the same answer. `covered` is the ground under all that stays put.
pub type Setting {
  pub readonly cake: Cake,
  pub readonly guests: List<Guest>,
  pub readonly pinned: List<Placed>,
  covered: List<Patch>,
}

pub fn Setting.of(design: Design) -> Setting {
  var setting = Setting { cake: design.cake, guests: [], pinned: [], covered: [] }
  for id, decoration in design.decorations {
    if not decoration.is_movable() { setting.covered += full_cover(decoration) }
    helping = decoration.promised() else continue
    look = design.decorations.find_where(it => looks_like(it, decoration)) else id
    guest = Guest { id, radius: in_millimeters(decoration.footprint().radius), helping, look }
    if decoration.is_movable() {
      setting.guests.push(guest)
    } else {
      setting.pinned.push(Placed {
        guest: Guest { ..guest, pin: decoration.center() },
        at: decoration.center(),
      })
    }
  }

  setting
}

fn looks_like(a: Decoration, b: Decoration) -> Bool {
  a.item is :topping(one)
    and b.item is :topping(other)
    and (one.kind, one.size, a.color) == (other.kind, other.size, b.color)
}

// How well a topping sits at a point, which is in whole millimeters. `shortfall` is the room that
// it lacks, and `cost` grows as it leaves the middle of its portion or crowds a decoration.
pub data Fit { at: Point, shortfall: F64, cost: F64 }

fn Fit.is_better_than(self, other: Fit) -> Bool {
  @shortfall < other.shortfall or (@shortfall == other.shortfall and @cost < other.cost)
}

// One portion, as a place for a topping of this radius.
pub type Berth {
  cake: Cake,
  radius: F64,
  outline: Polygon,
  sides: List<Line>,
  centroid: Point,
  width: F64,
  covered: List<Patch>,
}

pub fn Setting.berth(self, outline: Polygon, radius: F64) -> Berth {
  centroid = outline.centroid()
  var sides = List<Line>(), reach = 0.0
  for i, corner in outline.corners {
    reach = max(reach, corner.distance_to(centroid))
    sides.push(outline.side(i) else continue)
  }

  covered = @covered.filter(it => it.distance_to(centroid) < reach)
  Berth { cake: @cake, radius, outline, sides, centroid, width: outline.area().sqrt(), covered }
}

pub fn Berth.fit_at(self, point: Point) -> Fit {
  at = Point { x: point.x.round(), y: point.y.round() }
  var depth = F64.infinity(), gap = elbow_room
  if @cake is :round(diameter) { depth = F64(diameter) / 2.0 - at.length() }
  for side in @sides { depth = min(depth, -side.height_of(at)) }
  for patch in @covered { gap = min(gap, patch.distance_to(at) - @radius) }
  Fit {
    at,
    shortfall: max(0.0, max(@radius + cut_room - depth, 0.001 - gap)),
    cost: 10.0 * at.distance_to(@centroid) / @width + 0.5 * (elbow_room - max(gap, 0.0)),
  }
}

// The best place that it finds, which has a shortfall if there's no room.
pub fn Berth.best_fit(self) -> Fit {
  central = @fit_at(@centroid)
  if central.shortfall == 0.0 and central.cost * @width < 10.0 { return central }
  room = inside(@outline, @outline, _ => @radius + cut_room) else return central
  start = if room.holds(@centroid) { @centroid } else { room.nearest_to(@centroid) }
  var best = @improved(@fit_at(start), 1.0)
  if best.shortfall == 0.0 and @covered.is_empty() { return best }

  // A decoration may be in the way, so it looks all over the portion.
  (left, right) = room.span(Point { x: 1.0, y: 0.0 })
  (back, front) = room.span(Point { x: 0.0, y: 1.0 })
  for i in 0..=6 {
    for j in 0..=6 {
      fit = @fit_at(Point {
        x: left + (right - left) * F64(i) / 6.0,
        y: back + (front - back) * F64(j) / 6.0,
      })

      if fit.is_better_than(best) { best = fit }
    }
  }

  @improved(best, (max(right - left, front - back) / 12.0).ceil())
}

// Goes on to a better neighbor for as long as there is one, in steps that get shorter.
fn Berth.improved(self, start: Fit, first_step: F64) -> Fit {
  var best = start, step = first_step
  while step >= 1.0 {
    from = best.at
    for x in [0.0, -step, step] {
      for y in [0.0, -step, step] {
        fit = @fit_at(from + Point { x, y })
        if fit.is_better_than(best) { best = fit }
      }
    }

    if best.at == from { step = (step / 2.0).floor() }
  }

  best
}

// How far the toppings are from looking designed, together with the pinned ones. They should be
// spread out and balanced, and left should mirror right. It's a bonus if front mirrors back.
pub fn Setting.untidiness(self, placed: [Placed]) -> F64 {
  all = @pinned + placed
  if all.is_empty() { return 0.0 }
  share = F64(@cake.area()) / F64(all.size)
  var cost = 0.0, sum = middle
  for i, one in all {
    var across = F64.infinity(), down = F64.infinity(), is_matched = false
    for j, other in all {
      (dx, dy) = (one.at.x - other.at.x, one.at.y - other.at.y)
      (sx, sy) = (one.at.x + other.at.x, one.at.y + other.at.y)
      if j < i { cost += 1.5 * share / (dx * dx + dy * dy + 100.0) }
      down = min(down, dx * dx + sy * sy)
      if sx * sx + dy * dy < across {
        (across, is_matched) = (sx * sx + dy * dy, one.guest.look == other.guest.look)
      }
    }

    cost += 4.0 * mismatch(across) + mismatch(down) + if is_matched { 0.0 } else { 0.4 }
    sum += one.at
  }

  cost + 1.5 * sum.length() / share.sqrt()
}

// Whether a topping is much nearer to another than it would be if they were spread evenly.
pub fn Setting.is_crowded(self, placed: [Placed]) -> Bool {
  all = @pinned + placed
  least = 0.6 * (F64(@cake.area()) / F64(all.size)).sqrt()
  placed.any(one => all.count(other => one.at.distance_to(other.at) < least) > 1)
}

// From 0 to 1, by the square of the distance from a topping's image to the nearest topping.
fn mismatch(square: F64) -> F64 {
  if square <= 2.0 { 0.0 } else { 0.5 + min(square.sqrt(), 20.0) / 40.0 }
}
