// A cutting plan that keeps the rules. The page shows no other kind, and only this file can make
// one, so a search can propose whatever it likes.
import ./clearance { Room, knife_room, misses }
import ./geometry { Point, Polygon }
import ./job { Job, Solid }
import ./layout { Carving, Layout, Piece, Stroke, leaves }
import ./order { Area, Helping, strays }
import ./tenths { point_of }

pub data Portion {
  outline: Polygon,
  helping: Helping,
  area: Area,
  percent_off: Int,
  is_marked: Bool,
}

// `room` is the knife's, except in a plan that comes of following a card's figures.
pub type Plan {
  pub readonly job: Job,
  pub readonly room: Room,
  pub readonly layout: Layout,
  pub readonly strokes: List<Stroke>,
  pub readonly portions: List<Portion>,
}
  // There are exactly as many portions of each size as were ordered, and each cut adds one.
  claim @portions.count(portion => portion.helping == :small) == @job.order.small
  claim @portions.count(portion => portion.helping == :large) == @job.order.large
  claim @portions.size == @strokes.size + 1
  // The portions are the pieces that the cuts leave, and each has its own piece's area.
  claim leaves(@job.cake.outline(), @strokes, @portions.map(piece_of))
  claim every portion in @portions { portion.area == area_of(portion.outline) }
  // None of the cake is lost or served twice, apart from rounding each area.
  claim 2 * (@portions.sum(portion => Int(portion.area)) - @job.cake.area()).abs()
    <= @portions.size + 2
  // No cut passes through a solid decoration.
  claim every stroke in @strokes {
    every solid in @job.solids { misses(stroke.cut, solid.footprint, @room) }
  }
  // A portion is marked if it strays by more than the margin, and not otherwise.
  claim every portion in @portions {
    portion.is_marked == strays(@job.order, portion.helping, portion.area, @job.cake.area())
  }
  claim every portion in @portions {
    portion.percent_off == @job.order.percent_off(portion.helping, portion.area, @job.cake.area())
  }
  // The count is never made up with crumbs.
  claim every portion in @portions { not is_crumb(@job, portion) }

spec fn piece_of(portion: Portion) -> Piece {
  Piece { outline: portion.outline, helping: portion.helping }
}

fn area_of(outline: Polygon) -> Area { outline.area().round().to_int_clamped(0, 1_000_000) }

// Less than a third of what was ordered isn't a portion at all.
fn is_crumb(job: Job, portion: Portion) -> Bool {
  due = job.cake.area() * job.order.shares(portion.helping)
  3 * portion.area * job.order.total_shares() < due
}

// Follows a layout on the job's cake. Returns none if that breaks a rule.
pub fn Plan.check(job: Job, layout: Layout, room: Room = knife_room) -> Plan? {
  claim if result is some(plan) {
    plan.job == job and plan.room == room and identical(plan.layout, layout)
  }

  // Nothing is refused without a reason.
  claim if layout.carve(job.cake.outline()) is some(carving) and is_sound(job, carving, room) {
    result is not none
  }

  carving = try layout.carve(job.cake.outline())
  portions = carving.pieces.map(piece => weigh(job, piece))

  // Weighing keeps each piece, so the portions count and add up as the pieces do.
  prove identical(portions.map(piece_of), carving.pieces)
  prove portions.sum(portion => Int(portion.area))
    == carving.pieces.sum(piece => Int(area_of(piece.outline)))
  prove portions.count(portion => portion.helping == :small)
    == carving.pieces.count(piece => piece.helping == :small)
  prove portions.count(portion => portion.helping == :large)
    == carving.pieces.count(piece => piece.helping == :large)

  if portions.count(portion => portion.helping == :small) != job.order.small { return none }
  if portions.count(portion => portion.helping == :large) != job.order.large { return none }
  served = portions.sum(portion => Int(portion.area))
  if 2 * (served - job.cake.area()).abs() > portions.size + 2 { return none }
  if portions.any(portion => is_crumb(job, portion)) { return none }
  for stroke in carving.strokes {
    if not job.solids.all(solid => stroke.cut.is_clear_of(solid.footprint, room: room)) {
      return none
    }
  }

  Plan { job, room, layout, strokes: carving.strokes, portions }
}

spec fn is_sound(job: Job, carving: Carving, room: Room) -> Bool {
  (pieces, order, cake) = (carving.pieces, job.order, job.cake.area())
  has_no_crumbs = every piece in pieces {
    3 * area_of(piece.outline) * order.total_shares() >= cake * order.shares(piece.helping)
  }

  is_clear = every stroke in carving.strokes {
    every solid in job.solids { stroke.cut.is_clear_of(solid.footprint, room: room) }
  }

  pieces.count(piece => piece.helping == :small) == order.small
    and pieces.count(piece => piece.helping == :large) == order.large
    and 2 * (pieces.sum(piece => Int(area_of(piece.outline))) - cake).abs() <= pieces.size + 2
    and has_no_crumbs
    and is_clear
}

fn weigh(job: Job, piece: Piece) -> Portion {
  claim identical(piece_of(result), piece) and result.area == area_of(piece.outline)
  claim result.is_marked == strays(job.order, result.helping, result.area, job.cake.area())
  claim result.percent_off == job.order.percent_off(result.helping, result.area, job.cake.area())

  area = area_of(piece.outline)
  percent_off = job.order.percent_off(piece.helping, area, job.cake.area())
  is_marked = percent_off.abs() > job.order.margin
  Portion { outline: piece.outline, helping: piece.helping, area, percent_off, is_marked }
}

// Whether a portion is within the margin, or else no further out than another way of cutting it.
pub fn Portion.is_as_fair_as(self, other: Portion, job: Job) -> Bool {
  (due, shares) = (job.cake.area() * job.order.shares(@helping), job.order.total_shares())
  not @is_marked or (@area * shares - due).abs() <= (other.area * shares - due).abs()
}

// The index of the portion that a point is on.
pub fn Plan.portion_at(self, point: Point) -> Size? {
  @portions.find_where(portion => portion.outline.holds(point))
}

// The index of the portion that a decoration is on.
pub fn Plan.portion_under(self, solid: Solid) -> Size? {
  @portion_at(point_of(solid.footprint.center))
}

// The same, by the decoration's id. It's none for one that isn't solid.
pub fn Plan.portion_with(self, id: Int) -> Size? {
  @portion_under(try @job.solids.first_where(solid => solid.id == id))
}

// Whether a decoration is on a portion of the size that its guest was promised, with no other
// guest's decoration.
pub fn Plan.keeps_promise(self, solid: Solid) -> Bool {
  helping = solid.promised else return true
  portion = @portions[@portion_under(solid) else return false]
  guests = @job.solids.count(
    other => other.promised is not none and portion.outline.holds(point_of(other.footprint.center))
  )
  portion.helping == helping and guests == 1
}

pub fn Plan.marked_count(self) -> Int { @portions.count(portion => portion.is_marked) }

pub fn Plan.broken_promises(self) -> List<Solid> {
  @job.solids.filter(solid => not @keeps_promise(solid))
}

pub fn Plan.fault_count(self) -> Int { @marked_count() + @broken_promises().size }
