// Follows a plan's cuts by marks, as whoever has the card will, and tells whether a mark will do.
// The two searches choose the marks: measuring.stet the fine ones, and rounding_off.stet the round.
import ../rules/figures { Figures, Measure, is_alike, room_for }
import ../rules/geometry { Halves, Line, Point, Polygon }
import ../rules/layout { Layout, NearLine, Pattern, Step }
import ../rules/marks { Mark, Ruler }
import ../rules/order { Helping }
import ../rules/patch { Patch }
import ../rules/plan { Plan }
import ../rules/tenths { cut_between }
import ../rules/units { Unit }
import ./cut_tree { Branch, Fork }

// A plan's card, before it has any figures. `whole` is the cake's outline. The patches are its
// solids, with the room that a plain figure leaves them and with the room that a tight one does.
pub data BlankCard {
  plan: read Plan,
  pattern: Pattern,
  ruler: Ruler,
  whole: Polygon,
  plain_patches: List<Patch>,
  tight_patches: List<Patch>,
}

pub fn BlankCard.of(plan: Plan, unit: Unit, pattern: Pattern) -> BlankCard {
  claim identical(result.plan, plan) and result.ruler.unit == unit

  (cake, solids) = (plan.job.cake, plan.job.solids)
  BlankCard {
    plan,
    pattern,
    ruler: Ruler { cake, unit },
    whole: cake.outline(),
    plain_patches: solids.map(it => Patch.of(it.footprint, room: room_for(false))),
    tight_patches: solids.map(it => Patch.of(it.footprint, room: room_for(true))),
  }
}

// A piece of the cake, as the marks so far have left it. `strip` is the one that it's in, once the
// main cuts are made. `late` has the cuts round it that the card puts after its spokes.
pub data Workpiece {
  outline: read Polygon,
  strip: read Polygon? = none,
  late: List<Line> = [],
  is_whole: Bool = false,
}

pub fn BlankCard.uncut(self) -> Workpiece { Workpiece { outline: @whole, is_whole: true } }

// The measures for a piece's cuts, and the steps that they give.
pub data Measured { measures: List<Measure>, steps: List<Step> }

// Marks can leave a marked portion with under a third of its size, which doesn't count as one.
pub fn BlankCard.serve(self, helping: Helping, piece: Workpiece) -> Measured? {
  intended = @plan.job.order.intended_area(helping, @ruler.cake.area())
  if 3.0 * piece.outline.area().round() < intended { return none }
  Measured { measures: [], steps: [:serve(helping)] }
}

// Returns none if what was found for the whole cake breaks a rule.
pub fn BlankCard.figures(self, take found: Measured) -> Figures? {
  claim if result is some(figures) {
    identical(figures.plan, @plan) and figures.unit == @ruler.unit
  }

  Measured { measures, steps } = take found
  Figures.check(@plan, @ruler.unit, measures, Layout { pattern: @pattern, steps })
}

// One of the plan's cuts, which is next to be made in a piece. `aim` is what its planned line would
// leave, and `strip` is what its mark is read across.
pub data NextCut {
  card: read BlankCard,
  fork: read Fork,
  piece: read Workpiece,
  aim: Halves,
  strip: read Polygon,
  makes_strips: Bool,
}

// Returns none if the planned line misses the piece, or would make strips within a strip.
pub fn BlankCard.next_cut(self, fork: Fork, piece: Workpiece) -> NextCut? {
  makes_strips = fork.is_main and @pattern.style == :rows
  if makes_strips and piece.strip is not none { return none }
  NextCut {
    card: self,
    fork,
    piece,
    aim: try piece.outline.split(fork.line),
    strip: if makes_strips { @whole } else { piece.strip else piece.outline },
    makes_strips,
  }
}

// Where a mark puts the knife. Its line faces the same way as the planned one.
pub data Knife { mark: Mark, from: Point, to: Point, line: NearLine }

pub fn NextCut.knife_at(self, mark: Mark) -> Knife? {
  (from, to) = try @card.ruler.ends(mark, @strip)
  normal = Point { x: from.y - to.y, y: to.x - from.x } / from.distance_to(to)
  turned = if normal.dot(@fork.line.normal) < 0.0 { -normal } else { normal }
  Knife { mark, from, to, line: try NearLine.of(Line { normal: turned, offset: turned.dot(from) }) }
}

// Whether the mark gives the cut between the halves, and keeps clear of the solids.
pub fn NextCut.will_do(self, knife: Knife, halves: Halves, is_tight: Bool) -> Bool {
  // A slant that runs into its neighbor doesn't reach across the strip.
  if knife.mark is :across(_, _, _)
      and knife.from.distance_to(knife.to) > halves.from.distance_to(halves.to) + 0.01 {
    return false
  }

  // A spoke can't end at a cut that hasn't been made yet.
  if knife.mark is :spoke(_)
      and @piece.late.any(
        line => [halves.from, halves.to].any(end => line.height_of(end).abs() < 0.01)
      ) {
    return false
  }

  asked = cut_between(knife.from, knife.to) else return false
  made = cut_between(halves.from, halves.to) else return false
  room = room_for(is_tight)
  patches = if is_tight { @card.tight_patches } else { @card.plain_patches }
  is_alike(asked, made)
    and @card.plan.job.solids.all(
      it => asked.is_clear_of(it.footprint, room: room)
        and made.is_clear_of(it.footprint, room: room)
    )
    and patches.all(
      it => truly_misses(knife.from, knife.to, it) and truly_misses(halves.from, halves.to, it)
    )
}

// `is_clear_of` is asked about ends that are rounded, so this measures from the true ones. Two
// shapes that don't overlap are nearest at a corner of one of them.
fn truly_misses(from: Point, to: Point, patch: Patch) -> Bool {
  (right, front) = (patch.half_width, patch.half_depth)
  reach = patch.radius + 0.001

  // Most solids are nowhere near the cut's line.
  aside = (patch.center - from).cross(to - from).abs() / from.distance_to(to)
  if aside > right + front + reach { return true }
  offsets = [(-right, -front), (right, -front), (right, front), (-right, front)]
  core = Polygon { corners: offsets.map(((x, y)) => patch.center + Point { x, y }) }
  cut = Polygon { corners: [from, to] }
  core.corners.all(corner => cut.nearest_to(corner).distance_to(corner) > reach)
    and cut.corners.all(end => core.nearest_to(end).distance_to(end) > reach)
}

// Makes the cut, and has `follow` deal with each half. Returns none if it can't.
pub fn NextCut.make(
  self,
  knife: Knife,
  halves: Halves,
  is_tight: Bool,
  follow: fn(Branch, Workpiece) -> Measured?,
) -> Measured? {
  strip: read Polygon? = if @makes_strips { none } else { @strip }
  var late = @piece.late
  if knife.mark is not :spoke(_) and not @piece.is_whole { late.push(knife.line) }
  before = try follow(@fork.before, Workpiece { outline: halves.before, strip, late })
  after = try follow(@fork.after, Workpiece { outline: halves.after, strip, late })

  // Among the measures a cut comes between its halves, and among the steps it comes first.
  var measures = take before.measures
  measures.push(Measure { mark: knife.mark, strip: @strip, is_tight })
  measures.append(take after.measures)
  var steps: List<Step> = [:split(knife.line, @fork.is_main)]
  steps.append(take before.steps)
  steps.append(take after.steps)
  Measured { measures, steps }
}
