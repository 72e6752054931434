// Chooses the figures for a plan's card. Each is the nearest on an ordinary ruler, or else it's
// rounded away from a decoration, or else it's finer. It's finer too where rounding would take a
// portion past the margin. Nothing here is trusted: what it finds has to pass `Figures.check`.
import ../rules/clearance { Footprint, knife_room }
import ../rules/figures { Figures, Measure, is_alike }
import ../rules/geometry { Halves, Line, Point, Polygon, middle }
import ../rules/job { cut_between, point_of }
import ../rules/layout { Layout, NearLine, Pattern, Step }
import ../rules/marks { Mark, Ruler }
import ../rules/plan { Plan }
import ../rules/units { Unit }
import ./rounding { Form, marks_near }

const finest = 3
const most_rounds = 8

// Returns none if even the finest figures would bring the knife too near to a decoration.
pub fn figures_for(plan: Plan, unit: Unit) -> Figures? {
  claim if result is some(figures) { identical(figures.plan, plan) and figures.unit == unit }

  // A layout from a file may say that it's in strips when it isn't.
  refine(plan, unit, plan.layout.pattern) else refine(plan, unit, :freehand)
}

// Makes the figures finer round each portion that they spoil, for as long as that can help.
fn refine(plan: Plan, unit: Unit, pattern: Pattern) -> Figures? {
  claim if result is some(figures) { identical(figures.plan, plan) and figures.unit == unit }

  var needs = plan.portions.map(portion => Need { outline: portion.outline })
  var best: Figures? = none
  for _ in 0..most_rounds {
    found = attempt(plan, unit, pattern, needs)
    spoiled = found?.spoiled() else List.filled_by(needs.size, i => i)
    if found is some(figures) and spoiled.size < (best?.spoiled().size else Int.max_value()) {
      best = figures
    }

    if spoiled.all(i => needs[i].fineness == finest) { break }
    for i in spoiled { needs[i].fineness = min(finest, needs[i].fineness + 1) }
  }

  best
}

// How fine the figures have to be for the cuts along a portion's sides.
data Need { outline: Polygon, fineness: Int = 0 }

fn Need.is_along(self, line: Line) -> Bool {
  ends = @outline.corners.filter(corner => line.height_of(corner).abs() < 0.001)
  ends.any(end => end.distance_to(ends[0]) > 1.0)
}

fn attempt(plan: Plan, unit: Unit, pattern: Pattern, needs: [Need]) -> Figures? {
  ruler = Ruler { cake: plan.job.cake, unit }
  solids = plan.job.solids.map(solid => solid.footprint)
  var draft = Draft {
    ruler,
    pattern,
    solids,
    needs: needs.filter(it => it.fineness > 0),
    whole: ruler.cake.outline(),
  }

  _ = try draft.follow(plan.layout.steps, draft.whole, none)
  Figures.check(plan, unit, draft.measures, Layout { pattern, steps: draft.steps })
}

// `steps` has the lines that the measures give. `late` has the cuts round the present piece that
// the card puts after its spokes.
data Draft {
  ruler: Ruler,
  pattern: Pattern,
  solids: List<Footprint>,
  needs: List<Need>,
  whole: Polygon,
  measures: List<Measure> = [],
  steps: List<Step> = [],
  late: List<Line> = [],
}

// Deals with one piece, as the earlier figures have left it, and returns how many of the steps that
// took. `strip` is the one that the piece is in, once the main cuts are made.
fn Draft.follow(edit self, steps: [Step], piece: Polygon, strip: Polygon?) -> Int? {
  :split(planned, is_main) = steps[0] else {
    @steps.push(steps[0])
    return 1
  }

  makes_strips = is_main and @pattern.style == :rows
  if makes_strips and strip is not none { return none }
  frame = if makes_strips { copy @whole } else { strip else piece }
  (mark, line, halves) = try @choose(planned, @form_of(planned, is_main), piece, frame)
  inner = if makes_strips { none } else { some(copy frame) }
  late_count = @late.size
  if mark is not :spoke(_) and not @steps.is_empty() { @late.push(line) }
  @steps.push(:split(line, is_main))
  used = 1 + try @follow(steps[1..], halves.before, inner)
  @measures.push(Measure { mark, strip: frame })
  rest = try @follow(steps[used..], halves.after, inner)
  @late.truncate(late_count)
  used + rest
}

// The plainest form for a cut. If that won't do, it can still be given by its two ends.
fn Draft.form_of(self, planned: Line, is_main: Bool) -> Form {
  match @pattern {
    :rows => :across(if is_main { :back } else { :left })
    :columns => :across(if is_main { :left } else { :back })
    :wedges if not @steps.is_empty() and planned.height_of(middle).abs() < 0.5 => :spoke
    else => :between
  }
}

fn Draft.choose(
  self,
  planned: Line,
  form: Form,
  piece: Polygon,
  strip: Polygon,
) -> (Mark, NearLine, Halves)? {
  aim = try piece.split(planned)
  (first, second) = form.in_order(aim.from, aim.to)
  coarsest =
    @needs.filter_map(it => if it.is_along(planned) { it.fineness } else { none }).max() else 0
  for tried in [form, :between] {
    for fineness in coarsest..=finest {
      for mark in marks_near(@ruler, tried, first, second, fineness) {
        (from, to) = @ruler.ends(mark, strip) else continue
        line = line_through(from, to, planned.normal) else continue
        if max(line.height_of(first).abs(), line.height_of(second).abs()) > 2.0 { continue }
        halves = piece.split(line) else continue
        if @will_do(mark, from, to, halves) { return (mark, line, halves) }
      }
    }
  }

  none
}

// Its normal is the one of the two that's on the side of `facing`.
fn line_through(from: Point, to: Point, facing: Point) -> NearLine? {
  normal = Point { x: from.y - to.y, y: to.x - from.x } / from.distance_to(to)
  turned = if normal.dot(facing) < 0.0 { -normal } else { normal }
  NearLine.of(Line { normal: turned, offset: turned.dot(from) })
}

// Whether a mark with these ends gives the cut between the halves, and keeps clear of the solids.
fn Draft.will_do(self, mark: Mark, from: Point, to: Point, halves: Halves) -> Bool {
  // A slant that runs into its neighbor doesn't reach across the strip.
  if mark is :across(_, _, _) and from.distance_to(to) > halves.from.distance_to(halves.to) + 0.01 {
    return false
  }

  // A spoke can't end at a cut that hasn't been made yet.
  if mark is :spoke(_)
      and @late.any(line => [halves.from, halves.to].any(end => line.height_of(end).abs() < 0.01)) {
    return false
  }

  asked = cut_between(from, to) else return false
  made = cut_between(halves.from, halves.to) else return false
  is_alike(asked, made) and @solids.all(solid => {
    asked.is_clear_of(solid)
      and made.is_clear_of(solid)
      and has_room(from, to, solid)
      and has_room(halves.from, halves.to, solid)
  })
}

// `is_clear_of` is asked about ends that are rounded, so this measures from the true ones. Two
// shapes that don't overlap are nearest at a corner of one of them.
fn has_room(from: Point, to: Point, solid: Footprint) -> Bool {
  (right, front) = (F64(solid.half_width) / 10.0, F64(solid.half_depth) / 10.0)
  offsets = [(-right, -front), (right, -front), (right, front), (-right, front)]
  core = Polygon { corners: offsets.map(((x, y)) => point_of(solid.center) + Point { x, y }) }
  cut = Polygon { corners: [from, to] }
  room = F64(solid.radius + knife_room) / 10.0 + 0.001
  core.corners.all(corner => cut.nearest_to(corner).distance_to(corner) > room)
    and cut.corners.all(end => core.nearest_to(end).distance_to(end) > room)
}
