// Chooses the figures for a plan's card. Each is the nearest on an ordinary ruler, or else it's
// rounded away from a decoration, or else it's tight. Later passes can then make them rounder.
// Nothing here is trusted: what it finds has to pass `Figures.check`.
import ../rules/clearance { Footprint, Room }
import ../rules/figures { Figures, Measure, has_no_worse_note, is_alike, room_for }
import ../rules/geometry { Halves, Line, Point, Polygon, middle }
import ../rules/job { cut_between, point_of }
import ../rules/layout { Layout, NearLine, Pattern, Step }
import ../rules/marks { Mark, Ruler }
import ../rules/order { Helping, Order }
import ../rules/plan { Plan, Portion }
import ../rules/units { Unit }
import ./round_marks { round_marks, round_step }
import ./nearby_marks { Form, marks_near, marks_on_sides }

// How often a figure may be chosen again for the sake of later ones, on a card and for one cut.
const most_retries = 120
const most_retries_of_a_cut = 4

// Returns none if even tight figures can't be found.
pub fn figures_for(plan: Plan, unit: Unit) -> Figures? {
  claim if result is some(figures) { identical(figures.plan, plan) and figures.unit == unit }

  // A layout from a file may say that it's in strips when it isn't.
  attempt(plan, unit, plan.layout.pattern) else attempt(plan, unit, :freehand)
}

// The same card with round figures, wherever those keep the rules.
pub fn round_off(fine: Figures) -> Figures {
  // Its picture is the same, down to which cuts are dotted.
  claim identical(result.plan, fine.plan) and result.unit == fine.unit
  claim result.measures.size == fine.measures.size
  claim every i, measure in result.measures { measure.is_tight == fine.measures[i].is_tight }

  // It takes no portion past the margin, and leaves none that was past it further out.
  spec order = fine.plan.job.order
  spec cake = fine.plan.job.cake.area()
  claim every i, portion in result.as_cut.portions {
    was = fine.as_cut.portions[i]
    due = cake * order.shares(portion.helping)
    if portion.is_marked {
      was.is_marked
        and (portion.area * order.total_shares() - due).abs()
          <= (was.area * order.total_shares() - due).abs()
    }
  }

  // Whoever ticks the box never sees a new note, or a higher percentage.
  claim every note in result.notes() {
    any was in fine.notes() {
      was.index == note.index and (note.percent_off else 0).abs() <= (was.percent_off else 0).abs()
    }
  }

  round = roundest(fine)
  if round.measures.map(it => it.is_tight) != fine.measures.map(it => it.is_tight) { return fine }
  for i, portion in round.as_cut.portions {
    if not portion.is_as_fair_as(fine.as_cut.portions[i], fine.plan.job) { return fine }
  }

  proof has_no_worse_note(round, fine)
  round
}

// One round figure can make way for another, so this goes over the card until nothing changes. It
// can't go in circles, since the first cut whose mark a pass changes always gets a rounder one.
fn roundest(fine: Figures) -> Figures {
  claim identical(result.plan, fine.plan) and result.unit == fine.unit

  var best = copy fine
  loop {
    next = attempt(
      fine.plan,
      fine.unit,
      fine.as_cut.layout.pattern,
      earlier: best.measures,
      fine: fine.as_cut.portions,
    ) else return best
    if next.measures.map(it => it.mark) == best.measures.map(it => it.mark) { return best }
    best = next
  }
}

fn attempt(
  plan: Plan,
  unit: Unit,
  pattern: Pattern,
  earlier: [Measure] = [],
  fine: [Portion] = [],
) -> Figures? {
  claim if result is some(figures) { identical(figures.plan, plan) and figures.unit == unit }

  ruler = Ruler { cake: plan.job.cake, unit }
  solids = plan.job.solids.map(solid => solid.footprint)
  var draft = Draft { ruler, order: plan.job.order, pattern, solids, whole: ruler.cake.outline() }
  if not earlier.is_empty() {
    draft.earlier = earlier
    draft.fine = fine
    draft.setbacks = List.filled(earlier.size, 0)
    draft.landmarks = solids.map(solid => point_of(solid.center))
      + plan.portions.map(portion => portion.outline.centroid())
  }

  _ = try draft.follow(plan.layout.steps, draft.whole, none)
  Figures.check(plan, unit, draft.measures, Layout { pattern, steps: draft.steps })
}

// `steps` has the lines that the measures give. `late` has the cuts round the present piece that
// the card puts after its spokes. `stuck` has the ends of the cuts that got no figure, and the
// corners of the pieces that came out too small. In a pass that rounds off, `earlier` has the last
// pass's measures and `fine` has the first one's portions. `on_trial` counts the cuts round the
// present piece that have a new mark, and `setbacks` counts each cut's new marks that left a later
// cut or portion with no way. `landmarks` has the middles of the solids and of the picture's
// portions, which no cut may cross.
data Draft {
  ruler: Ruler,
  order: Order,
  pattern: Pattern,
  solids: List<Footprint>,
  whole: Polygon,
  measures: List<Measure> = [],
  steps: List<Step> = [],
  late: List<Line> = [],
  stuck: List<Point> = [],
  retries: Int = 0,
  earlier: List<Measure> = [],
  fine: List<Portion> = [],
  on_trial: Int = 0,
  setbacks: List<Int> = [],
  landmarks: List<Point> = [],
}

// Deals with one piece, as the earlier figures have left it, and returns how many of the steps that
// took. `strip` is the one that the piece is in, once the main cuts are made.
fn Draft.follow(edit self, steps: [Step], piece: Polygon, strip: Polygon?) -> Int? {
  match steps[0] {
    :serve(helping) => @serve(helping, piece)
    :split(planned, is_main) => @split(planned, is_main, steps[1..], piece, strip)
  }
}

fn Draft.serve(edit self, helping: Helping, piece: Polygon) -> Int? {
  // Rounding can take a marked portion under a third of its size, which doesn't count as one.
  if 3.0 * piece.area().round() < @order.intended_area(helping, @ruler.cake.area()) {
    @stuck += piece.corners
    return none
  }

  @steps.push(:serve(helping))
  1
}

fn Draft.split(
  edit self,
  planned: Line,
  is_main: Bool,
  later: [Step],
  piece: Polygon,
  strip: Polygon?,
) -> Int? {
  makes_strips = is_main and @pattern.style == :rows
  if makes_strips and strip is not none { return none }
  frame = if makes_strips { copy @whole } else { strip else piece }
  inner = if makes_strips { none } else { some(copy frame) }
  aim = try piece.split(planned)
  if not @earlier.is_empty() {
    return @split_roundly(planned, is_main, later, aim, piece, frame, inner)
  }

  form = @form_of(planned, is_main)
  var shunned = List<Point>()
  while @choose(planned, aim, form, piece, frame, shunned) is some((measure, line, halves)) {
    if @make(measure, line, is_main, later, halves, inner) is some(used) { return used }

    // A later cut that meets this one at a narrow angle may have no point of the ruler to end at.
    // So if the trouble is at a point on this cut, it gets a figure that keeps off that point.
    if @retries == most_retries or shunned.size == most_retries_of_a_cut { return none }
    shunned.push(try @stuck.last_where(end => line.height_of(end).abs() < 0.01))
    @retries += 1
  }

  @stuck += [aim.from, aim.to]
  none
}

// Gives a cut the roundest mark that will do. It's of the same kind as before, and tight if it was.
fn Draft.split_roundly(
  edit self,
  planned: Line,
  is_main: Bool,
  later: [Step],
  aim: Halves,
  piece: Polygon,
  frame: Polygon,
  inner: Polygon?,
) -> Int? {
  first_cuts = cuts_in_first_half(later)
  index = @measures.size + first_cuts
  end = index + 2 + cuts_in_first_half(later[2 * first_cuts + 1..])
  Measure { mark: earlier, is_tight, .. } = copy @earlier[index]
  marks: List<Mark> = if @is_spent(index) { [earlier] } else { round_marks(@ruler, earlier, aim) }
  for mark in marks {
    is_new = mark != earlier
    if is_new and @is_spent(index) { continue }
    (from, to) = @ruler.ends(mark, frame) else continue
    line = line_through(from, to, planned.normal) else continue
    halves = piece.split(line) else continue
    is_fair = @may_be_fair(halves.before, @fine[@measures.size..index + 1])
      and @may_be_fair(halves.after, @fine[index + 1..end])
    if is_new and (not is_fair or @leaves_picture(mark, line, halves, planned, piece)) { continue }
    if not is_fair { return none }
    if not @will_do(mark, from, to, halves, room_for(is_tight)) { continue }
    measure = Measure { mark, strip: copy frame, is_tight }
    @on_trial += Int(is_new)
    used = @make(measure, line, is_main, later, halves, inner)
    @on_trial -= Int(is_new)

    // The later cuts once had figures to suit the earlier mark, so if that fails, it's a cut before
    // this one that has to give way. At worst, they all go back to their earlier marks.
    if used is not none or not is_new { return used }
    @setbacks[index] += 1
  }

  none
}

// A cut gets only a few tries to suit another's new mark, or the search would take too long. With
// none on trial, it tries all of its own.
fn Draft.is_spent(self, index: Int) -> Bool {
  @on_trial > 0 and @setbacks[index] >= most_retries_of_a_cut
}

// Whether a piece has the area for these portions, with each within the margin or else no further
// out than it is. Areas are rounded, so each cut that's still to come gets 1 mm² of slack.
fn Draft.may_be_fair(self, piece: Polygon, portions: [Portion]) -> Bool {
  shares = @order.total_shares()
  var excess = piece.area().round().to_int_clamped() * shares, leeway = (portions.size - 1) * shares
  for portion in portions {
    due = @ruler.cake.area() * @order.shares(portion.helping)
    excess -= due
    leeway += max(due * @order.margin / 100, (portion.area * shares - due).abs())
  }

  excess.abs() <= leeway
}

// Whether a cut is more than a round step from the planned one, as it can be where it grazes the
// rim, or has a landmark on the wrong side.
fn Draft.leaves_picture(
  self,
  mark: Mark,
  line: Line,
  halves: Halves,
  planned: Line,
  piece: Polygon,
) -> Bool {
  [halves.from, halves.to].any(end => planned.height_of(end).abs() > round_step(@ruler, mark))
    or @landmarks.any(it => line.height_of(it) * planned.height_of(it) < 0.0 and piece.holds(it))
}

// Among the measures, a cut comes after those of its first half. That half's steps end once they've
// served one more piece than they've made cuts.
fn cuts_in_first_half(later: [Step]) -> Int {
  var cuts = 0, served = 0
  while served <= cuts {
    if later[cuts + served] is :serve(_) { served += 1 } else { cuts += 1 }
  }

  cuts
}

// Makes a cut and deals with its halves, or else takes it all back.
fn Draft.make(
  edit self,
  measure: Measure,
  line: NearLine,
  is_main: Bool,
  later: [Step],
  halves: Halves,
  strip: Polygon?,
) -> Int? {
  (step_count, measure_count, late_count) = (@steps.size, @measures.size, @late.size)
  if measure.mark is not :spoke(_) and not @steps.is_empty() { @late.push(line) }
  @steps.push(:split(line, is_main))
  used = @follow_halves(later, measure, halves, strip)
  @late.truncate(late_count)
  if used is some(count) { return 1 + count }
  @steps.truncate(step_count)
  @measures.truncate(measure_count)
  none
}

fn Draft.follow_halves(
  edit self,
  steps: [Step],
  measure: Measure,
  halves: Halves,
  strip: Polygon?,
) -> Int? {
  used = try @follow(steps, halves.before, strip)
  @measures.push(measure)
  used + try @follow(steps[used..], halves.after, strip)
}

// The plainest form for a cut. If that won't do, it can still be given by its two ends.
fn Draft.form_of(self, planned: Line, is_main: Bool) -> Form {
  match @pattern {
    :rows => :across(if is_main { :back } else { :left })
    :columns => :across(if is_main { :left } else { :back })
    :wedges if not @steps.is_empty() and planned.height_of(middle).abs() < 0.5 => :spoke
    else => :between
  }
}

// How far from a cut's ends to look for its mark, in the order that they're tried.
type Reach = nearest_ticks | next_ticks | along_sides

fn Draft.choose(
  self,
  planned: Line,
  aim: Halves,
  form: Form,
  piece: Polygon,
  strip: Polygon,
  shunned: [Point],
) -> (Measure, NearLine, Halves)? {
  (first, second) = form.in_order(aim.from, aim.to)
  for (tried, is_tight) in form.tries(first, second) {
    for reach in Reach.all {
      marks = match reach {
        :nearest_ticks => marks_near(@ruler, tried, first, second, 2)
        :next_ticks => marks_near(@ruler, tried, first, second, 4)
        :along_sides if tried == :between => marks_on_sides(@ruler, piece, planned, first, second)
        :along_sides => break
      }

      for mark in marks {
        (from, to) = @ruler.ends(mark, strip) else continue
        line = line_through(from, to, planned.normal) else continue
        if max(line.height_of(first).abs(), line.height_of(second).abs()) > 2.0 { continue }
        if shunned.any(point => line.height_of(point).abs() < 0.2) { continue }
        halves = piece.split(line) else continue
        if @will_do(mark, from, to, halves, room_for(is_tight)) {
          return (Measure { mark, strip, is_tight }, line, halves)
        }
      }
    }
  }

  none
}

// Its normal is the one of the two that's on the side of `facing`.
fn line_through(from: Point, to: Point, facing: Point) -> NearLine? {
  normal = Point { x: from.y - to.y, y: to.x - from.x } / from.distance_to(to)
  turned = if normal.dot(facing) < 0.0 { -normal } else { normal }
  NearLine.of(Line { normal: turned, offset: turned.dot(from) })
}

// Whether a mark with these ends gives the cut between the halves, and keeps clear of the solids.
fn Draft.will_do(self, mark: Mark, from: Point, to: Point, halves: Halves, room: Room) -> Bool {
  // A slant that runs into its neighbor doesn't reach across the strip.
  if mark is :across(_, _, _) and from.distance_to(to) > halves.from.distance_to(halves.to) + 0.01 {
    return false
  }

  // A spoke can't end at a cut that hasn't been made yet.
  if mark is :spoke(_)
      and @late.any(line => [halves.from, halves.to].any(end => line.height_of(end).abs() < 0.01)) {
    return false
  }

  asked = cut_between(from, to) else return false
  made = cut_between(halves.from, halves.to) else return false
  is_alike(asked, made) and @solids.all(solid => {
    asked.is_clear_of(solid, room: room)
      and made.is_clear_of(solid, room: room)
      and has_room(from, to, solid, room)
      and has_room(halves.from, halves.to, solid, room)
  })
}

// `is_clear_of` is asked about ends that are rounded, so this measures from the true ones. Two
// shapes that don't overlap are nearest at a corner of one of them.
fn has_room(from: Point, to: Point, solid: Footprint, room: Room) -> Bool {
  (right, front) = (F64(solid.half_width) / 10.0, F64(solid.half_depth) / 10.0)
  reach = F64(solid.radius + room) / 10.0 + 0.001

  // Most solids are nowhere near the cut's line.
  aside = (point_of(solid.center) - from).cross(to - from).abs() / from.distance_to(to)
  if aside > right + front + reach { return true }
  offsets = [(-right, -front), (right, -front), (right, front), (-right, front)]
  core = Polygon { corners: offsets.map(((x, y)) => point_of(solid.center) + Point { x, y }) }
  cut = Polygon { corners: [from, to] }
  core.corners.all(corner => cut.nearest_to(corner).distance_to(corner) > reach)
    and cut.corners.all(end => core.nearest_to(end).distance_to(end) > reach)
}
