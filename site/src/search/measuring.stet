// Chooses the fine figures for a plan's card. Each is the nearest on an ordinary ruler, or else
// it's rounded away from a decoration, or else it's tight. Nothing here is trusted: what it finds
// has to pass `Figures.check`.
import ../rules/figures { Figures }
import ../rules/geometry { Halves, Point, middle }
import ../rules/layout { Pattern }
import ../rules/plan { Plan }
import ../rules/units { Unit }
import ./cut_tree { Branch }
import ./drafting { BlankCard, Knife, Measured, NextCut, Workpiece }
import ./nearby_marks { Form, marks_near, marks_on_sides }

// How often a figure may be chosen again for the sake of later ones, on a card and for one cut.
const most_retries = 120
const most_retries_of_a_cut = 4

// Returns none if even tight figures can't be found.
pub fn figures_for(plan: Plan, unit: Unit) -> Figures? {
  claim if result is some(figures) { identical(figures.plan, plan) and figures.unit == unit }

  // A layout from a file may say that it's in strips when it isn't.
  figures_in(plan, unit, plan.layout.pattern) else figures_in(plan, unit, :freehand)
}

fn figures_in(plan: Plan, unit: Unit, pattern: Pattern) -> Figures? {
  claim if result is some(figures) { identical(figures.plan, plan) and figures.unit == unit }

  card = BlankCard.of(plan, unit, pattern)
  var measurer = Measurer { card }
  card.figures(try measurer.follow(Branch.of(plan), card.uncut()))
}

// `stuck` has the ends of the cuts that got no figure, and the corners of the pieces that came out
// too small.
data Measurer { card: read BlankCard, stuck: List<Point> = [], retries: Int = 0 }

fn Measurer.follow(edit self, branch: Branch, piece: Workpiece) -> Measured? {
  match branch.fate {
    :serve(helping) => {
      served = @card.serve(helping, piece)
      if served is none { @stuck += piece.outline.corners }
      served
    }
    :split(fork) => @split(try @card.next_cut(fork, piece))
  }
}

fn Measurer.split(edit self, cut: NextCut) -> Measured? {
  var shunned = List<Point>()
  while choose(cut, shunned) is some((knife, halves, is_tight)) {
    done = cut.make(knife, halves, is_tight, (branch, half) => @follow(branch, half))
    if done is not none { return done }

    // A later cut that meets this one at a narrow angle may have no point of the ruler to end at.
    // So if the trouble is at a point on this cut, it gets a figure that keeps off that point.
    if @retries == most_retries or shunned.size == most_retries_of_a_cut { return none }
    shunned.push(try @stuck.last_where(end => knife.line.height_of(end).abs() < 0.01))
    @retries += 1
  }

  @stuck += [cut.aim.from, cut.aim.to]
  none
}

// The plainest form for a cut. If that won't do, it can still be given by its two ends.
fn form_of(cut: NextCut) -> Form {
  match cut.card.pattern {
    :rows => :across(if cut.fork.is_main { :back } else { :left })
    :columns => :across(if cut.fork.is_main { :left } else { :back })
    :wedges if not cut.piece.is_whole and cut.fork.line.height_of(middle).abs() < 0.5 => :spoke
    else => :between
  }
}

// How far from a cut's ends to look for its mark, in the order that they're tried.
type Reach = nearest_ticks | next_ticks | along_sides

// The first mark that will do and keeps off the shunned points, what it leaves, and whether it's
// tight.
fn choose(cut: NextCut, shunned: [Point]) -> (Knife, Halves, Bool)? {
  (ruler, piece, plainest) = (cut.card.ruler, cut.piece.outline, form_of(cut))
  (first, second) = plainest.in_order(cut.aim.from, cut.aim.to)
  for (form, is_tight) in plainest.tries(first, second) {
    for reach in Reach.all {
      marks = match reach {
        :nearest_ticks => marks_near(ruler, form, first, second, 2)
        :next_ticks => marks_near(ruler, form, first, second, 4)
        :along_sides if form == :between =>
          marks_on_sides(ruler, piece, cut.fork.line, first, second)
        :along_sides => break
      }

      for mark in marks {
        knife = cut.knife_at(mark) else continue
        line = knife.line
        if max(line.height_of(first).abs(), line.height_of(second).abs()) > 2.0 { continue }
        if shunned.any(point => line.height_of(point).abs() < 0.2) { continue }
        halves = piece.split(line) else continue
        if cut.will_do(knife, halves, is_tight) { return (knife, halves, is_tight) }
      }
    }
  }

  none
}
