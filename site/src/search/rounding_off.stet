// Makes a card's figures rounder, for Round figures. Nothing here is trusted: each pass over the
// card has to get through `Figures.check`, and `round_off` checks what's left.
import ../rules/figures { Figures, Measure, has_no_worse_note }
import ../rules/geometry { Halves, Point, Polygon }
import ../rules/marks { Mark }
import ../rules/plan { Portion }
import ../rules/tenths { point_of }
import ./cut_tree { Branch, Fork }
import ./drafting { BlankCard, Knife, Measured, NextCut, Workpiece }
import ./round_marks { round_marks, round_step }

// How many of a cut's new marks may fail, while a cut before it is trying a new one too.
const most_setbacks = 4

// The same card with round figures, wherever those keep the rules.
pub fn round_off(fine: Figures) -> Figures {
  // Its picture is the same, down to which cuts are dotted.
  claim identical(result.plan, fine.plan) and result.unit == fine.unit
  claim result.measures.size == fine.measures.size
  claim every i, measure in result.measures { measure.is_tight == fine.measures[i].is_tight }

  // It takes no portion past the margin, and leaves none that was past it further out.
  spec order = fine.plan.job.order
  spec cake = fine.plan.job.cake.area()
  claim every i, portion in result.as_cut.portions {
    was = fine.as_cut.portions[i]
    due = cake * order.shares(portion.helping)
    if portion.is_marked {
      was.is_marked
        and (portion.area * order.total_shares() - due).abs()
          <= (was.area * order.total_shares() - due).abs()
    }
  }

  // Whoever ticks the box never sees a new note, or a higher percentage.
  claim every note in result.notes() {
    any was in fine.notes() {
      was.index == note.index and (note.percent_off else 0).abs() <= (was.percent_off else 0).abs()
    }
  }

  round = roundest(fine)
  if round.measures.map(it => it.is_tight) != fine.measures.map(it => it.is_tight) { return fine }
  for i, portion in round.as_cut.portions {
    if not portion.is_as_fair_as(fine.as_cut.portions[i], fine.plan.job) { return fine }
  }

  proof has_no_worse_note(round, fine)
  round
}

// One round figure can make way for another, so this goes over the card until nothing changes. It
// can't go in circles, since the first cut whose mark a pass changes always gets a rounder one.
fn roundest(fine: Figures) -> Figures {
  claim identical(result.plan, fine.plan) and result.unit == fine.unit

  card = BlankCard.of(fine.plan, fine.unit, fine.as_cut.layout.pattern)
  tree = Branch.of(fine.plan)
  landmarks = fine.plan.job.solids.map(solid => point_of(solid.footprint.center))
    + fine.plan.portions.map(portion => portion.outline.centroid())
  var best = copy fine
  loop {
    var pass = Pass {
      card,
      landmarks,
      fine_portions: fine.as_cut.portions,
      current: best.measures,
      setbacks: List.filled(best.measures.size, 0),
    }

    found = pass.follow(tree, card.uncut(), false) else return best
    next = card.figures(found) else return best
    if next.measures.map(it => it.mark) == best.measures.map(it => it.mark) { return best }
    best = next
  }
}

// One pass over the card.
data Pass {
  card: read BlankCard,
  // The middles of the solids and of the picture's portions, which no cut may cross.
  landmarks: [Point],
  // What the fine figures give. No portion may end up less fair than it is there.
  fine_portions: [Portion],
  // Each cut's measure from the pass before.
  current: [Measure],
  // How many of each cut's new marks have left a later cut or portion with no way.
  setbacks: List<Int>,
}

// A piece is on trial if a cut that made it has a new mark.
fn Pass.follow(edit self, branch: Branch, piece: Workpiece, is_on_trial: Bool) -> Measured? {
  match branch.fate {
    :serve(helping) => @card.serve(helping, piece)
    :split(fork) => @split(try @card.next_cut(fork, piece), is_on_trial)
  }
}

// Gives a cut the roundest mark that will do. It's of the same kind as before, and tight if it was.
fn Pass.split(edit self, cut: NextCut, is_on_trial: Bool) -> Measured? {
  index = cut.fork.index()
  (current, is_tight) = (@current[index].mark, @current[index].is_tight)
  marks: List<Mark> = if @is_spent(index, is_on_trial) {
    [current]
  } else {
    round_marks(@card.ruler, current, cut.aim)
  }

  for mark in marks {
    is_new = mark != current
    if is_new and @is_spent(index, is_on_trial) { continue }
    knife = cut.knife_at(mark) else continue
    halves = cut.piece.outline.split(knife.line) else continue
    is_fair =
      @may_be_fair(halves.before, cut.fork.before) and @may_be_fair(halves.after, cut.fork.after)
    if is_new and (not is_fair or @leaves_picture(cut, knife, halves)) { continue }
    if not is_fair { return none }
    if not cut.will_do(knife, halves, is_tight) { continue }
    done = cut.make(
      knife,
      halves,
      is_tight,
      (branch, half) => @follow(branch, half, is_on_trial or is_new),
    )

    // The later cuts once had figures to suit the current mark, so if that fails, it's a cut before
    // this one that has to give way. At worst, they all keep their current marks.
    if done is not none or not is_new { return done }
    @setbacks[index] += 1
  }

  none
}

// A cut gets only a few tries to suit another's new mark, or the search would take too long. In a
// piece that isn't on trial, it tries all of its own.
fn Pass.is_spent(self, index: Int, is_on_trial: Bool) -> Bool {
  is_on_trial and @setbacks[index] >= most_setbacks
}

// Whether a piece has the area for its portions, with each within the margin or else no further
// out than it is. Areas are rounded, so each cut that's still to come gets 1 mm² of slack.
fn Pass.may_be_fair(self, piece: Polygon, branch: Branch) -> Bool {
  (order, cake) = (@card.plan.job.order, @card.ruler.cake.area())
  portions = @fine_portions[branch.first..=branch.last]
  shares = order.total_shares()
  var excess = piece.area().round().to_int_clamped() * shares, leeway = (portions.size - 1) * shares
  for portion in portions {
    due = cake * order.shares(portion.helping)
    excess -= due
    leeway += max(due * order.margin / 100, (portion.area * shares - due).abs())
  }

  excess.abs() <= leeway
}

// Whether a cut is more than a round step from the planned one, as it can be where it grazes the
// rim, or has a landmark on the wrong side.
fn Pass.leaves_picture(self, cut: NextCut, knife: Knife, halves: Halves) -> Bool {
  planned = cut.fork.line
  step = round_step(@card.ruler, knife.mark)
  [halves.from, halves.to].any(end => planned.height_of(end).abs() > step)
    or @landmarks.any(
      it => knife.line.height_of(it) * planned.height_of(it) < 0.0 and cut.piece.outline.holds(it)
    )
}
