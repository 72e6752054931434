// The figures on a cutting card. They're rounded, so they don't give quite the plan's own cuts, and
// the cuts that they do give have to keep the rules too. Only this file can make a set of them.
import ./clearance { Cut, Room, Spot, knife_room, misses, tight_room }
import ./geometry { Polygon }
import ./job { Job }
import ./layout { Layout }
import ./marks { Mark, Ruler }
import ./order { Area, Helping, Order, strays }
import ./plan { Plan }
import ./tenths { cut_between }
import ./units { Unit }

part proofs/figures

// A mark, and the strip that it's read across.
pub data Measure { mark: Mark, strip: Polygon, is_tight: Bool = false }

pub fn room_for(is_tight: Bool) -> Room {
  if is_tight { tight_room } else { knife_room }
}

// `as_cut` is what comes of following the figures, which has a measure for each of its cuts.
pub type Figures {
  pub readonly plan: Plan,
  pub readonly unit: Unit,
  pub readonly measures: List<Measure>,
  pub readonly as_cut: Plan,
}
  // They give the ordered portions, and each has the size that the picture says.
  claim @as_cut.job == @plan.job
  claim @as_cut.portions.map(it => it.helping) == @plan.portions.map(it => it.helping)
  // Whoever is given a portion by its number gets the decorations that the picture shows on it.
  claim every solid in @plan.job.solids {
    @as_cut.portion_under(solid) == @plan.portion_under(solid)
  }
  // Each figure asks for the cut that's made.
  claim @measures.size == @as_cut.strokes.size
  claim every i, measure in @measures {
    asked_for(@plan.job, @unit, measure) is some(cut) and is_alike(cut, @as_cut.strokes[i].cut)
  }
  // Both keep more than 2 mm from every solid, or else the figure is tight and they keep more
  // than 1.
  claim every i, measure in @measures {
    room: Room = if measure.is_tight { 10 } else { 20 }
    asked_for(@plan.job, @unit, measure) is some(cut) and every solid in @plan.job.solids {
      misses(cut, solid.footprint, room) and misses(@as_cut.strokes[i].cut, solid.footprint, room)
    }
  }

// Returns none if the measures break a rule, or aren't the layout's.
pub fn Figures.check(plan: Plan, unit: Unit, measures: List<Measure>, layout: Layout) -> Figures? {
  claim if result is some(figures) { identical(figures.plan, plan) and figures.unit == unit }

  as_cut = try Plan.check(plan.job, layout, room: tight_room)
  if as_cut.portions.map(it => it.helping) != plan.portions.map(it => it.helping) { return none }
  if plan.job.solids.any(it => as_cut.portion_under(it) != plan.portion_under(it)) { return none }
  if measures.size != as_cut.strokes.size { return none }
  for i, measure in measures {
    (asked, made) = (try asked_for(plan.job, unit, measure), as_cut.strokes[i].cut)
    if not is_alike(asked, made) { return none }
    room = room_for(measure.is_tight)
    if not (is_clear(asked, plan.job, room) and is_clear(made, plan.job, room)) { return none }
  }

  Figures { plan, unit, measures, as_cut }
}

// The indexes of the tight cuts, which come in the same order as the picture's.
pub fn Figures.tight_cuts(self) -> List<Int> {
  claim every i, measure in @measures { result.has(i) == measure.is_tight }

  var found = List<Int>()
  for i, measure in @measures {
    if measure.is_tight { found.push(i) }
  }

  found
}

// What the figures make of a portion. `percent_off` is none if they bring it within the margin.
pub data Note { index: Int, percent_off: Int? }

// There's a note for each portion that's past the margin, in the picture or by the figures.
pub fn Figures.notes(self) -> List<Note> {
  spec order = @plan.job.order
  spec cake = @plan.job.cake.area()
  claim every i, portion in @as_cut.portions {
    result.any(note => note.index == i)
      == (strays(order, portion.helping, portion.area, cake) or @plan.portions[i].is_marked)
  }

  // Each is true of the portion as it's cut, to within one point.
  claim every note in result {
    @as_cut.portions.get(note.index) is some(portion)
      and (note.percent_off is not none) == strays(order, portion.helping, portion.area, cake)
      and if note.percent_off is some(percent) {
        due = cake * order.shares(portion.helping)
        percent == portion.percent_off
          and (99 + percent) * due
            < 100 * portion.area * order.total_shares()
            < (101 + percent) * due
      }
  }

  var found = List<Note>()
  for index, portion in @as_cut.portions {
    if portion.is_marked {
      found.push(Note { index, percent_off: portion.percent_off })
    } else if @plan.portions[index].is_marked {
      found.push(Note { index, percent_off: none })
    }
  }

  found
}

fn is_clear(cut: Cut, job: Job, room: Room) -> Bool {
  job.solids.all(solid => cut.is_clear_of(solid.footprint, room: room))
}

fn asked_for(job: Job, unit: Unit, measure: Measure) -> Cut? {
  (from, to) = try Ruler { cake: job.cake, unit }.ends(measure.mark, measure.strip)
  cut_between(from, to)
}

// A rounded end can be just short of the edge or the cut where the knife stops, or just past it.
pub fn is_alike(a: Cut, b: Cut) -> Bool {
  (is_near(a.from, b.from) and is_near(a.to, b.to))
    or (is_near(a.from, b.to) and is_near(a.to, b.from))
}

fn is_near(a: Spot, b: Spot) -> Bool {
  (a.x - b.x) * (a.x - b.x) + (a.y - b.y) * (a.y - b.y) <= 20 * 20
}
