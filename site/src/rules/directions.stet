// A plan's figures, as steps for someone with a knife and a ruler.
import ./figures { Figures }
import ./marks { Edge, Mark, Ruler }
import ./units { Unit }

// There's one mark for each cut.
pub data Direction { text: Text, marks: List<Text> }

data Entry { mark: Mark, words: Text, is_main: Bool, depth: Int }

pub fn directions_for(figures: Figures) -> List<Direction> {
  ruler = Ruler { cake: figures.plan.job.cake, unit: figures.unit }
  entries = List.filled_by(figures.measures.size, i => {
    (measure, stroke) = (figures.measures[i], figures.as_cut.strokes[i])
    words = if measure.is_tight {
      "about {ruler.words(measure.mark)}"
    } else {
      ruler.words(measure.mark)
    }

    Entry { mark: measure.mark, words, is_main: stroke.is_main, depth: stroke.depth }
  })

  all = match figures.as_cut.layout.pattern {
    :rows => in_strips(entries, :back, :left)
    :columns => in_strips(entries, :left, :back)
    :wedges | :freehand => end_to_end(entries)
  }

  all.filter(direction => not direction.marks.is_empty())
}

data Strip { first: Int, last: Int, marks: List<Text>, is_several: Bool = false }

fn in_strips(entries: [Entry], long: Edge, short: Edge) -> List<Direction> {
  marks = in_order(entries.filter(it => it.is_main))
  way = if long == :back { "side to side" } else { "back to front" }
  var all: List<Direction> = [
    Direction { text: "Cut {marks.size + 1} strips from {way}. From the {long.name}:", marks },
  ]
  for strip in strips_of(entries) {
    each = if strip.is_several { ", strip by strip" } else { "" }
    text = "Cut portions {strip.first}–{strip.last}{each}. From the {short.name}:"
    all.push(Direction { text, marks: strip.marks })
  }

  all
}

// A slant that runs into another cut comes after it.
fn in_order(entries: [Entry]) -> List<Text> {
  entries
    .sorted_by(it => if it.mark is :across(_, _, _) { -1 } else { it.depth })
    .map(it => it.words)
}

// Neighboring strips that are cut alike count as one.
fn strips_of(entries: [Entry]) -> List<Strip> {
  var merged = List<Strip>(), start = 0
  while start <= entries.size {
    count = entries[start..].find_where(it => it.is_main) else (entries.size - start)
    marks = in_order(entries[start..start + count])
    strip = Strip { first: start + 1, last: start + count + 1, marks }
    start += count + 1
    if edit merged.last() is some(previous) and previous.marks == strip.marks {
      (previous.last, previous.is_several) = (strip.last, true)
    } else {
      merged.push(strip)
    }
  }

  merged
}

// Longer cuts come first, so that each one ends at the edge or at a cut that's been made.
fn end_to_end(entries: [Entry]) -> List<Direction> {
  var across = List<Text>(), spokes = List<Text>(), others = List<Text>()
  for entry in entries.sorted_by(it => it.depth) {
    edit step = if entry.mark is :spoke(_) {
      spokes
    } else if entry.depth == 0 {
      across
    } else {
      others
    }

    step.push(entry.words)
  }

  [
    Direction { text: "Cut right across:", marks: across },
    Direction { text: "From the middle, cut out to:", marks: spokes },
    Direction { text: "Then cut, in this order:", marks: others },
  ]
}

// How to read the marks, for those that need it.
pub fn key_to(figures: Figures, is_round: Bool) -> Text {
  unit = figures.unit
  marks = directions_for(figures).flat_map(direction => direction.marks)
  var key = "The back of the cake is at the top of the picture."
  if marks.any(mark => mark.has(':')) { key += " Read the rim as a clock, with 12 at the back." }
  if marks.any(mark => mark.has('(')) {
    key += " A point in brackets is in {unit.name} from the left, and then from the back."
  }

  if figures.as_cut.layout.pattern.style == :rows and not marks.is_empty() {
    key += " Distances are in {unit.name} from the cake’s furthest edge, as on the rulers."
    if marks.any(mark => mark.contains("→")) {
      key += " A slanting cut has one for each end, the back or left end first."
    }
  }

  if is_round and not marks.is_empty() {
    key += " The figures are rounded to {round_steps(marks, unit)}, except where a cut needs a finer one."
  }

  key
}

fn round_steps(marks: [Text], unit: Unit) -> Text {
  on_ruler = if unit == :inches { "quarter inches" } else { "half centimeters" }
  if not marks.any(mark => mark.has(':')) { return on_ruler }
  has_distances = marks.any(mark => mark.has('(') or not mark.has(':'))
  if has_distances { "{on_ruler} and five minutes" } else { "five minutes" }
}
