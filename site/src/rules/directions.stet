// A plan's cuts, as steps for someone with a knife and a ruler.
import ./cake { Cake }
import ./geometry { Point, Polygon, pi }
import ./job { point_of }
import ./layout { Stroke }
import ./plan { Plan }
import ./units { Unit }

// There's one mark for each cut.
pub data Direction { text: Text, marks: List<Text> }

pub fn directions_for(plan: Plan, unit: Unit) -> List<Direction> {
  ruler = Ruler { cake: plan.job.cake, unit }
  all = match plan.layout.pattern {
    :rows => in_strips(plan, ruler, :back, :left)
    :columns => in_strips(plan, ruler, :left, :back)
    :wedges | :freehand => end_to_end(plan, ruler)
  }

  all.filter(direction => not direction.marks.is_empty())
}

type Edge = left | back
data Ruler { cake: Cake, unit: Unit }

fn Ruler.reading(self, point: Point, edge: Edge) -> Text {
  @unit.reading(max(0.0, match edge {
    :left => point.x + F64(@cake.width()) / 2.0
    :back => point.y + F64(@cake.depth()) / 2.0
  }))
}

// The distances from an edge of some cuts that lie side by side. One that slants has a distance for
// each end, with the end that's further back or further left first.
fn Ruler.marks(self, strokes: [Stroke], edge: Edge) -> List<Text> {
  strokes.map(stroke => {
    ends = [point_of(stroke.cut.from), point_of(stroke.cut.to)].sorted_by(end => if edge == :left {
      end.y
    } else {
      end.x
    })

    neighbors = strokes.filter(other => other.depth < stroke.depth)
    if ends.any(end => @stops_short(end, neighbors, edge)) {
      return "{@place(ends[0])} → {@place(ends[1])}"
    }

    (first, second) = (@reading(ends[0], edge), @reading(ends[1], edge))
    if first == second { first } else { "{first} → {second}" }
  })
}

// A steep slant can run into a neighbor or a side of the cake, and then a distance alone doesn't
// say where it ends.
fn Ruler.stops_short(self, end: Point, neighbors: [Stroke], edge: Edge) -> Bool {
  (offset, side) = if edge == :left { (end.x, @cake.width()) } else { (end.y, @cake.depth()) }
  offset.abs() > F64(side) / 2.0 - 0.2 or neighbors.any(other => {
    line = Polygon { corners: [point_of(other.cut.from), point_of(other.cut.to)] }
    line.nearest_to(end).distance_to(end) < 0.2
  })
}

data Strip { first: Int, last: Int, marks: List<Text>, is_several: Bool = false }

fn in_strips(plan: Plan, ruler: Ruler, long: Edge, short: Edge) -> List<Direction> {
  marks = ruler.marks(plan.strokes.filter(stroke => stroke.is_main), long)
  way = if long == :back { "side to side" } else { "back to front" }
  var all: List<Direction> = [
    Direction { text: "Cut {marks.size + 1} strips from {way}. From the {long.name}:", marks },
  ]
  for strip in strips_of(plan, ruler, short) {
    each = if strip.is_several { ", strip by strip" } else { "" }
    text = "Cut portions {strip.first}–{strip.last}{each}. From the {short.name}:"
    all.push(Direction { text, marks: strip.marks })
  }

  all
}

// Neighboring strips that are cut alike count as one.
fn strips_of(plan: Plan, ruler: Ruler, edge: Edge) -> List<Strip> {
  var merged = List<Strip>(), start = 0
  while start <= plan.strokes.size {
    count = plan.strokes[start..].find_where(it => it.is_main) else (plan.strokes.size - start)
    marks = ruler.marks(plan.strokes[start..start + count], edge)
    strip = Strip { first: start + 1, last: start + count + 1, marks }
    start += count + 1
    if edit merged.last() is some(previous) and previous.marks == strip.marks {
      (previous.last, previous.is_several) = (strip.last, true)
    } else {
      merged.push(strip)
    }
  }

  merged
}

// Longer cuts come first, so that each one ends at the edge or at a cut that's been made.
fn end_to_end(plan: Plan, ruler: Ruler) -> List<Direction> {
  var across = List<Text>(), spokes = List<Text>(), others = List<Text>()
  for stroke in plan.strokes.sorted_by(it => it.depth) {
    (from, to) = (point_of(stroke.cut.from), point_of(stroke.cut.to))
    (inner, outer) = if from.length() < to.length() { (from, to) } else { (to, from) }
    if stroke.depth == 0 {
      across.push("{ruler.place(from)} → {ruler.place(to)}")
    } else if plan.layout.pattern == :wedges and inner.length() < 0.5 {
      spokes.push(ruler.place(outer))
    } else {
      others.push("{ruler.place(inner)} → {ruler.place(outer)}")
    }
  }

  [
    Direction { text: "Cut right across:", marks: across },
    Direction { text: "From the middle, cut out to:", marks: spokes },
    Direction { text: "Then cut, in this order:", marks: others },
  ]
}

// A point on the rim of a round cake is a time on a clock's face, with 12 at the back.
fn Ruler.place(self, point: Point) -> Text {
  if @cake is :round(diameter) and point.length() > F64(diameter) / 2.0 - 0.2 {
    minutes = ((point.angle() + pi / 2.0) * 360.0 / pi).round().to_int_clamped().floor_mod(720)
    return "{(minutes / 60 + 11) % 12 + 1}:{(minutes % 60).zero_pad(2)}"
  }

  "({@reading(point, :left)}, {@reading(point, :back)})"
}

// How to read the marks, for those that need it.
pub fn key_to(plan: Plan, unit: Unit) -> Text {
  marks = directions_for(plan, unit).flat_map(direction => direction.marks)
  var key = "The back of the cake is at the top of the picture."
  if marks.any(mark => mark.has(':')) { key += " Read the rim as a clock, with 12 at the back." }
  if marks.any(mark => mark.has('(')) {
    key += " A point in brackets is in {unit.name} from the left, and then from the back."
  }

  if plan.layout.pattern.style == :rows and not marks.is_empty() {
    key += " Distances are in {unit.name} from the cake’s furthest edge, as on the rulers."
    if marks.any(mark => mark.contains("→")) {
      key += " A slanting cut has one for each end, the back or left end first."
    }
  }

  key
}
