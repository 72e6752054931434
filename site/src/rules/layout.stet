// A way to cut a cake that's only proposed, and what the knife would leave if it followed that.
import ./clearance { Cut }
import ./geometry { Line, Polygon }
import ./job { Style }
import ./order { Helping }
import ./tenths { cut_between }

pub table Pattern | style: Style {
  rows            | :rows
  columns         | :rows
  wedges          | :wedges
  freehand        | :freehand
}

// A layout is saved with its design, so its lines may come from a file.
pub type NearLine = Line where it.normal.length() <= 1.001 and it.offset.abs() <= 10_000.0

// What's done with a piece. A split cuts it in two, from edge to edge. The main splits are those
// that make the strips, or the first cut of a cake in wedges.
pub type Step = serve(Helping) | split(line: NearLine, is_main: Bool)

// Each split is followed by the steps for the part before its line, and then by those for the part
// after it.
pub data Layout { pattern: Pattern, steps: List<Step> } where steps.size <= 400

// `depth` counts the splits that made the piece which this cut divides.
pub data Stroke { cut: Cut, is_main: Bool, depth: Int }
pub data Piece { outline: Polygon, helping: Helping }

// Both lists run from the part before each line to the part after it, so stroke i comes between
// piece i and piece i + 1.
pub data Carving { strokes: List<Stroke> = [], pieces: List<Piece> = [] }

// Whether making these cuts in a piece leaves just these pieces. With no cuts, it's served whole.
// Otherwise the first cut runs right across it, and the others divide the two halves.
pub spec fn leaves(outline: Polygon, strokes: [Stroke], pieces: [Piece]) -> Bool {
  decreases strokes.size

  if pieces.size != strokes.size + 1 { return false }
  if strokes.is_empty() { return identical(pieces[0].outline, outline) }
  any i in 0..strokes.size {
    any line: Line {
      outline.split(line) is some(halves)
        and cut_between(halves.from, halves.to) == strokes[i].cut
        and leaves(halves.before, strokes[..i], pieces[..i + 1])
        and leaves(halves.after, strokes[i + 1..], pieces[i + 1..])
    }
  }
}

// Returns none if a line misses the piece that it's meant to split, or the steps don't come out
// even.
pub fn Layout.carve(self, outline: Polygon) -> Carving? {
  claim if result is some(carving) { leaves(outline, carving.strokes, carving.pieces) }

  var carving = Carving {}
  used = try carving.follow(@steps, outline, 0)
  if used == @steps.size { carving } else { none }
}

// Deals with one piece, and returns how many of the steps that took.
fn Carving.follow(edit self, steps: [Step], outline: Polygon, depth: Int) -> Int? {
  spec cut_count = old @strokes.size
  spec piece_count = old @pieces.size
  claim @strokes.size >= cut_count and identical(@strokes[..cut_count], old @strokes)
  claim @pieces.size >= piece_count and identical(@pieces[..piece_count], old @pieces)
  claim if result is not none {
    leaves(outline, @strokes[cut_count..], @pieces[piece_count..])
  }

  match try steps.first() {
    :serve(helping) => {
      @pieces.push(Piece { outline, helping })
      1
    }
    :split(line, is_main) => {
      halves = try outline.split(line)
      used = 1 + try @follow(steps[1..], halves.before, depth + 1)
      cut = try cut_between(halves.from, halves.to)
      @strokes.push(Stroke { cut, is_main, depth })
      used + try @follow(steps[used..], halves.after, depth + 1)
    }
  }
}
