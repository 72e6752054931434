// A way to cut a cake that's only proposed, and what the knife would leave if it followed that.
import ./clearance { Cut }
import ./geometry { Line, Polygon }
import ./job { spot_of }
import ./order { Helping }

// Each split cuts one piece in two, from edge to edge. The main ones are those that make the
// strips, or the first cut of a cake in wedges.
pub type Layout = portion(Helping) | split(line: Line, is_main: Bool, before: Layout, after: Layout)

pub type Pattern = rows | columns | wedges | freehand

// `depth` counts the splits that made the piece which this cut divides.
pub data Stroke { cut: Cut, is_main: Bool, depth: Int }
pub data Piece { outline: Polygon, helping: Helping }

// Both lists run from the part before each line to the part after it, so stroke i comes between
// piece i and piece i + 1.
pub data Carving { strokes: List<Stroke> = [], pieces: List<Piece> = [] }

// Returns none if a line misses the piece that it's meant to split.
pub fn Layout.carve(self, outline: Polygon, depth: Int = 0) -> Carving? {
  claim if result is some(carving) { carving.pieces.size == carving.strokes.size + 1 }

  match self {
    :portion(helping) => Carving { pieces: [Piece { outline, helping }] }
    :split(line, is_main, before, after) => {
      halves = try outline.split(line)
      first = try before.carve(halves.before, depth: depth + 1)
      second = try after.carve(halves.after, depth: depth + 1)
      cut = Cut { from: spot_of(halves.from), to: spot_of(halves.to) }
      Carving {
        strokes: first.strokes + [Stroke { cut, is_main, depth }] + second.strokes,
        pieces: first.pieces + second.pieces,
      }
    }
  }
}
