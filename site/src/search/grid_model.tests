// A slow model of cutting a cake, which knows nothing of polygons. It lays a grid over the cake,
// and joins each cell to its neighbors unless a cut runs between them.
import ../rules/cake { Cake }
import ../rules/clearance { Cut }
import ../rules/geometry { Point }
import ../rules/tenths { point_of }

// The ends are stretched a little, so that rounding leaves no gap where two cuts meet.
fn crosses(cut: Cut, here: Point, there: Point) -> Bool {
  (from, to) = (point_of(cut.from), point_of(cut.to))
  way = (to - from) / from.distance_to(to)
  (near, far) = (way.cross(here - from), way.cross(there - from))
  if (near < 0.0) == (far < 0.0) { return false }
  along = way.dot(here + (there - here) * (near / (near - far)) - from)
  -0.3 <= along <= from.distance_to(to) + 0.3
}

// The areas of the pieces that the cuts leave, smallest first. The tip of a sharp corner can come
// loose on a grid, so specks are left out.
pub fn areas_after(cake: Cake, cuts: [Cut]) -> List<F64> {
  (columns, rows) = (Int(cake.width()), Int(cake.depth()))
  centers = List.filled_by(columns * rows, cell => Point {
    x: F64(cell % columns) + 0.513 - F64(columns) / 2.0,
    y: F64(cell / columns) + 0.487 - F64(rows) / 2.0,
  })

  var is_left = centers.map(at => cake is not :round(_) or at.length() < F64(columns) / 2.0)
  var areas = List<F64>()
  for start in 0..centers.size {
    if not is_left[start] { continue }
    is_left[start] = false
    var waiting: List<Int> = [start], area = 0.0
    while waiting.pop() is some(cell) {
      area += 1.0
      for next in [cell - 1, cell + 1, cell - columns, cell + columns] {
        if is_left.get(next) != true or centers[cell].distance_to(centers[next]) > 1.5 { continue }
        if cuts.any(cut => crosses(cut, centers[cell], centers[next])) { continue }
        is_left[next] = false
        waiting.push(next)
      }
    }

    if area > 20.0 { areas.push(area) }
  }

  areas.sorted()
}
