// Moves decorations just far enough to fit inside a portion.
import ../rules/advice { Move, Shift, longest_move }
import ../rules/geometry { Line, Point, Polygon }
import ../rules/patch { Patch }
import ./region { Obstacle }

// The patches over one soft decoration.
pub data Cover { patches: List<Patch> }

// The whole cake's outline, and the lettering and cream that are on it.
pub data Surroundings { rim: Polygon, soft: List<Cover> }

// The moves that bring every obstacle clear of a portion's edges. It's none if one doesn't fit,
// would have too far to go, or would be pushed into another decoration.
pub fn moves_into(outline: Polygon, obstacles: [Obstacle], around: Surroundings) -> List<Move>? {
  var moves = List<Move>(), moved = List<Patch>()
  for obstacle in obstacles {
    move = try move_into(outline, obstacle, around.rim)
    before = obstacle.patch
    after = Patch {
      ..before,
      center: before.center + Point { x: F64(move.right), y: F64(move.forward) },
    }

    for j, other in moved {
      if goes_further_onto(after.gap_to(other), before.gap_to(obstacles[j].patch)) { return none }
    }

    moved.push(after)
    if after.center == before.center { continue }
    for cover in around.soft {
      if goes_further_onto(gap_to(after, cover), gap_to(before, cover)) { return none }
    }

    moves.push(move)
  }

  moves
}

// Whether a move makes two things overlap, or overlap more than they did.
fn goes_further_onto(gap: F64, gap_before: F64) -> Bool { gap < min(0.0, gap_before) - 0.01 }

fn move_into(outline: Polygon, obstacle: Obstacle, rim: Polygon) -> Move? {
  center = obstacle.patch.center
  if obstacle.slack == 0.0 or (try room_for(outline, obstacle, 0.0)).holds(center) {
    return Move { id: obstacle.id, right: 0, forward: 0 }
  }

  // A move is in whole millimeters, and rounding it mustn't bring the obstacle back to the edge.
  clear = try room_for(outline, obstacle, 0.75)
  room = try inside(clear, rim, way => obstacle.patch.half_width * way.x.abs() + obstacle.inset)
  shift = room.nearest_to(center) - center
  right = try Shift.of(shift.x.round().to_int_clamped())
  forward = try Shift.of(shift.y.round().to_int_clamped())
  if right * right + forward * forward > longest_move * longest_move { return none }
  Move { id: obstacle.id, right, forward }
}

// Where an obstacle's center can be, if it's to stay inside the outline with some to spare.
fn room_for(outline: Polygon, obstacle: Obstacle, spare: F64) -> Polygon? {
  inside(outline, outline, way => obstacle.patch.reach(way) + spare)
}

// The part of `whole` that's at least `depth` inside each side of an outline.
pub fn inside(whole: Polygon, outline: Polygon, depth: fn(Point) -> F64) -> Polygon? {
  var room = whole
  for i in 0..outline.corners.size {
    side = outline.side(i) else continue
    limit = Line { ..side, offset: side.offset - depth(side.normal) }
    if room.corners.all(it => limit.height_of(it) < 0.0) { continue }
    room = (try room.split(limit)).before
  }

  room
}

fn gap_to(patch: Patch, cover: Cover) -> F64 {
  var least = F64.infinity()
  for other in cover.patches { least = min(least, patch.gap_to(other)) }
  least
}

// It's a bother to move a decoration at all, and more so the further it goes.
pub fn move_cost(move: Move) -> F64 { 3.0 + F64(move.right).hypot(F64(move.forward)) / 5.0 }
