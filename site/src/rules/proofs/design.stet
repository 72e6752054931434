// The lemmas about making the suggested moves.
part of design

// A move is of a solid, and the advice keeps each one that it moves on the cake.
proof fn stays_in_reach(decorations: [Decoration], advice: Advice, id: Int) {
  require advice.job.solids == solids_of(decorations) and 0 <= id < decorations.size

  spec move = move_of(advice.moves, id)
  claim (decorations[id].x + move.right).abs() <= 400
    and (decorations[id].y + move.forward).abs() <= 400

  if advice.job.solids.find_where(solid => solid.id == id) is some(i) {
    prove has_moved(advice.job.solids[i], advice.moves, advice.plan.job.solids[i])
  }
}

// Moving the decorations moves their solids, by induction on the last one.
proof fn solids_move_with(before: [Decoration], moves: [Move], after: [Decoration]) {
  require are_moved(before, moves, after)
  claim solids_of(after).size == solids_of(before).size
  claim every i, solid in solids_of(before) { has_moved(solid, moves, solids_of(after)[i]) }

  if before.size > 0 {
    solids_move_with(before[..before.size - 1], moves, after[..after.size - 1])
  }
}
