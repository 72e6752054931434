// Places the guests' toppings for cuts that are already settled.
import ../rules/geometry { Point }
import ../rules/layout { Piece }
import ./seating { Guest, Placed, Setting }

// This is what it costs to go about a seventh of a portion's width from its middle.
const most_slide_cost = 1.5

// Gives each guest a portion of their own. Returns none if one of them has no room.
pub fn seat_on(pieces: [Piece], setting: Setting) -> List<Placed>? {
  var placed = List<Placed>()

  // A smaller topping fits wherever a larger one does, so the largest choose first.
  for guest in setting.guests.sorted_by(it => -it.radius) {
    placed.push(try best_seat(guest, pieces, setting, placed))
  }

  // Each chooses again, now that the others are known.
  for _ in 0..placed.size {
    guest = placed.remove(0).guest
    placed.push(try best_seat(guest, pieces, setting, placed))
  }

  placed
}

fn best_seat(guest: Guest, pieces: [Piece], setting: Setting, others: [Placed]) -> Placed? {
  var best: Placed? = none, least = F64.infinity()
  seated = setting.pinned + others
  for piece in pieces {
    if piece.helping != guest.helping or seated.any(it => piece.outline.holds(it.at)) { continue }
    fit = setting.berth(piece.outline, guest.radius).best_fit()
    if fit.shortfall > 0.0 { continue }
    one = Placed { guest, at: fit.at }
    cost = fit.cost + setting.untidiness(others + [one])
    if cost < least { (best, least) = (one, cost) }
  }

  best
}

// Slides each topping within its portion to mirror another, or onto the middle line, if that looks
// better than staying nearer to the portion's own middle.
pub fn even_up(edit placed: List<Placed>, pieces: [Piece], setting: Setting) {
  for i in 0..placed.size {
    start = copy placed[i]
    piece = pieces.first_where(it => it.outline.holds(start.at)) else continue
    berth = setting.berth(piece.outline, start.guest.radius)
    resting = berth.fit_at(start.at).cost
    var best = start.at, least = resting + setting.untidiness(placed)
    images = setting.pinned.map(it => mirrored(it.at))
      + placed.map(it => if it == start { Point { x: 0.0, y: it.at.y } } else { mirrored(it.at) })
    for image in images {
      fit = berth.fit_at(image)
      if fit.shortfall > 0.0 or fit.cost > resting + most_slide_cost { continue }
      placed[i].at = fit.at
      cost = fit.cost + setting.untidiness(placed)
      if cost < least { (best, least) = (fit.at, cost) }
    }

    placed[i].at = best
  }
}

fn mirrored(point: Point) -> Point { Point { x: -point.x, y: point.y } }
