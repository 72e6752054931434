// The marks to try for a cut on a card with round figures.
import ../rules/geometry { Halves, Point, pi }
import ../rules/marks { Edge, Mark, Place, Ruler }
import ./nearby_marks { Form, far_side, minutes_at, nearest_to, ticks_to }

const round_minutes = 5

// A figure, a place or a mark, and how far off it is: the sum of the squares, in ticks or minutes.
data Near<T> { value: T, off: F64 }

// These are of the same kind as the cut's `current` mark, which is among them. Those with the
// fewest fine figures come first, and then the nearest. None has more than the current one.
pub fn round_marks(ruler: Ruler, current: Mark, aim: Halves) -> List<Mark> {
  most = fine_figures_in(ruler, current)
  if most == 0 { return [current] }
  var near = List<Near<Mark>>()
  match current {
    :across(edge, current_start, current_end) => {
      (first, second) = Form.across(edge).in_order(aim.from, aim.to)
      for start in distances(ruler, first, edge) {
        for end in distances(ruler, second, edge) {
          if current_start == current_end and start.value != end.value { continue }
          near.push(Near { value: :across(edge, start.value, end.value), off: start.off + end.off })
        }
      }
    }
    :spoke(_) => for end in places(ruler, Form.spoke.in_order(aim.from, aim.to).1) {
      near.push(Near { value: :spoke(end.value), off: end.off })
    }
    :between(_, _) => {
      (first, second) = Form.between.in_order(aim.from, aim.to)
      for start in places(ruler, first) {
        for end in places(ruler, second) {
          near.push(Near { value: :between(start.value, end.value), off: start.off + end.off })
        }
      }
    }
  }

  near.retain(it => it.value != current and fine_figures_in(ruler, it.value) <= most)
  others = near.sorted_by(it => it.off).map(it => it.value)
  ([current] + others).sorted_by(mark => fine_figures_in(ruler, mark))
}

// How far it is from one round figure to the next, in millimeters. It may be further on the clock.
pub fn round_step(ruler: Ruler, mark: Mark) -> F64 {
  on_ruler = ruler.unit.length_of(ruler.unit.round_ticks)
  if mark is :spoke(:clock(_)) | :between(:clock(_), _) | :between(_, :clock(_)) {
    max(on_ruler, F64(ruler.cake.width() * round_minutes) * pi / 720.0)
  } else {
    on_ruler
  }
}

fn fine_figures_in(ruler: Ruler, mark: Mark) -> Int {
  match mark {
    :across(_, first, second) => [first, second].count(it => it % ruler.unit.round_ticks != 0)
    :spoke(end) => fine_figures_at(ruler, end)
    :between(start, end) => fine_figures_at(ruler, start) + fine_figures_at(ruler, end)
  }
}

fn fine_figures_at(ruler: Ruler, place: Place) -> Int {
  match place {
    :clock(minutes) => Int(minutes % round_minutes != 0)
    :point(left, back) => [left, back].count(it => it % ruler.unit.round_ticks != 0)
    :on_right(ticks) | :on_front(ticks) => Int(ticks % ruler.unit.round_ticks != 0)
  }
}

fn places(ruler: Ruler, point: Point) -> List<Near<Place>> {
  if minutes_at(ruler, point) is some(time) {
    return either_side(time, round_minutes)
      .map(it => Near { value: Place.clock(it.value.floor_mod(720)), off: it.off })
  }

  (lefts, backs) = (distances(ruler, point, :left), distances(ruler, point, :back))
  if far_side(ruler, point) is some(edge)
      and nearest_to(ticks_to(ruler, point, edge), 1)[0] % ruler.unit.round_ticks != 0 {
    return match edge {
      :left => backs.map(back => Near { value: Place.on_right(back.value), off: back.off })
      :back => lefts.map(left => Near { value: Place.on_front(left.value), off: left.off })
    }
  }

  lefts.flat_map(left => backs.map(back => Near {
    value: Place.point(left.value, back.value),
    off: left.off + back.off,
  }))
}

fn distances(ruler: Ruler, point: Point, edge: Edge) -> List<Near<Int>> {
  either_side(ticks_to(ruler, point, edge), ruler.unit.round_ticks).filter(it => it.value >= 0)
}

// The multiples of `step` on either side of a value, and then the whole numbers.
fn either_side(exact: F64, step: Int) -> List<Near<Int>> {
  // Halfway goes up, so that strips which are cut alike stay so.
  value = exact + 1e-6
  round = nearest_to(value / F64(step), 2).map(count => count * step)
  (round + nearest_to(value, 2).filter(it => not round.has(it))).map(it => Near {
    value: it,
    off: (F64(it) - value).powi(2),
  })
}
