// A plain way to cut a cake, as the order of its portions in each strip. Portions come in pairs
// where they can, one to each side, so that left mirrors right without having to be searched for.
import random { Rng }
import ../rules/cake { Cake }
import ../rules/geometry { Line, heading, pi }
import ../rules/order { Helping, Order }
import ./seating { Guest }

// A portion to be cut, and whose topping is to go on it.
pub data Seat { helping: Helping, guest: Guest? = none }

// A seat, and the one that mirrors it.
data Pairing { seat: Seat, twin: Seat? = none }

// The strips that a scheme's portions are dealt into. A cake in wedges is two, which are each cut
// into a fan, and may be turned a little.
pub data Skeleton { strip_count: Int, is_upright: Bool, is_fanned: Bool = false, turn: F64 = 0.0 }

// The angle of the normal of the cuts that make the strips.
pub fn Skeleton.angle(self) -> F64 {
  @turn + if @is_upright { 0.0 } else { pi / 2.0 }
}

// Upright strips mirror each other, so there a band is two of them, except in the middle.
fn Skeleton.double_count(self) -> Int {
  if @is_upright { @strip_count / 2 } else { 0 }
}

// `generosity` is how much of the margin is used to give the guests more room, from 0 to 1.
pub type Scheme {
  pub readonly skeleton: Skeleton,
  pub readonly generosity: F64 = 0.0,
  bands: List<List<Pairing>>,
}

// A first try, with strips that are about equally wide and the guests dealt out among them.
pub fn Scheme.new(
  skeleton: Skeleton,
  cake: Cake,
  order: Order,
  guests: [Guest],
  edit rng: Rng,
) -> Scheme {
  quotas = quotas_of(skeleton, cake).map(part => part * F64(order.total_shares()))
  var bands = List.filled(quotas.size, List<Pairing>()), filled = List.filled(quotas.size, 0.0)
  var seats = seats_for(order, guests)
  while seats.pop() is some(seat) {
    index = List.filled_by(quotas.size, i => i).min_by(i => (filled[i] + 2.0) / quotas[i])
      else panic("a skeleton has no strips")
    shares = F64(order.shares(seat.helping))
    takes_two = index < skeleton.double_count() or quotas[index] - filled[index] >= 1.5 * shares
    twin = if takes_two and seats.last() is some(next) and is_like(seat, next) {
      seats.pop()
    } else {
      none
    }

    filled[index] += if twin is none { shares } else { 2.0 * shares }
    bands[index].insert(rng.below(bands[index].size + 1), Pairing { seat, twin })
  }

  Scheme { skeleton, bands }
}

// The part of the cake that each band would have, if the strips were equally wide.
fn quotas_of(skeleton: Skeleton, cake: Cake) -> List<F64> {
  (outline, normal) = (cake.rough_outline(), heading(skeleton.angle()))
  (low, high) = outline.span(normal)
  ends = List.filled_by(skeleton.strip_count + 1, i => {
    outline.measure(Line {
      normal,
      offset: low + (high - low) * F64(i) / F64(skeleton.strip_count),
    }).0
  })

  List.filled_by(skeleton.strip_count - skeleton.double_count(), i => {
    (ends[i + 1] - ends[i]) / outline.area() * if i < skeleton.double_count() { 2.0 } else { 1.0 }
  })
}

// Seats that are alike come together, and the guests' come last.
fn seats_for(order: Order, guests: [Guest]) -> List<Seat> {
  free = Helping.all.flat_map(helping => {
    List.filled(order.count(helping) - guests.count(it => it.helping == helping), Seat { helping })
  })

  free + guests
    .sorted_by(it => (Int(it.helping), it.radius, -it.look, -it.id))
    .map(guest => Seat { helping: guest.helping, guest })
}

fn is_like(a: Seat, b: Seat) -> Bool {
  a.helping == b.helping
    and ((a.guest is none) == (b.guest is none) or is_pinned(a) or is_pinned(b))
}

fn is_pinned(seat: Seat) -> Bool { seat.guest?.pin is not none }

// The strips from the back or the left, each in the order that it's cut. A fan's goes clockwise.
pub fn Scheme.strips(self) -> List<List<Seat>> {
  var first = List<List<Seat>>(), last = List<List<Seat>>()
  for i, band in @bands {
    var left = List<Seat>(), center = List<Seat>(), right = List<Seat>()
    for pairing in band {
      if pairing.twin is some(twin) {
        left.push(pairing.seat)
        right.push(twin)
      } else if i >= @skeleton.double_count() {
        center.push(pairing.seat)
      } else if left.size <= right.size {
        left.push(pairing.seat)
      } else {
        right.push(pairing.seat)
      }
    }

    if i < @skeleton.double_count() {
      first.push(left)
      last.insert(0, if @skeleton.is_fanned { right.reversed() } else { right })
    } else {
      first.push(left + center + right.reversed())
    }
  }

  (first + last).filter(strip => not strip.is_empty())
}

// Makes one small change at random. It's often to one of the `misfits`, whose seats won't do.
pub fn Scheme.vary(edit self, misfits: [Guest], edit rng: Rng) {
  if rng.chance(if misfits.is_empty() { 0.1 * @generosity } else { 0.08 }) {
    @generosity = F64(rng.below(5)) / 4.0
    return
  }

  (band, index) = if rng.chance(0.5) and rng.choice(misfits) is some(guest) {
    @find(it => it.seat.guest == guest or it.twin?.guest == guest) else panic("a guest has no seat")
  } else {
    @any_pairing(edit rng)
  }

  pairing = copy @bands[band][index]

  // Which side a seat is on matters only if its topping is pinned.
  if pairing.twin is some(twin)
      and (is_pinned(pairing.seat) or is_pinned(twin))
      and rng.chance(0.2) {
    @bands[band][index] = Pairing { seat: twin, twin: pairing.seat }
    return
  }

  match rng.below(10) {
    0..=2 => @put(@bands[band].remove(index), edit rng)
    3..=7 => {
      (other_band, other) = @any_pairing(edit rng)
      @bands[band][index] = replace(edit @bands[other_band][other], pairing)
    }
    else => if @bands[band][index].twin.take() is some(twin) {
      @put(Pairing { seat: twin }, edit rng)
    } else {
      @pair_up(@bands[band].remove(index), edit rng)
    }
  }
}

fn Scheme.put(edit self, pairing: Pairing, edit rng: Rng) {
  edit band = @bands[rng.below(@bands.size)]
  band.insert(rng.below(band.size + 1), pairing)
}

// Makes a lone seat the twin of another that's like it, if there is one.
fn Scheme.pair_up(edit self, lone: Pairing, edit rng: Rng) {
  (band, index) = rng.choice(@positions(it => it.twin is none and is_like(it.seat, lone.seat)))
    else return @put(lone, edit rng)
  @bands[band][index].twin = lone.seat
}

fn Scheme.any_pairing(self, edit rng: Rng) -> (Int, Int) {
  rng.choice(@positions(_ => true)) else panic("nothing is ordered")
}

fn Scheme.find(self, is_wanted: fn(Pairing) -> Bool) -> (Int, Int)? {
  @positions(is_wanted).first()
}

// The band and the index of each pairing that's wanted.
fn Scheme.positions(self, is_wanted: fn(Pairing) -> Bool) -> List<(Int, Int)> {
  var found = List<(Int, Int)>()
  for band, pairings in @bands {
    for index, pairing in pairings {
      if is_wanted(pairing) { found.push((band, index)) }
    }
  }

  found
}
