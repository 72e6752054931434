// Searches for a scheme that gives every guest room and looks designed, by simulated annealing. It
// counts work and not time, and its numbers are seeded, so a cake always gets the same answer.
import random { Rng }
import ../rules/geometry { pi }
import ../rules/job { Job }
import ../rules/layout { Layout, Pattern }
import ./region { Leeway, Region, Targets }
import ./scheme { Scheme, Skeleton }
import ./seating { Guest, Placed, Setting, cut_room }
import ./slicing { Slicing, slice }

// How many schemes each entry tries in each heat, after which the worse half of them drop out.
const heats = [200, 400, 800, 1600]

// How often the race is run again, if its winner has toppings close together or marked portions.
const most_reruns = 2

// All but `best` stop at the first scheme that will do, and a `glance` gives up after one heat.
// They take the same steps until they stop, so `best` succeeds wherever the others do.
pub type Goal = glance | first | best

// `misfits` are the guests who have no room on their portions, or are pinned somewhere else.
data Trial {
  scheme: Scheme,
  slicing: Slicing,
  placed: List<Placed> = [],
  misfits: List<Guest> = [],
  marked: Int = 0,
  cost: F64,
}

fn Trial.rank(self) -> (Int, Int, F64) { (@misfits.size, @marked, @cost) }

data Annealer { goal: Goal, job: Job, setting: Setting, whole: Region, targets: Targets }

// Cuts, and a place for each guest that they have room for.
pub data Proposal { layout: Layout, placed: List<Placed> }

// `job` has only the solids that stay put. Returns none if they block every scheme, or if a
// topping is plainly too large.
pub fn propose(job: Job, setting: Setting, goal: Goal) -> Proposal? {
  if setting.guests.any(guest => is_too_large(guest, job)) { return none }
  annealer = Annealer {
    goal,
    job,
    setting,
    whole: Region.whole(job, Leeway {}),
    targets: Targets.of(job),
  }

  var rng = random.new(1)
  var best = try annealer.race(edit rng)
  for _ in 0..most_reruns {
    is_poor = if job.solids.is_empty() { setting.is_crowded(best.placed) } else { best.marked > 0 }
    if goal != :best or not best.misfits.is_empty() or not is_poor { break }
    if annealer.race(edit rng) is some(rival) and rival.rank() < best.rank() { best = rival }
  }

  layout = Layout { pattern: pattern_of(job, best.scheme.skeleton), steps: best.slicing.steps }
  Proposal { layout, placed: best.placed }
}

// Whether a topping and the room round it cover more than a fair portion has.
fn is_too_large(guest: Guest, job: Job) -> Bool {
  targets = Targets.of(job)
  pi * (guest.radius + cut_room).powi(2) > targets.area_of(guest.helping) * (1.0 + targets.margin)
}

// Each skeleton is entered twice.
fn Annealer.race(self, edit rng: Rng) -> Trial? {
  var trials = List<Trial>()
  for skeleton in skeletons(@job) + skeletons(@job) {
    trials.push(@first_try(skeleton, edit rng) else continue)
  }

  for length in heats {
    for edit trial in trials {
      @anneal(edit trial, length, edit rng)
      if @will_do(trial) { return trial }
    }

    trials.sort_by(it => it.rank())
    if @goal == :glance { break }
    trials.truncate((trials.size + 1) / 2)
  }

  trials.first()
}

fn Annealer.will_do(self, trial: Trial) -> Bool { @goal != :best and trial.misfits.is_empty() }

// Solids can block a scheme altogether, so it may take a few.
fn Annealer.first_try(self, skeleton: Skeleton, edit rng: Rng) -> Trial? {
  guests = @setting.guests + @setting.pinned.map(it => it.guest)
  for _ in 0..10 {
    return @judge(Scheme(skeleton, @job.cake, @job.order, guests, edit rng)) else continue
  }

  none
}

// Plain cuts do for any angle too.
fn skeletons(job: Job) -> List<Skeleton> {
  var found = List<Skeleton>()
  total = job.order.total()
  for is_upright in [false, true] {
    if job.style != :rows and job.cake is :round(_) {
      // Half a wedge's turn puts a wedge on the middle line, for an odd number of guests.
      for turn in [0.0, pi / F64(total)] {
        found.push(Skeleton { strip_count: min(2, total), is_upright, is_fanned: true, turn })
      }
    }

    if job.style == :wedges { continue }
    length = F64(if is_upright { job.cake.width() } else { job.cake.depth() })
    square = (length / (F64(job.cake.area()) / F64(total)).sqrt()).floor().to_int_clamped(1, total)
    for strip_count in max(1, square - 1)..=min(total, square + 2) {
      found.push(Skeleton { strip_count, is_upright })
    }
  }

  found
}

fn pattern_of(job: Job, skeleton: Skeleton) -> Pattern {
  match job.style {
    :rows => if skeleton.is_upright { :columns } else { :rows }
    :wedges => :wedges
    :freehand => :freehand
  }
}

// Wanders from a trial, and replaces it with any better one that it comes across.
fn Annealer.anneal(self, edit best: Trial, length: Int, edit rng: Rng) {
  var current = copy best
  for step in 0..length {
    if @will_do(best) { return }
    var scheme = copy current.scheme
    for _ in 0..=rng.below(2) { scheme.vary(current.misfits, edit rng) }
    if scheme == current.scheme { continue }
    trial = @judge(scheme) else continue
    if trial.rank() < best.rank() { best = trial }
    temperature = 5.0 * 0.1.pow(F64(step) / F64(length))
    if trial.cost - current.cost < -temperature * rng.float().ln() { current = trial }
  }
}

fn Annealer.judge(self, scheme: Scheme) -> Trial? {
  slicing = try slice(scheme, @whole, @targets)
  var trial = Trial {
    scheme,
    slicing,
    cost: slicing.crookedness + if scheme.skeleton.is_upright { 1.0 } else { 0.0 },
  }

  var all = List<Placed>()
  for (outline, seat) in slicing.portions {
    margins = (outline.area() / @targets.area_of(seat.helping) - 1.0).abs() / @targets.margin
    if margins > 1.0 { trial.marked += 1 }
    trial.cost += if margins > 1.0 {
      20.0 + margins
    } else {
      2.0 * margins.powi(2) + 4.0 * margins.powi(4)
    }

    if not scheme.skeleton.is_fanned { trial.cost += 6.0 * max(0.0, outline.thinness() - 1.0) }

    guest = seat.guest else continue
    if guest.pin is some(pin) {
      if outline.holds(pin) { continue }
      trial.misfits.push(guest)
      trial.cost += 10.0 + outline.nearest_to(pin).distance_to(pin) / 4.0
      continue
    }

    fit = @setting.berth(outline, guest.radius).best_fit()
    trial.cost += fit.cost + 2.0 * fit.shortfall
    all.push(Placed { guest, at: fit.at })
    if fit.shortfall > 0.0 {
      trial.misfits.push(guest)
    } else {
      trial.placed.push(Placed { guest, at: fit.at })
    }
  }

  trial.cost += 4.0 * F64(trial.misfits.size) + @setting.untidiness(all)
  trial
}
