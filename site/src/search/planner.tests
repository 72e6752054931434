import ../helpers { planned }
import ../rules/cake { Cake }
import ../rules/clearance { Cut, Footprint, Spot }
import ../rules/job { Solid }
import ../rules/order { Order }
import ../rules/samples { flower }
import ./grid_model { areas_after }

fn cuts_of(plan: Plan) -> List<Cut> { plan.strokes.map(stroke => stroke.cut) }

const six = Job { cake: :rectangle(300, 200), order: Order { small: 6, large: 0 } }

test "a bare sheet cake is cut in a plain grid" {
  ends = cuts_of(planned(six)).map(cut => (Int(cut.from.x), Int(cut.to.x)))
  expect ends.filter(((from, to)) => from == to).map(it => it.0) == [-500, 500, -500, 500]
  expect planned(six).portions.all(portion => portion.area == 10_000)
}

test "a bare round cake's wedges meet in the middle" {
  plan = planned(Job { cake: :round(200), order: Order { small: 8, large: 0 }, style: :wedges })
  center = Spot { x: 0, y: 0 }
  expect cuts_of(plan).count(cut => cut.from == center or cut.to == center) == 6
  expect plan.portions.all(portion => portion.percent_off == 0)
}

test "the cuts shift round a flower that's in their way, and stay fair" {
  plan = planned(Job { ..six, solids: [flower(1, -45, -70)] })
  expect cuts_of(plan) != cuts_of(planned(six)) and plan.marked_count() == 0
}

test "each guest's flower gets a small portion of its own" {
  solids = [(-110, -60), (0, -60), (110, 60)].map(((x, y)) => flower(x, x, y, promised: :small))
  plan = planned(Job { ..six, order: Order { small: 3, large: 9 }, solids })
  expect plan.fault_count() == 0
}

test "a decoration that's larger than a portion makes a marked one" {
  plan = planned(Job { ..six, solids: [flower(1, 0, 0, radius: 70)] })
  expect plan.portions[plan.portion_under(plan.job.solids[0]) else panic("lost")].is_marked
}

test "the whole cake makes up for a large plaque, and not just its strip" {
  footprint = Footprint {
    center: Spot { x: 0, y: 0 },
    half_width: 700,
    half_depth: 80,
    radius: 100,
  }

  plaque = Solid { id: 0, footprint }
  plan = planned(Job {
    cake: :rectangle(450, 300),
    order: Order { small: 20, large: 50 },
    solids: [plaque],
  })

  // The plaque's own portion has to be marked, and the one that's wedged beside it may be.
  expect 1 <= plan.marked_count() <= 2
}

test "the cuts hold still while a flower moves within its portion, and straighten once it has gone" {
  dodging = planned(Job { ..six, solids: [flower(1, -45, -70)] }).layout
  nudged = Job { ..six, solids: [flower(1, -45, -71)] }
  expect planned(nudged).layout != dodging
  expect plan_for(nudged, previous: dodging).plan()?.layout == dodging
  expect plan_for(six, previous: dodging).plan()?.layout == planned(six).layout
}

test "a layout is dropped if it would cut a flower, or is in another style" {
  grid = planned(six).layout
  crossed = Job { ..six, solids: [flower(1, -45, -70)] }
  expect plan_for(crossed, previous: grid).plan()?.layout == planned(crossed).layout
  expect restore(crossed, grid).plan()?.layout == planned(crossed).layout
  expect plan_for(Job { ..six, style: :freehand }, previous: grid).plan()?.layout.pattern
    == :freehand
}

test "the planner says why there's no plan" {
  expect plan_for(Job { ..six, order: Order { small: 0, large: 0 } }) is :nothing_ordered
  expect plan_for(Job { cake: :rectangle(100, 100), order: Order { small: 21, large: 0 } })
    is :too_small
  expect plan_for(Job { ..six, cake: :round(100), solids: [flower(1, 0, 0, radius: 47)] })
    is :blocked
}

test "a portion of just 5 cm² is served, whichever size is the smaller" {
  cake = Cake.rectangle(100, 100)
  for order in [Order { small: 20, large: 0 }, Order { small: 0, large: 20 }] {
    expect plan_for(Job { cake, order }) is :planned(_)
  }

  expect plan_for(Job { cake, order: Order { small: 0, large: 21 } }) is :too_small
  expect plan_for(Job { cake, order: Order { small: 1, large: 13 } }) is :too_small
}

test "one portion needs no cuts, even under a decoration that covers it" {
  order = Order { small: 0, large: 1 }
  for style in Style.all {
    plan = planned(Job { cake: :round(100), order, style, solids: [flower(1, 0, 0, radius: 47)] })
    expect plan.strokes.is_empty() and plan.portions[0].percent_off == 0
  }
}

test "the largest order is cut fairly" {
  order = Order { small: 100, large: 100, ratio: :quarter_more }
  for style in Style.all {
    expect planned(Job { cake: :round(800), order, style }).marked_count() == 0
  }
}

type Few = Int where 0 <= it <= 9
type Breadth = Int where 110 <= it <= 170
type Place = Int where -35 <= it <= 35

fn cake_of(width: Breadth, depth: Breadth?) -> Cake {
  if depth is some(given) { :rectangle(width, given) } else { :round(width) }
}

test "a bare cake is always cut fairly" (
  width: Breadth,
  depth: Breadth?,
  small: Few,
  large: Few,
  style: Style,
) {
  order = Order { small: small + 1, large: large / 2, margin: 2 }
  expect planned(Job { cake: cake_of(width, depth), order, style }).marked_count() == 0
}

test "following the cuts leaves the pieces that the plan lists" (
  width: Breadth,
  depth: Breadth?,
  small: Few,
  large: Few,
  style: Style,
  flowers: [(Place, Place)],
) {
  set_time_limit(120s)
  solids = flowers[..min(flowers.size, 4)].map(((x, y)) => flower(0, x, y, radius: 9))
  job = Job { cake: cake_of(width, depth), order: Order { small, large }, style, solids }
  outcome = plan_for(job, effort: :quick)
  if small + large == 0 {
    expect outcome is :nothing_ordered
    return
  }

  if small > 0 and job.cake.area() * 2 < 500 * (2 * small + 3 * large) {
    expect outcome is :too_small
    return
  }

  :planned(plan) = outcome else panic("no plan was found")
  areas = areas_after(job.cake, cuts_of(plan))
  expect areas.size == small + large

  // The grid can be wrong by half a cell all round a piece.
  slack = plan.portions.map(it => it.outline.perimeter() / 2.0).max() else panic("no portions")
  for i, area in plan.portions.map(it => F64(it.area)).sorted() {
    expect areas[i].is_near(area, slack)
  }

  expect (plan.portions.sum(it => Int(it.area)) - job.cake.area()).abs() <= areas.size
}
