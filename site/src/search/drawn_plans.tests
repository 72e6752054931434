// Plans for full-size cakes, set beside a model of the cake that their cuts leave.
import ../helpers { planned }
import ../rules/cover { rough_cover }
import ../rules/design { Design }
import ../rules/drawn { any_cake, party_cake }
import ../rules/labels { label_spot }
import ../rules/plan { Plan }
import ../rules/sight_model { CutCake, Slit, least_room, percent_over, whole_area }
import ../rules/tenths { point_of }
import ./adviser { advise, soft_covers }
import ./planner { plan_for }

fn expect_true_to_its_cuts(design: Design, plan: Plan) {
  slits = plan.strokes.map(it => Slit { from: point_of(it.cut.from), to: point_of(it.cut.to) })
  cut = CutCake { cake: design.cake, slits }
  expect least_room(slits, design.decorations) > 2.0

  // Each portion has a piece of its own, with its number on it, and no piece is left over.
  centers = plan.portions.map(portion => portion.outline.centroid())
  areas = centers.map(center => cut.area_at(center))
  expect centers.size == design.order.small + design.order.large
  expect centers.all(a => centers.count(b => cut.are_together(a, b)) == 1)
  expect (areas.sum() / whole_area(design.cake)).is_near(1.0, 0.001)

  covered = design.decorations.flat_map(it => rough_cover(it))
  for i, portion in plan.portions {
    label = label_spot(portion.outline, covered, 8.0)
    expect cut.are_together(centers[i], label)

    // The ends of a cut are rounded to a tenth of a millimeter, which moves it by up to 0.07.
    slack = 0.07 * portion.outline.perimeter()
    expect areas[i].is_near(F64(portion.area), slack)
    least = percent_over(design, portion.helping, areas[i] - slack)
    most = percent_over(design, portion.helping, areas[i] + slack)
    margin = F64(design.order.margin)
    expect least - 1.0 < F64(portion.percent_off) < most + 1.0
    if portion.is_marked {
      expect least < -margin or most > margin
    } else {
      expect least <= margin and most >= -margin
    }
  }

  // A guest is told the right portion, and it's a fault if that isn't what they were promised.
  guests = design.decorations.filter(it => it.promised() is not none)
  for id, decoration in design.decorations {
    if not decoration.is_solid() { continue }
    index = centers.find_where(it => cut.are_together(it, decoration.center())) else panic("lost")
    expect plan.portion_with(id) == index
    sharers = guests.count(it => cut.are_together(centers[index], it.center()))
    is_let_down = decoration.promised() is some(helping)
      and (helping != plan.portions[index].helping or sharers > 1)
    expect plan.broken_promises().any(solid => solid.id == id) == is_let_down
  }
}

test "a cake like the brief's always gets a plan, which is true to its cuts" (seed: u32) {
  set_time_limit(120s)
  design = party_cake(seed)
  plan = planned(design.job())
  if design.style != :freehand { expect plan.layout.pattern.style == design.job().style }
  expect_true_to_its_cuts(design, plan)
}

// One of these can be too crowded to cut, so they're a fixed sample, and the plans are counted.
test "cakes of every size, with plaques, get plans that are true to their cuts" {
  set_time_limit(240s)
  var with_plans = 0, marked = 0
  for seed in 0..120 {
    design = any_cake(u32(seed))
    :planned(plan) = plan_for(design.job()) else continue
    expect_true_to_its_cuts(design, plan)
    with_plans += 1
    if plan.marked_count() > 0 { marked += 1 }
  }

  expect with_plans == 120 and marked >= 20
}

// A planner that marked every portion would keep the rules too. These are the counts today.
test "most cakes like the brief's are cut fairly, and small moves mend most of the rest" {
  set_time_limit(240s)
  var unmarked = 0, faultless = 0
  for seed in 0..30 {
    design = party_cake(u32(seed))
    (job, soft) = (design.job(), soft_covers(design.decorations))
    plan = planned(job)
    expect plan.layout.pattern.style == job.style
    if plan.marked_count() == 0 { unmarked += 1 }
    if plan.fault_count() == 0 or advise(job, plan, soft)?.plan.fault_count() == 0 {
      faultless += 1
    }
  }

  expect unmarked >= 27 and faultless >= 28
}
