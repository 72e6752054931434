// A design whose guests' toppings the page has placed, with the cuts that it placed them for. Only
// this file can make one, so a search can propose whatever it likes.
import ./clearance { Cut, Footprint, guest_room, misses }
import ./decoration { Decoration }
import ./design { Design }
import ./layout { Layout }
import ./overhang { fits, sticks_out }
import ./plan { Plan }

pub type Arrangement {
  pub readonly before: Design,
  pub readonly after: Design,
  pub readonly plan: Plan,
}
  // Nothing changes but the cuts, and the places of the guests' toppings that aren't pinned.
  claim identical(@after, Design {
    ..@before,
    decorations: @after.decorations,
    layout: some(@plan.layout),
  })
  claim @after.decorations.size == @before.decorations.size
  claim every id, was in @before.decorations {
    now = @after.decorations[id]
    now == if was.is_movable() { Decoration { ..was, x: now.x, y: now.y } } else { was }
  }
  // The saved layout gives this plan again, and it's in the chosen style.
  claim identical(Plan.check(@after.job(), @plan.layout), some(@plan))
  claim @plan.layout.pattern.style == @after.job().style
  // Every guest, pinned or not, has a portion of the promised size, and no two have the same one.
  claim every id in 0..@after.decorations.size { is_served(@after.decorations, id, @plan) }
  // Each topping that was placed has 4 mm to every cut and to the edge, and is on nothing else.
  claim every id, placed in @after.decorations {
    if placed.is_movable() { is_well_placed(@after.decorations, id, @plan) }
  }
  // Unless a solid had to stay put, no portion is marked, and rows have no slanting cut.
  claim if every it in @before.decorations { it.is_movable() or not it.is_solid() } {
    (every portion in @plan.portions { not portion.is_marked })
      and if @plan.layout.pattern.style == :rows {
        every stroke in @plan.strokes {
          stroke.cut.from.x == stroke.cut.to.x or stroke.cut.from.y == stroke.cut.to.y
        }
      }
  }

spec fn is_served(decorations: [Decoration], id: Size, plan: Plan) -> Bool {
  helping = decorations[id].promised() else return true
  plan.portion_at(decorations[id].center()) is some(index)
    and plan.portions[index].helping == helping
    and every j, other in decorations {
      j == id or other.promised() is none or plan.portion_at(other.center()) != some(index)
    }
}

spec fn is_well_placed(decorations: [Decoration], id: Size, plan: Plan) -> Bool {
  placed = decorations[id]
  (every stroke in plan.strokes { misses(stroke.cut, placed.footprint(), 40) })
    and fits(grown(placed.footprint(), 40), plan.job.cake)
    and every j, other in decorations { j == id or is_off(placed, other) }
}

// Returns none if these decorations and cuts break a rule.
pub fn Arrangement.check(
  before: Design,
  decorations: List<Decoration>,
  layout: Layout,
) -> Arrangement? {
  claim if result is some(arrangement) { identical(arrangement.before, before) }

  if decorations.size != before.decorations.size { return none }
  for id, was in before.decorations {
    now = decorations[id]
    if now != if was.is_movable() { Decoration { ..was, x: now.x, y: now.y } } else { was } {
      return none
    }
  }

  after = Design { ..before, decorations, layout }
  plan = try Plan.check(after.job(), layout)
  if layout.pattern.style != plan.job.style { return none }
  for id in 0..decorations.size {
    if not has_own_portion(decorations, id, plan) { return none }
    if decorations[id].is_movable() and not has_guest_room(decorations, id, plan) { return none }
  }

  if not before.has_fixed_solid() and not is_plain(plan) { return none }
  Arrangement { before, after, plan }
}

fn has_own_portion(decorations: [Decoration], id: Size, plan: Plan) -> Bool {
  require id < decorations.size
  claim result == is_served(decorations, id, plan)

  helping = decorations[id].promised() else return true
  index = plan.portion_at(decorations[id].center()) else return false
  for j, other in decorations {
    if j != id and other.promised() is not none and plan.portion_at(other.center()) == some(index) {
      return false
    }
  }

  plan.portions[index].helping == helping
}

fn has_guest_room(decorations: [Decoration], id: Size, plan: Plan) -> Bool {
  require id < decorations.size
  claim if result { is_well_placed(decorations, id, plan) }

  footprint = decorations[id].footprint()
  for j, other in decorations {
    if j != id and not is_off(decorations[id], other) { return false }
  }

  plan.strokes.all(stroke => stroke.cut.is_clear_of(footprint, room: guest_room))
    and not sticks_out(grown(footprint, guest_room), plan.job.cake)
}

fn grown(footprint: Footprint, room: Int) -> Footprint {
  Footprint { ..footprint, radius: footprint.radius + room }
}

// Whether a topping doesn't overlap another decoration. Piping counts as a band along its curve, as
// deep as its letter size and with round ends, and anything else by its outline.
fn is_off(topping: Decoration, other: Decoration) -> Bool {
  // Two toppings' centers are at least as far apart as their two radiuses.
  claim if topping.item is :topping(a) and other.item is :topping(b) {
    (dx, dy) = (topping.x - other.x, topping.y - other.y)
    result == (4 * (dx * dx + dy * dy) >= (a.size + b.size) * (a.size + b.size))
  }

  (circle, outline) = (topping.footprint(), other.footprint())
  if other.item is :message(message) and message.mount == :piped {
    reach = F64(circle.radius) / 10.0 + F64(message.size) / 2.0
    return message.length() == 0 or message.distance_to(topping.center() - other.center()) >= reach
  }

  across = max(0, (circle.center.x - outline.center.x).abs() - outline.half_width)
  down = max(0, (circle.center.y - outline.center.y).abs() - outline.half_depth)
  radiuses = circle.radius + outline.radius
  across * across + down * down >= radiuses * radiuses
}

fn is_plain(plan: Plan) -> Bool {
  plan.portions.all(portion => not portion.is_marked)
    and (plan.layout.pattern.style != :rows or plan.strokes.all(stroke => is_square(stroke.cut)))
}

fn is_square(cut: Cut) -> Bool { cut.from.x == cut.to.x or cut.from.y == cut.to.y }
