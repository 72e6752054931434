// What the page says about a plan.
import ./rules/advice { Move }
import ./rules/cake { Cake }
import ./rules/decoration { max_letters }
import ./rules/design { Design, max_decorations }
import ./rules/figures { Figures }
import ./rules/guest_list { Refusal }
import ./rules/job { Solid }
import ./rules/order { Helping, Order }
import ./rules/overhang { overhanging }
import ./rules/plan { Plan }
import ./rules/units { Unit }
import ./search/planner { Outcome, refusal }

pub fn signed_percent(percent: Int) -> Text {
  if percent > 0 { "+{percent}%" } else if percent < 0 { "−{-percent}%" } else { "0%" }
}

// Such as "8 small and 22 large".
pub fn helpings(order: Order) -> Text {
  if order.large == 0 { return "{order.small} small" }
  if order.small == 0 { return "{order.large} large" }
  "{order.small} small and {order.large} large"
}

pub fn headline(outcome: Outcome, order: Order, has_overhang: Bool) -> Text {
  portions = order.total().with_noun("portion", "portions")
  match outcome {
    :planned(plan) if plan.marked_count() > 0 => "{portions}, {plan.marked_count()} marked"
    :planned(plan) if plan.fault_count() > 0 or has_overhang =>
      "{order.total().with_noun("fair portion", "fair portions")}, but…"
    :planned(_) => order.total().with_noun("fair portion", "fair portions")
    :nothing_ordered => "No portions yet"
    :too_small | :blocked => "Can’t cut {portions}"
  }
}

pub fn explanation(outcome: Outcome, order: Order) -> Text {
  match outcome {
    :planned(plan) => {
      fairness = if plan.marked_count() == 0 {
        ", each within {order.margin}% of its size"
      } else {
        ""
      }

      solids = if plan.job.solids.is_empty() { "" } else { " Every solid decoration stays whole." }
      "{helpings(order)}{fairness}.{solids}"
    }
    :nothing_ordered => "Say how many small and large portions the order is for."
    :too_small => "Portions would be under 5 cm², which is too small to serve. Choose a larger cake, or fewer portions."
    :blocked =>
      "No straight cuts were found that give {helpings(order)} and miss every solid decoration."
  }
}

// A sentence for each marked portion, and for each guest who won't get what was promised.
pub fn faults(plan: Plan, design: Design) -> List<Text> {
  var sentences = List<Text>()
  for i, portion in plan.portions {
    if portion.is_marked {
      sentences.push("Portion {i + 1} is {misfit(portion.percent_off)}.")
    }
  }

  sentences + broken_promises(plan, design)
}

// The same for a card with figures, whose cuts aren't quite the picture's.
pub fn faults_as_cut(figures: Figures, design: Design) -> List<Text> {
  sentences = figures.notes().map(note => if note.percent_off is some(percent) {
    "By the figures below, portion {note.index + 1} is {misfit(percent)}."
  } else {
    "The figures below bring portion {note.index + 1} within the margin."
  })

  sentences + broken_promises(figures.plan, design)
}

pub fn overhang_warning(design: Design, id: Int) -> Text {
  "{design.name_of(id)} overhangs the edge. Make it smaller, or move it onto the cake."
}

fn misfit(percent_off: Int) -> Text {
  "{percent_off.abs()}% too {if percent_off > 0 { "large" } else { "small" }}"
}

fn broken_promises(plan: Plan, design: Design) -> List<Text> {
  plan.broken_promises().map(solid => broken_promise(plan, solid, design))
}

fn broken_promise(plan: Plan, solid: Solid, design: Design) -> Text {
  name = design.name_of(solid.id)
  index = plan.portion_under(solid) else return "{name} is off the cake."
  helping = plan.portions[index].helping
  if solid.promised == helping {
    return "{name} shares portion {index + 1} with another guest’s."
  }

  "{name} is on portion {index + 1}, which is {helping.name}."
}

// Such as "0.6 cm left and 0.2 cm up", as it's seen on the screen.
pub fn direction(move: Move, unit: Unit) -> Text {
  var parts = List<Text>()
  for (distance, less, more) in [(move.right, "left", "right"), (move.forward, "up", "down")] {
    if distance == 0 { continue }
    parts.push("{unit.length(F64(distance.abs()))} {if distance < 0 { less } else { more }}")
  }

  parts.join(" and ")
}

// What following the advice would give. `design` has the moves made.
pub fn benefit(after: Plan, design: Design) -> Text {
  (marked, let_down) = (after.marked_count(), after.broken_promises().size)
  over = overhanging(design.decorations, design.cake).size
  still_over = "{over.with_noun("decoration", "decorations")} overhanging"
  if marked + let_down == 0 {
    rest = if over == 0 { "with nothing left to mend" } else { "but leaves {still_over}" }
    return "That gives {headline(:planned(after), after.job.order, false)}, {rest}."
  }

  var left = List<Text>()
  if marked > 0 {
    left.push(marked.with_noun("marked portion", "marked portions"))
  }

  if let_down > 0 {
    left.push(let_down.with_noun("guest’s decoration misplaced", "guests’ decorations misplaced"))
  }

  if over > 0 { left.push(still_over) }
  "That leaves {left.join(" and ")}."
}

// What to try when no small move would help.
pub fn last_resort(design: Design) -> Text {
  job = design.job()
  if design.overpromised() is some(helping) {
    guests = design.promised_count(helping).with_noun("guest is", "guests are")
    return "{guests} promised a {helping.name} portion, but the order has {job.order.count(helping)}."
  }

  if job.solids.first_where(solid => job.is_oversized(solid)) is some(solid) {
    is_plaque = design.decorations[solid.id].item is :message(_)
    remedy = if is_plaque { "Make it smaller, or have it lifted off" } else { "Make it smaller" }
    return "{design.name_of(solid.id)} takes more room than a portion has. {remedy}."
  }

  "Try a wider margin, another way of cutting, or smaller decorations that are further apart."
}

pub fn list_refusal(reason: Refusal, helping: Helping, order: Order) -> Text {
  why = match reason {
    :no_names => "Type the guests’ names, one to a line."
    :long_name(name) =>
      "The name that begins “{name.first_bytes(20)}” is over {max_letters} letters."
    :too_many_decorations(count) =>
      "The cake would have {count} decorations, and it can have up to {max_decorations}."
    :too_many_guests(count) => "{count.with_noun("guest", "guests")} would be promised a {helping.name} portion, but the order has {order.count(helping)}."
  }

  "Nobody was added. {why}"
}

pub fn why_not_arranged(design: Design) -> Text {
  if refusal(design.job()) is some(reason) {
    explanation(reason, design.order)
  } else {
    last_resort(design)
  }
}

// What's pinned, for when that may be why something can't be done.
pub fn pins(design: Design) -> Text? {
  match design.pinned().map(id => design.name_of(id)) {
    [] => none
    [name] => "{name} is pinned, so it stays where it is. Unpinning it may help."
    names =>
      "These are pinned, so they stay where they are: {names.join(", ")}. Unpinning some may help."
  }
}

pub fn title(design: Design) -> Text {
  if design.title.is_blank() { "Your cake" } else { design.title.trim() }
}

// Such as "For Bo · 30 × 20 cm · 6 portions".
pub fn summary(design: Design, unit: Unit) -> Text {
  portions = design.order.total().with_noun("portion", "portions")
  "{title(design)} · {cake_size(design.cake, unit)} · {portions}"
}

pub fn cake_size(cake: Cake, unit: Unit) -> Text {
  match cake {
    :round(diameter) => "{unit.amount(diameter)} {unit.symbol} round"
    :rectangle(width, depth) => "{unit.amount(width)} × {unit.amount(depth)} {unit.symbol}"
  }
}
