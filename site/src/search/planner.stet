// Chooses the plan for a job, or says why there's none.
import ../rules/clearance { knife_room }
import ../rules/geometry { middle }
import ../rules/job { Job, Style }
import ../rules/layout { Layout, Pattern, Stroke }
import ../rules/order { Helping }
import ../rules/plan { Plan }
import ../rules/tenths { point_of }
import ./search { Effort, find_layout }

// Anything under 5 cm² falls apart on the knife.
pub const least_portion_area = 500

pub type Outcome = planned(Plan) | nothing_ordered | too_small | blocked

pub fn Outcome.plan(self) -> read Plan? {
  if self is :planned(plan) { plan } else { none }
}

// A plan is for this job and no other, and leaves the knife its full room. An order is turned down
// just when it has to be.
pub spec fn answers(outcome: Outcome, job: Job) -> Bool {
  order = job.order
  is_too_fine = any helping in Helping.all {
    (if helping == :small { order.small } else { order.large }) > 0
      and job.cake.area() * order.shares(helping) < least_portion_area * order.total_shares()
  }

  match outcome {
    :planned(plan) =>
      plan.job == job and plan.room == knife_room and order.total() > 0 and not is_too_fine
    :nothing_ordered => order.total() == 0
    :too_small => is_too_fine
    :blocked => order.total() > 0 and not is_too_fine
  }
}

// The `previous` layout is kept unless the search beats it. So the cuts hold still while a flower
// is moved within its portion, and a change that they can bear never makes the plan worse.
pub fn plan_for(job: Job, previous: Layout? = none, effort: Effort = :full) -> Outcome {
  claim answers(result, job)

  // It gives up only if the previous cuts won't do, and the search has failed in the chosen style,
  // at any angle and in rows.
  claim if result is :blocked {
    every style in [job.style, :freehand, :rows] { search_in(job, style, effort) is none }
  }

  claim if previous is some(layout) and Plan.check(job, layout) is some(kept) {
    result is not :blocked
      and if result is :planned(plan) and layout.pattern.style == job.style {
        plan.fault_count() <= kept.fault_count()
      }
  }

  if refusal(job) is some(reason) { return reason }
  kept = if previous is some(layout) { Plan.check(job, layout) } else { none }
  if search_in(job, job.style, effort) is some(found) {
    if kept is some(plan) and is_worth_keeping(plan, found) { return :planned(plan) }
    return :planned(found)
  }

  // Cuts in another style are better than no cuts.
  if kept is some(plan) { return :planned(plan) }
  for style in [Style.freehand, :rows] {
    if style != job.style and search_in(job, style, effort) is some(found) {
      return :planned(found)
    }
  }

  :blocked
}

// The plan that a saved layout gives. It searches only if that layout won't do.
pub fn restore(job: Job, saved: Layout?) -> Outcome {
  claim answers(result, job)
  claim if saved is some(layout)
      and Plan.check(job, layout) is some(plan)
      and answers(:planned(plan), job) {
    identical(result, :planned(plan))
  }

  if refusal(job) is some(reason) { return reason }
  if saved is some(layout) and Plan.check(job, layout) is some(plan) { return :planned(plan) }
  plan_for(job)
}

// Why the order is turned down, if it is.
pub fn refusal(job: Job) -> Outcome? {
  if job.order.total() == 0 { return :nothing_ordered }
  smallest = if job.order.small > 0 { Helping.small } else { Helping.large }
  if job.cake.area() * job.order.shares(smallest) < least_portion_area * job.order.total_shares() {
    :too_small
  } else {
    none
  }
}

fn search_in(job: Job, style: Style, effort: Effort) -> Plan? {
  Plan.check(job, try find_layout(job, style, effort))
}

fn is_worth_keeping(kept: Plan, found: Plan) -> Bool {
  kept.layout.pattern.style == kept.job.style
    and (kept.fault_count(), 0.8 * roughness(kept)) < (found.fault_count(), roughness(found))
}

// How uneven, thin and crooked a plan's portions look.
fn roughness(plan: Plan) -> F64 {
  unevenness = plan.portions.sum(portion => F64(portion.percent_off).powi(2) / 50.0)
  thinness = plan.portions.sum(portion => max(0.0, portion.outline.thinness() - 1.15))
  unevenness + thinness + plan.strokes.sum(stroke => crookedness(stroke, plan.layout.pattern))
}

// How far a cut is from square, or for a wedge from the middle, in centimeters.
fn crookedness(stroke: Stroke, pattern: Pattern) -> F64 {
  (from, to) = (point_of(stroke.cut.from), point_of(stroke.cut.to))
  match pattern {
    :rows | :columns => min((to.x - from.x).abs(), (to.y - from.y).abs()) / 10.0
    :wedges => (to - from).cross(middle - from).abs() / max(from.distance_to(to), 1.0) / 10.0
    :freehand => 0.0
  }
}
