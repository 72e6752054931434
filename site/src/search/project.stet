// A design together with its plan. The page shows both from one of these, so the cuts on the screen
// and on paper can't be those of another cake.
import ../rules/advice { Advice }
import ../rules/clearance { knife_room, misses }
import ../rules/design { Design, keeps_pins }
import ../rules/geometry { Point }
import ../rules/job { Job }
import ../rules/layout { Layout }
import ./planner { Outcome, answers, plan_for, restore }

// What a job's saved layout comes to. It can be kept for as long as the job stays the same.
pub type Answer { job: Job, outcome: Outcome }
  claim answers(@outcome, @job)

pub fn Answer.new(job: Job, saved: Layout?) -> Answer {
  claim result.job == job and identical(result.outcome, restore(job, saved))

  Answer { job, outcome: restore(job, saved) }
}

pub type Project { pub readonly design: Design, pub readonly outcome: Outcome }
  claim answers(@outcome, @design.job())
  // In the decorator's terms, nobody goes without, and the knife misses all that's solid.
  claim if @outcome is :planned(plan) {
    plan.portions.count(portion => portion.helping == :small) == @design.order.small
      and plan.portions.count(portion => portion.helping == :large) == @design.order.large
  }
  claim if @outcome is :planned(plan) {
    every decoration in @design.decorations {
      if decoration.is_solid() {
        every stroke in plan.strokes { misses(stroke.cut, decoration.footprint(), knife_room) }
      }
    }
  }

// The `known` answer is used only if it's for this design's job.
pub fn Project.new(design: Design, known: Answer? = none) -> Project {
  claim identical(result.design, design)
  claim identical(
    result.outcome,
    if known is some(answer) and answer.job == design.job() {
      answer.outcome
    } else {
      restore(design.job(), design.layout)
    },
  )

  job = design.job()
  if known is some(answer) and answer.job == job {
    return Project { design, outcome: answer.outcome }
  }

  Project { design, outcome: restore(job, design.layout) }
}

// One step of a drag, which is planned in a hurry.
pub fn Project.drag(edit self, id: Size, target: Point) {
  var design = copy @design
  design.decorations[id].place(target, design.cake)
  job = design.job()
  if job == @design.job() {
    @design = design
    return
  }

  previous = @outcome.plan()?.layout else design.layout
  self = Project { design, outcome: plan_for(job, previous: previous, effort: :quick) }
}

// The design to go on with if the advice is taken. It's none if that's advice for another cake, or
// would move a pinned decoration.
pub fn Project.design_after(self, advice: Advice) -> Design? {
  claim (result is not none)
    == (advice.job == @design.job()
      and @outcome is :planned(_) | :blocked
      and not advice.moves_any_of(@design.pinned()))
  claim if result is some(design) { keeps_pins(@design, design) }

  // Once it's saved and its plan is worked out again, that's the very plan that was promised.
  claim if result is some(design) { identical(Project(design).outcome, :planned(advice.plan)) }

  if advice.job != @design.job() or @outcome is :nothing_ordered | :too_small { return none }
  if advice.moves_any_of(@design.pinned()) { return none }
  @design.after(advice)
}
