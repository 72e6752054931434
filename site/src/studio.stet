// The design that's being worked on, and its plan. Every change to it goes through this file, which
// lays out the cuts again, adds a step to the history and saves the result in the browser.
import storage
import extra/undo
import ./bursts { Burst }
import ./examples { Example }
import ./rules/advice { Advice }
import ./rules/design { Design }
import ./rules/geometry { Point }
import ./rules/overhang
import ./rules/units { Unit }
import ./search/planner { plan_for }
import ./search/project { Answer, Project }

// Only `:unsent` outlasts a crash. Until it has a design, one from an older version of the page
// stands in.
live older = storage.slot("design", Example.birthday.design())
live saved = storage.slot("design", @older.value, area: :unsent, on.outside_change: start_afresh())
live saved_unit = storage.slot("unit", Unit.centimeters)
live saved_rounding = storage.slot("round_figures", false)

var history = undo.History<Design>.new(max_steps: 200)

// The burst that the latest step of Undo is open to, and whether it has laid out cuts in a hurry.
data OpenBurst { burst: Burst, is_hurried: Bool = false }
var open_burst: OpenBurst? = none

// A drag isn't saved until it ends. `grip` is from the pointer to the decoration's center.
data Drag { id: Size, grip: Point, project: Project }
var drag: Drag? = none

// The index of the decoration that's being worked on.
pub var selected: Size? = none

pub live unit = @saved_unit.value
pub live wants_round_figures = @saved_rounding.value
pub live is_dragging = @drag is not none
pub live can_undo = @history.can_undo()
pub live can_redo = @history.can_redo()

// These are apart so that a change of color or of name doesn't work the plan out again.
live saved_job = @saved.value.job()
live saved_layout = @saved.value.layout
live saved_answer = Answer(@saved_job, @saved_layout)
live saved_project = Project(@saved.value, known: @saved_answer)

// Every screen draws these two, which are the halves of one project.
live project = @drag?.project else @saved_project
pub live design = @project.design
pub live outcome = @project.outcome
tested claim if @outcome is :planned(plan) { plan.job == @design.job() }

// The indexes of the decorations to warn of.
pub live overhanging = overhang.overhanging(@design.decorations, @design.cake)

pub fn set_unit(chosen: Unit) { @saved_unit.set(chosen) }
pub fn set_round_figures(is_wanted: Bool) { @saved_rounding.set(is_wanted) }

pub fn select(id: Size?) {
  if id != @selected { end_burst() }
  @selected = id
}

// Each change is a step of Undo, unless it carries on a burst. bursts.stet says when to give one.
pub fn change(make_change: fn(edit Design), burst: Burst? = none) {
  var next = copy @design
  make_change(edit next)
  save_with_cuts(next, burst)
}

// The cuts are searched for only if the saved ones were for something else.
fn save_with_cuts(take next: Design, burst: Burst?) {
  effort = burst?.effort else :full
  previous = @outcome.plan()?.layout else next.layout
  needs_cuts = not next.job().cuts_like(@saved_job)
  if needs_cuts {
    next.layout =
      plan_for(next.job(), previous: previous, effort: effort).plan()?.layout else previous
  }

  save(next, burst)
  if needs_cuts and effort == :quick and edit @open_burst is some(open) { open.is_hurried = true }
}

// Takes a design as it is, with its own layout.
pub fn replace(next: Design) {
  @selected = none
  save(next, none)
}

pub fn design_after(advice: Advice) -> Design? { @project.design_after(advice) }

pub fn follow(advice: Advice) { replace(design_after(advice) else return) }

fn save(next: Design, burst: Burst?) {
  @drag = none
  if next == @saved.value { return }
  if burst is none or burst != @open_burst?.burst {
    @history.record(@saved.value)
    @open_burst = burst.map(it => OpenBurst { burst: it })
  }

  @saved.set(next)
}

// The hand has left a control that makes this kind of burst.
pub fn let_go(burst: Burst) {
  if burst.ends_on_letting_go { end_burst() }
}

// The next change will be a new step of Undo.
pub fn end_burst() {
  ended = @open_burst.take() else return
  if ended.is_hurried { search_properly() }
}

// Makes up for hurried cuts. Any better ones belong to the same step of Undo.
fn search_properly() {
  plan = plan_for(@saved_job, previous: @saved_layout).plan() else return
  @saved.set(Design { ..@saved.value, layout: plan.layout })
}

pub fn undo() { travel(true) }
pub fn redo() { travel(false) }

fn travel(is_back: Bool) {
  var reached = copy @saved.value
  has_moved = if is_back { @history.undo(edit reached) } else { @history.redo(edit reached) }
  (@drag, @open_burst) = (none, none)
  if not has_moved { return }

  // With one more or fewer, the index may now be another decoration's.
  if reached.decorations.size != @saved.value.decorations.size { @selected = none }
  @saved.set(reached)
}

// Another tab has changed the design, so Undo here would erase its work.
fn start_afresh() {
  @history.clear()
  (@drag, @open_burst, @selected) = (none, none, none)
}

// A press comes before the field that had the focus hears of it. So the typing's burst ends here,
// or the drag would start from cuts that are about to be replaced.
pub fn begin_drag(id: Size, pointer: Point) {
  end_burst()
  grip = @design.decorations[id].center() - pointer
  @drag = Drag { id, grip, project: @project }
}

pub fn drag_to(pointer: Point) {
  if edit @drag is some(held) { held.project.drag(held.id, pointer + held.grip) }
}

// A press that moved nothing opens the decoration's settings. A real drag doesn't, so that they
// don't cover what there is to say about the new plan.
pub fn end_drag() {
  held = @drag else return
  if held.project.design == @saved.value {
    select(held.id)
  } else if @selected != held.id {
    select(none)
  }

  save_with_cuts(held.project.design, none)
}

pub fn cancel_drag() { @drag = none }

pub fn nudge(id: Size, step: Point) {
  target = @design.decorations[id].center() + step
  change(it => it.decorations[id].place(target, it.cake), burst: :nudge)
}
