// The design that's being worked on, and its plan. Every change to it goes through this file, which
// lays out the cuts again and saves the result in the browser.
import storage
import ./examples
import ./rules/design { Design }
import ./rules/units { Unit }
import ./search/planner { plan_for, restore }

live saved = storage.slot("design", examples.birthday())
live saved_unit = storage.slot("unit", Unit.centimeters)

pub live design = @saved.value
pub live unit = @saved_unit.value

// These are apart so that a change of color or of name doesn't work the plan out again.
live job = @design.job()
live layout = @design.layout
pub live outcome = restore(@job, @layout)

pub fn set_unit(chosen: Unit) { @saved_unit.set(chosen) }

pub fn change(make_change: fn(edit Design)) {
  var next = copy @design
  make_change(edit next)
  if next == @design { return }
  previous = @outcome.plan()?.layout else next.layout
  planned = if next.job() == @job {
    none
  } else {
    plan_for(next.job(), previous: previous).plan()?.layout
  }

  next.layout = planned else previous
  @saved.set(next)
}
