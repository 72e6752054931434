// The design that's being worked on, and its plan.
import ./examples
import ./search/planner { restore }

pub var design = examples.birthday()

live job = @design.job()
live layout = @design.layout
pub live outcome = restore(@job, @layout)
