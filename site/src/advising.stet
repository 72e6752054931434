// Looks for small moves whenever the plan is at fault. That takes a second or so, in a worker.
import worker
import ./rules/advice { Advice }
import ./rules/job { Job }
import ./search/adviser { advise, soft_covers }
import ./search/fitting { Cover }
import ./studio

// A review says what it's of, so that it's never shown for a design that has changed since.
data Review { job: Job, soft: List<Cover>, pinned: List<Int>, faults: Int?, advice: Advice? }
var review: Review? = none

live job = studio.design.job()
live soft = soft_covers(studio.design.decorations)
live pinned = studio.design.pinned()
live faults = studio.outcome.plan()?.fault_count()

live is_reviewed = @review is some(last)
  and (last.job, last.soft, last.pinned, last.faults) == (@job, @soft, @pinned, @faults)

pub live is_needed = studio.outcome is :blocked or (@faults else 0) > 0
pub live is_looking = @is_needed and not @is_reviewed
pub live advice = if @is_needed and @is_reviewed { @review?.advice } else { none }

task look_for_moves {
  run while @is_looking and not studio.is_dragging
  restart on @job, @soft, @pinned, @faults

  // Another change often follows at once.
  await sleep(200ms)
  (asked, covers, held, outcome) = (@job, @soft, @pinned, studio.outcome)
  found = await worker.run(() => advise(asked, outcome.plan(), covers, pinned: held))
    else advise(asked, outcome.plan(), covers, pinned: held)
  @review = Review {
    job: asked,
    soft: covers,
    pinned: held,
    faults: outcome.plan()?.fault_count(),
    advice: found,
  }
}

pub fn follow_advice() { studio.follow(@advice else return) }
