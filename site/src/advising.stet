// Looks for small moves whenever the plan is at fault. That takes a second or so, in a worker.
import worker
import ./rules/advice { Advice }
import ./rules/job { Job }
import ./rules/labels { Cover, soft_covers }
import ./search/adviser { advise }
import ./studio

// A review says what it's of, so that it's never shown for a design that has changed since.
data Review { job: Job, soft: List<Cover>, faults: Int?, advice: Advice? }
var review: Review? = none

live job = studio.design.job()
live soft = soft_covers(studio.design.decorations)
live faults = studio.outcome.plan()?.fault_count()

live is_reviewed =
  @review is some(last) and last.job == @job and last.soft == @soft and last.faults == @faults

pub live is_needed = studio.outcome is :blocked or (@faults else 0) > 0
pub live is_looking = @is_needed and not @is_reviewed
pub live advice = if @is_needed and @is_reviewed { @review?.advice } else { none }

task look_for_moves {
  run while @is_looking and not studio.is_dragging
  restart on @job, @soft, @faults

  // Another change often follows at once.
  await sleep(200ms)
  (asked, covers, outcome) = (@job, @soft, studio.outcome)
  found = await worker.run(() => advise(asked, outcome.plan(), covers))
    else advise(asked, outcome.plan(), covers)
  @review = Review {
    job: asked,
    soft: covers,
    faults: outcome.plan()?.fault_count(),
    advice: found,
  }
}

pub fn follow_advice() { studio.follow(@advice else return) }
