// Arranges the guests' toppings when asked to. That takes a second or so, in a worker.
import worker
import ./rules/design { Design }
import ./search/arranger { arrange }
import ./studio

// How the last request went. It's `overtaken` if the design changed before it was done.
pub type Report = arranged | unchanged | nothing_to_move | not_found | overtaken

// A notice says what it's about, so that it's never shown for a design that has changed since.
data Notice { design: Design, report: Report }
var notice: Notice? = none

pub live report = if @notice is some(last) and last.design == studio.design { some(last.report) } else { none }
pub live is_busy = work_on.running

// Undoing the change doesn't bring it back.
task lapse {
  run while @notice is not none and @report is none

  @notice = none
}

fn tell(said: Report) { @notice = Notice { design: studio.design, report: said } }

pub fn arrange_cake() {
  if not studio.design.decorations.any(it => it.is_movable()) { return tell(:nothing_to_move) }
  work_on(studio.design)
}

action work_on(design: Design) {
  restart if running

  @notice = none
  found = await worker.run(() => arrange(design)) else arrange(design)
  if studio.design != design { return tell(:overtaken) }
  after = found?.after else return tell(:not_found)
  studio.replace(after)
  tell(if after == design { :unchanged } else { :arranged })
}
