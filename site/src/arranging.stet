// Adds a list of guests, and arranges the guests' toppings. That takes a second or so, in a worker.
import worker
import ./rules/decoration { Diameter }
import ./rules/design { Design }
import ./rules/guest_list { GuestList, Refusal }
import ./search/arranger { arrange_or_offer }
import ./studio

pub var list = GuestList {}

// How the last request went. It's `overtaken` if the design or the list changed before it was done.
pub type Report =
  | arranged
  | unchanged
  | nothing_to_move
  | refused(Refusal)
  | not_found(request: Request, offer: Diameter?)
  | overtaken

// `design` is the one to arrange, which may have the list's guests on it.
pub data Request { design: Design, has_list: Bool }

// A notice says what it's about, so that it's never shown once either of those has changed.
data Notice { design: Design, list: GuestList, report: Report }
var notice: Notice? = none

pub live report = if @notice is some(last) and last.design == studio.design and last.list == @list {
  some(last.report)
} else {
  none
}

pub live is_busy = work_on.running

// Undoing the change doesn't bring it back.
task lapse {
  run while @notice is not none and @report is none

  @notice = none
}

fn tell(said: Report) {
  @notice = Notice { design: studio.design, list: @list, report: said }
}

pub fn set_list(changed: GuestList) { @list = changed }

pub fn add_list() {
  design = @list.added_to(studio.design) catch refusal { return tell(:refused(refusal)) }
  work_on(Request { design, has_list: true })
}

pub fn arrange_cake() {
  if not studio.design.decorations.any(it => it.is_movable()) { return tell(:nothing_to_move) }
  work_on(Request { design: studio.design, has_list: false })
}

pub fn accept_offer() {
  if @report is some(:not_found(request, some(size))) {
    work_on(Request { ..request, design: request.design.shrunk_to(size) })
  }
}

action work_on(request: Request) {
  restart if running

  @notice = none
  (shown, typed) = (studio.design, @list)
  outcome =
    await worker.run(() => arrange_or_offer(request.design)) else arrange_or_offer(request.design)
  if studio.design != shown or (request.has_list and @list != typed) { return tell(:overtaken) }
  after = match outcome {
    :arranged(found) => found.after
    :failed(size) => return tell(:not_found(request, size))
  }

  studio.replace(after)
  if request.has_list { @list.lines = "" }
  tell(if after == shown { :unchanged } else { :arranged })
}
