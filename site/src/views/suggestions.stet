// The small moves that would mend the plan, in words and on the cake.
import ../advising
import ../studio
import ../wording
import ./picture { Outline }

pub view Suggestions() {
  if advising.is_needed {
    <section class="suggestions" aria-label="Suggested moves" aria-live="polite">
      if advising.is_looking {
        <p class="row muted"><span class="spinner"></span>"Looking for small moves…"</p>
      } else if advising.advice is some(advice) {
        <header>
          <h2>
            if advice.moves.is_empty() { "Better cuts" } else { "Small moves" }
          </h2>
          <button class="primary" on.click={advising.follow_advice()}>
            match advice.moves.size {
              0 => "Use these cuts"
              1 => "Make the move"
              else => "Make {advice.moves.size} moves"
            }
          </button>
        </header>
        <ul>
          for move in advice.moves key move.id {
            <li>
              <b>{studio.design.name_of(move.id)}</b>" {wording.direction(move, studio.unit)}"
            </li>
          }
        </ul>
        if studio.design_after(advice) is some(design) {
          <p>{wording.benefit(advice.plan, design)}</p>
        }
        if advice.plan.fault_count() > 0 { <PinNote/> }
      } else {
        <h2>"No small move was found"</h2>
        <p>{wording.last_resort(studio.design)}</p>
        <PinNote/>
      }
    </section>
  }
}

pub view PinNote() {
  if wording.pins(studio.design) is some(note) { <p class="pin-note">{note}</p> }
}

// Where each decoration would go, with a line from where it is.
pub view Ghosts() {
  if advising.advice is some(advice) {
    for move in advice.moves key move.id {
      decoration = studio.design.decorations[move.id]
      <g
        class="ghost-move"
        transform="translate({decoration.x + move.right} {decoration.y + move.forward})"
      >
        <Outline decoration={decoration}/>
        <path d="M{-move.right} {-move.forward}L0 0"/>
        <circle r="1.3"/>
      </g>
    }
  }
}
