// The guests' toppings, which the page arranges.
import icons { Icon }
import ../arranging { Report }
import ../studio
import ../wording
import ./suggestions { PinNote }

pub view Guests() {
  <section class="guest-panel" aria-labelledby="guests-heading">
    <header>
      <h2 id="guests-heading">"Guests"</h2>
      <button
        data-tip="Place the guests’ toppings to suit plain cuts"
        on.click={arranging.arrange_cake()}
      >
        <Icon name={icons.sparkles}/>"Arrange"
      </button>
    </header>
    <div class="report" role="status">
      if arranging.is_busy {
        <p class="row muted"><span class="spinner"></span>"Arranging…"</p>
      } else if arranging.report is some(report) {
        <Said report={report}/>
      }
    </div>
  </section>
}

view Said(report: Report) {
  match report {
    :arranged => <p>"Arranged. Each guest has a portion of their own."</p>
    :unchanged => <p>"It’s already arranged, so nothing changed."</p>
    :nothing_to_move => <p>
      "There’s nothing to move. Arrange moves toppings that are promised to guests and aren’t pinned."
    </p>
    :overtaken => <p class="problem">
      "Something was changed in the meantime, so the cake wasn’t arranged. Try again."
    </p>
    :not_found => {
      <div class="problem">
        <p>"No arrangement was found, so nothing has changed."</p>
        <p>{wording.why_not_arranged(studio.design)}</p>
        <PinNote/>
      </div>
    }
  }
}
