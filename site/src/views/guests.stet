// The guest list, and arranging the guests' toppings.
import icons { Icon }
import ../advising
import ../arranging { Report }
import ../rules/decoration { Kind }
import ../rules/guest_list { GuestList }
import ../rules/order { Helping }
import ../studio
import ../wording
import ./slider { Slider }
import ./suggestions { PinNote }

pub view Guests() {
  // Success shows on the cake. Anything else may be below the fold, or behind the inspector, and
  // suggested moves can push it down.
  task show_report {
    run while arranging.report is some(report) and report != :arranged
    restart on advising.is_looking

    await next_draw()
    Window.scroll_into_view("guest-report")
  }

  <section class="guest-panel" aria-labelledby="guests-heading">
    <header>
      <h2 id="guests-heading">"Guests"</h2>
      <button
        data-tip="Place the guests’ toppings to suit plain cuts"
        on.click={arranging.arrange_cake()}
      >
        <Icon name={icons.sparkles}/>"Arrange"
      </button>
    </header>
    <ListForm/>
    <div id="guest-report" class="report" role="status">
      if arranging.is_busy {
        <p class="row muted"><span class="spinner"></span>"Arranging…"</p>
      } else if arranging.report is some(report) {
        <Said report={report}/>
      }
    </div>
  </section>
}

view ListForm() {
  live list = arranging.list

  <form on.submit={arranging.add_list()}>
    <textarea
      aria-label="Guests’ names, one to a line"
      placeholder="Guests’ names, one to a line"
      rows="3"
      autocapitalize="words"
      spellcheck="false"
      value={@list.lines}
      on.input={arranging.set_list(GuestList { ..@list, lines: value })}
    ></textarea>
    <div class="pair">
      <select
        aria-label="Topping"
        value={@list.kind}
        on.change={arranging.set_list(GuestList { ..@list, kind: value })}
      >
        for kind in Kind.all if kind.is_solid { <option value={kind.name}>{kind.label}</option> }
      </select>
      <select
        aria-label="Guests’ portions"
        value={@list.helping}
        on.change={arranging.set_list(GuestList { ..@list, helping: value })}
      >
        for helping in Helping.all {
          <option value={helping.name}>"{helping.label} portions"</option>
        }
      </select>
    </div>
    <Slider
      label="Topping size"
      shown={studio.unit.length(F64(@list.size))}
      min="10"
      max="120"
      position={@list.size}
      on.slide={arranging.set_list(GuestList { ..@list, size: value })}
    />
    <button><Icon name={icons.user_plus}/>"Add and arrange"</button>
  </form>
}

view Said(report: Report) {
  match report {
    :arranged => <p>"Arranged. Each guest has a portion of their own."</p>
    :unchanged => <p>"It’s already arranged, so nothing changed."</p>
    :nothing_to_move => <p>
      "There’s nothing to move. Arrange moves toppings that are promised to guests and aren’t pinned."
    </p>
    :overtaken => <p class="problem">
      "Something was changed in the meantime, so the cake wasn’t arranged. Try again."
    </p>
    :refused(refusal) => <p class="problem">
      {wording.list_refusal(refusal, arranging.list.helping, studio.design.order)}
    </p>
    :not_found(request, offer) => {
      <div class="problem">
        <p>
          "No arrangement was found, so {if request.has_list { "nobody was added" } else { "nothing has changed" }}."
        </p>
        if offer is some(size) {
          shown = studio.unit.length(F64(size))
          <p>"The guests’ toppings would fit at {shown}."</p>
          <button class="primary" on.click={arranging.accept_offer()}>
            "Shrink to {shown} and arrange"
          </button>
        } else {
          <p>{wording.why_not_arranged(request.design)}</p>
        }
        <PinNote/>
      </div>
    }
  }
}
