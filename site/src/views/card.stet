// The cutting card, which goes in the box with the cake.
import icons { Icon }
import ../rules/design { Design }
import ../rules/directions { directions_for, key_to }
import ../rules/figures { Figures }
import ../rules/plan { Plan }
import ../search/measuring { figures_for }
import ../search/rounding_off { round_off }
import ../studio
import ../wording
import ./cuts { Legend }
import ./diagram { Diagram }
import ./verdict { Verdict }

pub view CardScreen() {
  <div class="print-screen">
    <section class="panel print-controls" aria-label="Printing">
      <h2>"Cutting card"</h2>
      <p>"For the box, so that whoever has the knife at the party cuts it as you planned."</p>
      <label>
        <input
          type="checkbox"
          checked={studio.wants_round_figures}
          on.change={studio.set_round_figures(checked)}
        />
        "Round figures"
      </label>
      <button
        class="primary"
        disabled={studio.outcome is not :planned(_)}
        on.click={Window.print()}
      >
        <Icon name={icons.printer}/>"Print the card"
      </button>
      <Verdict/>
    </section>
    <div class="card-bench">
      if studio.outcome is :planned(plan) {
        <Card design={studio.design} plan={plan}/>
      } else {
        <p class="empty">"There’s no card until the cake can be cut."</p>
      }
    </div>
  </div>
}

view Card(design: Design, plan: Plan) {
  live fine = figures_for(plan, studio.unit)
  live figures = if studio.wants_round_figures { @fine.map(it => round_off(it)) } else { @fine }
  live directions = if @figures is some(figures) { directions_for(figures) } else { [] }
  live tight = @figures?.tight_cuts() else []

  <article class="cutting-card light">
    <header>
      <p class="eyebrow">"How to cut the cake"</p>
      <h2>{wording.title(design)}</h2>
      <p class="summary">
        "{plan.portions.size.with_noun("portion", "portions")}: {wording.helpings(design.order)}"
        " · {wording.cake_size(design.cake, studio.unit)}"
      </p>
    </header>
    <div class="card-top">
      <div>
        <Diagram design={design} plan={plan} unit={studio.unit} tight={@tight}/>
        <Legend plan={plan} has_tight={not @tight.is_empty()}/>
      </div>
      <Notes design={design} plan={plan} figures={@figures}/>
    </div>
    <ol class="steps">
      for id, decoration in design.decorations key id {
        if decoration.item is :message(message) and message.mount == :lifted {
          <li>"Lift off the plaque, {design.name_of(id)}."</li>
        }
      }
      for i, direction in @directions key i {
        <li>
          "{direction.text} "
          for j, mark in direction.marks key j { <b class="mark">{mark}</b>" " }
        </li>
      }
      if @figures is none {
        <li>
          "Cut along the lines in the picture. They pass too near the decorations to be given in figures."
        </li>
      }
      if plan.strokes.is_empty() { <li>"Serve it whole."</li> }
    </ol>
    if not @tight.is_empty() {
      <p class="tight-note">
        "Cuts that say “about” are tight, and are dotted in the picture. They pass close to decorations, so steer them by eye."
      </p>
    }
    if @figures is some(figures) {
      <p class="key-to-marks">{key_to(figures, studio.wants_round_figures)}</p>
    }
  </article>
}

// Whose portion is whose, and what isn't as it was ordered.
view Notes(design: Design, plan: Plan, figures: Figures?) {
  live guests = plan.job.solids.filter(solid => solid.promised is not none)
  live faults =
    figures.map(it => wording.faults_as_cut(it, design)) else wording.faults(plan, design)

  if not @guests.is_empty() or not @faults.is_empty() {
    <div class="notes">
      if not @guests.is_empty() {
        <h3>"Saved for guests"</h3>
        <ul class="guests">
          for solid in @guests key solid.id {
            index = plan.portion_under(solid) else continue
            <li><b>{index + 1}</b>" {design.name_of(solid.id)}"</li>
          }
        </ul>
      }
      if not @faults.is_empty() {
        <h3>"Take note"</h3>
        <ul class="card-faults">
          for i, fault in @faults key i { <li>{fault}</li> }
        </ul>
      }
    </div>
  }
}
