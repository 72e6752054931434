// Says how the cutting has worked out.
import icons { Icon }
import ../studio
import ../wording

// More than this would push the rest of the panel out of sight.
const most_faults_listed = 6

pub view Verdict() {
  live plan = studio.outcome.plan()
  live faults = if @plan is some(plan) { wording.faults(plan, studio.design) } else { [] }
  live has_overhang = not studio.overhanging.is_empty()
  live tone = if @plan is none {
    Tone.stopped
  } else if @faults.is_empty() and not @has_overhang {
    Tone.fair
  } else {
    Tone.flawed
  }

  <section class="verdict {@tone.name}" aria-label="Result">
    <div role="status">
      <h2>
        <Icon name={if @tone == :fair { icons.circle_check } else { icons.triangle_alert }}/>
        {wording.headline(studio.outcome, studio.design.order, @has_overhang)}
      </h2>
      <p>{wording.explanation(studio.outcome, studio.design.order)}</p>
    </div>
    if @plan is some(plan) and plan.layout.pattern.style != plan.job.style {
      <p>"No way to cut it in the chosen style was found, so these cuts go another way."</p>
    }
    if @has_overhang {
      <ul class="overhangs">
        for id in studio.overhanging { <li>{wording.overhang_warning(studio.design, id)}</li> }
      </ul>
    }
    if not @faults.is_empty() {
      <ul class="faults">
        for i, fault in @faults[..min(@faults.size, most_faults_listed)] key i { <li>{fault}</li> }
        if @faults.size > most_faults_listed {
          <li>"And {@faults.size - most_faults_listed} more."</li>
        }
      </ul>
    }
  </section>
}

type Tone = fair | flawed | stopped
