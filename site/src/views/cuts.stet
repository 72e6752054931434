// A plan, as it's drawn over the cake.
import ../rules/cover { rough_cover }
import ../rules/decoration { Decoration }
import ../rules/geometry { Polygon }
import ../rules/labels { label_spot }
import ../rules/plan { Plan }
import ../rules/tenths { point_of }
import ../wording { signed_percent }

// The page draws this once, for every picture to use.
pub view Hatching() {
  <svg class="shared" aria-hidden="true">
    <pattern
      id="hatch"
      class="hatch"
      width="4"
      height="4"
      patternUnits="userSpaceOnUse"
      patternTransform="rotate(45)"
    >
      <rect width="4" height="4" opacity=".2"/>
      <rect width="0.8" height="4" opacity=".5"/>
    </pattern>
  </svg>
}

// Small portions are tinted, and marked ones are hatched, which shows without color too.
pub view Portions(plan: Plan) {
  for i, portion in plan.portions key i {
    if portion.is_marked {
      <polygon class="marked" points={points_of(portion.outline)} fill="url(#hatch)"/>
    } else if portion.helping == :small and plan.job.order.large > 0 {
      <polygon class="small-portion" points={points_of(portion.outline)}/>
    }
  }
}

fn points_of(outline: Polygon) -> Text {
  outline.corners.map(corner => "{corner.x.to_fixed(1)},{corner.y.to_fixed(1)}").join(" ")
}

// `tight` has the indexes of the cuts that are tight on the card.
pub view Cuts(plan: Plan, tight: List<Int> = []) {
  for i, stroke in plan.strokes key i {
    (from, to) = (point_of(stroke.cut.from), point_of(stroke.cut.to))
    <line
      class="cut"
      class.main={stroke.is_main}
      class.tight={tight.has(i)}
      x1={from.x}
      y1={from.y}
      x2={to.x}
      y2={to.y}
    />
  }
}

// Each portion's number and size, and how far out it is if it's marked. A small picture needs
// `zoom` for them to be read.
pub view Labels(plan: Plan, decorations: List<Decoration>, zoom: F64 = 1.0) {
  live covered = decorations.flat_map(it => rough_cover(it))
  live longest = F64(max(plan.job.cake.width(), plan.job.cake.depth()))
  live size =
    min(zoom * @longest / 46.0, (F64(plan.job.cake.area()) / F64(plan.portions.size)).sqrt() / 4.5)

  <g class="labels" font-size={@size} stroke-width={@size / 4.0}>
    for i, portion in plan.portions key i {
      spot =
        label_spot(portion.outline, @covered, @size * if portion.is_marked { 1.7 } else { 1.3 })
      <text
        class="label"
        x={spot.x}
        y={spot.y}
        dy={if portion.is_marked { "-.2em" } else { ".35em" }}
      >
        "{i + 1}"
        <tspan class="helping">
          if portion.helping == :small { " S" } else { " L" }
        </tspan>
      </text>
      if portion.is_marked {
        <text class="off" x={spot.x} y={spot.y} dy=".95em">
          {signed_percent(portion.percent_off)}
        </text>
      }
    }
  </g>
}

pub view Legend(plan: Plan, has_tight: Bool = false) {
  <ul class="legend">
    <li><span class="key cut-key"></span>"Cut"</li>
    if has_tight {
      <li><span class="key cut-key tight-key"></span>"Tight cut"</li>
    }
    if plan.job.order.small > 0 {
      <li><span class="key" class.small-key={plan.job.order.large > 0}>"S"</span>"Small"</li>
    }
    if plan.job.order.large > 0 { <li><span class="key">"L"</span>"Large"</li> }
    <li><span class="key marked-key"></span>"More than {plan.job.order.margin}% off"</li>
  </ul>
}
