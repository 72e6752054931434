// The plan as a still picture, with rulers along the back and the left.
import ../rules/design { Design }
import ../rules/plan { Plan }
import ../rules/units { Unit }
import ./cuts { Cuts, Labels, Portions }
import ./picture { DecorationArt, Edge }

pub view Diagram(design: Design, plan: Plan, unit: Unit, tight: List<Int> = []) {
  live width = F64(design.cake.width())
  live depth = F64(design.cake.depth())
  live gutter = max(@width, @depth) / 14.0

  <svg
    class="diagram"
    viewBox="{-@width / 2.0 - @gutter} {-@depth / 2.0 - @gutter} {@width + 1.3 * @gutter} {@depth + 1.3 * @gutter}"
    role="img"
    aria-label="The cake, with its cuts and numbered portions"
  >
    <Edge cake={design.cake} class="plain-cake"/>
    <Portions plan={plan}/>
    for id, decoration in design.decorations key id {
      <g
        class.soft={not decoration.is_solid()}
        transform="translate({decoration.x} {decoration.y})"
      >
        <DecorationArt decoration={decoration}/>
      </g>
    }
    <Cuts plan={plan} tight={tight}/>
    <Labels plan={plan} decorations={design.decorations} zoom={1.3}/>
    <g
      class="rulers"
      transform="translate({-@width / 2.0} {-@depth / 2.0})"
      font-size={@gutter / 3.2}
    >
      <Ruler length={@width} unit={unit} gutter={@gutter} is_upright={false}/>
      <Ruler length={@depth} unit={unit} gutter={@gutter} is_upright={true}/>
    </g>
  </svg>
}

view Ruler(length: F64, unit: Unit, gutter: F64, is_upright: Bool) {
  live numbered_every = if unit == :centimeters { 5 } else { 2 }

  for mark in 0..=((length + 0.5) / unit.millimeters).floor().to_int_clamped() {
    along = F64(mark) * unit.millimeters
    is_numbered = mark % @numbered_every == 0
    (from, to) = (-0.2 * gutter, if is_numbered { -0.45 * gutter } else { -0.33 * gutter })
    <path d={if is_upright { "M{from} {along}H{to}" } else { "M{along} {from}V{to}" }}/>
    if is_numbered and is_upright {
      <text x={-0.55 * gutter} y={along} dy=".35em" text-anchor="end">{mark}</text>
    } else if is_numbered {
      <text x={along} y={-0.55 * gutter} text-anchor="middle">{mark}</text>
    }
  }
}
