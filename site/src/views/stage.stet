// The cake on the workbench.
import ../studio
import ./cuts { Cuts, Labels, Legend, Portions }
import ./picture { DecorationArt, IcedCake }

pub view Stage() {
  live cake = studio.design.cake
  live board = 6.0 + F64(max(@cake.width(), @cake.depth())) / 30.0
  live width = F64(@cake.width()) + 2.0 * @board
  live depth = F64(@cake.depth()) + 2.0 * @board

  <div class="stage">
    <svg
      viewBox="{-@width / 2.0} {-@depth / 2.0} {@width} {@depth}"
      style.--aspect={@width / @depth}
      style.--ink={studio.design.icing.ink}
      style.--icing={studio.design.icing.top}
      role="group"
      aria-label="The top of the cake"
    >
      <IcedCake cake={@cake} icing={studio.design.icing} board={@board}/>
      if studio.outcome is :planned(plan) { <Portions plan={plan}/> }
      for id, decoration in studio.design.decorations key id {
        <g
          class="decoration"
          transform="translate({decoration.x} {decoration.y})"
          aria-label={studio.design.name_of(id)}
        >
          <DecorationArt decoration={decoration}/>
        </g>
      }
      if studio.outcome is :planned(plan) {
        <Cuts plan={plan}/>
        <Labels plan={plan} decorations={studio.design.decorations}/>
      }
    </svg>
    if studio.outcome is :planned(plan) { <Legend plan={plan}/> }
  </div>
}
