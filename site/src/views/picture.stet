// The parts of a cake's picture, which the editor and the printouts share. One unit is a
// millimeter.
import page
import ../rules/cake { Cake }
import ../rules/decoration { Color, Decoration, Message }
import ../rules/design { Icing }
import ../rules/patch { Patch }
import ./toppings { ToppingArt }

// The cake's edge, moved outward by `grow`.
pub view Edge(cake: Cake, grow: F64 = 0.0, ...rect) {
  live width = F64(cake.width()) + 2.0 * grow
  live depth = F64(cake.depth()) + 2.0 * grow
  live corner = if cake is :round(_) { @width / 2.0 } else { max(0.0, grow) }

  <rect x={-@width / 2.0} y={-@depth / 2.0} width={@width} height={@depth} rx={@corner} .../>
}

// The iced cake on its board, with a border of piped beads.
pub view IcedCake(cake: Cake, icing: Icing, board: F64) {
  live bead_count = (cake.outline().perimeter() / 6.5).round()

  <Edge cake={cake} grow={board} class="board"/>
  <Edge cake={cake} grow={board - 2.5} class="board-line"/>
  <Edge cake={cake} class="cake" fill={icing.top}/>
  <g class="beads">
    <Edge cake={cake} pathLength={@bead_count} stroke={icing.side} stroke-width="6.6"/>
    <Edge
      cake={cake}
      pathLength={@bead_count}
      stroke={icing.top}
      stroke-width="4.4"
      transform="translate(-.3 -.5)"
    />
  </g>
}

// A decoration, around the origin.
pub view DecorationArt(decoration: Decoration) {
  match decoration.item {
    :topping(topping) => {
      <g transform="scale({F64(topping.size) / 2.0})">
        <ToppingArt kind={topping.kind} color={decoration.color}/>
      </g>
    }
    :message(message) if message.mount == :piped => <Lettering
      message={message}
      color={decoration.color}
    />
    :message(message) => {
      ink = if decoration.color is :white | :yellow { Color.brown } else { Color.white }
      <Outline decoration={decoration} fill={decoration.color.main}/>
      <Outline
        decoration={decoration}
        grow={-1.5}
        fill="none"
        stroke={decoration.color.deep}
        stroke-width=".5"
      />
      <Lettering message={message} color={ink}/>
    }
  }
}

// The edge of a decoration's footprint around the origin, moved outward by `grow`.
pub view Outline(decoration: Decoration, grow: F64 = 0.0, ...rect) {
  live patch = Patch.of(decoration.footprint())
  live radius = @patch.radius + grow
  live right = @patch.half_width + @radius
  live front = @patch.half_depth + @radius

  <rect x={-@right} y={-@front} width={2.0 * @right} height={2.0 * @front} rx={@radius} .../>
}

view Lettering(message: Message, color: Color) {
  var id = page.uuid()

  <path id="spine-{@id}" d={spine_path(message)} fill="none"/>

  // Browsers differ in which of these two elements they take the length from.
  <text
    class="lettering"
    textLength={message.length()}
    lengthAdjust="spacingAndGlyphs"
    font-size={message.size}
    fill={color.main}
    stroke={color.deep}
    stroke-width={F64(message.size) / 22.0}
    dy={0.3 * F64(message.size)}
  >
    <textPath href="#spine-{@id}" textLength={message.length()} lengthAdjust="spacingAndGlyphs">
      {message.text.trim()}
    </textPath>
  </text>
}

// The line along the middle of a message.
pub fn spine_path(message: Message) -> Text {
  (start, end) = (message.point_at(-0.5), message.point_at(0.5))
  radius = message.radius() else return "M{start.x} 0H{end.x}"
  "M{start.x} {start.y}A{radius.abs()} {radius.abs()} 0 0 {Int(radius > 0.0)} {end.x} {end.y}"
}
