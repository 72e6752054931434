// The cake on the workbench, where decorations are dragged about and the cuts follow.
import ../rules/decoration { Decoration }
import ../rules/geometry { Point }
import ../rules/tenths { in_millimeters }
import ../studio
import ./cuts { Cuts, Labels, Legend, Portions }
import ./picture { DecorationArt, IcedCake, Outline, spine_path }
import ./suggestions { Ghosts }

pub view Stage() {
  // The decoration that a press has come through, on its way up to the picture.
  var pressed: Size? = none

  // The pointer that's dragging. A second finger is ignored.
  var pointer_id = 0

  // Where it was pressed, until it has gone far enough not to be an unsteady click.
  var resting_at: Point? = none

  live cake = studio.design.cake
  live board = 6.0 + F64(max(@cake.width(), @cake.depth())) / 30.0
  live width = F64(@cake.width()) + 2.0 * @board
  live depth = F64(@cake.depth()) + 2.0 * @board

  fn on_cake(event: PointerEvent) -> Point {
    Point { x: (event.x / event.width - 0.5) * @width, y: (event.y / event.height - 0.5) * @depth }
  }

  fn press(event: PointerEvent) {
    target = @pressed.take()
    if event.button != 0 or studio.is_dragging { return }
    id = target else return studio.select(none)
    @pointer_id = event.id
    @resting_at = Point { x: event.x, y: event.y }
    studio.begin_drag(id, on_cake(event))
  }

  fn follow(event: PointerEvent) {
    if event.id != @pointer_id or not studio.is_dragging { return }
    if @resting_at is some(start) and start.distance_to(Point { x: event.x, y: event.y }) < 4.0 {
      return
    }

    @resting_at = none
    studio.drag_to(on_cake(event))
  }

  <div class="stage">
    <svg
      viewBox="{-@width / 2.0} {-@depth / 2.0} {@width} {@depth}"
      class.dragging={studio.is_dragging}
      style.--aspect={@width / @depth}
      style.--ink={studio.design.icing.ink}
      style.--icing={studio.design.icing.top}
      role="group"
      aria-label="The top of the cake"
      on.pointerdown={press(event)}
      on.pointermove={follow(event)}
      on.pointerup={if event.id == @pointer_id { studio.end_drag() }}
      on.pointercancel={if event.id == @pointer_id { studio.cancel_drag() }}
    >
      <IcedCake cake={@cake} icing={studio.design.icing} board={@board}/>
      if studio.outcome is :planned(plan) {
        <Portions plan={plan}/>
        <Cuts plan={plan}/>
      }
      for id, decoration in studio.design.decorations key id {
        <Movable id={id} decoration={decoration} on.press={@pressed = id}/>
      }
      if studio.outcome is :planned(plan) {
        <Labels plan={plan} decorations={studio.design.decorations}/>
      }
      <Ghosts/>
    </svg>
    if studio.outcome is :planned(plan) { <Legend plan={plan}/> }
  </div>
}

view Movable(id: Size, decoration: Decoration, on.press) {
  fn nudge(event: KeyEvent) {
    step = arrow_step(event.key) else return
    event.prevent_default()
    studio.select(id)
    studio.nudge(id, step * if event.shift { 10.0 } else { 1.0 })
  }

  <g
    class="decoration"
    transform="translate({decoration.x} {decoration.y})"
    tabindex="0"
    role="button"
    aria-label={studio.design.name_of(id)}
    aria-pressed={studio.selected == id}
    aria-description={if decoration.is_pinned() { "Pinned" } else { none }}
    on.pointerdown={on.press()}
    on.focus={if not studio.is_dragging { studio.select(id) }}
    on.keydown.enter={studio.select(id)}
    on.keydown.space.prevent={studio.select(id)}
    on.keydown={nudge(event)}
    on.keyup={if arrow_step(event.key) is not none { studio.let_go(:nudge) }}
  >
    if decoration.item is :message(message) and message.radius() is not none {
      <path class="halo curved" d={spine_path(message)} stroke-width={1.4 * F64(message.size)}/>
    } else {
      <Outline decoration={decoration} grow={2.0} class="halo"/>
    }
    <g class="art"><DecorationArt decoration={decoration}/></g>
    if decoration.is_pinned() { <Pin decoration={decoration}/> }
  </g>
}

// It's stuck in at the back right, and is the same size on the screen for any cake.
view Pin(decoration: Decoration) {
  live footprint = decoration.footprint()
  live right = in_millimeters(@footprint.half_width + @footprint.radius / 2)
  live back = in_millimeters(@footprint.half_depth + @footprint.radius / 2)
  live scale = F64(max(studio.design.cake.width(), studio.design.cake.depth())) / 300.0

  <g class="pin" transform="translate({@right} {-@back}) scale({@scale})">
    <path d="M0 0L5-7"/>
    <circle cx="5" cy="-7" r="3.2"/>
  </g>
}

table arrow_step(key: Str) -> Point? {
  "ArrowLeft"  => Point { x: -1.0, y: 0.0 }
  "ArrowRight" => Point { x: 1.0, y: 0.0 }
  "ArrowUp"    => Point { x: 0.0, y: -1.0 }
  "ArrowDown"  => Point { x: 0.0, y: 1.0 }
  else         => none
}
