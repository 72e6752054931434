// The decorating guide, which prints at full size on as many sheets as it takes.
import icons { Icon }
import ../rules/captions { Caption, captions_for }
import ../rules/sheets { overlap, sheet_height, sheet_starts, sheet_width }
import ../rules/units { Unit }
import ../studio
import ../wording
import ./cuts { Cuts, Portions }
import ./picture { DecorationArt, Edge }
import ./verdict { Verdict }

pub view GuideScreen() {
  var shows_cuts = true
  var is_mirrored = false

  live lefts = sheet_starts(studio.design.cake.width(), sheet_width)
  live tops = sheet_starts(studio.design.cake.depth(), sheet_height)
  live has_marks = studio.outcome is :planned(plan) and plan.marked_count() > 0
  live count = @lefts.size * @tops.size
  live flip = if @is_mirrored { -1 } else { 1 }
  live captions = captions_for(studio.design, studio.unit, @flip)

  <div class="print-screen">
    <section class="panel print-controls" aria-label="Printing">
      <h2>"Decorating guide"</h2>
      <p>
        "The top of the cake at full size, on {@count.with_noun("sheet", "sheets")} of A4 or Letter. "
        "Print at 100%, and check the bar with a ruler."
      </p>
      <p>
        if @count > 1 { "Tape the sheets together where their diamonds match. " }
        if @is_mirrored {
          "Prick through each cross, and then lay the guide face down on the chilled cake."
        } else {
          "Lay the guide on the chilled cake, and prick through each cross."
        }
      </p>
      <label><input type="checkbox" checked={edit @shows_cuts}/>"Show the cuts"</label>
      <label>
        <input type="checkbox" checked={edit @is_mirrored}/>"Mirror it, to transfer the lettering"
      </label>
      <button class="primary" on.click={Window.print()}>
        <Icon name={icons.printer}/>"Print the guide"
      </button>
      <Verdict/>
    </section>
    <div class="sheets" style.--columns={@lefts.size}>
      for row, top in @tops key row {
        for column, left in @lefts key column {
          <article class="sheet">
            <header>
              <div>
                <b>{wording.title(studio.design)}</b>
                if @is_mirrored { " · Lay it face down" }
                <span class="sheet-place">
                  "Row {row + 1} of {@tops.size}, sheet {column + 1} of {@lefts.size}"
                  if @is_mirrored { ", mirrored" }
                  if @shows_cuts and @has_marks { ". Hatched portions are off size." }
                </span>
                if not studio.overhanging.is_empty() {
                  <b class="sheet-warning">"Something overhangs the edge of the cake."</b>
                }
              </div>
              <ScaleBar unit={studio.unit}/>
            </header>
            <svg
              class="tile"
              width="{sheet_width}mm"
              height="{sheet_height}mm"
              viewBox="{left} {top} {sheet_width} {sheet_height}"
              role="img"
              aria-label="Part of the guide"
            >
              <Template shows_cuts={@shows_cuts} flip={@flip}/>
              <Joins left={left} top={top} lefts={@lefts} tops={@tops}/>
              <Captions captions={@captions}/>
            </svg>
          </article>
        }
      }
    </div>
  </div>
}

// The whole top of the cake. `flip` is -1 for its mirror image.
view Template(shows_cuts: Bool, flip: Int) {
  <g class="template" transform="scale({flip} 1)">
    <Edge cake={studio.design.cake} class="rim"/>
    if shows_cuts and studio.outcome is :planned(plan) {
      <Portions plan={plan}/>
      <Cuts plan={plan}/>
    }
    for id, decoration in studio.design.decorations key id {
      <g transform="translate({decoration.x} {decoration.y})">
        <g class="art"><DecorationArt decoration={decoration}/></g>
        if not (decoration.item is :message(message) and message.mount == :piped) {
          <path class="cross" d="M-3 0H3M0-3V3"/>
        }
      </g>
    }
  </g>
}

// These go on top, and aren't mirrored. One that has been moved has a line back to its topping.
view Captions(captions: List<Caption>) {
  for caption in captions {
    if not caption.is_moved() { continue }
    (right, down) = caption.frame.way_from(caption.x, caption.y)
    <path class="leader" d="M{caption.x} {caption.y}l{right} {down}"/>
  }
  for caption in captions {
    frame = caption.frame
    <text
      class="caption"
      x={(frame.left + frame.right) / 2}
      y={frame.bottom - 1}
      textLength={caption.length()}
      lengthAdjust="spacingAndGlyphs"
    >
      {caption.text}
    </text>
  }
}

// Diamonds along each band that this sheet shares with another.
view Joins(left: Int, top: Int, lefts: List<Int>, tops: List<Int>) {
  for start in lefts[1..] {
    for quarter in [1, 3] {
      <Diamond x={start + overlap / 2} y={top + quarter * sheet_height / 4}/>
    }
  }
  for start in tops[1..] {
    for quarter in [1, 3] {
      <Diamond x={left + quarter * sheet_width / 4} y={start + overlap / 2}/>
    }
  }
}

view Diamond(x: Int, y: Int) {
  <path class="diamond" d="M{x} {y - 4}l4 4l-4 4l-4-4Z"/>
}

view ScaleBar(unit: Unit) {
  live length = if unit == :centimeters { 50.0 } else { 50.8 }

  <div class="scale-bar" style.--length={@length}>{unit.length(@length)}</div>
}
