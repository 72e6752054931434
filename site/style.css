@import "stet/look";

@palette { color: #b8366a; gray: warm }

:root {
  --font-heading: "Iowan Old Style", "Palatino Linotype", Georgia, "Liberation Serif", serif;
  --font-size: 15px;
  --radius: 10px;
  --small: #5aa9e6;
  --marked: #e8830c;
  --bench: color-mix(in srgb, #c9826b 15%, var(--background));
}

/* The frame */

.app { display: flex; flex-direction: column; min-height: 100dvh }

.top-bar {
  display: flex;
  flex-wrap: wrap;
  align-items: center;
  align-content: center;
  gap: 0.25rem 2rem;
  min-height: 3.6rem;
  padding: 0 1.25rem;
  border-bottom: 1px solid var(--border);
}

.top-bar h1 { margin: 0; display: flex; align-items: center; gap: 0.5rem; font-size: 1.3rem }
.top-bar h1 svg { color: var(--primary-text) }

.top-bar [role=tablist] { align-self: stretch; margin: 0; border: 0; box-shadow: none }
.app > main, .app > main > [role=tabpanel] { flex: 1; display: flex; flex-direction: column; min-height: 0; margin: 0; padding: 0 }
.tools { display: flex; align-items: center; gap: 0.25rem; margin-left: auto }

.toasts { --toasts-inset: auto auto 1rem 1rem }

/* The workbench */

.workbench { flex: 1; display: grid; grid-template-columns: 19rem minmax(0, 1fr) 21rem }
.panel { display: flex; flex-direction: column; gap: 1.25rem; padding: 1.25rem }
:is(.panel, .inspector) h2 { margin: 0; font-family: var(--font-heading); font-size: 1.25rem }
.bench { display: flex; flex-direction: column; gap: 1rem; min-width: 0; padding: 1rem 1.5rem; background: var(--bench) }
.stage { flex: 1; display: grid; place-items: center; align-content: center; gap: 0.75rem }

.stage > svg {
  width: min(100%, max(100dvh - 14.5rem, 20rem) * var(--aspect));
  overflow: visible;
  user-select: none;
  touch-action: none;
}

/* The cake, whose lengths are millimeters */

.board { fill: #dcbf7f; filter: drop-shadow(0 2px 3px #3a201455) }
.board-line { fill: none; stroke: #f3e2b4; stroke-width: 0.5 }
.cake { filter: drop-shadow(0 2.5px 4px #4a2a10aa) }
.beads { fill: none; stroke-dasharray: 0 1; stroke-linecap: round }

.lettering {
  font-family: Georgia, "Liberation Serif", "Times New Roman", serif;
  font-style: italic;
  font-weight: 700;
  paint-order: stroke;
  stroke-linejoin: round;
  white-space: pre;
}

.stage .art { filter: drop-shadow(0 0.6px 0.6px #3a201466) }

.decoration { cursor: grab; outline: none }
.dragging, .dragging .decoration { cursor: grabbing }
.halo { fill: #e0447f; opacity: 0 }
.halo.curved { fill: none; stroke: #e0447f; stroke-linecap: round }
.decoration:hover .halo { opacity: 0.15 }
.decoration:is([aria-pressed=true], :focus-visible) .halo { opacity: 0.32 }

/* The plan */

.cut, .labels, .small-portion, .marked { pointer-events: none }
.cut { stroke: var(--ink); stroke-width: 1.2; stroke-dasharray: 5 4; vector-effect: non-scaling-stroke; opacity: 0.9 }
.cut.main { stroke-width: 1.8; stroke-dasharray: none }
.small-portion { fill: var(--small); opacity: 0.2 }
.shared { position: absolute; width: 0; height: 0 }
.hatch { fill: var(--marked) }

.labels { fill: var(--ink); stroke: var(--icing); stroke-linejoin: round; paint-order: stroke; text-anchor: middle; font-weight: 600 }
.labels .helping { font-size: 0.75em; font-weight: 400 }
.labels .off { fill: #9a3c00; stroke: #fff4e0; font-weight: 700 }

.legend { display: flex; flex-wrap: wrap; justify-content: center; gap: 0.25rem 1.1rem; margin: 0; padding: 0; list-style: none; font-size: 0.85rem; color: var(--muted-foreground) }
.legend li { display: flex; align-items: center; gap: 0.4rem; margin: 0 }
.key { display: grid; place-items: center; width: 1.2rem; height: 1.2rem; border: 1px solid #8886; border-radius: 3px; font-size: 0.7rem }
.cut-key { height: 0; border: 0; border-top: 2px dashed; border-radius: 0 }
.small-key { background: color-mix(in srgb, var(--small) 30%, transparent) }
.marked-key { background: repeating-linear-gradient(135deg, var(--marked) 0 2px, #fbdcb4 2px 6px) }

/* The verdict */

.verdict { --tone: var(--success); display: grid; gap: 0.6rem; padding: 1rem; border-radius: var(--radius); background: color-mix(in srgb, var(--tone) 10%, transparent) }
.verdict.flawed { --tone: var(--warning) }
.verdict.stopped { --tone: var(--destructive) }
.verdict h2 { font-family: var(--font-heading); display: flex; align-items: center; gap: 0.5rem; margin: 0 0 0.35rem; color: var(--tone); font-size: 1.3rem }
.verdict p, .verdict ul { margin: 0 }
.verdict ul { padding-left: 1.1rem; font-size: 0.93rem }

/* The forms */

.panel section:not(.verdict) { display: grid; gap: 0.8rem; padding-top: 1rem; border-top: 1px solid var(--border) }
.panel section > header, .inspector > header { display: flex; align-items: center; justify-content: space-between; gap: 0.5rem }
.panel section > .segmented, .field > .segmented { display: flex; width: 100% }
.panel .segmented > button { flex: 1 1 auto }
.pair { display: grid; grid-template-columns: 1fr 1fr; gap: 0.8rem }
.pair :is(label, input, select) { min-width: 0; width: 100% }
.field { display: grid; gap: 0.35rem }
.field > span, .swatches > span { font-weight: 500 }

.swatches { display: flex; flex-wrap: wrap; align-items: center; gap: 0.4rem }
.swatches > span { margin-right: auto }
.swatch { width: 1.7rem; height: 1.7rem; min-height: 0; border: 1px solid #8887; border-radius: 50% }
.swatch[aria-pressed=true] { box-shadow: 0 0 0 2px var(--background), 0 0 0 4px var(--primary) }
.intended { color: var(--muted-foreground); font-size: 0.85rem }

/* The tray and the inspector */

.tray { display: flex; flex: none; flex-wrap: wrap; justify-content: center; align-self: center; padding: 0.35rem; border-radius: 16px; background: var(--card); box-shadow: 0 1px 4px #3a201422 }
.tray button { display: grid; justify-items: center; gap: 0.2rem; min-width: 3.3rem; padding: 0.4rem; border-radius: 12px; font-size: 0.78rem; white-space: nowrap }
.tray button:hover, .decorations button:is(:hover, [aria-current=true]) { background: var(--secondary) }
.tray svg:not(.topping-icon) { stroke-width: 1.3 }
.tray svg { width: 2.1rem; height: 2.1rem }

/* The inspector sits at the bottom, so that its sliders stay put when the verdict grows. */
.results { display: flex; flex-direction: column; min-height: 0; outline: none }
.results > .panel { flex: 1 }
.inspector { display: grid; gap: 0.65rem; padding: 0.75rem 1.25rem 1.25rem; border-top: 1px solid var(--border); background: var(--card); box-shadow: 0 -6px 16px #3a201414 }
.inspector h2 { overflow-wrap: anywhere }
.results p { margin: 0 }
.results p.muted { font-size: 0.9rem }
.decorations { margin: 0 -0.5rem; padding: 0; list-style: none }
.decorations li { margin: 0 }
.decorations button { display: flex; align-items: center; gap: 0.6rem; width: 100%; padding: 0.35rem 0.5rem; border-radius: 8px; text-align: start }
.decorations svg { flex: none; width: 1.4rem; height: 1.4rem }
.decorations span { flex: 1; overflow-wrap: anywhere }
.decorations small { color: var(--muted-foreground); white-space: nowrap }
.slider > span { display: flex; justify-content: space-between }

/* On a wide screen the workbench fills the window, and its sides scroll. */
@media screen and (width >= 62rem) {
  .app:has(.workbench) { height: 100dvh }
  .workbench { min-height: 0; grid-template-rows: minmax(0, 1fr) }
  .panel, .bench { overflow-y: auto }
  .portions-screen > .stack { position: sticky; top: 1.5rem }
}

/* Suggested moves */

.suggestions ul { margin: 0; padding-left: 1.1rem; font-size: 0.93rem }
.suggestions b { font-weight: 600 }
.ghost-move { pointer-events: none; fill: #12a37a; stroke: #12a37a; stroke-width: 0.9; stroke-linecap: round }
.ghost-move rect { fill-opacity: 0.16; stroke-dasharray: 2 2 }

/* The diagram, and the list of portions */

.paper { padding: 0.75rem; border-radius: var(--radius); background: #fff; color: #221a16 }
.diagram { --ink: #221a16; --icing: #fff; display: block; width: 100% }
.diagram .soft { opacity: 0.3 }
.diagram .cut { opacity: 1 }
.plain-cake { fill: #fffaf0; stroke: var(--ink); stroke-width: 1.5; vector-effect: non-scaling-stroke }
.rulers path { stroke: #776b63; vector-effect: non-scaling-stroke }
.rulers text { fill: #5d524b }

.portions-screen { display: grid; grid-template-columns: repeat(auto-fit, minmax(min(100%, 26rem), 1fr)); align-items: start; gap: 2rem; width: 100%; max-width: 86rem; margin: 0 auto; padding: 1.5rem 1.25rem }
.portions-screen .diagram { max-height: 60dvh }

/* The printouts. On the screen they shrink to fit, by way of --mm, which is a millimeter on paper. */

@page { size: portrait; margin: 10mm }

.print-screen { flex: 1; display: grid; grid-template-columns: 21rem minmax(0, 1fr) }
.print-controls { gap: 0.9rem }
.print-controls p { margin: 0 }

.sheets { display: grid; grid-template-columns: repeat(var(--columns), minmax(0, 24rem)); justify-content: center; align-content: start; gap: 1rem; padding: 1.5rem; background: var(--bench) }
.sheet { container-type: inline-size; padding: 0.6rem; background: #fff; color: #221a16; box-shadow: 0 1px 6px #3a201433 }
.sheet > * { --mm: calc(100cqw / 186) }
.sheet > header { display: flex; align-items: center; justify-content: space-between; height: calc(13 * var(--mm)); margin: 0; font-size: calc(3.6 * var(--mm)); line-height: 1.25 }
.sheet-place { display: block }
.scale-bar { flex: none; box-sizing: border-box; width: calc(var(--length) * var(--mm)); border: solid calc(0.3 * var(--mm)); border-top: 0; text-align: center }
.tile { --ink: #8d8078; display: block; width: calc(186 * var(--mm)); max-width: none; height: calc(236 * var(--mm)); outline: 1px dotted #c9c0ba; outline-offset: -1px }
.tile .cut { vector-effect: none; stroke-width: 0.3; stroke-dasharray: 2 2; opacity: 1 }
.tile .art { opacity: 0.6 }
.tile .small-portion { display: none }
.tile .marked { opacity: 0.4 }
.rim { fill: none; stroke: #221a16; stroke-width: 0.6 }
.cross { stroke: #221a16; stroke-width: 0.5 }
.diamond { fill: none; stroke: #2f6fb5; stroke-width: 0.4 }
.caption { fill: #221a16; stroke: #fff; stroke-width: 0.8; paint-order: stroke; font-size: 3.2px; text-anchor: middle }

.card-bench { padding: 1.5rem; background: var(--bench) }
.cutting-card { max-width: 186mm; margin: 0 auto; padding: min(8mm, 4%); border: 1px solid #c9c0ba; border-radius: 4mm; background: #fff; color: #221a16; font-size: 10pt; line-height: 1.4; print-color-adjust: exact }
.cutting-card > header { display: block; margin-bottom: 3mm; text-align: center }
.cutting-card p { margin: 0 }
.cutting-card h2 { margin: 0; font-family: var(--font-heading); font-size: 22pt; font-style: italic; overflow-wrap: anywhere }
.cutting-card h3, .eyebrow { margin: 0; color: #a12c5b; font-size: 8pt; font-weight: 700; letter-spacing: 0.1em; text-transform: uppercase }
.card-top { display: flex; flex-wrap: wrap; align-items: center; gap: 3mm 6mm }
.card-top > :first-child { flex: 3 1 95mm }
.card-top .diagram { max-height: 122mm }
.notes { flex: 1 1 42mm; display: grid; gap: 1.5mm }
.notes ul { margin: 0 0 2mm; padding: 0; list-style: none }
.notes li, .steps li { margin: 0.8mm 0 }
.guests b { display: inline-block; min-width: 1.5em; text-align: end; margin-right: 0.4em }
.steps { margin: 4mm 0 2mm; padding: 3mm 0 0 6mm; border-top: 1px solid #e4dcd6 }
.mark { display: inline-block; margin: 0.3mm 0; padding: 0 1.4mm; border-radius: 1mm; background: #f4ece6; font-weight: 600; white-space: nowrap }
.key-to-marks { color: #5d524b; font-size: 8.5pt }

@media print {
  html, body { background: #fff }
  .top-bar, .print-controls, .tray, .order, .inspector { display: none }
  .app, .app > main, .app > main > [role=tabpanel], .workbench, .print-screen, .sheets { display: block; min-height: 0 }
  .sheets, .bench, .card-bench { padding: 0; background: none }
  .sheet { width: 186mm; margin: 0 auto; padding: 0; box-shadow: none; break-inside: avoid }
  .sheet + .sheet { break-before: page }
  .sheet > * { --mm: 1mm }
}

.help { width: min(34rem, 100% - 2rem) }
.help footer { display: flex; justify-content: end }

/* On a tablet the order goes below the cake, and on a phone everything is in one column. */
@media screen and (width < 62rem) {
  .top-bar { padding-top: 0.5rem; column-gap: 0.5rem }
  .top-bar [role=tablist] { order: 1; width: 100% }
  .workbench { grid-template-columns: minmax(0, 1fr) 20rem }
  .order { order: 1; grid-column: 1 }
  .results { grid-row: span 2 }
  .inspector { order: -1; border-bottom: 1px solid var(--border); box-shadow: none }
  .print-screen { grid-template-columns: minmax(0, 1fr); grid-template-rows: auto 1fr }
}

@media screen and (width < 44rem) {
  .top-bar { padding-inline: 0.75rem }
  .top-bar h1 { font-size: 1.15rem }
  .tools { gap: 0 }
  .workbench { grid-template-columns: minmax(0, 1fr) }
  .results { grid-row: auto }
  .bench, .sheets, .card-bench { padding: 0.75rem }
  .sheets { gap: 0.4rem }
  .sheet { padding: 0.2rem }
  .tray { display: grid; grid-template-columns: repeat(4, 1fr); width: 100% }
  .tray svg { width: 1.7rem; height: 1.7rem }
}
