@import "stet/look";

@palette { color: #b8366a; gray: warm }

:root {
  --font-heading: "Iowan Old Style", "Palatino Linotype", Georgia, "Liberation Serif", serif;
  --font-size: 15px;
  --radius: 10px;
  --small: #5aa9e6;
  --marked: #e8830c;
  --bench: color-mix(in srgb, #c9826b 15%, var(--background));
}

/* The frame */

.app { display: flex; flex-direction: column; min-height: 100dvh }

.top-bar {
  display: flex;
  flex-wrap: wrap;
  align-items: center;
  align-content: center;
  gap: 0.25rem 2rem;
  min-height: 3.6rem;
  padding: 0 1.25rem;
  border-bottom: 1px solid var(--border);
}

.top-bar h1 { margin: 0; display: flex; align-items: center; gap: 0.5rem; font-size: 1.3rem }
.top-bar h1 svg { color: var(--primary-text) }

.tools { display: flex; align-items: center; gap: 0.25rem; margin-left: auto }

/* The workbench */

.workbench { flex: 1; display: grid; grid-template-columns: 19rem 1fr 21rem }
.panel { display: flex; flex-direction: column; gap: 1.25rem; padding: 1.25rem }
.panel h2 { margin: 0; font-family: var(--font-heading); font-size: 1.25rem }
.bench { display: flex; flex-direction: column; gap: 1rem; min-width: 0; padding: 1rem 1.5rem; background: var(--bench) }
.stage { flex: 1; display: grid; place-items: center; align-content: center; gap: 0.75rem }

.stage > svg {
  width: min(100%, max(100dvh - 14.5rem, 20rem) * var(--aspect));
  overflow: visible;
  user-select: none;
  touch-action: none;
}

/* The cake, whose lengths are millimeters */

.board { fill: #dcbf7f; filter: drop-shadow(0 2px 3px #3a201455) }
.board-line { fill: none; stroke: #f3e2b4; stroke-width: 0.5 }
.cake { filter: drop-shadow(0 2.5px 4px #4a2a10aa) }
.beads { fill: none; stroke-dasharray: 0 1; stroke-linecap: round }

.lettering {
  font-family: Georgia, "Liberation Serif", "Times New Roman", serif;
  font-style: italic;
  font-weight: 700;
  paint-order: stroke;
  stroke-linejoin: round;
  white-space: pre;
}

.stage .art { filter: drop-shadow(0 0.6px 0.6px #3a201466) }

.decoration { cursor: grab; outline: none }
.dragging, .dragging .decoration { cursor: grabbing }
.halo { fill: #e0447f; opacity: 0 }
.halo.curved { fill: none; stroke: #e0447f; stroke-linecap: round }
.decoration:hover .halo { opacity: 0.15 }
.decoration:is([aria-pressed=true], :focus-visible) .halo { opacity: 0.32 }

/* The plan */

.cut, .labels, .small-portion, .marked { pointer-events: none }
.cut { stroke: var(--ink); stroke-width: 1.2; stroke-dasharray: 5 4; vector-effect: non-scaling-stroke; opacity: 0.75 }
.cut.main { stroke-width: 1.8; stroke-dasharray: none }
.small-portion { fill: var(--small); opacity: 0.2 }
.hatch { fill: var(--marked) }

.labels { fill: var(--ink); stroke: var(--icing); stroke-linejoin: round; paint-order: stroke; text-anchor: middle; font-weight: 600 }
.labels .helping { font-size: 0.75em; font-weight: 400 }
.labels .off { fill: #9a3c00; stroke: #fff4e0; font-weight: 700 }

.legend { display: flex; flex-wrap: wrap; justify-content: center; gap: 0.25rem 1.1rem; margin: 0; padding: 0; list-style: none; font-size: 0.85rem; color: var(--muted-foreground) }
.legend li { display: flex; align-items: center; gap: 0.4rem; margin: 0 }
.key { display: grid; place-items: center; width: 1.2rem; height: 1.2rem; border: 1px solid #8886; border-radius: 3px; font-size: 0.7rem }
.cut-key { height: 0; border: 0; border-top: 2px dashed; border-radius: 0 }
.small-key { background: color-mix(in srgb, var(--small) 30%, transparent) }
.marked-key { background: repeating-linear-gradient(135deg, var(--marked) 0 2px, #fbdcb4 2px 6px) }

/* The verdict */

.verdict { --tone: var(--success); display: grid; gap: 0.6rem; padding: 1rem; border-radius: var(--radius); background: color-mix(in srgb, var(--tone) 10%, transparent) }
.verdict.flawed { --tone: var(--warning) }
.verdict.stopped { --tone: var(--destructive) }
.verdict h2 { display: flex; align-items: center; gap: 0.5rem; margin: 0 0 0.35rem; color: var(--tone); font-size: 1.3rem }
.verdict p, .verdict ul { margin: 0 }
.verdict ul { padding-left: 1.1rem; font-size: 0.93rem }

/* The forms */

.panel section:not(.verdict) { display: grid; gap: 0.8rem; padding-top: 1rem; border-top: 1px solid var(--border) }
.panel section > header { display: flex; align-items: center; justify-content: space-between; gap: 0.5rem }
.panel section > .segmented, .field > .segmented { display: flex; width: 100% }
.panel .segmented > button { flex: 1 1 auto }
.pair { display: grid; grid-template-columns: 1fr 1fr; gap: 0.8rem }
.pair :is(label, input, select) { min-width: 0; width: 100% }
.field { display: grid; gap: 0.35rem }
.field > span, .swatches > span { font-weight: 500 }

.swatches { display: flex; flex-wrap: wrap; align-items: center; gap: 0.4rem }
.swatches > span { margin-right: auto }
.swatch { width: 1.7rem; height: 1.7rem; min-height: 0; border: 1px solid #8887; border-radius: 50% }
.swatch[aria-pressed=true] { box-shadow: 0 0 0 2px var(--background), 0 0 0 4px var(--primary) }
.intended { color: var(--muted-foreground); font-size: 0.85rem }
