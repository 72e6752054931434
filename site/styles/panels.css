/* The verdict */

.verdict {
  --tone: var(--success);
  display: grid;
  gap: 0.6rem;
  padding: 1rem;
  border-radius: var(--radius);
  background: color-mix(in srgb, var(--tone) 10%, transparent);
}

.verdict.flawed { --tone: var(--warning) }
.verdict.stopped { --tone: var(--destructive) }

.verdict h2 {
  font-family: var(--font-heading);
  display: flex;
  align-items: center;
  gap: 0.5rem;
  margin: 0 0 0.35rem;
  color: var(--tone);
  font-size: 1.3rem;
}

.verdict p, .verdict ul { margin: 0 }
.verdict ul { padding-left: 1.1rem; font-size: 0.93rem }
.overhangs { overflow-wrap: anywhere }

/* The forms */

.panel section:not(.verdict) {
  display: grid;
  gap: 0.8rem;
  padding-top: 1rem;
  border-top: 1px solid var(--border);
}

.panel section > header, .inspector > header {
  display: flex;
  align-items: center;
  justify-content: space-between;
  gap: 0.5rem;
}

.panel section > .segmented, .field > .segmented { display: flex; width: 100% }
.panel .segmented > button { flex: 1 1 auto }
.pair { display: grid; grid-template-columns: 1fr 1fr; gap: 0.8rem }
.pair :is(label, input, select) { min-width: 0; width: 100% }
.field { display: grid; gap: 0.35rem }
.field > span, .swatches > span { font-weight: 500 }

.swatches { display: flex; flex-wrap: wrap; align-items: center; gap: 0.4rem }
.swatches > span { margin-right: auto }

.swatch {
  width: 1.7rem;
  height: 1.7rem;
  min-height: 0;
  border: 1px solid #8887;
  border-radius: 50%;
}

.swatch[aria-pressed=true] { box-shadow: 0 0 0 2px var(--background), 0 0 0 4px var(--primary) }
.intended { color: var(--muted-foreground); font-size: 0.85rem }

/* The tray and the inspector */

.tray {
  display: flex;
  flex: none;
  flex-wrap: wrap;
  justify-content: center;
  align-self: center;
  padding: 0.35rem;
  border-radius: 16px;
  background: var(--card);
  box-shadow: 0 1px 4px #3a201422;
}

.tray button {
  display: grid;
  justify-items: center;
  gap: 0.2rem;
  min-width: 3.3rem;
  padding: 0.4rem;
  border-radius: 12px;
  font-size: 0.78rem;
  white-space: nowrap;
}

.tray button:hover, .decorations button:is(:hover, [aria-current=true]) { background: var(--secondary) }
.tray svg:not(.topping-icon) { stroke-width: 1.3 }
.tray svg { width: 2.1rem; height: 2.1rem }

/* The inspector sits at the bottom, so that its sliders stay put when the verdict grows. */
.results { display: flex; flex-direction: column; min-height: 0; outline: none }
.results > .panel { flex: 1 }

.inspector {
  display: grid;
  gap: 0.65rem;
  padding: 0.75rem 1.25rem 1.25rem;
  border-top: 1px solid var(--border);
  background: var(--card);
  box-shadow: 0 -6px 16px #3a201414;
}

.inspector h2 { overflow-wrap: anywhere }
.actions { display: flex; flex-wrap: wrap; gap: 0.4rem }
.actions button { flex: 1 1 auto; padding-inline: 0.5rem }
.actions [aria-pressed=true] { border-color: var(--primary); background: var(--primary); color: var(--primary-foreground) }
.results p { margin: 0 }
.results p.muted { font-size: 0.9rem }
.decorations { margin: 0 -0.5rem; padding: 0; list-style: none }
.decorations li { margin: 0 }

.decorations button {
  display: flex;
  align-items: center;
  gap: 0.6rem;
  width: 100%;
  padding: 0.35rem 0.5rem;
  border-radius: 8px;
  text-align: start;
}

.decorations svg { flex: none; width: 1.4rem; height: 1.4rem }
.decorations svg.pin { width: 1rem; color: var(--primary-text) }
.decorations span { flex: 1; overflow-wrap: anywhere }
.decorations small { color: var(--muted-foreground); white-space: nowrap }
.slider > span { display: flex; justify-content: space-between }

/* Suggested moves */

.suggestions ul { margin: 0; padding-left: 1.1rem; font-size: 0.93rem }
.pin-note { overflow-wrap: anywhere }
.suggestions b { font-weight: 600 }

.ghost-move {
  pointer-events: none;
  fill: #12a37a;
  stroke: #12a37a;
  stroke-width: 0.9;
  stroke-linecap: round;
}

.ghost-move rect { fill-opacity: 0.16; stroke-dasharray: 2 2 }

/* The guests */

.guest-panel form { display: grid; gap: 0.6rem; margin: 0 }
.guest-panel .pair { grid-template-columns: 5fr 6fr; gap: 0.6rem }
.guest-panel textarea { width: 100%; max-height: 14rem }
.report { display: grid; gap: 0.5rem; scroll-margin: 1rem; overflow-wrap: anywhere }
.report:empty { margin-top: -0.8rem }

.report .problem {
  display: grid;
  gap: 0.5rem;
  padding: 0.75rem;
  border-radius: var(--radius);
  background: color-mix(in srgb, var(--warning) 12%, transparent);
}
