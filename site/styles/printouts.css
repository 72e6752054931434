/* The diagram, and the list of portions */

.paper { padding: 0.75rem; border-radius: var(--radius); background: #fff; color: #221a16 }
.diagram { --ink: #221a16; --icing: #fff; display: block; width: 100% }
.diagram .soft { opacity: 0.3 }
.diagram .cut { opacity: 1 }

.plain-cake {
  fill: #fffaf0;
  stroke: var(--ink);
  stroke-width: 1.5;
  vector-effect: non-scaling-stroke;
}

.rulers path { stroke: #776b63; vector-effect: non-scaling-stroke }
.rulers text { fill: #5d524b }

.portions-screen {
  display: grid;
  grid-template-columns: repeat(auto-fit, minmax(min(100%, 26rem), 1fr));
  align-items: start;
  gap: 2rem;
  width: 100%;
  max-width: 86rem;
  margin: 0 auto;
  padding: 1.5rem 1.25rem;
}

.portions-screen .diagram { max-height: 60dvh }

/* The printouts. On the screen they shrink to fit, by way of --mm, which is a millimeter on paper. */

@page { size: portrait; margin: 10mm }

.print-screen { flex: 1; display: grid; grid-template-columns: 21rem minmax(0, 1fr) }
.print-controls { gap: 0.9rem }
.print-controls p { margin: 0 }

.sheets {
  display: grid;
  grid-template-columns: repeat(var(--columns), minmax(0, 24rem));
  justify-content: center;
  align-content: start;
  gap: 1rem;
  padding: 1.5rem;
  background: var(--bench);
}

.sheet {
  container-type: inline-size;
  padding: 0.6rem;
  background: #fff;
  color: #221a16;
  box-shadow: 0 1px 6px #3a201433;
}

.sheet > * { --mm: calc(100cqw / 186) }

/* It grows for a warning, up to what a Letter page has to spare. */
.sheet > header {
  display: flex;
  align-items: center;
  justify-content: space-between;
  min-height: calc(13 * var(--mm));
  max-height: calc(23 * var(--mm));
  margin: 0;
  font-size: calc(3.6 * var(--mm));
  line-height: 1.25;
}

.sheet-place, .sheet-warning { display: block }

.scale-bar {
  flex: none;
  box-sizing: border-box;
  width: calc(var(--length) * var(--mm));
  border: solid calc(0.3 * var(--mm));
  border-top: 0;
  text-align: center;
}

.tile {
  --ink: #8d8078;
  display: block;
  width: calc(186 * var(--mm));
  max-width: none;
  height: calc(236 * var(--mm));
  outline: 1px dotted #c9c0ba;
  outline-offset: -1px;
}

.tile .cut { vector-effect: none; stroke-width: 0.3; stroke-dasharray: 2 2; opacity: 1 }
.tile .art { opacity: 0.6 }
.tile .small-portion { display: none }
.tile .marked { opacity: 0.4 }
.rim { fill: none; stroke: #221a16; stroke-width: 0.6 }
.cross { stroke: #221a16; stroke-width: 0.5 }
.diamond { fill: none; stroke: #2f6fb5; stroke-width: 0.4 }
.leader { stroke: #221a16; stroke-width: 0.2 }

.caption {
  fill: #221a16;
  stroke: #fff;
  stroke-width: 0.8;
  paint-order: stroke;
  font-size: 3.2px;
  text-anchor: middle;
}

.card-bench { padding: 1.5rem; background: var(--bench) }

.cutting-card {
  max-width: 186mm;
  margin: 0 auto;
  padding: min(8mm, 4%);
  border: 1px solid #c9c0ba;
  border-radius: 4mm;
  background: #fff;
  color: #221a16;
  font-size: 10pt;
  line-height: 1.4;
  print-color-adjust: exact;
}

.cutting-card > header { display: block; margin-bottom: 3mm; text-align: center }
.cutting-card p { margin: 0 }

.cutting-card h2 {
  margin: 0;
  font-family: var(--font-heading);
  font-size: 22pt;
  font-style: italic;
  overflow-wrap: anywhere;
}

.cutting-card h3, .eyebrow {
  margin: 0;
  color: #a12c5b;
  font-size: 8pt;
  font-weight: 700;
  letter-spacing: 0.1em;
  text-transform: uppercase;
}

.card-top { display: flex; flex-wrap: wrap; align-items: center; gap: 3mm 6mm }
.card-top > :first-child { flex: 3 1 95mm }
.card-top .diagram { max-height: 122mm }
.notes { flex: 1 1 42mm; display: grid; gap: 1.5mm }
.notes ul { margin: 0 0 2mm; padding: 0; list-style: none }
.notes li, .steps li { margin: 0.8mm 0 }

/* A long list gets room for each note on one line, or the card would run onto a second page. */
.card-top:has(.card-faults li:nth-child(9)) > :first-child { flex-basis: 80mm }
.notes:has(.card-faults li:nth-child(9)) { flex: 0.01 1 74mm; font-size: 9pt }

.guests b { display: inline-block; min-width: 1.5em; text-align: end; margin-right: 0.4em }
.steps { margin: 4mm 0 2mm; padding: 3mm 0 0 6mm; border-top: 1px solid #e4dcd6 }

.mark {
  display: inline-block;
  margin: 0.3mm 0;
  padding: 0 1.4mm;
  border-radius: 1mm;
  background: #f4ece6;
  font-weight: 600;
  white-space: nowrap;
}

.cutting-card .tight-note { margin-bottom: 1.5mm; font-weight: 600 }
.key-to-marks { color: #5d524b; font-size: 8.5pt }

@media print {
  html, body { background: #fff }
  .top-bar, .print-controls, .tray, .order, .inspector { display: none }

  .app, .app > main, .app > main > [role=tabpanel], .workbench, .print-screen, .sheets {
    display: block;
    min-height: 0;
  }

  .sheets, .bench, .card-bench { padding: 0; background: none }
  .sheet { width: 186mm; margin: 0 auto; padding: 0; box-shadow: none; break-inside: avoid }
  .sheet + .sheet { break-before: page }
  .sheet > * { --mm: 1mm }
}
