/* The cake, whose lengths are millimeters */

.board { fill: #dcbf7f; filter: drop-shadow(0 2px 3px #3a201455) }
.board-line { fill: none; stroke: #f3e2b4; stroke-width: 0.5 }
.cake { filter: drop-shadow(0 2.5px 4px #4a2a10aa) }
.beads { fill: none; stroke-dasharray: 0 1; stroke-linecap: round }

.lettering {
  font-family: Georgia, "Liberation Serif", "Times New Roman", serif;
  font-style: italic;
  font-weight: 700;
  paint-order: stroke;
  stroke-linejoin: round;
  white-space: pre;
}

.stage .art { filter: drop-shadow(0 0.6px 0.6px #3a201466) }

.decoration { cursor: grab; outline: none }
.dragging, .dragging .decoration { cursor: grabbing }
.halo { fill: #e0447f; opacity: 0 }
.halo.curved { fill: none; stroke: #e0447f; stroke-linecap: round }
.decoration:hover .halo { opacity: 0.15 }
.decoration:is([aria-pressed=true], :focus-visible) .halo { opacity: 0.32 }

.stage .pin path { stroke: #3b3f46; stroke-width: 1.1; stroke-linecap: round }
.stage .pin circle { fill: #1f5fbf; stroke: #fff; stroke-width: 0.8 }

/* The plan */

.cut, .labels, .small-portion, .marked { pointer-events: none }

.cut {
  stroke: var(--ink);
  stroke-width: 1.2;
  stroke-dasharray: 5 4;
  vector-effect: non-scaling-stroke;
  opacity: 0.9;
}

.cut.main { stroke-width: 1.8; stroke-dasharray: none }

/* Heavy dots tell a tight cut from the others without color. */
.cut.tight { stroke-width: 4; stroke-dasharray: 0 7; stroke-linecap: round }

.small-portion { fill: var(--small); opacity: 0.2 }
.shared { position: absolute; width: 0; height: 0 }
.hatch { fill: var(--marked) }

.labels {
  fill: var(--ink);
  stroke: var(--icing);
  stroke-linejoin: round;
  paint-order: stroke;
  text-anchor: middle;
  font-weight: 600;
}

.labels .helping { font-size: 0.75em; font-weight: 400 }
.labels .off { fill: #9a3c00; stroke: #fff4e0; font-weight: 700 }

.legend {
  display: flex;
  flex-wrap: wrap;
  justify-content: center;
  gap: 0.25rem 1.1rem;
  margin: 0;
  padding: 0;
  list-style: none;
  font-size: 0.85rem;
  color: var(--muted-foreground);
}

.legend li { display: flex; align-items: center; gap: 0.4rem; margin: 0 }

.key {
  display: grid;
  place-items: center;
  width: 1.2rem;
  height: 1.2rem;
  border: 1px solid #8886;
  border-radius: 3px;
  font-size: 0.7rem;
}

.cut-key { height: 0; border: 0; border-top: 2px dashed; border-radius: 0 }
.tight-key { border-top: 4px dotted }
.small-key { background: color-mix(in srgb, var(--small) 30%, transparent) }
.marked-key { background: repeating-linear-gradient(135deg, var(--marked) 0 2px, #fbdcb4 2px 6px) }
