@import "stet/look";

@palette { color: #b8366a; gray: warm }

:root {
  --font-heading: "Iowan Old Style", "Palatino Linotype", Georgia, "Liberation Serif", serif;
  --font-size: 15px;
  --radius: 10px;
  --bench: light-dark(#f4e9e4, #241d1d);
}

/* The frame */

.app { display: flex; flex-direction: column; min-height: 100dvh }

.top-bar {
  display: flex;
  flex-wrap: wrap;
  align-items: center;
  gap: 0.25rem 2rem;
  min-height: 3.6rem;
  padding: 0 1.25rem;
  border-bottom: 1px solid var(--border);
}

.top-bar h1 { display: flex; align-items: center; gap: 0.5rem; font-size: 1.3rem }
.top-bar h1 svg { color: var(--primary-text) }

/* The workbench */

.workbench { flex: 1; display: grid }
.bench { display: flex; flex-direction: column; gap: 1rem; min-width: 0; padding: 1rem 1.5rem; background: var(--bench) }
.stage { flex: 1; display: grid; place-items: center }

.stage > svg {
  width: min(100%, max(100dvh - 14.5rem, 20rem) * var(--aspect));
  overflow: visible;
  user-select: none;
}

/* The cake, whose lengths are millimeters */

.board { fill: #dcbf7f; filter: drop-shadow(0 2px 3px #3a201455) }
.board-line { fill: none; stroke: #f3e2b4; stroke-width: 0.5 }
.cake { filter: drop-shadow(0 2.5px 4px #4a2a10aa) }
.beads { fill: none; stroke-dasharray: 0 1; stroke-linecap: round }

.lettering {
  font-family: Georgia, "Liberation Serif", "Times New Roman", serif;
  font-style: italic;
  font-weight: 700;
  paint-order: stroke;
  stroke-linejoin: round;
  white-space: pre;
}

.stage .decoration { filter: drop-shadow(0 0.6px 0.6px #3a201466) }
