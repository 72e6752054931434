@import "stet/look";
@import "./styles/frame.css";
@import "./styles/cake.css";
@import "./styles/panels.css";
@import "./styles/printouts.css";
@import "./styles/screens.css";

@palette { color: #b8366a; gray: warm }

:root {
  --font-heading: "Iowan Old Style", "Palatino Linotype", Georgia, "Liberation Serif", serif;
  --font-size: 15px;
  --radius: 10px;
  --small: #5aa9e6;
  --marked: #e8830c;
  --bench: color-mix(in srgb, #c9826b 15%, var(--background));
}
