// A slider, with its label and what it's set to above it.
pub view Slider(label: Str, shown: Str, position: Int, on.slide: Int, ...input) {
  <label class="slider">
    <span>{label}<span class="muted">{shown}</span></span>
    <input type="range" aria-label={label} ... value={position} on.input={on.slide(value)}/>
  </label>
}
