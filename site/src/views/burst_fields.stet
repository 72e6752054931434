// The fields whose changes come in bursts. Each tells the studio when its burst is over.
import ../bursts { Burst }
import ../rules/decoration { Words, max_letters }
import ../studio
import ./slider { Slider }

pub view BurstText(burst: Burst, label: Str, text: Words, on.write: Words, ...input) {
  <label>
    {label}
    <input
      ...
      maxlength={max_letters}
      value={text}
      on.input={on.write(value)}
      on.keydown.enter={studio.let_go(burst)}
      on.blur={studio.let_go(burst)}
    />
  </label>
}

// Coming to rest at a new position ends any slider's burst, whether by the pointer or by a key.
pub view BurstSlider(burst: Burst, label: Str, shown: Str, position: Int, on.slide: Int, ...input) {
  <Slider
    ...
    label={label}
    shown={shown}
    position={position}
    on.slide={on.slide(value)}
    on.change={studio.end_burst()}
    on.pointerup={studio.let_go(burst)}
  />
}
