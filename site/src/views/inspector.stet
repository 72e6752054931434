// The settings of the selected decoration.
import icons { Icon }
import ../bursts { Burst }
import ../decorating { revise }
import ../rules/decoration { Color, Decoration, Message, Mount, Topping }
import ../rules/order { Helping }
import ../studio
import ./burst_fields { BurstSlider, BurstText }

pub view Inspector() {
  if studio.selected is some(id) {
    <section class="inspector" aria-label="The selected decoration">
      <Settings key={id} id={id} decoration={studio.design.decorations[id]}/>
    </section>
  }
}

view Settings(id: Size, decoration: Decoration) {
  <header>
    <h2>{studio.design.name_of(id)}</h2>
    <button class="ghost icon" aria-label="Done" data-tip="Done" on.click={studio.select(none)}>
      <Icon name={icons.x}/>
    </button>
  </header>
  match decoration.item {
    :topping(topping) => <ToppingFields id={id} topping={topping}/>
    :message(message) => <MessageFields id={id} message={message}/>
  }
  <div class="swatches" role="group" aria-label="Color">
    for color in Color.all {
      <button
        class="plain swatch"
        style.background-color={color.main}
        aria-label={color.label}
        data-tip={color.label}
        aria-pressed={color == decoration.color}
        on.click={revise(id, it => it.color = color)}
      ></button>
    }
  </div>
  <p class="muted">
    if decoration.is_solid() {
      "It’s solid, so the knife goes round it."
    } else {
      "The knife doesn’t have to go round it."
    }
  </p>
  <div class="actions">
    if decoration.is_solid() {
      <button
        aria-pressed={decoration.is_pinned()}
        data-tip="Keep it here when arranging or suggesting moves"
        on.click={decorating.toggle_pin()}
      >
        <Icon name={icons.pin}/>"Pin"
      </button>
    }
    <button on.click={decorating.duplicate_selected()}>
      <Icon name={icons.copy_icon}/>"Duplicate"
    </button>
    <button on.click={decorating.remove_selected()}><Icon name={icons.trash}/>"Remove"</button>
  </div>
}

view ToppingFields(id: Size, topping: Topping) {
  fn set(changed: Topping, burst: Burst? = none) {
    revise(id, it => it.item = :topping(changed), burst: burst)
  }

  if topping.kind.is_solid {
    <label>
      "Goes to"
      <select value={topping.promised} on.change={set(Topping { ..topping, promised: value })}>
        <option value="">"Anyone"</option>
        for helping in Helping.all {
          <option value={helping.name}>"A guest, on a {helping.name} portion"</option>
        }
      </select>
    </label>
    if topping.promised is not none {
      <BurstText
        burst={:guest}
        label="Guest’s name"
        text={topping.guest}
        on.write={set(Topping { ..topping, guest: value }, burst: :guest)}
      />
    }
  }
  <BurstSlider
    burst={:size}
    label="Size"
    shown={studio.unit.length(F64(topping.size))}
    min="10"
    max="120"
    position={topping.size}
    on.slide={set(Topping { ..topping, size: value }, burst: :size)}
  />
}

view MessageFields(id: Size, message: Message) {
  fn set(changed: Message, burst: Burst? = none) {
    revise(id, it => it.item = :message(changed), burst: burst)
  }

  <BurstText
    burst={:words}
    label="Words"
    text={message.text}
    on.write={set(Message { ..message, text: value }, burst: :words)}
  />
  <select
    aria-label="How it’s put on"
    value={message.mount}
    on.change={set(Message { ..message, mount: value })}
  >
    for mount in Mount.all { <option value={mount.name}>{mount.label}</option> }
  </select>
  <BurstSlider
    burst={:size}
    label="Size"
    shown="{studio.unit.length(F64(message.length()))} long"
    min="8"
    max="40"
    position={message.size}
    on.slide={set(Message { ..message, size: value }, burst: :size)}
  />
  if message.mount == :piped {
    <BurstSlider
      burst={:curve}
      label="Curve"
      shown={
        if message.bend > 0 { "Arch" } else if message.bend < 0 { "Smile" } else { "Straight" }
      }
      min="-180"
      max="180"
      step="10"
      position={message.bend}
      on.slide={set(Message { ..message, bend: value }, burst: :curve)}
    />
  }
}
