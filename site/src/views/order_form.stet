// The cake and the portions that were ordered.
import icons { Icon }
import widgets/toasts
import ../rules/cake { Cake, Side, max_side, min_side }
import ../rules/design { Icing }
import ../rules/job { Style }
import ../rules/order { Count, Helping, Ratio, max_count, max_margin }
import ../rules/units { Unit }
import ../studio
import ./burst_fields { BurstText }

pub view OrderForm() {
  <BurstText
    burst={:title}
    label="Order"
    placeholder="Who is it for?"
    text={studio.design.title}
    on.write={studio.change(it => it.title = value, burst: :title)}
  />
  <CakeFields/>
  <PortionFields/>
}

view CakeFields() {
  live cake = studio.design.cake
  live is_round = @cake is :round(_)

  fn resize(resized: Cake) { studio.change(it => it.set_cake(resized)) }

  <section aria-labelledby="cake-heading">
    <header>
      <h2 id="cake-heading">"Cake"</h2>
      <div class="segmented" role="group" aria-label="Unit">
        for unit in Unit.all {
          <button class="small" aria-pressed={unit == studio.unit} on.click={studio.set_unit(unit)}>
            {unit.symbol}
          </button>
        }
      </div>
    </header>
    <div class="segmented" role="group" aria-label="Shape">
      <button aria-pressed={@is_round} on.click={resize(@cake.as_round())}>
        <Icon name={icons.circle}/>"Round"
      </button>
      <button aria-pressed={not @is_round} on.click={resize(@cake.as_rectangle())}>
        <Icon name={icons.rectangle_horizontal}/>"Rectangular"
      </button>
    </div>
    <div class="pair">
      if @is_round {
        <SideField label="Diameter" side={@cake.width()} on.resize={resize(:round(value))}/>
      } else {
        <SideField
          label="Width"
          side={@cake.width()}
          on.resize={resize(:rectangle(value, @cake.depth()))}
        />
        <SideField
          label="Depth"
          side={@cake.depth()}
          on.resize={resize(:rectangle(@cake.width(), value))}
        />
      }
    </div>
    <div class="swatches" role="group" aria-label="Icing">
      <span>"Icing"</span>
      for icing in Icing.all {
        <button
          class="plain swatch"
          style.background-color={icing.top}
          aria-label="{icing.label} icing"
          data-tip={icing.label}
          aria-pressed={icing == studio.design.icing}
          on.click={studio.change(it => it.icing = icing)}
        ></button>
      }
    </div>
  </section>
}

view SideField(label: Str, side: Side, on.resize: Side) {
  fn enter(amount: F64) {
    unit = studio.unit
    if unit.to_millimeters(amount) is some(length) and Side.of(length) is some(entered) {
      on.resize(entered)
    } else {
      // In inches the limits aren't round numbers, so they're rounded inward.
      least = (F64(min_side) * 10.0 / unit.millimeters).ceil() / 10.0
      most = (F64(max_side) * 10.0 / unit.millimeters).floor() / 10.0
      toasts.show("A cake can be from {least} to {most} {unit.symbol} across.", kind: :warning)
    }
  }

  <label>
    {label}
    <span class="input">
      <input
        inputmode="decimal"
        aria-label={label}
        value={studio.unit.amount(side)}
        on.change={enter(value)}
      />
      <span>{studio.unit.symbol}</span>
    </span>
  </label>
}

view PortionFields() {
  live order = studio.design.order

  <section aria-labelledby="portions-heading">
    <header>
      <h2 id="portions-heading">"Portions"</h2>
      <span class="muted serves">"Serves {@order.total()}"</span>
    </header>
    <div class="pair">
      <CountField
        helping={:small}
        count={@order.small}
        on.count={studio.change(it => it.order.small = value)}
      />
      <CountField
        helping={:large}
        count={@order.large}
        on.count={studio.change(it => it.order.large = value)}
      />
      <label>
        "Large is"
        <select value={@order.ratio} on.change={studio.change(it => it.order.ratio = value)}>
          for ratio in Ratio.all { <option value={ratio.name}>"{ratio.label} small"</option> }
        </select>
      </label>
      <label>
        "Margin"
        <span class="input">
          <span>"±"</span>
          <input
            type="number"
            aria-label="Margin"
            min="1"
            max={max_margin}
            value={@order.margin}
            on.change={studio.change(it => it.order.margin = value)}
          />
          <span>"%"</span>
        </span>
      </label>
    </div>
    <StyleChoice/>
  </section>
}

view CountField(helping: Helping, count: Count, on.count: Count) {
  <label>
    {helping.label}
    <input
      type="number"
      aria-label="{helping.label} portions"
      min="0"
      max={max_count}
      value={count}
      on.change={on.count(value)}
    />
    <small class="intended">
      if count > 0 {
        "{studio.unit.area(studio.design.order.intended_area(helping, studio.design.cake.area()))} each"
      } else {
        "None"
      }
    </small>
  </label>
}

view StyleChoice() {
  <div class="field">
    <span id="style-label">"Cut in"</span>
    <div class="segmented" role="group" aria-labelledby="style-label">
      for style in Style.all if style != :wedges or studio.design.cake is :round(_) {
        <button
          aria-pressed={style == studio.design.job().style}
          on.click={studio.change(it => it.style = style)}
        >
          {style.label}
        </button>
      }
    </div>
  </div>
}
