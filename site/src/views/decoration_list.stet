// All that's on the cake, and which portion each solid thing is on.
import icons { Icon }
import ../studio
import ./toppings { ToppingIcon }

pub view DecorationList() {
  <section aria-label="Decorations">
    <h2>"On the cake"</h2>
    if studio.design.decorations.is_empty() {
      <p class="muted">"Nothing yet. Pick a flower or a message from the tray."</p>
    } else {
      <p class="muted">"Drag anything, and the cuts follow. Click it to change it."</p>
      <ul class="decorations">
        for id, decoration in studio.design.decorations key id {
          <li>
            <button
              class="plain"
              aria-current={studio.selected == id}
              aria-label="Edit {studio.design.name_of(id)}"
              aria-description={if decoration.is_pinned() { "Pinned" } else { none }}
              on.click={studio.select(id)}
            >
              match decoration.item {
                :topping(topping) => <ToppingIcon kind={topping.kind} color={decoration.color}/>
                :message(_) => <Icon name={icons.signature}/>
              }
              <span>{studio.design.name_of(id)}</span>
              if decoration.is_pinned() { <Icon name={icons.pin} class="pin"/> }
              if studio.outcome.plan()?.portion_with(id) is some(index) {
                <small>"Portion {index + 1}"</small>
              }
            </button>
          </li>
        }
      </ul>
    }
  </section>
}
