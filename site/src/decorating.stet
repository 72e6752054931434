// Adding, changing and removing decorations.
import widgets/toasts
import ./bursts { Burst }
import ./rules/decoration { Color, Decoration, Kind, Message, Topping }
import ./rules/design { max_decorations }
import ./studio

pub fn add_topping(kind: Kind) {
  add(Decoration { item: :topping(Topping { kind, size: kind.size }), color: kind.color })
}

pub fn add_message() {
  color = if studio.design.icing == :chocolate { Color.white } else { Color.brown }
  add(Decoration { item: :message(Message { text: "With love" }), color })
}

// The copy is for another guest, so it has no name yet, and no place to be pinned to.
pub fn duplicate_selected() {
  var twin = copy studio.design.decorations[studio.selected else return]
  if edit twin.item is :topping(topping) { topping.guest = "" }
  twin.has_pin = false
  add(twin)
}

pub fn toggle_pin() {
  id = studio.selected else return
  if studio.design.decorations[id].is_solid() { revise(id, it => it.has_pin = not it.has_pin) }
}

fn add(decoration: Decoration) {
  if studio.design.is_full() {
    return toasts.show("A cake can have up to {max_decorations} decorations.", kind: :warning)
  }

  studio.change(it => it.add(decoration))
  studio.select(studio.design.decorations.size - 1)
}

pub fn remove_selected() {
  id = studio.selected else return
  studio.select(none)
  studio.change(it => _ = it.decorations.remove(id))
}

// If its size or shape changes it's placed again, since it may no longer fit where it was.
pub fn revise(id: Size, make_change: fn(edit Decoration), burst: Burst? = none) {
  studio.change(design => {
    edit decoration = design.decorations[id]
    before = copy decoration.item
    make_change(edit decoration)
    if not decoration.item.takes_the_same_room_as(before) {
      decoration.place(decoration.center(), design.cake)
    }
  }, burst: burst)
}
