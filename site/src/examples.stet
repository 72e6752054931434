// Cakes to start from.
import ./rules/decoration { Color, Decoration, Kind, Message, Topping }
import ./rules/design { Design }
import ./rules/order { Helping, Order }

pub fn birthday() -> Design {
  Design {
    title: "Mia’s seventh birthday",
    cake: :round(300),
    order: Order { small: 8, large: 22 },
    decorations: [
      lettering(Message { text: "Happy Birthday", size: 26, bend: 40 }, :pink, 0, -26),
      lettering(Message { text: "Mia", size: 40 }, :lilac, 0, 22),
      for_child("Mia", :rose, :red, 0, -124),
      for_child("Noah", :daisy, :white, 88, -88),
      for_child("Ava", :rose, :pink, 124, 0),
      for_child("Leo", :blossom, :blue, 88, 88),
      for_child("Zara", :rose, :peach, 0, 124),
      for_child("Omar", :daisy, :white, -88, 88),
      for_child("Ivy", :rose, :pink, -124, 0),
      for_child("Finn", :blossom, :lilac, -88, -88),
    ],
  }
}

fn lettering(message: Message, color: Color, x: Int, y: Int) -> Decoration {
  Decoration { item: :message(message), color, x, y }
}

fn for_child(guest: Text, kind: Kind, color: Color, x: Int, y: Int) -> Decoration {
  Decoration {
    item: :topping(Topping { kind, size: 26, promised: Helping.small, guest }),
    color,
    x,
    y,
  }
}
