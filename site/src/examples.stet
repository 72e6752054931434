// Cakes to start from.
import ./rules/decoration { Color, Decoration, Kind, Message, Topping }
import ./rules/design { Design }
import ./rules/geometry { heading, pi }
import ./rules/order { Helping, Order }

pub table Example | label: Str {
  blank           | "A bare cake"
  birthday        | "Birthday cake for thirty"
  anniversary     | "Anniversary cake in wedges"
  farewell        | "Sheet cake that needs a nudge"
}

pub fn Example.design(self) -> Design {
  match self {
    :blank => Design { cake: :round(250), order: Order { small: 0, large: 12 }, style: :wedges }
    :birthday => birthday()
    :anniversary => anniversary()
    :farewell => farewell()
  }
}

fn birthday() -> Design {
  Design {
    title: "Mia’s seventh birthday",
    cake: :round(300),
    order: Order { small: 8, large: 22 },
    decorations: [
      lettering(Message { text: "Happy Birthday", size: 26, bend: 40 }, :pink, 0, -26),
      lettering(Message { text: "Mia", size: 40 }, :lilac, 0, 22),
      for_child("Mia", :rose, :red, 0, -124),
      for_child("Noah", :daisy, :white, 88, -88),
      for_child("Ava", :rose, :pink, 124, 0),
      for_child("Leo", :blossom, :blue, 88, 88),
      for_child("Zara", :rose, :peach, 0, 124),
      for_child("Omar", :daisy, :white, -88, 88),
      for_child("Ivy", :rose, :pink, -124, 0),
      for_child("Finn", :blossom, :lilac, -88, -88),
    ],
  }
}

fn anniversary() -> Design {
  var decorations: List<Decoration> = [
    lettering(Message { text: "Forty years", size: 22, bend: 50 }, :yellow, 0, -26),
    lettering(Message { text: "Ada & Tom", size: 17, mount: :lifted }, :white, 0, 14),
  ]
  for i in 0..12 {
    at = heading((F64(i) + 0.5) * pi / 6.0) * 98.0
    (kind, color) = if i % 2 == 0 {
      (Kind.strawberry, Color.red)
    } else {
      (Kind.swirl, Color.white)
    }

    decorations.push(
      topping(kind, color, 32, at.x.round().to_int_clamped(), at.y.round().to_int_clamped())
    )
  }

  order = Order { small: 0, large: 12, margin: 5 }
  Design {
    title: "Ada and Tom’s anniversary",
    cake: :round(250),
    icing: :chocolate,
    order,
    style: :wedges,
    decorations,
  }
}

// Its roses are bunched too tightly for fair portions, to show what the suggestions do.
fn farewell() -> Design {
  Design {
    title: "Priya’s farewell",
    cake: :rectangle(330, 230),
    icing: :mint,
    order: Order { small: 12, large: 16 },
    decorations: [
      lettering(Message { text: "Good luck,", size: 32 }, :brown, 20, -32),
      lettering(Message { text: "Priya!", size: 40 }, :pink, -10, 20),
      topping(:rose, :pink, 36, -128, -80),
      topping(:rose, :peach, 32, -92, -86),
      topping(:rose, :red, 32, -130, -44),
      topping(:rose, :pink, 36, 128, 80),
      topping(:rose, :peach, 32, 92, 86),
      topping(:rose, :red, 32, 130, 44),
      topping(:star, :yellow, 24, 132, -86),
      topping(:star, :yellow, 24, -132, 86),
    ],
  }
}

fn topping(kind: Kind, color: Color, size: Int, x: Int, y: Int) -> Decoration {
  Decoration { item: :topping(Topping { kind, size }), color, x, y }
}

fn lettering(message: Message, color: Color, x: Int, y: Int) -> Decoration {
  Decoration { item: :message(message), color, x, y }
}

fn for_child(guest: Text, kind: Kind, color: Color, x: Int, y: Int) -> Decoration {
  Decoration {
    item: :topping(Topping { kind, size: 26, promised: Helping.small, guest }),
    color,
    x,
    y,
  }
}
