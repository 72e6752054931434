// Designs that are drawn from a seed, at the sizes that a bakery really makes.
import random { Rng }
import ./cake { Cake }
import ./decoration { Decoration, Diameter, Item, Kind, Message, Mount, Topping }
import ./design { Design }
import ./geometry { Point, heading, pi }
import ./job { Style }
import ./order { Helping, Order, Ratio }

// A cake like the one in the brief: thirty portions, a message, and a flower for each of eight
// children. The flowers are anywhere at all, and may overlap.
pub fn party_cake(seed: u32) -> Design {
  var rng = random.new(seed)
  cake: Cake = if rng.chance(0.5) {
    :round(rng.between(280, 360))
  } else {
    :rectangle(rng.between(300, 450), rng.between(200, 300))
  }

  small = rng.between(8, 22)
  order = Order { small, large: 30 - small, ratio: one_of(edit rng, Ratio.all) }
  var design = Design { cake, order, style: one_of(edit rng, Style.all) }
  scatter(edit design, :message(Message { text: "Happy Birthday" }), edit rng)
  for _ in 0..8 {
    flower = Topping { kind: :rose, size: rng.between(22, 28), promised: Helping.small }
    scatter(edit design, :topping(flower), edit rng)
  }

  design
}

// A cake of any size and shape, with toppings and often a plaque. It may be too crowded to cut.
pub fn any_cake(seed: u32) -> Design {
  var rng = random.new(seed)
  longest = one_of(edit rng, [200, 400, 800])
  width = rng.between(100, longest)
  cake: Cake = if rng.chance(0.5) {
    :round(width)
  } else {
    :rectangle(width, rng.between(100, longest))
  }

  total = rng.between(2, min(40, cake.area() / 1200))
  small = rng.between(0, total)
  margin = one_of(edit rng, [1, 5, 10, 10, 30])
  order = Order { small, large: total - small, ratio: one_of(edit rng, Ratio.all), margin }
  var design = Design { cake, order, style: one_of(edit rng, Style.all) }
  plaque = Message {
    text: "Well done"[..rng.between(2, 9)],
    size: rng.between(8, 20),
    mount: one_of(edit rng, [Mount.plaque, :plaque, :lifted]),
  }

  scatter(edit design, :message(plaque), edit rng)
  for _ in 0..rng.below(min(total, 12)) {
    promised = if rng.chance(0.4) { some(one_of(edit rng, Helping.all)) } else { none }
    topping = Topping { kind: one_of(edit rng, Kind.all), size: rng.between(10, 40), promised }
    scatter(edit design, :topping(topping), edit rng)
  }

  design
}

// A cake that only just fits its sheets, with toppings that touch its edge all round and more in a
// row across it. Most are for guests with long names.
pub fn named_cake(seed: u32) -> Design {
  var rng = random.new(seed)
  cake =
    one_of(edit rng, [Cake.round(182), :round(232), :rectangle(182, 232), :rectangle(356, 456)])
  names: List<Text> = [
    "",
    "Bo",
    "Anna-Charlotte Fitzgerald",
    "Шушана Щедрова-Жемчужникова",
    "W".repeat(40),
    "🎂".repeat(20),
  ]
  var design = Design { cake, order: Order { small: 2, large: 0 } }
  for i in 0..11 {
    (kind, guest) = (one_of(edit rng, Kind.all), one_of(edit rng, names))
    size = 2 * rng.between(10, 20)
    target = if i < 8 {
      heading(F64(i) * pi / 4.0) * 999.0
    } else {
      Point { x: F64(i - 9) * 30.0, y: 20.0 }
    }

    at = cake.nearest_within(target, F64(size) / 2.0)
    design.decorations.push(Decoration {
      item: :topping(Topping { kind, size, promised: Helping.small, guest }),
      color: :pink,
      x: at.x.trunc().to_int_clamped(-400, 400),
      y: at.y.trunc().to_int_clamped(-400, 400),
    })
  }

  design
}

fn one_of<T: Copy>(edit rng: Rng, choices: [T]) -> T { choices[rng.below(choices.size)] }

fn scatter(edit design: Design, item: Item, edit rng: Rng) {
  var decoration = Decoration { item, color: :pink }
  x = (rng.float() - 0.5) * F64(design.cake.width())
  y = (rng.float() - 0.5) * F64(design.cake.depth())
  decoration.place(Point { x, y }, design.cake)
  design.decorations.push(decoration)
}

// The brief's cake, with its message across the middle and its eight roses in a heap.
pub fn heaped_party(cake: Cake, size: Diameter = 26) -> Design {
  var design = Design { cake, order: Order { small: 8, large: 22 } }
  design.decorations.push(Decoration {
    item: :message(Message { text: "Happy Birthday" }),
    color: :brown,
  })

  for guest in children {
    rose = Topping { kind: :rose, size, promised: Helping.small, guest }
    design.decorations.push(Decoration { item: :topping(rose), color: :pink, x: 40, y: 60 })
  }

  design
}

pub const children: List<Text> = ["Mia", "Noah", "Ava", "Leo", "Zara", "Omar", "Ivy", "Finn"]
