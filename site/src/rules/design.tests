import ./decoration { Kind, Message, Mount, Topping }
import ./order { Helping }
import ./samples { gap_between_flowers }

const bare = Design { cake: :rectangle(300, 200), order: Order { small: 6, large: 0 } }

fn topping(kind: Kind, x: Int = 0, y: Int = 0, guest: Text = "") -> Decoration {
  promised = if guest.is_empty() { none } else { some(Helping.small) }
  Decoration { item: :topping(Topping { kind, size: 30, promised, guest }), color: :pink, x, y }
}

fn message(mount: Mount) -> Decoration {
  Decoration { item: :message(Message { text: "Hi Mo", mount }), color: :red }
}

fn places(design: Design) -> List<(Int, Int)> {
  design.decorations.map(it => (Int(it.x), Int(it.y)))
}

test "cream, piping and a plaque that's lifted off aren't in the knife's way" {
  decorations = [
    topping(:swirl), message(:piped), topping(:rose), message(:lifted), message(:plaque),
  ]
  expect Design { ..bare, decorations }.job().solids.map(solid => solid.id) == [2, 4]
}

test "a plaque is as long as its words, with a margin all round" {
  footprint = message(:plaque).footprint()
  expect (footprint.half_width, footprint.half_depth, footprint.radius) == (260, 60, 80)
}

test "the longest plaque has a footprint, and so has a blank one" {
  longest = Message { text: "🎂".repeat(40), size: 40, mount: :plaque }
  expect Decoration { item: :message(longest), color: :red }.footprint().half_width == 8000
  blank = Message { ..longest, text: " " }
  expect Decoration { item: :message(blank), color: :red }.footprint().half_width == 0
}

test "only a round cake is cut in wedges" {
  expect Design { ..bare, style: :wedges }.job().style == :rows
  expect Design { ..bare, style: :wedges, cake: :round(200) }.job().style == :wedges
}

test "decorations follow a change of size, and are pulled onto a cake of another shape" {
  var design = Design {
    ..bare,
    decorations: [topping(:rose, x: 30, y: -20), topping(:rose, x: 120, y: 80)],
  }

  design.set_cake(:rectangle(600, 300))
  expect places(design) == [(60, -30), (240, 120)]
  design.set_cake(:round(200))
  expect places(design) == [(20, -20), (57, 57)]
}

// "Hi Mo" is 52 mm long, and its plaque and the border take 18 mm more at each end.
test "both ends of a message stay on the cake" {
  var plaque = message(:plaque)
  plaque.place(Point { x: 150.0, y: 0.0 }, bare.cake)
  expect (plaque.x, plaque.y) == (106, 0)
  plaque.place(Point { x: -150.0, y: 0.0 }, :round(100))
  expect (plaque.x, plaque.y) == (-6, 0)
}

test "a new decoration goes where there's room, until the cake is full" {
  var design = bare
  for _ in 0..8 { design.add(topping(:daisy)) }
  solids = design.job().solids
  expect solids.all(a => solids.all(b => a.id == b.id or gap_between_flowers(a, b) >= 18.0))
  while not design.is_full() { design.add(topping(:daisy)) }
  expect places(design).all(((x, y)) => x.abs() <= 131 and y.abs() <= 81)
}

test "decorations are named after their guests, or else numbered" {
  decorations = [
    topping(:rose),
    topping(:star),
    topping(:rose, guest: " Mia"),
    topping(:rose),
    message(:piped),
  ]
  design = Design { ..bare, decorations }
  expect List.filled_by(5, id => design.name_of(id))
    == ["Rose 1", "Star 1", "Mia’s rose", "Rose 3", "“Hi Mo”"]
}

test "a design reads back as it was saved" (design: Design) {
  expect json.try_decode<Design>(json.encode(design)) == design
}
