import ../helpers { loaf, pinned, rose }
import ./decoration { Message, Mount, Topping }
import ./geometry { Line, heading }
import ./order { Order }

// The two roses are in a heap.
const heaped = Design { ..loaf, decorations: [rose(0, 0, guest: "Al"), rose(0, 0, guest: "Bo")] }

fn halving(offset: F64 = 0.0, degrees: F64 = 0.0) -> Layout {
  line = Line { normal: heading(degrees.to_radians()), offset }
  Layout { pattern: :columns, steps: [:split(line, true), :serve(:small), :serve(:small)] }
}

// Whether the check takes the first two decorations being put at these places.
fn passes(design: Design, al: (Int, Int), bo: (Int, Int), layout: Layout = halving()) -> Bool {
  var decorations = copy design.decorations
  (decorations[0].x, decorations[0].y) = al
  (decorations[1].x, decorations[1].y) = bo
  Arrangement.check(design, decorations, layout) is not none
}

fn with_also(other: Decoration) -> Design {
  Design { ..heaped, decorations: heaped.decorations + [other] }
}

test "a placed topping needs 4 mm to a cut and to the edge" {
  expect passes(heaped, (-20, 0), (81, 31))
  expect not passes(heaped, (-18, 0), (50, 0))
  expect not passes(heaped, (-50, 0), (82, 0)) and not passes(heaped, (-50, -32), (50, 0))
  round = Design { ..heaped, cake: :round(200) }
  expect passes(round, (-50, 0), (57, 57)) and not passes(round, (-50, 0), (58, 57))
}

test "each guest needs a portion of their own, of the promised size" {
  expect not passes(heaped, (-75, 0), (-25, 0))
  mixed = Design { ..heaped, order: Order { small: 1, large: 1 } }
  layout = Layout {
    ..halving(offset: -20.0),
    steps: halving(offset: -20.0).steps[..2].list() + [:serve(:large)],
  }

  expect not passes(mixed, (-60, 0), (40, 0), layout: layout)
  var promised = mixed
  if edit promised.decorations[1].item is :topping(topping) { topping.promised = :large }
  expect passes(promised, (-60, 0), (40, 0), layout: layout)
}

test "a pinned topping stays, and needs only the knife's room" {
  design = Design {
    ..heaped,
    decorations: [pinned(rose(-18, 0, guest: "Al")), rose(0, 0, guest: "Bo")],
  }

  expect passes(design, (-18, 0), (50, 0)) and not passes(design, (-50, 0), (50, 0))
}

test "a placed topping keeps off cream, lettering and plaques" {
  cream = Decoration {
    item: :topping(Topping { kind: :swirl, size: 20 }),
    color: :white,
    x: 50,
    y: 25,
  }

  expect passes(with_also(cream), (-50, 0), (50, 0))
    and not passes(with_also(cream), (-50, 0), (50, 1))

  // Piping is 20 mm deep, and a plaque 28.
  for (mount, nearest) in [(Mount.piped, 0), (:lifted, -4), (:plaque, -4)] {
    design = with_also(Decoration { ..cream, item: :message(Message { text: "Mia", mount }) })
    expect passes(design, (-50, 0), (50, nearest))
      and not passes(design, (-50, 0), (50, nearest + 1))
  }

  blank = with_also(Decoration { ..cream, item: :message(Message { text: " " }) })
  expect passes(blank, (-50, 0), (50, 25))
}

test "a cut may slant, or a portion be marked, only if a solid had to stay put" {
  for layout in [halving(degrees: 5.0), halving(offset: 11.0)] {
    expect not passes(heaped, (-50, 0), (50, 0), layout: layout)
    expect passes(with_also(rose(-80, 30)), (-50, 0), (50, 0), layout: layout)
  }

  expect not passes(Design { ..heaped, style: :freehand }, (-50, 0), (50, 0))
}

type Near = Int where -200 <= it <= 200

test "the distance to a message is that to the nearest of many points along it" (
  message: Message,
  x: Near,
  y: Near,
) {
  point = Decoration { ..rose(0, 0), x, y }.center()
  spine = List.filled_by(4001, i => message.point_at(F64(i) / 4000.0 - 0.5))
  nearest = spine.map(it => it.distance_to(point)).min() else panic("no spine")
  expect message.distance_to(point).is_near(nearest, 0.21)
}
