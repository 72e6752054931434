import ../helpers { rose, sheet }
import ./decoration { Decoration, Topping }
import ./order { Helping }

fn captions_of(decorations: List<Decoration>, cake: Cake = :round(180)) -> List<Caption> {
  captions_for(Design { ..sheet, cake, decorations }, :centimeters, 1)
}

// The paper runs from -93 to 93 across, and from -118 to 118 down. Each frame is 24 mm long.
test "a caption is centered under its topping, unless that's off the paper" {
  captions = captions_of(
    [rose(0, 0), rose(-85, 50, size: 10), rose(0, 111, size: 10)],
    cake: :rectangle(180, 232),
  )
  expect captions.map(it => it.frame) == [
    Frame { left: -12, top: 16, right: 12, bottom: 20 },
    Frame { left: -92, top: 56, right: -68, bottom: 60 },
    Frame { left: -12, top: 101, right: 12, bottom: 105 },
  ]
  expect captions.map(it => it.is_moved()) == [false, true, true]
}

test "in a row of long names, every other one goes over its topping" {
  roses = [-30, 0, 30].map(x => rose(x, 0, guest: "Anna-Charlotte Fitzgerald"))
  expect captions_of(roses).map(it => it.frame.top) == [16, -20, 16]
}

test "a topping that's off the paper has no caption on it" {
  roses = [rose(110, 0, guest: "Anna-Charlotte Fitzgerald"), rose(100, 0), rose(0, -140)]
  expect captions_of(roses).map(it => it.id) == [1]
}

test "the longest caption fits on one sheet" {
  topping = Topping {
    kind: :strawberry,
    size: 119,
    promised: Helping.small,
    guest: "🎂".repeat(40),
  }

  decorations: List<Decoration> = [Decoration { item: :topping(topping), color: :red }]
  expect captions_for(Design { ..sheet, cake: :round(100), decorations }, each(Unit.all), 1).size
    == 1
}

test "sixty roses in a heap have captions that are all apart" {
  frames = captions_of(List.filled(60, rose(0, 0))).map(it => it.frame)
  expect frames.size == 60 and frames.all(a => frames.count(b => a.overlaps(b)) == 1)
}

test "any design has a caption for each topping whose center is on the cake" (design: Design) {
  ids = captions_for(design, each(Unit.all), each(1, -1)).map(it => it.id)
  for id, decoration in design.decorations {
    is_on = design.cake.nearest_within(decoration.center(), 0.0) == decoration.center()
    if is_on { expect ids.has(id) == (decoration.item is :topping(_)) }
  }
}
