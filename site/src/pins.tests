// Pinning a decoration, and what a pin holds against.
import test_tabs { css, open_tab, wait }
import ./helpers {
  drawn_cuts, headline, loaf, open_with, pinned, pins, place_of, rose, sheet, texts,
}
import ./rules/decoration { Decoration, Message }
import ./rules/design { Design }
import ./rules/geometry { Line, Point }
import ./rules/layout { Layout }
import ./rules/order { Order }

with test_tabs

test "a pin is set by its button or its key, is saved, and can be undone" {
  tab = open_with(Design { ..sheet, decorations: [rose(0, -50), rose(100, 50)] })
  tab.click("Edit Rose 2")
  tab.click("Pin")
  expect pins(tab) == ["Rose 2"] and tab.attribute("Pin", "aria-pressed") == "true"
  expect tab.count(css(".decorations li:nth-child(2) .pin")) == 1
  tab.focus("Rose 1")
  tab.press("p")
  expect pins(tab) == ["Rose 1", "Rose 2"]
  tab.click("Undo")
  tab.reload()
  expect pins(tab) == ["Rose 2"]
  tab.click("Edit Rose 2")
  tab.click("Pin")
  expect pins(tab).is_empty()
}

test "a pinned rose can be moved by hand and stays pinned, but its duplicate isn't" {
  tab = open_with(Design { ..sheet, decorations: [pinned(rose(0, -50))] })
  tab.focus("Rose 1")
  tab.press("shift+right")
  tab.click("Duplicate")
  expect place_of(tab, "Rose 1") == (10, -50)
  expect tab.count(css(".decoration")) == 2 and pins(tab) == ["Rose 1"]
}

test "only what's solid can be pinned" {
  plaque = Decoration { item: :message(Message { text: "Ta", mount: :plaque }), color: :brown }
  tab = open_with(Design { ..sheet, decorations: [plaque] })
  tab.click("Edit “Ta”")
  tab.click("Pin")
  expect pins(tab) == ["“Ta”"]
  tab.type("How it’s put on", "piped")
  expect pins(tab).is_empty() and not tab.is_visible("Pin")
  tab.click("Add a cream swirl")
  tab.press("p")
  expect pins(tab).is_empty() and not tab.is_visible("Pin")
}

// A search would put this cut in the middle.
test "pinning changes no cut, even one that could be bettered" {
  line = Line { normal: Point { x: 1.0, y: 0.0 }, offset: 12.0 }
  tab = open_with(Design {
    cake: :rectangle(300, 100),
    order: Order { small: 2, large: 0 },
    decorations: [rose(-100, 0)],
    layout: Layout {
      pattern: :columns,
      steps: [:split(line, true), :serve(:small), :serve(:small)],
    },
  })

  tab.click("Edit Rose 1")
  for _ in 0..2 {
    tab.click("Pin")
    expect drawn_cuts(tab) == [[12.0, -50.0, 12.0, 50.0]]
  }
}

test "nothing on paper shows a pin" {
  tab = open_with(Design { ..sheet, decorations: [rose(0, -50, guest: "Bo")] })
  for screen in ["Decorating guide", "Cutting card"] {
    tab.click(screen)
    (words, shapes) = (tab.texts(css("main")), tab.count(css("main *")))
    tab.click("Design")
    tab.click("Edit Bo’s rose")
    tab.click("Pin")
    tab.click(screen)
    expect tab.texts(css("main")) == words and tab.count(css("main *")) == shapes
  }
}

test "a design from before there were pins opens with the same cuts, and nothing pinned" {
  tab = open_tab("/")
  saved = `{"title":"","cake":{"rectangle":[300,100]},"icing":"vanilla","order":{"small":2,`
    + `"large":0,"ratio":"half_more","margin":10},"style":"rows","decorations":[{"item":{"topping":`
    + `{"kind":"rose","size":30,"promised":"small","guest":"Bo"}},"color":"pink","x":-100,"y":0}],`
    + `"layout":{"pattern":"rows","steps":[{"split":[{"normal":{"x":1,"y":0},"offset":12},false]},`
    + `{"serve":"small"},{"serve":"small"}]}}`
  tab.store(:unsent, "design", saved)
  tab.reload()
  expect drawn_cuts(tab) == [[12.0, -50.0, 12.0, 50.0]]
  expect tab.count(css(".decoration")) == 1 and pins(tab).is_empty()
}

test "no move is suggested for a pinned rose, and the pin is mentioned" {
  tab = open_with(Design { ..loaf, decorations: [rose(0, 0)] })
  wait(1s)
  cuts = drawn_cuts(tab)
  expect texts(tab, ".faults li") == ["Portion 1 is 17% too small.", "Portion 2 is 17% too large."]
  expect texts(tab, ".suggestions li") == ["Rose 1 1.4 cm right"]

  tab.click("Edit Rose 1")
  tab.click("Pin")
  expect tab.count(css(".suggestions button, .ghost-move")) == 0
  wait(1s)
  expect drawn_cuts(tab) == cuts and tab.count(css(".suggestions button, .ghost-move")) == 0
  expect texts(tab, ".pin-note")
    == ["Rose 1 is pinned, so it stays where it is. Unpinning it may help."]

  tab.click("Pin")
  wait(1s)
  expect texts(tab, ".suggestions li") == ["Rose 1 1.4 cm right"]
  expect tab.count(css(".pin-note")) == 0
}

test "of two roses that touch, the one that isn't pinned is moved" {
  decorations = [pinned(rose(-14, 0, guest: "Al")), rose(16, 0, guest: "Bo")]
  tab = open_with(Design { ..loaf, decorations })
  wait(1s)
  expect tab.count(css(".pin-note")) == 0
  tab.click("Make the move")
  expect headline(tab) == "2 fair portions" and place_of(tab, "Al’s rose") == (-14, 0)
}

// The first two can't be parted, but the last two can.
test "pins are mentioned when the moves would leave a fault" {
  decorations = [
    pinned(rose(-160, 0, guest: "Al")),
    pinned(rose(-140, 0, guest: "Bo")),
    rose(85, 0, guest: "Cy"),
    rose(115, 0, guest: "Di"),
  ]
  tab = open_with(Design {
    cake: :rectangle(400, 100),
    order: Order { small: 4, large: 0 },
    decorations,
  })

  wait(1s)
  expect tab.count(css(".suggestions button")) == 1
  expect tab.has_text(css(".pin-note"), "where they are: Al’s rose, Bo’s rose.")
}
