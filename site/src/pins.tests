// Pinning a decoration, and what a pin holds against.
import test_tabs { css, open_tab }
import ./helpers { drawn_cuts, open_with, pinned, pins, place_of, rose, sheet }
import ./rules/decoration { Decoration, Message }
import ./rules/design { Design }
import ./rules/geometry { Line, Point }
import ./rules/layout { Layout }
import ./rules/order { Order }

with test_tabs

test "a pin is set by its button or its key, is saved, and can be undone" {
  tab = open_with(Design { ..sheet, decorations: [rose(0, -50), rose(100, 50)] })
  tab.click("Edit Rose 2")
  tab.click("Pin")
  expect pins(tab) == ["Rose 2"] and tab.attribute("Pin", "aria-pressed") == "true"
  expect tab.count(css(".decorations li:nth-child(2) .pin")) == 1
  tab.focus("Rose 1")
  tab.press("p")
  expect pins(tab) == ["Rose 1", "Rose 2"]
  tab.click("Undo")
  tab.reload()
  expect pins(tab) == ["Rose 2"]
  tab.click("Edit Rose 2")
  tab.click("Pin")
  expect pins(tab).is_empty()
}

test "a pinned rose can be moved by hand and stays pinned, but its duplicate isn't" {
  tab = open_with(Design { ..sheet, decorations: [pinned(rose(0, -50))] })
  tab.focus("Rose 1")
  tab.press("shift+right")
  tab.click("Duplicate")
  expect place_of(tab, "Rose 1") == (10, -50)
  expect tab.count(css(".decoration")) == 2 and pins(tab) == ["Rose 1"]
}

test "only what's solid can be pinned" {
  plaque = Decoration { item: :message(Message { text: "Ta", mount: :plaque }), color: :brown }
  tab = open_with(Design { ..sheet, decorations: [plaque] })
  tab.click("Edit “Ta”")
  tab.click("Pin")
  expect pins(tab) == ["“Ta”"]
  tab.type("How it’s put on", "piped")
  expect pins(tab).is_empty() and not tab.is_visible("Pin")
  tab.click("Add a cream swirl")
  tab.press("p")
  expect pins(tab).is_empty() and not tab.is_visible("Pin")
}

// A search would put this cut in the middle.
test "pinning changes no cut, even one that could be bettered" {
  line = Line { normal: Point { x: 1.0, y: 0.0 }, offset: 12.0 }
  tab = open_with(Design {
    cake: :rectangle(300, 100),
    order: Order { small: 2, large: 0 },
    decorations: [rose(-100, 0)],
    layout: Layout {
      pattern: :columns,
      steps: [:split(line, true), :serve(:small), :serve(:small)],
    },
  })

  tab.click("Edit Rose 1")
  for _ in 0..2 {
    tab.click("Pin")
    expect drawn_cuts(tab) == [[12.0, -50.0, 12.0, 50.0]]
  }
}

test "nothing on paper shows a pin" {
  tab = open_with(Design { ..sheet, decorations: [rose(0, -50, guest: "Bo")] })
  for screen in ["Decorating guide", "Cutting card"] {
    tab.click(screen)
    (words, shapes) = (tab.texts(css("main")), tab.count(css("main *")))
    tab.click("Design")
    tab.click("Edit Bo’s rose")
    tab.click("Pin")
    tab.click(screen)
    expect tab.texts(css("main")) == words and tab.count(css("main *")) == shapes
  }
}

test "a design from before there were pins opens with the same cuts, and nothing pinned" {
  tab = open_tab("/")
  saved = `{"title":"","cake":{"rectangle":[300,100]},"icing":"vanilla","order":{"small":2,`
    + `"large":0,"ratio":"half_more","margin":10},"style":"rows","decorations":[{"item":{"topping":`
    + `{"kind":"rose","size":30,"promised":"small","guest":"Bo"}},"color":"pink","x":-100,"y":0}],`
    + `"layout":{"pattern":"rows","steps":[{"split":[{"normal":{"x":1,"y":0},"offset":12},false]},`
    + `{"serve":"small"},{"serve":"small"}]}}`
  tab.store(:unsent, "design", saved)
  tab.reload()
  expect drawn_cuts(tab) == [[12.0, -50.0, 12.0, 50.0]]
  expect tab.count(css(".decoration")) == 1 and pins(tab).is_empty()
}
