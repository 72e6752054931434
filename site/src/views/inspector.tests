import test_tabs { css, open_tab }
import ../helpers {
  distance_to_cuts, drawn_cuts, enter, headline, loaf, open_with, place_of, rose, sheet, texts,
}
import ../rules/decoration { Decoration, Message }
import ../rules/design { Design }

with test_tabs

test "a new rose is selected, and the cuts go round it" {
  tab = open_with(sheet)
  expect tab.is_visible("Nothing yet. Pick a flower or a message from the tray.")
  tab.click("Add a rose")
  expect texts(tab, ".inspector h2") == ["Rose 1"] and place_of(tab, "Rose 1") == (0, 0)
  expect distance_to_cuts(tab, "Rose 1") > 16.0 and headline(tab) == "6 fair portions"
  tab.type("Size", "60")
  expect tab.is_visible("6.0\u{a0}cm") and distance_to_cuts(tab, "Rose 1") > 32.0
  expect tab.attribute(css(".stage .art > g"), "transform") == "scale(30)"
}

test "the knife goes through cream, piping and a lifted plaque, but not a plaque that stays" {
  tab = open_with(sheet)
  grid = drawn_cuts(tab)
  tab.click("Add a message")
  tab.type("Words", "Ta")
  tab.click("Add a cream swirl")
  expect drawn_cuts(tab) == grid and texts(tab, ".stage .lettering") == ["Ta"]

  tab.click("Done")
  tab.click("Edit “Ta”")
  tab.type("How it’s put on", "On a plaque that's lifted off")
  expect drawn_cuts(tab) == grid
  tab.type("How it’s put on", "On a plaque that stays")
  expect distance_to_cuts(tab, "“Ta”") > 16.0
}

test "the cut makes way for a plaque that stays, and comes back once it's lifted off or piped" {
  tab = open_with(loaf)
  tab.click("Add a message")
  tab.type("Words", "Hi")
  halving = drawn_cuts(tab)
  expect halving == [[0.0, -50.0, 0.0, 50.0]]
  tab.type("How it’s put on", "On a plaque that stays")
  expect drawn_cuts(tab) == [[-20.1, -50.0, -20.1, 50.0]]
    and headline(tab) == "2 portions, 2 marked"
  tab.type("How it’s put on", each("On a plaque that's lifted off", "Piped on the icing"))
  expect drawn_cuts(tab) == halving and headline(tab) == "2 fair portions"
}

// "Ta" at this size is 24 mm long, and its plaque adds 8 mm at each end.
test "a plaque is drawn at the size that the knife avoids" {
  tab = open_with(sheet)
  tab.click("Add a message")
  tab.type("Words", "Ta")
  tab.type("How it’s put on", "On a plaque that stays")
  plaque = css(".stage .art > rect:first-of-type")
  expect (tab.attribute(plaque, "width"), tab.attribute(plaque, "height"))
    == (some("40"), some("28"))
}

test "a flower can be promised to a guest, and the list says which portion it's on" {
  tab = open_with(Design { ..sheet, decorations: [rose(100, 50)] })
  tab.click("Edit Rose 1")
  tab.type("Goes to", "A guest, on a large portion")
  tab.type("Guest’s name", "Bo")
  expect headline(tab) == "6 fair portions, but…"
  expect texts(tab, ".faults li") == ["Bo’s rose is on portion 6, which is small."]
  tab.type("Goes to", "A guest, on a small portion")
  tab.click("Done")
  expect headline(tab) == "6 fair portions" and texts(tab, ".decorations small") == ["Portion 6"]
}

test "two guests can't share a portion" {
  tab = open_with(Design {
    ..sheet,
    decorations: [rose(100, 50, guest: "Al"), rose(105, 50, guest: "Bo")],
  })

  expect texts(tab, ".faults li") == [
    "Al’s rose shares portion 6 with another guest’s.",
    "Bo’s rose shares portion 6 with another guest’s.",
  ]
}

test "a duplicate is for another guest, and removing it twice removes only it" {
  tab = open_with(Design { ..sheet, decorations: [rose(100, 50, guest: "Al")] })
  tab.click("Edit Al’s rose")
  tab.click("Duplicate")
  expect tab.value("Guest’s name") == "" and tab.value("Goes to") == "small"
  tab.press("delete")
  tab.press("delete")
  expect texts(tab, ".decorations span") == ["Al’s rose"]
  tab.click("Undo")
  expect texts(tab, ".decorations span") == ["Al’s rose", "Rose 2"]
}

test "keys that are typed in a field don't remove the decoration, and a word is one step to undo" {
  tab = open_with(sheet)
  tab.click("Add a message")
  tab.type("Words", "Dad")
  for key in ["backspace", "delete", "d", "d"] { tab.press(key) }
  expect texts(tab, ".stage .lettering") == ["Dadd"]
  tab.click("Undo")
  expect texts(tab, ".stage .lettering") == ["With love"]
}

test "undoing an addition closes its settings" {
  tab = open_with(sheet)
  tab.click("Add a star")
  tab.click("Undo")
  expect tab.count(css(".inspector")) == 0 and tab.count(css(".stage .decoration")) == 0
}

test "a full cake takes no more" {
  tab = open_with(Design { ..sheet, decorations: List.filled(60, rose(100, 50)) })
  tab.click("Add a heart")
  expect tab.is_visible("A cake can have up to 60 decorations.")
  expect tab.count(css(".stage .decoration")) == 60
}

test "a message can arch or smile" {
  set_time_limit(120s)
  tab = open_with(sheet)
  tab.click("Add a message")
  level = tab.bounding_box(css(".stage .lettering"))
  tab.type("Curve", "180")
  arch = tab.bounding_box(css(".stage .lettering"))
  expect tab.is_visible("Arch") and arch.y + arch.height > level.y + 1.3 * level.height
  expect arch.y.is_near(level.y, 0.3 * level.height)  // Its middle stays where it was.
  tab.type("Curve", "-180")
  smile = tab.bounding_box(css(".stage .lettering"))
  expect tab.is_visible("Smile") and smile.y < level.y - 0.3 * level.height
}

// A saved design can have a rose nearer to the edge than it could be dragged.
test "a new color doesn't move a rose that's by the edge" {
  tab = open_with(Design { ..sheet, decorations: [rose(133, 50)] })
  tab.click("Edit Rose 1")
  tab.click("Red")
  expect place_of(tab, "Rose 1") == (133, 50)
}

test "a new color doesn't move a message that only just fits" {
  message = Message { text: "Happy Birthday dear Grandma", size: 15, bend: 90 }
  decoration = Decoration { item: :message(message), color: :brown }
  tab = open_with(Design { ..sheet, cake: :round(200), decorations: [decoration] })
  tab.focus(css(".decoration"))
  tab.press("shift+up")
  placed = tab.attribute(css(".decoration"), "transform")
  tab.click("Red")
  expect tab.attribute(css(".decoration"), "transform") == placed
}

test "a rose or a message that grows is brought back onto the cake" {
  message = Decoration { item: :message(Message { text: "Ta" }), color: :brown, x: -120, y: -50 }
  tab = open_with(Design { ..sheet, decorations: [rose(131, 50), message] })
  tab.click("Edit Rose 1")
  tab.type("Size", "40")
  tab.click("Edit “Ta”")
  tab.type("Words", "TaTa")
  expect (place_of(tab, "Rose 1"), place_of(tab, "“TaTa”")) == ((126, 50), (-108, -50))
}
