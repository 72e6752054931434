import json
import test_tabs { css, open_blank_tab, open_tab, wait }
import ./helpers {
  distance_to_cuts, drawn_cuts, enter, headline, open_with, place_of, pull, rose, sheet, texts,
}
import ./rules/design { Design }

with test_tabs

test "the first visit shows a birthday cake, with its message and eight flowers" {
  tab = open_tab("/")
  expect tab.texts(css(".stage .lettering")) == ["Happy Birthday", "Mia"]
  expect tab.count(css(".stage .decoration")) == 10
  expect tab.attribute(css("[aria-label='Mia’s rose']"), "transform") == "translate(0 -124)"
}

test "the birthday cake is drawn in thirty portions, and no cut touches a flower" {
  tab = open_tab("/")
  expect headline(tab) == "30 fair portions"
  labels = tab.texts(css(".stage .label"))
  expect labels.count(it => it.ends_with("S")) == 8 and labels.count(it => it.ends_with("L")) == 22
  expect drawn_cuts(tab).size == 29 and tab.count(css(".stage .small-portion")) == 8
  for name in [
    "Mia’s rose", "Noah’s daisy", "Ava’s rose", "Leo’s blossom", "Zara’s rose", "Omar’s daisy",
    "Ivy’s rose", "Finn’s blossom",
  ] {
    expect distance_to_cuts(tab, name) > 15.0
  }
}

test "the README's example gives the card that it quotes" {
  tab = open_tab("/")
  for target in ["New", "A bare cake", "Rectangular"] { tab.click(target) }
  for (field, text) in [
    ("Width", "30"),
    ("Depth", "20"),
    ("Small portions", "6"),
    ("Large portions", "0"),
  ] {
    enter(tab, field, text)
  }

  tab.type("Guests’ names, one to a line", "Mia\nBo")
  tab.click("Add and arrange")
  wait(1s)
  expect headline(tab) == "6 fair portions"
  tab.click("Cutting card")
  expect texts(tab, ".guests li") == ["1 Mia’s rose", "3 Bo’s rose"]
  expect texts(tab, ".steps li") == [
    "Cut 2 strips from side to side. From the back: 10.0",
    "Cut portions 1–6, strip by strip. From the left: 10.0 20.0",
  ]
}

test "every screen fits a phone" {
  set_time_limit(120s)
  tab = open_tab("/")
  tab.resize(360, 740)
  for name in ["Portions", "Decorating guide", "Cutting card", "Design"] {
    tab.click(name)
    expect not tab.overflows_horizontally(css("html"))
  }
}

test "leaving the screen in the middle of a drag puts the flower back" {
  set_time_limit(120s)
  tab = open_with(Design { ..sheet, decorations: [rose(0, -50)] })
  pull(tab, (0, -50), (20, -40))
  tab.press_in("Design", "right")
  tab.pointer_up()
  tab.click("Design")
  expect place_of(tab, "Rose 1") == (0, -50)
}

test "another tab can remove the decoration that's selected here" {
  tab = open_with(Design { ..sheet, decorations: [rose(0, -50)] })
  tab.click("Edit Rose 1")
  tab.store(:unsent, "design", json.encode(sheet))
  expect tab.count(css(".inspector")) == 0 and headline(tab) == "6 fair portions"
}

test "a saved design that can't be read gives way to the birthday cake" {
  tab = open_tab("/")
  tab.store(:unsent, "design", "\{\"cake\": 3")
  tab.reload()
  expect headline(tab) == "30 fair portions"
}

// A test can't kill the browser, but this is the one area of its storage that outlasts that.
test "a change is kept where a crash won't lose it" {
  tab = open_tab("/")
  tab.click("Add a star")
  saved = json.try_decode<Design>(tab.stored(:unsent, "design") else "")
  expect saved?.decorations.size == 11
}

test "a design that an older version saved is opened, and can be worked on" {
  tab = open_blank_tab()
  tab.store(:local, "design", json.encode(sheet))
  tab.visit("/")
  expect headline(tab) == "6 fair portions"
  enter(tab, "Small portions", "4")
  tab.reload()
  expect headline(tab) == "4 fair portions"
}

test "work goes on when the browser can't save it" {
  tab = open_with(sheet)
  tab.set_storage_full(true)
  enter(tab, "Small portions", "4")
  tab.click("Add a rose")
  expect headline(tab) == "4 fair portions" and tab.count(css(".stage .decoration")) == 1
}

test "words stop at forty letters, and may be left blank" {
  tab = open_with(sheet)
  tab.click("Add a message")
  tab.type("Words", "W".repeat(40))
  tab.press("x")
  expect tab.texts(css(".stage .lettering")) == ["W".repeat(40)]
  tab.type("Words", "")
  expect tab.is_visible("Edit Blank message")
}

test "random use doesn't break the page" {
  set_time_limit(180s)
  tab = open_with(Design { ..sheet, decorations: [rose(0, -50, guest: "Bo")] })
  tab.run_random_steps(150)
}
