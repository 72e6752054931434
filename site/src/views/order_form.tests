import test_tabs { css, open_tab }
import ../helpers { drawn_cuts, enter, headline, loaf, open_with, place_of, rose, sheet, texts }
import ../rules/design { Design }

with test_tabs

test "the cuts follow the numbers of portions, and how large a large one is" {
  tab = open_with(Design { ..sheet, cake: :rectangle(300, 100) })
  enter(tab, "Small portions", "1")
  enter(tab, "Large portions", "1")
  expect headline(tab) == "2 fair portions" and texts(tab, ".serves") == ["Serves 2"]
  expect texts(tab, ".intended") == ["120.0 cm² each", "180.0 cm² each"]
  expect texts(tab, ".stage .label") == ["1 L", "2 S"]
  expect drawn_cuts(tab) == [[30.0, -50.0, 30.0, 50.0]]

  tab.type("Large is", "2 × small")
  expect drawn_cuts(tab) == [[50.0, -50.0, 50.0, 50.0]]
}

test "a count or a margin that's out of range changes nothing" {
  tab = open_with(sheet)
  for text in ["-1", "101", "2.5", ""] {
    enter(tab, "Small portions", text)
    enter(tab, "Margin", text)
    expect headline(tab) == "6 fair portions"
    expect tab.is_visible("6 small, each within 10% of its size.")
  }
}

test "the page says when the portions can't be cut, and draws no cuts" {
  tab = open_with(Design { ..sheet, cake: :round(100) })
  enter(tab, "Small portions", "0")
  expect headline(tab) == "No portions yet" and drawn_cuts(tab).is_empty()
  enter(tab, "Small portions", "16")
  expect headline(tab) == "Can’t cut 16 portions" and drawn_cuts(tab).is_empty()
  expect tab.has_text(css(".verdict"), "too small to serve")
  enter(tab, "Small portions", "15")
  expect headline(tab) == "15 fair portions" and drawn_cuts(tab).size == 14
}

// The rose reaches 39 mm left of the middle, so the cut is 41.1 mm left of it. That leaves 108.9 mm
// and 191.1 mm where both should be 150, which is 27.4% out.
test "portions are marked only while they're past the margin" {
  tab = open_with(Design {
    ..loaf,
    cake: :rectangle(300, 100),
    decorations: [rose(1, 0, size: 80)],
  })

  expect headline(tab) == "2 portions, 2 marked" and tab.count(css(".stage .marked")) == 2
  expect texts(tab, ".stage .off") == ["−27%", "+27%"]
  expect texts(tab, ".faults li") == ["Portion 1 is 27% too small.", "Portion 2 is 27% too large."]
  enter(tab, "Margin", "27")
  expect headline(tab) == "2 portions, 2 marked"
  enter(tab, "Margin", "28")
  expect headline(tab) == "2 fair portions" and tab.count(css(".stage .marked")) == 0
}

test "a cake keeps about its area when its shape changes, and only a round one has wedges" {
  tab = open_with(sheet)
  expect not tab.is_visible("Wedges")
  tab.click("Round")
  expect tab.value("Diameter") == "28"
  tab.click("Wedges")
  expect drawn_cuts(tab).count(cut => min(cut[0].hypot(cut[1]), cut[2].hypot(cut[3])) < 0.2) == 4
  tab.click("Rectangular")
  expect (tab.value("Width"), tab.value("Depth")) == ("29", "21")
  expect tab.attribute("Rows", "aria-pressed") == "true"
}

test "sizes can be in inches, and one that's out of range is turned down" {
  tab = open_with(Design { ..sheet, decorations: [rose(90, 50)] })
  tab.click("in")
  expect tab.value("Width") == "11.8"
  enter(tab, "Width", "40")
  expect tab.is_visible("A cake can be from 4 to 31.4 in across.") and tab.value("Width") == "11.8"
  enter(tab, "Width", "10")
  expect tab.attribute(css(".stage .cake"), "width") == "254"
    and place_of(tab, "Rose 1") == (76, 50)
  expect texts(tab, ".intended") == ["13.1 in² each", "None"]
}

test "a size in quarters of an inch is shown as it was typed, on the card too" {
  tab = open_with(sheet)
  tab.click("in")
  enter(tab, "Width", "11.75")
  enter(tab, "Depth", "8.25")
  expect (tab.value("Width"), tab.value("Depth")) == ("11.75", "8.25")
  tab.click("Cutting card")
  expect texts(tab, ".summary") == ["6 portions: 6 small · 11.75 × 8.25 in"]
}

test "the order is still there after a reload, with the same cuts" {
  tab = open_tab("/")
  tab.type("Order", "Sam’s party")
  tab.click("Chocolate icing")
  enter(tab, "Large portions", "20")
  cuts = drawn_cuts(tab)
  tab.reload()
  expect tab.value("Order") == "Sam’s party" and drawn_cuts(tab) == cuts and cuts.size == 27
  expect tab.attribute(css(".stage .cake"), "fill") == "#5d3a28"
}
