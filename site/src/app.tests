import test_tabs { css, open_tab }
import ./helpers { distance_to_cuts, drawn_cuts, headline }

with test_tabs

test "the first visit shows a birthday cake, with its message and eight flowers" {
  tab = open_tab("/")
  expect tab.texts(css(".stage .lettering")) == ["Happy Birthday", "Mia"]
  expect tab.count(css(".stage .decoration")) == 10
  expect tab.attribute(css("[aria-label='Mia’s rose']"), "transform") == "translate(0 -124)"
}

test "the birthday cake is drawn in thirty portions, and no cut touches a flower" {
  tab = open_tab("/")
  expect headline(tab) == "30 fair portions"
  labels = tab.texts(css(".stage .label"))
  expect labels.count(it => it.ends_with("S")) == 8 and labels.count(it => it.ends_with("L")) == 22
  expect drawn_cuts(tab).size == 29 and tab.count(css(".stage .small-portion")) == 8
  for name in [
    "Mia’s rose", "Noah’s daisy", "Ava’s rose", "Leo’s blossom", "Zara’s rose", "Omar’s daisy",
    "Ivy’s rose", "Finn’s blossom",
  ] {
    expect distance_to_cuts(tab, name) > 15.0
  }
}

test "every screen fits a phone" {
  tab = open_tab("/")
  tab.resize(360, 740)
  for name in ["Portions", "Decorating guide", "Cutting card", "Design"] {
    tab.click(name)
    expect not tab.overflows_horizontally(css("html"))
  }
}
