// What the card says under "Take note".
import test_tabs { BrowserTab, open_tab }
import ../helpers { enter, texts }

with test_tabs

fn notes(tab: BrowserTab) -> List<Text> { texts(tab, ".card-faults li") }

fn thirty_wedges_and_a_rose() -> BrowserTab {
  tab = open_tab("/")
  for target in ["New", "A bare cake"] { tab.click(target) }
  enter(tab, "Large portions", "30")
  for target in ["Add a rose", "Cutting card"] { tab.click(target) }
  tab
}

test "a marked portion's note has the size that the steps give, and other screens the picture's" {
  set_time_limit(120s)
  tab = thirty_wedges_and_a_rose()
  expect notes(tab).has("By the figures below, portion 1 is 38% too large.")
  expect notes(tab).has("By the figures below, portion 22 is 24% too small.")
  expect notes(tab).has("The figures below bring portion 23 within the margin.")
  expect texts(tab, ".cutting-card .off")[0] == "+36%"
  expect texts(tab, ".verdict .faults li")[0] == "Portion 1 is 36% too large."
  tab.click("Portions")
  expect texts(tab, "tbody tr")[21..23]
    == ["22 Large 13.7 cm² Marked −16%", "23 Large 13.7 cm² Marked −16%"]
}
