// A click or a drag straight after typing goes as it does with Enter pressed first.
import test_tabs { BrowserTab, css }
import ./examples { Example }
import ./helpers { drawn_cuts, headline, open_with, pull, texts }

with test_tabs

fn click_at(tab: BrowserTab, place: (Int, Int)) {
  pull(tab, place, place)
  tab.pointer_up()
}

// The middle of the back left rose on the sheet cake.
const corner = (-128, -80)

// The sheet cake, with the settings of “Priya!” open and its words on a plaque that stays.
fn with_a_plaque() -> BrowserTab {
  tab = open_with(Example.farewell.design())
  tab.click("Edit “Priya!”")
  tab.type("How it’s put on", "On a plaque that stays")
  tab
}

test "a click straight after typing on a plaque opens the rose's settings, and is no step of Undo" {
  set_time_limit(120s)
  tab = with_a_plaque()
  before = drawn_cuts(tab)
  tab.type("Words", "Bye")
  if each(true, false) { tab.press("enter") }
  click_at(tab, corner)
  expect texts(tab, ".inspector h2") == ["Rose 1"] and headline(tab) == "28 portions, 11 marked"
  tab.click("Undo")
  expect texts(tab, ".stage .lettering") == ["Good luck,", "Priya!"] and drawn_cuts(tab) == before
}

test "so it is after typing piped words" {
  set_time_limit(120s)
  tab = open_with(Example.birthday.design())
  tab.click("Edit “Mia”")
  tab.type("Words", "Mila")
  click_at(tab, (124, 0))
  expect texts(tab, ".inspector h2") == ["Ava’s rose"]
  tab.click("Undo")
  expect texts(tab, ".stage .lettering") == ["Happy Birthday", "Mia"] and tab.is_disabled("Undo")
}
