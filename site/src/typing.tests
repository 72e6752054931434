// A click or a drag straight after typing goes as it does with Enter pressed first.
import test_tabs { BrowserTab, css }
import ./examples { Example }
import ./helpers { drawn_cuts, headline, open_with, pull, stage, stored_design, texts }
import ./rules/design { Design }

with test_tabs

fn click_at(tab: BrowserTab, place: (Int, Int)) {
  pull(tab, place, place)
  tab.pointer_up()
}

// The middle of the back left rose on the sheet cake.
const corner = (-128, -80)

// The sheet cake, with the settings of “Priya!” open and its words on a plaque that stays.
fn with_a_plaque() -> BrowserTab {
  tab = open_with(Example.farewell.design())
  tab.click("Edit “Priya!”")
  tab.type("How it’s put on", "On a plaque that stays")
  tab
}

test "a click straight after typing on a plaque opens the rose's settings, and is no step of Undo" {
  set_time_limit(120s)
  tab = with_a_plaque()
  before = drawn_cuts(tab)
  tab.type("Words", "Bye")
  if each(true, false) { tab.press("enter") }
  click_at(tab, corner)
  expect texts(tab, ".inspector h2") == ["Rose 1"] and headline(tab) == "28 portions, 11 marked"
  tab.click("Undo")
  expect texts(tab, ".stage .lettering") == ["Good luck,", "Priya!"] and drawn_cuts(tab) == before
}

test "a click straight after typing piped words opens the rose's settings, and is no step of Undo" {
  set_time_limit(120s)
  tab = open_with(Example.birthday.design())
  tab.click("Edit “Mia”")
  tab.type("Words", "Mila")
  click_at(tab, (124, 0))
  expect texts(tab, ".inspector h2") == ["Ava’s rose"]
  tab.click("Undo")
  expect texts(tab, ".stage .lettering") == ["Happy Birthday", "Mia"] and tab.is_disabled("Undo")
}

type Gesture = click | drag | tap | touch_drag | click_on_icing

fn perform(tab: BrowserTab, gesture: Gesture) {
  match gesture {
    :click => click_at(tab, corner)
    :click_on_icing => click_at(tab, (-60, 80))
    :drag => {
      pull(tab, corner, (-40, -80))
      tab.pointer_up()
    }
    :tap | :touch_drag => {
      tab.finger_down(stage, F64(corner.0), F64(corner.1))
      if gesture == :touch_drag { tab.finger_move(stage, -40.0, -80.0) }
      tab.finger_up()
    }
  }
}

// Whose settings are open afterward, and the design then and after each of two Undos.
fn outcome_of(
  field: Str,
  text: Str,
  gesture: Gesture,
  has_enter: Bool,
) -> (List<Text>, List<Design>) {
  tab = with_a_plaque()
  tab.type(field, text)
  if has_enter { tab.press("enter") }
  perform(tab, gesture)
  open = texts(tab, ".inspector h2")
  var designs: List<Design> = [stored_design(tab)]
  for _ in 0..2 {
    tab.click("Undo")
    designs.push(stored_design(tab))
  }

  tab.close()
  (open, designs)
}

test "whatever is done on the cake after typing words, Enter makes no difference" {
  set_time_limit(240s)
  gesture = each(Gesture.all)
  expect outcome_of("Words", "Bye", gesture, false) == outcome_of("Words", "Bye", gesture, true)
}

test "Enter makes no difference to a click or a drag after typing in the order's fields" {
  set_time_limit(240s)
  (field, text) = each(("Order", "Bo"), ("Small portions", "10"), ("Margin", "20"))
  gesture = each(Gesture.click, :drag)
  expect outcome_of(field, text, gesture, false) == outcome_of(field, text, gesture, true)
}

// The browser reports no change for a field that ends as it began.
test "a click that moves nothing changes nothing, even after an edit that was taken back" {
  set_time_limit(240s)
  tab = with_a_plaque()
  if each(true, false) {
    for words in ["Bye", "Priya!"] { tab.type("Words", words) }
    tab.press("enter")
  } else {
    slider = css(".inspector [aria-label=Size]")
    end = tab.bounding_box(slider).width - 4.0
    tab.point_at(slider, end, 8.0)
    tab.pointer_down()
    tab.point_at(slider, end / 4.0, 8.0)
    expect tab.value("Size") != "40"
    tab.point_at(slider, end, 8.0)
    tab.pointer_up()
    expect tab.value("Size") == "40"
  }

  before = stored_design(tab)
  click_at(tab, corner)
  expect texts(tab, ".inspector h2") == ["Rose 1"] and stored_design(tab) == before
}
