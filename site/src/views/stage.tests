import test_tabs { css, open_tab }
import ../helpers {
  distance_to_cuts, drawn_cuts, enter, headline, open_with, place_of, pull, rose, sheet, stage,
}
import ../rules/design { Design }

with test_tabs

const one_rose = Design { ..sheet, decorations: [rose(0, -50)] }

test "the cuts get out of a flower's way while it's dragged, and it's one step to undo" {
  set_time_limit(120s)
  tab = open_with(one_rose)
  grid = drawn_cuts(tab)
  pull(tab, (5, -50), (30, -60))
  tab.point_at(stage, 55.0, -70.0)
  expect place_of(tab, "Rose 1") == (50, -70) and distance_to_cuts(tab, "Rose 1") > 17.0
  tab.pointer_up()
  expect tab.count(css(".inspector")) == 0
  dodging = drawn_cuts(tab)
  expect headline(tab) == "6 fair portions" and distance_to_cuts(tab, "Rose 1") > 17.0

  tab.click("Undo")
  expect place_of(tab, "Rose 1") == (0, -50) and drawn_cuts(tab) == grid and tab.is_disabled("Undo")
  tab.press("control+shift+z")
  expect place_of(tab, "Rose 1") == (50, -70) and drawn_cuts(tab) == dodging
  tab.reload()
  expect place_of(tab, "Rose 1") == (50, -70) and drawn_cuts(tab) == dodging
}

test "a flower can't be dragged off the cake" {
  set_time_limit(120s)
  tab = open_with(one_rose)
  pull(tab, (0, -50), (200, -130))
  tab.pointer_up()
  expect place_of(tab, "Rose 1") == (131, -81)
}

test "a press that hardly moves only selects, and one on the icing selects nothing" {
  set_time_limit(120s)
  tab = open_with(one_rose)
  pull(tab, (0, -50), (1, -50))
  tab.pointer_up()
  expect tab.attribute("Rose 1", "aria-pressed") == "true" and tab.is_disabled("Undo")
  pull(tab, (100, 50), (0, 0))
  tab.pointer_up()
  expect tab.attribute("Rose 1", "aria-pressed") == "false" and place_of(tab, "Rose 1") == (0, -50)
}

test "Escape puts a dragged flower back" {
  set_time_limit(120s)
  tab = open_with(one_rose)
  grid = drawn_cuts(tab)
  pull(tab, (0, -50), (50, 0))
  tab.press("escape")
  tab.point_at(stage, 60.0, 10.0)
  tab.pointer_up()
  expect place_of(tab, "Rose 1") == (0, -50) and drawn_cuts(tab) == grid and tab.is_disabled("Undo")
}

test "a second finger doesn't take over a drag, and a canceled touch puts the flower back" {
  set_time_limit(120s)
  tab = open_with(Design { ..sheet, decorations: [rose(0, -50), rose(100, 50)] })
  tab.finger_down(stage, 0.0, -50.0)
  tab.finger_down(stage, 100.0, 50.0, finger: 2)
  tab.finger_move(stage, 20.0, -40.0)
  tab.finger_move(stage, 120.0, 60.0, finger: 2)
  tab.finger_up(finger: 2)
  expect (place_of(tab, "Rose 1"), place_of(tab, "Rose 2")) == ((20, -40), (100, 50))
  tab.cancel_touch()
  expect place_of(tab, "Rose 1") == (0, -50)
}

test "the arrow keys move a flower by a millimeter, or by ten with Shift" {
  set_time_limit(120s)
  tab = open_with(one_rose)
  tab.focus("Rose 1")
  for _ in 0..5 { tab.press("shift+right") }
  tab.press("up")
  expect place_of(tab, "Rose 1") == (50, -51) and distance_to_cuts(tab, "Rose 1") > 17.0
  tab.press("control+z")
  expect place_of(tab, "Rose 1") == (50, -50)
}

test "another tab's change ends a drag here, and can't be undone from here" {
  set_time_limit(120s)
  tab = open_with(one_rose)
  enter(tab, "Small portions", "4")
  pull(tab, (0, -50), (20, -40))
  other = open_tab("/")
  enter(other, "Small portions", "8")
  tab.pointer_up()
  expect headline(tab) == "8 fair portions" and tab.is_disabled("Undo")
  expect place_of(tab, "Rose 1") == (0, -50) and place_of(other, "Rose 1") == (0, -50)
}
