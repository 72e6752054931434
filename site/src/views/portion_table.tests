import test_tabs { css }
import ../helpers { enter, headline, open_with, rose, sheet, texts }
import ../rules/order { Order }

with test_tabs

// The cut belongs 30 mm right of the middle, but the first rose pushes it to 57.1 mm. That leaves
// 207.1 cm² where 180 was meant, and 92.9 where 120 was.
const three_roses = Design {
  cake: :rectangle(300, 100),
  order: Order { small: 1, large: 1, margin: 20 },
  decorations: [rose(10, 0, size: 90), rose(110, 0, guest: "Bo"), rose(-50, 0)],
}

test "each portion is listed with its area, how far out it is and what it carries" {
  set_time_limit(120s)
  tab = open_with(three_roses)
  tab.click("Portions")
  expect texts(tab, "tbody td") == [
    "1", "Large", "207.1 cm²", "+15%", "Rose 1, Rose 3",
    "2", "Small", "92.9 cm²", "Marked −23%", "Bo’s rose",
  ]
  expect texts(tab, ".diagram .off") == ["−23%"] and headline(tab) == "2 portions, 1 marked"
  tab.click("Off by")
  expect texts(tab, "tbody td:first-child") == ["2", "1"]
}

test "with no plan there's no table, and the screen says why" {
  set_time_limit(120s)
  tab = open_with(sheet)
  enter(tab, "Small portions", "0")
  tab.click("Portions")
  expect headline(tab) == "No portions yet" and tab.count(css("table")) == 0
}

test "a key can't remove a decoration from another screen" {
  set_time_limit(120s)
  tab = open_with(three_roses)
  tab.click("Edit Rose 1")
  tab.click("Portions")
  tab.press("delete")
  expect tab.is_disabled("Undo")
}
