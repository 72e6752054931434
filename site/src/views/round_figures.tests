import test_tabs { BrowserTab, css, open_tab }
import ../helpers { drawn_cuts, headline, open_card, rose, texts }
import ../rules/cake { Cake }
import ../rules/design { Design }
import ../rules/order { Order }

with test_tabs

fn bare(cake: Cake, small: Int) -> Design { Design { cake, order: Order { small, large: 0 } } }

fn steps(tab: BrowserTab) -> List<Text> { texts(tab, ".steps li") }
fn key(tab: BrowserTab) -> Text { texts(tab, ".key-to-marks").join("") }

test "Round figures starts off, rounds the figures at once, and gives the card back as it was" {
  tab = open_card(bare(:rectangle(200, 100), 3))
  at_first = texts(tab, ".cutting-card")
  expect not tab.is_checked("Round figures") and not key(tab).contains("rounded")
  expect steps(tab) == ["Cut portions 1–3. From the left: 6.7 13.3"]
  tab.click("Round figures")
  expect steps(tab) == ["Cut portions 1–3. From the left: 6.5 13.5"]
  expect key(tab).ends_with(
    " The figures are rounded to half centimeters, except where a cut needs a finer one."
  )
  expect not tab.is_visible("Take note")
  tab.click("Round figures")
  expect texts(tab, ".cutting-card") == at_first
}

test "strips that are cut alike share a step with round figures too" {
  tab = open_card(bare(:rectangle(320, 220), 12))
  across = "Cut portions 1–12, strip by strip. From the left: 8.0 16.0 24.0"
  expect steps(tab) == ["Cut 3 strips from side to side. From the back: 7.3 14.7", across]
  tab.click("Round figures")
  expect steps(tab) == ["Cut 3 strips from side to side. From the back: 7.5 14.5", across]
  expect not tab.is_visible("Take note")
}

fn choose_unit(tab: BrowserTab, symbol: Str) {
  for target in ["Design", symbol, "Cutting card"] { tab.click(target) }
}

test "inches are rounded to quarters, but not the cake's size, and Round figures outlasts the unit" {
  tab = open_card(bare(:rectangle(260, 170), 6))
  choose_unit(tab, "in")
  expect texts(tab, ".mark") == ["3 3/8", "3 7/16", "6 13/16"]
  tab.click("Round figures")
  expect texts(tab, ".mark") == ["3 1/4", "3 1/2", "6 3/4"]
  expect texts(tab, ".summary") == ["6 portions: 6 small · 10.25 × 6.7 in"]
  expect key(tab).contains("rounded to quarter inches,") and not tab.is_visible("Take note")
  choose_unit(tab, "cm")
  expect texts(tab, ".mark") == ["8.5", "8.5", "17.5"] and not tab.is_visible("Take note")
}

fn wedges(large: Int) -> Design {
  Design { cake: :round(250), order: Order { small: 0, large }, style: :wedges }
}

test "the clock goes in steps of five minutes, in the same order" {
  tab = open_card(wedges(14))
  expect steps(tab)[1].ends_with(": 2:34 8:34 12:51 4:17 6:51 10:17 1:43 3:26 5:09 7:43 9:26 11:09")
  tab.click("Round figures")
  expect steps(tab) == [
    "Cut right across: 6:00 → 12:00",
    "From the middle, cut out to: 2:35 8:35 12:50 4:15 6:50 10:15 1:45 3:25 5:10 7:45 9:25 11:10",
  ]
  expect key(tab).contains("rounded to five minutes,") and not tab.is_visible("Take note")
}

test "figures that are round already stay as they are" {
  tab = open_card(wedges(16))
  at_first = steps(tab)
  tab.click("Round figures")
  expect steps(tab) == at_first and key(tab).contains("rounded")
  expect not tab.is_visible("Take note")
}

// The minutes after 12:00 of a time such as "6:05".
fn minutes_of(time: Str) -> Int {
  (hour, some(minute)) = time.cut(':') else panic("{time}")
  (hour.to_int() else panic("{time}")) % 12 * 60 + (minute.to_int() else panic("{time}"))
}

// Each wedge is meant to be 24 minutes wide, so one of 20 would be 17% too small.
test "thirty wedges stay within the margin, and most of their figures are still rounded" {
  tab = open_card(wedges(30))
  tab.click("Round figures")
  expect not tab.is_visible("Take note")
  marks = texts(tab, ".mark")
  expect marks[0] == "6:00 → 12:00"
  spokes = marks[1..].map(it => minutes_of(it))
  expect spokes.size == 28 and spokes.count(it => it % 5 == 0) >= 20
  all = (spokes + [0, 360, 720]).sorted()
  for i in 1..all.size { expect 22 <= all[i] - all[i - 1] <= 26 }
}

test "round figures add no note for a bare cake with small and large portions, or with tiny ones" {
  order = Order { small: 8, large: 22 }
  (design, unit) = each(
    (Design { cake: :round(280), order, style: :wedges }, "cm"),
    (Design { cake: :rectangle(330, 230), order }, "cm"),
    (bare(:rectangle(100, 100), 20), "in"),
  )
  tab = open_card(design)
  choose_unit(tab, unit)
  tab.click("Round figures")
  expect key(tab).contains("rounded") and not tab.is_visible("Take note")
}

test "a card with points in brackets and times rounds both" {
  tab = open_card(wedges(7))
  tab.click("Round figures")
  expect texts(tab, ".mark")[..3] == ["6:15 → 11:45", "(11.0, 12.5) → 3:00", "(11.0, 12.5) → 8:00"]
  expect key(tab).contains("rounded to half centimeters and five minutes,")
}

test "a card with no figures doesn't say that they're rounded" {
  tab = open_card(bare(:rectangle(100, 100), 1))
  tab.click("Round figures")
  expect steps(tab) == ["Serve it whole."]
  expect key(tab) == "The back of the cake is at the top of the picture."
}

// With both figures round, the middle portion would be 70 mm wide, for an intended 66.7.
test "a figure stays fine where a round one would take a portion past the margin" {
  tab = open_card(Design {
    cake: :rectangle(200, 100),
    order: Order { small: 3, large: 0, margin: 4 },
  })

  expect not tab.is_visible("Take note")
  tab.click("Round figures")
  expect texts(tab, ".mark") == ["6.5", "13.3"] and not tab.is_visible("Take note")
  expect headline(tab) == "3 fair portions" and tab.count(css(".cutting-card .marked")) == 0
}

// The gap between the roses runs from 64 to 70 mm.
test "a figure stays fine where a round one would come too near a rose" {
  tab = open_card(Design {
    ..bare(:rectangle(200, 100), 3),
    decorations: [rose(-51, 0), rose(-15, 0)],
  })

  tab.click("Round figures")
  expect texts(tab, ".mark") == ["6.7", "13.5"] and tab.count(css(".tight")) == 0
}

// What each screen shows, apart from the card's steps, notes and key, and then the design's file.
fn all_else(tab: BrowserTab) -> List<Text> {
  var seen = texts(tab, ".cutting-card header, .diagram text, .legend li, .guests li")
  seen += drawn_cuts(tab, picture: ".cutting-card").flat_map(cut => cut.map(it => "{it}"))
  for (screen, picture) in [
    ("Design", ".stage"),
    ("Portions", ".diagram"),
    ("Decorating guide", ".sheet:first-child"),
  ] {
    tab.click(screen)
    seen.push(tab.screen())
    seen += drawn_cuts(tab, picture: picture).flat_map(cut => cut.map(it => "{it}"))
  }

  tab.click("Download this design")
  seen.push(tab.downloads().last()?.text() else panic("nothing was downloaded"))
  tab.click("Cutting card")
  seen
}

test "Round figures changes nothing but the card's figures, and is no step of Undo" {
  set_time_limit(120s)
  tab = open_card(Design {
    ..bare(:rectangle(200, 100), 3),
    decorations: each([], [rose(-49, 0, guest: "Bo")]),
  })

  before = all_else(tab)
  tab.click("Round figures")
  expect tab.is_checked("Round figures") and tab.is_disabled("Undo")
  expect all_else(tab) == before
}

test "Round figures outlasts a reload and an undo, and holds for every cake and tab" {
  set_time_limit(120s)
  tab = open_card(bare(:rectangle(200, 100), 3))
  other = open_tab("/")
  other.click("Cutting card")
  tab.click("Round figures")
  expect texts(other, ".mark") == ["6.5", "13.5"] and other.is_checked("Round figures")
  tab.reload()
  tab.click("Cutting card")
  expect tab.is_checked("Round figures") and texts(tab, ".mark") == ["6.5", "13.5"]
  tab.click("New")
  tab.click("A bare cake")
  expect tab.is_checked("Round figures") and key(tab).contains("rounded")
  tab.click("Undo")
  expect tab.is_checked("Round figures") and texts(tab, ".mark") == ["6.5", "13.5"]
}

test "Round figures is ticked by keyboard on a phone's screen, and its box isn't printed" {
  set_time_limit(120s)
  tab = open_card(bare(:rectangle(200, 100), 3))
  tab.resize(360, 740)
  tab.focus("Print the card")
  tab.press("shift+tab")
  tab.press("space")
  expect tab.is_checked("Round figures") and tab.is_visible("Round figures")
  expect not tab.overflows_horizontally(css("html"))
  tab.set_printing(true)
  expect not tab.is_visible("Round figures")
  expect texts(tab, ".mark") == ["6.5", "13.5"] and key(tab).contains("rounded")
}
