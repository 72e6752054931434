import json
import test_tabs { BrowserTab, css, open_tab, wait }
import ../helpers {
  drawn_cuts, headline, loaf, open_from_file, open_with, place_of, rose, sheet, texts,
}
import ../rules/decoration { Decoration, Message }
import ../rules/design { Design }
import ../rules/drawn { party_cake }
import ../rules/order { Order }

with test_tabs

// It's 30.1 cm long, and 17.4 at a size of 15.
const message = Decoration {
  item: :message(Message { text: "Congratulations Alexandra", size: 26 }),
  color: :brown,
}

const gateau = Design {
  cake: :round(200),
  order: Order { small: 0, large: 12 },
  style: :wedges,
  decorations: [message],
}

// Every screen has the result, and every sheet of the guide says whether something overhangs.
fn expect_result(tab: BrowserTab, result: Str, names: [Str]) {
  for screen in ["Portions", "Cutting card", "Decorating guide", "Design"] {
    tab.click(screen)
    expect headline(tab) == result
    expect texts(tab, ".overhangs li")
      == names.map(it => "{it} overhangs the edge. Make it smaller, or move it onto the cake.")
    expect tab.count(css(".verdict.fair")) == Int(names.is_empty())
    if screen == "Decorating guide" {
      expect texts(tab, ".sheet header")
        .all(it => it.contains("Something overhangs") != names.is_empty())
      expect not tab.is_disabled("Print the guide")
    }
  }
}

test "a message that's too long is warned of until it's shortened, and again after Undo" {
  tab = open_with(gateau)
  expect_result(tab, "12 fair portions, but…", ["“Congratulations Alexandra”"])
  tab.click("Edit “Congratulations Alexandra”")
  expect texts(tab, ".inspector .slider .muted")[0] == "30.1 cm long"
  tab.type("Size", "15")
  expect texts(tab, ".inspector .slider .muted")[0] == "17.4 cm long"
  expect_result(tab, "12 fair portions", [])
  tab.click("Undo")
  expect_result(tab, "12 fair portions, but…", ["“Congratulations Alexandra”"])
}

test "the warning of an overhang changes no cut, moves nothing and stops no printing" {
  tab = open_with(Design { ..gateau, decorations: [] })
  cuts = drawn_cuts(tab)
  tab.store(:unsent, "design", json.encode(gateau))
  wait(1s)
  expect drawn_cuts(tab) == cuts and tab.count(css(".suggestions")) == 0
  expect place_of(tab, "“Congratulations Alexandra”") == (0, 0)
  tab.click("Cutting card")
  expect not tab.is_disabled("Print the card")
  expect texts(tab, ".mark")
      .flat_map(it => it.split_text(" → ").list().map(time => Text(time)))
      .sorted()
    == List.filled_by(12, i => "{i + 1}:00").sorted()
  tab.click("Decorating guide")
  expect tab.count(css(".sheet")) == 2 and tab.count(css(".sheet-warning")) == 2
}

test "a rose that a file put wholly off the cake is warned of" {
  order = Order { small: 2, large: 6 }
  tab = open_from_file(Design { cake: :round(200), order, decorations: [rose(300, 0, size: 26)] })
  expect_result(tab, "8 fair portions, but…", ["Rose 1"])
}

test "a guest whose rose is off the cake is let down, and has no portion saved on the card" {
  decorations = [rose(-50, 0, guest: "Al"), rose(150, 0, guest: "Bo")]
  tab = open_from_file(Design { ..loaf, decorations })
  expect_result(tab, "2 fair portions, but…", ["Bo’s rose"])
  expect texts(tab, ".faults li") == ["Bo’s rose is off the cake."]
  tab.click("Cutting card")
  expect texts(tab, ".notes h3") == ["Saved for guests", "Take note"]
  expect texts(tab, ".guests li") == ["1 Al’s rose"]
  expect texts(tab, ".card-faults li") == ["Bo’s rose is off the cake."]
}

test "a rose that just touches the edge isn't warned of, and one a millimeter further out is" {
  expect_result(
    open_from_file(Design { ..loaf, decorations: [rose(85, 0)] }),
    "2 fair portions",
    [],
  )
  tab = open_from_file(Design { ..loaf, decorations: [rose(86, 0)] })
  expect_result(tab, "2 fair portions, but…", ["Rose 1"])
}

test "each decoration that overhangs is named, however many there are, and whatever the result" {
  (small, result) =
    each((0, "No portions yet"), (50, "Can’t cut 50 portions"), (2, "2 portions, 2 marked"))
  decorations = List.filled(8, rose(-95, 0, size: 12)) + [rose(0, 0, size: 80)]
  tab = open_with(Design { ..loaf, order: Order { small, large: 0 }, decorations })
  expect_result(tab, result, [
    "Rose 1", "Rose 2", "Rose 3", "Rose 4", "Rose 5", "Rose 6", "Rose 7", "Rose 8",
  ])
}

// The moves bring the second rose onto the cake, but they're never of piping.
test "suggested moves don't promise to mend an overhang that they leave" {
  piping = Decoration { item: :message(Message { text: "Mia" }), color: :brown, x: 150 }
  decorations = [rose(20, 0, size: 80), rose(-140, 0), piping]
  tab = open_with(Design { ..loaf, cake: :rectangle(300, 100), decorations })
  wait(1s)
  expect tab.is_visible("That gives 2 fair portions, but leaves 1 decoration overhanging.")
  expect tab.count(css(".overhangs li")) == 2
  tab.click("Make 2 moves")
  expect_result(tab, "2 fair portions, but…", ["“Mia”"])
}

// Letter has 259 mm between its margins, which is 980 pixels.
test "a sheet fits on its page with the warning of an overhang and all else that it can say" {
  set_time_limit(120s)
  decorations = [rose(0, 0, size: 80), rose(-95, 0)]
  tab = open_with(Design { ..loaf, title: "Alexandra and Maximilian’s Golden Dinner", decorations })
  tab.click("Decorating guide")
  tab.click("Mirror it, to transfer the lettering")
  tab.set_printing(true)
  (paper, tile) =
    (tab.bounding_box(css(".sheet:first-child")), tab.bounding_box(css(".sheet:first-child .tile")))
  words = tab.bounding_box(css(".sheet:first-child header > :first-child"))
  expect tab.has_text(css(".sheet:first-child header"), "Something overhangs")
  expect paper.height < 980.0 and paper.y <= words.y and words.y + words.height <= tile.y
}

test "the result says so if the cuts aren't in the chosen style, which stays chosen" {
  set_time_limit(120s)
  tab = open_from_file(party_cake(10_581))
  expect tab.attribute("Any angle", "aria-pressed") == "true"
  expect tab.is_visible(
    "No way to cut it in the chosen style was found, so these cuts go another way."
  )
}
