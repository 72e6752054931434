import test_tabs { css, wait }
import ../helpers {
  distance_to_cuts, drawn_cuts, enter, headline, open_from_file, open_with, place_of, rose, texts,
}
import ../rules/decoration { Decoration, Message }
import ../rules/design { Design }
import ../rules/geometry { Line, Point }
import ../rules/layout { Layout }
import ../rules/order { Order }

with test_tabs

// The cut has to be within 15 mm of the middle, and 42 mm from the center of this rose. So it
// has to move 8 mm or more, and the first of the adviser's tries that goes so far moves it 14.
const large_rose = Design {
  cake: :rectangle(300, 100),
  order: Order { small: 2, large: 0 },
  decorations: [rose(20, 0, size: 80)],
}

test "a suggested move does just what it says, and can be undone" {
  tab = open_with(large_rose)
  expect headline(tab) == "2 portions, 2 marked" and tab.is_visible("Looking for small moves…")
  wait(1s)
  expect texts(tab, ".suggestions li") == ["Rose 1 1.4 cm right"]
  expect tab.is_visible("That gives 2 fair portions, with nothing left to mend.")
  expect tab.attribute(css(".ghost-move"), "transform") == "translate(34 0)"

  tab.click("Make the move")
  expect place_of(tab, "Rose 1") == (34, 0) and distance_to_cuts(tab, "Rose 1") > 42.0
  expect headline(tab) == "2 fair portions" and tab.count(css(".suggestions, .ghost-move")) == 0
  tab.click("Undo")
  expect place_of(tab, "Rose 1") == (20, 0) and headline(tab) == "2 portions, 2 marked"
}

test "a file opens with its own unfair cut, and better cuts are offered as one step of Undo" {
  line = Line { normal: Point { x: 1.0, y: 0.0 }, offset: -50.0 }
  layout = Layout { pattern: :columns, steps: [:split(line, true), :serve(:small), :serve(:small)] }
  tab = open_from_file(Design { ..large_rose, decorations: [], layout })
  saved = drawn_cuts(tab)
  expect saved == [[-50.0, -50.0, -50.0, 50.0]]
  expect texts(tab, ".faults li") == ["Portion 1 is 33% too small.", "Portion 2 is 33% too large."]
  wait(1s)
  expect texts(tab, ".suggestions h2") == ["Better cuts"]
  expect tab.is_visible("That gives 2 fair portions, with nothing left to mend.")
  tab.click("Use these cuts")
  expect drawn_cuts(tab) == [[0.0, -50.0, 0.0, 50.0]]
  tab.click("Undo")
  expect drawn_cuts(tab) == saved
}

test "advice goes as soon as the design changes" {
  tab = open_with(large_rose)
  wait(1s)
  tab.focus("Rose 1")
  for _ in 0..4 { tab.press("shift+left") }
  expect not tab.is_visible("Make the move") and tab.count(css(".ghost-move")) == 0
  wait(1s)
  expect texts(tab, ".suggestions li") == ["Rose 1 1.4 cm left"]
}

test "a cake that can't be cut says so, and is mended by its moves" {
  decorations = [(-22, -22), (22, -22), (-22, 22), (22, 22)].map(((x, y)) => rose(x, y, size: 42))
  tab = open_with(Design {
    cake: :rectangle(100, 100),
    order: Order { small: 4, large: 0 },
    decorations,
  })

  expect headline(tab) == "Can’t cut 4 portions" and drawn_cuts(tab).is_empty()
  wait(1s)
  expect texts(tab, ".suggestions li")[0] == "Rose 1 0.2 cm left and 0.2 cm up"
  tab.click(css(".suggestions button"))
  expect headline(tab) == "4 fair portions" and drawn_cuts(tab).size == 3
}

test "a plaque that's larger than a portion is named, with the way out" {
  message = Message { text: "Congratulations", mount: :plaque }
  plaque = Decoration { item: :message(message), color: :brown }
  tab = open_with(Design {
    cake: :rectangle(200, 100),
    order: Order { small: 6, large: 0 },
    decorations: [plaque],
  })

  wait(1s)
  expect tab.has_text(css(".suggestions"), "“Congratulations” takes more room than a portion has.")
  expect tab.has_text(css(".suggestions"), "have it lifted off")
}

test "where no move would help, the page says what would" {
  tab = open_with(Design {
    ..large_rose,
    decorations: [rose(-75, 0, size: 80, guest: "Al"), rose(75, 0, guest: "Bo")],
  })

  enter(tab, "Small portions", "1")
  wait(1s)
  expect tab.is_visible("2 guests are promised a small portion, but the order has 1.")
  enter(tab, "Small portions", "8")
  wait(1s)
  expect tab.is_visible("Al’s rose takes more room than a portion has. Make it smaller.")
}

// The message begins 4 mm to the right of the rose.
test "a rose isn't moved onto the message" {
  message = Decoration { item: :message(Message { text: "Mia" }), color: :brown, x: 80 }
  tab = open_with(Design { ..large_rose, decorations: [rose(20, 0, size: 80), message] })
  wait(1s)
  if tab.count(css(".suggestions button")) == 1 { tab.click(css(".suggestions button")) }
  expect place_of(tab, "Rose 1").0 <= 24
}

test "advice goes when a message is moved into its way" {
  message = Decoration { item: :message(Message { text: "Mia" }), color: :brown, x: 110 }
  tab = open_with(Design { ..large_rose, decorations: [rose(20, 0, size: 80), message] })
  wait(1s)
  expect texts(tab, ".suggestions li") == ["Rose 1 1.4 cm right"]
  tab.focus("“Mia”")
  for _ in 0..3 { tab.press("shift+left") }
  expect tab.is_visible("Looking for small moves…") and tab.count(css(".ghost-move")) == 0
}
