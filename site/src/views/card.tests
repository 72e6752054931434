import test_tabs { BrowserTab, css }
import ../helpers {
  drawn_cuts, enter, headline, loaf, number, open_card, open_with, planned, rose, sheet, texts,
}
import ../rules/decoration { Decoration, Message }
import ../rules/drawn { any_cake }
import ../rules/geometry { Line, heading }
import ../rules/layout { Layout }
import ../rules/order { Order }

with test_tabs

test "the card has the design's cuts, how to make them, and whose portion is whose" {
  plaque = Decoration { item: :message(Message { text: "Ten!", mount: :lifted }), color: :brown }
  decorations = [rose(-100, -50), rose(0, 50, guest: "Bo"), plaque]
  tab = open_with(Design { ..sheet, title: "Bo is ten", decorations })
  cuts = drawn_cuts(tab)
  tab.click("Cutting card")
  expect texts(tab, ".cutting-card h2") == ["Bo is ten"]
  expect texts(tab, ".summary") == ["6 portions: 6 small · 30 × 20 cm"]
  expect drawn_cuts(tab, picture: ".cutting-card") == cuts
  expect texts(tab, ".guests li") == ["5 Bo’s rose"]
  expect texts(tab, ".steps li") == [
    "Lift off the plaque, “Ten!”.",
    "Cut 2 strips from side to side. From the back: 10.0",
    "Cut portions 1–6, strip by strip. From the left: 10.0 20.0",
  ]
}

// The cut is 108.9 mm from the left. The nearest figure, 4 5/16, would be 1.5 mm from the rose.
// So the card's is at 107.95 mm, which is 28% short of 150 where the picture's is 27%.
test "the card owns up to marked portions, and measures in the chosen unit" {
  order = Order { small: 2, large: 0 }
  tab = open_card(
    Design { cake: :rectangle(300, 100), order, decorations: [rose(1, 0, size: 80)] },
    unit: "in",
  )
  expect texts(tab, ".card-faults li") == [
    "By the figures below, portion 1 is 28% too small.",
    "By the figures below, portion 2 is 28% too large.",
  ]
  expect texts(tab, ".cutting-card .off") == ["−27%", "+27%"]
  expect tab.count(css(".cutting-card .marked")) == 2
  expect texts(tab, ".mark") == ["4 1/4"] and tab.has_text(css(".key-to-marks"), "in inches")
}

// A cake that's 100 mm deep, in two portions, with a cut that has been saved.
fn halved(width: Int, degrees: F64, offset: F64) -> Design {
  line = Line { normal: heading(degrees.to_radians()), offset }
  layout = Layout { pattern: :columns, steps: [:split(line, true), :serve(:small), :serve(:small)] }
  Design { cake: :rectangle(width, 100), order: Order { small: 2, large: 0 }, layout }
}

// The cut is right on the margin, at 166.65 mm, and the nearest figure in inches is at 166.69.
test "the card owns up to a portion that its own figures take past the margin" {
  tab = open_card(halved(303, 0.0, 15.15), unit: "in")
  expect headline(tab) == "2 fair portions"
  expect texts(tab, ".mark") == ["6 9/16"]
  expect texts(tab, ".card-faults li") == [
    "By the figures below, portion 1 is 11% too large.",
    "By the figures below, portion 2 is 11% too small.",
  ]
}

// The first rose ends 98 mm from the left, and the second begins 15 mm before `x`.
fn between_roses(x: Int) -> Design {
  Design { ..loaf, decorations: [rose(-17, 0), rose(x - 100, 0)] }
}

fn expect_nothing_tight(tab: BrowserTab) {
  expect tab.count(css(".cutting-card .tight")) == 0
  for word in ["about", "Tight", "tight", "by eye"] {
    expect not tab.has_text(css(".cutting-card"), word)
  }
}

test "a cut through a gap of 5 mm is tight, and the card says to steer it by eye" {
  tab = open_card(between_roses(118))
  expect headline(tab) == "2 fair portions" and texts(tab, ".mark") == ["about 10.0"]
  expect tab.count(css(".cutting-card .cut.tight")) == 1
    and texts(tab, ".legend li").has("Tight cut")
  expect texts(tab, ".tight-note") == [
    "Cuts that say “about” are tight, and are dotted in the picture. They pass close to decorations, so steer them by eye.",
  ]
  tab.click("Portions")
  expect tab.count(css(".cut")) == 1 and tab.count(css(".tight")) == 0
}

test "a cut through a gap of 6 mm has a plain figure in either unit" {
  (unit, figure) = each(("cm", "10.1"), ("in", "4"))
  tab = open_card(between_roses(119), unit: unit)
  expect texts(tab, ".mark") == [figure]
  expect_nothing_tight(tab)
}

test "the picture dots just the tight cuts, and the card speaks of them once" {
  decorations = [rose(-67, 50), rose(-32, 50), rose(32, -50), rose(67, -50)]
  tab = open_card(Design { ..sheet, decorations })
  expect texts(tab, ".mark").count(it => it.starts_with("about ")) == 2
  cuts = drawn_cuts(tab, picture: ".cutting-card")
  for i, [x1, y1, x2, y2] in cuts {
    (x, y) = ((x1 + x2) / 2.0, (y1 + y2) / 2.0)
    is_between_roses = (x + y).abs() < 1.0 and x.abs() > 40.0
    expect tab.count(css(".cutting-card line.tight:nth-of-type({i + 1})")) == Int(is_between_roses)
  }

  expect tab.count(css(".cut.tight")) == 2 and tab.count(css(".tight-note")) == 1
}

// Both cuts are halfway between two ticks. Portion 1 comes out 51 by 67 mm, which is 34.17 cm²
// for an intended 33.67.
test "rounding past a margin of 1% is noted, and makes no cut tight" {
  tab = open_card(Design {
    cake: :rectangle(101, 100),
    order: Order { small: 0, large: 3, margin: 1 },
  })

  expect texts(tab, ".mark") == ["6.7", "5.1"]
  expect texts(tab, ".card-faults li") == ["By the figures below, portion 1 is 2% too large."]
  expect_nothing_tight(tab)
}

// These roses leave the knife a gap of 0.06 mm.
test "a slant with hardly any room is tight" {
  tab = open_card(Design { ..halved(300, 1.65, 1.04), decorations: [rose(-16, 0), rose(18, 2)] })
  expect texts(tab, ".mark") == ["about 15.2 → 15.0"]
}

// The cut meets the right side at 13°. That's 0.5 mm from the nearest sixteenth, so a knife that's
// lined up by one would leave the cake more than 2 mm from where the figure says.
test "a cut that grazes an edge between two ticks ends at that edge by name" {
  tab = open_card(Design { ..halved(109, -13.0, 21.6), cake: :rectangle(109, 300) }, unit: "in")
  expect texts(tab, ".mark") == ["(1 5/8, 0) → (right edge, 11 7/16)"]
}

// It's the only one of the first 30,000 of these cakes that gets none.
test "the card gives only the picture if even tight figures can't be found" {
  design = any_cake(22_007)
  plan = planned(design.job(), effort: :quick)
  tab = open_card(Design { ..design, layout: plan.layout }, unit: "in")
  expect drawn_cuts(tab, picture: ".cutting-card").size == plan.strokes.size
  expect texts(tab, ".steps li") == [
    "Cut along the lines in the picture. They pass too near the decorations to be given in figures.",
  ]

  // With no figures to go by, the notes have the picture's percentages.
  expect plan.marked_count() > 0 and texts(tab, ".card-faults li") == wording.faults(plan, design)
}

test "there's no card to print for a cake that can't be cut" {
  tab = open_with(Design { ..sheet, cake: :round(100) })
  enter(tab, "Small portions", "50")
  tab.click("Cutting card")
  expect tab.is_disabled("Print the card") and tab.count(css(".cutting-card")) == 0
  expect tab.is_visible("Can’t cut 50 portions")
}

test "the picture's numbers are on their portions, and its rulers are in the chosen unit" {
  tab = open_card(sheet, unit: "in")
  first = css(".diagram .label", text: "1 S")
  expect number(tab, first, "x").round() == -100.0 and number(tab, first, "y").round() == -50.0
  expect texts(tab, ".rulers text") == ["0", "2", "4", "6", "8", "10", "0", "2", "4", "6"]
  expect number(tab, css(".rulers text", text: "10"), "x") == 254.0
}
