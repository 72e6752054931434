// What the card says under "Take note".
import test_tabs { BrowserTab, css, open_tab }
import ../helpers { enter, headline, open_card, stored_design, texts }
import ../rules/design { Design }
import ../rules/directions { Direction }
import ../rules/drawn { any_cake, party_cake }
import ../rules/reader_model { areas_by_card }
import ../rules/sight_model { percent_over }
import ../rules/units { Unit }
import ../search/planner { plan_for, restore }

with test_tabs

fn notes(tab: BrowserTab) -> List<Text> { texts(tab, ".card-faults li") }

// The tab gives every space as a plain one, but the reader expects none within a figure.
fn unbroken(mark: Str) -> Text {
  var joined = Text(mark)
  for before in 0..10 {
    for after in 1..10 {
      joined = joined.replace("{before} {after}", "{before}\u{a0}{after}")
    }
  }

  joined
}

// The steps that the page shows for cutting.
fn directions_on(tab: BrowserTab) -> List<Direction> {
  var directions = List<Direction>()
  for i, step in tab.texts(css(".steps li")) {
    if step.starts_with("Lift off") { continue }
    marks = tab.texts(css(".steps li:nth-child({i + 1}) .mark")).map(it => unbroken(it))
    directions.push(Direction { text: "{step.cut(':').0}:", marks })
  }

  directions
}

// How far a portion's note says that it's over (+) or under (-) its size, if it says so.
fn percent_in(note: Str) -> F64? {
  (before, some(after)) = note.cut('%') else return none
  percent = before.cut_last(' ').1?.to_float() else panic("{note}")
  if after == " too large." { percent } else { -percent }
}

// A note about a guest can name a portion too, but says nothing of its size.
fn note_on(all: [Text], index: Int) -> Text? {
  all.first_where(
    it => it.lower_ascii().contains("portion {index + 1} ") and not it.contains("guest")
  )
}

// A portion has a note just when it's past the margin in the picture or by the steps, and the note
// is true of the steps.
fn expect_true_notes(tab: BrowserTab, unit: Unit) {
  design = stored_design(tab)
  :planned(plan) = restore(design.job(), design.layout) else panic("there's no plan")
  (all, margin) = (notes(tab), F64(design.order.margin))
  centers = plan.portions.map(portion => portion.outline.centroid())
  for i, area in areas_by_card(directions_on(tab), design.cake, unit, centers) {
    off = percent_over(design, plan.portions[i].helping, area)

    // The page rounds a piece's area to 1 mm², and the whole cake's too.
    slack = percent_over(design, plan.portions[i].helping, area + 1.0) - off
    note = note_on(all, i)
    if note is some(words) and percent_in(words) is some(said) {
      expect said.is_near(off, 1.0 + slack) and off.abs() > margin - slack
      expect words.starts_with("By the figures below")
    } else {
      expect off.abs() < margin + slack
      within = "The figures below bring portion {i + 1} within the margin."
      expect note == if plan.portions[i].is_marked { some(within) } else { none }
    }
  }
}

fn thirty_wedges_and_a_rose() -> BrowserTab {
  tab = open_tab("/")
  for target in ["New", "A bare cake"] { tab.click(target) }
  enter(tab, "Large portions", "30")
  for target in ["Add a rose", "Cutting card"] { tab.click(target) }
  tab
}

test "a marked portion's note has the size that the steps give, and other screens the picture's" {
  set_time_limit(120s)
  tab = thirty_wedges_and_a_rose()
  expect notes(tab).has("By the figures below, portion 1 is 38% too large.")
  expect notes(tab).has("By the figures below, portion 22 is 24% too small.")
  expect notes(tab).has("The figures below bring portion 23 within the margin.")
  expect texts(tab, ".cutting-card .off")[0] == "+36%"
  expect texts(tab, ".verdict .faults li")[0] == "Portion 1 is 36% too large."
  tab.click("Portions")
  expect texts(tab, "tbody tr")[21..23]
    == ["22 Large 13.7 cm² Marked −16%", "23 Large 13.7 cm² Marked −16%"]
}

test "the result lists six of twenty marked portions, and the card has a note on each" {
  set_time_limit(120s)
  tab = thirty_wedges_and_a_rose()
  expect headline(tab) == "30 portions, 20 marked"
  expect texts(tab, ".verdict .faults li").map(it => Text(it.cut_text(" is ").0)) == [
    "Portion 1", "Portion 2", "Portion 3", "Portion 6", "Portion 7", "Portion 16", "And 14 more.",
  ]
  expect notes(tab).size == 20
}

// Letter is the shorter paper, and has 259 mm between its margins.
test "a card with twenty notes still fits on a page" {
  set_time_limit(120s)
  tab = thirty_wedges_and_a_rose()
  tab.resize(1300, 1000)
  expect notes(tab).size == 20
  expect tab.bounding_box(css(".cutting-card")).height * 25.4 / 96.0 < 259.0
}

test "the notes for thirty wedges and a rose are true of the steps, with round figures or without" {
  set_time_limit(120s)
  tab = thirty_wedges_and_a_rose()
  expect_true_notes(tab, :centimeters)
  tab.click("Round figures")
  expect_true_notes(tab, :centimeters)
  expect (percent_in(note_on(notes(tab), 20) else "") else 0.0) >= -16.0
}

test "the notes for cakes of every kind are true of the steps, in either unit" {
  set_time_limit(240s)
  seed = each(0..16)
  design = if seed % 3 == 0 { party_cake(u32(seed)) } else { any_cake(u32(seed)) }
  unit = Unit.all[seed % 2]
  layout = plan_for(design.job(), effort: :quick).plan()?.layout
  tab = open_card(Design { ..design, layout }, unit: unit.symbol)
  expect_true_notes(tab, unit)
  tab.click("Round figures")
  expect_true_notes(tab, unit)
}
