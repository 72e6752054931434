// Whatever is done, in whatever order, every screen has the plan for the design that it shows.
import json
import random
import test_tabs { BrowserTab, css, open_tab, wait }
import ./helpers {
  drawn_cuts, enter, number, open_card, open_file, open_with, place_of, pull, rose, sheet, stage,
  stored_design, texts,
}
import ./rules/design { Design }
import ./rules/drawn { any_cake }
import ./rules/geometry { Point }
import ./rules/order { Helping }
import ./rules/sight_model { CutCake, Slit, least_room, percent_over }
import ./search/planner { plan_for }

with test_tabs

const start = Design { ..sheet, decorations: [rose(20, -50, size: 60), rose(-70, 40, guest: "Bo")] }

// Its saved cuts are those of the bare cake, and one of them runs through its rose.
fn stranger() -> Design {
  Design {
    ..sheet,
    decorations: [rose(50, 30, size: 50)],
    layout: plan_for(sheet.job()).plan()?.layout,
  }
}

fn slits_in(tab: BrowserTab, picture: Str) -> List<Slit> {
  drawn_cuts(tab, picture: picture)
    .map(([x1, y1, x2, y2]) => Slit { from: Point { x: x1, y: y1 }, to: Point { x: x2, y: y2 } })
}

// Reads the plan off a picture, and checks the three rules on what's drawn.
fn expect_rules_in(tab: BrowserTab, picture: Str, design: Design) {
  cut = CutCake { cake: design.cake, slits: slits_in(tab, picture) }
  expect least_room(cut.slits, design.decorations) > 2.0
  labels = texts(tab, "{picture} .label")
  expect labels.count(it => it.ends_with("S")) == design.order.small
  expect labels.count(it => it.ends_with("L")) == design.order.large
  expect cut.slits.size + 1 == labels.size

  var marked = 0
  for label in labels {
    target = css("{picture} .label", text: label)
    (x, y) = (number(tab, target, "x"), number(tab, target, "y"))
    helping = if label.ends_with("S") { Helping.small } else { Helping.large }
    off = percent_over(design, helping, cut.area_at(Point { x, y })).abs()
    is_marked = tab.count(css("{picture} .off[x='{x}'][y='{y}']")) == 1
    if is_marked { marked += 1 }

    // The ends of a cut are drawn to a tenth of a millimeter, which is up to 0.3% of a portion.
    expect if is_marked {
      off > F64(design.order.margin) - 0.3
    } else {
      off < F64(design.order.margin) + 0.3
    }
  }

  expect tab.count(css("{picture} .marked")) == marked
}

fn expect_screens_to_agree(tab: BrowserTab) {
  design = stored_design(tab)
  expect_rules_in(tab, ".stage", design)
  slits = slits_in(tab, ".stage")
  for (screen, picture) in [
    ("Portions", ".diagram"),
    ("Cutting card", ".cutting-card"),
    ("Decorating guide", ".sheet:first-child"),
  ] {
    tab.click(screen)
    expect slits_in(tab, picture) == slits
    expect design.decorations.all(
      it => tab.count(css("{picture} g[transform='translate({it.x} {it.y})']")) > 0
    )
    if screen != "Decorating guide" { expect_rules_in(tab, picture, design) }
  }

  tab.click("Design")
}

type Act =
  | nudge
  | add
  | reorder
  | reshape
  | take_advice
  | pin
  | add_guest
  | undo
  | redo
  | open_file
  | other_tab
  | reload

fn act(tab: BrowserTab, what: Act) {
  design = stored_design(tab)
  match what {
    :nudge => {
      tab.focus(css(".decoration[aria-label='{design.name_of(0)}']"))
      for _ in 0..3 { tab.press("shift+right") }
    }
    :add => tab.click("Add a rose")
    :reorder => enter(tab, "Large portions", "{(design.order.large + 1) % 3}")
    :reshape => tab.click(if design.cake is :round(_) { "Rectangular" } else { "Round" })
    :take_advice => {
      wait(1s)
      if tab.count(css(".suggestions button")) == 1 { tab.click(css(".suggestions button")) }
    }
    :pin => {
      tab.focus(css(".decoration[aria-label='{design.name_of(0)}']"))
      tab.press("p")
    }
    :add_guest => {
      tab.type("Guests’ names, one to a line", "Cy")
      tab.click("Add and arrange")
      wait(1s)
    }
    :undo => if not tab.is_disabled("Undo") { tab.click("Undo") }
    :redo => if not tab.is_disabled("Redo") { tab.click("Redo") }
    :open_file => open_file(tab, json.encode(stranger()))
    :other_tab => {
      other = open_tab("/")
      enter(other, "Small portions", "{11 - design.order.small}")
      other.close()
    }
    :reload => tab.reload()
  }
}

test "after each kind of change, every screen has a plan that keeps the rules for the saved design" {
  set_time_limit(240s)
  tab = open_with(start)
  acts: List<Act> = [
    :nudge, :take_advice, :reorder, :undo, :undo, :redo, :open_file, :undo, :add, :other_tab,
    :reshape, :reload, :pin, :add_guest,
  ]
  for what in acts {
    act(tab, what)
    expect_screens_to_agree(tab)
  }
}

test "after changes in a random order, the cuts on the cake keep the rules for the saved design" {
  set_time_limit(240s)
  var rng = random.new(each(0..4))
  tab = open_with(start)
  for _ in 0..15 {
    act(tab, Act.all[rng.below(Act.all.size)])
    expect_rules_in(tab, ".stage", stored_design(tab))
  }
}

test "the cuts keep the rules at each step of a drag, and after an undo in the middle of one" {
  set_time_limit(240s)
  tab = open_with(start)
  enter(tab, "Large portions", "1")
  var design = stored_design(tab)
  pull(tab, (20, -50), (40, -40))
  for (x, y) in [(50, 0), (0, 0), (-60, -30)] {
    tab.point_at(stage, F64(x), F64(y))
    expect place_of(tab, "Rose 1") == (x, y)
    design.decorations[0] = rose(x, y, size: 60)
    expect_rules_in(tab, ".stage", design)
  }

  tab.press("control+z")
  tab.pointer_up()
  expect place_of(tab, "Rose 1") == (20, -50)
  expect_rules_in(tab, ".stage", start)
}

test "a card that's open follows another tab's change" {
  tab = open_card(start)
  tab.store(:unsent, "design", json.encode(stranger()))
  expect_rules_in(tab, ".cutting-card", stranger())
}

// A file can have a decoration anywhere, so these are pushed out until some overhang the edge.
test "nothing moves, and no cut changes, for a choice that's only about looks or names" {
  set_time_limit(240s)
  var design = any_cake(u32(each(0..6)))
  for edit decoration in design.decorations {
    decoration.x = (decoration.x * 3 / 2).clamp(-400, 400)
    decoration.y = (decoration.y * 3 / 2).clamp(-400, 400)
  }

  tab = open_with(design)
  cuts = drawn_cuts(tab)
  tab.type("Order", "Sam’s party")
  tab.click("Mint icing")
  tab.click("in")
  for id, decoration in design.decorations {
    tab.click(css(".decorations li:nth-child({id + 1}) button"))
    tab.click("Blue")
    if decoration.promised() is not none { tab.type("Guest’s name", "Sam") }
  }

  // Choosing what's already chosen changes nothing either.
  for group in ["[aria-label=Shape]", "[aria-labelledby=style-label]"] {
    tab.click(css("{group} [aria-pressed=true]"))
  }

  expect stored_design(tab).decorations.map(it => it.center())
    == design.decorations.map(it => it.center())
  expect drawn_cuts(tab) == cuts
}

test "every order that's been worked on can be had back, however it was left" {
  set_time_limit(240s)
  var rng = random.new(each(0..4))
  var tab = open_with(start)
  var orders = List<Design>()
  for number in 0..6 {
    tab.type("Order", "Order {number}")
    act(tab, if rng.chance(0.5) { :add } else { :reorder })
    orders.push(stored_design(tab))
    if rng.chance(0.4) {
      other = open_tab("/")
      tab.close()
      tab = other
    }

    if rng.chance(0.5) {
      act(tab, :open_file)
    } else {
      tab.click("New")
      tab.click("A bare cake")
    }

    if rng.chance(0.5) { act(tab, :reload) }
  }

  rng.shuffle(edit orders)
  for order in orders {
    tab.click("New")
    label = texts(tab, "[role=menuitem]").first_where(it => it.starts_with(order.title))
    tab.click(label else panic("{order.title} is lost"))
    expect stored_design(tab) == order
    if rng.chance(0.5) { act(tab, :undo) }
  }
}
