// The cuts hold still for a change to anything that the knife goes through or under.
import random
import test_tabs { BrowserTab, css, open_tab, wait }
import ./helpers { drawn_cuts, enter, open_with, pull, rose, sheet, stored_design, texts }
import ./rules/decoration { Decoration, Message, Topping }
import ./rules/design { Design }
import ./search/planner { plan_for }

with test_tabs

// The cuts, each portion's number and size, the guests' portions, and the card's steps for cutting.
fn cutting(tab: BrowserTab) -> List<Text> {
  tab.click("Cutting card")
  seen = drawn_cuts(tab, picture: ".cutting-card").map(cut => cut.map(it => "{it}").join(" "))
    + texts(tab, ".diagram .label, .guests li, .steps li").filter(it => not it.starts_with("Lift"))
  tab.click("Design")
  seen
}

fn arranged_for_eight() -> BrowserTab {
  tab = open_tab("/")
  for target in ["New", "A bare cake", "Rectangular"] { tab.click(target) }
  for (field, text) in [("Width", "30"), ("Depth", "30"), ("Small portions", "8")] {
    enter(tab, field, text)
  }

  tab.click("Add a message")
  tab.type("Guests’ names, one to a line", "Ann\nBo\nCy\nDi\nEd\nFlo\nGus\nHal")
  tab.click("Add and arrange")
  wait(1s)
  expect tab.is_visible("Arranged. Each guest has a portion of their own.")
  tab
}

fn nudge(tab: BrowserTab, name: Str) {
  tab.focus(css(".decoration[aria-label='{name}']"))
  tab.press("right")
}

test "an arranged cake keeps its cuts while its piping and cream are changed" {
  set_time_limit(240s)
  tab = arranged_for_eight()
  arranged = cutting(tab)
  tab.click("Edit “With love”")
  enter(tab, "Words", "With love!")
  expect cutting(tab) == arranged
  for (slider, position) in [("Size", "24"), ("Curve", "40")] {
    tab.click("Edit “With love!”")
    enter(tab, slider, position)
    expect cutting(tab) == arranged
  }

  nudge(tab, "“With love!”")
  expect cutting(tab) == arranged
  tab.click("Edit “With love!”")
  tab.type("How it’s put on", "On a plaque that's lifted off")
  expect cutting(tab) == arranged
  tab.click("Add a cream swirl")
  expect cutting(tab) == arranged
  tab.click("Edit Cream swirl 1")
  enter(tab, "Size", "40")
  expect cutting(tab) == arranged
  nudge(tab, "Cream swirl 1")
  expect cutting(tab) == arranged
  tab.reload()
  expect cutting(tab) == arranged
}

test "an arranged cake keeps its cuts when a message that was added before the roses is removed" {
  set_time_limit(240s)
  tab = arranged_for_eight()
  arranged = cutting(tab)
  for target in ["Edit “With love”", "Remove"] { tab.click(target) }
  expect cutting(tab) == arranged
}

type Edit =
  | add
  | duplicate
  | remove
  | reword
  | resize
  | curve
  | remount
  | recolor
  | nudge
  | drag
  | undo
  | reload

fn make(tab: BrowserTab, what: Edit, id: Int) {
  decoration = stored_design(tab).decorations[id]
  mount = if decoration.item is :message(message) { some(message.mount) } else { none }
  if tab.is_visible("Done") { tab.click("Done") }
  tab.click(css(".decorations li:nth-child({id + 1}) button"))
  match what {
    :add => tab.click(if id % 2 == 0 { "Add a cream swirl" } else { "Add a message" })
    :duplicate => tab.click("Duplicate")
    :remove => tab.click("Remove")
    :reword => if mount is not none { enter(tab, "Words", "{tab.value("Words")}!") }
    :resize => enter(tab, "Size", if tab.value("Size") == "12" { "16" } else { "12" })
    :curve => if mount == :piped {
      enter(tab, "Curve", if tab.value("Curve") == "0" { "60" } else { "0" })
    }
    :remount => if mount is not none {
      tab.type("How it’s put on", if mount == :piped { "lifted" } else { "piped" })
    }
    :recolor => tab.click("Blue")
    :nudge => {
      tab.focus(css(".decoration[aria-pressed=true]"))
      tab.press("shift+down")
    }
    :drag => {
      pull(tab, (decoration.x, decoration.y), (decoration.x + 8, decoration.y + 8))
      tab.pointer_up()
    }
    :undo => tab.press("control+z")
    :reload => tab.reload()
  }
}

// Soft things come before, between and after the roses, which keep to the back. The saved cuts
// aren't in the chosen style, so any search would replace them.
fn mixed_cake() -> Design {
  soft = [
    Decoration { item: :message(Message { text: "Ta" }), color: :red, x: -100, y: 20 },
    Decoration { item: :topping(Topping { kind: :swirl, size: 26 }), color: :white, y: 20 },
    Decoration {
      item: :message(Message { text: "Bo", mount: :lifted }),
      color: :red,
      x: 100,
      y: 20,
    },
  ]
  design = Design {
    ..sheet,
    decorations: [soft[0], rose(-90, -75), soft[1], rose(70, -75, guest: "Al"), soft[2]],
  }

  Design { ..design, style: :freehand, layout: plan_for(design.job()).plan()?.layout }
}

test "no change to anything soft, in any order, changes a cut or a portion's number" {
  set_time_limit(240s)
  var rng = random.new(each(0..4))
  tab = open_with(mixed_cake())
  (cuts, labels) = (drawn_cuts(tab), texts(tab, ".stage .label, .decorations small"))
  var edits = Edit.all.list() + Edit.all.list()
  rng.shuffle(edit edits)
  for what in edits {
    decorations = stored_design(tab).decorations
    soft = List.filled_by(decorations.size, i => i).filter(i => not decorations[i].is_solid())
    make(tab, what, soft[rng.below(soft.size)])
    expect drawn_cuts(tab) == cuts and texts(tab, ".stage .label, .decorations small") == labels
  }
}
