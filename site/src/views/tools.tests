import json
import test_tabs { BrowserTab, css, open_tab, wait }
import ../helpers {
  distance_to_cuts, drawn_cuts, enter, headline, open_file, open_with, rose, sheet, stored_design,
  texts,
}
import ../rules/design { Design }

with test_tabs

fn start(tab: BrowserTab, example: Example) {
  tab.click("New")
  tab.click(example.label)
}

test "each example is what its name says, and starting one can be undone" {
  tab = open_with(sheet)
  start(tab, :blank)
  expect headline(tab) == "12 fair portions" and tab.count(css(".decoration")) == 0
  tab.click("Undo")
  expect headline(tab) == "6 fair portions"
  start(tab, :anniversary)
  expect headline(tab) == "12 fair portions" and tab.attribute("Wedges", "aria-pressed") == "true"
  start(tab, :farewell)
  expect tab.count(css(".stage .marked")) > 0
  wait(1s)
  tab.click(css(".suggestions button"))
  expect headline(tab) == "28 fair portions"
}

test "a cake that gave way to a new one can be had back after a reload" {
  tab = open_with(Design { ..sheet, title: "For Bo", decorations: [rose(40, -70)] })
  cuts = drawn_cuts(tab)
  start(tab, :blank)
  tab.reload()
  tab.click("New")
  tab.click("For Bo · 30 × 20 cm · 6 portions")
  expect tab.value("Order") == "For Bo" and drawn_cuts(tab) == cuts
}

// Opens the highest of the earlier cakes that has this Order name.
fn reopen(tab: BrowserTab, name: Str) {
  tab.click("New")
  index = texts(tab, ".earlier [role=menuitem]").find_where(it => it.starts_with("{name} ·"))
    else panic("{name}’s cake is lost")
  tab.click(css(".earlier [role=menuitem]:nth-of-type({index + 1})"))
}

test "old versions of two orders don't push a third off the list" {
  set_time_limit(120s)
  tab = open_with(Design { ..sheet, title: "Carol", decorations: [rose(40, -70)] })
  carols = stored_design(tab)
  for name in ["Ann", "Bob"] {
    start(tab, :blank)
    tab.type("Order", name)
  }

  for switch in 0..25 {
    reopen(tab, if switch % 2 == 0 { "Ann" } else { "Bob" })
    enter(tab, "Margin", "{switch + 1}")
  }

  tab.click("New")
  expect tab.count(css(".earlier [role=menuitem]")) == 20
  tab.press("escape")
  reopen(tab, "Carol")
  expect stored_design(tab) == carols
  for (name, margin) in [("Ann", "25"), ("Bob", "24")] {
    reopen(tab, name)
    expect tab.value("Margin") == margin
  }
}

test "an example that hasn't been changed isn't kept" {
  tab = open_tab("/")
  start(tab, :blank)
  tab.click("Add a rose")
  start(tab, :birthday)
  expect tab.is_visible("The cake that you had is kept under New.")
  tab.click("New")
  expect tab.texts(css(".earlier [role=menuitem]")) == ["Your cake · 25 cm round · 12 portions"]
}

test "a cake that couldn't be kept isn't said to be, and Undo still has it" {
  tab = open_with(sheet)
  tab.set_storage_full(true)
  start(tab, :blank)
  expect tab.is_visible("Undo brings back the cake that you had.")
  tab.click("Undo")
  expect headline(tab) == "6 fair portions"
}

test "a downloaded design opens with the same cuts" {
  tab = open_with(Design { ..sheet, title: "For Bo", decorations: [rose(40, -70)] })
  cuts = drawn_cuts(tab)
  tab.click("Edit Rose 1")
  tab.click("Download this design")
  [file] = tab.downloads() else panic("nothing was downloaded")
  expect file.name == "For Bo.cake.json"
  start(tab, :blank)
  open_file(tab, file.text(), name: file.name)
  expect tab.value("Order") == "For Bo" and drawn_cuts(tab) == cuts
}

test "a file that isn't a design changes nothing" {
  tab = open_with(sheet)
  open_file(tab, json.encode(sheet).replace("300", "3000"))
  expect tab.is_visible("That file isn’t a cake design.")
  expect tab.value("Width") == "30" and tab.is_disabled("Undo")
}

test "a design with no name downloads as Your cake, and a file can have up to 1,000,000 bytes" {
  set_time_limit(120s)
  tab = open_with(sheet)
  tab.click("Download this design")
  [file] = tab.downloads() else panic("nothing was downloaded")
  expect file.name == "Your cake.cake.json"
  longest = file.text() + " ".repeat(1_000_000 - file.text().size)
  start(tab, :blank)
  open_file(tab, longest + " ", name: "too long.json")
  expect tab.is_visible("That file isn’t a cake design.")
  expect stored_design(tab) == Example.blank.design()
  open_file(tab, longest)
  expect stored_design(tab) == json.decode<Design>(file.text())
}

test "cuts from a file aren't shown if they'd go through a flower" {
  tab = open_with(sheet)
  tab.click("Download this design")
  var tampered = json.decode<Design>(tab.downloads()[0].text())
  tampered.decorations.push(rose(50, 0))
  open_file(tab, json.encode(tampered))
  expect drawn_cuts(tab).size == 5 and distance_to_cuts(tab, "Rose 1") > 17.0
}

test "the help opens and closes" {
  tab = open_tab("/")
  tab.click("Help")
  expect tab.is_visible("How it works") and tab.is_visible("Guests and pins")
  expect tab.has_text(css(".help"), "Tick Round figures")
  expect tab.is_focused(css(".help h2"))
  tab.press("escape")
  expect not tab.is_visible("How it works")
}
