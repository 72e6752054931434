// The cuts hold still for a change to anything that the knife goes through or under.
import test_tabs { BrowserTab, css, open_tab, wait }
import ./helpers { drawn_cuts, enter, texts }

with test_tabs

// The cuts, each portion's number and size, the guests' portions, and the card's steps for cutting.
fn cutting(tab: BrowserTab) -> List<Text> {
  tab.click("Cutting card")
  seen = drawn_cuts(tab, picture: ".cutting-card").map(cut => cut.map(it => "{it}").join(" "))
    + texts(tab, ".diagram .label, .guests li, .steps li").filter(it => not it.starts_with("Lift"))
  tab.click("Design")
  seen
}

fn arranged_for_eight() -> BrowserTab {
  tab = open_tab("/")
  for target in ["New", "A bare cake", "Rectangular"] { tab.click(target) }
  for (field, text) in [("Width", "30"), ("Depth", "30"), ("Small portions", "8")] {
    enter(tab, field, text)
  }

  tab.click("Add a message")
  tab.type("Guests’ names, one to a line", "Ann\nBo\nCy\nDi\nEd\nFlo\nGus\nHal")
  tab.click("Add and arrange")
  wait(1s)
  expect tab.is_visible("Arranged. Each guest has a portion of their own.")
  tab
}

fn nudge(tab: BrowserTab, name: Str) {
  tab.focus(css(".decoration[aria-label='{name}']"))
  tab.press("right")
}

test "an arranged cake keeps its cuts while its piping and cream are changed" {
  set_time_limit(240s)
  tab = arranged_for_eight()
  arranged = cutting(tab)
  tab.click("Edit “With love”")
  enter(tab, "Words", "With love!")
  expect cutting(tab) == arranged
  for (slider, position) in [("Size", "24"), ("Curve", "40")] {
    tab.click("Edit “With love!”")
    enter(tab, slider, position)
    expect cutting(tab) == arranged
  }

  nudge(tab, "“With love!”")
  expect cutting(tab) == arranged
  tab.click("Edit “With love!”")
  tab.type("How it’s put on", "On a plaque that's lifted off")
  expect cutting(tab) == arranged
  tab.click("Add a cream swirl")
  expect cutting(tab) == arranged
  tab.click("Edit Cream swirl 1")
  enter(tab, "Size", "40")
  expect cutting(tab) == arranged
  nudge(tab, "Cream swirl 1")
  expect cutting(tab) == arranged
  tab.reload()
  expect cutting(tab) == arranged
}

test "and when the message that was added before the roses is removed" {
  set_time_limit(240s)
  tab = arranged_for_eight()
  arranged = cutting(tab)
  for target in ["Edit “With love”", "Remove"] { tab.click(target) }
  expect cutting(tab) == arranged
}
