import json
import test_tabs { BrowserTab, becomes_true, css, open_tab, wait }
import ../helpers {
  drawn_cuts, enter, headline, loaf, open_file, open_with, pinned, pins, place_of, rose,
  stored_design, texts,
}
import ../rules/cake { Cake }
import ../rules/design { Design }
import ../rules/drawn { children, heaped_party }
import ../rules/order { Order }

with test_tabs

fn press(tab: BrowserTab, button: Str) {
  tab.click(button)
  wait(1s)
}

fn report(tab: BrowserTab) -> Text { texts(tab, ".report p").join(" ") }

const names = "Guests’ names, one to a line"

fn add_guests(tab: BrowserTab, lines: Str, size: Int = 26, helping: Str = "small") {
  tab.type(names, lines)
  tab.type("Topping size", "{size}")
  tab.type("Guests’ portions", helping)
  press(tab, "Add and arrange")
}

fn sizes(tab: BrowserTab) -> List<Int> {
  stored_design(tab).decorations.map(it => it.footprint().radius / 5)
}

// The portions are fair, the roses are spread out, mirrored and off the message, and the card has
// only plain figures.
fn expect_a_designed_party(tab: BrowserTab) {
  expect headline(tab) == "30 fair portions" and tab.count(css(".verdict.fair")) == 1
  expect place_of(tab, "“Happy Birthday”") == (0, 0)
  roses = children.map(name => place_of(tab, "{name}’s rose"))
  for (x, y) in roses {
    expect F64(max(0, x.abs() - 68)).hypot(F64(max(0, y.abs() - 10))) >= 13.0
    expect roses.any(other => F64(x + other.0).hypot(F64(y - other.1)) <= 2.0)
    expect roses.count(other => F64(x - other.0).hypot(F64(y - other.1)) <= 50.0) == 1
  }

  expect roses.count(it => it.1 < 0) >= 3 and roses.count(it => it.1 > 0) >= 3
  for unit in ["in", "cm"] {
    tab.click(unit)
    tab.click("Cutting card")
    marks = texts(tab, ".mark")
    expect marks.size >= 8 and not marks.any(it => it.contains("→") or it.contains("about"))
    expect texts(tab, ".notes h3") == ["Saved for guests"]
    tab.click("Design")
  }
}

test "a list of eight gives a designed cake in plain cuts, and one Undo takes it away" {
  set_time_limit(120s)
  party =
    heaped_party(each(Cake.round(300), :round(280), :rectangle(330, 230), :rectangle(300, 250)))
  tab = open_with(Design { ..party, decorations: party.decorations[..1].list() })
  bare = drawn_cuts(tab)
  add_guests(tab, children.join("\n"))
  expect tab.value(names) == ""
  expect_a_designed_party(tab)
  tab.click("Undo")
  expect texts(tab, ".decorations span") == ["“Happy Birthday”"] and drawn_cuts(tab) == bare
}

test "eight guests on eight wedges make an even ring" {
  tab = open_with(Design { cake: :round(200), order: Order { small: 0, large: 8 }, style: :wedges })
  add_guests(tab, children.join("\n"), helping: "large")
  expect headline(tab) == "8 fair portions"
  expect Set.of(texts(tab, ".decorations small")).size == 8
  for [x1, y1, x2, y2] in drawn_cuts(tab) {
    expect (x1 * y2 - x2 * y1).abs() / (x2 - x1).hypot(y2 - y1) < 0.2
  }

  // A wedge's own middle is 65 mm out, and those of two neighbors are 50 mm apart.
  roses = children.map(name => place_of(tab, "{name}’s rose"))
  for (x, y) in roses {
    expect F64(x).hypot(F64(y)).is_near(65.0, 1.0)
    expect roses.count(other => F64(x - other.0).hypot(F64(y - other.1)).is_near(50.0, 1.5)) == 2
  }
}

test "a list is tidied, and one that the order has no room for stays to be corrected" {
  tab = open_with(Design { ..loaf, order: Order { small: 3, large: 0 } })
  add_guests(tab, "  Mia \n\nBo\nMia")
  expect texts(tab, ".decorations span") == ["Mia’s rose", "Bo’s rose", "Mia’s rose"]
  expect texts(tab, ".decorations small").sorted() == ["Portion 1", "Portion 2", "Portion 3"]

  design = stored_design(tab)
  add_guests(tab, "Zed")
  expect report(tab)
    == "Nobody was added. 4 guests would be promised a small portion, but the order has 3."
  tab.click("Portions")
  tab.click("Design")
  expect stored_design(tab) == design and tab.value(names) == "Zed"
}

test "a list that's empty, has a long name or would overfill the cake is refused, with the reason" {
  tab = open_with(Design { ..loaf, decorations: List.filled(59, rose(-70, 0)) })
  for (lines, why) in [
    (" ", "Type the guests’ names, one to a line."),
    ("Al\n{"Bo".repeat(21)}", "The name that begins “{"Bo".repeat(10)}” is over 40 letters."),
    ("Al\nBo", "The cake would have 61 decorations, and it can have up to 60."),
  ] {
    add_guests(tab, lines)
    expect report(tab) == "Nobody was added. {why}" and tab.value(names) == lines
  }

  expect tab.is_disabled("Undo")
}

test "a list has the chosen topping, and what's typed while it's arranged isn't lost" {
  tab = open_with(loaf)
  tab.type("Topping", "star")
  add_guests(tab, "Al", size: 40)
  tab.click("Edit Al’s star")
  expect tab.value("Size") == "40"

  tab.type(names, "Bo")
  tab.click("Add and arrange")
  tab.type(names, "Bob")
  wait(1s)
  expect texts(tab, ".decorations span") == ["Al’s star"] and tab.value(names) == "Bob"
}

fn offered(tab: BrowserTab) -> List<Text> { texts(tab, ".report button") }

fn ask_too_much() -> BrowserTab {
  tab = open_with(Design { ..loaf, order: Order { small: 8, large: 0 } })
  add_guests(tab, children.join("\n"), size: 60)
  tab
}

test "roses that are too large aren't added, and the offer of smaller ones is one step of Undo" {
  tab = ask_too_much()
  expect report(tab).starts_with("No arrangement was found, so nobody was added.")
  expect tab.count(css(".decoration")) == 0 and tab.value(names) == children.join("\n")
  expect offered(tab) == ["Shrink to 4.1 cm and arrange"] and tab.is_disabled("Undo")

  press(tab, css(".report button"))
  expect headline(tab) == "8 fair portions" and tab.value(names) == "" and offered(tab).is_empty()
  expect children.map(name => place_of(tab, "{name}’s rose")).sorted()
    == [-75, -25, 25, 75].flat_map(x => [(x, -25), (x, 25)])
  expect sizes(tab) == List.filled(8, 41)
  tab.click("Undo")
  expect tab.count(css(".decoration")) == 0 and tab.is_disabled("Undo")
}

test "an offer of smaller toppings lapses for good when the design or the list changes" {
  tab = ask_too_much()
  expect offered(tab).size == 1
  match each("cake", "names", "size") {
    "cake" => {
      enter(tab, "Width", "21")
      expect offered(tab).is_empty()
      tab.click("Undo")
    }
    "names" => tab.type(names, "Mia")
    else => tab.type("Topping size", "59")
  }

  expect offered(tab).is_empty()
}

test "an offer shrinks just the unpinned guests' toppings that are larger, and leaves the list" {
  decorations = [
    pinned(rose(-150, 0, size: 94, guest: "Al")),
    rose(-50, 0, size: 94),
    rose(0, 0, size: 110, guest: "Bo"),
    rose(0, 0, size: 20, guest: "Cy"),
  ]
  tab = open_with(Design {
    cake: :rectangle(400, 100),
    order: Order { small: 4, large: 0 },
    decorations,
  })

  tab.type(names, "Di")
  press(tab, "Arrange")
  expect tab.has_text(css(".report .pin-note"), "Al’s rose is pinned")
  press(tab, css(".report button"))
  expect sizes(tab) == [94, 94, 91, 20] and tab.value(names) == "Di"
  expect headline(tab) == "4 fair portions" and place_of(tab, "Al’s rose") == (-150, 0)
}

test "a list can be added, and its offer accepted, by the keyboard alone" {
  set_time_limit(120s)
  tab = open_with(loaf)
  tab.focus("Arrange")
  for key in ["tab", "a", "enter", "p", "tab", "tab", "tab", "end", "tab", "enter"] {
    tab.press(key)
  }

  expect becomes_true(60s, () => offered(tab).size == 1)
  for key in ["tab", "enter"] { tab.press(key) }
  expect becomes_true(60s, () => texts(tab, ".decorations span") == ["a’s rose", "p’s rose"])
}

test "an offer is brought into view, on a phone or in a short window" {
  set_time_limit(120s)
  (width, height) = each((360, 600), (1280, 600))
  tab = open_with(Design { ..loaf, decorations: [rose(0, 0, size: 100, guest: "Al")] })
  tab.resize(width, height)
  tab.type(names, children.join("\n"))
  tab.click("Arrange")
  expect becomes_true(60s, () => offered(tab).size == 1)
  wait(1s)
  box = tab.bounding_box(css(".report button"))
  expect box.y >= 0.0 and box.y + box.height <= F64(height)
  expect not tab.overflows_horizontally(css("html"))
}

test "choosing a topping by its letter doesn't duplicate or pin the selected decoration" {
  tab = open_with(Design { ..loaf, decorations: [rose(-50, 0)] })
  tab.click("Edit Rose 1")
  for key in ["d", "p"] { tab.press_in("Topping", key) }
  expect tab.count(css(".decoration")) == 1 and pins(tab).is_empty()
}

test "a heap of roses is arranged, once, and every tab has the same cuts" {
  set_time_limit(120s)
  tab = open_with(heaped_party(:round(300)))
  heaped = drawn_cuts(tab)
  press(tab, "Arrange")
  expect report(tab) == "Arranged. Each guest has a portion of their own."
  expect_a_designed_party(tab)

  (cuts, design) = (drawn_cuts(tab), stored_design(tab))
  press(tab, "Arrange")
  expect report(tab) == "It’s already arranged, so nothing changed."
    and stored_design(tab) == design
  tab.click("Undo")
  expect drawn_cuts(tab) == heaped and place_of(tab, "Mia’s rose") == (40, 60)
  expect tab.is_disabled("Undo") and report(tab) == ""

  tab.click("Redo")
  tab.reload()
  expect drawn_cuts(tab) == cuts and drawn_cuts(open_tab("/")) == cuts
}

test "a pinned rose stays where it is, and is still pinned in a downloaded file" {
  tab = open_with(Design {
    ..loaf,
    decorations: [rose(-60, 0, guest: "Bo"), rose(-20, 0, guest: "Ann")],
  })

  expect texts(tab, ".decorations small") == ["Portion 1", "Portion 1"]
  tab.click("Edit Bo’s rose")
  tab.click("Pin")
  press(tab, "Arrange")
  expect place_of(tab, "Bo’s rose") == (-60, 0) and headline(tab) == "2 fair portions"
  expect texts(tab, ".decorations small") == ["Portion 1", "Portion 2"]

  cuts = drawn_cuts(tab)
  tab.click("Download this design")
  other = open_tab("/", browser: "phone")
  open_file(other, tab.downloads()[0].text())
  expect pins(other) == ["Bo’s rose"] and drawn_cuts(other) == cuts
}

test "Arrange says so if there's nothing to move" {
  tab = open_with(Design {
    ..loaf,
    decorations: [each(pinned(rose(0, 0)), rose(0, 0), pinned(rose(0, 0, guest: "Al")))],
  })

  press(tab, "Arrange")
  expect report(tab).starts_with("There’s nothing to move.") and tab.is_disabled("Undo")
}

test "if no arrangement is found, nothing changes, and the pins are mentioned" {
  decorations = [
    pinned(rose(-60, 0, guest: "Al")),
    pinned(rose(-50, 0, guest: "Bo")),
    rose(0, 0, guest: "Cy"),
  ]
  tab = open_with(Design { ..loaf, order: Order { small: 3, large: 0 }, decorations })
  press(tab, "Arrange")
  expect report(tab).starts_with("No arrangement was found, so nothing has changed.")
  expect report(tab)
    .contains("These are pinned, so they stay where they are: Al’s rose, Bo’s rose.")
  expect tab.is_disabled("Undo") and offered(tab).is_empty()
}

test "Arrange says so if the order is what stands in the way" {
  tab = open_with(Design {
    ..loaf,
    decorations: [rose(-60, 0, guest: "Al"), rose(60, 0, guest: "Bo")],
  })

  for (count, reason) in [
    ("1", "but the order has 1."),
    ("0", "the order is for."),
    ("50", "or fewer portions."),
  ] {
    enter(tab, "Small portions", count)
    press(tab, "Arrange")
    expect report(tab).starts_with("No arrangement") and report(tab).ends_with(reason)
  }
}

test "another tab's change isn't lost to an arrangement that was under way" {
  tab = open_with(Design { ..loaf, decorations: [rose(0, 0, guest: "Al")] })
  tab.click("Arrange")
  expect report(tab) == "Arranging…"
  tab.store(:unsent, "design", json.encode(Design {
    ..loaf,
    decorations: [pinned(rose(-70, 9, guest: "Al"))],
  }))

  wait(1s)
  expect place_of(tab, "Al’s rose") == (-70, 9) and report(tab).starts_with("Something was changed")
}
