// What counts as one step of Undo.
import test_tabs { BrowserTab, css }
import ./helpers { open_with, place_of, rose, sheet, stored_design }
import ./rules/decoration { Decoration, Message }
import ./rules/design { Design }

with test_tabs

const with_bo = Design { ..sheet, decorations: [rose(0, -50, guest: "Bo")] }

const with_words = Design {
  ..sheet,
  decorations: [Decoration { item: :message(Message { text: "Ta" }), color: :brown }],
}

fn press_keys(tab: BrowserTab, field: Str, keys: [Str]) {
  tab.focus(field)
  tab.press("end")
  for key in keys { tab.press(key) }
}

// Undoes all that there is to undo, and returns how many steps that took.
fn undo_all(tab: BrowserTab) -> Int {
  var steps = 0
  while not tab.is_disabled("Undo") {
    tab.click("Undo")
    steps += 1
  }

  steps
}

test "what's typed in one field is one step of Undo, and so is each press of an arrow key" {
  set_time_limit(120s)
  tab = open_with(with_bo)
  press_keys(tab, "Order", ["s", "a", "m"])
  tab.click("Edit Bo’s rose")
  press_keys(tab, "Guest’s name", ["b", "b", "y"])
  tab.focus("Bobby’s rose")
  for _ in 0..2 { tab.press("right") }
  expect place_of(tab, "Bobby’s rose") == (2, -50)
  for (title, name, x) in [
    ("sam", "Bobby’s rose", 1),
    ("sam", "Bobby’s rose", 0),
    ("sam", "Bo’s rose", 0),
    ("", "Bo’s rose", 0),
  ] {
    tab.click("Undo")
    expect tab.value("Order") == title and place_of(tab, name) == (x, -50)
  }

  expect tab.is_disabled("Undo")
}

test "Enter or leaving the field ends a step of Undo in Words, but not in a name" {
  set_time_limit(120s)
  (design, button, field, steps) = each(
    (with_words, "Edit “Ta”", "Words", 3),
    (with_bo, "Edit Bo’s rose", "Guest’s name", 1),
    (with_bo, "Edit Bo’s rose", "Order", 1),
  )
  tab = open_with(design)
  tab.click(button)
  press_keys(tab, field, ["a", "b", "enter", "c"])
  tab.focus("Help")
  press_keys(tab, field, ["e"])
  expect tab.value(field).ends_with("abce") and undo_all(tab) == steps
}

// Takes a slider from its right end to each of these parts of its length in turn, and lets go.
fn slide(tab: BrowserTab, label: Str, parts: [F64]) {
  slider = css(".inspector [aria-label={label}]")
  end = tab.bounding_box(slider).width - 4.0
  tab.point_at(slider, end, 8.0)
  tab.pointer_down()
  for part in parts { tab.point_at(slider, part * end, 8.0) }
  tab.pointer_up()
}

test "a slide is one step of Undo, though one of Curve that ends as it began joins the next" {
  set_time_limit(120s)
  (label, steps) = each(("Size", 3), ("Curve", 2))
  message = Message { text: "Ta", size: 40, bend: 180 }
  design = Design { ..sheet, decorations: [Decoration { item: :message(message), color: :brown }] }
  tab = open_with(design)
  tab.click("Edit “Ta”")
  slide(tab, label, [0.5, 1.0])
  expect stored_design(tab) == design
  slide(tab, label, [0.75, 0.5])
  slide(tab, label, [0.5, 0.25])
  expect undo_all(tab) == steps and stored_design(tab) == design
}

test "Undo goes back 200 steps, and no further" {
  set_time_limit(120s)
  tab = open_with(sheet)
  for i in 0..202 {
    tab.click(if i % 2 == 0 { "Mint icing" } else { "Lemon icing" })
  }

  expect undo_all(tab) == 200 and tab.attribute("Lemon icing", "aria-pressed") == "true"
}
