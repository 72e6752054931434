import test_tabs { BoundingBox, BrowserTab, css }
import ../helpers { drawn_cuts, enter, loaf, open_with, rose, sheet, texts }
import ../rules/design { Design }
import ../rules/drawn { any_cake, named_cake }
import ../rules/order { Order }

with test_tabs

const cake = Design { ..sheet, decorations: [rose(-100, 50, size: 40, guest: "Bo")] }

// CSS has 96 pixels to the inch.
fn millimeters(pixels: F64) -> F64 { (pixels * 25.4 / 96.0).round_to(1) }

test "on paper, the guide is full size and nothing else is printed" {
  set_time_limit(120s)
  tab = open_with(cake)
  tab.click("Decorating guide")
  tab.set_printing(true)
  expect not tab.is_visible("Print the guide") and not tab.is_visible("Undo")
  tile = tab.bounding_box(css(".sheet:first-child .tile"))
  expect (millimeters(tile.width), millimeters(tile.height)) == (186.0, 236.0)
  expect millimeters(tab.bounding_box(css(".sheet:first-child .scale-bar")).width) == 50.0

  // The first sheet begins 180 mm left of the middle and 118 mm behind it.
  cross = tab.bounding_box(css(".sheet:first-child .cross"))
  expect millimeters(cross.x + cross.width / 2.0 - tile.x) == 80.0
  expect millimeters(cross.y + cross.height / 2.0 - tile.y) == 168.0
}

test "the guide has the same cuts as the design, on as many sheets as the cake needs" {
  tab = open_with(cake)
  cuts = drawn_cuts(tab)
  tab.click("Decorating guide")
  expect texts(tab, ".sheet-place") == ["Row 1 of 1, sheet 1 of 2", "Row 1 of 1, sheet 2 of 2"]
  expect tab.attribute(css(".sheet:last-child .tile"), "viewBox") == "-6 -118 186 236"
  expect drawn_cuts(tab, picture: ".sheet:first-child") == cuts
  expect texts(tab, ".sheet:first-child .caption") == ["Bo’s rose, 4.0 cm"]
  tab.click("Show the cuts")
  expect tab.count(css(".cut")) == 0

  tab.click("Design")
  enter(tab, "Depth", "30")
  tab.click("Decorating guide")
  expect tab.count(css(".sheet")) == 4
}

test "a mirrored guide says so on every sheet" {
  tab = open_with(cake)
  tab.click("Decorating guide")
  tab.click("Mirror it, to transfer the lettering")
  expect tab.attribute(css(".sheet:first-child .template"), "transform") == "scale(-1 1)"
  expect tab.attribute(css(".sheet:first-child .caption"), "x") == "100"
  expect texts(tab, ".sheet-place").count(place => place.ends_with("mirrored")) == 2
}

test "a mirrored guide is to be laid face down" {
  tab = open_with(cake)
  tab.click("Decorating guide")
  tab.click("Mirror it, to transfer the lettering")
  expect tab.has_text(css(".print-controls"), "face down")
}

// The words on the screen may not be to hand, so each sheet has to say it too.
test "laid as it says, the guide puts every decoration where the design has it" {
  set_time_limit(120s)
  design = any_cake(u32(each(0..3)))
  tab = open_with(design)
  tab.click("Decorating guide")
  if each(true, false) { tab.click("Mirror it, to transfer the lettering") }
  if each(true, false) { tab.click("Show the cuts") }
  for number in 1..=tab.count(css(".sheet")) {
    paper = ".sheet:nth-child({number})"
    is_mirrored = tab.attribute(css("{paper} .template"), "transform") == "scale(-1 1)"
    for words in [".print-controls", "{paper} header"] {
      is_flipped = is_mirrored != tab.has_text(css(words), "face down")
      for decoration in design.decorations {
        x = if is_flipped { -decoration.x } else { decoration.x }
        expect tab.count(css("{paper} g[transform='translate({x} {decoration.y})'] .cross")) > 0
      }
    }
  }
}

test "portions that are marked on the cake are marked on the guide" {
  tab = open_with(Design {
    ..loaf,
    cake: :rectangle(180, 100),
    decorations: [rose(0, 0, size: 80)],
  })

  tab.click("Decorating guide")
  expect tab.count(css(".sheet .marked")) == 2
  expect tab.has_text(css(".sheet-place"), "Hatched portions are off size.")
}

// The two sheets share the band from -6 to 6.
test "neighboring sheets have their diamonds at the same places, in the band that they share" {
  tab = open_with(cake)
  tab.click("Decorating guide")
  for paper in [".sheet:first-child", ".sheet:last-child"] {
    expect tab.attribute(css("{paper} .diamond:first-of-type"), "d") == "M0 -63l4 4l-4 4l-4-4Z"
    expect tab.attribute(css("{paper} .diamond:last-of-type"), "d") == "M0 55l4 4l-4 4l-4-4Z"
  }
}

test "a long name at the edge of the cake is all on the paper, mirrored or not" {
  set_time_limit(120s)
  decorations = [rose(-73, 0, size: 26, guest: "Anna-Charlotte Fitzgerald")]
  tab = open_with(Design { cake: :round(180), order: Order { small: 2, large: 6 }, decorations })
  tab.click("Decorating guide")
  if each(false, true) { tab.click("Mirror it, to transfer the lettering") }
  tab.set_printing(true)
  expect tab.count(css(".sheet")) == 1
  expect texts(tab, ".caption") == ["Anna-Charlotte Fitzgerald’s rose, 2.6 cm"]
  (tile, caption) = (tab.bounding_box(css(".tile")), tab.bounding_box(css(".caption")))
  expect tile.x <= caption.x and caption.x + caption.width <= tile.x + tile.width
}

test "a caption that has been moved has a line back to its topping" {
  decorations = [rose(-30, 0, guest: "Anna-Charlotte"), rose(0, 0, guest: "Maximilian")]
  tab = open_with(Design { ..sheet, cake: :round(180), decorations })
  tab.click("Decorating guide")
  expect tab.attribute(css(".leader"), "d") == "M0 0l0 -16"
}

// The part of the guide that's printed on a sheet, in millimeters from the middle of the cake.
fn printed_on(tab: BrowserTab, paper: Str) -> BoundingBox {
  words = tab.attribute(css("{paper} .tile"), "viewBox") else panic("no viewBox")
  [x, y, width, height] =
    words.split(' ').list().filter_map(it => it.to_float()) else panic("{words}")
  BoundingBox { x, y, width, height }
}

// Where the browser really draws each caption, in those terms.
fn caption_boxes(tab: BrowserTab) -> List<BoundingBox> {
  (first, tile) =
    (printed_on(tab, ".sheet:first-child"), tab.bounding_box(css(".sheet:first-child .tile")))
  tab.bounding_boxes(css(".sheet:first-child .caption")).map(box => BoundingBox {
    x: first.x + millimeters(box.x - tile.x),
    y: first.y + millimeters(box.y - tile.y),
    width: millimeters(box.width),
    height: millimeters(box.height),
  })
}

test "on the taped sheets, every caption is whole, clear of the others and beside its topping" {
  set_time_limit(240s)
  design = named_cake(u32(each(0..8)))
  tab = open_with(design)
  tab.click(each("cm", "in"))
  tab.click("Decorating guide")
  for flip in [1, -1] {
    tab.set_printing(true)
    (first, last) = (printed_on(tab, ".sheet:first-child"), printed_on(tab, ".sheet:last-child"))
    (words, boxes) = (texts(tab, ".sheet:first-child .caption"), caption_boxes(tab))
    expect boxes.size == design.decorations.size
    for id, decoration in design.decorations {
      box = boxes[id]
      expect words[id].starts_with("{design.name_of(id)}, ")
      expect first.x <= box.x and box.x + box.width <= last.x + last.width
      expect first.y <= box.y and box.y + box.height <= last.y + last.height
      expect boxes.count(other => other.overlaps(box)) == 1

      (x, y) = (F64(flip * decoration.x), F64(decoration.y))
      distance =
        (x - x.clamp(box.x, box.x + box.width)).hypot(y - y.clamp(box.y, box.y + box.height))
      expect distance < F64(decoration.footprint().radius) / 10.0 + 6.0
    }

    tab.set_printing(false)
    tab.click("Mirror it, to transfer the lettering")
  }
}
