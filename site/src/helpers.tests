// What the tests share. Lengths are millimeters.
import json
import test_tabs { BrowserTab, css, open_tab, wait }
import ./rules/decoration { Decoration, Topping }
import ./rules/design { Design }
import ./rules/job { Job }
import ./rules/order { Helping, Order }
import ./rules/plan { Plan }
import ./search/planner { plan_for }
import ./search/search { Effort }

// A bare cake of 300 by 200 mm, in six portions that are 100 mm square.
pub const sheet = Design { cake: :rectangle(300, 200), order: Order { small: 6, large: 0 } }

// A bare cake of 200 by 100 mm, in two such portions.
pub const loaf = Design { cake: :rectangle(200, 100), order: Order { small: 2, large: 0 } }

pub fn rose(x: Int, y: Int, size: Int = 30, guest: Text = "") -> Decoration {
  promised = if guest.is_empty() { none } else { some(Helping.small) }
  Decoration { item: :topping(Topping { kind: :rose, size, promised, guest }), color: :pink, x, y }
}

pub fn planned(job: Job, effort: Effort = :full) -> Plan {
  :planned(plan) = plan_for(job, effort: effort) else panic("no plan was found")
  plan
}

pub fn open_with(design: Design) -> BrowserTab {
  tab = open_tab("/")
  tab.store(:unsent, "design", json.encode(design))
  tab.reload()
  tab
}

// `unit` is the symbol of one to choose first.
pub fn open_card(design: Design, unit: Str? = none) -> BrowserTab {
  tab = open_with(design)
  if unit is some(symbol) { tab.click(symbol) }
  tab.click("Cutting card")
  tab
}

pub fn open_file(tab: BrowserTab, contents: Str, name: Str = "cake.json") {
  tab.add_file(name, "application/json", contents.bytes)
  tab.type(css("input[type=file]"), name)
  wait(100ms)
}

// A first visit, on which the design is opened from a file.
pub fn open_from_file(design: Design) -> BrowserTab {
  tab = open_tab("/")
  open_file(tab, json.encode(design))
  tab
}

pub fn stored_design(tab: BrowserTab) -> Design {
  json.decode<Design>(tab.stored(:unsent, "design") else panic("nothing is saved"))
}

pub fn enter(tab: BrowserTab, field: Str, text: Str) {
  tab.type(field, text)
  tab.press("enter")
}

// What's shown, with ordinary spaces in place of those that don't break.
pub fn texts(tab: BrowserTab, selector: Str) -> List<Text> {
  tab.texts(css(selector)).map(text => text.replace("\u{a0}", " "))
}

// The ends of each cut that's drawn within `picture`, as x1, y1, x2 and y2.
pub fn drawn_cuts(tab: BrowserTab, picture: Str = ".stage") -> List<[F64; 4]> {
  List.filled_by(tab.count(css("{picture} line.cut")), i => {
    line = css("{picture} line.cut:nth-of-type({i + 1})")
    [
      number(tab, line, "x1"),
      number(tab, line, "y1"),
      number(tab, line, "x2"),
      number(tab, line, "y2"),
    ]
  })
}

pub fn number(tab: BrowserTab, target: Str, attribute: Str) -> F64 {
  tab.attribute(target, attribute)?.to_float() else panic("{target} has no {attribute}")
}

// Where a decoration is drawn.
pub fn place_of(tab: BrowserTab, name: Str) -> (Int, Int) {
  transform =
    tab.attribute(css(".decoration[aria-label='{name}']"), "transform") else panic("no {name}")
  [x, y] =
    transform.replace("translate(", "").replace(")", "").split(' ').list() else panic("{transform}")
  (x.to_int() else panic("{x}"), y.to_int() else panic("{y}"))
}

// How near the drawn cuts come to the center of a decoration.
pub fn distance_to_cuts(tab: BrowserTab, name: Str) -> F64 {
  (x, y) = place_of(tab, name)
  var nearest = F64.infinity()
  for [x1, y1, x2, y2] in drawn_cuts(tab) {
    for step in 0..=1000 {
      along = F64(step) / 1000.0
      nearest =
        min(nearest, (x1 + (x2 - x1) * along - F64(x)).hypot(y1 + (y2 - y1) * along - F64(y)))
    }
  }

  nearest
}

pub fn headline(tab: BrowserTab) -> Text { tab.texts(css(".verdict h2")).join("") }

pub const stage = css(".stage > svg")

// Presses at one point of the cake and moves to another, without letting go.
pub fn pull(tab: BrowserTab, from: (Int, Int), to: (Int, Int)) {
  tab.point_at(stage, F64(from.0), F64(from.1))
  tab.pointer_down()
  tab.point_at(stage, F64(to.0), F64(to.1))
}

pub fn pinned(decoration: Decoration) -> Decoration { Decoration { ..decoration, has_pin: true } }

// The names of the decorations that are drawn with a pin.
pub fn pins(tab: BrowserTab) -> List<Text> {
  names = tab.texts(css(".decorations span"))
  names.filter(name => tab.count(css(".decoration[aria-label='{name}'] .pin")) == 1)
}
