// Arrangements, set beside a model of the cake that their cuts leave.
import ../examples { Example }
import ../helpers { loaf, pinned, rose }
import ../rules/cake { Cake }
import ../rules/decoration { Decoration, Message, Topping }
import ../rules/drawn { any_cake, heaped_party, party_cake }
import ../rules/geometry { Point, heading, pi }
import ../rules/order { Helping, Order }
import ../rules/sight_model { CutCake, Slit, least_room, percent_over }
import ../rules/tenths { point_of }
import ../rules/units { Unit }
import ./measuring { figures_for }

fn arranged(design: Design) -> Arrangement {
  arrangement = arrange(design) else panic("no arrangement was found")
  expect_rules_kept(design, arrangement)
  arrangement
}

// This goes by the README's rules for arranging, and shares nothing with `Arrangement.check`.
fn expect_rules_kept(design: Design, arrangement: Arrangement) {
  (after, plan) = (arrangement.after, arrangement.plan)
  slits = plan.strokes.map(it => Slit { from: point_of(it.cut.from), to: point_of(it.cut.to) })
  cut = CutCake { cake: design.cake, slits }
  expect least_room(slits, after.decorations) > 2.0

  guests = after.decorations.filter(it => it.promised() is not none)
  for guest in guests {
    expect guests.count(it => cut.are_together(guest.center(), it.center())) == 1
    portion = plan.portions.first_where(
      it => cut.are_together(guest.center(), it.outline.centroid())
    ) else panic("a guest has no portion")
    expect guest.promised() == portion.helping
    off = percent_over(design, portion.helping, cut.area_at(guest.center()))
    expect portion.is_marked or off.abs() < F64(design.order.margin) + 0.5
  }

  for id, now in after.decorations {
    if now.has_pin or now.promised() is none {
      expect now == design.decorations[id]
      continue
    }

    :topping(topping) = now.item else panic("only a topping is promised")
    radius = F64(topping.size) / 2.0
    for degrees in 0..360 {
      expect cut.reach(now.center(), heading(F64(degrees) * pi / 180.0)) >= radius + 4.0
    }

    for j, other in after.decorations {
      expect j == id or distance_to(other, now.center()) >= radius - 1e-9
    }
  }
}

// From a point to the edge of a topping or a plaque, or to a band of lettering.
fn distance_to(decoration: Decoration, point: Point) -> F64 {
  from = point - decoration.center()
  match decoration.item {
    :topping(topping) => from.length() - F64(topping.size) / 2.0
    :message(message) if message.mount == :piped => {
      spine = List.filled_by(201, i => message.point_at(F64(i) / 200.0 - 0.5).distance_to(from))
      (spine.min() else panic("no spine")) - F64(message.size) / 2.0
    }
    :message(message) => {
      (length, size) = (F64(message.length()), F64(message.size))
      max(0.0, from.x.abs() - length / 2.0).hypot(max(0.0, from.y.abs() - 0.3 * size)) - 0.4 * size
    }
  }
}

fn guests_of(arrangement: Arrangement) -> List<Decoration> {
  arrangement.after.decorations.filter(it => it.promised() is not none)
}

fn is_mirrored(toppings: [Decoration]) -> Bool {
  toppings.all(a => toppings.any(b => F64(a.x + b.x).hypot(F64(a.y - b.y)) <= 2.0))
}

fn is_plain(arrangement: Arrangement) -> Bool {
  arrangement.plan.marked_count() == 0
    and arrangement.plan.strokes.all(
      it => it.cut.from.x == it.cut.to.x or it.cut.from.y == it.cut.to.y
    )
}

test "the brief's eight roses are spread out and mirrored, on cakes of many sizes" {
  set_time_limit(240s)
  cake = each(
    Cake.round(285),
    :round(290),
    :round(320),
    :round(360),
    :rectangle(300, 220),
    :rectangle(400, 300),
  )
  arrangement = arranged(heaped_party(cake))
  roses = guests_of(arrangement)
  expect is_plain(arrangement) and is_mirrored(roses)
  expect roses.all(a => roses.count(b => a.center().distance_to(b.center()) <= 50.0) == 1)
  expect roses.count(it => it.y < 0) >= 3 and roses.count(it => it.y > 0) >= 3
  for unit in Unit.all {
    figures = figures_for(arrangement.plan, unit) else panic("no figures")
    expect figures.notes().is_empty() and figures.tight_cuts().is_empty()
  }
}

test "each topping is in the middle of its portion, where nothing is in the way" {
  order = Order { small: 3, large: 0 }
  design = Design {
    cake: :rectangle(210, 100),
    order,
    decorations: List.filled(3, rose(0, 0, guest: "Al")),
  }

  expect guests_of(arranged(design)).map(it => (Int(it.x), Int(it.y))).sorted()
    == [(-70, 0), (0, 0), (70, 0)]
}

test "a topping makes way for cream or lettering in the middle of its portion" {
  cream = Decoration { item: :topping(Topping { kind: :swirl, size: 26 }), color: :white }
  arch = Decoration { item: :message(Message { text: "Anna-Maria", bend: 120 }), color: :red }
  decorations = [each(cream, arch), rose(0, 0, guest: "Al")]
  design = Design { cake: :rectangle(120, 120), order: Order { small: 1, large: 0 }, decorations }
  expect arranged(design).after.decorations[1].center().length() < 40.0
}

test "any number of guests on twelve wedges are mirrored" {
  set_time_limit(240s)
  guest = Decoration {
    item: :topping(Topping { kind: :rose, size: 26, promised: Helping.large }),
    color: :pink,
  }

  arrangement = arranged(Design {
    ..Example.blank.design(),
    decorations: List.filled(each(1, 3, 4, 7, 12), guest),
  })

  expect is_mirrored(guests_of(arrangement)) and arrangement.plan.layout.pattern == :wedges
}

test "guests of both sizes, with toppings of several, each get their own" {
  set_time_limit(240s)
  var design = Example.birthday.design()
  for (id, size) in [(2, 36), (3, 36), (4, 32)] {
    if edit design.decorations[id].item is :topping(topping) {
      (topping.size, topping.promised) = (size, :large)
    }
  }

  expect is_plain(arranged(design))
}

// A square of a small portion's size is 38.8 mm across, and this rose needs more than 39.
test "a guest's portion uses some of the margin if its topping needs that" {
  set_time_limit(240s)
  design = Design {
    ..heaped_party(:rectangle(280, 220)),
    decorations: [rose(0, 0, size: 31, guest: "Al")],
  }

  expect is_plain(arranged(design))
}

test "a cake like the brief's is arranged in plain rows, and arranging again changes nothing" {
  set_time_limit(240s)
  first = arranged(Design { ..party_cake(u32(each(0..8))), style: :rows })
  expect is_plain(first) and arrange(first.after)?.after == first.after
}

fn with_pins(seed: Int) -> Design {
  var design = party_cake(u32(seed))
  for id in 1..=1 + seed % 7 { design.decorations[id].has_pin = true }
  design
}

test "the cuts go round pinned roses with no portion marked, and arranging again changes nothing" {
  set_time_limit(240s)
  first = arranged(Design { ..with_pins(each(0..5)), style: :rows })
  expect first.plan.marked_count() == 0 and arrange(first.after)?.after == first.after
}

test "the planner's cuts are used where no scheme gets round the pins" {
  set_time_limit(240s)
  design = with_pins(67)
  expect annealed(design, :best) is none
  first = arranged(design)
  expect first.plan.marked_count() == 0 and arrange(first.after)?.after == first.after
}

test "a topping mirrors a pinned one, if that's near the middle of its portion" {
  for (held, expected) in [(-60, 60), (-80, 50)] {
    decorations = [pinned(rose(held, 0, guest: "Bo")), rose(-20, 0, guest: "Ann")]
    design = Design { ..loaf, decorations }
    expect arranged(design).after.decorations[1] == rose(expected, 0, guest: "Ann")
  }
}

test "the size that's offered can be arranged, and the next one up can't" {
  set_time_limit(240s)
  party = heaped_party(:round(300), size: 60)
  design = each(party, Design { ..party, style: :wedges })
  :failed(some(size)) = arrange_or_offer(design) else panic("nothing was offered")
  expect size >= if design.style == :rows { 31 } else { 12 }
  _ = arranged(design.shrunk_to(size))
  expect arrange(design.shrunk_to(size + 1)) is none
}

// Some of these have no arrangement, so they're a fixed sample, and the arrangements are counted.
test "whatever is arranged keeps the rules, on cakes of every size and style" {
  set_time_limit(240s)
  var count = 0
  for seed in 0..24 {
    var design = any_cake(u32(seed))
    for id, edit decoration in design.decorations { decoration.has_pin = (seed + id) % 4 == 0 }
    expect_rules_kept(design, arrange(design) else continue)
    count += 1
  }

  expect count >= 18
}

test "any file is arranged within the rules or not at all, with no panic" (design: Design) {
  set_time_limit(400s)
  expect_rules_kept(design, arrange(design) else return)
}
