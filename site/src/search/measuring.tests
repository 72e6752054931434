import ../rules/design { Design }
import ../rules/directions { directions_for }
import ../rules/drawn { any_cake, party_cake }
import ../rules/reader_model { follow_card }
import ../rules/sight_model { CutCake, least_room, percent_over }
import ./planner { plan_for }

fn expect_card_to_work(design: Design, plan: Plan, unit: Unit) {
  figures = figures_for(plan, unit) else panic("no figures were found")
  centers = plan.portions.map(portion => portion.outline.centroid())
  reader = follow_card(directions_for(figures), design.cake, unit, centers)
  for i, is_tight in reader.is_tight {
    room = least_room([reader.written[i], reader.made[i]], design.decorations)

    // The check rounds a cut's ends to a tenth of a millimeter, which moves it by up to 0.07.
    expect if is_tight { 1.0 < room < 2.08 } else { room > 2.0 }
  }

  // The picture dots as many cuts as the words call tight, and each is beside one of those.
  expect figures.tight_cuts().size == reader.is_tight.count(it => it)
  for i in figures.tight_cuts() {
    (from, to) = (point_of(plan.strokes[i].cut.from), point_of(plan.strokes[i].cut.to))
    expect List.filled_by(reader.made.size, j => j).any(j => {
      knife = Polygon { corners: [reader.made[j].from, reader.made[j].to] }
      reader.is_tight[j]
        and knife.nearest_to((from + to) / 2.0).distance_to((from + to) / 2.0) < 2.1
    })
  }

  // Each number in the picture is on a piece of its own, with the decorations that it shows.
  cut = CutCake { cake: design.cake, slits: reader.made }
  expect reader.pieces.size == design.order.small + design.order.large
  expect centers.all(a => centers.count(b => cut.are_together(a, b)) == 1)

  // A portion that's past the margin is marked in the picture, or else the card says so.
  for i, portion in plan.portions {
    piece = reader.pieces.first_where(it => it.holds(centers[i])) else panic("a number is lost")
    expect piece.area().is_near(F64(figures.as_cut.portions[i].area), 0.51)
    if portion.is_marked or figures.spoiled().has(i) { continue }
    least = percent_over(design, portion.helping, piece.area() - 0.51)
    most = percent_over(design, portion.helping, piece.area() + 0.51)
    expect least <= F64(design.order.margin) and most >= -F64(design.order.margin)
  }

  for id, decoration in design.decorations {
    if plan.portion_with(id) is some(index) {
      expect cut.are_together(centers[index], decoration.center())
    }
  }
}

test "following the card for a cake like the brief's keeps the rules" (seed: u32) {
  set_time_limit(120s)
  design = party_cake(seed)
  :planned(plan) = plan_for(design.job(), effort: :quick) else panic("no plan was found")
  for unit in Unit.all { expect_card_to_work(design, plan, unit) }
}

test "so does following the card for cakes of every size, with plaques" {
  set_time_limit(240s)
  design = any_cake(u32(each(0..120)))
  :planned(plan) = plan_for(design.job()) else panic("no plan was found")
  for unit in Unit.all { expect_card_to_work(design, plan, unit) }
}

// In the first two, a spoke would end at a later cut. In the third, many cuts meet at one point.
test "so does following the card for wedges that crowd the middle" {
  design = each(party_cake(3_829_775_752), any_cake(117), any_cake(4453))
  :planned(plan) = plan_for(design.job(), effort: :quick) else panic("no plan was found")
  for unit in Unit.all { expect_card_to_work(design, plan, unit) }
}

// In inches, each has a cut with no point of the ruler near its end. It takes another figure for an
// earlier cut, or a point further along, or one on the cake's edge.
test "so does following the card for cuts that meet at a narrow angle" {
  design = party_cake(u32(each(28, 40, 458, 2147, 2291, 5374, 655_370)))
  :planned(plan) = plan_for(design.job(), effort: :quick) else panic("no plan was found")
  for unit in Unit.all { expect_card_to_work(design, plan, unit) }
}

// The nearest figures in inches would leave a piece of under a third of its size.
test "so does following the card for a portion that only just counts as one" {
  design = any_cake(u32(each(254, 662, 917)))
  :planned(plan) = plan_for(design.job(), effort: :quick) else panic("no plan was found")
  for unit in Unit.all { expect_card_to_work(design, plan, unit) }
}
