// Cards with fine figures and with round ones, as a reader follows them.
import ../helpers { planned }
import ../rules/cake { Cake }
import ../rules/design { Design }
import ../rules/directions { Direction, directions_for }
import ../rules/drawn { any_cake, party_cake }
import ../rules/geometry { Polygon }
import ../rules/job { Style }
import ../rules/order { Order }
import ../rules/reader_model { areas_by_card, follow_card }
import ../rules/sight_model { CutCake, least_room, percent_over, whole_area }
import ../rules/tenths { point_of }
import ./rounding_off { round_off }
import ./search { Effort }

fn fine_figures(plan: Plan, unit: Unit) -> Figures {
  figures_for(plan, unit) else panic("no figures were found")
}

// Follows the design's card in each unit, with round figures and without.
fn expect_cards_to_work(design: Design, effort: Effort = :quick) {
  plan = planned(design.job(), effort: effort)
  for unit in Unit.all {
    fine = fine_figures(plan, unit)
    expect_figures_to_work(design, fine)
    round = round_off(fine)
    expect round.tight_cuts() == fine.tight_cuts()
    expect_figures_to_work(design, round, is_round: true)
    expect_to_be_as_fair(design, round, fine)
  }
}

// The areas are those that the reader found. They're rounded to 1 mm², and so is the cake's.
fn expect_to_be_as_fair(design: Design, round: Figures, fine: Figures) {
  for i, portion in round.as_cut.portions {
    off = percent_over(design, portion.helping, F64(portion.area)).abs()
    was = percent_over(design, portion.helping, F64(fine.as_cut.portions[i].area)).abs()
    expect off <= max(was, F64(design.order.margin)) + 200.0 / whole_area(design.cake)
  }
}

fn expect_figures_to_work(design: Design, figures: Figures, is_round: Bool = false) {
  (plan, unit) = (figures.plan, figures.unit)
  centers = plan.portions.map(portion => portion.outline.centroid())
  reader = follow_card(directions_for(figures), design.cake, unit, centers)
  for i, is_tight in reader.is_tight {
    room = least_room([reader.written[i], reader.made[i]], design.decorations)

    // The check rounds a cut's ends to a tenth of a millimeter, which moves it by up to 0.07. A
    // tight cut stays so when it's rounded off, even if that gives it more room.
    expect if is_tight { 1.0 < room and (is_round or room < 2.08) } else { room > 2.0 }
  }

  // The picture dots as many cuts as the words call tight, and each is beside one of those.
  leeway = if is_round { step_on(design, unit) + 0.2 } else { 2.1 }
  expect figures.tight_cuts().size == reader.is_tight.count(it => it)
  for i in figures.tight_cuts() {
    (from, to) = (point_of(plan.strokes[i].cut.from), point_of(plan.strokes[i].cut.to))
    expect List.filled_by(reader.made.size, j => j).any(j => {
      knife = Polygon { corners: [reader.made[j].from, reader.made[j].to] }
      reader.is_tight[j]
        and knife.nearest_to((from + to) / 2.0).distance_to((from + to) / 2.0) < leeway
    })
  }

  // Rounding off leaves each cut beside the picture's line.
  if is_round {
    for i, stroke in plan.strokes {
      (from, to) = (point_of(stroke.cut.from), point_of(stroke.cut.to))
      made = figures.as_cut.strokes[i].cut
      expect [made.from, made.to].all(
        end => (point_of(end) - from).cross(to - from).abs() < leeway * from.distance_to(to)
      )
    }
  }

  // Each number in the picture is on a piece of its own, with the decorations that it shows.
  cut = CutCake { cake: design.cake, slits: reader.made }
  expect reader.pieces.size == design.order.small + design.order.large
  expect centers.all(a => centers.count(b => cut.are_together(a, b)) == 1)

  // If a portion is past the margin, the card says by how much.
  noted = figures.notes().filter(it => it.percent_off is not none).map(it => it.index)
  for i, portion in plan.portions {
    area = reader.area_at(centers[i])
    expect area.is_near(F64(figures.as_cut.portions[i].area), 0.51)
    if noted.has(i) { continue }

    // The page rounds the piece's area to 1 mm², and the whole cake's too.
    slack = 0.51 + 0.5 * area / whole_area(design.cake)
    least = percent_over(design, portion.helping, area - slack)
    most = percent_over(design, portion.helping, area + slack)
    expect least <= F64(design.order.margin) and most >= -F64(design.order.margin)
  }

  for id, decoration in design.decorations {
    if plan.portion_with(id) is some(index) {
      expect cut.are_together(centers[index], decoration.center())
    }
  }
}

// It's this far from one round figure to the next, on the ruler or along the rim.
fn step_on(design: Design, unit: Unit) -> F64 {
  along_rim = if design.cake is :round(diameter) { F64(diameter) * 3.1416 / 144.0 } else { 0.0 }
  max(along_rim, if unit == :inches { 6.35 } else { 5.0 })
}

test "following the card keeps the rules for a cake like the brief's" (seed: u32) {
  set_time_limit(120s)
  expect_cards_to_work(party_cake(seed))
}

test "following the card keeps the rules for cakes of every size, with plaques" {
  set_time_limit(240s)
  expect_cards_to_work(any_cake(u32(each(0..120))), effort: :full)
}

// In the first two, a spoke would end at a later cut. In the third, many cuts meet at one point.
test "following the card keeps the rules for wedges that crowd the middle" {
  expect_cards_to_work(each(party_cake(3_829_775_752), any_cake(117), any_cake(4453)))
}

// In inches, each has a cut with no point of the ruler near its end. It takes another figure for an
// earlier cut, or a point further along, or one on the cake's edge.
test "following the card keeps the rules for cuts that meet at a narrow angle" {
  expect_cards_to_work(party_cake(u32(each(28, 40, 458, 2147, 2291, 5374, 655_370))))
}

// The nearest figures in inches would leave a piece of under a third of its size.
test "following the card keeps the rules for a portion that only just counts as one" {
  expect_cards_to_work(any_cake(u32(each(254, 662, 917))))
}

// In each, the nearest round figure for a slant that grazes the rim would move it by 8 to 12 mm.
test "following the card keeps the rules for a slant that grazes the rim" {
  expect_cards_to_work(each(any_cake(131), any_cake(1362), party_cake(1626)))
}

// By its round figures, a portion is 1359.49 mm², where the margin ends at 1358.97.
test "following the card keeps the rules for a portion that's within rounding of the margin" {
  expect_cards_to_work(any_cake(3734))
}

// Some of these wedges are narrower than five minutes, and the rows are as small as portions get.
test "following the card keeps the rules for as many portions as a cake can have" {
  set_time_limit(240s)
  (cake, style, small, large) = each(
    (Cake.round(800), Style.wedges, 100, 100),
    (Cake.round(400), Style.wedges, 69, 0),
    (Cake.rectangle(100, 100), Style.rows, 20, 0),
  )
  expect_cards_to_work(Design { cake, style, order: Order { small, large } })
}

// Whether each figure in the card's steps is round, going by how it's written.
fn roundness_of(figures: Figures) -> List<Bool> {
  directions_for(figures)
    .flat_map(direction => direction.marks)
    .flat_map(
      mark => mark
        .replace("(", "")
        .replace(")", "")
        .replace(",", "")
        .words()
        .list()
        .map(it => "{it}")
    )
    .filter(word => word[0].is_digit())
    .map(word => if figures.unit == :inches and not word.has(':') {
      not word.ends_with("/8") and not word.ends_with("/16")
    } else {
      word.ends_with("0") or word.ends_with("5")
    })
}

// With a narrower margin, a strip may need a fine figure, and so a step of its own.
test "on a bare cake in rows at 30%, every figure is rounded off, and the card gets no longer" {
  set_time_limit(120s)
  cake = each(Cake.rectangle(270, 203), :rectangle(381, 254), :round(229))
  design = Design {
    cake,
    order: Order { small: each(3, 8, 16, 24), large: each(0, 7), margin: 30 },
  }

  plan = planned(design.job(), effort: :quick)
  for unit in Unit.all {
    fine = fine_figures(plan, unit)
    expect roundness_of(round_off(fine)).all(it => it)
    expect directions_for(round_off(fine)).size <= directions_for(fine).size
  }
}

// How far each portion is from its size, in percent, when these steps are followed.
fn misfits(design: Design, plan: Plan, directions: [Direction]) -> List<F64> {
  centers = plan.portions.map(portion => portion.outline.centroid())
  areas = areas_by_card(directions, design.cake, :centimeters, centers)
  List.filled_by(areas.size, i => percent_over(design, plan.portions[i].helping, areas[i]).abs())
}

// The round figures on either side of a lone time or distance. There are none if it's round.
fn round_neighbors(mark: Str) -> List<Text> {
  (whole, some(part)) = mark.cut(if mark.has(':') { ':' } else { '.' }) else return []
  (units, some(ticks)) = (whole.to_int() else 0, part.to_int()) else return []
  if ticks % 5 == 0 { return [] }
  [ticks / 5 * 5, ticks / 5 * 5 + 5].map(it => if mark.has(':') {
    "{units + it / 60}:{it % 60}"
  } else {
    "{units + it / 10}.{it % 10}"
  })
}

test "on a bare cake, a figure stays fine only if either round one would make a portion unfair" {
  set_time_limit(240s)
  (cake, style, small, large, margin) = each(
    (Cake.round(250), Style.wedges, 0, 30, 10),
    (Cake.round(280), Style.wedges, 8, 22, 10),
    (Cake.round(300), Style.wedges, 0, 44, 5),
    (Cake.rectangle(330, 230), Style.rows, 8, 22, 5),
    (Cake.rectangle(270, 203), Style.rows, 16, 7, 10),
    (Cake.rectangle(143, 101), Style.rows, 21, 0, 1),
  )
  design = Design { cake, style, order: Order { small, large, margin } }
  plan = planned(design.job(), effort: :quick)
  fine = fine_figures(plan, :centimeters)
  allowed = misfits(design, plan, directions_for(fine)).map(it => max(it, F64(margin)))
  card = directions_for(round_off(fine))
  var tried = 0
  for i, direction in card {
    for j, mark in direction.marks {
      for round in round_neighbors(mark) {
        var changed = copy card
        changed[i].marks[j] = round
        after = misfits(design, plan, changed)
        expect List.filled_by(after.size, k => k).any(k => after[k] > allowed[k] + 1e-6)
        tried += 1
      }
    }
  }

  expect tried > 0
}

// In the last four, a later cut has no figure until an earlier one gives up its round one.
test "on cakes like the brief's, most of each card's figures are rounded off, and 17 in 20 of all" {
  set_time_limit(240s)
  var all = List<Bool>()
  for seed in List.filled_by(20, i => i) + [319, 485, 1300, 1336] {
    plan = planned(party_cake(u32(seed)).job(), effort: :quick)
    for unit in Unit.all {
      card = roundness_of(round_off(fine_figures(plan, unit)))
      expect 2 * card.count(it => it) > card.size
      all += card
    }
  }

  expect 20 * all.count(it => it) >= 17 * all.size
}
