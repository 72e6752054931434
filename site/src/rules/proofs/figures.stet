// The lemmas about the notes on a card.
part of figures

// A portion that's no further from its size by area is no further by its rounded percentage.
proof fn percent_follows_area(order: Order, helping: Helping, near: Area, far: Area, cake: Area) {
  require cake > 0

  spec due = cake * order.shares(helping)

  require (near * order.total_shares() - due).abs() <= (far * order.total_shares() - due).abs()

  claim order.percent_off(helping, near, cake).abs() <= order.percent_off(helping, far, cake).abs()
}

// Figures that leave every portion as fair have no note that the others lack, and none that's
// worse.
pub proof fn has_no_worse_note(round: Figures, fine: Figures) {
  require identical(round.plan, fine.plan)
  require every i, portion in round.as_cut.portions {
    portion.is_as_fair_as(fine.as_cut.portions[i], fine.plan.job)
  }

  claim every note in round.notes() {
    any was in fine.notes() {
      was.index == note.index and (note.percent_off else 0).abs() <= (was.percent_off else 0).abs()
    }
  }

  prove every i, portion in round.as_cut.portions {
    was = fine.as_cut.portions[i]
    if portion.is_marked {
      was.is_marked and portion.percent_off.abs() <= was.percent_off.abs()
    }
  } by {
    if portion.is_marked {
      prove round.as_cut.portions.map(it => it.helping)[i]
        == fine.as_cut.portions.map(it => it.helping)[i]
      percent_follows_area(
        fine.plan.job.order,
        portion.helping,
        portion.area,
        fine.as_cut.portions[i].area,
        fine.plan.job.cake.area(),
      )
    }
  }

  prove every note in round.notes() { fine.notes().any(was => was.index == note.index) }
}
