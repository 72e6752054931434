import json
import ../rules/decoration { Decoration, Message, Topping }
import ../rules/drawn { any_cake, party_cake }
import ../rules/geometry { Point }
import ../rules/job { Solid }
import ../rules/directions { directions_for }
import ../rules/units { Unit }
import ./adviser { advise, soft_covers }
import ./measuring { figures_for }
import ./rounding_off { round_off }

fn advice_for(project: Project) -> Advice? {
  if project.outcome.plan()?.fault_count() == 0 { return none }
  (design, plan) = (project.design, project.outcome.plan())
  advise(design.job(), plan, soft_covers(design.decorations), pinned: design.pinned())
}

test "an answer that's for another cake isn't used" {
  design = party_cake(1)
  bare = Job { ..design.job(), solids: List<Solid>() }
  expect Project(design, known: Answer(bare, none)).outcome == Project(design).outcome
}

type Place = Int where -150 <= it <= 150

test "a cake like the brief's has a plan at every step of a drag" (
  seed: u32,
  path: [(Place, Place); 3],
) {
  set_time_limit(120s)
  var project = Project(party_cake(seed))
  for (x, y) in path {
    project.drag(1, Point { x: F64(x), y: F64(y) })
    expect project.outcome is :planned(_)
  }
}

test "a cake that the search can't cut at any angle is cut in rows" {
  design = party_cake(10_581)
  expect design.style == :freehand
  expect Project(design).outcome.plan()?.layout.pattern.style == :rows
}

test "a design that's moved as advised, saved and opened again has the plan that was promised" {
  set_time_limit(240s)
  var followed = 0
  for seed in 0..12 {
    for design in [party_cake(u32(seed)), any_cake(u32(seed))] {
      project = Project(design)
      advice = advice_for(project) else continue
      moved = project.design_after(advice) else panic("the advice wasn't taken")
      reopened = Project(json.decode<Design>(json.encode(moved)))
      expect reopened.outcome == :planned(advice.plan)
      if not advice.moves.is_empty() { expect reopened.design_after(advice) is none }
      followed += 1
    }
  }

  expect followed >= 10
}

test "a suggested move ends at a place where the decorator could have put it" {
  set_time_limit(240s)
  var moved_count = 0
  for seed in 0..20 {
    for design in [party_cake(u32(seed)), any_cake(u32(seed))] {
      project = Project(design)
      advice = advice_for(project) else continue
      moved = project.design_after(advice) else panic("the advice wasn't taken")
      for move in advice.moves {
        var by_hand = copy design.decorations[move.id]
        by_hand.place(moved.decorations[move.id].center(), design.cake)
        expect by_hand == moved.decorations[move.id]
        moved_count += 1
      }
    }
  }

  expect moved_count >= 30
}

test "advice is refused once what it moves is pinned, and new advice leaves that alone" {
  set_time_limit(240s)
  var advised_again = 0
  for seed in 0..16 {
    var design = party_cake(u32(seed))
    advice = advice_for(Project(design)) else continue
    id = (advice.moves.first() else continue).id
    design.decorations[id].has_pin = true
    project = Project(design)
    expect project.design_after(advice) is none

    moved = project.design_after(advice_for(project) else continue) else panic("it wasn't taken")
    expect moved.decorations[id] == design.decorations[id]
    advised_again += 1
  }

  expect advised_again >= 5
}

// The gap between a flower and the middle of a message's letters, or the edge of some cream.
fn gap_to(flower: Decoration, soft: Decoration) -> F64 {
  radius = F64(flower.footprint().radius) / 10.0
  match soft.item {
    :topping(cream) => flower.center().distance_to(soft.center()) - radius - F64(cream.size) / 2.0
    :message(message) => {
      spine = List.filled_by(101, i => soft.center() + message.point_at(F64(i) / 100.0 - 0.5))
      nearest = spine.map(point => point.distance_to(flower.center())).min() else panic("no spine")
      nearest - radius - 0.35 * F64(message.size)
    }
  }
}

test "a flower that's clear of the lettering and the cream is still clear once it's moved" {
  set_time_limit(240s)
  soft: List<Decoration> = [
    Decoration { item: :message(Message { text: "Well done", bend: 90 }), color: :red, y: -70 },
    Decoration { item: :message(Message { text: "Alexandra" }), color: :red, y: 70 },
    Decoration { item: :topping(Topping { kind: :swirl, size: 30 }), color: :white, x: -100 },
    Decoration { item: :topping(Topping { kind: :swirl, size: 30 }), color: :white, x: 100 },
  ]
  var near_count = 0
  for seed in 0..30 {
    var design = party_cake(u32(seed))
    design.decorations = design.decorations[1..].list() + soft
    project = Project(design)
    advice = advice_for(project) else continue
    moved = project.design_after(advice) else panic("the advice wasn't taken")
    for move in advice.moves {
      for other in soft {
        before = gap_to(design.decorations[move.id], other)
        if before < 2.0 { continue }
        expect gap_to(moved.decorations[move.id], other) >= 0.0
        if before < 25.0 { near_count += 1 }
      }
    }
  }

  expect near_count >= 10
}

test "no design from a file makes the planner or the card panic" (design: Design, unit: Unit) {
  set_time_limit(240s)
  plan = Project(design).outcome.plan() else return
  figures = figures_for(plan, unit) else return
  _ = directions_for(figures)
  _ = directions_for(round_off(figures))
}
