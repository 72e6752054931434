import random
import ../rules/order { Order }
import ../rules/samples { flower, gap_between_flowers }
import ./planner { plan_for }

const long_cake = Job { cake: :rectangle(300, 100), order: Order { small: 2, large: 0 } }

fn advice_for(job: Job) -> Advice? { advise(job, plan_for(job).plan(), []) }

// The cut can be up to 15 mm from the middle, and this rose keeps it 22.1 mm away.
test "a rose that's in the way is moved a little, and the others stay" {
  job = Job { ..long_cake, solids: [flower(0, -100, 0), flower(1, 20, 0, radius: 40)] }
  expect plan_for(job).plan()?.marked_count() == 2
  advice = advice_for(job) else panic("no advice")
  [move] = advice.moves else panic("one move would do")
  expect move.id == 1 and 8 <= move.right <= 23 and move.forward == 0
  expect advice.plan.fault_count() == 0
}

test "two guests' flowers that touch are parted" {
  solids = [flower(0, -14, 0, promised: :small), flower(1, 14, 0, promised: :small)]
  advice = advice_for(Job { ..long_cake, solids }) else panic("no advice")
  expect advice.plan.fault_count() == 0 and advice.moves.all(move => move.right.abs() <= 8)
}

test "moves can open a way through a cake that couldn't be cut at all" {
  solids = [(-22, -22), (22, -22), (-22, 22), (22, 22)].map(
    ((x, y)) => flower(x + 2 * y, x, y, radius: 21)
  )
  job = Job { cake: :rectangle(100, 100), order: Order { small: 4, large: 0 }, solids }
  expect plan_for(job) is :blocked
  expect advice_for(job)?.plan.fault_count() == 0
}

test "there's no advice if the plan is fine, or if no small move would help" {
  expect advice_for(Job { ..long_cake, solids: [flower(0, -100, 0)] }) is none
  expect advice_for(Job {
    ..long_cake,
    solids: [flower(0, 0, 0, radius: 44), flower(1, 0, 0, radius: 44)],
  }) is none
}

test "moves keep scattered flowers on the cake, and off each other" {
  set_time_limit(120s)
  var rng = random.new(1), advised = 0
  for _ in 0..20 {
    solids =
      List.filled_by(4, i => flower(i, rng.below(101) - 50, rng.below(101) - 50, promised: :small))
    job = Job { cake: :rectangle(140, 140), order: Order { small: 4, large: 2 }, solids }
    moved = (advice_for(job) else continue).plan.job.solids
    advised += 1
    for i, solid in moved {
      expect max(solid.footprint.center.x.abs(), solid.footprint.center.y.abs()) <= 550
      for j in 0..i {
        before = gap_between_flowers(solids[i], solids[j])
        expect gap_between_flowers(solid, moved[j]) >= min(before, 0.0) - 0.02
      }
    }
  }

  expect advised >= 10
}

// To part these they'd each have to go 3 mm outward, and the border is only 2 mm away.
test "flowers aren't moved into the piped border" {
  solids = [(-22, -22), (22, -22), (-22, 22), (22, 22)].map(
    ((x, y)) => flower(x + 2 * y, x, y, radius: 22)
  )
  job = Job { cake: :rectangle(100, 100), order: Order { small: 4, large: 0 }, solids }
  centers = (advice_for(job)?.plan.job.solids else []).map(solid => solid.footprint.center)
  expect centers.all(center => max(center.x.abs(), center.y.abs()) <= 240)
}
