import ./geometry { Line, Point }
import ./order { Order }
import ./samples { flower }

// The cut down the middle needs this flower to be more than 17 mm from it.
const long_cake = Job {
  cake: :rectangle(300, 100),
  order: Order { small: 2, large: 0 },
  solids: [flower(3, 10, 0)],
}

const halving = Layout {
  pattern: :columns,
  steps: [
    :split(Line { normal: Point { x: 1.0, y: 0.0 }, offset: 0.0 }, true),
    :serve(:small),
    :serve(:small),
  ],
}

fn right(id: Int, distance: Shift) -> Move { Move { id, right: distance, forward: 0 } }

test "moves are advised only if they clear the way, and leave fewer faults" {
  expect Advice.check(long_cake, none, [right(3, 8)], halving) is not none
  expect Advice.check(long_cake, 1, [right(3, 8)], halving) is not none
  expect Advice.check(long_cake, 0, [right(3, 8)], halving) is none
  expect Advice.check(long_cake, none, [right(3, 7)], halving) is none
}

test "a second move of one decoration is refused, and so is a move of one that isn't solid" {
  expect Advice.check(long_cake, none, [right(3, 8), right(3, -8)], halving) is none
  expect Advice.check(long_cake, none, [right(3, 8), right(0, 8)], halving) is none
}

test "no move ends within 3 mm of the edge, though a flower that's there may stay" {
  for cake in [Cake.rectangle(300, 100), :round(300)] {
    job = Job { ..long_cake, cake, solids: [flower(3, 122, 0), flower(4, -140, 0)] }
    expect Advice.check(job, none, [right(3, 10)], halving) is not none
    expect Advice.check(job, none, [right(3, 11)], halving) is none
  }

  corner = Job { ..long_cake, cake: :round(300), solids: [flower(3, 70, 100)] }
  expect Advice.check(corner, none, [right(3, 16)], halving) is not none
  expect Advice.check(corner, none, [right(3, 17)], halving) is none
}
