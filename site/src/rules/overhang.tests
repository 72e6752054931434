import random
import ../helpers { loaf, rose }
import ./decoration { Bend, Item, Kind, LetterSize, Mount, Topping }

// "oooo" is twice as long as its letter size.
fn words(x: Int, y: Int, bend: Bend = 0, mount: Mount = :piped, text: Text = "oooo") -> Decoration {
  Decoration { item: :message(Message { text, size: 20, bend, mount }), color: :red, x, y }
}

test "a topping that just touches the edge doesn't overhang, and one a millimeter further does" {
  roses = [rose(85, 0), rose(86, 0), rose(-85, -35), rose(0, -36), rose(300, 0)]
  expect overhanging(roses, loaf.cake) == [1, 3, 4]
  expect overhanging([rose(51, -68), rose(52, -68), rose(0, 0, size: 120)], :round(200)) == [1]
  expect overhanging([rose(0, 0, size: 100), rose(0, 0, size: 101)], :round(100)) == [1]
}

// The plaque is 56 by 28 mm, with corners of radius 8.
test "a plaque counts by its outline, whether it stays or not" {
  mount = each(Mount.plaque, :lifted)
  plaques = [(72, 36), (73, 0), (0, 37)].map(((x, y)) => words(x, y, mount: mount))
  expect overhanging(plaques, loaf.cake) == [1, 2]
  expect overhanging([words(40, 74, mount: mount), words(41, 74, mount: mount)], :round(216)) == [1]
}

test "straight lettering counts by a band with square ends" {
  expect overhanging([words(80, 40), words(81, 0), words(0, -41)], loaf.cake) == [1, 2]
  expect overhanging([words(-40, 70), words(-41, 70)], :round(200)) == [1]
}

// A half circle that's 40 mm long has a radius of 12.7, so its ends are 22.7 to either side.
test "curved lettering counts by where its curve really goes" {
  arches = [(0, -40), (0, -41), (77, 37), (78, 0), (0, 38)].map(((x, y)) => words(x, y, bend: 180))
  expect overhanging(arches, loaf.cake) == [1, 3, 4]
  expect overhanging([words(0, 90, bend: -40), words(0, 90), words(0, 91, bend: -40)], :round(200))
    == [1, 2]
}

test "blank piping has nothing to overhang, but a blank plaque does" {
  expect overhanging(
    [words(300, 0, text: " "), words(300, 0, mount: :plaque, text: " ")],
    loaf.cake,
  ) == [1]
}

// A slow model, which goes round a decoration's edge. It gives how far that gets past the cake's.
fn furthest_past(decoration: Decoration, cake: Cake) -> F64 {
  var furthest = -F64.infinity()
  for step in 0..=1000 {
    for offset in edge_points(decoration.item, F64(step) / 1000.0) {
      (x, y) = (F64(decoration.x) + offset.x, F64(decoration.y) + offset.y)
      furthest = max(furthest, match cake {
        :round(diameter) => x.hypot(y) - F64(diameter) / 2.0
        :rectangle(width, depth) => max(x.abs() - F64(width) / 2.0, y.abs() - F64(depth) / 2.0)
      })
    }
  }

  furthest
}

fn edge_points(item: Item, share: F64) -> List<Point> {
  way = heading(2.0 * pi * share)
  match item {
    :topping(topping) => [way * (F64(topping.size) / 2.0)]
    :message(message) if message.mount == :piped => {
      (here, half) = (message.point_at(share - 0.5), F64(message.size) / 2.0)
      ahead = message.point_at(share - 0.499) - message.point_at(share - 0.501)
      across = Point { x: -ahead.y, y: ahead.x } * (half / ahead.length())
      [here + across, here - across]
    }
    :message(message) => {
      (length, size) = (F64(message.length()), F64(message.size))
      [Point { x: way.x.sign() * length / 2.0, y: way.y.sign() * 0.3 * size } + way * (0.4 * size)]
    }
  }
}

// Each is slid off the cake, so that it's tried just before and just after it crosses the edge.
test "a decoration of any kind overhangs just when the model finds some of it past the edge" (
  seed: u32,
) {
  var rng = random.new(seed)
  width = rng.between(100, 400)
  cake: Cake = if rng.chance(0.6) {
    :round(width)
  } else {
    :rectangle(width, rng.between(100, 400))
  }

  message = Message {
    text: "Congratulations"[..rng.between(1, 15)],
    size: rng.between(8, 40),
    bend: if rng.chance(0.2) { 0 } else { rng.between(-180, 180) },
    mount: if rng.chance(0.7) { :piped } else { Mount.all[rng.below(3)] },
  }

  topping = Topping { kind: Kind.all[rng.below(Kind.all.size)], size: rng.between(10, 120) }
  item: Item = if rng.chance(0.2) { :topping(topping) } else { :message(message) }
  way = heading(2.0 * pi * rng.float())
  for step in 0..300 {
    at = way * F64(step)
    decoration = Decoration {
      item,
      color: :red,
      x: at.x.round().to_int_clamped(),
      y: at.y.round().to_int_clamped(),
    }

    past = furthest_past(decoration, cake)

    // The model's points can miss the furthest one by a little.
    if past > 1e-6 { expect overhangs(decoration, cake) }
    if past < -0.01 { expect not overhangs(decoration, cake) }
    if past > 3.0 { break }
  }
}
