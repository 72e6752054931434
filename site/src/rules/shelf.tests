import random
import ./order { Order }

// Cakes are told apart by their numbers of small portions.
fn cake(number: Int, title: Text = "") -> Design {
  Design { title, cake: :round(300), order: Order { small: number, large: 0 } }
}

fn numbers(shelf: Shelf) -> List<Int> { shelf.designs.map(design => Int(design.order.small)) }

test "a cake is on the shelf once, and with different names or none, only the oldest falls off" {
  is_named = each(false, true)
  var shelf = Shelf {}
  for number in List.filled_by(21, i => i) + [5] {
    shelf.put(cake(number, title: if is_named { "Order {number}" } else { "" }))
  }

  expect numbers(shelf) == [5, 20, 19, 18, 17, 16, 15, 14, 13, 12, 11, 10, 9, 8, 7, 6, 4, 3, 2, 1]
}

test "the cake that goes is the lowest whose name is also higher up, or else the lowest" (
  seed: u32,
) {
  var rng = random.new(seed)
  name_count = rng.between(2, 150)
  var shelf = Shelf {}

  // This has each cake's number and whose it is. Ann and ann are two people, and 0 is nobody.
  var model = List<(Int, Int)>()
  for number in 0..40 {
    who = if rng.chance(0.2) { 0 } else { rng.between(1, name_count) }
    name = if who == 0 { "" } else if who % 2 == 0 { "Ann {who / 2}" } else { "ann {who / 2}" }
    shelf.put(cake(number, title: " ".repeat(rng.below(2)) + name + " ".repeat(rng.below(3))))
    model.insert(0, (number, who))
    if model.size == 21 {
      var seen = Set<Int>(), going = 20
      for place, (_, owner) in model {
        if owner != 0 and seen.has(owner) { going = place }
        _ = seen.add(owner)
      }

      _ = model.remove(going)
    }

    expect numbers(shelf) == model.map(it => it.0)
  }
}
