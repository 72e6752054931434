// The cakes that have made way for another, newest first.
import json { Json }
import ./design { Design }
import ./order { Order }

// The largest design is about 40 KB, and a site may keep about 5 MB.
pub const shelf_size = 20

pub data Shelf { designs: List<Design> = [] }
pub Shelf is Json

pub fn Shelf.put(edit self, design: Design) {
  @designs.retain(other => other != design)
  @designs.insert(0, design)
  @designs.truncate(shelf_size)
}

test "a cake is on the shelf once, and only the oldest falls off" {
  var shelf = Shelf {}
  for small in List.filled_by(21, i => i) + [5] {
    shelf.put(Design { cake: :round(300), order: Order { small, large: 0 } })
  }

  expect shelf.designs.map(design => Int(design.order.small))
    == [5, 20, 19, 18, 17, 16, 15, 14, 13, 12, 11, 10, 9, 8, 7, 6, 4, 3, 2, 1]
}
