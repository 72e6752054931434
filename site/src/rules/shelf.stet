// The cakes that have made way for another, newest first.
import json { Json }
import unicode
import ./design { Design }

// The largest design is about 40 KB, and a site may keep about 5 MB.
pub const shelf_size = 20

pub data Shelf { designs: List<Design> = [] }
pub Shelf is Json

// Whether two designs are versions of one order. One with no name is a version of nothing.
fn is_same_order(a: Design, b: Design) -> Bool {
  not unicode.trim(a.title).is_empty() and unicode.trim(a.title) == unicode.trim(b.title)
}

pub fn Shelf.put(edit self, design: Design) {
  // No order is lost while another has two places.
  claim every was in old @designs {
    unicode.trim(was.title).is_empty()
      or @designs.any(it => is_same_order(it, was))
      or every lower in 0..@designs.size {
        every higher in 0..lower { not is_same_order(@designs[higher], @designs[lower]) }
      }
  }

  @designs.retain(other => other != design)
  @designs.insert(0, design)
  @designs.truncate(shelf_size)
}
