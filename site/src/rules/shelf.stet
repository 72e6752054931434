// The cakes that have made way for another, newest first.
import json { Json }
import unicode
import ./design { Design }

part proofs/shelf

// The largest design is about 40 KB, and a site may keep about 5 MB.
pub const shelf_size = 20

pub data Shelf { designs: List<Design> = [] }
pub Shelf is Json

// Whether two designs are versions of one order. One with no name is a version of nothing.
fn is_same_order(a: Design, b: Design) -> Bool {
  not unicode.trim(a.title).is_empty() and unicode.trim(a.title) == unicode.trim(b.title)
}

pub fn Shelf.put(edit self, design: Design) {
  // One cake goes at most, and only from a full shelf.
  spec others = old @designs.count(it => it != design)
  claim @designs.size == if others < shelf_size { others + 1 } else { others }

  // No order is lost while another has two places.
  claim every was in old @designs {
    unicode.trim(was.title).is_empty()
      or @designs.any(it => is_same_order(it, was))
      or every lower in 0..@designs.size {
        every higher in 0..lower { not is_same_order(@designs[higher], @designs[lower]) }
      }
  }

  @designs.retain(other => other != design)
  @designs.insert(0, design)
  prove every was in old @designs { @designs.any(it => it.title == was.title) }
  if @designs.size <= shelf_size { return }
  going = least_needed(@designs)
  spec full = @designs
  _ = @designs.remove(going)
  proof keeps_orders(full, going, @designs)
}

// The lowest whose order is also higher up, or else the lowest of all.
fn least_needed(designs: [Design]) -> Int {
  require not designs.is_empty()
  claim 0 <= result < designs.size
  claim is_old_version(designs, result)
    or every i in 0..designs.size { not is_old_version(designs, i) }

  for i in reverse 0..designs.size {
    if is_old_version(designs, i) { return i }
  }

  designs.size - 1
}

fn is_old_version(designs: [Design], index: Int) -> Bool {
  require 0 <= index < designs.size
  claim never panics

  designs[..index].any(higher => is_same_order(higher, designs[index]))
}
