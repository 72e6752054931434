// One order's cake, with all that's on it. This is what's saved, and what Undo goes back to.
import json { Json }
import unicode
import ./advice { Advice, Move, has_moved, move_of }
import ./cake { Cake }
import ./decoration { Decoration, Diameter, Topping, Words }
import ./geometry { Point, heading }
import ./job { Job, Solid, Style }
import ./layout { Layout }
import ./order { Helping, Order }
import ./patch { gap_between }

part proofs/design

pub table Icing | label: Str   | top: Literal | side: Literal | ink: Literal {
  vanilla       | "Vanilla"    | "#fff6e3"    | "#efd9b0"     | "#5b4030"
  strawberry    | "Strawberry" | "#fde3e6"    | "#f0b7c0"     | "#66353f"
  lemon         | "Lemon"      | "#fdf3bd"    | "#ebd677"     | "#574a1c"
  mint          | "Mint"       | "#dff3e6"    | "#abd6bb"     | "#2c5141"
  chocolate     | "Chocolate"  | "#5d3a28"    | "#41261a"     | "#fbe9d3"
}

pub const max_decorations = 60

// A decoration is known by its index. `layout` is the last way of cutting that was settled on.
pub data Design {
  title: Words = "",
  cake: Cake,
  icing: Icing = :vanilla,
  order: Order,
  style: Style = :rows,
  decorations: List<Decoration> = [],
  layout: Layout? = none,
} where decorations.size <= max_decorations

pub Design is Json

// A solid's id is its decoration's index.
pub spec fn solids_of(decorations: [Decoration]) -> [Solid] {
  claim every solid in result {
    0 <= solid.id < decorations.size and solid.footprint == decorations[solid.id].footprint()
  }

  last = decorations.last() else return []
  id = decorations.size - 1
  solids_of(decorations[..id])
    + if last.is_solid() {
      [Solid { id, footprint: last.footprint(), promised: last.promised() }]
    } else {
      []
    }
}

pub fn Design.job(self) -> Job {
  claim result.cake == @cake and result.order == @order and result.solids == solids_of(@decorations)
  claim result.style
    == if @style == :wedges and @cake is not :round(_) { Style.rows } else { @style }

  // The planner is told of every solid decoration, where it is and at its full size.
  claim every decoration in @decorations {
    if decoration.is_solid() {
      any solid in result.solids { solid.footprint == decoration.footprint() }
    }
  }

  var solids = List<Solid>()
  for id, decoration in @decorations {
    if decoration.is_solid() {
      solids.push(Solid { id, footprint: decoration.footprint(), promised: decoration.promised() })
    }
  }

  style = if @style == :wedges and @cake is not :round(_) { Style.rows } else { @style }
  Job { cake: @cake, order: @order, style, solids }
}

// The decorations keep their places in proportion.
pub fn Design.set_cake(edit self, cake: Cake) {
  if cake == @cake { return }
  wider = F64(cake.width()) / F64(@cake.width())
  deeper = F64(cake.depth()) / F64(@cake.depth())
  for edit decoration in @decorations {
    decoration.place(Point { x: F64(decoration.x) * wider, y: F64(decoration.y) * deeper }, cake)
  }

  @cake = cake
}

// The design with the moves made, and the layout that they make way for.
pub fn Design.after(self, advice: Advice) -> Design {
  proved require advice.job == @job()
  claim never panics
  claim result.job() == advice.plan.job and identical(result.layout, some(advice.plan.layout))

  // Nothing changes but the places of the listed decorations.
  claim identical(result, Design { ..self, decorations: result.decorations, layout: result.layout })
  claim are_moved(@decorations, advice.moves, result.decorations)

  var decorations = @decorations
  for id, edit decoration in decorations {
    proof stays_in_reach(@decorations, advice, id)
    move = move_of(advice.moves, id)
    decoration.x += move.right
    decoration.y += move.forward
  }

  proof solids_move_with(@decorations, advice.moves, decorations)
  Design { ..self, decorations, layout: advice.plan.layout }
}

pub spec fn are_moved(before: [Decoration], moves: [Move], after: [Decoration]) -> Bool {
  after.size == before.size and every id, decoration in before {
    after[id].item == decoration.item
      and after[id].color == decoration.color
      and after[id].has_pin == decoration.has_pin
      and after[id].x == decoration.x + move_of(moves, id).right
      and after[id].y == decoration.y + move_of(moves, id).forward
  }
}

// Whether each pinned decoration is just as it was, and where it was.
pub spec fn keeps_pins(before: Design, after: Design) -> Bool {
  every id, decoration in before.decorations {
    if decoration.is_pinned() { after.decorations.get(id) == decoration }
  }
}

// The indexes of the pinned decorations.
pub fn Design.pinned(self) -> List<Int> {
  claim every id, decoration in @decorations { result.has(id) == decoration.is_pinned() }

  var found = List<Int>()
  for id, decoration in @decorations {
    if decoration.is_pinned() { found.push(id) }
  }

  found
}

// The design with no topping that arranging may move any larger than `size`.
pub fn Design.shrunk_to(self, size: Diameter) -> Design {
  claim identical(result, Design { ..self, decorations: result.decorations })
  claim result.decorations.size == @decorations.size
  claim every id, was in @decorations {
    result.decorations[id]
      == if was.is_movable() and was.item is :topping(topping) and topping.size > size {
        Decoration { ..was, item: :topping(Topping { ..topping, size }) }
      } else {
        was
      }
  }

  Design { ..self, decorations: @decorations.map(it => shrunk(it, size)) }
}

fn shrunk(decoration: Decoration, size: Diameter) -> Decoration {
  :topping(topping) = decoration.item else return decoration
  if not decoration.is_movable() { return decoration }
  Decoration { ..decoration, item: :topping(Topping { ..topping, size: min(topping.size, size) }) }
}

pub fn Design.promised_count(self, helping: Helping) -> Int {
  @decorations.count(it => it.promised() == helping)
}

// A size of portion that more guests are promised than the order has.
pub fn Design.overpromised(self) -> Helping? {
  Helping.all.first_where(helping => @promised_count(helping) > @order.count(helping))
}

// Whether arranging has to cut round something that it can't move.
pub fn Design.has_fixed_solid(self) -> Bool {
  @decorations.any(it => it.is_solid() and not it.is_movable())
}

pub fn Design.is_full(self) -> Bool { @decorations.size == max_decorations }

// A new decoration tries places in a spiral, like a sunflower's seeds. Each is the golden angle on
// from the last, in radians, and step n is √n spacings out, so the places are evenly spread. The
// last is 420 mm out, which is past the rim of the largest round cake.
const golden_angle = 2.4
const spiral_spacing = 14.0
const spiral_steps = 900

// A place has room if it leaves this many millimeters to every other decoration.
const wanted_gap = 18.0

// Adds a decoration at the first place with room for it, going out from its own in a spiral. If
// there's none, it goes where it's least crowded.
pub fn Design.add(edit self, decoration: Decoration) {
  require not @is_full()

  var best = decoration, most_room = -F64.infinity()
  for step in 0..spiral_steps {
    var trial = decoration
    offset = heading(golden_angle * F64(step)) * (spiral_spacing * F64(step).sqrt())
    trial.place(decoration.center() + offset, @cake)
    room = @decorations.map(other => gap_between(trial.footprint(), other.footprint())).min()
      else F64.infinity()
    if room > most_room { (best, most_room) = (trial, room) }
    if room >= wanted_gap { break }
  }

  @decorations.push(best)
}

// What a decoration is called, such as "Mia’s rose" or "Rose 2".
pub fn Design.name_of(self, id: Int) -> Text {
  match @decorations[id].item {
    :message(message) => if message.text.is_blank() {
      "Blank message"
    } else {
      "“{message.text.trim()}”"
    }
    :topping(topping) if topping.promised is not none and not topping.guest.is_blank() =>
      "{topping.guest.trim()}’s {unicode.lower(topping.kind.label)}"
    :topping(topping) => {
      number = @decorations[..id + 1].count(
        it => it.item is :topping(other) and other.kind == topping.kind
      )
      "{topping.kind.label} {number}"
    }
  }
}
