// All that the planner needs to know about a cake. Colors, names and soft icing are left out.
import ./cake { Cake }
import ./clearance { Footprint, knife_room }
import ./order { Helping, Order }
import ./patch { Patch }

pub table Style | label: Str {
  rows          | "Rows"
  wedges        | "Wedges"
  freehand      | "Any angle"
}

// A decoration that the knife must miss. If it's promised to a guest, it wants a portion of that
// size, with no other guest's decoration on it.
pub data Solid { id: Int, footprint: Footprint, promised: Helping? = none }

pub data Job { cake: Cake, order: Order, style: Style = :rows, solids: List<Solid> = [] }

// Whether the same cuts suit both. Removing something soft changes only the ids of later solids.
pub fn Job.cuts_like(self, other: Job) -> Bool { without_ids(self) == without_ids(other) }

fn without_ids(job: Job) -> Job {
  Job { ..job, solids: job.solids.map(it => Solid { ..it, id: 0 }) }
}

// How much more a decoration and the knife's room cover than the largest portion may, if at all.
pub fn Job.surplus_of(self, solid: Solid) -> F64 {
  covered = Patch.of(solid.footprint, room: knife_room).area()
  largest = @order.intended_area(if @order.large > 0 { :large } else { :small }, @cake.area())
  max(0.0, covered - largest * (1.0 + F64(@order.margin) / 100.0))
}

pub fn Job.is_oversized(self, solid: Solid) -> Bool { @surplus_of(solid) > 0.0 }
