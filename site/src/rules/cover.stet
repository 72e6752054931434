// The patches that lie over a decoration. There are two ways to cover a message, since piping has
// no footprint of its own to go by, and the two are wanted for different things.
//
// - Labels and suggested moves only have to keep off the letters, which don't fill their band. So
//   the rough cover is a little inside that band, and leaves them more places to go.
// - `Arrangement.check` refuses a topping that's anywhere on the band. So the full cover takes in
//   all of it, or the arranger would propose places that are turned down.
import ./decoration { Decoration, Message }
import ./geometry { Point }
import ./patch { Patch }

// A topping is a disc, and a message is a string of them, which are larger for a plaque.
pub fn rough_cover(decoration: Decoration) -> List<Patch> {
  center = decoration.center()
  match decoration.item {
    :topping(topping) => [Patch { center, radius: F64(topping.size) / 2.0 }]
    :message(message) => {
      count = 1 + 2 * message.length() / message.size
      radius = F64(message.size) * if message.mount == :piped { 0.45 } else { 0.75 }
      List.filled_by(count, i => {
        Patch { center: center + message.point_at((F64(i) + 0.5) / F64(count) - 0.5), radius }
      })
    }
  }
}

pub fn full_cover(decoration: Decoration) -> List<Patch> {
  if decoration.item is :message(message) and message.mount == :piped {
    band_of(message, decoration.center())
  } else {
    [Patch.of(decoration.footprint())]
  }
}

fn band_of(message: Message, center: Point) -> List<Patch> {
  (length, radius) = (F64(message.length()), F64(message.size) / 2.0)
  if message.length() == 0 { return [] }
  if message.bend == 0 { return [Patch { center, half_width: length / 2.0, radius }] }

  // A curve is a string of discs, which are a tenth larger so as to leave no notch between them.
  gaps = 1 + 3 * message.length() / message.size
  List.filled_by(gaps + 1, i => Patch {
    center: center + message.point_at(F64(i) / F64(gaps) - 0.5),
    radius: radius * 1.1,
  })
}
