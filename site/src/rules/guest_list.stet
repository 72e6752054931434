// Names to add to a cake, each with a promised topping.
import unicode
import ./decoration { Decoration, Diameter, Kind, Topping, Words, max_letters }
import ./design { Design, max_decorations }
import ./order { Helping }

pub type SolidKind = Kind where it.is_solid

// `lines` is as it was typed, with a name on each.
pub data GuestList {
  lines: Text = "",
  kind: SolidKind = :rose,
  size: Diameter = 26,
  helping: Helping = :small,
}

pub fn GuestList.names(self) -> List<Text> {
  @lines.lines().map(line => Text(unicode.trim(line))).filter(name => not name.is_empty())
}

// The counts are those that the cake would have, with what's on it already.
pub type Refusal =
  | no_names
  | long_name(Text)
  | too_many_decorations(count: Int)
  | too_many_guests(count: Int)

// The design with a topping for each name. They're all in the middle, until it's arranged.
pub fn GuestList.added_to(self, design: Design) -> Design {
  spec listed = @names()
  spec had = design.decorations.size
  claim succeeds
    == (not listed.is_empty()
      and (every name in listed { name.char_count() <= 40 })
      and had + listed.size <= 60
      and design.promised_count(@helping) + listed.size <= design.order.count(@helping))
  claim if succeeds {
    identical(result, Design { ..design, decorations: result.decorations })
      and result.decorations.size == had + listed.size
      and result.decorations[..had] == design.decorations
  }

  claim if succeeds {
    every i, name in listed {
      result.decorations[had + i].item is :topping(topping)
        and (topping.kind, topping.size, topping.promised) == (@kind, @size, some(@helping))
        and topping.guest == name
        and result.decorations[had + i].is_movable()
    }
  }

  names = @names()
  if names.is_empty() { fail Refusal.no_names }
  var added = List<Decoration>()
  for name in names {
    guest = Words.of(name) else fail Refusal.long_name(name)
    topping = Topping { kind: @kind, size: @size, promised: @helping, guest }
    added.push(Decoration { item: :topping(topping), color: @kind.color })
  }

  count = design.decorations.size + names.size
  if count > max_decorations { fail Refusal.too_many_decorations(count) }
  guests = design.promised_count(@helping) + names.size
  if guests > design.order.count(@helping) { fail Refusal.too_many_guests(guests) }
  Design { ..design, decorations: design.decorations + added }
}
