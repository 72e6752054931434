import ../helpers { rose, sheet }
import ./order { Order }

fn added(lines: Text, design: Design = sheet, helping: Helping = :small) -> Int {
  GuestList { lines, helping }.added_to(design).decorations.size - design.decorations.size
}

test "names are trimmed, blank lines are skipped, and a repeated name is another guest" {
  list = GuestList { lines: "\u{feff} Mia \r\n\n\t\u{a0}\nAnna Lee\u{a0}\nMia\n" }
  expect list.names() == ["Mia", "Anna Lee", "Mia"]
  expect added(" \n") fails :no_names
}

test "a name can have forty letters, of any kind, not counting the spaces round it" {
  expect added("  {"é".repeat(40)}  ") == 1
  expect added("Bo\n{"W".repeat(41)}") fails :long_name(_)
}

test "what's on the cake counts toward its sixty decorations" {
  design = Design { ..sheet, decorations: List.filled(58, rose(0, 0)) }
  expect added("Al\nBo", design: design) == 2
  expect added("Al\nBo\nCy", design: design) fails :too_many_decorations(61)
}

test "guests who are on the cake count toward their own size of portion" {
  design = Design {
    ..sheet,
    order: Order { small: 2, large: 2 },
    decorations: [rose(0, 0, guest: "Al")],
  }

  expect added("Bo", design: design) == 1 and added("Bo\nCy", design: design, helping: :large) == 2
  expect added("Bo\nCy", design: design) fails :too_many_guests(3)
}
