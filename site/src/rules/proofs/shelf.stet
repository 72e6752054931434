// The lemma about making room on the shelf.
part of shelf

// Taking an old version away loses no order, and taking any cake away gives no order a second
// place.
proof fn keeps_orders(full: [Design], going: Int, rest: [Design]) {
  require 0 <= going < full.size and identical(rest, full[..going] + full[going + 1..])
  claim if is_old_version(full, going) {
    every was in full {
      unicode.trim(was.title).is_empty() or rest.any(it => is_same_order(it, was))
    }
  }

  claim if every i in 0..full.size { not is_old_version(full, i) } {
    every lower in 0..rest.size {
      every higher in 0..lower { not is_same_order(rest[higher], rest[lower]) }
    }
  }

  prove every lower in 0..full.size {
    every higher in 0..lower {
      if is_same_order(full[higher], full[lower]) { is_old_version(full, lower) }
    }
  }
}
