// Lengths are kept in millimeters, and shown in whichever unit the bakery uses.
import json { Json }

// A unit is divided into the ticks of an ordinary ruler. A figure is a whole number of those, so
// there's no way to write a finer one. A round figure is a multiple of `round_ticks`.
pub table Unit | symbol: Str | millimeters: F64 | ticks: Int | round_ticks: Int {
  centimeters  | "cm"        | 10.0             | 10         | 5
  inches       | "in"        | 25.4             | 16         | 4
}

pub Unit is Json

// A length as it's shown in a field: in tenths or quarters if that gives the same millimeters, and
// otherwise in hundredths.
pub fn Unit.amount(self, millimeters: Int) -> F64 {
  exact = F64(millimeters) / @millimeters
  plain = [exact.round_to(1), (exact * 4.0).round() / 4.0]
  plain.first_where(it => @to_millimeters(it) == millimeters) else exact.round_to(2)
}

pub fn Unit.to_millimeters(self, amount: F64) -> Int? { (amount * @millimeters).round().to_int() }

// A length as it's read off a ruler, which has tenths of a centimeter or sixteenths of an inch.
pub fn Unit.reading(self, millimeters: F64) -> Text {
  @figure((millimeters / @length_of(1)).round().to_int_clamped())
}

pub fn Unit.length_of(self, ticks: Int) -> F64 { F64(ticks) * @millimeters / F64(@ticks) }

pub fn Unit.figure(self, ticks: Int) -> Text {
  if self == :centimeters { return (F64(ticks) / 10.0).to_fixed(1) }

  var parts = ticks, per_inch = @ticks
  while per_inch > 1 and parts % 2 == 0 { (parts, per_inch) = (parts / 2, per_inch / 2) }
  if per_inch == 1 { return "{parts}" }
  fraction = "{parts % per_inch}/{per_inch}"
  if parts < per_inch { fraction } else { "{parts / per_inch}\u{a0}{fraction}" }
}

pub fn Unit.length(self, millimeters: F64) -> Text { "{@reading(millimeters)}\u{a0}{@symbol}" }

pub fn Unit.area(self, square_millimeters: F64) -> Text {
  "{(square_millimeters / (@millimeters * @millimeters)).to_fixed(1)}\u{a0}{@symbol}²"
}

test "inches are read in halves, quarters, eighths and sixteenths" {
  readings = [0.0, 1.6, 12.7, 25.4, 34.9, 203.0].map(length => Unit.inches.reading(length))
  expect readings == ["0", "1/16", "1/2", "1", "1\u{a0}3/8", "8"]
}

test "a size that's typed is shown as it was typed" {
  for unit in Unit.all {
    for tenths in 40..=800 {
      typed = F64(tenths) / 10.0
      expect unit.amount(unit.to_millimeters(typed) else panic("too large")) == typed
    }
  }
}

test "typing in the size that's shown gives the same cake, whatever its size" {
  for unit in Unit.all {
    for side in 100..=800 { expect unit.to_millimeters(unit.amount(side)) == side }
  }
}

test "a figure is in millimeters or sixteenths of an inch" {
  expect [123, 120, 1].map(ticks => Unit.centimeters.figure(ticks)) == ["12.3", "12.0", "0.1"]
  expect [17, 1].map(ticks => Unit.inches.figure(ticks)) == ["1\u{a0}1/16", "1/16"]
}
