// The things that go on a cake. Lengths are whole millimeters.
import ./cake { Cake, border }
import ./clearance { Footprint, Spot }
import ./geometry { Point, middle }
import ./order { Helping }
import ./tenths { in_millimeters }

pub table Color | label: Str | main: Literal | deep: Literal | pale: Literal {
  pink          | "Pink"     | "#f28fae"     | "#c94a76"     | "#fcd3e0"
  red           | "Red"      | "#de3b4b"     | "#9c1c2e"     | "#f4909a"
  peach         | "Peach"    | "#f9ab7c"     | "#cf6a35"     | "#fedcc4"
  yellow        | "Yellow"   | "#f8cf52"     | "#b98a12"     | "#fdeeb3"
  green         | "Green"    | "#8cc79a"     | "#3f8557"     | "#d3edd8"
  blue          | "Blue"     | "#86b9ea"     | "#3c74b4"     | "#d2e6fa"
  lilac         | "Lilac"    | "#b99ce4"     | "#7a54b8"     | "#e5d9f7"
  white         | "White"    | "#fffdf8"     | "#b9ab98"     | "#ffffff"
  brown         | "Brown"    | "#6d432b"     | "#3d2213"     | "#a87a5b"
}

pub const min_diameter = 10

pub type Diameter = Int where min_diameter <= it <= 120
pub type LetterSize = Int where 8 <= it <= 40

// The angle that a message turns through from end to end, in degrees. It's positive for an arch.
pub type Bend = Int where -180 <= it <= 180

pub type Offset = Int where -400 <= it <= 400

pub const max_letters = 40
pub type Words = Text where it.char_count() <= max_letters, "Use up to 40 letters."

pub table Kind | label: Str    | size: Diameter | color: Color | is_solid: Bool {
  rose         | "Rose"        | 28             | :pink        | true
  daisy        | "Daisy"       | 26             | :white       | true
  blossom      | "Blossom"     | 22             | :lilac       | true
  strawberry   | "Strawberry"  | 28             | :red         | true
  heart        | "Heart"       | 24             | :red         | true
  star         | "Star"        | 24             | :yellow      | true
  swirl        | "Cream swirl" | 26             | :white       | false
}

pub table Mount | label: Str                      | is_solid: Bool {
  piped         | "Piped on the icing"            | false
  plaque        | "On a plaque that stays"        | true
  lifted        | "On a plaque that's lifted off" | false
}

// A topping that's `promised` goes to a guest, on a portion of that size.
pub data Topping { kind: Kind, size: Diameter, promised: Helping? = none, guest: Words = "" }

pub data Message { text: Words, size: LetterSize = 20, bend: Bend = 0, mount: Mount = :piped }

pub type Item = topping(Topping) | message(Message)

pub fn Item.takes_the_same_room_as(self, other: Item) -> Bool {
  if self is :topping(a) and other is :topping(b) { a.size == b.size } else { self == other }
}

// `x` and `y` are its center, measured from the middle of the cake.
pub data Decoration {
  item: Item,
  color: Color,
  x: Offset = 0,
  y: Offset = 0,
  has_pin: Bool = false,
}

// The lettering is stretched or squeezed to this length, so that it's the same in any font.
pub fn Message.length(self) -> Int {
  claim never panics

  // Each letter gets at least three tenths of the letters' size, and at most all of it.
  spec letters = @text.trim().char_count()
  claim 3 * letters * @size / 10 <= result <= letters * @size
  claim 0 <= result <= max_letters * @size

  var tenths = 0
  for letter in @text.trim().chars {
    invariant 3 * (letters - _rest.char_count()) <= tenths <= 10 * (letters - _rest.char_count())

    tenths += letter_width(letter)
  }

  tenths * @size / 10
}

// The radius of its curve, which is negative for a smile. It's none for a straight message, as one
// on a plaque always is.
pub fn Message.radius(self) -> F64? {
  if @bend == 0 or @mount != :piped or @length() == 0 { return none }
  F64(@length()) / F64(@bend).to_radians()
}

// A point along its middle, from its center. The ends are at -0.5 and 0.5.
pub fn Message.point_at(self, along: F64) -> Point {
  distance = along * F64(@length())
  radius = @radius() else return Point { x: distance, y: 0.0 }
  Point { x: radius * (distance / radius).sin(), y: radius * (1.0 - (distance / radius).cos()) }
}

// How far a point is from the line along its middle. Both are measured from its center.
pub fn Message.distance_to(self, point: Point) -> F64 {
  along = if @radius() is some(radius) {
    (point.x / radius).atan2(1.0 - point.y / radius) / F64(@bend).to_radians()
  } else {
    point.x / max(F64(@length()), 1.0)
  }

  @point_at(along.clamp(-0.5, 0.5)).distance_to(point)
}

// In tenths of the letters' size.
pub fn letter_width(letter: Char) -> Int {
  match letter {
    ' ' | 'i' | 'j' | 'l' | 'I' | '.' | ',' | '\'' | '’' | '!' => 3
    'f' | 'r' | 's' | 't' => 4
    'm' | 'w' | 'M' | 'W' => 8
    'A'..='Z' => 7
    // From here on, Unicode is mostly scripts with square letters, and emoji.
    else => if letter >= '\u{2600}' { 10 } else { 5 }
  }
}

pub fn Decoration.center(self) -> Point { Point { x: F64(@x), y: F64(@y) } }

pub fn Decoration.is_solid(self) -> Bool {
  // Only cream, piping and a plaque that's lifted off may be cut through.
  claim if @item is :topping(topping) { result == (topping.kind != :swirl) }
  claim if @item is :message(message) { result == (message.mount == :plaque) }

  match @item {
    :topping(topping) => topping.kind.is_solid
    :message(message) => message.mount.is_solid
  }
}

// The knife may go through anything soft, so that can't be promised whole.
pub fn Decoration.promised(self) -> Helping? {
  if @item is :topping(topping) and topping.kind.is_solid { topping.promised } else { none }
}

// The page never shifts one that's pinned. A plaque's pin doesn't count while its words are soft.
pub fn Decoration.is_pinned(self) -> Bool { @has_pin and @is_solid() }

// Whether arranging may move it.
pub fn Decoration.is_movable(self) -> Bool {
  claim result
    == (@item is :topping(topping)
      and topping.kind != :swirl
      and topping.promised is not none
      and not @has_pin)

  @promised() is not none and not @is_pinned()
}

// What it covers. For a message, that's its plaque, or where one would be.
pub fn Decoration.footprint(self) -> Footprint {
  claim never panics
  claim result.center == Spot { x: 10 * @x, y: 10 * @y }
  claim if @item is :topping(topping) {
    2 * result.radius == 10 * topping.size and result.half_width == 0 and result.half_depth == 0
  }

  // A plaque is straight along the whole of its words, and its ends add 0.4 of their size each.
  // It's 1.4 times as deep as that size.
  claim if @item is :message(message) {
    2 * result.half_width == 10 * message.length()
      and result.radius == 4 * message.size
      and 2 * (result.half_depth + result.radius) == 14 * message.size
  }

  center = Spot { x: 10 * @x, y: 10 * @y }
  match @item {
    :topping(topping) => Footprint { center, radius: 5 * topping.size }
    :message(message) => Footprint {
      center,
      half_width: 5 * message.length(),
      half_depth: 3 * message.size,
      radius: 4 * message.size,
    }
  }
}

// How far from the edge a topping's center stays, or the line along the middle of a message.
pub fn inset_for(footprint: Footprint) -> F64 {
  in_millimeters(footprint.radius + footprint.half_depth) + F64(border)
}

// Puts it as near to `target` as it can go on the cake. A message that's too long to fit ends up
// overhanging equally at both ends.
pub fn Decoration.place(edit self, target: Point, cake: Cake) {
  inset = inset_for(@footprint())
  points: List<Point> = match @item {
    :topping(_) => [middle]
    :message(message) => [-0.5, -0.25, 0.0, 0.25, 0.5].map(along => message.point_at(along))
  }

  var center = target
  for _ in 0..30 {
    // A shift under a millimeter would only undo the rounding from the last time.
    shifts = points
      .map(point => cake.nearest_within(center + point, inset) - (center + point))
      .filter(shift => shift.length() > 0.75)
    for shift in shifts { center += shift / F64(shifts.size) }
  }

  @x = center.x.round().to_int_clamped(-400, 400)
  @y = center.y.round().to_int_clamped(-400, 400)
}
