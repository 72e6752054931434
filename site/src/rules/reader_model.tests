// Someone with a knife, a ruler and the card. They go by its words alone, and look at the picture
// only to see which strip a portion's number is in.
import ./cake { Cake }
import ./directions { Direction }
import ./geometry { Line, Point, Polygon, middle, pi }
import ./sight_model { Slit }
import ./units { Unit }

// `written` has each cut between the ends that the card gives it. `made` has it as it's cut, along
// the same line, from the edge or a cut that's already there to the next. `is_tight` says of each
// whether it had "about" before it.
pub data Reader {
  cake: Cake,
  unit: Unit,
  pieces: List<Polygon>,
  written: List<Slit> = [],
  made: List<Slit> = [],
  is_tight: List<Bool> = [],
}

// `numbers` has the place of each portion's number.
pub fn follow_card(directions: [Direction], cake: Cake, unit: Unit, numbers: [Point]) -> Reader {
  var reader = Reader { cake, unit, pieces: [cake.outline()] }
  for printed in directions {
    direction = Direction { ..printed, marks: printed.marks.map(it => it.replace("about ", "")) }
    is_from_left = direction.text.ends_with("From the left:")
    if is_from_left or direction.text.ends_with("From the back:") {
      reader.cut_strips(direction, is_from_left, numbers)
    } else if direction.text == "From the middle, cut out to:" {
      reader.cut_all(direction.marks.map(mark => Slit { from: middle, to: reader.place(mark) }))
    } else {
      reader.cut_all(direction.marks.map(mark => reader.between(mark)))
    }

    // A step's marks are cut once in each of its strips.
    while reader.is_tight.size < reader.made.size {
      reader.is_tight += printed.marks.map(it => it.starts_with("about "))
    }
  }

  reader
}

// The area of the piece that has each portion's number on it, once the card has been followed.
pub fn areas_by_card(
  directions: [Direction],
  cake: Cake,
  unit: Unit,
  numbers: [Point],
) -> List<F64> {
  reader = follow_card(directions, cake, unit, numbers)
  numbers.map(number => reader.area_at(number))
}

pub fn Reader.area_at(self, point: Point) -> F64 {
  @pieces.first_where(piece => piece.holds(point))?.area() else panic("a number is lost")
}

fn Reader.cut_strips(edit self, direction: Direction, is_from_left: Bool, numbers: [Point]) {
  words = direction.text.replace(",", " ").replace(".", " ").split(' ').list()
  strips = if words[1] == "portions" {
    [first, last] = words[2].split_text("–").list() else panic("{direction.text}")
    named = numbers[whole_number(first) - 1..whole_number(last)]
    found = @pieces.filter(piece => named.any(number => piece.holds(number)))
    expect (found.size > 1) == direction.text.contains("strip by strip")
    expect found.size * (direction.marks.size + 1) == named.size
    found
  } else {
    expect whole_number(words[1]) == direction.marks.size + 1
    expect direction.text.contains("back to front") == is_from_left
    copy @pieces
  }

  for strip in strips {
    @cut_all(direction.marks.map(mark => if mark.has('(') or mark.has(':') {
      @between(mark)
    } else {
      (first, second) = mark.cut_text(" → ")
      Slit {
        from: @across(strip, first, is_from_left).from,
        to: @across(strip, second else first, is_from_left).to,
      }
    }))
  }
}

// The line across a strip at a distance from an edge, with its back or left end first.
fn Reader.across(self, strip: Polygon, figure: Str, is_from_left: Bool) -> Slit {
  (normal, side) = if is_from_left {
    (Point { x: 1.0, y: 0.0 }, @cake.width())
  } else {
    (Point { x: 0.0, y: 1.0 }, @cake.depth())
  }

  halves = strip.split(Line { normal, offset: @length(figure) - F64(side) / 2.0 })
    else panic("{figure} is off the strip")
  ends = [halves.from, halves.to].sorted_by(end => end.x + end.y)
  Slit { from: ends[0], to: ends[1] }
}

fn Reader.between(self, mark: Str) -> Slit {
  (from, some(to)) = mark.cut_text(" → ") else panic("{mark} has one end")
  Slit { from: @place(from), to: @place(to) }
}

fn Reader.place(self, words: Str) -> Point {
  (right, front) = (F64(@cake.width()) / 2.0, F64(@cake.depth()) / 2.0)
  if words.cut(':') is (hour, some(minute)) {
    turn = 2.0 * pi * (F64(whole_number(hour)) + F64(whole_number(minute)) / 60.0) / 12.0
    return Point { x: right * turn.sin(), y: -right * turn.cos() }
  }

  (left, some(back)) = words.replace("(", "").replace(")", "").cut_text(", ") else panic("{words}")
  Point {
    x: if left == "right edge" { right } else { @length(left) - right },
    y: if back == "front edge" { front } else { @length(back) - front },
  }
}

fn Reader.length(self, figure: Str) -> F64 {
  amount = figure.split_text("\u{a0}").list().sum(part => match part.cut('/') {
    (over, some(under)) => F64(whole_number(over)) / F64(whole_number(under))
    else => part.to_float() else panic("{figure}")
  })

  // The ruler has only millimeters, or sixteenths of an inch.
  lines = amount * if @unit == :inches { 16.0 } else { 10.0 }
  expect lines.is_near(lines.round(), 1e-9)
  amount * if @unit == :inches { 25.4 } else { 10.0 }
}

fn whole_number(words: Str) -> Int { words.to_int() else panic("{words}") }

// The cuts are made in the card's order, so each must end at the edge or at one that's been made.
fn Reader.cut_all(edit self, slits: [Slit]) {
  for slit in slits {
    index = @pieces.find_where(piece => piece.holds((slit.from + slit.to) / 2.0))
      else panic("a cut is off the cake")
    way = (slit.to - slit.from) / slit.from.distance_to(slit.to)
    normal = Point { x: -way.y, y: way.x }
    halves = @pieces[index].split(Line { normal, offset: normal.dot(slit.from) })
      else panic("a cut misses its piece")
    ends = [halves.from, halves.to].sorted_by(end => end.dot(way))
    expect ends[0].distance_to(slit.from) < 2.2 and ends[1].distance_to(slit.to) < 2.2

    @pieces[index] = tidied(halves.before)
    @pieces.push(tidied(halves.after))
    @written.push(slit)
    @made.push(Slit { from: ends[0], to: ends[1] })
  }
}

// Where wedges meet, a piece collects corners that differ only by rounding, in no proper order.
fn tidied(piece: Polygon) -> Polygon {
  var corners = List<Point>()
  for i, corner in piece.corners {
    if corner.distance_to(piece.after(i)) > 1e-6 { corners.push(corner) }
  }

  Polygon { corners }
}

fn areas(reader: Reader) -> List<F64> { reader.pieces.map(piece => piece.area().round()).sorted() }

test "the reader follows strips and slants" {
  directions: List<Direction> = [
    Direction { text: "Cut 2 strips from side to side. From the back:", marks: ["5.0"] },
    Direction {
      text: "Cut portions 3–5. From the left:",
      marks: ["10.0", "(12.0, 5.0) → (10.0, 9.0)"],
    },
    Direction { text: "Cut portions 1–2. From the left:", marks: ["4.0 → 8.0"] },
  ]
  numbers = [(-90.0, -40.0), (90.0, -40.0), (-90.0, 40.0), (5.0, 5.0), (90.0, 40.0)].map(
    ((x, y)) => Point { x, y }
  )
  reader = follow_card(directions, :rectangle(200, 100), :centimeters, numbers)
  expect areas(reader) == [400.0, 3000.0, 4600.0, 5000.0, 7000.0]
  expect reader.written[3]
    == Slit { from: Point { x: -60.0, y: -50.0 }, to: Point { x: -20.0, y: 0.0 } }
}

test "the reader follows the clock, and fractions of an inch" {
  directions: List<Direction> = [
    Direction { text: "Cut right across:", marks: ["6:00 → (4\u{a0}1/2, 0)"] },
    Direction { text: "From the middle, cut out to:", marks: ["1:30"] },
  ]
  reader = follow_card(directions, :round(229), :inches, [])
  expect areas(reader).map(area => (area / 41_187.0).round_to(2)) == [0.13, 0.38, 0.5]
}
