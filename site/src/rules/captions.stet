// Where the guide writes each topping's name and size. Lengths are millimeters from the middle of
// the cake, as it's printed.
import ./cake { Cake }
import ./decoration { letter_width }
import ./design { Design }
import ./sheets { sheet_height, sheet_starts, sheet_width }
import ./units { Unit }

pub data Frame { left: Int, top: Int, right: Int, bottom: Int }

fn Frame.overlaps(self, other: Frame) -> Bool {
  @left < other.right and other.left < @right and @top < other.bottom and other.top < @bottom
}

// How far right and down it is from a point to the nearest part of the frame.
pub fn Frame.way_from(self, x: Int, y: Int) -> (Int, Int) {
  (x.clamp(@left, @right) - x, y.clamp(@top, @bottom) - y)
}

spec fn is_within(inner: Frame, outer: Frame) -> Bool {
  outer.left < inner.left < inner.right < outer.right
    and outer.top < inner.top < inner.bottom < outer.bottom
}

// `x`, `y` and `radius` are its topping's.
pub data Caption { key id: Int, text: Text, x: Int, y: Int, radius: Int, frame: Frame }

const line_height = 4
const cross_arm = 3

// The space at each end of a frame, which keeps neighbors on a line apart.
const padding = 1

// The text is stretched or squeezed to this length, so that it fills its frame in any font.
pub fn Caption.length(self) -> Int { @frame.right - @frame.left - 2 * padding }

// Whether it has left its usual place, which is centered under its topping.
pub fn Caption.is_moved(self) -> Bool {
  @frame.left + @frame.right != 2 * @x or @frame.top != @y + @radius + 1
}

// All that's printed, once the sheets are taped together.
fn paper_for(cake: Cake) -> Frame {
  (lefts, tops) =
    (sheet_starts(cake.width(), sheet_width), sheet_starts(cake.depth(), sheet_height))
  Frame {
    left: lefts[0],
    top: tops[0],
    right: lefts[lefts.size - 1] + sheet_width,
    bottom: tops[tops.size - 1] + sheet_height,
  }
}

// A caption for each topping that shows on the paper. `flip` is -1 for a mirrored guide.
pub fn captions_for(design: Design, unit: Unit, flip: Int) -> List<Caption> {
  claim every caption in result { is_within(caption.frame, paper_for(design.cake)) }

  paper = paper_for(design.cake)
  var captions = List<Caption>()
  for id, decoration in design.decorations {
    :topping(topping) = decoration.item else continue
    (x, y, radius) = (flip * decoration.x, Int(decoration.y), topping.size / 2)
    if not square(x, y, radius).overlaps(paper) { continue }
    text = "{design.name_of(id)}, {unit.length(F64(topping.size))}"
    half = half_width_of(text) + padding
    frame = line_on(paper, x - half, y + radius + 1, 2 * half)
    captions.push(Caption { id, text, x, y, radius, frame })
  }

  // A caption gives way to the crosses and to earlier captions, and doesn't take a later one's
  // place.
  crosses = design.decorations.map(it => square(flip * it.x, it.y, cross_arm))
  for i in 0..captions.size {
    earlier = crosses + captions[..i].map(it => it.frame)
    if not earlier.any(it => it.overlaps(captions[i].frame)) { continue }
    taken = earlier + captions[i + 1..].map(it => it.frame)
    if free_place(captions[i], paper, taken) is some(frame) { captions[i].frame = frame }
  }

  captions
}

fn square(x: Int, y: Int, reach: Int) -> Frame {
  Frame { left: x - reach, top: y - reach, right: x + reach, bottom: y + reach }
}

// The letters are 3.2 mm high, and their widths are in tenths of that.
fn half_width_of(text: Str) -> Int {
  var tenths = 0
  for letter in text.chars { tenths += letter_width(letter) }
  (16 * tenths).ceil_div(100)
}

// The frame of a line of text, which is pushed onto the paper if it would run off.
fn line_on(paper: Frame, left: Int, top: Int, width: Int) -> Frame {
  require 0 < width <= paper.right - paper.left - 2 and line_height <= paper.bottom - paper.top - 2
  claim is_within(result, paper) and result.right - result.left == width

  x = left.clamp(paper.left + 1, paper.right - 1 - width)
  y = top.clamp(paper.top + 1, paper.bottom - 1 - line_height)
  Frame { left: x, top: y, right: x + width, bottom: y + line_height }
}

// The nearest free place. Of those that touch the topping, under or over it is best, and then line
// by line out from its cross.
fn free_place(caption: Caption, paper: Frame, taken: [Frame]) -> Frame? {
  claim if result is some(frame) {
    is_within(frame, paper) and taken.all(it => not it.overlaps(frame))
  }

  (x, width) = (caption.x, caption.frame.right - caption.frame.left)
  rim = caption.radius + 1
  lines = (paper.bottom - paper.top) / line_height
  var best: Frame? = none, least = F64.infinity()
  for gap in [rim] + List.filled_by(lines, i => cross_arm + i * line_height) {
    for left in [x - width / 2, x, x - width, x + rim, x - rim - width] {
      for top in [caption.y + gap, caption.y - gap - line_height] {
        frame = line_on(paper, left, top, width)
        (right, down) = frame.way_from(x, caption.y)
        distance = max(F64(rim), F64(right).hypot(F64(down)))
        if distance < least and taken.all(it => not it.overlaps(frame)) {
          (best, least) = (frame, distance)
        }
      }
    }
  }

  best
}
