// Completes a parallelogram from three corners that a teacher chose.
import ./figures { Figure }
import ./geometry { area, sharpness, squared_distance }
import ./meaning { drawing_of, fact_holds }
import ./plane { turn }
import ./proofs/euclid
import ./refusals { Refusal }
import ./shapes { Shape }

// Whether the corner at the second point is one that the shape has, with nothing more special.
spec fn will_do(corners: Figure, shape: Shape) -> Bool {
  (a, b, c) = (corners.points[0].exact(), corners.points[1].exact(), corners.points[2].exact())
  shape is :parallelogram | :rectangle | :rhombus | :square
    and area(a, b, c) != 0
    and (sharpness(a, b, c) == 0) == (shape is :rectangle | :square)
    and (squared_distance(a, b) == squared_distance(b, c)) == (shape is :rhombus | :square)
}

pub fn completed(corners: Figure, shape: Shape) -> Figure {
  require corners.points.size == 3
  claim succeeds == will_do(corners, shape)

  // The three are kept as they were given, and the fourth has a name of its own.
  claim if succeeds {
    result.points.size == 4
      and result.points[..3] == corners.points
      and result.letters.bytes[..3] == corners.letters.bytes
      and not corners.letters.bytes.has(result.letters[3])
  }

  claim if succeeds {
    drawn = drawing_of(result)
    drawn.d.x == drawn.a.x + drawn.c.x - drawn.b.x
      and drawn.d.y == drawn.a.y + drawn.c.y - drawn.b.y
  }

  // It has the shape and nothing more special, so a plain parallelogram is never a rectangle.
  claim if succeeds {
    every other: Shape {
      fact_holds(:shape(other), drawing_of(result)) == shape.is_kind_of(other)
    }
  }

  if not shape.is_kind_of(:parallelogram) { fail other_shape() }
  (a, b, c) = (corners.points[0], corners.points[1], corners.points[2])
  if turn(a, b, c) == 0 { fail Refusal("the three points are in a row") }
  var letters = corners.letters
  letters.push(next_free_letter(corners.letters, after: corners.letters[2]))
  d = a.moved_by(b.to(c))
  proof euclid.fourth_corner(a.exact(), b.exact(), c.exact(), d.exact())
  proof euclid.special_parallelograms(a.exact(), b.exact(), c.exact(), d.exact())
  figure = Figure { letters, points: [a, b, c, d] }
  kind = figure.kind() else panic("three points that aren't in a row make a parallelogram")
  if kind != shape { fail Refusal(why_not(shape, kind, figure)) }
  figure
}

pub fn other_shape() -> Refusal {
  Refusal("--from makes only a parallelogram, a rectangle, a rhombus or a square")
}

// Goes round from Z to A.
fn next_free_letter(taken: Str, after: u8) -> u8 {
  claim result is 'A'..='Z' and not taken.bytes.has(result)

  var letter = after
  loop {
    letter = if letter is 'A'..='Y' { letter + 1 } else { 'A' }
    if not taken.has(letter) { return letter }
  }
}

// The figure is a parallelogram of some other kind than the shape that was asked for.
fn why_not(shape: Shape, kind: Shape, figure: Figure) -> Text {
  sides = "{figure.name_of(:ab)} and {figure.name_of(:bc)}"
  if kind.is_kind_of(shape) {
    "{figure.letters} would be {kind.with_article()}, which is more special than {shape.with_article()}"
  } else if shape.is_kind_of(:rectangle) and not kind.is_kind_of(:rectangle) {
    "{shape.with_article()} needs a right angle, but {sides} aren't perpendicular"
  } else {
    "{shape.with_article()} needs equal sides, but {sides} aren't equal"
  }
}
